// The panel beside the map: the family, his own hunger, his throat and the seeds inside him.
import extra/tui { Frame, Style }
import ./family { hatching_turn, max_food, turns_to_starve }
import ./game { Game }
import ./hornbill { Hornbill }
import ./map
import ./paint
import ./season { Season }
import ./words

pub const left = 59
const bar_width = 14

fn draw_bar(edit frame: Frame, row: Int, amount: Size, full: Size) {
  filled = (amount * bar_width).ceil_div(full)
  style = Style { color: if amount * 5 <= full { :red } else { :green } }
  frame.put(left, row, "░".repeat(bar_width), paint.faint)
  frame.put(left, row, "█".repeat(filled), style)
  frame.put(left + bar_width + 1, row, "{amount}", paint.plain)
}

fn draw_family(edit frame: Frame, season: Season) {
  (family, turn) = (season.family, season.turn())
  frame.put(left, 1, "FAMILY", paint.strong)
  if turn < hatching_turn {
    frame.put(left + 8, 1, "() ".repeat(family.brood), paint.plain)
  } else {
    frame.put(left + 8, 1, "(o> ".repeat(family.brood), Style { color: :yellow })
  }

  draw_bar(edit frame, 2, family.food, max_food)
  if season.is_over() { return }
  if family.food == 0 {
    frame.put(left, 3, "one starves in {turns_to_starve - family.hungry_turns}!", paint.alarm)
  } else {
    frame.put(left, 3, "eating {family.appetite(turn)} a turn", paint.faint)
  }

  milestone = if turn < hatching_turn {
    "hatching in {hatching_turn - turn}"
  } else {
    "fledging in {season.turns_left()}"
  }

  frame.put(left, 4, milestone, paint.faint)
}

fn draw_throat(edit frame: Frame, bird: Hornbill) {
  frame.put(left, 9, "THROAT", paint.strong)
  frame.put(left, 10, "(" + " ·".repeat(hornbill.throat_size) + " >", paint.faint)
  for at, fruit in bird.throat {
    frame.put(left + 2 + 2 * at, 10, paint.letter(fruit.species), paint.ripe(fruit.species))
  }

  if bird.throat.last() is some(top) {
    frame.put(left, 11, "next out: {top.species.name} +{top.species.food}", paint.faint)
  }
}

fn draw_gut(edit frame: Frame, bird: Hornbill) {
  frame.put(left, 13, "SEEDS INSIDE", paint.strong)
  shown = bird.gut.first_items(3)
  for at, meal in shown {
    frame.put_row(left, 14 + at, [map.seed_mark(meal.fruit.species)])
    frame.put(left + 2, 14 + at, "falls in {words.turns(meal.due_on() - bird.turn)}", paint.plain)
  }

  if bird.gut.size > shown.size {
    frame.put(left + 2, 17, "and {bird.gut.size - shown.size} more", paint.faint)
  }
}

pub fn draw(edit frame: Frame, game: Game) {
  bird = game.season.bird
  draw_family(edit frame, game.season)
  frame.put(left, 5, "homes: {words.homes(game)}", paint.plain)
  frame.put(left, 6, "HIS STRENGTH", paint.strong)
  if bird.is_weak() { frame.put(left + 13, 6, "weak!", paint.alarm) }
  draw_bar(edit frame, 7, bird.energy, hornbill.max_energy)
  draw_throat(edit frame, bird)
  draw_gut(edit frame, bird)
}
