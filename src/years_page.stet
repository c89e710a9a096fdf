// The pages between seasons: what became of each seed, and the end of a forest.
import extra/tui { Frame }
import ./forest { Fate, Years }
import ./game { Game }
import ./hornbill { Fruit }
import ./paint
import ./words

const list_rows = 16

fn source(fruit: Fruit) -> Text {
  tree = fruit.tree else return "{fruit.species.name} gift"
  "{fruit.species.name} {tree}"
}

fn outcome(fate: Fate) -> Text {
  species = fate.seed.fruit.species
  if fate.tree is some(tree) { return "grew into {words.tree_name(tree)}" }
  if fate.light < species.min_light { return "withered: it needs light {species.min_light}" }
  "choked by other trees"
}

pub fn last_scroll(years: Years) -> Size { max(years.fates.size - list_rows, 0) }

pub fn draw(edit frame: Frame, game: Game, years: Years, scroll: Size) {
  frame.put(2, 1, "Eight years pass. Gaps close, and storms open others.", paint.strong)
  heading = if years.fates.is_empty() {
    "He dropped no seeds."
  } else {
    "  seed of     fell on   where   light  crowding"
  }

  frame.put(2, 3, heading, paint.faint)
  for at, fate in years.fates[scroll..].first_items(list_rows) {
    (seed, row) = (fate.seed, 4 + at)
    style = if fate.tree is none { paint.plain } else { paint.good }
    frame.put(
      2,
      row,
      paint.letter(seed.fruit.species).lower_ascii(),
      paint.unripe(seed.fruit.species),
    )
    frame.put(4, row, source(seed.fruit), style)
    frame.put(16, row, "turn {seed.fell_on}", style)
    frame.put(26, row, words.bearing(seed.spot), style)
    frame.put(36, row, "{fate.light}", style)
    frame.put(44, row, "{fate.crowding}", style)
    frame.put(51, row, outcome(fate), style)
  }

  if scroll < last_scroll(years) {
    frame.put(4, 4 + list_rows, "↓ {last_scroll(years) - scroll} more", paint.faint)
  }

  grown = years.fates.count(fate => fate.tree is not none)
  frame.put(
    2,
    21,
    "Feeding trees: {grown} new, {years.fallen.size} fallen of old age, {game.forest.trees.size} standing.",
    paint.strong,
  )
  frame.put(0, 23, "enter go on   arrows scroll   q quit", paint.faint)
}

pub fn draw_ending(edit frame: Frame, game: Game) {
  frame.put(8, 8, "The last feeding tree has fallen, and the hornbills move on.", paint.strong)
  seasons = (game.forest.season - 1).with_noun("season", "seasons")
  frame.put(8, 10, "In {seasons} here they raised {words.chicks(game.fledged())}.", paint.plain)
  frame.put(8, 11, "A forest lasts only if his seeds land in its gaps.", paint.plain)
  frame.put(0, 23, "n begin again in a new forest   q quit", paint.faint)
}
