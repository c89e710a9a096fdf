import random
import ./hornbill { Seed }
import ./player
import ./season { Action }

fn marked_spots(game: Game) -> Set<Spot> {
  var frame = Frame.new((80, 24))
  draw_seedbeds(edit frame, game)
  text = frame.text()
  rows = text.lines()
  Set.of(grid.all_spots().filter(spot => rows.get(spot.y + 1)?.get(spot.x * 3 + 1) == '+'))
}

// Tries the next seed in each gap, by letting the years pass.
fn growing_spots(game: Game) -> Set<Spot> {
  bird = game.season.bird
  meal = bird.gut.first() else return Set()
  game.forest.canopy.gaps.filter(spot => {
    var forest = copy game.forest, rng = random.new(0)
    seed = Seed { fruit: meal.fruit, eaten_on: meal.eaten_on, fell_on: meal.due_on(), spot }
    forest.pass_years(bird.dropped + [seed], edit rng).fates.last()?.tree is not none
  })
}

test "a + marks just the gaps where the next seed to fall would grow" {
  set_time_limit(120s)
  var mixed_meals = 0
  for number in 0..10 {
    var game = Game.new(u64(number))
    while not game.season.is_over() {
      (gut, top) = (game.season.bird.gut, game.season.bird.throat.last())

      // He also eats whenever that would put a second species inside him.
      mixes = top is some(fruit) and gut.size == 1 and gut[0].fruit.species != fruit.species
      action: Action = if mixes { :eat } else { player.choose(game, :gardener) }
      _ = game.act(action)
      if mixes { mixed_meals += 1 }
      if action is :eat { expect marked_spots(game) == growing_spots(game) }
    }
  }

  expect mixed_meals > 0
}
