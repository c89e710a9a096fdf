import random
import ./forest { staged_forest }
import ./game { staged_game }
import ./hornbill { Seed }
import ./player
import ./season { Action }
import ./species { Species }
import ./staging { old_tree, place, sown_tree }
import ./young { Home }

fn marked_spots(game: Game, mark: u8) -> Set<Spot> {
  var frame = Frame.new((80, 24))
  draw_seedbeds(edit frame, game, :ansi256)
  text = frame.text()
  rows = text.lines()
  Set.of(grid.all_spots().filter(spot => rows.get(spot.y + 1)?.get(spot.x * 3 + 1) == mark))
}

// Tries the next seed in each gap, by letting the years pass. Returns the spots where it gives a
// tree that couldn't be a home, and those where it gives one that could.
fn growing_spots(game: Game) -> (Set<Spot>, Set<Spot>) {
  bird = game.season.bird
  var plain = Set<Spot>(), homely = Set<Spot>()
  meal = bird.gut.first() else return (plain, homely)
  for spot in game.forest.canopy.gaps {
    var later = copy game.forest, rng = random.new(0)
    seed = Seed { fruit: meal.fruit, eaten_on: meal.eaten_on, fell_on: meal.due_on(), spot }
    if later.pass_years(bird.dropped + [seed], edit rng).fates.last()?.tree is none { continue }

    _ = later.settle(game.fledged_earlier, game.fledged_earlier)
    kept = later.homes.filter(home => game.forest.homes.has(home))
    kinds =
      Set.of(later.trees.filter(tree => tree.spot.hops_to(spot) <= 4).map(tree => tree.species))
    if kinds.size == 3 and kept.all(home => home.tree.spot.hops_to(spot) >= 5) {
      homely.add(spot)
    } else {
      plain.add(spot)
    }
  }

  (plain, homely)
}

fn has_true_marks(game: Game) -> Bool {
  (marked_spots(game, '+'), marked_spots(game, '*')) == growing_spots(game)
}

test "a + or a * marks just the gaps where the next seed to fall would grow" {
  set_time_limit(120s)
  var mixed_meals = 0
  for number in 0..10 {
    var game = Game.new(u64(number))
    while not game.season.is_over() {
      (gut, top) = (game.season.bird.gut, game.season.bird.throat.last())

      // He also eats whenever that would put a second species inside him.
      mixes = top is some(fruit) and gut.size == 1 and gut[0].fruit.species != fruit.species
      action: Action = if mixes { :eat } else { player.choose(game, :gardener) }
      _ = game.act(action)
      if mixes { mixed_meals += 1 }
      if action is :eat { expect has_true_marks(game) }
    }
  }

  expect mixed_meals > 0
}

test "the marks stay true in a forest with homes" {
  set_time_limit(120s)
  var game = Game.new(2), stars_among_homes = 0
  for _ in 0..8 {
    while not game.season.is_over() {
      action = player.choose(game, :homemaker)
      _ = game.act(action)
      if action is not :eat { continue }
      expect has_true_marks(game)
      if game.forest.homes.size >= 2 { stars_among_homes += marked_spots(game, '*').size }
    }

    _ = game.pass_years()
  }

  expect stars_among_homes > 0
}

const seedbed = place(0, 5)

// A forest that's open to the east of the nest. A fig and a nutmeg are ripe beside the nest.
fn open_forest(trees: [Tree], homes: [Home] = []) -> Game {
  larder = [old_tree(2, :fig, place(1, 0)), old_tree(3, :nutmeg, place(-1, 0))]
  gaps =
    grid.all_spots().filter(spot => spot.x > nest.x + 1 and trees.all(tree => tree.spot != spot))
  staged_game(staged_forest(larder[..] + trees, homes, gaps), homes.size)
}

fn walk(edit game: Game, to: Spot) {
  while game.season.bird.spot != to { _ = game.act(player.head_for(game.season.bird.spot, to)) }
}

fn eat(edit game: Game, species: Species) {
  walk(edit game, if species is :fig { place(1, 0) } else { place(-1, 0) })
  _ = game.act(:pick)
  _ = game.act(:eat)
}

fn mark_at_seedbed(take game: Game, species: Species) -> Str {
  eat(edit game, species)
  expect has_true_marks(game)
  if marked_spots(game, '*').has(seedbed) { return "*" }
  if marked_spots(game, '+').has(seedbed) { "+" } else { "" }
}

test "a * needs both other kinds nearby next season, even as seeds on the ground" {
  laurel = old_tree(4, :laurel, place(4, 5))
  expect mark_at_seedbed(open_forest([laurel, old_tree(5, :nutmeg, place(0, 9), 10)]), :fig) == "*"

  var game = open_forest([laurel, old_tree(5, :nutmeg, place(0, 9), 9)])
  expect mark_at_seedbed(game, :fig) == "+"

  // The first spot suits a nutmeg, and the second is too crowded.
  (spot, mark) = each((place(-4, 5), "*"), (place(0, 8), "+"))
  eat(edit game, :nutmeg)
  walk(edit game, spot)
  while not game.season.bird.gut.is_empty() { _ = game.act(:wait) }
  expect mark_at_seedbed(game, :fig) == mark
}

test "a * keeps 5 hops from the homes that would be kept" {
  others = [old_tree(4, :laurel, place(3, 5)), old_tree(5, :nutmeg, place(3, 6))]
  for (north, last_season, mark) in [(5, 10, "*"), (4, 10, "+"), (4, 9, "*")] {
    tree = sown_tree(6, :fig, place(north, 5), last_season)
    game = open_forest(others[..] + [tree], [Home { young: 1, tree }])
    expect mark_at_seedbed(game, :fig) == mark
  }
}

test "a seed that would save a home is too close to it for a *" {
  tree = sown_tree(6, :fig, place(4, 5))
  trees = [tree, old_tree(4, :laurel, place(3, 5)), old_tree(5, :nutmeg, place(5, 5), 9)]
  expect mark_at_seedbed(open_forest(trees), :nutmeg) == "*"
  expect mark_at_seedbed(open_forest(trees, [Home { young: 1, tree }]), :nutmeg) == "+"
}
