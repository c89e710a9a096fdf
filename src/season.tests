import ./canopy { Canopy }
import ./family { Brood, Food, staged_family }
import ./forest { staged_forest }
import ./species { Species }
import ./staging { sown_tree }
import ./young { Home }

// He waits until this turn, while a brood of this size is fed by hand. With no brood, the season
// ends at once.
pub fn wait_well_fed(edit season: Season, forest: Forest, until: Size, brood: Brood = 3) {
  while season.turn() < until and not season.is_over() {
    season.family = staged_family(100, brood)
    if brood > 0 { _ = season.act(forest, :wait) }
  }
}

// Puts him on `spot` with these fruits, and gives a brood of three this food. It takes no turn.
pub fn set_bird_and_food(edit season: Season, spot: Spot, throat: [Species], food: Food) {
  season.bird.spot = spot
  for species in throat { season.bird.pick(species, 1) }
  season.family = staged_family(food)
}

const fig_spot = Spot { x: 10, y: 8 }
const laurel_spot = Spot { x: 3, y: 8 }

// A fig beside the nest that's ripe from the start, and a laurel six hops west that ripens later.
fn two_trees() -> Forest {
  var forest = Forest.without_trees(Canopy.with_gaps([]))
  forest.add_old_growth(:fig, fig_spot, 0, 1)
  forest.add_old_growth(:laurel, laurel_spot, 10, 1)
  forest
}

fn start() -> Season { Season.new(two_trees(), Set()) }

fn Season.repeat(edit self, times: Int, action: Action) {
  for _ in 0..times { _ = @act(two_trees(), action) }
}

test "he carries fruit from a tree to the family" {
  var season = start()
  season.repeat(1, :hop(:east))
  season.repeat(2, :pick)
  expect season.fruit_at(fig_spot) == 7
  expect season.repeat(1, :pass) fails :not_at_nest
  season.repeat(1, :hop(:west))
  season.repeat(2, :pass)
  expect season.turn() == 6 and season.family.food == 80 + 2 * 9 - 6
  expect season.repeat(1, :pass) fails :throat_empty
  expect season.repeat(1, :eat) fails :throat_empty
  expect season.repeat(1, :pick) fails :no_fruit
  expect season.turn() == 6
}

test "a full throat or a full nest wastes no fruit" {
  var season = start()
  season.repeat(1, :hop(:east))
  expect season.repeat(9, :pick) fails :throat_full
  expect season.fruit_at(fig_spot) == 1
  season.repeat(1, :hop(:west))
  season.family.feed(192 - season.family.food)
  expect season.repeat(1, :pass) fails :family_full
  expect season.bird.throat.size == 8
}

test "fruit rots, and then a new crop ripens" {
  var season = start()
  season.repeat(24, :wait)
  expect season.fruit_at(fig_spot) == 9
  season.repeat(1, :wait)
  expect season.fruit_at(fig_spot) == 0
  season.repeat(25, :wait)
  expect season.fruit_at(fig_spot) == 9
}

test "he learns a tree by perching in it, or by seeing it in fruit" {
  var visitor = start(), watcher = start()
  expect visitor.learned.keys() == [1]
  visitor.repeat(5, :hop(:west))
  expect not visitor.learned.has(2)
  expect visitor.act(two_trees(), :hop(:west)) == [:learned(two_trees().trees[1])]

  watcher.repeat(1, :hop(:west))
  watcher.repeat(10, :wait)
  expect not watcher.learned.has(2)
  expect watcher.act(two_trees(), :hop(:west)) == [:learned(two_trees().trees[1])]
}

test "a weak bird takes two turns to hop, and can't leave the forest" {
  var season = start()
  expect season.repeat(9, :hop(:north)) fails :at_edge
  season.repeat(52, :wait)
  season.repeat(1, :hop(:south))
  expect season.turn() == 62 and season.bird.spot == Spot { x: 9, y: 1 }
}

test "the season ends with the last chick, and his last seed falls where he roosts" {
  var season = start()
  season.repeat(1, :hop(:east))
  season.repeat(1, :pick)
  season.repeat(77, :wait)
  expect season.family.brood == 1
  season.repeat(1, :eat)
  expect season.is_over()
  expect season.bird.dropped.map(seed => (seed.spot, seed.fell_on)) == [(fig_spot, 91)]
  expect season.repeat(1, :wait) fails :season_over
}

test "he gets first pick of a tree that he shares with monkeys" {
  var season = start()
  season.repeat(1, :hop(:east))
  season.troops = [Troop { spot: fig_spot }]
  season.crops[fig_spot] = 3
  expect season.repeat(3, :pick) fails :no_fruit
  expect season.bird.throat.size == 2 and season.troops[0].eaten == 1
}

test "the trees keep their timing while he roosts" {
  var season = start()
  season.repeat(1, :hop(:east))
  season.repeat(1, :pick)
  season.repeat(77, :wait)
  var late_fig = two_trees()
  late_fig.add_old_growth(:fig, Spot { x: 0, y: 0 }, 91, 1)
  _ = season.act(late_fig, :eat)
  expect season.turn() == 91 and season.fruit_at(Spot { x: 0, y: 0 }) == 9
}

test "on the last turn, a meal's seed still falls, but a weak hop isn't made" {
  var season = start()
  season.repeat(1, :hop(:east))
  season.repeat(1, :pick)
  wait_well_fed(edit season, two_trees(), until: 199)
  var eater = copy season
  eater.repeat(1, :eat)
  expect eater.bird.dropped.map(seed => (seed.spot, seed.fell_on)) == [(fig_spot, 211)]

  expect season.bird.is_weak()
  season.repeat(1, :hop(:west))
  expect season.is_over() and season.turn() == 200 and season.bird.spot == fig_spot
}

test "each species bears its own crop, for its own time" {
  (species, crop, ripe_for, cycle) =
    each((Species.fig, 9, 25, 50), (Species.laurel, 8, 30, 70), (Species.nutmeg, 5, 40, 100))
  var forest = Forest.without_trees(Canopy.with_gaps([]))
  forest.add_old_growth(species, fig_spot, 0, 1)
  var season = Season.new(forest, Set())
  for turn in 0..200 {
    expect season.fruit_at(fig_spot) == if turn % cycle < ripe_for { crop } else { 0 }
    season.family.feed(100 - season.family.food)
    _ = season.act(forest, :wait)
  }
}

// A forest with one tree, which is beside the nest and is young 1's home.
fn forest_of_one_home(species: Species, ripens_on: Size) -> Forest {
  tree = Tree { ..sown_tree(2, species, fig_spot), ripens_on }
  staged_forest([tree], [Home { young: 1, tree }])
}

test "a young eats 2 of each crop at once, and monkeys take none of the rest" {
  (species, crop) = each((Species.fig, 7), (Species.laurel, 6), (Species.nutmeg, 3))
  forest = forest_of_one_home(species, each(0, 10, species.cycle - 1))
  var season = Season.new(forest, Set())
  season.troops = [Troop { spot: each(fig_spot, Spot { x: 11, y: 8 }) }]
  for turn in 0..200 {
    expect season.fruit_at(fig_spot) == if forest.trees[0].is_ripe(turn) { crop } else { 0 }
    expect season.troops[0].goal is none and season.bird.dropped.is_empty()
    season.family.feed(100 - season.family.food)
    _ = season.act(forest, :wait)
  }
}

test "he picks in a home as anywhere" {
  forest = forest_of_one_home(:fig, 0)
  var season = Season.new(forest, Set())
  _ = season.act(forest, :hop(:east))
  for _ in 0..7 { _ = season.act(forest, :pick) }
  expect season.act(forest, :pick) fails :no_fruit
}
