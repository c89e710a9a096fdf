import ./family
import ./forest { staged_forest }
import ./grid { Spot, nest }
import ./hornbill { Fruit }
import ./player
import ./species { Species }
import ./staging { forest_of_one_fig, old_tree, place, wait_until_brood_starves }

// A game at the start of a season in this forest, where he knows every tree.
pub fn staged_game(take forest: Forest, fledged_earlier: Size = 0) -> Game {
  learned = Set.of(forest.trees.map(tree => tree.id))
  Game { number: 1, forest, season: Season.new(forest, learned), fledged_earlier }
}

// A game on this turn, where he's on `spot` with these fruits, and a brood of three has this food.
pub fn game_on_turn(
  turn: Size,
  spot: Spot,
  throat: [Species],
  food: family.Food,
  take forest: Forest = forest_of_one_fig(),
) -> Game {
  var game = staged_game(forest, forest.homes.size)
  season.wait_well_fed(edit game.season, game.forest, until: turn)
  season.set_bird_and_food(edit game.season, spot, throat, food)
  game
}

// He waits out the season, and it ends with this many chicks. The years don't pass.
pub fn end_season_with_brood(edit game: Game, brood: family.Brood) {
  season.wait_well_fed(edit game.season, game.forest, season.length, brood)
}

pub fn add_trees(edit game: Game, trees: [forest.Tree]) { forest.plant(edit game.forest, trees) }

test "a forest that nobody sows is gone in five seasons" (number: u64) {
  var game = Game.new(number)
  while not game.is_lost() {
    expect game.forest.season <= 5
    wait_until_brood_starves(edit game)
    expect game.pass_years().fates.is_empty()
  }

  expect game.fledged() == 0 and game.forest.fallen.size == 9
}

test "he remembers the trees from one season to the next" {
  var game = Game.new(1)
  wait_until_brood_starves(edit game)
  learned = game.season.learned
  _ = game.pass_years()
  expect not learned.is_empty() and game.season.learned.has_all(learned)
  expect game.season.turn() == 0 and game.season.family.brood == 3
}

// Returns the chicks raised and the trees left, over ten forests of eight seasons each.
fn harvest(habit: player.Habit) -> (Int, Int) {
  var chicks = 0, trees = 0
  for number in 0..10 {
    var game = Game.new(u64(number))
    for _ in 0..8 {
      player.play_season(edit game, habit)
      _ = game.pass_years()
    }

    chicks += game.fledged()
    trees += game.forest.trees.size
  }

  (chicks, trees)
}

test "placing seeds keeps the forest alive, and raises more chicks" {
  set_time_limit(120s)
  (foraged, trees_by_luck) = harvest(:forager)
  (gardened, trees_by_care) = harvest(:gardener)
  expect 80 <= foraged and foraged * 3 < gardened * 2 and gardened < 240
  expect trees_by_luck < 20 and trees_by_care > 60
}

// A player's own record of a season, kept from the keys alone. Each slip is an action that he makes
// in place of a sensible one, and there's one every few turns.
test "a season agrees with a plain diary" (number: u64, slips: List<Action>) {
  var game = Game.new(number), steps = 0
  var throat = List<Species>(), meals = List<(Int, Species)>(), perches = Map<Int, Spot>()
  while not game.season.is_over() {
    steps += 1
    action = if steps % 4 == 0 and slips.size > 0 {
      slips[steps / 4 % slips.size]
    } else {
      player.choose(game, :forager)
    }

    (turn, spot, food) = (game.season.turn(), game.season.bird.spot, game.season.family.food)
    was_weak = game.season.bird.is_weak()
    _ = game.act(action) catch _ { continue }

    // He's still on the old spot while he rests before a weak hop.
    for later in turn + 1..=game.season.turn() {
      is_resting = later == turn + 1 and action is :hop(_) and was_weak
      perches[later] = if is_resting { spot } else { game.season.bird.spot }
    }

    var gained = 0
    match action {
      :pick => throat.push(game.forest.tree_at(spot)?.species else panic("he picked from no tree"))
      :eat => meals.push((turn, throat.pop() else panic("he ate nothing")))
      :pass => gained = (throat.pop() else panic("he passed nothing")).food
      :hop(_) | :wait => {}
    }

    expect game.season.bird.throat.map(fruit => fruit.species) == throat
    expect game.season.family.food <= food + gained
  }

  expect game.season.bird.dropped.map(seed => (seed.spot, seed.fruit.species))
    == meals.map(((turn, species)) => (perches[turn + 12], species))
}

test "the forecast for a seed is what the years bring" (number: u64) {
  var game = Game.new(number)
  player.play_season(edit game, :gardener)
  forecast = game.season.bird.dropped.map(seed => game.prospect_of(seed) is :suitable)
  expect game.pass_years().fates.map(fate => fate.tree is not none) == forecast
}

test "through a long game, every tree traces back through dropped seeds to old growth or a gift" {
  set_time_limit(120s)
  var game = Game.new(1), dropped = List<(Size, Seed)>(), gifts = List<(Size, Fruit)>()
  for _ in 0..40 {
    for gift in game.season.bird.throat { gifts.push((game.forest.season, gift)) }
    player.play_season(edit game, :gardener)
    for seed in game.season.bird.dropped { dropped.push((game.forest.season, seed)) }
    _ = game.pass_years()
    expect game.forest.trees.all(tree => not game.forest.canopy.is_gap(tree.spot))
  }

  all_trees = game.forest.trees + game.forest.fallen
  expect game.forest.trees.size > 0
    and Set.of(all_trees.map(tree => tree.id)).size == all_trees.size
  for tree in all_trees {
    line = game.forest.lineage(tree)
    founder = line[line.size - 1]
    expect founder.id <= 9
      or (founder.origin is :sown(bred, first) and gifts.has((bred, first.fruit)))
    expect line.all(elder => elder.species == tree.species)
    if tree.origin is :sown(season, seed) {
      _ = dropped.remove(dropped.find((season, seed)) else panic("no unused seed gave {tree.id}"))
    }
  }
}

test "a new season teaches him only the trees that he sees in fruit" (number: u64) {
  var game = Game.new(number)
  player.play_season(edit game, :gardener)
  learned = game.season.learned
  _ = game.pass_years()
  for tree in game.forest.trees {
    is_seen = tree.spot.hops_to(nest) <= 4 and tree.is_ripe(0)
    expect game.season.learned.has(tree.id) == (learned.has(tree.id) or is_seen)
  }
}
