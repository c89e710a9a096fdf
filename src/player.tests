// A simple player, for tests that need a game played well. It knows every tree's timing.
import ./game { Game }
import ./grid { Spot, nest }
import ./hornbill { Meal }
import ./season { Action }

// A `forager` lets seeds fall where they may. A `gardener` goes out of his way to place them.
// A `homemaker` also eats whatever he can sow where its tree could be a home.
pub type Habit = forager | gardener | homemaker

pub fn head_for(from: Spot, to: Spot) -> Action {
  direction = grid.Direction.all.first_where(way => {
    from.toward(way) is some(next) and next.hops_to(to) < from.hops_to(to)
  }) else return :wait

  :hop(direction)
}

// Returns where to be when the next seed falls, once it's time to set off.
fn planting_spot(game: Game) -> Spot? {
  bird = game.season.bird
  meal = try bird.gut.first()
  turns = meal.due_on() - bird.turn
  spot = try grid.all_spots()
    .filter(spot => {
      spot.hops_to(bird.spot) <= min(turns, 2)
        and game.forest.prospect(meal.fruit.species, spot) is :suitable
        and bird.dropped.all(seed => seed.spot != spot)
    })
    .min_by(spot => spot.hops_to(bird.spot))
  if turns <= 3 { spot } else { none }
}

// Returns the nearest spot that would show a * for this meal's seed, if he can get there in time.
fn starred_spot(game: Game, meal: Meal) -> Spot? {
  (bird, outlook) = (game.season.bird, game.outlook())
  reach = min(meal.due_on() - bird.turn, 8)
  outlook.canopy.gaps.keys()
    .filter(spot => {
      spot.hops_to(bird.spot) <= reach
        and outlook.prospect(meal.fruit.species, spot) is :suitable
        and outlook.would_be_vacant(meal.seed_at(spot))
        and bird.dropped.all(seed => seed.spot.hops_to(spot) >= 3)
    })
    .min_by(spot => spot.hops_to(bird.spot))
}

fn make_home(game: Game) -> Action? {
  bird = game.season.bird
  if bird.gut.first() is some(meal) {
    spot = try starred_spot(game, meal)
    is_time = meal.due_on() - bird.turn <= spot.hops_to(bird.spot) + 1
    return if is_time { head_for(bird.spot, spot) } else { none }
  }

  fruit = try bird.throat.last()
  is_rare = game.outlook().lasting_trees().count(tree => tree.species == fruit.species) < 3
  if is_rare or starred_spot(game, Meal { fruit, eaten_on: bird.turn }) is not none {
    :eat
  } else {
    none
  }
}

// Returns the tree that promises the most food for the time that it takes.
fn best_tree(game: Game) -> Spot? {
  (bird, turn) = (game.season.bird, game.season.turn())
  best = try game.forest.trees.max_by(tree => {
    hops = tree.spot.hops_to(bird.spot)
    hanging = if tree.is_ripe(turn + hops) { game.season.fruit_at(tree.spot) } else { 0 }
    (fruit, arrival) = if hanging > 0 {
      (hanging, hops)
    } else {
      (tree.species.crop, max(hops, tree.turns_to_ripen(turn)))
    }

    100 * min(fruit, 8) * tree.species.food / (arrival + tree.spot.hops_to(nest) + 8)
  })

  best.spot
}

pub fn choose(game: Game, habit: Habit) -> Action {
  (bird, family) = (game.season.bird, game.season.family)
  if habit is :homemaker and make_home(game) is some(action) { return action }
  if habit is not :forager and planting_spot(game) is some(spot) {
    return head_for(bird.spot, spot)
  }

  if bird.throat.last() is some(fruit) {
    if bird.energy < 25 { return :eat }
    if bird.spot == nest and family.has_room_for(fruit.species.food) { return :pass }
  }

  if game.season.fruit_at(bird.spot) > 0 and bird.has_room() { return :pick }
  is_urgent = family.food < family.appetite(bird.turn) * (bird.spot.hops_to(nest) + 10)
  if bird.throat.size >= 5 or (is_urgent and not bird.throat.is_empty()) {
    return head_for(bird.spot, nest)
  }

  head_for(bird.spot, best_tree(game) else return :wait)
}

pub fn play_season(edit game: Game, habit: Habit) {
  while not game.season.is_over() { _ = game.act(choose(game, habit)) }
}

// A new game after a gardener has played this many whole seasons, and then this many moves, which
// may run on into later seasons.
pub fn game_after(number: u64, seasons: Size, moves: Size) -> Game {
  var game = Game.new(number)
  for _ in 0..seasons {
    play_season(edit game, :gardener)
    _ = game.pass_years()
  }

  for _ in 0..moves {
    if game.season.is_over() { _ = game.pass_years() }
    _ = game.act(choose(game, :gardener))
  }

  game
}
