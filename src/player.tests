// A simple player, for tests that need a game played well. It knows every tree's timing.
import ./game { Game }
import ./grid { Spot, nest }
import ./season { Action }

// A `forager` lets seeds fall where they may. A `gardener` goes out of his way to place them.
pub type Habit = forager | gardener

pub fn head_for(from: Spot, to: Spot) -> Action {
  direction = grid.Direction.all.first_where(way => {
    from.toward(way) is some(next) and next.hops_to(to) < from.hops_to(to)
  }) else return :wait

  :hop(direction)
}

// Returns where to be when the next seed falls, once it's time to set off.
fn planting_spot(game: Game) -> Spot? {
  bird = game.season.bird
  meal = try bird.gut.first()
  turns = meal.due_on() - bird.turn
  spot = try grid.all_spots()
    .filter(spot => {
      spot.hops_to(bird.spot) <= min(turns, 2)
        and game.forest.prospect(meal.fruit.species, spot) is :suitable
        and bird.dropped.all(seed => seed.spot != spot)
    })
    .min_by(spot => spot.hops_to(bird.spot))
  if turns <= 3 { spot } else { none }
}

// Returns the tree that promises the most food for the time that it takes.
fn best_tree(game: Game) -> Spot? {
  (bird, turn) = (game.season.bird, game.season.turn())
  best = try game.forest.trees.max_by(tree => {
    hops = tree.spot.hops_to(bird.spot)
    hanging = if tree.is_ripe(turn + hops) { game.season.fruit_at(tree.spot) } else { 0 }
    (fruit, arrival) = if hanging > 0 {
      (hanging, hops)
    } else {
      (tree.species.crop, max(hops, tree.turns_to_ripen(turn)))
    }

    100 * min(fruit, 8) * tree.species.food / (arrival + tree.spot.hops_to(nest) + 8)
  })

  best.spot
}

pub fn choose(game: Game, habit: Habit) -> Action {
  (bird, family) = (game.season.bird, game.season.family)
  if habit is :gardener and planting_spot(game) is some(spot) { return head_for(bird.spot, spot) }
  if bird.throat.last() is some(fruit) {
    if bird.energy < 25 { return :eat }
    if bird.spot == nest and family.has_room_for(fruit.species.food) { return :pass }
  }

  if game.season.fruit_at(bird.spot) > 0 and bird.has_room() { return :pick }
  is_urgent = family.food < family.appetite(bird.turn) * (bird.spot.hops_to(nest) + 10)
  if bird.throat.size >= 5 or (is_urgent and not bird.throat.is_empty()) {
    return head_for(bird.spot, nest)
  }

  head_for(bird.spot, best_tree(game) else return :wait)
}

pub fn play_season(edit game: Game, habit: Habit) {
  while not game.season.is_over() { _ = game.act(choose(game, habit)) }
}
