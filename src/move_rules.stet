// What one move may do to a season. `was` is the season before it, and `now` is the season after.
//
// This is only for claims. It spells out the game's numbers and shares no helpers with the code
// that it judges, so that one slip can't change both.
import ./forest { Forest }
import ./game { Game }
import ./grid { Direction, Spot }
import ./hornbill { Fruit, Meal, meals }
import ./season { Action, Season }

spec fn one_if(condition: Bool) -> Int {
  if condition { 1 } else { 0 }
}

pub spec fn has_ended(season: Season) -> Bool {
  season.bird.turn >= 200 or season.family.brood == 0
}

spec fn hanging(season: Season, spot: Spot) -> Int { season.crops.get(spot) else 0 }

spec fn worth(fruit: Fruit) -> Int {
  match fruit.species {
    :fig => 9
    :laurel => 14
    :nutmeg => 22
  }
}

spec fn next_to(spot: Spot, direction: Direction) -> (Int, Int) {
  match direction {
    :north => (spot.x, spot.y - 1)
    :east => (spot.x + 1, spot.y)
    :south => (spot.x, spot.y + 1)
    :west => (spot.x - 1, spot.y)
  }
}

pub spec fn is_possible(was: Season, forest: Forest, action: Action) -> Bool {
  bird = was.bird
  not has_ended(was) and match action {
    :hop(direction) => {
      (x, y) = next_to(bird.spot, direction)
      0 <= x < 19 and 0 <= y < 17
    }
    :pick => bird.throat.size < 8
      and hanging(was, bird.spot) > 0
      and forest.trees.any(tree => tree.spot == bird.spot)
    :pass => bird.spot == Spot { x: 9, y: 8 }
      and bird.throat.last() is some(fruit)
      and was.family.food + worth(fruit) <= 200
    :eat => bird.throat.size > 0
    :wait => true
  }
}

// A pick goes on top of his throat, and is from the tree that he's in. Passing or eating takes the
// top fruit off, and no other action touches any.
pub spec fn throat_is_a_stack(was: Season, now: Season, forest: Forest, action: Action) -> Bool {
  (before, after) = (was.bird.throat, now.bird.throat)
  match action {
    :pick => after.last() is some(fruit)
      and after == before + [fruit]
      and fruit.number == was.bird.picked + 1
      and forest.trees.any(
        tree => fruit.tree == tree.id
          and (tree.species, tree.spot) == (fruit.species, was.bird.spot)
      )
    :pass | :eat => before.last() is some(fruit) and before == after + [fruit]
    :hop(_) | :wait => after == before
  }
}

// The top fruit goes to the family if he passes it, and is this turn's meal if he eats it.
pub spec fn fruit_goes_one_way(was: Season, now: Season, action: Action) -> Bool {
  top = was.bird.throat.last_items(1)
  passed = if action is :pass { top } else { [] }
  eaten = if action is :eat { top } else { [] }
  now.bird.picked == was.bird.picked + one_if(action is :pick)
    and now.bird.passed == was.bird.passed + passed
    and meals(now.bird.dropped, now.bird.gut)
      == meals(was.bird.dropped, was.bird.gut)
        + eaten.map(fruit => Meal { fruit, eaten_on: was.bird.turn })
}

spec fn must_rest(was: Season, action: Action) -> Bool {
  action is :hop(_) and was.bird.energy == 0
}

// The coming turn is the 200th, or the one on which the last chick starves.
spec fn is_last_turn(was: Season) -> Bool {
  family = was.family
  was.bird.turn == 199 or (family.brood == 1 and family.food == 0 and family.hungry_turns >= 9)
}

// If the season ends while he's resting, he never makes the hop.
spec fn roosts_first(was: Season, action: Action) -> Bool {
  must_rest(was, action) and is_last_turn(was)
}

spec fn turns_taken(was: Season, action: Action) -> Int {
  if must_rest(was, action) and not is_last_turn(was) { 2 } else { 1 }
}

// Only a hop moves him, and by one spot.
pub spec fn he_moves_as_told(was: Season, now: Season, action: Action) -> Bool {
  if action is :hop(direction) and not roosts_first(was, action) {
    (now.bird.spot.x, now.bird.spot.y) == next_to(was.bird.spot, direction)
  } else {
    now.bird.spot == was.bird.spot
  }
}

pub spec fn seed_just_fell(now: Season) -> Bool {
  now.bird.dropped.last() is some(seed) and seed.fell_on == now.bird.turn
}

// Once the season has ended, the clock runs on only while he waits for his last seeds.
pub spec fn the_clock_keeps_time(was: Season, now: Season, action: Action) -> Bool {
  played = was.bird.turn + turns_taken(was, action)
  if played >= 200 or now.family.brood == 0 {
    played <= now.bird.turn < played + 12 and (now.bird.turn == played or seed_just_fell(now))
  } else {
    now.bird.turn == played
  }
}

// A seed is inside him for just 12 turns, and none is left there when the season has ended.
pub spec fn seeds_fall_on_time(now: Season) -> Bool {
  (every seed in now.bird.dropped { seed.fell_on == seed.eaten_on + 12 })
    and (every meal in now.bird.gut { now.bird.turn < meal.eaten_on + 12 })
    and (now.bird.gut.size == 0 or not has_ended(now))
}

// Seeds on the ground stay as they are. A new one lands where the action leaves him, unless it
// falls while he's resting before a hop.
pub spec fn seeds_land_under_him(was: Season, now: Season, action: Action) -> Bool {
  now.bird.dropped.starts_with(was.bird.dropped)
    and every at in was.bird.dropped.size..now.bird.dropped.size {
      seed = now.bird.dropped[at]
      is_resting = must_rest(was, action) and seed.fell_on == was.bird.turn + 1
      was.bird.turn < seed.fell_on <= now.bird.turn
        and seed.spot == if is_resting { was.bird.spot } else { now.bird.spot }
    }
}

spec fn appetite(turn: Int, brood: Int) -> Int {
  if turn < 40 { 1 } else { 1 + brood }
}

// The nest gains the worth of a fruit that he passes, and otherwise loses just what the family
// eats.
pub spec fn food_adds_up(was: Season, now: Season, action: Action) -> Bool {
  (turn, brood) = (was.bird.turn, was.family.brood)
  gained = if action is :pass and was.bird.throat.last() is some(fruit) { worth(fruit) } else { 0 }
  second_turn = if turns_taken(was, action) == 2 { appetite(turn + 1, brood) } else { 0 }
  now.family.food == max(was.family.food + gained - appetite(turn, brood) - second_turn, 0)
}

// A chick is lost just when 10 turns in a row have begun with no food, and the count then restarts.
pub spec fn only_hunger_kills(was: Season, now: Season, action: Action) -> Bool {
  family = was.family
  is_first_hungry = family.food == 0
  is_second_hungry =
    turns_taken(was, action) == 2 and family.food <= appetite(was.bird.turn, family.brood)
  in_a_row = if action is :pass {
    0
  } else {
    family.hungry_turns + one_if(is_first_hungry) + one_if(is_second_hungry)
  }

  now.family.brood == family.brood - in_a_row / 10 and now.family.hungry_turns == in_a_row % 10
}

// Fruit appears on a tree only as it ripens, and one that he picks is gone from it.
pub spec fn crops_only_shrink(was: Season, now: Season, forest: Forest, action: Action) -> Bool {
  every spot: Spot {
    taken = one_if(action is :pick and spot == was.bird.spot)
    hanging(now, spot) <= hanging(was, spot) - taken
      or ripens_between(forest, spot, was.bird.turn, now.bird.turn)
  }
}

pub spec fn ripens_between(forest: Forest, spot: Spot, after: Int, until: Int) -> Bool {
  any tree in forest.trees {
    tree.spot == spot and any turn in after + 1..=until {
      (turn - tree.ripens_on).floor_mod(tree.species.cycle) == 0
    }
  }
}

// All the rules above, for a whole game. The forest stays as it is throughout a season.
pub spec fn is_fair_move(earlier: Game, later: Game, action: Action) -> Bool {
  (was, now, forest) = (earlier.season, later.season, earlier.forest)
  if not is_possible(was, forest, action) { return identical(later, earlier) }
  later.number == earlier.number
    and identical(later.forest, forest)
    and keeps_the_young(earlier, later)
    and later.has_celebrated == earlier.has_celebrated
    and throat_is_a_stack(was, now, forest, action)
    and fruit_goes_one_way(was, now, action)
    and crops_only_shrink(was, now, forest, action)
    and he_moves_as_told(was, now, action)
    and the_clock_keeps_time(was, now, action)
    and seeds_fall_on_time(now)
    and seeds_land_under_him(was, now, action)
    and food_adds_up(was, now, action)
    and only_hunger_kills(was, now, action)
}

pub spec fn keeps_the_young(earlier: Game, later: Game) -> Bool {
  later.fledged_earlier == earlier.fledged_earlier
    and later.changes == earlier.changes
    and later.goal_season == earlier.goal_season
}
