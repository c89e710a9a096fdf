// The troops that race him to ripe trees. They're slower than he is, and can't cross a gap.
import ./canopy { Canopy }
import ./forest { Forest }
import ./grid { Spot, nest }

const trees_per_troop = 4
const fill = 6
const nap_turns = 14

// `goal` is the ripe tree that the troop is heading for, or eating in.
pub data Troop { spot: Spot, goal: Spot? = none, eaten: Size = 0, nap_left: Size = 0 }

// A richer forest draws more troops. They begin asleep in the trees farthest from the nest.
pub fn arrive(forest: Forest) -> List<Troop> {
  spots = forest.trees.map(tree => tree.spot).sorted_by(spot => -spot.hops_to(nest))
  spots.first_items(spots.size / trees_per_troop).map(spot => Troop { spot, nap_left: nap_turns })
}

data Route { first_step: Spot, goal: Spot }

// Finds the nearest of `goals` that can be reached through the leaves.
fn find_route(canopy: Canopy, from: Spot, goals: [Spot]) -> Route? {
  claim if result is some(route) { goals.has(route.goal) }

  var seen = Set.of([from]), routes = Deque<Route>()
  routes.push_back(Route { first_step: from, goal: from })
  while routes.pop_front() is some(route) {
    if goals.has(route.goal) { return route }
    for next in route.goal.neighbors() {
      if canopy.is_gap(next) or not seen.add(next) { continue }
      first_step = if route.goal == from { next } else { route.first_step }
      routes.push_back(Route { first_step, goal: next })
    }
  }

  none
}

// Returns true if the troop eats a fruit where it is. `ripe` lists the trees that it may go for.
pub fn Troop.take_turn(edit self, canopy: Canopy, ripe: [Spot], turn: Size) -> Bool {
  claim if result { ripe.has(@spot) }
  claim if @goal is some(goal) { ripe.has(goal) }

  @goal = none
  if @nap_left > 0 {
    @nap_left -= 1
    return false
  }

  route = find_route(canopy, @spot, ripe) else return false
  @goal = route.goal
  if route.goal != @spot {
    // They make two hops to his three.
    if turn % 3 != 0 { @spot = route.first_step }
    return false
  }

  @eaten += 1
  if @eaten >= fill { (@goal, @eaten, @nap_left) = (none, 0, nap_turns) }
  true
}

// Moves every troop, and takes what they eat out of `crops`. No two go for the same tree, and
// none goes for a home.
pub fn forage(
  edit troops: List<Troop>,
  canopy: Canopy,
  homes: [Spot],
  edit crops: Map<Spot, Size>,
  turn: Size,
) {
  claim every spot: Spot { (crops.get(spot) else 0) <= ((old crops).get(spot) else 0) }
  claim every spot in homes { crops.get(spot) == (old crops).get(spot) }
  claim every troop in troops {
    if troop.goal is some(goal) { not homes.has(goal) }
  }

  for at in 0..troops.size {
    invariant every spot in homes { crops.get(spot) == (old crops).get(spot) }

    taken = (troops[..at] + troops[at + 1..]).filter_map(other => other.goal)
    ripe = crops
      .filter((spot, fruit) => fruit > 0 and not taken.has(spot) and not homes.has(spot))
      .keys()
    if troops[at].take_turn(canopy, ripe, turn) { crops[troops[at].spot] -= 1 }
  }
}
