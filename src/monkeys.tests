import random

const corner = Spot { x: 0, y: 0 }
const near = Spot { x: 4, y: 0 }
const far = Spot { x: 0, y: 9 }

// Returns the troops and the crops after this many turns.
fn after(
  turns: Int,
  take troops: List<Troop>,
  gaps: [Spot],
  homes: [Spot] = [],
) -> (List<Troop>, Map<Spot, Size>) {
  var crops = Map.of_pairs<Spot, Size>([(far, 9), (near, 9)])
  for turn in 0..turns {
    forage(edit troops, Canopy.with_gaps(gaps), homes, edit crops, turn)
  }

  (troops, crops)
}

test "a troop goes to the nearest fruit, eats its fill and naps" {
  (arrived, untouched) = after(6, [Troop { spot: corner }], [])
  expect arrived[0].spot == near and untouched[near] == 9
  expect after(12, [Troop { spot: corner }], []).1[near] == 3
  expect after(26, [Troop { spot: corner }], []).1[near] == 3
  expect after(27, [Troop { spot: corner }], []).1[near] == 2
}

test "a tree that's ringed by gaps is out of reach" {
  (troops, crops) = after(20, [Troop { spot: corner }], near.neighbors())
  expect troops[0].spot == far and crops[near] == 9 and crops[far] == 3
}

test "a troop goes around a gap" {
  gap = Spot { x: 2, y: 0 }
  for turns in 0..9 {
    expect after(turns, [Troop { spot: corner }], [gap]).0[0].spot != gap
  }

  expect after(9, [Troop { spot: corner }], [gap]).0[0].spot == near
}

test "a troop passes through a home to the next ripe tree" {
  beyond = Spot { x: 5, y: 0 }
  walls = [Spot { x: 4, y: 1 }, Spot { x: 5, y: 1 }, Spot { x: 6, y: 0 }]
  expect after(2, [Troop { spot: beyond }], walls, [near]).0[0].spot == near
  (troops, crops) = after(30, [Troop { spot: beyond }], walls, [near])
  expect troops[0].spot == far and crops[near] == 9 and crops[far] == 3
}

test "two troops split up" {
  (troops, _) = after(5, [Troop { spot: corner }, Troop { spot: corner }], [])
  expect troops.map(troop => troop.goal) == [near, far]
}

test "a new forest has two troops" {
  var rng = random.new(1)
  expect arrive(Forest.new(edit rng)).size == 2
}
