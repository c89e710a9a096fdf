fn square(left: Int, top: Int) -> List<Spot> {
  grid.all_spots().filter(spot => left <= spot.x < left + 3 and top <= spot.y < top + 3)
}

test "a gap is brightest in its middle, and no light gets through leaves" {
  canopy = Canopy.with_gaps(square(2, 2))
  expect canopy.light(Spot { x: 3, y: 3 }) == 9
  expect canopy.light(Spot { x: 3, y: 2 }) == 6
  expect canopy.light(Spot { x: 2, y: 2 }) == 4
  expect canopy.light(Spot { x: 1, y: 3 }) == 0
}

test "no light comes from beyond the edge" {
  expect Canopy.with_gaps(square(0, 0)).light(Spot { x: 0, y: 0 }) == 4
}

test "a storm opens enough gaps, and spares the nest and what it's told to" (seed: u32) {
  var canopy = Canopy.with_gaps([]), rng = random.new(seed)
  canopy.storm(square(4, 4), edit rng)
  expect 70 <= canopy.gaps.size < 70 + 13
  expect not canopy.is_gap(nest) and not square(4, 4).any(spot => canopy.is_gap(spot))
}

test "a gap closes from its edges" {
  var canopy = Canopy.with_gaps(square(2, 2))
  canopy.regrow()
  expect canopy.gaps.keys() == [Spot { x: 3, y: 3 }]
}
