pub fn staged_family(food: Food, brood: Brood = 3) -> Family { Family { food, brood } }

test "the chicks eat once they've hatched" {
  var nest = Family.new()
  nest.live_through(39)
  expect nest.food == 79
  nest.live_through(40)
  expect nest.food == 75
}

test "ten turns without food cost a chick, and a meal starts the count again" {
  var nest = Family { food: 0 }
  for _ in 0..9 { nest.live_through(50) }
  nest.feed(4)
  for _ in 0..10 { nest.live_through(50) }
  expect nest.brood == 3
  nest.live_through(50)
  expect nest.brood == 2
  for _ in 0..100 { nest.live_through(50) }
  expect nest.brood == 0
}
