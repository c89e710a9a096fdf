pub fn staged_family(food: Food, brood: Brood = 3) -> Family { Family { food, brood } }

test "the chicks eat once they've hatched" {
  var family = Family.new()
  family.live_through(39)
  expect family.food == 79
  family.live_through(40)
  expect family.food == 75
}

test "ten turns without food cost a chick, and a meal starts the count again" {
  var family = Family { food: 0 }
  for _ in 0..9 { family.live_through(50) }
  family.feed(4)
  for _ in 0..10 { family.live_through(50) }
  expect family.brood == 3
  family.live_through(50)
  expect family.brood == 2
  for _ in 0..100 { family.live_through(50) }
  expect family.brood == 0
}
