test "fruit comes out in reverse order, whether it's passed or eaten" {
  var bird = Hornbill.new()
  for species in Species.all { bird.pick(species, 0) }
  expect bird.pass()?.species == :nutmeg
  bird.pick(:fig, 1)
  expect bird.swallow() == Fruit { number: 4, species: :fig, tree: 1 }
  expect bird.swallow()?.species == :laurel
  expect bird.pass()?.number == 1
  expect bird.pass() is none and bird.swallow() is none
}

test "his throat holds eight" {
  var bird = Hornbill.new()
  for _ in 0..7 { bird.pick(:fig, 0) }
  expect bird.has_room()
  bird.pick(:fig, 0)
  expect not bird.has_room()
}

test "a seed falls 12 turns after the meal, wherever he is by then" {
  var bird = Hornbill.new()
  bird.pick(:laurel, 3)
  bird.end_turn()
  fruit = bird.swallow() else panic("he has just picked one")
  for _ in 0..11 { bird.end_turn() }
  expect bird.dropped.is_empty()

  bird.spot = Spot { x: 2, y: 5 }
  bird.end_turn()
  expect bird.dropped == [Seed { fruit, eaten_on: 1, fell_on: 13, spot: Spot { x: 2, y: 5 } }]
  expect bird.gut.is_empty()
}

test "he weakens without food, and a meal revives him" {
  var bird = Hornbill.new()
  for _ in 0..59 { bird.end_turn() }
  expect not bird.is_weak()
  bird.end_turn()
  expect bird.is_weak()

  bird.pick(:fig, 0)
  _ = bird.swallow()
  expect bird.energy == 18
}
