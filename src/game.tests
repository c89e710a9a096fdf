fn Game.wait_out_season(edit self) {
  while not @season.is_over() { _ = @act(:wait) }
}

test "a forest that nobody sows is gone in five seasons" (number: u64) {
  var game = Game.new(number)
  while not game.is_lost() {
    expect game.forest.season <= 5
    game.wait_out_season()
    expect game.pass_years().fates.is_empty()
  }

  expect game.fledged() == 0 and game.forest.fallen.size == 9
}

test "he remembers the trees from one season to the next" {
  var game = Game.new(1)
  game.wait_out_season()
  learned = game.season.learned
  _ = game.pass_years()
  expect not learned.is_empty() and game.season.learned.has_all(learned)
  expect game.season.turn() == 0 and game.season.family.brood == 3
}
