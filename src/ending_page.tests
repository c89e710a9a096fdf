import ./app { App }
import ./game { Game }
import ./screen_helpers { render }

test "when the last tree falls, n begins a new forest" {
  var app = App.new(Game.new(1))
  expect render(edit app, "n" + (".".repeat(80) + "\rc").repeat(5)).contains("hornbills move on")
  expect render(edit app, "n").contains("Season 1, turn 0") and app.game.forest.trees.size == 9
}

test "the new forest has the next number, and after the largest comes 0" {
  (number, next) = each((u64(7), 8), (u64.max_value(), 0))
  var app = App.new(Game.new(number))
  ending = render(edit app, (".".repeat(80) + "\rc").repeat(5))
  expect ending.contains("The last feeding tree has fallen")
  expect render(edit app, "n").contains("Season 1, turn 0")
  expect render(edit app, "t").contains("The trees of forest {next} ")
}
