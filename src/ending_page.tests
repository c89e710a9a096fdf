import ./app { App }
import ./game { Game }
import ./screen_helpers { render }

test "when the last tree falls, n begins a new forest" {
  var app = App.new(Game.new(1))
  expect render(edit app, "n" + (".".repeat(80) + "\rc").repeat(5)).contains("hornbills move on")
  expect render(edit app, "n").contains("Season 1, turn 0") and app.game.forest.trees.size == 9
}
