import ./app { App }
import ./forest { staged_forest }
import ./game { staged_game }
import ./grid { nest }
import ./screen_helpers { render, screen_after, sow_and_wait }
import ./staging { fledge, game_with_failing_homes, grove }

test "y opens and closes the page of the young wherever t opens the trees, and takes no time" {
  keys = each("", "..", sow_and_wait())
  expect screen_after(keys + "y").contains("Homes: 0 of 4. Left for good: 0.")
  expect screen_after(keys + "y.j e" + each("y", "\r")) == screen_after(keys)
  expect screen_after(keys).contains("y young")
}

test "the page of the young lists them in order, with what the years last brought" {
  (failing, lasting) = (grove(10, 5, -5, nutmeg_until: 9), grove(20, -5, 5))
  trees = failing + lasting + grove(30, -5, -5, nutmeg_until: 10)
  homes = [Home { young: 4, tree: failing[0] }, Home { young: 5, tree: lasting[0] }]
  var app = App.new(staged_game(staged_forest(trees, homes), 6))
  fledge(edit app.game, 1)
  screen = render(edit app, "y")
  expect screen.lines().map(line => line.trim()).filter(line => not line.is_empty())[1..] == [
    "Homes: 2 of 4. Left for good: 5.",
    "The goal is four young with homes at once.",
    "home          where     next season, if no more seeds fall",
    "young 4       fig 30        5S 5W     no longer fit",
    "young 5       fig 20        5S 5E     still fit",
    "When the years last passed",
    "Young 4 moved to fig 30, 5S 5W.",
    "Young 7 found no home, and left for good.",
    "arrows scroll   y back   q quit",
  ]
}

test "a seed saves a home on the page of the young once it's on the ground" {
  trees = grove(10, 1, 0, nutmeg_until: 9)
  gaps = grid.all_spots().filter(spot => spot.x < nest.x - 1)
  var app = App.new(staged_game(staged_forest(trees, [Home { young: 1, tree: trees[0] }], gaps), 1))
  expect render(edit app, "kh ehhh{".".repeat(7)}y").contains("no longer fit")
  expect render(edit app, "y.y").contains("still fit")
}

test "a long page of the young scrolls to its end" {
  var app = App.new(game_with_failing_homes())
  expect render(edit app, "y").contains("↓ 4 more")
  screen = render(edit app, "j".repeat(9))
  expect screen.contains("young 9020") and not screen.contains("↓")
  expect render(edit app, "k").contains("↓ 1 more")
}

test "five homes aren't 5 of 4" {
  var app = App.new(game_with_failing_homes(5, fledged: 21))
  expect render(edit app, "").lines()[5].trim_end().ends_with("homes: 5")
  expect render(edit app, "y").contains("Homes: 5. Left for good: 16.")
}

test "each page gives any number of homes, and the goal only until it's passed" {
  count = each(1..=20)  // With none, this forest would have no trees.
  var app = App.new(game_with_failing_homes(count))
  shown = ["1 of 4", "2 of 4", "3 of 4", "4 of 4"].get(count - 1) else "{count}"
  expect render(edit app, "").lines()[5].trim_end().ends_with("homes: {shown}")
  expect render(edit app, "y").contains("Homes: {shown}. Left for good: {9020 - count}.")
}
