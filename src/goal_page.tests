import ./app { App }
import ./forest { staged_forest }
import ./game { add_trees, end_season_with_brood, staged_game }
import ./screen_helpers { render, restart }
import ./staging { game_near_the_goal, grove }
import ./young { Home }

const cheer = "FOUR YOUNG HAVE HOMES"
const reached = "was reached in season 9."

test "a fourth home is celebrated after the seeds' fates, and its season is kept for good" {
  var app = App.new(game_near_the_goal())
  expect render(edit app, "\r").contains("Young 4 settled in fig 40")
  expect render(edit app, "c").contains(cheer) and render(edit app, "j f.e").contains(cheer)
  expect render(edit app, "\r").contains("Season 10, turn 0")
  page = render(edit app, "y")
  restart(edit app)
  expect page.contains(reached) and render(edit app, "y") == page

  idle_season = ".".repeat(80) + "\rc"
  var screen = render(edit app, "y{idle_season}y")
  expect screen.contains("Homes: 2 of 4") and screen.contains(reached)
  screen = render(edit app, "y" + idle_season.repeat(10))
  expect screen.contains("hornbills move on") and screen.contains(reached)
  screen = render(edit app, "ny")
  expect screen.contains("Homes: 0 of 4. Left for good: 0.") and not screen.contains("reached")
}

test "three homes aren't the goal, but five at once are" {
  (groves, is_reached) = each((3, false), (5, true))
  trees = List.filled_by(groves, at => grove(10 + 3 * at, 8 - 4 * at, 5 * (at % 2))).join([])
  homes = List.filled_by(2, at => Home { young: at + 1, tree: trees[3 * at] })
  var app = App.new(staged_game(staged_forest(trees, homes), 2))
  end_season_with_brood(edit app.game, 3)
  expect render(edit app, "\rc").contains(cheer) == is_reached
  expect app.game.forest.homes.size == groves
}

test "reaching four again brings no second celebration" {
  var app = App.new(game_near_the_goal())
  _ = render(edit app, "\rc\r")
  end_season_with_brood(edit app.game, 0)
  expect render(edit app, "\rc").contains("homes: 2 of 4")

  add_trees(edit app.game, grove(50, 0, -6) + grove(60, 0, 6))
  end_season_with_brood(edit app.game, 2)
  screen = render(edit app, "\rc")
  expect screen.contains("Season 12, turn 0") and screen.contains("homes: 4 of 4")
  expect render(edit app, "y").contains(reached)
}

test "a quit doesn't skip the celebration, or repeat it" {
  var app = App.new(game_near_the_goal())
  _ = render(edit app, each("\r", "\rc"))
  restart(edit app)
  expect render(edit app, "").contains(cheer)
  _ = render(edit app, "\r")
  restart(edit app)
  expect render(edit app, "").contains("Season 10, turn 0")
}

test "neither a held Enter nor a held c skips the celebration" {
  var app = App.new(game_near_the_goal())
  expect render(edit app, "\r".repeat(5)).contains("Eight years pass.")
  expect render(edit app, "ccccc").contains(cheer)
  expect render(edit app, "\r").contains("Season 10, turn 0")
}
