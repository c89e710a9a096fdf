import ./app { App }
import ./game { end_season_with_brood, staged_game }
import ./grid { nest }
import ./player
import ./screen_helpers { render, screen_after, sow_and_wait }
import ./staging { fledge, forest_of_one_fig, game_with_one_home }

test "the almanac traces a new tree to its seed, and takes no time" {
  keys = sow_and_wait() + "\rct"
  screen = screen_after(keys + "j".repeat(20))
  expect screen.contains("fig 10, 3S 4W of the nest. It has 4 more seasons.")
  expect screen.contains("fruit 2 of season 1, eaten on turn 6, dropped on turn 18.")
  expect screen.contains("Its line: fig 10 ← fig 1")
  expect screen_after(keys + "jk.t").contains("Season 2, turn 0 of 200")
}

test "the almanac tells only the timing that he has learned" {
  expect screen_after("t").contains("It bears 9 fruits on turns 0, 50 and so on")
  expect screen_after("tj").contains("He hasn't learned when it ripens.")
}

test "the almanac names a home's young, and gives its smaller crop" {
  var app = App.new(game_with_one_home())
  screen = render(edit app, "t")
  expect screen.contains("Home of young 4, who eats 2 fruits of each crop and leaves 7.")
  expect screen.contains("It bears 7 fruits")
    and screen.contains(">f<")
    and screen.contains("f●7 fig 10")
  expect not render(edit app, "j").contains("young")
}

test "a gift's seed is called a gift, and its tree begins a new line" {
  var game = staged_game(forest_of_one_fig())
  fledge(edit game, 1)
  seedbed = grid.all_spots()
      .filter(spot => game.forest.prospect(:laurel, spot) is :suitable)
      .min_by(spot => spot.hops_to(nest))
    else panic("storms have opened gaps")
  var app = App.new(game)
  expect render(edit app, "").contains("next out: laurel +14")
  while app.game.season.turn() < 20 { app.act(player.head_for(app.game.season.bird.spot, seedbed)) }
  _ = render(edit app, "e")
  end_season_with_brood(edit app.game, 1)
  expect render(edit app, "\r").contains("laurel gift turn 32")

  screen = render(edit app, "ctj")
  expect screen.contains("It came from a gift in season 10, eaten on turn 20, dropped on turn 32.")
  expect screen.lines().any(line => line.trim() == "Its line: laurel 101")
}

test "a long line is shortened in the middle" {
  line = List.filled_by(7, at => Tree {
    id: 7 - at,
    species: :fig,
    spot: nest,
    ripens_on: 0,
    last_season: 1,
  })

  expect family_line(line[2..]) == "fig 5 ← fig 4 ← fig 3 ← fig 2 ← fig 1"
  expect family_line(line) == "fig 7 ← fig 6 ← fig 5 ← 3 more ← fig 1"
}
