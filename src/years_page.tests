import ./app { App }
import ./forest { staged_forest }
import ./game { end_season_with_brood, staged_game }
import ./screen_helpers { render, screen_after, sow_and_wait, to_fig }
import ./staging { game_with_failing_homes, grove }
import ./young { Home }

test "the years show what became of each seed, and then the next season begins" {
  screen = screen_after(sow_and_wait() + "\r")
  expect screen.contains("fig 1       turn 18   3S 4W     6       0      grew into fig 10")
  expect screen.contains(
    "fig 1       turn 30   3S 1W     0       3      withered: it needs light 3"
  )
  expect screen_after(sow_and_wait() + "\rc").contains("Season 2, turn 0 of 200")
}

test "of two seeds on one spot, he's told that the second is crowded out" {
  keys = "{to_fig}  eehhh{".".repeat(8)}"
  expect screen_after(keys).contains("A fig seed falls too close to other trees.")
  years = screen_after(keys + ".".repeat(80) + "\r")
  expect years.count("grew into fig") == 1 and years.count("choked by other trees") == 1
}

test "the seeds' fates stay up through any Enters, until c" {
  var app = App.new(Game.new(7))
  expect render(edit app, ".".repeat(80)).contains("The brood is lost.")
  fates = render(edit app, "\r".repeat(5))
  expect fates.contains("Eight years pass.") and fates.contains("He dropped no seeds.")
  expect fates.lines()[23].contains("c go on")

  next = render(edit app, "c")
  expect next.contains("Season 2, turn 0") and render(edit app, "c") == next
}

test "a long list of seeds scrolls to its end" {
  var app = App.new(Game.new(1))
  feast = " ".repeat(8) + "e".repeat(8)
  _ = render(edit app, to_fig + feast + " e" + ".".repeat(28) + feast + ".".repeat(30))
  expect render(edit app, "\r").contains("↓ 1 more")
  expect not render(edit app, "jjj").contains("more")
  expect render(edit app, "k").contains("↓ 1 more")
}

test "between seasons he's told who settled, moved or left, and of a gift" {
  (failing, far) = (grove(10, 5, -5, nutmeg_until: 9), grove(20, -5, 5) + grove(30, -5, -5))
  var app =
    App.new(staged_game(staged_forest(failing + far, [Home { young: 4, tree: failing[0] }]), 6))
  end_season_with_brood(edit app.game, 2)
  screen = render(edit app, "\r")
  expect screen.contains("Young 4 moved to fig 20, 5S 5E.")
  expect screen.contains("Young 7 settled in fig 30, 5S 5W.")
  expect screen.contains("Young 8 found no home, and left for good.")
  expect screen.contains("He dropped no seeds.") and not screen.contains("gift")

  app = App.new(staged_game(staged_forest(failing)))
  end_season_with_brood(edit app.game, 1)
  expect render(edit app, "\r").contains("A parting gift: he begins the season with a nutmeg")
}

test "much news of the young scrolls, and every seed can still be seen" {
  var app = App.new(game_with_failing_homes())
  _ = render(edit app, "ll  ee")
  end_season_with_brood(edit app.game, 3)
  var seen = render(edit app, "\r")
  expect seen.contains("↓ 11 more") and not seen.contains("withered")
  for _ in 0..12 { seen += render(edit app, "j") }
  for number in 9001..=9023 { expect seen.contains("Young {number} found no home") }
  last = render(edit app, "")
  expect last.count("withered") == 2 and last.contains("parting gift") and not last.contains("more")
}
