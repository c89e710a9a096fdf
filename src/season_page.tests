import ./app { App }
import ./forest { staged_forest }
import ./game { Game, staged_game }
import ./player
import ./screen_helpers { render, screen_after, sow_and_wait, to_fig }
import ./staging { game_with_one_home, grove, place, sown_tree }
import ./words
import ./young { Home }

test "the nest can be seen while he's at it" {
  expect screen_after("").contains("[@]") and screen_after("l").contains(`[|]\@/`)
}

test "the map shows a ripe tree nearby, and keeps the far ones a mystery" {
  screen = screen_after("")
  expect screen.count("F●9") == 1 and screen.count("N ?") == 2 and screen.count("Z ?") == 2
}

test "out of sight, a known tree shows only its timing" {
  expect screen_after("k").contains("F●?")
  expect screen_after("k" + ".".repeat(29)).contains("F20")
}

test "good spots are marked while he carries a seed, and a seedling crowds its own" {
  to_gap = "{to_fig} ehhh"
  expect not screen_after(to_fig).contains(" + ") and screen_after(to_gap).contains(" + ")
  expect screen_after(to_gap).contains("light 6 and crowding 0. Good for fig, laurel.")

  sown = screen_after(to_gap + ".".repeat(8))
  expect sown.contains("A fig seed falls where it has light and room to grow.")
  expect sown.contains("light 6 and crowding 3. Nothing would grow.")
}

test "the season's screen counts the homes, and marks each without hiding its fruit or timing" {
  expect screen_after("").contains("homes: 0 of 4")
  var ripe = App.new(game_with_one_home()), unripe = App.new(game_with_one_home(12))
  expect render(edit ripe, "").contains("homes: 1 of 4")
  expect render(edit ripe, "").contains("N●5f●7L●8")
  expect render(edit ripe, "jj").contains("N●?f●?L●?")
  expect render(edit unripe, "").contains("N●5f12L●8")
}

test "a home is still marked while monkeys sleep in it" {
  trees = grove(10, 3, 0)
  lair = sown_tree(20, :fig, place(5, 0))
  var app = App.new(staged_game(staged_forest(trees + [lair], [Home { young: 1, tree: lair }]), 1))
  expect render(edit app, "").contains("z●?")
}

test "the line of keys and the help mention f, and lose no other key" {
  (keys, verb) = each(("", "feed"), (to_fig, "pick"))
  expect screen_after(keys).lines()[23].trim()
    == "arrows hop  space {verb}  f load  e eat  . wait  t trees  y young  ? help  q quit"
  help = screen_after("?")
  expect help.contains("f: pick or feed a whole load, at one turn for each fruit")
  expect help.contains("e: eat   .: wait") and help.contains("nothing moves until you do.")
}

test "a season's result stays up until Enter" {
  screen = screen_after(sow_and_wait() + " jje")
  expect screen.contains("Season 1 is over") and screen.contains("The brood is lost.")
}

test "a good season counts its chicks" {
  var app = App.new(Game.new(1))
  player.play_season(edit app.game, :forager)
  chicks = words.chicks(app.game.season.family.brood)
  expect render(edit app, "").contains("leads {chicks} into the light!")
  expect render(edit app, "\rc").contains("{chicks} raised")
}
