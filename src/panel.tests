import ./app { App }
import ./screen_helpers { render, screen_after, to_fig }

test "the panel shows his throat, and counts down to each seed" {
  screen = screen_after("{to_fig}   e.")
  expect screen.contains("( F F · · · · · · >") and screen.contains("next out: fig +9")
  expect screen.contains("f falls in 10 turns") and screen.contains("In fig 1, with 6 ripe.")
}

test "the panel lists three seeds, and counts the rest" {
  var app = App.new(Game.new(7))
  screen = render(edit app, "llljfeeeee")
  expect screen.contains("turn 17 of")
  expected = ["f falls in 7 turns", "f falls in 8 turns", "f falls in 9 turns", "and 2 more"]
  for at, line in expected { expect screen.lines()[14 + at].trim_end().ends_with(line) }
}

test "the panel warns before a chick starves" {
  expect screen_after(".".repeat(53)).contains("one starves in 7!")
}

test "after 60 turns with no meal he's called weak, and a hop takes two turns" {
  var app = App.new(Game.new(7))
  expect not render(edit app, ".".repeat(59)).contains("weak")
  screen = render(edit app, ".")
  expect screen.contains("HIS STRENGTH weak!")
  expect screen.contains("He's weak with hunger. Each hop takes two turns until he eats.")
  expect render(edit app, "l").contains("turn 62 of")
}
