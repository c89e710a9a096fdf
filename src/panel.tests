import ./screen_helpers { screen_after, to_fig }

test "the panel shows his throat, and counts down to each seed" {
  screen = screen_after("{to_fig}   e.")
  expect screen.contains("( F F · · · · · · >") and screen.contains("next out: fig +9")
  expect screen.contains("f falls in 10 turns") and screen.contains("In fig 1, with 6 ripe.")
}

test "the panel warns before a chick starves" {
  expect screen_after(".".repeat(53)).contains("one starves in 7!")
}
