import ./screen_helpers { screen_after }

test "help gives the rules, and takes no time" {
  expect screen_after("?").contains("light 7 or more, crowding at most 0")
  expect screen_after("?..j\r") == screen_after("")
}

test "help gives the goal and the marks, and the rules of the young on its second page" {
  first = screen_after("?")
  expect first.contains("four young with homes at once") and first.contains("↓ the young")
  expect first.contains("f●7 a small letter") and first.contains("*  and its tree could be a home")
  expect first.contains("or see it ripe")
  second = screen_after("?jj")
  expect second.contains("within 4 hops") and second.contains("if no later seed fell.")
  expect screen_after("?jjk") == first
}
