import ./game { Game }
import ./screen_helpers { chosen_key, render, screen_after, to_fig, to_nest }
import ./staging { game_near_the_goal }

test "the arrows hop as the letters do" {
  expect screen_after("\x1b[B\x1b[B\x1b[D\x1b[A\x1b[C\x1b[C") == screen_after("jjhkll")
}

test "space picks in a tree and feeds at the nest" {
  screen = screen_after("{to_fig}   e{to_nest}   ")
  expect screen.contains("He passes a fig through the slit. (2)")
  expect screen.contains("His throat is empty.") and screen.contains("turn 14 of 200")
}

test "Escape closes the help, the trees and the young, but not the fates" {
  var app = App.new(Game.new(7))
  before = render(edit app, "l")
  expect render(edit app, each("?", "t", "y")) != before
  expect render(edit app, "\x1b") == before

  expect render(edit app, ".".repeat(80)).contains("The brood is lost.")
  expect render(edit app, "\r\x1b").contains("Eight years pass.")
}

test "any keys can be held down on any page" (number: u64, presses: List<(u8, u8)>) {
  set_time_limit(120s)
  var app = App.new(Game.new(number))
  for (choice, times) in presses.first_items(30) {
    (key, _) = chosen_key(choice)
    for _ in 0..=times { press(edit app, key) }
    expect render(edit app, "").contains("q quit")
  }
}

// These pages can't be opened again.
type Fleeting = fates | celebration

fn fleeting_page(edit app: App) -> Fleeting? {
  screen = render(edit app, "")
  if screen.contains("years pass.") { return :fates }
  if screen.contains("FOUR YOUNG HAVE HOMES") { :celebration } else { none }
}

test "no held key both opens and closes the fates or the celebration" {
  set_time_limit(120s)
  var start = App.new(game_near_the_goal())
  _ = render(edit start, each("", "?", "t", "y", "\r", "\rc"))
  keys: List<Key> = List.filled_by(95, at => Key.char(Char(u8(32 + at))))
    + [:enter, :escape, :tab, :backspace, :up, :down, :left, :right]
  for key in keys {
    var app = copy start, opened: Fleeting? = none
    first = fleeting_page(edit app)
    for _ in 0..5 {
      press(edit app, key)
      page = fleeting_page(edit app)
      if opened is not none { expect page == opened }
      if page != first { opened = page }
    }
  }
}
