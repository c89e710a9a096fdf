import ./game { Game }
import ./screen_helpers { chosen_key, next_frame, render }

test "a large window shows the same screen in its middle" {
  var app = App.new(Game.new(7))
  var exact = ui.Session.new((80, 24)), large = ui.Session.new((100, 30))
  var expected = Frame.new((100, 30))
  expected.put_frame(10, 3, next_frame(edit exact, edit app, ""))
  expect next_frame(edit large, edit app, "").runs() == expected.runs()
}

test "a small window asks for more room" {
  var app = App.new(Game.new(1))
  expect render(edit app, "", (79, 24)).contains("Enlarge the window")
  expect render(edit app, "", (200, 60)).contains("Season 1")
}

test "a season can't be played away behind the request for more room" {
  var app = App.new(Game.new(1))
  expect render(edit app, ".".repeat(90) + "\rc", (70, 24)).contains("Enlarge the window")
  expect (app.game.forest.season, app.game.season.turn()) == (1, 0)
}

// A window that's a little smaller or larger than the game needs, or just its size.
type Margin = Int where -2 <= it <= 2
data Stroke { spare_columns: Margin, spare_rows: Margin, key: u8 }

test "as the window is resized, a key acts just when its page can be seen" (strokes: List<Stroke>) {
  var app = App.new(Game.new(1)), seen_only = App.new(Game.new(1))
  var session = ui.Session.new((80, 24))
  for stroke in strokes.first_items(30) {
    (_, key) = chosen_key(stroke.key)
    session.resize((80 + stroke.spare_columns, 24 + stroke.spare_rows))
    screen = next_frame(edit session, edit app, key)
    if screen.text().contains("q quit") { _ = render(edit seen_only, key) }
    expect app == seen_only
  }
}

test "q quits in a window of any size" {
  var app = App.new(Game.new(1)), session = ui.Session.new((each(1, 79, 80), each(1, 23, 24)))
  _ = next_frame(edit session, edit app, "q")
  expect session.has_quit()
}
