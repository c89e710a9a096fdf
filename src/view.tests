import ./forest { Tree, staged_forest }
import ./game { Game, game_on_turn }
import ./screen_helpers { chosen_key, next_frame, render, restart, screen_after, to_fig, to_nest }
import ./species { Species }
import ./staging { game_near_the_goal, old_tree, place, sown_tree }
import ./young { Home }

test "the arrows hop as the letters do" {
  expect screen_after("\x1b[B\x1b[B\x1b[D\x1b[A\x1b[C\x1b[C") == screen_after("jjhkll")
}

test "space picks in a tree and feeds at the nest" {
  screen = screen_after("{to_fig}   e{to_nest}   ")
  expect screen.contains("He passes a fig through the slit. (2)")
  expect screen.contains("His throat is empty.") and screen.contains("turn 14 of 200")
}

test "a small window asks for more room" {
  var app = App.new(Game.new(1))
  expect render(edit app, "", (79, 24)).contains("Enlarge the window")
  expect render(edit app, "", (200, 60)).contains("Season 1")
}

test "a season can't be played away behind the request for more room" {
  var app = App.new(Game.new(1))
  expect render(edit app, ".".repeat(90) + "\rc", (70, 24)).contains("Enlarge the window")
  expect (app.game.forest.season, app.game.season.turn()) == (1, 0)
}

// A window that's a little smaller or larger than the game needs, or just its size.
type Margin = Int where -2 <= it <= 2
data Stroke { spare_columns: Margin, spare_rows: Margin, key: u8 }

test "as the window is resized, a key acts just when its page can be seen" (strokes: List<Stroke>) {
  var app = App.new(Game.new(1)), seen_only = App.new(Game.new(1))
  var session = ui.Session.new((80, 24))
  for stroke in strokes.first_items(30) {
    (_, key) = chosen_key(stroke.key)
    session.resize((80 + stroke.spare_columns, 24 + stroke.spare_rows))
    screen = next_frame(edit session, edit app, key)
    if screen.text().contains("q quit") { _ = render(edit seen_only, key) }
    expect app == seen_only
  }
}

test "q quits in a window of any size" {
  var app = App.new(Game.new(1)), session = ui.Session.new((each(1, 79, 80), each(1, 23, 24)))
  _ = next_frame(edit session, edit app, "q")
  expect session.has_quit()
}

test "any keys can be held down on any page" (number: u64, presses: List<(u8, u8)>) {
  set_time_limit(120s)
  var app = App.new(Game.new(number))
  for (choice, times) in presses.first_items(30) {
    (key, _) = chosen_key(choice)
    for _ in 0..=times { press(edit app, key) }
    expect render(edit app, "").contains("q quit")
  }
}

// These pages can't be opened again.
type Fleeting = fates | celebration

fn fleeting_page(edit app: App) -> Fleeting? {
  screen = render(edit app, "")
  if screen.contains("years pass.") { return :fates }
  if screen.contains("FOUR YOUNG HAVE HOMES") { :celebration } else { none }
}

test "no held key both opens and closes the fates or the celebration" {
  set_time_limit(120s)
  var start = App.new(game_near_the_goal())
  _ = render(edit start, each("", "?", "t", "y", "\r", "\rc"))
  keys: List<Key> = List.filled_by(95, at => Key.char(Char(u8(32 + at))))
    + [:enter, :escape, :tab, :backspace, :up, :down, :left, :right]
  for key in keys {
    var app = copy start, opened: Fleeting? = none
    first = fleeting_page(edit app)
    for _ in 0..5 {
      press(edit app, key)
      page = fleeting_page(edit app)
      if opened is not none { expect page == opened }
      if page != first { opened = page }
    }
  }
}

// The lines of news on the screen after these keys.
fn news_after(edit app: App, keys: Str) -> List<Text> {
  lines = render(edit app, keys).lines()[19..23].map(line => "{line.trim()}")
  lines.filter(line => not line.is_empty())
}

fn turn_and_food(app: App) -> (Int, Int) { (app.game.season.turn(), app.game.season.family.food) }

fn throat(app: App) -> List<Species> { app.game.season.bird.throat.map(fruit => fruit.species) }

test "f fills his throat in a tree, and empties it at the nest" {
  var app = App.new(Game.new(7))
  expect render(edit app, "lllj").contains("with 9 ripe")
  expect news_after(edit app, "f").has("He tosses 8 fruits into his throat.")
  expect turn_and_food(app) == (12, 68) and app.game.season.bird.energy == 48
  expect throat(app) == List.filled(8, Species.fig) and render(edit app, "").contains("with 1 ripe")
  expect news_after(edit app, "f").last() == "His throat is full." and app.game.season.turn() == 12

  expect render(edit app, "khhh").contains("turn 16 of")
  expect news_after(edit app, "f").has("He passes 8 fruits through the slit.")
  expect turn_and_food(app) == (24, 128) and throat(app).is_empty()
  restart(edit app)
  expect turn_and_food(app) == (24, 128)
}

test "f strips a home of what its young has left" {
  tree = Tree { ..sown_tree(10, :nutmeg, place(3, 0)), ripens_on: 60 }
  trees = [tree, old_tree(11, :fig, place(3, 1)), old_tree(12, :laurel, place(3, -1))]
  home = staged_forest(trees, [Home { young: 1, tree }])
  var app = App.new(game_on_turn(60, tree.spot, [:fig, :fig], 100, home))
  expect app.game.season.fruit_at(tree.spot) == 3
  expect news_after(edit app, "f")[0] == "He tosses 3 fruits into his throat."
  expect app.game.season.turn() == 63 and throat(app).size == 5
  expect app.game.season.fruit_at(tree.spot) == 0
}

test "f doesn't wait for her to make room" {
  var app = App.new(game_on_turn(100, nest, List.filled(4, Species.nutmeg), 150))
  expect news_after(edit app, "f") == ["He passes 2 fruits through the slit."]
  expect turn_and_food(app) == (102, 186) and throat(app) == [:nutmeg, :nutmeg]
  expect news_after(edit app, "f").last() == "She won't take any more just now."
  expect turn_and_food(app) == (102, 186)
}

test "hatching doesn't stop a load, and is told after it" {
  var app = App.new(game_on_turn(38, nest, List.filled(4, Species.laurel), 100))
  expect news_after(edit app, "f") == [
    "He passes 4 fruits through the slit.",
    "Peeping from the trunk! The eggs have hatched, and the chicks are hungry.",
  ]
  expect turn_and_food(app) == (42, 146)
}

test "the season's end stops a load, and f then does nothing" {
  var app = App.new(game_on_turn(198, nest, List.filled(5, Species.fig), 50))
  expect news_after(edit app, "f") == ["He passes 2 fruits through the slit."]
  expect turn_and_food(app) == (200, 60) and throat(app).size == 3
  expect render(edit app, "").contains("leads 3 chicks into the light!")
  before = copy app
  _ = render(edit app, "f")
  expect app == before
}

test "a load of one is 1 fruit" {
  expect screen_after("{to_fig}{" ".repeat(7)}f").contains("He tosses 1 fruit into his throat.")
  expect screen_after("{to_fig} {to_nest}f").contains("He passes 1 fruit through the slit.")
}

test "with no fruit to move, f takes no turn and says what space would" {
  (keys, refusal) = each(("l", "There's no ripe fruit here."), ("", "His throat is empty."))
  screen = screen_after(keys + "f")
  expect screen.contains(refusal) and screen.contains("turn {keys.size} of")
  expect screen == screen_after(keys + " ")
}

test "f does nothing on the trees, the young, the help or the years" {
  var app = App.new(Game.new(1))
  _ = render(edit app, to_fig + each("t", "y", "?", "?j", ".".repeat(80) + "\r"))
  before = copy app
  _ = render(edit app, "f")
  expect app == before
}

test "a load's news is all shown, and gives the map back at his next move" {
  var app =
    App.new(game_on_turn(26, nest, [:fig, :fig, :fig, :fig, :fig, :nutmeg, :laurel, :fig], 100))
  screen = render(edit app, "eee{".".repeat(7)}f")
  expect screen.lines()[17..23].map(line => line.trim()) == [
    "At the slit. Space passes her the top fruit.",
    "He passes 5 fruits through the slit.",
    "A fig seed falls where it's too dark to grow.",
    "A laurel seed falls where it's too dark to grow.",
    "Peeping from the trunk! The eggs have hatched, and the chicks are hungry.",
    "A nutmeg seed falls where it's too dark to grow.",
  ]
  expect screen.contains("q quit")

  // A hop brings no news of its own, and the others are refused.
  next = render(edit app, each("k", "f", " ")).lines()
  var fresh = App.new(app.game)
  expect next[..19] == render(edit fresh, "").lines()[..19] and app.news.size == 4
}

test "a load pushes out only as much older news as it has to" {
  var app = App.new(Game.new(1))
  expect news_after(edit app, "f{to_fig} ef") == [
    "His throat is empty.",
    "He tosses a fig into his throat.",
    "He swallows a fig. Its seed falls 12 turns after the meal.",
    "He tosses 8 fruits into his throat.",
  ]
  expect news_after(edit app, "f")[0] == "He tosses a fig into his throat."
}
