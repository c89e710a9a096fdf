// Picking or passing a whole load, with f.
import ./app { App }
import ./forest { Tree, staged_forest }
import ./game { Game, game_on_turn }
import ./grid { nest }
import ./player
import ./screen_helpers { render, restart, screen_after, to_fig, to_nest }
import ./season { Action, Event }
import ./species { Species }
import ./staging { old_tree, place, sown_tree }
import ./young { Home }

// The lines of news on the screen after these keys.
fn news_after(edit app: App, keys: Str) -> List<Text> {
  lines = render(edit app, keys).lines()[19..23].map(line => "{line.trim()}")
  lines.filter(line => not line.is_empty())
}

fn turn_and_food(app: App) -> (Int, Int) { (app.game.season.turn(), app.game.season.family.food) }

fn throat(app: App) -> List<Species> { app.game.season.bird.throat.map(fruit => fruit.species) }

const fig_spot = place(0, 1)

test "f fills his throat in a tree, and empties it at the nest" {
  var app = App.new(Game.new(7))
  expect render(edit app, "lllj").contains("with 9 ripe")
  expect news_after(edit app, "f").has("He tosses 8 fruits into his throat.")
  expect turn_and_food(app) == (12, 68) and app.game.season.bird.energy == 48
  expect throat(app) == List.filled(8, Species.fig) and render(edit app, "").contains("with 1 ripe")
  expect news_after(edit app, "f").last() == "His throat is full." and app.game.season.turn() == 12

  expect render(edit app, "khhh").contains("turn 16 of")
  expect news_after(edit app, "f").has("He passes 8 fruits through the slit.")
  expect turn_and_food(app) == (24, 128) and throat(app).is_empty()
  restart(edit app)
  expect turn_and_food(app) == (24, 128)
}

test "f strips a home of what its young has left" {
  tree = Tree { ..sown_tree(10, :nutmeg, place(3, 0)), ripens_on: 60 }
  trees = [tree, old_tree(11, :fig, place(3, 1)), old_tree(12, :laurel, place(3, -1))]
  home = staged_forest(trees, [Home { young: 1, tree }])
  var app = App.new(game_on_turn(60, tree.spot, [:fig, :fig], 100, home))
  expect app.game.season.fruit_at(tree.spot) == 3
  expect news_after(edit app, "f")[0] == "He tosses 3 fruits into his throat."
  expect app.game.season.turn() == 63 and throat(app).size == 5
  expect app.game.season.fruit_at(tree.spot) == 0
}

test "with no fruit to move, f takes no turn and says what space would" {
  (keys, refusal) = each(("l", "There's no ripe fruit here."), ("", "His throat is empty."))
  screen = screen_after(keys + "f")
  expect screen.contains(refusal) and screen.contains("turn {keys.size} of")
  expect screen == screen_after(keys + " ")
}

test "f does nothing on the trees, the young, the help or the years" {
  var app = App.new(Game.new(1))
  _ = render(edit app, to_fig + each("t", "y", "?", "?j", ".".repeat(80) + "\r"))
  before = copy app
  _ = render(edit app, "f")
  expect app == before
}

// How a load went for a player who moves one fruit at a time, for as long as it looks possible.
fn load_by_hand(edit game: Game, action: Action) -> List<Event> {
  var events = List<Event>()
  while not game.season.is_over() {
    (bird, food) = (game.season.bird, game.season.family.food)
    can_go_on = if action is :pick {
      bird.throat.size < 8 and game.season.fruit_at(bird.spot) > 0
    } else {
      bird.throat.last() is some(top) and food + top.species.food <= 200
    }

    if not can_go_on { break }
    events += game.act(action)
  }

  events
}

test "on every turn of a season, a load is the same as its fruits one by one" (number: u64) {
  set_time_limit(120s)
  var game = Game.new(number)
  while not game.season.is_over() {
    action: Action = if game.season.bird.spot == nest { :pass } else { :pick }
    var at_once = copy game, by_hand = copy game
    expect (at_once.move_load(action) catch _ { [] }) == load_by_hand(edit by_hand, action)
    expect at_once == by_hand
    _ = game.act(player.choose(game, :forager))
  }
}

// When a load ends

test "a load ends when the fruit rots" {
  var game = game_on_turn(22, fig_spot, [], 100)
  _ = game.move_load(:pick)
  expect (game.season.turn(), game.season.bird.throat.size) == (25, 3)
}

test "a load ends when he and the monkeys have stripped the tree" {
  trees = List.filled_by(4, at => old_tree(2 + at, :fig, place(0, 1 + at)))
  var game = game_on_turn(14, place(0, 4), [], 100, staged_forest(trees))
  _ = game.move_load(:pick)
  expect (game.season.turn(), game.season.bird.throat.size) == (19, 5)
  expect game.season.troops[0].eaten == 4
}

test "a load ends at a fruit that won't fit, even if the one under it would" {
  var game = game_on_turn(0, nest, [:fig, :nutmeg, :fig], 175)
  _ = game.move_load(:pass)
  expect (game.season.turn(), game.season.family.food) == (1, 183)
  expect game.move_load(:pass) fails :family_full
  expect game.season.turn() == 1 and game.season.bird.throat.size == 2
}

test "f doesn't wait for her to make room" {
  var app = App.new(game_on_turn(100, nest, List.filled(4, Species.nutmeg), 150))
  expect news_after(edit app, "f") == ["He passes 2 fruits through the slit."]
  expect turn_and_food(app) == (102, 186) and throat(app) == [:nutmeg, :nutmeg]
  expect news_after(edit app, "f").last() == "She won't take any more just now."
  expect turn_and_food(app) == (102, 186)
}

test "hatching doesn't stop a load, and is told after it" {
  var app = App.new(game_on_turn(38, nest, List.filled(4, Species.laurel), 100))
  expect news_after(edit app, "f") == [
    "He passes 4 fruits through the slit.",
    "Peeping from the trunk! The eggs have hatched, and the chicks are hungry.",
  ]
  expect turn_and_food(app) == (42, 146)
}

test "a load goes on when a chick starves, unless that's the last" {
  (waits, picks, brood) = each((7, 8, 2), (27, 3, 0))
  var game = game_on_turn(50 - waits, fig_spot, [], 0)
  for _ in 0..waits { _ = game.act(:wait) }
  expect game.move_load(:pick).has(:chick_lost)
  expect (game.season.turn(), game.season.bird.throat.size) == (50 + picks, picks)
  expect game.season.family.brood == brood
}

test "the season's end stops a load, and f then does nothing" {
  var app = App.new(game_on_turn(198, nest, List.filled(5, Species.fig), 50))
  expect news_after(edit app, "f") == ["He passes 2 fruits through the slit."]
  expect turn_and_food(app) == (200, 60) and throat(app).size == 3
  expect render(edit app, "").contains("leads 3 chicks into the light!")
  before = copy app
  _ = render(edit app, "f")
  expect app == before
}

test "if a load ends the season, a seed still falls on its own turn, where he roosts" {
  var game = game_on_turn(197, nest, List.filled(5, Species.fig), 50)
  _ = game.act(:eat)
  _ = game.move_load(:pass)
  expect game.season.is_over() and game.season.bird.passed.size == 2 and game.forest.season == 9
  expect game.season.bird.dropped.map(seed => (seed.spot, seed.fell_on)) == [(nest, 209)]
}

// A load's news

test "a load of one is 1 fruit" {
  expect screen_after("{to_fig}{" ".repeat(7)}f").contains("He tosses 1 fruit into his throat.")
  expect screen_after("{to_fig} {to_nest}f").contains("He passes 1 fruit through the slit.")
}

test "a load's news is all shown, and gives the map back at his next move" {
  var app =
    App.new(game_on_turn(26, nest, [:fig, :fig, :fig, :fig, :fig, :nutmeg, :laurel, :fig], 100))
  screen = render(edit app, "eee{".".repeat(7)}f")
  expect screen.lines()[17..23].map(line => line.trim()) == [
    "At the slit. Space passes her the top fruit.",
    "He passes 5 fruits through the slit.",
    "A fig seed falls where it's too dark to grow.",
    "A laurel seed falls where it's too dark to grow.",
    "Peeping from the trunk! The eggs have hatched, and the chicks are hungry.",
    "A nutmeg seed falls where it's too dark to grow.",
  ]
  expect screen.contains("q quit")

  // A hop brings no news of its own, and the others are refused.
  next = render(edit app, each("k", "f", " ")).lines()
  var fresh = App.new(app.game)
  expect next[..19] == render(edit fresh, "").lines()[..19] and app.news.size == 4
}

test "a load pushes out only as much older news as it has to" {
  var app = App.new(Game.new(1))
  expect news_after(edit app, "f{to_fig} ef") == [
    "His throat is empty.",
    "He tosses a fig into his throat.",
    "He swallows a fig. Its seed falls 12 turns after the meal.",
    "He tosses 8 fruits into his throat.",
  ]
  expect news_after(edit app, "f")[0] == "He tosses a fig into his throat."
}
