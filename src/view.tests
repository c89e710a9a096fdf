import extra/tui { Color, Style }
import ./app { Page }
import ./forest { Tree, staged_forest }
import ./game { Game, game_on_turn, staged_game }
import ./grid { Spot }
import ./player
import ./screen_helpers {
  Cell, cells_at, chosen_key, next_frame, render, render_cells, restart, screen_after, sow_and_wait,
  to_fig, to_nest,
}
import ./species { Species }
import ./staging { game_near_the_goal, game_with_one_home, grove, old_tree, place, sown_tree }
import ./young { Home }

test "the map shows a ripe tree nearby, and keeps the far ones a mystery" {
  screen = screen_after("")
  expect screen.count("F●9") == 1 and screen.count("N ?") == 2 and screen.count("Z ?") == 2
}

test "out of sight, a known tree shows only its timing" {
  expect screen_after("k").contains("F●?")
  expect screen_after("k" + ".".repeat(29)).contains("F20")
}

test "the arrows hop as the letters do" {
  expect screen_after("\x1b[B\x1b[B\x1b[D\x1b[A\x1b[C\x1b[C") == screen_after("jjhkll")
}

test "space picks in a tree and feeds at the nest" {
  screen = screen_after("{to_fig}   e{to_nest}   ")
  expect screen.contains("He passes a fig through the slit. (2)")
  expect screen.contains("His throat is empty.") and screen.contains("turn 14 of 200")
}

test "a small window asks for more room" {
  var app = App.new(Game.new(1))
  expect render(edit app, "", (79, 24)).contains("Enlarge the window")
  expect render(edit app, "", (200, 60)).contains("Season 1")
}

test "a season can't be played away behind the request for more room" {
  var app = App.new(Game.new(1))
  expect render(edit app, ".".repeat(90) + "\rc", (70, 24)).contains("Enlarge the window")
  expect (app.game.forest.season, app.game.season.turn()) == (1, 0)
}

// A window that's a little smaller or larger than the game needs, or just its size.
type Margin = Int where -2 <= it <= 2
data Stroke { spare_columns: Margin, spare_rows: Margin, key: u8 }

test "as the window is resized, a key acts just when its page can be seen" (strokes: List<Stroke>) {
  var app = App.new(Game.new(1)), seen_only = App.new(Game.new(1))
  var session = ui.Session.new((80, 24))
  for stroke in strokes.first_items(30) {
    (_, key) = chosen_key(stroke.key)
    session.resize((80 + stroke.spare_columns, 24 + stroke.spare_rows))
    screen = next_frame(edit session, edit app, key)
    if screen.text().contains("q quit") { _ = render(edit seen_only, key) }
    expect app == seen_only
  }
}

test "q quits in a window of any size" {
  var app = App.new(Game.new(1)), session = ui.Session.new((each(1, 79, 80), each(1, 23, 24)))
  _ = next_frame(edit session, edit app, "q")
  expect session.has_quit()
}

test "the panel shows his throat, and counts down to each seed" {
  screen = screen_after("{to_fig}   e.")
  expect screen.contains("( F F · · · · · · >") and screen.contains("next out: fig +9")
  expect screen.contains("f falls in 10 turns") and screen.contains("In fig 1, with 6 ripe.")
}

test "the panel warns before a chick starves" {
  expect screen_after(".".repeat(53)).contains("one starves in 7!")
}

test "good spots are marked while he carries a seed, and a seedling crowds its own" {
  to_gap = "{to_fig} ehhh"
  expect not screen_after(to_fig).contains(" + ") and screen_after(to_gap).contains(" + ")
  expect screen_after(to_gap).contains("light 6 and crowding 0. Good for fig, laurel.")

  sown = screen_after(to_gap + ".".repeat(8))
  expect sown.contains("A fig seed falls where it has light and room to grow.")
  expect sown.contains("light 6 and crowding 3. Nothing would grow.")
}

test "a season's result stays up until Enter" {
  screen = screen_after(sow_and_wait() + " jje")
  expect screen.contains("Season 1 is over") and screen.contains("The brood is lost.")
}

test "a good season counts its chicks" {
  var app = App.new(Game.new(1))
  player.play_season(edit app.game, :forager)
  chicks = words.chicks(app.game.season.family.brood)
  expect render(edit app, "").contains("leads {chicks} into the light!")
  expect render(edit app, "\rc").contains("{chicks} raised")
}

test "any keys can be held down on any page" (number: u64, presses: List<(u8, u8)>) {
  set_time_limit(120s)
  var app = App.new(Game.new(number))
  for (choice, times) in presses.first_items(30) {
    (key, _) = chosen_key(choice)
    for _ in 0..=times { press(edit app, key) }
    expect render(edit app, "").contains("q quit")
  }
}

test "the nest can be seen while he's at it" {
  expect screen_after("").contains("[@]") and screen_after("l").contains(`[|]\@/`)
}

test "the season's screen counts the homes, and marks each without hiding its fruit or timing" {
  expect screen_after("").contains("homes: 0 of 4")
  var ripe = App.new(game_with_one_home()), unripe = App.new(game_with_one_home(12))
  expect render(edit ripe, "").contains("homes: 1 of 4")
  expect render(edit ripe, "").contains("N●5f●7L●8")
  expect render(edit ripe, "jj").contains("N●?f●?L●?")
  expect render(edit unripe, "").contains("N●5f12L●8")
}

test "a home is still marked while monkeys sleep in it" {
  trees = grove(10, 3, 0)
  lair = sown_tree(20, :fig, place(5, 0))
  var app = App.new(staged_game(staged_forest(trees + [lair], [Home { young: 1, tree: lair }]), 1))
  expect render(edit app, "").contains("z●?")
}

// These pages can't be opened again.
type Fleeting = fates | celebration

fn fleeting_page(edit app: App) -> Fleeting? {
  screen = render(edit app, "")
  if screen.contains("years pass.") { return :fates }
  if screen.contains("FOUR YOUNG HAVE HOMES") { :celebration } else { none }
}

test "no held key both opens and closes the fates or the celebration" {
  set_time_limit(120s)
  var start = App.new(game_near_the_goal())
  _ = render(edit start, each("", "?", "t", "y", "\r", "\rc"))
  keys: List<Key> = List.filled_by(95, at => Key.char(Char(u8(32 + at))))
    + [:enter, :escape, :tab, :backspace, :up, :down, :left, :right]
  for key in keys {
    var app = copy start, opened: Fleeting? = none
    first = fleeting_page(edit app)
    for _ in 0..5 {
      press(edit app, key)
      page = fleeting_page(edit app)
      if opened is not none { expect page == opened }
      if page != first { opened = page }
    }
  }
}

// The lines of news on the screen after these keys.
fn news_after(edit app: App, keys: Str) -> List<Text> {
  lines = render(edit app, keys).lines()[19..23].map(line => "{line.trim()}")
  lines.filter(line => not line.is_empty())
}

fn turn_and_food(app: App) -> (Int, Int) { (app.game.season.turn(), app.game.season.family.food) }

fn throat(app: App) -> List<Species> { app.game.season.bird.throat.map(fruit => fruit.species) }

test "f fills his throat in a tree, and empties it at the nest" {
  var app = App.new(Game.new(7))
  expect render(edit app, "lllj").contains("with 9 ripe")
  expect news_after(edit app, "f").has("He tosses 8 fruits into his throat.")
  expect turn_and_food(app) == (12, 68) and app.game.season.bird.energy == 48
  expect throat(app) == List.filled(8, Species.fig) and render(edit app, "").contains("with 1 ripe")
  expect news_after(edit app, "f").last() == "His throat is full." and app.game.season.turn() == 12

  expect render(edit app, "khhh").contains("turn 16 of")
  expect news_after(edit app, "f").has("He passes 8 fruits through the slit.")
  expect turn_and_food(app) == (24, 128) and throat(app).is_empty()
  restart(edit app)
  expect turn_and_food(app) == (24, 128)
}

test "f strips a home of what its young has left" {
  tree = Tree { ..sown_tree(10, :nutmeg, place(3, 0)), ripens_on: 60 }
  trees = [tree, old_tree(11, :fig, place(3, 1)), old_tree(12, :laurel, place(3, -1))]
  home = staged_forest(trees, [Home { young: 1, tree }])
  var app = App.new(game_on_turn(60, tree.spot, [:fig, :fig], 100, home))
  expect app.game.season.fruit_at(tree.spot) == 3
  expect news_after(edit app, "f")[0] == "He tosses 3 fruits into his throat."
  expect app.game.season.turn() == 63 and throat(app).size == 5
  expect app.game.season.fruit_at(tree.spot) == 0
}

test "f doesn't wait for her to make room" {
  var app = App.new(game_on_turn(100, nest, List.filled(4, Species.nutmeg), 150))
  expect news_after(edit app, "f") == ["He passes 2 fruits through the slit."]
  expect turn_and_food(app) == (102, 186) and throat(app) == [:nutmeg, :nutmeg]
  expect news_after(edit app, "f").last() == "She won't take any more just now."
  expect turn_and_food(app) == (102, 186)
}

test "hatching doesn't stop a load, and is told after it" {
  var app = App.new(game_on_turn(38, nest, List.filled(4, Species.laurel), 100))
  expect news_after(edit app, "f") == [
    "He passes 4 fruits through the slit.",
    "Peeping from the trunk! The eggs have hatched, and the chicks are hungry.",
  ]
  expect turn_and_food(app) == (42, 146)
}

test "the season's end stops a load, and f then does nothing" {
  var app = App.new(game_on_turn(198, nest, List.filled(5, Species.fig), 50))
  expect news_after(edit app, "f") == ["He passes 2 fruits through the slit."]
  expect turn_and_food(app) == (200, 60) and throat(app).size == 3
  expect render(edit app, "").contains("leads 3 chicks into the light!")
  before = copy app
  _ = render(edit app, "f")
  expect app == before
}

test "a load of one is 1 fruit" {
  expect screen_after("{to_fig}{" ".repeat(7)}f").contains("He tosses 1 fruit into his throat.")
  expect screen_after("{to_fig} {to_nest}f").contains("He passes 1 fruit through the slit.")
}

test "with no fruit to move, f takes no turn and says what space would" {
  (keys, refusal) = each(("l", "There's no ripe fruit here."), ("", "His throat is empty."))
  screen = screen_after(keys + "f")
  expect screen.contains(refusal) and screen.contains("turn {keys.size} of")
  expect screen == screen_after(keys + " ")
}

test "f does nothing on the trees, the young, the help or the years" {
  var app = App.new(Game.new(1))
  _ = render(edit app, to_fig + each("t", "y", "?", "?j", ".".repeat(80) + "\r"))
  before = copy app
  _ = render(edit app, "f")
  expect app == before
}

test "a load's news is all shown, and gives the map back at his next move" {
  var app =
    App.new(game_on_turn(26, nest, [:fig, :fig, :fig, :fig, :fig, :nutmeg, :laurel, :fig], 100))
  screen = render(edit app, "eee{".".repeat(7)}f")
  expect screen.lines()[17..23].map(line => line.trim()) == [
    "At the slit. Space passes her the top fruit.",
    "He passes 5 fruits through the slit.",
    "A fig seed falls where it's too dark to grow.",
    "A laurel seed falls where it's too dark to grow.",
    "Peeping from the trunk! The eggs have hatched, and the chicks are hungry.",
    "A nutmeg seed falls where it's too dark to grow.",
  ]
  expect screen.contains("q quit")

  // A hop brings no news of its own, and the others are refused.
  next = render(edit app, each("k", "f", " ")).lines()
  var fresh = App.new(app.game)
  expect next[..19] == render(edit fresh, "").lines()[..19] and app.news.size == 4
}

test "a load pushes out only as much older news as it has to" {
  var app = App.new(Game.new(1))
  expect news_after(edit app, "f{to_fig} ef") == [
    "His throat is empty.",
    "He tosses a fig into his throat.",
    "He swallows a fig. Its seed falls 12 turns after the meal.",
    "He tosses 8 fruits into his throat.",
  ]
  expect news_after(edit app, "f")[0] == "He tosses a fig into his throat."
}

test "the line of keys and the help mention f, and lose no other key" {
  (keys, verb) = each(("", "feed"), (to_fig, "pick"))
  expect screen_after(keys).lines()[23].trim()
    == "arrows hop  space {verb}  f load  e eat  . wait  t trees  y young  ? help  q quit"
  help = screen_after("?")
  expect help.contains("f: pick or feed a whole load, at one turn for each fruit")
  expect help.contains("e: eat   .: wait") and help.contains("nothing moves until you do.")
}

// The Linux console shows a bright background as the ordinary one.
fn dulled(background: Color) -> Color {
  :numbered(number) = background else return background
  ordinary: List<Color> = [:black, :red, :green, :yellow, :blue, :magenta, :cyan, :white]
  if number < 16 { ordinary[Int(number) % 8] } else { background }
}

type Ground = leaves_in_sight | leaves_beyond | gap(Int)

// A gap is known by the least light of its step, which is 1, 3, 5 or 7.
fn ground_at(game: Game, spot: Spot) -> Ground {
  light = game.forest.canopy.light(spot)
  if light > 0 { return :gap(min(light - (light + 1) % 2, 7)) }
  if spot.hops_to(game.season.bird.spot) <= 4 { :leaves_in_sight } else { :leaves_beyond }
}

fn is_bare(game: Game, spot: Spot) -> Bool {
  spot != nest
    and spot != game.season.bird.spot
    and game.forest.tree_at(spot) is none
    and game.season.troops.all(troop => troop.spot != spot)
}

// Enough moves to reach a second season, which may have homes.
type Moves = Int where 0 <= it <= 300

test "with 16 colors or 256, every mark shows, and no two kinds of ground look alike" (
  number: u64,
  moves: Moves,
) {
  set_time_limit(120s)
  game = player.game_after(number, seasons: 0, moves: moves)
  palette = each(ColorSupport.ansi16, ColorSupport.ansi256)
  for page in [Page.forest, Page.almanac(0), Page.help(0)] {
    for cell in render_cells(App { game, page }, palette).join([]) {
      as_dulled = Style { ..cell.style, background: dulled(cell.style.background) }
      expect cell.is_visible() and Cell { ..cell, style: as_dulled }.is_visible()
    }
  }

  // A gap is told by its background, since a seed, a + or a * can take the place of its dot.
  screen = render_cells(App.new(game), palette)
  looks = Set.of(grid.all_spots().filter(spot => is_bare(game, spot)).map(spot => {
    style = cells_at(screen, spot)[0].style
    (ground_at(game, spot), style.color, dulled(style.background))
  }))

  for (ground, color, background) in looks {
    for (other, other_color, other_background) in looks {
      if ground == other { continue }
      are_leaves = ground is not :gap(_) and other is not :gap(_)
      expect background != other_background or (are_leaves and color != other_color)
    }
  }
}

test "the help shows each step of light as the map does" {
  palette = each(ColorSupport.ansi16, ColorSupport.ansi256)
  game = Game.new(7)
  screen = render_cells(App.new(game), palette)
  gaps = [place(-6, -7), place(0, 2), place(-2, 0), place(-3, 0)]
  expect gaps.map(spot => game.forest.canopy.light(spot)) == [2, 3, 6, 7]

  (steps, help) =
    (gaps.map(spot => cells_at(screen, spot)), render_cells(App { game, page: :help(0) }, palette))
  expect help[18][2..14] == steps.join([])
  expect screen_after("?").lines()[18].contains(" .  .  .  .  gaps, dark to bright")

  // Beside each species is the darkest gap that it could grow in.
  for row in 0..3 { expect help[10 + row][29..32] == steps[1 + row] }
}
