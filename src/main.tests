// These tests run the real main on a fake terminal. Time is simulated, so waiting takes no time.
//
// Where and when the game is saved is tested here. The file itself is tested in save.tests, and a
// second copy of the program in second_copy.tests.
import file_details
import sim
import sockets { FakeSignals }
import system { FakeDisk, FakeEnv, FakeLog, FakeStdin, FakeStdout }
import tasks
import unix { FakeTerminal }
import extra/tui { Frame }
import ./screen_helpers { cells_at, cells_in, chosen_key, frame_shown, render }
import ./staging { place }

with Env = FakeEnv { vars: Map(), arguments: ["--folder", "home", "--forest", "1"] },
  Fs, Disk, FileInfo, FileControl = FakeDisk.new(),
  Log = FakeLog.new(),
  Signals = FakeSignals.new(),
  Stdin = FakeStdin { input: [], stays_open: true },
  Stdout, Console = FakeStdout.new(),
  Terminal = FakeTerminal.new()

type WayOut = quit_key | ctrl_c | sigterm | closed_window

fn leave_after(delay: Duration, way_out: WayOut) {
  match way_out {
    :quit_key => Stdin.after(delay, "q")
    :ctrl_c => Stdin.after(delay, "\x03")
    :sigterm => Signals.after(delay, :term)
    :closed_window => Signals.after(delay, :hup)
  }
}

const save_file = "home/forest.save"

fn folder_at(path: Path) -> io.Folder { io.Folder.open_or_create(path) }

fn saved_turn() -> Size? { save.load(folder_at("home"))?.season.turn() }

// These keys close the help in a new forest 7, and fill his throat at the nearest fig.
const first_load = "\rllljf"

// Starts the game, types these keys and quits. Returns the screen as it was before the q.
fn screen_before_quitting(keys: Str) -> Frame {
  Stdout.out.clear()
  if not keys.is_empty() { Stdin.after(100ms, keys) }
  Stdin.after(2s, "q")
  (exit_code, screen) = tasks.all(
    () => main(),
    () => {
      _ = tasks.sleep(1s)
      frame_shown(Stdout.out)
    },
  )

  expect exit_code == 0
  screen
}

// The terminal

test "q quits, and the terminal is put back" {
  // If the q were lost, the program would rightly keep running.
  run_as_written()
  Stdin.after(1s, "\r.")
  Stdin.after(2s, "q")
  expect main() == 0 and Terminal.mode is :normal
  expect Stdout.out.contains("Figs Through the Slit")
}

test "the first trip goes as README.md shows" {
  run_as_written()
  Env.arguments = ["--folder", "first-trip", "--forest", "7"]
  (keys, turn, food, message) = each(
    ("\r", 0, 80, "At the slit. Space passes her the top fruit."),
    ("\rlllj", 4, 76, "In fig 1, with 9 ripe. Space picks one."),
    ("\rllljf", 12, 68, "He tosses 8 fruits into his throat."),
    ("\rllljfkhhh", 16, 64, "At the slit. Space passes her the top fruit."),
    ("\rllljfkhhhf", 24, 128, "He passes 8 fruits through the slit."),
  )

  screen = screen_before_quitting(keys).text()
  expect screen.contains("turn {turn} of") and screen.contains(message)
  expect screen.lines()[2].trim_end().ends_with(" {food}")
}

test "Ctrl-C isn't a success" {
  run_as_written()
  Stdin.after(1s, "\x03")
  expect main() == 130
}

test "the terminal is put back after SIGTERM" {
  run_as_written()  // If the signal were lost, the program would rightly keep running.
  Signals.after(1s, :term)
  _ = main()
  expect Terminal.mode is :normal and Signals.exit_signal == :term
}

test "it says so if there's no terminal" {
  Terminal.attached = false
  expect main() == 1 and Log.lines.any(line => line.contains("can't use the terminal"))
}

test "a terminal with 16 colors shows how far he sees, and how bright each gap is" {
  run_as_written()
  Env.arguments = ["--folder", "home", "--forest", "7"]
  Env.vars["TERM"] = each("xterm", "linux", "screen")
  screen = cells_in(screen_before_quitting("\r"))

  // Four gaps with light 2, 3, 6 and 7, then leaves that are in sight and leaves that aren't.
  spots = [place(-6, -7), place(0, 2), place(-2, 0), place(-3, 0), place(4, 0), place(5, 0)]
  cells = spots.map(spot => cells_at(screen, spot)[1])
  expect Set.of(cells.map(cell => cell.style.background)[..5]).size == 5
  expect cells[4].style != cells[5].style and cells.all(cell => cell.is_visible())
  expect cells[4].style == cells_at(screen, place(1, 0))[1].style
  expect cells[5].style == cells_at(screen, place(8, 0))[1].style
}

// Which folder the game is saved in

test "with no options, it resumes the game in XDG_DATA_HOME, or else the one under HOME" {
  run_as_written()
  Env.arguments = []
  Env.vars["HOME"] = "/player"
  for keys in ["\r.q", ".q"] {
    Stdin.after(100ms, keys)
    expect main() == 0
  }

  Env.vars["XDG_DATA_HOME"] = "/games"
  Stdin.after(100ms, "\r.q")
  expect main() == 0
  expect save.load(folder_at("/player/.local/share/figs"))?.season.turn() == 2
  expect save.load(folder_at("/games/figs"))?.season.turn() == 1
}

test "with nowhere to save, it doesn't start" {
  Env.arguments = []
  expect main() == 1 and Log.lines.any(line => line.contains("--folder"))
}

test "a relative XDG_DATA_HOME is passed over for HOME" {
  run_as_written()
  Env.arguments = ["--forest", "7"]
  Env.vars = Map.of_pairs([("HOME", "/player"), ("XDG_DATA_HOME", "rel")])
  Stdin.after(100ms, first_load + "q")
  expect main() == 0 and not io.exists("rel")
  expect save.load(folder_at("/player/.local/share/figs"))?.season.turn() == 12
}

test "with a relative HOME it needs --folder, which may be relative" {
  run_as_written()
  Env.arguments = []
  Env.vars["HOME"] = "relhome"
  if each(false, true) { Env.vars["XDG_DATA_HOME"] = "rel" }
  Stdin.after(100ms, "\r.q")
  expect main() == 1 and Log.lines.any(line => line.contains("--folder"))
  expect not io.exists("relhome") and not io.exists("rel")

  Env.arguments = ["--folder", "rel/figs"]
  expect main() == 0 and save.load(folder_at("rel/figs"))?.season.turn() == 1
}

// What a variable that should name a folder may hold.
type Variable = unset | absolute | relative(Text)

// Returns the folder that the variable then names, whatever the working folder is.
fn set_variable(name: Str, variable: Variable, absolute: Str) -> Text? {
  match variable {
    :unset => {}
    :absolute => Env.vars[name] = absolute
    :relative(text) => Env.vars[name] = each("", "~/", "./", "../") + text.trim_chars("/")
  }

  if variable is :absolute { absolute } else { none }
}

test "only an absolute variable says where to save" (data_home: Variable, home: Variable) {
  run_as_written()
  Env.arguments = []
  expected = [
    set_variable("XDG_DATA_HOME", data_home, "/games").map(at => "{at}/figs/forest.save"),
    set_variable("HOME", home, "/player").map(at => "{at}/.local/share/figs/forest.save"),
  ]
    .filter_map(file => file)
    .first()

  Stdin.after(100ms, "q")
  exit_code = main()
  if expected is some(file) {
    expect exit_code == 0 and Fs.files.keys() == [file]
  } else {
    expect exit_code == 1 and Log.lines.any(line => line.contains("--folder"))
    expect io.list_names(".").is_empty()
  }
}

// Opening a game

test "a chosen forest comes back, even if no move was made in it" {
  run_as_written()
  Env.arguments = ["--folder", "home", "--forest", "7"]
  Stdin.after(100ms, "\rq")
  expect main() == 0
  Env.arguments = ["--folder", "home"]
  Stdin.after(100ms, "\r.q")
  expect main() == 0 and save.load(folder_at("home"))?.number == 7
}

test "it opens on the help until a move is made, and never on the fates" {
  run_as_written()
  Env.arguments = ["--folder", "home", "--forest", "7"]
  expect screen_before_quitting("\r").text().contains("Season 1, turn 0")
  expect screen_before_quitting("").text().contains("Your mate is sealed")
  expect screen_before_quitting("\r{".".repeat(80)}\r").text().contains("Eight years pass.")

  screen = screen_before_quitting("").text()
  expect screen.contains("Season 2, turn 0")
  expect not screen.contains("Eight years pass.") and not screen.contains("Your mate is sealed")
}

test "a --forest that isn't a forest's number is refused before a folder is made" {
  Env.arguments = ["--folder", "home", "--forest", each("x", "-1", "18446744073709551616")]
  expect main() == 2 and not io.exists("home")
  expect Log.lines[0].contains("--forest")
}

test "asking for another forest doesn't replace the saved one" {
  run_as_written()
  save.store(folder_at("home"), Game.new(2))
  expect main() == 1 and save.load(folder_at("home")) == Game.new(2)
}

test "a damaged save is left alone" {
  run_as_written()
  Fs.files["home/forest.save"] = copy "shopping list".bytes
  expect main() == 1 and Fs.files["home/forest.save"] == "shopping list"
  expect Log.lines.any(line => line.contains("damaged"))
}

test "a save that the disk won't read is left alone" {
  run_as_written()
  save.store(folder_at("home"), Game.new(1))
  before = Fs.files["home/forest.save"]
  Fs.read.answer_next(:failed(:other))
  Stdin.after(100ms, "\r.q")
  expect main() == 1 and Fs.files["home/forest.save"] == before
}

// When the game is saved

test "the game is saved however it ends, and goes on from there" {
  run_as_written()
  Stdin.after(100ms, "\r..q")
  expect main() == 0 and saved_turn() == 2
  Stdin.after(100ms, ".\x03")
  expect main() == 130 and saved_turn() == 3
  Stdin.after(100ms, ".")
  Signals.after(200ms, :term)
  _ = main()
  expect saved_turn() == 4
}

// Returns what was typed, and the game that those keys leave on the screen in a new forest 1.
fn keys_and_game(choices: [u8]) -> (Text, Game) {
  typed = choices.first_items(20).map(choice => chosen_key(choice).1).join("")
  var app = App { game: Game.new(1), overlay: :help(0) }
  _ = render(edit app, typed)
  (typed, app.game)
}

test "whatever was typed and however it ends, the folder holds the game" (choices: List<u8>) {
  run_as_written()
  (typed, game) = keys_and_game(choices)
  Stdin.after(100ms, typed)
  leave_after(200ms, each(WayOut.all))
  _ = main()
  expect save.load(folder_at("home")) == game
}

test "whatever was typed, it's saved within a second, or at once by Ctrl-Z" (choices: List<u8>) {
  run_as_written()
  (typed, game) = keys_and_game(choices)
  (last_key, wait) = each(("", 1s), ("\x1a", 10ms))
  Stdin.after(100ms, typed + last_key)
  Stdin.after(2s, "q")
  (_, found) = tasks.all(
    () => main(),
    () => {
      _ = tasks.sleep(100ms + wait)
      save.load(folder_at("home"))
    },
  )

  expect found == game
}

// A full disk

test "a full disk is reported on the screen and at the end" {
  run_as_written()
  Fs.free_bytes = 0
  Stdin.after(100ms, "\r.")
  Stdin.after(3s, "q")
  expect main() == 1 and Stdout.out.contains("saved:")
  expect Log.lines.any(line => line.contains("weren't saved"))
}

test "moves that a full disk refused are saved once there's room" {
  run_as_written()
  var state = State { app: App.new(Game.new(1)), saved: Game.new(1) }
  home = folder_at("home")
  state.app.act(:wait)
  Fs.free_bytes = 0
  expect save_changes(home, edit state) fails io.Error { reason: :full, .. }
  Fs.free_bytes = 1_000_000
  save_changes(home, edit state)
  expect saved_turn() == 1
}

// When the save or its folder is changed during play

// Plays the first load, and calls `meddle` once that's saved. The caller ends the game later.
fn play_and_meddle<E>(meddle: concurrent fn() fails E) -> u8 {
  Env.arguments = ["--folder", "home", "--forest", "7"]
  Stdin.after(100ms, first_load)
  (exit_code, _) = tasks.all(
    () => main(),
    () => {
      _ = tasks.sleep(2s)
      meddle()
    },
  )

  exit_code
}

test "a game whose folder is moved away doesn't overwrite the game that takes its place" {
  run_as_written()
  Stdin.after(100ms, "\r.")
  Stdin.after(3s, ".q")
  (exit_code, _) = tasks.all(
    () => main(),
    () => {
      _ = tasks.sleep(2s)
      io.rename("home", "kept")
      save.store(folder_at("home"), Game.new(2))
    },
  )

  expect save.load(folder_at("home"))?.number == 2
  expect exit_code == 0 and save.load(folder_at("kept"))?.season.turn() == 2
}

test "a save that's deleted or emptied during play is written again on the way out" {
  run_as_written()
  (is_deleted, is_quit) = (each(true, false), each(true, false))
  if is_quit { Stdin.after(3s, "q") } else { Signals.after(3s, :term) }
  exit_code = play_and_meddle(() => {
    if is_deleted { io.remove(save_file) } else { io.save(save_file, "") }
  })

  expect if is_quit { exit_code == 0 } else { Signals.exit_signal == :term }
  season = save.load(folder_at("home"))?.season else panic("the game is gone")
  expect (season.turn(), season.family.food) == (12, 68)
  expect season.bird.throat.map(fruit => fruit.species.name) == List.filled(8, "fig")
}

test "q fails if the folder has been deleted, and doesn't make it again" {
  run_as_written()
  Stdin.after(3s, "q")
  expect play_and_meddle(() => io.remove_tree("home")) == 1 and not io.exists("home")
  expect Log.lines.any(line => line.contains("weren't saved"))
}

test "q leaves alone a save that was copied in after the last move's" {
  run_as_written()
  Stdin.after(3s, "q")
  expect play_and_meddle(() => save.store(folder_at("home"), Game.new(8))) == 0
  expect save.load(folder_at("home")) == Game.new(8)
}

// What can befall a save while the game is open.
type Mishap =
  | deleted
  | overwritten(List<u8>)
  | cut_short(u16)
  | byte_changed(u16)
  | replaced_by_backup
  | replaced_by_link
  | replaced_by_folder
  | folder_deleted
  | unreadable

fn cause(mishap: Mishap) {
  var contents = io.read(save_file)
  match mishap {
    :deleted => io.remove(save_file)
    :overwritten(other) => io.save(save_file, other)
    :cut_short(size) => io.save(save_file, contents[..Int(size) % contents.size])
    :byte_changed(at) => {
      contents[Int(at) % contents.size] ^= 1
      io.save(save_file, contents)
    }
    :replaced_by_backup => save.store(folder_at("home"), Game.new(8))
    :replaced_by_link => {
      io.remove(save_file)
      file_details.make_symlink("nowhere", save_file)
    }
    :replaced_by_folder => {
      io.remove(save_file)
      io.make_folders(save_file)
    }
    :folder_deleted => io.remove_tree("home")
    // As when its permissions are taken away, writing it again doesn't help.
    :unreadable => for _ in 0..9 { Fs.read.answer_next(:failed(:denied)) }
  }
}

test "whatever befalls the save, every way out leaves a game or reports an error" (mishap: Mishap) {
  run_as_written()
  has_moved_since = each(false, true)
  if has_moved_since { Stdin.after(2400ms, ".") }
  leave_after(2500ms, each(WayOut.all))
  exit_code = play_and_meddle(() => cause(mishap))
  is_beyond_repair =
    mishap is :replaced_by_link | :replaced_by_folder | :folder_deleted | :unreadable
  expect Log.lines.any(line => line.contains("weren't saved")) == is_beyond_repair
  expect (exit_code == 1) == is_beyond_repair
  if is_beyond_repair { return }

  game = save.load(folder_at("home")) else panic("the game is gone")
  expect (game.number, game.season.turn())
    == if has_moved_since {
      (7, 13)
    } else if mishap is :replaced_by_backup {
      (8, 0)
    } else {
      (7, 12)
    }
}

test "q fails if the save is still damaged after it's written again" {
  run_as_written()
  Stdin.after(3s, "q")
  exit_code = play_and_meddle(() => {
    for _ in 0..2 { Fs.read.answer_next(:ok(copy "shopping list".bytes)) }
  })

  expect exit_code == 1
  expect Log.lines
    == [`figs: the last moves weren't saved: "home/forest.save": it has changed since it was read`]
}

test "Ctrl-Z writes a lost save again, since the game may never be resumed" {
  run_as_written()
  sim.set_max_delay(0ms)  // It looks straight after the key.
  Stdin.after(3s, "q")
  _ = play_and_meddle(() => {
    cause(each(Mishap.deleted, Mishap.cut_short(0)))
    Stdin.after(100ms, "\x1a")
    _ = tasks.sleep(110ms)
    expect saved_turn() == 12
  })
}

test "if Ctrl-Z can't write a lost save again, it's tried until there's room" {
  run_as_written()
  Stdin.after(9s, "q")
  _ = play_and_meddle(() => {
    cause(:deleted)
    Fs.free_bytes = 0
    Stdin.after(100ms, "\x1a")
    _ = tasks.sleep(3s)
    expect saved_turn() is none and Stdout.out.contains("saved:")
    Fs.free_bytes = 1_000_000
    _ = tasks.sleep(1s)
    expect saved_turn() == 12
  })
}
