// figs [--folder FOLDER] [--forest NUMBER]
//
// Plays Figs Through the Slit on the terminal, and saves the game as it goes.
import cli
import io
import screen_io { ScreenIo }
import settings
import terminal
import extra/term_ui as ui
import ./app { App }
import ./game { Game }
import ./save
import ./view

// Forage as a hornbill for a family sealed inside a tree.
data Options {
  folder: cli.File?,  // where the game is saved (otherwise ~/.local/share/figs)
  forest: u64?,       // which forest a new game starts in (otherwise a random one)
}

Options is cli.Cli { folder as "--folder FOLDER", forest as "--forest NUMBER" }

// How long the program has to finish after a signal such as SIGTERM.
const time_to_stop = 5s
const save_interval = 1s

// A save that can't be read is left alone: nothing is saved unless the folder was locked, and its
// game was then read or found to be missing. There's no other way to write a file.
claim before save.load(_) { io.Folder.lock returned _ }
claim before save.store(_, _) { save.load returned _ }

claim never uses files except [
  io.Folder.open_or_create,
  io.Folder.lock,
  save.load,
  save.verify,
  save.store,
]

// A folder's name can come to mean another game's folder, so it's looked up once. From then on,
// files are reached only through the open folder.
claim never uses files except [
  io.Folder.open_or_create,
  io.Folder.lock,
  io.Folder.read,
  io.Folder.save,
]

type Failure { message: LogLine }

// `saved` is the game that was last read or stored, if any. The file may have changed since.
type State { app: App, saved: Game? }

fn if_absolute(path: Path?) -> Path? {
  found = try path
  if found.display().starts_with("/") { found } else { none }
}

fn save_folder(options: Options) -> Path {
  options.folder?.path()
    else if_absolute(settings.path("XDG_DATA_HOME/figs"))
    else if_absolute(settings.path("HOME/.local/share/figs"))
    else fail Failure {
      message: "HOME isn't set to an absolute path, so say where to save with --folder",
    }
}

// Two copies on one folder would overwrite each other's seasons.
fn lock(folder: io.Folder) -> io.Lock {
  folder.lock(0s) catch io.Error { reason: :busy, .. } {
    fail Failure { message: "this game is already open in another window" }
  }
}

fn open_game(folder: io.Folder, forest: u64?) -> State {
  // A saved game is never passed over for a new one, and a new one doesn't count as saved.
  claim if succeeds {
    every save.load(_) returned saved {
      identical(result.saved, saved) and if saved is some(game) { identical(result.app.game, game) }
    }
  }

  saved = save.load(folder) catch save.Damaged(_) {
    fail Failure { message: "the saved game in {folder.name} is damaged, and was left as it is" }
  }

  game = saved else Game.new(forest else u64(Random.below(1_000_000)))
  if forest is some(number) and number != game.number {
    fail Failure {
      message: "a game is under way in forest {game.number}, so give a new one its own --folder",
    }
  }

  State { app: App.new(game), saved }
}

fn save_changes(folder: io.Folder, edit state: State) {
  claim identical(state.app, old state.app)

  // A game counts as saved only once it's stored, so a save that fails is tried again.
  claim before save.store(_, game) { identical(game, old state.app.game) }
  claim if succeeds { state.saved == state.app.game }
  claim identical(state.saved, old state.saved) or save.store returned _

  if state.app.game != state.saved {
    save.store(folder, state.app.game)
    state.saved = state.app.game
  }
}

// Saves any changes, and writes the game again if the file no longer reads as one.
fn save_and_verify(folder: io.Folder, edit state: State) {
  claim identical(state.app, old state.app)
  claim if succeeds { save_changes returned _ and last save.verify returned _ }

  // Once the last move is saved, any game in the file is left alone, since it may be a backup.
  claim before save.store(_, game) { identical(game, old state.app.game) }
  claim if old state.saved == old state.app.game { save.store never called or save.verify failed _ }

  save_changes(folder, edit state)
  save.verify(folder) catch _ {
    save.store(folder, state.app.game)

    // The new file keeps the old one's permissions, so it may be no easier to read. It was written
    // whole, so if it's damaged already, something else has changed it.
    save.verify(folder) catch save.Damaged(_) { fail folder.error(save.file_name, :changed) }
  }
}

// Play goes on after a failure, and the save is tried again.
fn autosave(folder: io.Folder, edit state: State) {
  claim identical(state.app.game, old state.app.game)

  // Ctrl-Z stops the timer with the program, so save first. The key then goes on to suspend it.
  is_due = ui.every("save", save_interval)
  var is_suspending = false
  ui.intercept_keys(event => {
    if event is :key(:char('z'), :ctrl) { is_suspending = true }
    false
  })

  if is_due or is_suspending {
    // An error stays on the screen until the file is known to be good.
    must_verify = is_suspending or state.app.save_error is not none
    state.app.save_error = none
    {
      if must_verify {
        save_and_verify(folder, edit state)
      } else {
        save_changes(folder, edit state)
      }
    } catch e {
      state.app.save_error = e
    }
  }
}

fn run(options: Options) -> ui.Ending {
  claim io.Folder.open_or_create.calls.size <= 1

  // Only --folder can make the game depend on the working folder.
  claim before io.Folder.open_or_create(path) {
    options.folder is not none or path.display().starts_with("/")
  }

  // The game is saved on the way out.
  claim if succeeds {
    after terminal.full_screen returned _ { save_changes returned _ }
  }

  // Whatever happened to the file during play, a game was then read from it.
  claim if succeeds {
    after terminal.full_screen returned _ { save.verify returned _ }
  }

  folder = io.Folder.open_or_create(save_folder(options))
  _lock = lock(folder)
  var state = open_game(folder, options.forest)
  if state.app.game.is_untouched() { state.app.overlay = :help(0) }
  (ending, received) = terminal.full_screen(time_to_stop, screen => with ScreenIo = screen.io() {
    palette = ScreenIo.palette()
    ui.run(
      edit state,
      ui.Options { uses_mouse: false },
      (edit draft, edit provider) => with ui.View = edit provider {
        view.show(edit draft.app, palette)
        autosave(folder, edit draft)
      },
    )
  }) catch e {
    fail Failure { message: "can't use the terminal: {e}" }
  }

  // If a signal stopped the program, it exits by that signal once main has returned.
  if received is some(signal) { Signals.exit_with_signal(signal) }
  save_and_verify(folder, edit state) catch e {
    fail Failure { message: "the last moves weren't saved: {e}" }
  }

  ending
}

fn main() -> u8 {
  options = cli.read<Options>("figs") catch e { return cli.report(e) }
  ending = run(options) catch e {
    return match e {
      Failure(failure) => io.report(1, "figs: {failure.message}")
      io.Error(error) => io.report(1, "figs: {error}")
      settings.Invalid(error) => io.report(2, "figs: {error}")
    }
  }

  match ending {
    :quit => 0
    :interrupted => 130  // as a shell reports Ctrl-C
  }
}
