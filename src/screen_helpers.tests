// Types keys and reads the screen, for the other tests. A Session runs the view with no terminal.
import colors { ColorSupport }
import extra/term_ui as ui
import extra/tui { Frame, Key, Style }
import ./app { App }
import ./game { Game }
import ./grid { Spot }
import ./save
import ./view

// Every key that some page acts on, apart from q, and one that none does. Each comes with the bytes
// that type it. Escape has its long form, since the short one would join the next key as Alt.
const game_keys: List<(Key, Text)> = "hjkl fe.ty?ncé".char_list()
    .map(char => (Key.char(char), "{char}"))
  + [
    (:enter, "\r"),
    (:escape, "\x1b[27u"),
    (:up, "\x1b[A"),
    (:down, "\x1b[B"),
    (:right, "\x1b[C"),
    (:left, "\x1b[D"),
  ]

// Turns a generated number into one of those keys, and its bytes.
pub fn chosen_key(choice: u8) -> (Key, Text) { game_keys[Int(choice) % game_keys.size] }

// In forest 1, these keys lead from the nest to the first fig, and back.
pub const to_fig = "jjjh"
pub const to_nest = "lkkk"

// These keys sow one fig in a gap and another under leaves, and then let the brood starve.
pub fn sow_and_wait() -> Text { "{to_fig}  ehhh{".".repeat(8)}elll{".".repeat(80)}" }

pub fn next_frame(
  edit session: ui.Session,
  edit app: App,
  keys: Str,
  palette: ColorSupport = :ansi256,
) -> Frame {
  session.send_keys(keys)
  session.render((edit provider) => with ui.View = edit provider { view.show(edit app, palette) })
}

// Returns the text on the screen after these keys are typed.
pub fn render(edit app: App, keys: Str, size: (Int, Int) = (80, 24)) -> Text {
  var session = ui.Session.new(size)
  next_frame(edit session, edit app, keys).text()
}

// The same, for a new game in forest 1.
pub fn screen_after(keys: Str) -> Text {
  var app = App.new(Game.new(1))
  render(edit app, keys)
}

pub fn restart(edit app: App) { app = App.new(save.reloaded(app.game)) }

// What a terminal shows in one column of a row.
pub data Cell { char: Char, style: Style }

// A style's `usual` color isn't its `usual` background.
pub fn Cell.is_visible(self) -> Bool { @style.color is :usual or @style.color != @style.background }

// The screen of an 80 by 24 terminal that has been sent this output.
pub fn frame_shown(output: [u8]) -> Frame {
  var pane = tui.Pane.new(80, 24, 0)
  _ = pane.push(output)
  pane.frame(0)
}

pub fn cells_in(frame: Frame) -> List<List<Cell>> {
  frame.runs().map(row => {
    row.flat_map(run => run.text.char_list().map(char => Cell { char, style: run.style }))
  })
}

// The screen as it's sent to a terminal with these colors.
pub fn render_cells(take app: App, palette: ColorSupport) -> List<List<Cell>> {
  var session = ui.Session.new((80, 24)), display = tui.Display.new(tui.Modes { palette })
  cells_in(frame_shown(display.draw(next_frame(edit session, edit app, "", palette))))
}

// The three cells that show a spot on the map.
pub fn cells_at(screen: [List<Cell>], spot: Spot) -> List<Cell> {
  copy screen[spot.y + 1][spot.x * 3..spot.x * 3 + 3]
}

test "each key's bytes type that key" {
  var session = ui.Session.new((80, 24)), received = List<Key>()
  session.send_keys(game_keys.map(((_, bytes)) => bytes).join(""))
  _ = session.render((edit provider) => with ui.View = edit provider {
    ui.intercept_keys(event => {
      if event is :key(key, :plain) { received.push(key) }
      true
    })
  })

  expect received == game_keys.map(((key, _)) => key)
}
