// What the screen shows, and what each key does.
import extra/term_ui as ui
import extra/tui { Frame, Key }
import ./app { App }
import ./grid { nest }
import ./map
import ./paint
import ./panel
import ./season { Action }
import ./words

const columns = 80
const rows = 24

// This runs again after every key or timer, so the state changes only inside a handler.
pub fn show(edit app: App) {
  ui.canvas((edit frame) => draw_centered(edit frame, app))
  ui.intercept_keys(event => {
    :key(key, :plain) = event else return false
    if key is :char('q') { ui.quit() } else { press(edit app, key) }
    true
  })
}

table action_for(key: Key, is_at_nest: Bool) -> Action? {
  :up or :char('k')    | _     => :hop(:north)
  :right or :char('l') | _     => :hop(:east)
  :down or :char('j')  | _     => :hop(:south)
  :left or :char('h')  | _     => :hop(:west)
  :char(' ')           | true  => :pass
  :char(' ')           | false => :pick
  :char('e')           | _     => :eat
  :char('.')           | _     => :wait
  _                    | _     => none
}

fn press(edit app: App, key: Key) {
  if action_for(key, app.game.season.bird.spot == nest) is some(action) { app.act(action) }
}

fn draw_centered(edit frame: Frame, app: App) {
  if frame.columns < columns or frame.rows < rows {
    frame.put(0, 0, "Enlarge the window to {columns} by {rows},", paint.plain)
    frame.put(0, 1, "or press q to quit.", paint.plain)
    return
  }

  var screen = Frame.new((columns, rows))
  draw_season(edit screen, app)
  frame.put_frame((frame.columns - columns) / 2, (frame.rows - rows) / 2, screen)
}

fn draw_season(edit frame: Frame, app: App) {
  game = app.game
  frame.put(0, 0, "Figs Through the Slit", paint.strong)
  frame.put(
    28,
    0,
    "Season {game.forest.season}, turn {game.season.turn()} of {season.length}",
    paint.plain,
  )
  map.draw(edit frame, game)
  panel.draw(edit frame, game)
  frame.put(0, 18, words.perch(game), paint.strong)
  for at, news in app.news {
    style = if news.is_urgent {
      paint.alarm
    } else if at + 1 == app.news.size {
      paint.plain
    } else {
      paint.faint
    }

    frame.put(
      0,
      19 + at,
      if news.times > 1 { "{news.text} ({news.times})" } else { news.text },
      style,
    )
  }

  frame.put(0, rows - 1, "arrows hop   space pick/feed   e eat   . wait   q quit", paint.faint)
}
