// Fits the open page into the window, and passes keys on to the controls.
import colors { ColorSupport }
import extra/term_ui as ui
import extra/tui { Frame, Key }
import ./almanac
import ./app { App }
import ./controls { is_fair_press, press }
import ./ending_page
import ./goal_page
import ./help_page
import ./layout { columns, rows }
import ./paint
import ./season_page
import ./years_page
import ./young_page

// This runs again after every key or timer, so the state changes only inside a handler.
pub fn show(edit app: App, palette: ColorSupport) {
  claim identical(app.game, old app.game) or any key: Key { is_fair_press(old app, app, key) }

  ui.with_size((width, height) => {
    // A move can't be taken back, so none is made unseen.
    has_room = width >= columns and height >= rows
    ui.canvas((edit frame) => {
      if has_room { draw_centered(edit frame, app, palette) } else { ask_for_room(edit frame) }
    })

    ui.intercept_keys(event => {
      :key(key, :plain) = event else return false
      if key is :char('q') { ui.quit() } else if has_room { press(edit app, key) }
      true
    })
  })
}

fn ask_for_room(edit frame: Frame) {
  frame.put(0, 0, "Enlarge the window to {columns} by {rows},", paint.plain)
  frame.put(0, 1, "or press q to quit.", paint.plain)
}

fn draw_centered(edit frame: Frame, app: App, palette: ColorSupport) {
  var screen = Frame.new((columns, rows))
  draw_page(edit screen, app, palette)
  if app.save_error is some(error) {
    screen.put(0, 0, "Not saved: {error}".pad_end(columns), paint.alarm)
  }

  frame.put_frame((frame.columns - columns) / 2, (frame.rows - rows) / 2, screen)
}

fn draw_page(edit frame: Frame, app: App, palette: ColorSupport) {
  game = app.game
  match app.overlay {
    some(:help(page)) => help_page.draw(edit frame, page, palette)
    some(:almanac(selected)) => almanac.draw(edit frame, game, selected, palette)
    some(:young(scroll)) => young_page.draw(edit frame, game, scroll)
    some(:years(years, scroll)) => years_page.draw(edit frame, game, years, scroll)
    none => match game.phase() {
      :season => season_page.draw(edit frame, game, app.news, palette)
      :celebration => goal_page.draw(edit frame, game)
      :ending => ending_page.draw(edit frame, game)
    }
  }
}
