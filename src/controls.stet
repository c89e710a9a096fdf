// What each key does on each page.
import extra/tui { Key }
import ./app { App, Overlay }
import ./game { Game }
import ./grid { nest }
import ./help_page
import ./load_rules
import ./move_rules
import ./new_season_rules
import ./season { Action }
import ./years_page
import ./young_page

// A load repeats its action for as long as it can.
type Command = move(Action) | load(Action)

table command_for(key: Key, is_at_nest: Bool) -> Command? {
  :up or :char('k')    | _     => :move(:hop(:north))
  :right or :char('l') | _     => :move(:hop(:east))
  :down or :char('j')  | _     => :move(:hop(:south))
  :left or :char('h')  | _     => :move(:hop(:west))
  :char(' ')           | true  => :move(:pass)
  :char(' ')           | false => :move(:pick)
  :char('f')           | true  => :load(:pass)
  :char('f')           | false => :load(:pick)
  :char('e')           | _     => :move(:eat)
  :char('.')           | _     => :move(:wait)
  _                    | _     => none
}

// A key makes one move, moves a load, lets the years pass, ends the celebration or leaves the game
// alone. Only a forest with no trees left can be replaced. The code also uses `command_for`, so
// this says for itself that loads belong to `f`.
pub spec fn is_fair_press(was: App, now: App, key: Key) -> Bool {
  identical(now.game, was.game)
    or (command_for(key, was.game.season.bird.spot == nest) is some(command) and match command {
      :move(action) => key is not :char('f') and move_rules.is_fair_move(was.game, now.game, action)
      :load(action) => key is :char('f') and load_rules.is_fair_load(was.game, now.game, action)
    })
    or (key is :enter
      and now.overlay is some(:years(years, _))
      and new_season_rules.is_fair_new_season(was.game, now.game, years.fates))
    or (key is :enter and new_season_rules.only_ends_celebration(was.game, now.game))
    or (key is :char('n') and was.game.forest.trees.size == 0)
}

pub fn press(edit app: App, key: Key) {
  claim is_fair_press(old app, app, key)

  // The fates are shown only once, so the key that opens them isn't the one that closes them.
  claim if old app.overlay is some(:years(years, _)) {
    if key is :char('c') {
      app.overlay is none
    } else {
      app.overlay is some(:years(same, _)) and same == years
    }
  } else {
    if app.overlay is some(:years(_, _)) { key is :enter }
  }

  // That's all that c does.
  claim if key is :char('c') {
    identical(app, App { ..old app, overlay: app.overlay })
      and (old app.overlay is some(:years(_, _)) or app.overlay == old app.overlay)
  }

  if app.overlay is some(overlay) {
    app.overlay = if closes(overlay, key) { none } else { scrolled(overlay, key, app.game) }
    return
  }

  match app.game.phase() {
    :season => press_in_season(edit app, key)
    :celebration => if key is :enter { app.game.end_celebration() }
    :ending => if key is :char('n') { app = App.new(app.game.in_next_forest()) }
  }
}

// Only Enter leaves a finished season, so that a key that's still held can't skip its result.
fn press_in_season(edit app: App, key: Key) {
  if key is :char('?') {
    app.overlay = :help(0)
  } else if key is :char('t') {
    app.overlay = :almanac(0)
  } else if key is :char('y') {
    app.overlay = :young(0)
  } else if app.game.season.is_over() {
    if key is :enter { app.pass_years() }
  } else if command_for(key, app.game.season.bird.spot == nest) is some(command) {
    match command {
      :move(action) => app.act(action)
      :load(action) => app.move_load(action)
    }
  }
}

fn closes(overlay: Overlay, key: Key) -> Bool {
  match overlay {
    :help(_) => key is :char('?') | :escape | :enter
    :almanac(_) => key is :char('t') | :escape | :enter
    :young(_) => key is :char('y') | :escape | :enter
    :years(_, _) => key is :char('c')
  }
}

fn scrolled(take overlay: Overlay, key: Key, game: Game) -> Overlay {
  match overlay {
    :help(page) => :help(moved(page, key, help_page.last_page))
    :almanac(selected) => :almanac(moved(selected, key, game.forest.trees.size - 1))
    :young(scroll) => :young(moved(scroll, key, young_page.last_scroll(game)))
    :years(years, scroll) => :years(years, moved(scroll, key, years_page.last_scroll(game, years)))
  }
}

// Moves up or down a list, and stops at its ends.
fn moved(at: Size, key: Key, last: Size) -> Size {
  match key {
    :up | :char('k') => max(at - 1, 0)
    :down | :char('j') => min(at + 1, last)
    else => at
  }
}
