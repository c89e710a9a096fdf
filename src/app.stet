// The state of the interface, and what the player can do to it.
import io
import ./forest { Years }
import ./game { Game }
import ./load_rules
import ./move_rules
import ./new_season_rules
import ./season { Action, Event }
import ./words

pub const news_lines = 4

pub data News { text: Text, times: Size = 1, is_urgent: Bool = false }

// A page that covers the game until it's closed. With none open, the game's phase is shown.
pub type Overlay =
  | help(Size)          // with which of its pages is open
  | years(Years, Size)  // with how far its list is scrolled
  | almanac(Size)       // with the position of the chosen tree
  | young(Size)         // with how far its list is scrolled

pub data App {
  game: Game,
  overlay: Overlay? = none,
  news: List<News> = [],
  // Why the latest try at saving failed, if it did.
  save_error: io.Error? = none,
}

pub fn App.new(take game: Game) -> App { App { game } }

// Repeats are counted on one line, so that a held key doesn't push the rest out of sight.
fn App.add_news(edit self, text: Str, is_urgent: Bool = false) {
  if edit @news.last() is some(latest) and latest.text == text {
    latest.times += 1
  } else {
    @news.push(News { text, is_urgent })
  }
}

fn App.add_events(edit self, events: [Event]) {
  for event in events {
    @add_news(words.news(@game, event), is_urgent: event is :weakened | :food_ran_out | :chick_lost)
  }
}

fn App.keep_latest_news(edit self, lines: Size) { @news = copy @news.last_items(lines) }

fn App.tell(edit self, text: Str) {
  @add_news(text)
  @keep_latest_news(news_lines)
}

pub fn App.act(edit self, action: Action) {
  claim move_rules.is_fair_move(old @game, @game, action)

  events = @game.act(action) catch refusal { return @tell(refusal.message) }
  @add_events(events)
  @keep_latest_news(news_lines)
}

// One line counts the load's fruits, and the rest of its news follows. The player saw none of those
// turns, so all their lines are kept, even if there are more than usual.
pub fn App.move_load(edit self, action: Action) {
  require action is :pick | :pass
  claim load_rules.is_fair_load(old @game, @game, action)

  events = @game.move_load(action) catch refusal { return @tell(refusal.message) }
  others = events.filter(event => event is not :picked(_) | :passed(_))
  @add_news(words.load(action, events.size - others.size))
  first_line = @news.size - 1
  @add_events(others)
  @keep_latest_news(max(news_lines, @news.size - first_line))
}

pub fn App.pass_years(edit self) {
  claim @overlay is some(:years(years, _))
    and new_season_rules.is_fair_new_season(old @game, @game, years.fates)

  @overlay = :years(@game.pass_years(), 0)
  @news.clear()
  @tell("She seals herself into the trunk again, on three new eggs.")
}
