// The state of the interface, and what the player can do to it.
import ./forest { Years }
import ./game { Game }
import ./rules
import ./season { Action, Event }
import ./words

pub const news_lines = 4

pub data News { text: Text, times: Size = 1, is_urgent: Bool = false }

pub type Page =
  | forest
  | help(Size)          // with which of its pages is open
  | years(Years, Size)  // with how far its list is scrolled
  | almanac(Size)       // with the position of the chosen tree
  | young(Size)         // with how far its list is scrolled

pub data App { game: Game, page: Page = :forest, news: List<News> = [], warning: Text = "" }

pub fn App.new(take game: Game) -> App { App { game } }

// Repeats are counted on one line, so that a held key doesn't push the rest out of sight.
pub fn App.tell(edit self, text: Str, is_urgent: Bool = false) {
  if edit @news.last() is some(latest) and latest.text == text {
    latest.times += 1
  } else {
    @news.push(News { text, is_urgent })
    if @news.size > news_lines { _ = @news.remove(0) }
  }
}

fn App.report(edit self, events: [Event]) {
  for event in events {
    @tell(words.news(@game, event), is_urgent: event is :weakened | :food_ran_out | :chick_lost)
  }
}

pub fn App.act(edit self, action: Action) {
  claim rules.is_fair_move(old @game, @game, action)

  events = @game.act(action) catch refusal { return @tell(refusal.message) }
  @report(events)
}

// One line counts the load's fruits, and the rest of the news follows it.
pub fn App.move_load(edit self, action: Action) {
  events = @game.move_load(action) catch refusal { return @tell(refusal.message) }
  others = events.filter(event => event is not :picked(_) | :passed(_))
  @tell(words.load(action, events.size - others.size))
  @report(others)
}

pub fn App.pass_years(edit self) {
  claim @page is :years(years, _) and rules.is_fair_new_season(old @game, @game, years.fates)

  @page = :years(@game.pass_years(), 0)
  @news.clear()
  @tell("She seals herself into the trunk again, on three new eggs.")
}
