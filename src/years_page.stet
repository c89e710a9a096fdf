// The page between seasons: what became of the young, and the fate of each seed.
import extra/tui { Frame }
import ./forest { Fate, Years }
import ./game { Game }
import ./hornbill { Fruit }
import ./layout
import ./map
import ./paint
import ./words

const list_rows = 16

fn source(fruit: Fruit) -> Text {
  tree = fruit.tree else return "{fruit.species.name} gift"
  "{fruit.species.name} {tree}"
}

fn outcome(fate: Fate) -> Text {
  match fate.prospect {
    :suitable => "grew into {words.tree_name(fate.tree else panic("a suitable spot gives a tree"))}"
    :too_dark => "withered: it needs light {fate.seed.fruit.species.min_light}"
    :crowded => "choked by other trees"
  }
}

// These lines come before the seeds, and scroll away with them.
fn family_news(game: Game) -> List<Text> {
  var lines = game.changes.map(change => words.change(change))
  if game.season.bird.throat.first() is some(gift) {
    lines.push("A parting gift: he begins the season with a {gift.species.name} in his throat.")
  }

  if not lines.is_empty() { lines.push("") }
  lines
}

pub fn last_scroll(game: Game, years: Years) -> Size {
  max(family_news(game).size + years.fates.size - list_rows, 0)
}

pub fn draw(edit frame: Frame, game: Game, years: Years, scroll: Size) {
  frame.put(2, 1, "Eight years pass. Gaps close, and storms open others.", paint.strong)
  heading = if years.fates.is_empty() {
    "He dropped no seeds."
  } else {
    "  seed of     fell on   where   light  crowding"
  }

  news = family_news(game)
  news_passed = min(scroll, news.size)
  news_shown = news[news_passed..].first_items(list_rows)
  for at, line in news_shown { frame.put(2, 3 + at, line, paint.plain) }
  frame.put(2, 3 + news_shown.size, heading, paint.faint)
  for at, fate in years.fates[scroll - news_passed..].first_items(list_rows - news_shown.size) {
    (seed, row) = (fate.seed, 4 + news_shown.size + at)
    style = if fate.tree is none { paint.plain } else { paint.good }
    frame.put_row(2, row, [map.seed_mark(seed.fruit.species)])
    frame.put(4, row, source(seed.fruit), style)
    frame.put(16, row, "turn {seed.fell_on}", style)
    frame.put(26, row, words.bearing(seed.spot), style)
    frame.put(36, row, "{fate.light}", style)
    frame.put(44, row, "{fate.crowding}", style)
    frame.put(51, row, outcome(fate), style)
  }

  hidden = last_scroll(game, years) - scroll
  if hidden > 0 { frame.put(4, 4 + list_rows, "↓ {hidden} more", paint.faint) }

  grown = years.fates.count(fate => fate.tree is not none)
  frame.put(
    2,
    21,
    "Feeding trees: {grown} new, {years.fallen.size} fallen of old age, {game.forest.trees.size} standing.",
    paint.strong,
  )
  layout.draw_keys(edit frame, "c go on   arrows scroll   q quit")
}
