// The page of the young: where each lives, and who has come and gone.
import extra/tui { Frame, Run }
import ./forest { Tree }
import ./game { Game }
import ./layout
import ./paint
import ./words
import ./young { Home }

const list_rows = 17

fn table_row(name: Str, tree: Str, place: Str, outlook: Str) -> Text {
  name.pad_end(14) + tree.pad_end(14) + place.pad_end(10) + outlook
}

fn home_line(home: Home, next_season: [Tree]) -> Run {
  is_safe = young.is_fit(home.tree, next_season)
  text = table_row(
    "young {home.young}",
    words.tree_name(home.tree),
    words.bearing(home.tree.spot),
    if is_safe { "still fit" } else { "no longer fit" },
  )

  Run { text, style: if is_safe { paint.plain } else { paint.alarm } }
}

fn list(game: Game) -> List<Run> {
  heading = if game.forest.homes.is_empty() {
    "No young has a home."
  } else {
    table_row("", "home", "where", "next season, if no more seeds fall")
  }

  var lines: List<Run> = [Run { text: heading, style: paint.faint }]
  next_season = game.outlook().lasting_trees()
  for home in game.forest.homes.sorted_by(home => home.young) {
    lines.push(home_line(home, next_season))
  }

  if not game.changes.is_empty() {
    lines.push(Run { text: "", style: paint.plain })
    lines.push(Run { text: "When the years last passed", style: paint.faint })
    lines += game.changes.map(change => Run { text: words.change(change), style: paint.plain })
  }

  lines
}

pub fn last_scroll(game: Game) -> Size { max(list(game).size - list_rows, 0) }

pub fn draw(edit frame: Frame, game: Game, scroll: Size) {
  frame.put(0, 0, "The young of forest {game.number}", paint.strong)
  frame.put(2, 2, "Homes: {words.homes(game)}. Left for good: {game.young_gone()}.", paint.plain)
  frame.put(2, 3, words.goal(game), if game.goal_season is none { paint.plain } else { paint.good })
  for at, line in list(game)[scroll..].first_items(list_rows) { frame.put_row(2, 5 + at, [line]) }
  hidden = last_scroll(game) - scroll
  if hidden > 0 { frame.put(4, 5 + list_rows, "↓ {hidden} more", paint.faint) }
  layout.draw_keys(edit frame, "arrows scroll   y back   q quit")
}
