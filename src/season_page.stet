// The page that a season is played on: the map, the panel, where he is and the news.
import colors { ColorSupport }
import extra/tui { Frame }
import ./app { News, news_lines }
import ./game { Game }
import ./grid { nest }
import ./layout
import ./map
import ./paint
import ./panel
import ./season
import ./words

pub fn draw(edit frame: Frame, game: Game, news: [News], palette: ColorSupport) {
  frame.put(0, 0, "Figs Through the Slit", paint.strong)
  frame.put(panel.left, 0, "{words.chicks(game.fledged())} raised", paint.plain)
  map.draw(edit frame, game, palette)
  panel.draw(edit frame, game)

  // News that needs more than its usual lines takes them from the foot of the map.
  status_row = layout.keys_row - 1 - max(news.size, news_lines)
  for row in status_row..layout.keys_row {
    frame.put(0, row, " ".repeat(layout.columns), paint.plain)
  }

  draw_news(edit frame, status_row + 1, news)
  if game.season.is_over() {
    frame.put(28, 0, "Season {game.forest.season} is over", paint.plain)
    frame.put(0, status_row, " {words.season_result(game)} ", paint.chosen)
    layout.draw_keys(
      edit frame,
      "enter let the years pass   t trees   y young   q quit",
      paint.strong,
    )
  } else {
    frame.put(
      28,
      0,
      "Season {game.forest.season}, turn {game.season.turn()} of {season.length}",
      paint.plain,
    )
    frame.put(0, status_row, words.perch(game), paint.strong)
    verb = if game.season.bird.spot == nest { "feed" } else { "pick" }
    layout.draw_keys(
      edit frame,
      "arrows hop  space {verb}  f load  e eat  . wait  t trees  y young  ? help  q quit",
    )
  }
}

fn draw_news(edit frame: Frame, top: Int, lines: [News]) {
  for at, news in lines {
    style = if news.is_urgent {
      paint.alarm
    } else if at + 1 == lines.size {
      paint.plain
    } else {
      paint.faint
    }

    frame.put(
      0,
      top + at,
      if news.times > 1 { "{news.text} ({news.times})" } else { news.text },
      style,
    )
  }
}
