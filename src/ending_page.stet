// The page that's shown once the last feeding tree has fallen.
import extra/tui { Frame }
import ./game { Game }
import ./layout
import ./paint
import ./words

pub fn draw(edit frame: Frame, game: Game) {
  frame.put(8, 8, "The last feeding tree has fallen, and the hornbills move on.", paint.strong)
  seasons = (game.forest.season - 1).with_noun("season", "seasons")
  frame.put(8, 10, "In {seasons} here they raised {words.chicks(game.fledged())}.", paint.plain)
  frame.put(8, 11, "A forest lasts only if his seeds land in its gaps.", paint.plain)
  if game.goal_season is not none { frame.put(8, 13, words.goal(game), paint.good) }
  layout.draw_keys(edit frame, "n begin again in a new forest   q quit")
}
