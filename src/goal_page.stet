// The page that celebrates the goal.
import extra/tui { Frame, Style }
import ./game { Game }
import ./layout
import ./paint
import ./words

const tree_with_young = [
  `     __.-.       `,
  `    ( o __>      `,
  `   /   /         `,
  ` .-^^-'-~-~-.    `,
  `(  ~   o   ~ )   `,
  `( o   ~   o  )   `,
  ` '-.__  __.-'    `,
  `      ||         `,
  `______||_________`,
]

const bird_rows = 3
const trunk_row = 7

pub fn draw(edit frame: Frame, game: Game) {
  frame.put(24, 2, "FOUR YOUNG HAVE HOMES AT ONCE!", paint.good)
  for row, line in tree_with_young {
    style = Style {
      color: if row < bird_rows {
        :yellow
      } else if row < trunk_row {
        :green
      } else {
        :numbered(130)
      },
    }

    frame.put(6, 5 + row, line.repeat(4), style)
  }

  frame.put(10, 16, "At dawn they call to one another, from trees that he sowed.", paint.plain)
  frame.put(10, 18, words.goal(game), paint.strong)
  layout.draw_keys(edit frame, "enter play on   q quit")
}
