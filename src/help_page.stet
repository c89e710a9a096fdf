// The page that opens a new game, and says how to play.
import extra/tui { Frame, Run, Style }
import ./hornbill
import ./map
import ./paint
import ./season
import ./species { Species }

const perched_bird = [
  `    __.--.        `,
  `  .'  '---'--._   `,
  ` /  o  ________>  `,
  ` |    /        *  `,
  `/ /   |           `,
  `|/   /            `,
  `/_.-'|            `,
  `=====^^======     `,
]

const sealed_trunk = [
  `|  :    |`,
  `| .--.  |`,
  `< | o ) |`,
  `| '--' :|`,
  `|:      |`,
  `|   :   |`,
  `|     : |`,
  `/  :    \`,
]

const story: List<Text> = [
  "Your mate is sealed in a hollow trunk. Feed her",
  "and the chicks for {season.length} turns, and eat enough",
  "yourself. The last fruit in is the first out.",
  "",
  "Each meal's seed falls {hornbill.gut_turns} turns later, wherever",
  "you are. Old trees die, so be over a bright gap.",
]

fn draw_species(edit frame: Frame, top: Int) {
  frame.put(2, top, "          food  ripens every   its seedling needs", paint.faint)
  for row, species in Species.all {
    frame.put(2, top + 1 + row, paint.letter(species), paint.ripe(species))
    frame.put(4, top + 1 + row, species.name, paint.plain)
    frame.put(12, top + 1 + row, "{species.food}", paint.plain)
    frame.put(18, top + 1 + row, "{species.cycle} turns", paint.plain)
    frame.put(
      33,
      top + 1 + row,
      "light {species.min_light} or more, crowding at most {species.max_crowding}",
      paint.plain,
    )
  }
}

fn draw_legend(edit frame: Frame, top: Int) {
  entries = [
    (map.bird, "you"),
    (map.trunk, "the nest"),
    (Run { text: "oMo", style: map.monkey }, "monkeys, who can't cross gaps"),
    (Run { text: "Z ?", style: map.monkey }, "asleep in a tree (M if awake)"),
    (
      Run { text: " . ", style: Style { color: paint.ink, background: map.floor_color(5) } },
      "a gap: the paler, the brighter",
    ),
    (Run { text: "F ?", style: paint.unripe(:fig) }, "unknown: perch in it, or see it ripe"),
    (Run { text: "F12", style: paint.unripe(:fig) }, "ripens in 12 turns"),
    (Run { text: "F●7", style: paint.ripe(:fig) }, "7 ripe fruits (? if out of sight)"),
    (Run { text: " f ", style: paint.unripe(:fig) }, "a seed that you dropped"),
    (
      Run { text: " + ", style: Style { color: paint.ink, background: map.floor_color(7) } },
      "your next seed would grow here",
    ),
  ]

  for at, (mark, meaning) in entries {
    (column, row) = (2 + at / 5 * 36, top + at % 5)
    frame.put(column, row, mark.text, mark.style)
    frame.put(column + 4, row, meaning, paint.plain)
  }
}

pub fn draw(edit frame: Frame) {
  for row, line in perched_bird { frame.put(1, row, line, Style { color: :yellow }) }
  for row, line in sealed_trunk { frame.put(19, row, line, Style { color: :numbered(130) }) }
  frame.put(31, 0, "FIGS THROUGH THE SLIT", paint.strong)
  for row, line in story { frame.put(31, 2 + row, line, paint.plain) }
  draw_species(edit frame, 9)
  draw_legend(edit frame, 14)
  frame.put(
    2,
    20,
    "arrows or hjkl: hop   space: pick, or feed at the nest   e: eat   .: wait",
    paint.strong,
  )
  frame.put(2, 21, "Each of those takes a turn, and nothing moves until you do.", paint.plain)
  frame.put(0, 23, "enter play   q quit (the game saves itself)", paint.faint)
}
