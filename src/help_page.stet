// The two pages that open a new game, and say how to play.
import colors { ColorSupport }
import extra/tui { Frame, Run, Style }
import ./hornbill
import ./layout
import ./map
import ./paint
import ./season
import ./species { Species }
import ./young

pub const last_page = 1

const perched_bird = [
  `    __.--.        `,
  `  .'  '---'--._   `,
  ` /  o  ________>  `,
  ` |    /        *  `,
  `/ /   |           `,
  `|/   /            `,
  `/_.-'|            `,
  `=====^^======     `,
]

const sealed_trunk = [
  `|  :    |`,
  `| .--.  |`,
  `< | o ) |`,
  `| '--' :|`,
  `|:      |`,
  `|   :   |`,
  `|     : |`,
  `/  :    \`,
]

const story: List<Text> = [
  "Your mate is sealed in a hollow trunk. Feed her",
  "and the chicks for {season.length} turns, and eat enough",
  "yourself. The last fruit in is the first out.",
  "",
  "Each meal's seed falls {hornbill.gut_turns} turns later, wherever",
  "you are. Old trees die, so be over a bright gap.",
]

// Each has a heading and its lines.
const rules_of_the_young: List<(Text, List<Text>)> = [
  ("GOAL", ["Have four young with homes at once. Press y to see how they fare."]),
  (
    "FIT",
    [
      "A tree is fit if it was sown, and trees of both other kinds, sown",
      "or not, stand within {young.reach} hops of it.",
    ],
  ),
  (
    "HOMES",
    [
      "When the years pass, a young keeps its home if that's still fit.",
      "The rest, and the new fledglings, choose in order of number. Each",
      "takes a fit tree at least {young.spacing} hops from every home: the one with the",
      "most seasons left, then the lowest number. One that finds none",
      "leaves for good.",
    ],
  ),
  (
    "FRUIT",
    [
      "A young eats {young.share} fruits of each of its tree's crops, and you may pick",
      "the rest. Monkeys never eat in a home.",
    ],
  ),
  (
    "GIFT",
    [
      "If a chick fledges and a kind of tree has died out, you begin with",
      "one of its fruits (the poorer, if two are gone). Eat it to sow it.",
    ],
  ),
  (
    "MARKS",
    [
      "A home has a small letter, as in f●7. A * is a + where the tree",
      "would be fit next season, and {young.spacing} hops or more from every home that",
      "would be kept, if no later seed fell.",
    ],
  ),
]

fn draw_species(edit frame: Frame, top: Int, palette: ColorSupport) {
  frame.put(2, top, "          food  ripens every   its seedling needs", paint.faint)
  for row, species in Species.all {
    frame.put(2, top + 1 + row, paint.letter(species), paint.ripe(species))
    frame.put(4, top + 1 + row, species.name, paint.plain)
    frame.put(12, top + 1 + row, "{species.food}", paint.plain)
    frame.put(18, top + 1 + row, "{species.cycle} turns", paint.plain)
    gap = map.gap_mark(palette, species.min_light)
    frame.put(29, top + 1 + row, gap.text, gap.style)
    frame.put(
      33,
      top + 1 + row,
      "light {species.min_light} or more, crowding at most {species.max_crowding}",
      paint.plain,
    )
  }
}

fn draw_legend(edit frame: Frame, top: Int, palette: ColorSupport) {
  seed = map.seed_mark(:fig)
  (unknown, ripe) = (map.unknown_tree_mark(:fig), map.ripe_tree_mark(:fig, 7))
  entries: List<(List<Run>, Str)> = [
    ([map.bird], "you"),
    ([map.trunk], "the nest"),
    ([map.roaming_troop], "monkeys, who can't cross gaps"),
    ([map.with_troop(unknown, is_asleep: true)], "asleep in a tree (M if awake)"),
    ([1, 3, 5, 7].map(light => map.gap_mark(palette, light)), "gaps, dark to bright"),
    ([Run { ..seed, text: " {seed.text} " }], "a seed that you dropped"),
    ([unknown], "unknown: perch in it, or see it ripe"),
    ([map.unripe_tree_mark(:fig, 12)], "ripens in 12 turns"),
    ([ripe], "7 ripe fruits (? if out of sight)"),
    ([map.as_home(ripe)], "a small letter: a young's home"),
    ([map.seedbed_mark(palette, 7, has_star: false)], "your next seed would grow here"),
    ([map.seedbed_mark(palette, 7, has_star: true)], "and its tree could be a home"),
  ]

  for at, (marks, meaning) in entries {
    frame.put_row(2 + at / 6 * 36, top + at % 6, marks + [Run { text: " {meaning}" }])
  }
}

fn draw_basics(edit frame: Frame, palette: ColorSupport) {
  for row, line in perched_bird { frame.put(1, row, line, Style { color: :yellow }) }
  for row, line in sealed_trunk { frame.put(19, row, line, Style { color: :numbered(130) }) }
  frame.put(31, 0, "FIGS THROUGH THE SLIT", paint.strong)
  frame.put(31, 1, "The goal: four young with homes at once.", paint.good)
  for row, line in story { frame.put(31, 2 + row, line, paint.plain) }
  draw_species(edit frame, 9, palette)
  draw_legend(edit frame, 14, palette)
  frame.put(
    2,
    20,
    "arrows or hjkl: hop   space: pick, or feed at the nest   e: eat   .: wait",
    paint.strong,
  )
  frame.put(2, 21, "Each of those takes a turn, and nothing moves until you do.", paint.plain)
  frame.put(2, 22, "f: pick or feed a whole load, at one turn for each fruit", paint.strong)
  layout.draw_keys(
    edit frame,
    "enter play   ↓ the young and their homes   q quit (the game saves itself)",
  )
}

fn draw_young(edit frame: Frame) {
  frame.put(2, 0, "THE YOUNG AND THEIR HOMES", paint.strong)
  var top = 2
  for (heading, lines) in rules_of_the_young {
    frame.put(2, top, heading, paint.strong)
    for row, line in lines { frame.put(10, top + row, line, paint.plain) }
    top += lines.size + 1
  }

  layout.draw_keys(edit frame, "enter play   ↑ how to play   q quit")
}

pub fn draw(edit frame: Frame, page: Size, palette: ColorSupport) {
  if page == 0 { draw_basics(edit frame, palette) } else { draw_young(edit frame) }
}
