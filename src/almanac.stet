// The page that lists the standing trees, with what he knows of each and where it came from.
import colors { ColorSupport }
import extra/tui { Frame, Run }
import ./forest { Tree }
import ./game { Game }
import ./layout
import ./map
import ./paint
import ./panel
import ./words
import ./young

const list_rows = 17

fn timing(game: Game, tree: Tree) -> Text {
  if not game.season.learned.has(tree.id) { return "He hasn't learned when it ripens." }
  species = tree.species
  first = tree.ripens_on % species.cycle
  "It bears {game.forest.crop_of(tree)} fruits on turns {first}, {first + species.cycle} and so on, and they hang for {species.ripe_for} turns."
}

fn prospects(game: Game, tree: Tree) -> Text {
  left = tree.last_season - game.forest.season
  if left == 0 {
    "This is its last season."
  } else {
    "It has {left.with_noun("more season", "more seasons")}."
  }
}

fn origin(tree: Tree) -> Text {
  match tree.origin {
    :old_growth => "It's old growth, and was here before him."
    :sown(season, seed) if seed.fruit.tree is none => "It came from a gift in season {season}, eaten on turn {seed.eaten_on}, dropped on turn {seed.fell_on}."
    :sown(season, seed) => "Its seed: fruit {seed.fruit.number} of season {season}, eaten on turn {seed.eaten_on}, dropped on turn {seed.fell_on}."
  }
}

// A long line keeps its three newest trees and its founder.
fn family_line(line: [Tree]) -> Text {
  names = line.map(tree => words.tree_name(tree))
  if names.size <= 5 { return names.join(" ← ") }
  "{names[..3].join(" ← ")} ← {names.size - 4} more ← {names[names.size - 1]}"
}

pub fn draw(edit frame: Frame, game: Game, selected: Size, palette: ColorSupport) {
  frame.put(0, 0, "The trees of forest {game.number}", paint.strong)
  map.draw(edit frame, game, palette)
  first = selected - selected % list_rows
  for row, tree in game.forest.trees[first..].first_items(list_rows) {
    frame.put_row(panel.left, 1 + row, [map.crown(game, tree)])
    style = if first + row == selected { paint.chosen } else { paint.plain }
    frame.put(panel.left + 4, 1 + row, words.tree_name(tree), style)
  }

  frame.put(panel.left, 0, "{selected + 1} of {game.forest.trees.size}", paint.faint)
  tree = game.forest.trees[selected]
  pointer = Run { text: ">{paint.letter(tree.species)}<", style: paint.chosen }
  map.put(edit frame, tree.spot, map.mark_if_home(game, tree.spot, pointer))

  frame.put(
    0,
    18,
    "{words.tree_name(tree)}, {words.bearing(tree.spot)} of the nest. {prospects(game, tree)}",
    paint.strong,
  )
  frame.put(0, 19, timing(game, tree), paint.plain)
  frame.put(0, 20, origin(tree), paint.plain)
  if tree.origin is not :old_growth {
    frame.put(0, 21, "Its line: {family_line(game.forest.lineage(tree))}", paint.plain)
  }

  if game.forest.young_at(tree.spot) is some(number) {
    frame.put(
      0,
      22,
      "Home of young {number}, who eats {young.share} fruits of each crop and leaves {game.forest.crop_of(tree)}.",
      paint.good,
    )
  }

  layout.draw_keys(edit frame, "arrows choose a tree   t back   q quit")
}
