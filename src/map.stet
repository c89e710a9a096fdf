// Draws the forest from above, with three columns for each spot.
import extra/tui { Color, Frame, Run, Style }
import ./forest { Tree }
import ./game { Game }
import ./grid { Spot, nest }
import ./monkeys { Troop }
import ./paint

pub const bird = Run {
  text: `\@/`,
  style: Style { color: :numbered(226), background: paint.ink, bold: true },
}

pub const trunk = Run {
  text: "[|]",
  style: Style { color: :numbered(231), background: :numbered(88), bold: true },
}

pub const monkey = Style { color: paint.ink, background: :numbered(252), bold: true }

const leaves = ["♣  ", " ♠ ", "  ♣", " ♣ ", "♠ ♣", " ♣♣", "♠  "]

// The steps are the light that the three species need.
pub table floor_color(light: Size) -> Color {
  0     => :numbered(22)
  1..=2 => :numbered(58)
  3..=4 => :numbered(100)
  5..=6 => :numbered(142)
  else  => :numbered(186)
}

pub fn put(edit frame: Frame, spot: Spot, run: Run) {
  frame.put(spot.x * 3, spot.y + 1, run.text, run.style)
}

// All three columns are in use, so a home is marked by making its letter small.
pub fn as_home(run: Run) -> Run {
  Run { text: run.text.lower_ascii(), style: Style { ..run.style, bold: true, underline: true } }
}

pub fn mark_if_home(game: Game, spot: Spot, run: Run) -> Run {
  if game.forest.young_at(spot) is none { run } else { as_home(run) }
}

pub fn crown(game: Game, tree: Tree) -> Run {
  mark_if_home(game, tree.spot, fruit_mark(game, tree))
}

// Shows only what he can see or has learned.
fn fruit_mark(game: Game, tree: Tree) -> Run {
  (season, letter) = (game.season, paint.letter(tree.species))
  (ripe, unripe) = (paint.ripe(tree.species), paint.unripe(tree.species))
  if not season.learned.has(tree.id) { return Run { text: "{letter} ?", style: unripe } }
  if season.can_see(tree.spot) {
    fruit = season.fruit_at(tree.spot)
    if fruit > 0 { return Run { text: "{letter}●{fruit}", style: ripe } }
  } else if tree.is_ripe(season.turn()) {
    return Run { text: "{letter}●?", style: ripe }
  }

  Run { text: letter + "{tree.turns_to_ripen(season.turn())}".pad_start(2), style: unripe }
}

// In a tree, a troop hides only the species.
fn troop_mark(game: Game, troop: Troop) -> Run {
  tree = game.forest.tree_at(troop.spot) else return Run { text: "oMo", style: monkey }
  letter = if troop.nap_left > 0 { "Z" } else { "M" }
  mark_if_home(game, tree.spot, Run {
    text: letter + fruit_mark(game, tree).text[1..],
    style: monkey,
  })
}

fn ground(game: Game, spot: Spot) -> Run {
  background = floor_color(game.forest.canopy.light(spot))
  if game.forest.canopy.is_gap(spot) {
    return Run { text: " . ", style: Style { color: :numbered(94), background } }
  }

  // The leaves are brighter as far as he can see.
  color: Color = :numbered(if game.season.can_see(spot) { 34 } else { 28 })
  text =
    leaves[(spot.x * spot.x * 3 + spot.y * spot.y * 5 + spot.x * spot.y + spot.x) % leaves.size]
  Run { text, style: Style { color, background } }
}

// Marks the spots where the next seed to fall would grow, with a star if its tree could be a home.
fn draw_seedbeds(edit frame: Frame, game: Game) {
  meal = game.season.bird.gut.first() else return
  outlook = game.outlook()
  for spot in outlook.canopy.gaps {
    if outlook.prospect(meal.fruit.species, spot) is :suitable {
      background = floor_color(outlook.canopy.light(spot))
      put(edit frame, spot, Run {
        text: if outlook.would_be_vacant(meal.seed_at(spot)) { " * " } else { " + " },
        style: Style { color: paint.ink, background, bold: true },
      })
    }
  }
}

pub fn draw(edit frame: Frame, game: Game) {
  for spot in grid.all_spots() { put(edit frame, spot, ground(game, spot)) }
  draw_seedbeds(edit frame, game)
  for seed in game.season.bird.dropped {
    species = seed.fruit.species
    frame.put(
      seed.spot.x * 3 + 1,
      seed.spot.y + 1,
      paint.letter(species).lower_ascii(),
      paint.unripe(species),
    )
  }

  for tree in game.forest.trees { put(edit frame, tree.spot, crown(game, tree)) }
  for troop in game.season.troops { put(edit frame, troop.spot, troop_mark(game, troop)) }
  put(edit frame, nest, trunk)
  perch = game.season.bird.spot
  put(edit frame, perch, if perch == nest { Run { ..trunk, text: "[@]" } } else { bird })
}
