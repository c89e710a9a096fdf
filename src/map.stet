// Draws the forest from above, with three columns for each spot.
import colors { ColorSupport }
import extra/tui { Frame, Run, Style }
import ./forest { Tree }
import ./game { Game }
import ./grid { Spot, nest }
import ./monkeys { Troop }
import ./paint
import ./species { Species }

pub const bird = Run {
  text: `\@/`,
  style: Style { color: :numbered(226), background: paint.ink, bold: true },
}

pub const trunk = Run {
  text: "[|]",
  style: Style { color: :numbered(231), background: :numbered(88), bold: true },
}

const monkey = Style { color: paint.ink, background: :numbered(252), bold: true }
pub const roaming_troop = Run { text: "oMo", style: monkey }

const leaves = ["♣  ", " ♠ ", "  ♣", " ♣ ", "♠ ♣", " ♣♣", "♠  "]

// The leaves are brighter as far as he can see. A terminal with 16 colors has too few greens and
// yellows for these shades, so it gets its own. None of those is a bright background, since the
// Linux console has none.
table leaf_style(palette: ColorSupport, is_in_sight: Bool) -> Style {
  :ansi16 | true  => Style { color: :black, background: :green }
  :ansi16 | false => Style { color: :green, background: :black }
  _       | true  => Style { color: :numbered(34), background: :numbered(22) }
  _       | false => Style { color: :numbered(28), background: :numbered(22) }
}

// The steps are the light that the three species need.
table gap_style(palette: ColorSupport, light: Size) -> Style {
  :ansi16 | 0..=2 => Style { color: :white, background: :blue }
  :ansi16 | 3..=4 => Style { color: :black, background: :cyan }
  :ansi16 | 5..=6 => Style { color: :black, background: :yellow }
  :ansi16 | _     => Style { color: :black, background: :white }
  _       | 0..=2 => Style { color: :numbered(94), background: :numbered(58) }
  _       | 3..=4 => Style { color: :numbered(94), background: :numbered(100) }
  _       | 5..=6 => Style { color: :numbered(94), background: :numbered(142) }
  _       | _     => Style { color: :numbered(94), background: :numbered(186) }
}

pub fn gap_mark(palette: ColorSupport, light: Size) -> Run {
  Run { text: " . ", style: gap_style(palette, light) }
}

// It has a star if its tree could be a home.
pub fn seedbed_mark(palette: ColorSupport, light: Size, has_star: Bool) -> Run {
  Run {
    text: if has_star { " * " } else { " + " },
    style: Style { ..gap_style(palette, light), color: paint.ink, bold: true },
  }
}

// Unlike the other marks, this is one column wide.
pub fn seed_mark(species: Species) -> Run {
  Run { text: paint.letter(species).lower_ascii(), style: paint.unripe(species) }
}

pub fn unknown_tree_mark(species: Species) -> Run {
  Run { text: "{paint.letter(species)} ?", style: paint.unripe(species) }
}

pub fn unripe_tree_mark(species: Species, turns_left: Size) -> Run {
  Run { text: paint.letter(species) + "{turns_left}".pad_start(2), style: paint.unripe(species) }
}

// `fruit` is none if the tree is too far away for him to count it.
pub fn ripe_tree_mark(species: Species, fruit: Size?) -> Run {
  shown = if fruit is some(count) { "{count}" } else { "?" }
  Run { text: "{paint.letter(species)}●{shown}", style: paint.ripe(species) }
}

// In a tree, a troop hides only the species.
pub fn with_troop(tree_mark: Run, is_asleep: Bool) -> Run {
  letter = if is_asleep { "Z" } else { "M" }
  Run { text: letter + tree_mark.text[1..], style: monkey }
}

pub fn put(edit frame: Frame, spot: Spot, run: Run) {
  frame.put(spot.x * 3, spot.y + 1, run.text, run.style)
}

// All three columns are in use, so a home is marked by making its letter small.
pub fn as_home(run: Run) -> Run {
  Run { text: run.text.lower_ascii(), style: Style { ..run.style, bold: true, underline: true } }
}

pub fn mark_if_home(game: Game, spot: Spot, run: Run) -> Run {
  if game.forest.young_at(spot) is none { run } else { as_home(run) }
}

pub fn crown(game: Game, tree: Tree) -> Run {
  mark_if_home(game, tree.spot, fruit_mark(game, tree))
}

// Shows only what he can see or has learned.
fn fruit_mark(game: Game, tree: Tree) -> Run {
  season = game.season
  if not season.learned.has(tree.id) { return unknown_tree_mark(tree.species) }
  if season.can_see(tree.spot) {
    fruit = season.fruit_at(tree.spot)
    if fruit > 0 { return ripe_tree_mark(tree.species, fruit) }
  } else if tree.is_ripe(season.turn()) {
    return ripe_tree_mark(tree.species, none)
  }

  unripe_tree_mark(tree.species, tree.turns_to_ripen(season.turn()))
}

fn troop_mark(game: Game, troop: Troop) -> Run {
  tree = game.forest.tree_at(troop.spot) else return roaming_troop
  mark_if_home(game, tree.spot, with_troop(fruit_mark(game, tree), is_asleep: troop.nap_left > 0))
}

fn ground(game: Game, spot: Spot, palette: ColorSupport) -> Run {
  if game.forest.canopy.is_gap(spot) { return gap_mark(palette, game.forest.canopy.light(spot)) }

  // The leaf depends only on the spot, so it's the same on every turn. The numbers are an arbitrary
  // hash, with squares and a product because a plain sum would line the leaves up in stripes.
  text =
    leaves[(spot.x * spot.x * 3 + spot.y * spot.y * 5 + spot.x * spot.y + spot.x) % leaves.size]
  Run { text, style: leaf_style(palette, game.season.can_see(spot)) }
}

// Marks the spots where the next seed to fall would grow.
fn draw_seedbeds(edit frame: Frame, game: Game, palette: ColorSupport) {
  meal = game.season.bird.gut.first() else return
  outlook = game.outlook()
  for spot in outlook.canopy.gaps {
    if outlook.prospect(meal.fruit.species, spot) is :suitable {
      has_star = outlook.would_be_vacant(meal.seed_at(spot))
      put(edit frame, spot, seedbed_mark(palette, outlook.canopy.light(spot), has_star))
    }
  }
}

pub fn draw(edit frame: Frame, game: Game, palette: ColorSupport) {
  for spot in grid.all_spots() { put(edit frame, spot, ground(game, spot, palette)) }
  draw_seedbeds(edit frame, game, palette)
  for seed in game.season.bird.dropped {
    frame.put_row(seed.spot.x * 3 + 1, seed.spot.y + 1, [seed_mark(seed.fruit.species)])
  }

  for tree in game.forest.trees { put(edit frame, tree.spot, crown(game, tree)) }
  for troop in game.season.troops { put(edit frame, troop.spot, troop_mark(game, troop)) }
  put(edit frame, nest, trunk)
  perch = game.season.bird.spot
  put(edit frame, perch, if perch == nest { Run { ..trunk, text: "[@]" } } else { bird })
}
