// The map's colors, on a terminal with 16 and on one with 256.
import colors { ColorSupport }
import extra/tui { Color, Style }
import ./app { App, Overlay }
import ./game { Game }
import ./grid { Spot, nest }
import ./player
import ./screen_helpers { Cell, cells_at, render_cells, screen_after }
import ./staging { place }

// The Linux console shows a bright background as the ordinary one.
fn dulled(background: Color) -> Color {
  :numbered(number) = background else return background
  ordinary: List<Color> = [:black, :red, :green, :yellow, :blue, :magenta, :cyan, :white]
  if number < 16 { ordinary[Int(number) % 8] } else { background }
}

type Ground = leaves_in_sight | leaves_beyond | gap(Int)

// A gap is known by the least light of its step, which is 1, 3, 5 or 7.
fn ground_at(game: Game, spot: Spot) -> Ground {
  light = game.forest.canopy.light(spot)
  if light > 0 { return :gap(min(light - (light + 1) % 2, 7)) }
  if spot.hops_to(game.season.bird.spot) <= 4 { :leaves_in_sight } else { :leaves_beyond }
}

fn is_bare(game: Game, spot: Spot) -> Bool {
  spot != nest
    and spot != game.season.bird.spot
    and game.forest.tree_at(spot) is none
    and game.season.troops.all(troop => troop.spot != spot)
}

// Enough moves to reach a second season, which may have homes.
type Moves = Int where 0 <= it <= 300

test "with 16 colors or 256, every mark shows, and no two kinds of ground look alike" (
  number: u64,
  moves: Moves,
) {
  set_time_limit(120s)
  game = player.game_after(number, seasons: 0, moves: moves)
  palette = each(ColorSupport.ansi16, ColorSupport.ansi256)
  overlays: List<Overlay?> = [none, :almanac(0), :help(0)]
  for overlay in overlays {
    for cell in render_cells(App { game, overlay }, palette).join([]) {
      as_dulled = Style { ..cell.style, background: dulled(cell.style.background) }
      expect cell.is_visible() and Cell { ..cell, style: as_dulled }.is_visible()
    }
  }

  // A gap is told by its background, since a seed, a + or a * can take the place of its dot.
  screen = render_cells(App.new(game), palette)
  looks = Set.of(grid.all_spots().filter(spot => is_bare(game, spot)).map(spot => {
    style = cells_at(screen, spot)[0].style
    (ground_at(game, spot), style.color, dulled(style.background))
  }))

  for (ground, color, background) in looks {
    for (other, other_color, other_background) in looks {
      if ground == other { continue }
      are_leaves = ground is not :gap(_) and other is not :gap(_)
      expect background != other_background or (are_leaves and color != other_color)
    }
  }
}

test "the help shows each step of light as the map does" {
  palette = each(ColorSupport.ansi16, ColorSupport.ansi256)
  game = Game.new(7)
  screen = render_cells(App.new(game), palette)
  gaps = [place(-6, -7), place(0, 2), place(-2, 0), place(-3, 0)]
  expect gaps.map(spot => game.forest.canopy.light(spot)) == [2, 3, 6, 7]

  (steps, help) = (
    gaps.map(spot => cells_at(screen, spot)),
    render_cells(App { game, overlay: :help(0) }, palette),
  )
  expect help[18][2..14] == steps.join([])
  expect screen_after("?").lines()[18].contains(" .  .  .  .  gaps, dark to bright")

  // Beside each species is the darkest gap that it could grow in.
  for row in 0..3 { expect help[10 + row][29..32] == steps[1 + row] }
}
