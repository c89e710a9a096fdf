// The feeding trees, and the canopy that they stand in.
import random { Rng }
import ./canopy { Canopy }
import ./grid { Spot, nest }
import ./species { Species }

const old_growth: [Species] = [:fig, :fig, :fig, :fig, :laurel, :laurel, :laurel, :nutmeg, :nutmeg]
const old_growth_spacing = 4

// A tree's position in `Forest.trees`.
pub type TreeId = Size

// A tree ripens on the turn `ripens_on`, and once in every cycle before and after that.
pub data Tree { species: Species, spot: Spot, ripens_on: Size }

fn Tree.turns_since_ripening(self, turn: Size) -> Size {
  (turn - @ripens_on).floor_mod(@species.cycle)
}

pub fn Tree.ripens_at(self, turn: Size) -> Bool { @turns_since_ripening(turn) == 0 }
pub fn Tree.is_ripe(self, turn: Size) -> Bool { @turns_since_ripening(turn) < @species.ripe_for }

pub fn Tree.turns_to_ripen(self, turn: Size) -> Size {
  @species.cycle - @turns_since_ripening(turn)
}

pub type Forest { pub readonly canopy: Canopy, pub readonly trees: List<Tree> }

pub fn Forest.of(take canopy: Canopy, take trees: List<Tree>) -> Forest { Forest { canopy, trees } }

pub fn Forest.new(edit rng: Rng) -> Forest {
  var spots = grid.all_spots(), trees = List<Tree>()
  rng.shuffle(edit spots)
  for id, species in old_growth {
    // The first fig is close and ripens at once, so that there's somewhere to begin.
    reach = if id == 0 { old_growth_spacing } else { 11 }
    spot = spots.first_where(free => {
      old_growth_spacing <= free.hops_to(nest) <= reach
        and trees.all(tree => tree.spot.hops_to(free) >= old_growth_spacing)
    }) else panic("eight trees can't fill the forest")

    // Trees of a kind are spread over their cycle, so that there's no long famine.
    share = species.cycle / old_growth.count(other => other == species)
    earlier = trees.count(tree => tree.species == species)
    ripens_on = if id == 0 { 0 } else { earlier * share + rng.below(share) }
    trees.push(Tree { species, spot, ripens_on })
  }

  var canopy = Canopy.with_gaps([])
  canopy.storm(trees.map(tree => tree.spot), edit rng)
  Forest.of(canopy, trees)
}

pub fn Forest.tree_at(self, spot: Spot) -> TreeId? { @trees.find_where(tree => tree.spot == spot) }
