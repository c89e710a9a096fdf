// The feeding trees, and the canopy that they stand in.
import random { Rng }
import ./canopy { Canopy }
import ./grid { Spot, nest }
import ./hornbill { Seed }
import ./species { Species }

const old_growth: [Species] = [:fig, :fig, :fig, :fig, :laurel, :laurel, :laurel, :nutmeg, :nutmeg]
const old_growth_spacing = 4

// Trees are numbered from 1 as they appear, and a number is never used again.
pub type TreeId = Size

// A sown tree has the season in which its seed was dropped.
pub type Origin = old_growth | sown(Size, Seed)

pub data Tree {
  id: TreeId,
  species: Species,
  spot: Spot,
  // It ripens on this turn, and once in every cycle before and after that.
  ripens_on: Size,
  origin: Origin = :old_growth,
}

fn Tree.turns_since_ripening(self, turn: Size) -> Size {
  (turn - @ripens_on).floor_mod(@species.cycle)
}

pub fn Tree.ripens_at(self, turn: Size) -> Bool { @turns_since_ripening(turn) == 0 }
pub fn Tree.is_ripe(self, turn: Size) -> Bool { @turns_since_ripening(turn) < @species.ripe_for }

pub fn Tree.turns_to_ripen(self, turn: Size) -> Size {
  @species.cycle - @turns_since_ripening(turn)
}

pub type Forest {
  pub readonly canopy: Canopy,
  pub readonly trees: List<Tree> = [],
  pub readonly season: Size = 1,
  last_id: TreeId = 0,
}
  // A sown tree stands where its seed fell, and is of that seed's species.
  claim every tree in @trees {
    if tree.origin is :sown(_, seed) {
      tree.spot == seed.spot and tree.species == seed.fruit.species
    }
  }

  // No two trees share a spot, so no two grew from one seed.
  claim every later in 0..@trees.size {
    every earlier in 0..later { @trees[earlier].spot != @trees[later].spot }
  }

pub fn Forest.without_trees(take canopy: Canopy) -> Forest { Forest { canopy } }

pub fn Forest.add_old_growth(edit self, species: Species, spot: Spot, ripens_on: Size) {
  require @trees.all(tree => tree.spot != spot)

  @last_id += 1
  @trees.push(Tree { id: @last_id, species, spot, ripens_on })
}

pub fn Forest.new(edit rng: Rng) -> Forest {
  var spots = grid.all_spots(), forest = Forest.without_trees(Canopy.with_gaps([]))
  rng.shuffle(edit spots)
  for at, species in old_growth {
    // The first fig is close and ripens at once, so that there's somewhere to begin.
    reach = if at == 0 { old_growth_spacing } else { 11 }
    spot = spots.first_where(free => {
      old_growth_spacing <= free.hops_to(nest) <= reach
        and forest.trees.all(tree => tree.spot.hops_to(free) >= old_growth_spacing)
    }) else panic("eight trees can't fill the forest")

    // Trees of a kind are spread over their cycle, so that there's no long famine.
    share = species.cycle / old_growth.count(other => other == species)
    earlier = forest.trees.count(tree => tree.species == species)
    ripens_on = if at == 0 { 0 } else { earlier * share + rng.below(share) }
    forest.add_old_growth(species, spot, ripens_on)
  }

  forest.canopy.storm(forest.trees.map(tree => tree.spot), edit rng)
  forest
}

pub fn Forest.tree_at(self, spot: Spot) -> Tree? { @trees.first_where(tree => tree.spot == spot) }

// A tree adds 3 on its own spot, 2 at one hop and 1 at two hops.
pub fn Forest.crowding(self, spot: Spot) -> Int {
  @trees.sum(tree => max(3 - tree.spot.hops_to(spot), 0))
}

pub type Prospect = suitable | too_dark | crowded

pub fn Forest.prospect(self, species: Species, spot: Spot) -> Prospect {
  if @canopy.light(spot) < species.min_light { return :too_dark }
  if @crowding(spot) > species.max_crowding { :crowded } else { :suitable }
}

// What a seed met on the ground, and the tree that it became, if any.
pub data Fate { seed: Seed, light: Size, crowding: Int, tree: TreeId? }

// The rule for seedlings, written apart from the code that applies it.
spec fn suits(gaps: Set<Spot>, trees: [Tree], seed: Seed) -> Bool {
  spot = seed.spot
  light = gaps.count(gap => -1 <= gap.x - spot.x <= 1 and -1 <= gap.y - spot.y <= 1)
  crowding = trees.sum(tree => {
    match (tree.spot.x - spot.x).abs() + (tree.spot.y - spot.y).abs() {
      0 => 3
      1 => 2
      2 => 1
      else => 0
    }
  })

  gaps.has(spot) and match seed.fruit.species {
    :fig => light >= 3 and crowding <= 2
    :laurel => light >= 5 and crowding <= 1
    :nutmeg => light >= 7 and crowding == 0
  }
}

// The canopy is left as it is, so seedlings of one season crowd each other but cast no shade.
fn Forest.sow(edit self, seed: Seed, edit rng: Rng) -> Fate {
  claim (result.tree is not none) == suits(old @canopy.gaps, old @trees, seed)
  claim if result.tree is some(id) {
    @trees.last() is some(tree)
      and @trees == old @trees + [tree]
      and tree.id == id
      and tree.origin == :sown(@season, seed)
  } else {
    @trees == old @trees
  }

  claim identical(@canopy, old @canopy)

  (species, spot) = (seed.fruit.species, seed.spot)
  fate = Fate { seed, light: @canopy.light(spot), crowding: @crowding(spot), tree: none }
  if @prospect(species, spot) is not :suitable { return fate }

  @last_id += 1
  ripens_on = rng.below(species.cycle)
  @trees.push(Tree { id: @last_id, species, spot, ripens_on, origin: :sown(@season, seed) })
  Fate { ..fate, tree: @last_id }
}
