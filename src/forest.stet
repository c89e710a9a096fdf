// The feeding trees, and the canopy that they stand in.
import bytes { Bytes }
import random { Rng }
import ./canopy { Canopy }
import ./grid { Spot, nest }
import ./home_rules
import ./hornbill { Seed }
import ./seedling_rules { are_fair, seedlings, suits, years_are_fair }
import ./species { Species }
import ./young { Change, Home }

const old_growth: [Species] = [:fig, :fig, :fig, :fig, :laurel, :laurel, :laurel, :nutmeg, :nutmeg]
const old_growth_spacing = 4

// Old growth stands at most this many hops from the nest. That always leaves room for the ninth
// tree: 214 spots are 4 to 11 hops away, and each of the other eight trees rules out at most 25.
const old_growth_reach = 11

// A sown tree bears for this many seasons. Old growth has at most this many left.
const bearing_seasons = 5

// Trees are numbered from 1 as they appear, and a number is never used again.
pub type TreeId = Size

// A sown tree has the season in which its seed was dropped.
pub type Origin = old_growth | sown(Size, Seed)

pub data Tree {
  id: TreeId,
  species: Species,
  spot: Spot,
  // It ripens on this turn, and once in every cycle before and after that.
  ripens_on: Size,
  last_season: Size,
  origin: Origin = :old_growth,
}

fn Tree.turns_since_ripening(self, turn: Size) -> Size {
  (turn - @ripens_on).floor_mod(@species.cycle)
}

pub fn Tree.ripens_at(self, turn: Size) -> Bool { @turns_since_ripening(turn) == 0 }
pub fn Tree.is_ripe(self, turn: Size) -> Bool { @turns_since_ripening(turn) < @species.ripe_for }

pub fn Tree.turns_to_ripen(self, turn: Size) -> Size {
  @species.cycle - @turns_since_ripening(turn)
}

pub type Forest {
  pub readonly canopy: Canopy,
  pub readonly trees: List<Tree> = [],
  // These are kept so that every tree's line can be traced.
  pub readonly fallen: List<Tree> = [],
  pub readonly season: Size = 1,
  last_id: TreeId = 0,
  pub readonly homes: List<Home> = [],
}
  // A sown tree stands where its seed fell, and is of that seed's species.
  claim every tree in @trees {
    if tree.origin is :sown(_, seed) {
      tree.spot == seed.spot and tree.species == seed.fruit.species
    }
  }

  // No two trees share a spot, so no two grew from one seed.
  // allow(slow-guard): there are only 323 spots
  claim every later in 0..@trees.size {
    every earlier in 0..later { @trees[earlier].spot != @trees[later].spot }
  }

pub Forest is Bytes

pub fn Forest.without_trees(take canopy: Canopy) -> Forest { Forest { canopy } }

pub fn Forest.add_old_growth(
  edit self,
  species: Species,
  spot: Spot,
  ripens_on: Size,
  last_season: Size,
) {
  require @trees.all(tree => tree.spot != spot)

  @last_id += 1
  @trees.push(Tree { id: @last_id, species, spot, ripens_on, last_season })
}

pub fn Forest.new(edit rng: Rng) -> Forest {
  claim every tree in result.trees { tree.origin is :old_growth }

  var spots = grid.all_spots(), forest = Forest.without_trees(Canopy.with_gaps([]))
  rng.shuffle(edit spots)
  for at, species in old_growth {
    // The first fig is close and ripens at once, so that there's somewhere to begin.
    reach = if at == 0 { old_growth_spacing } else { old_growth_reach }
    spot = spots.first_where(free => {
      old_growth_spacing <= free.hops_to(nest) <= reach
        and forest.trees.all(tree => tree.spot.hops_to(free) >= old_growth_spacing)
    }) else panic("eight trees can't fill the forest")

    // Trees of a kind are spread over their cycle, so that there's no long famine.
    share = species.cycle / old_growth.count(other => other == species)
    earlier = forest.trees.count(tree => tree.species == species)
    ripens_on = if at == 0 { 0 } else { earlier * share + rng.below(share) }
    forest.add_old_growth(species, spot, ripens_on, rng.between(1, bearing_seasons))
  }

  forest.canopy.storm(forest.trees.map(tree => tree.spot), edit rng)
  forest
}

pub fn Forest.tree_at(self, spot: Spot) -> Tree? { @trees.first_where(tree => tree.spot == spot) }

pub fn Forest.young_at(self, spot: Spot) -> Size? {
  @homes.first_where(home => home.tree.spot == spot)?.young
}

// The fruit that's left hanging when a tree ripens, once any young in it has eaten.
pub fn Forest.crop_of(self, tree: Tree) -> Size {
  claim result
    == tree.species.crop - if @homes.any(home => home.tree.spot == tree.spot) { 2 } else { 0 }

  tree.species.crop - if @young_at(tree.spot) is none { 0 } else { young.share }
}

// Returns the tree, then the one that bore its seed, and so on back to old growth or a gift.
pub fn Forest.lineage(self, tree: Tree) -> List<Tree> {
  known = Map.of(@trees + @fallen, each => (each.id, each))
  var line: List<Tree> = [tree]
  while line[line.size - 1].origin is :sown(_, seed) and seed.fruit.tree is some(parent) {
    line.push(known.get(parent) else panic("every tree is standing or fallen"))
  }

  line
}

// A tree adds 3 on its own spot, 2 at one hop and 1 at two hops.
pub fn Forest.crowding(self, spot: Spot) -> Int {
  @trees.sum(tree => max(3 - tree.spot.hops_to(spot), 0))
}

pub type Prospect = suitable | too_dark | crowded

pub fn Forest.prospect(self, species: Species, spot: Spot) -> Prospect {
  if @canopy.light(spot) < species.min_light { return :too_dark }
  if @crowding(spot) > species.max_crowding { :crowded } else { :suitable }
}

// What a seed met on the ground, how it was judged, and the tree that it became, if any.
pub data Fate { seed: Seed, light: Size, crowding: Int, prospect: Prospect, tree: Tree? }

fn Forest.seedling(self, seed: Seed, id: TreeId, ripens_on: Size) -> Tree {
  Tree {
    id,
    species: seed.fruit.species,
    spot: seed.spot,
    ripens_on,
    last_season: @season + bearing_seasons,
    origin: :sown(@season, seed),
  }
}

fn Forest.sow(edit self, seed: Seed, edit rng: Rng) -> Fate {
  claim result.seed == seed
  claim (result.tree is not none) == suits(old @canopy.gaps, old @trees, seed)
  claim if result.tree is some(tree) {
    @trees == old @trees + [tree]
      and tree.origin == :sown(@season, seed)
      and tree.last_season > @season
  } else {
    @trees == old @trees
  }

  claim identical(@canopy, old @canopy)

  (species, spot) = (seed.fruit.species, seed.spot)
  prospect = @prospect(species, spot)
  fate = Fate { seed, light: @canopy.light(spot), crowding: @crowding(spot), prospect, tree: none }
  if prospect is not :suitable { return fate }

  @last_id += 1
  tree = @seedling(seed, @last_id, rng.below(species.cycle))
  @trees.push(tree)
  Fate { ..fate, tree }
}

// Returns the forest with the seedlings that these seeds will give, to judge the next seed by.
pub fn Forest.with_seedlings(self, seeds: [Seed]) -> Forest {
  // Chance decides only when a tree ripens, so any generator will do.
  var forest = copy self, rng = random.new(0)
  for seed in seeds { _ = forest.sow(seed, edit rng) }
  forest
}

// The trees that will still stand next season.
pub fn Forest.lasting_trees(self) -> List<Tree> {
  @trees.filter(tree => tree.last_season > @season)
}

// Whether this seed's tree would be vacant next season, if it grew and no later seed did. It may
// itself save a home, which is then too close to it.
pub fn Forest.would_be_vacant(self, seed: Seed) -> Bool {
  tree = @seedling(seed, @last_id + 1, 0)
  trees = @lasting_trees() + [tree]
  young.is_vacant(tree, trees, young.kept(@homes, trees))
}

// What happened between two seasons.
pub data Years { fates: List<Fate>, fallen: List<Tree> }

// Seeds are judged in the order that they fell, against the forest as he last saw it. So seedlings
// crowd each other but cast no shade, and a later storm can't rescue one.
pub fn Forest.pass_years(edit self, seeds: [Seed], edit rng: Rng) -> Years {
  claim years_are_fair(old self, self, seeds, result.fates)

  // That implies this, which states the harm without it: no tree comes from nowhere.
  claim every tree in @trees {
    (old @trees).has(tree) or any seed in seeds { tree.origin == :sown(old @season, seed) }
  }

  var fates = List<Fate>()
  for seed in seeds {
    invariant @trees == old @trees + seedlings(fates)
    invariant are_fair(fates, old @canopy.gaps, old @trees)
    invariant every tree in seedlings(fates) { tree.last_season > @season }

    fates.push(@sow(seed, edit rng))
  }

  // No seedling is old enough to fall.
  prove seedlings(fates).filter(tree => tree.last_season > @season) == seedlings(fates)
  prove seedlings(fates).filter(tree => tree.last_season <= @season).size == 0

  fallen = @trees.filter(tree => tree.last_season <= @season)
  @trees = @lasting_trees()
  @fallen += fallen
  @season += 1
  weather(edit @canopy, @trees, fallen, edit rng)
  Years { fates, fallen }
}

// The young choose their homes once the years have passed.
pub fn Forest.settle(edit self, earlier: Size, fledged: Size) -> List<Change> {
  proved require earlier <= fledged and home_rules.are_apart(@homes, earlier)

  young.settle(edit @homes, @trees, earlier, fledged)
}

// Old gaps close, and falling trees and storms open new ones.
fn weather(edit canopy: Canopy, standing: [Tree], fallen: [Tree], edit rng: Rng) {
  canopy.regrow()
  for tree in fallen {
    for spot in [tree.spot] + tree.spot.neighbors() { canopy.open(spot) }
  }

  crowns = standing.map(tree => tree.spot)
  for spot in crowns { canopy.close(spot) }
  canopy.storm(crowns, edit rng)
}
