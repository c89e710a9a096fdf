import ./staging { old_tree, place, seed_at }

// A forest in season 9. Tree 1 has fallen, and new trees are numbered from 101.
pub fn staged_forest(
  take trees: List<Tree>,
  take homes: List<Home> = [],
  gaps: [Spot] = [],
) -> Forest {
  fallen: List<Tree> = [old_tree(1, :fig, place(1, 0), 1)]
  Forest { canopy: Canopy.with_gaps(gaps), trees, fallen, season: 9, last_id: 100, homes }
}

pub fn plant(edit forest: Forest, trees: [Tree]) { forest.trees.extend(trees) }

test "a tree ripens on a steady cycle" {
  tree = Tree { id: 1, species: :fig, spot: nest, ripens_on: 40, last_season: 1 }
  expect tree.ripens_at(40) and tree.ripens_at(90) and not tree.ripens_at(41)
  expect not tree.is_ripe(39) and tree.is_ripe(64) and not tree.is_ripe(65)
  expect tree.turns_to_ripen(39) == 1 and tree.turns_to_ripen(40) == 50

  // The crop from before the season began is still hanging.
  expect tree.is_ripe(0)
}

test "a new forest has scattered trees under leaves, and a ripe fig near the nest" (seed: u32) {
  var rng = random.new(seed)
  forest = Forest.new(edit rng)
  expect forest.trees.size == 9
  expect forest.trees[0].ripens_at(0) and forest.trees[0].spot.hops_to(nest) == 4
  for tree in forest.trees {
    expect forest.tree_at(tree.spot) == tree and not forest.canopy.is_gap(tree.spot)
    expect forest.trees.count(other => other.spot.hops_to(tree.spot) < 4) == 1
  }
}

// A forest with one gap, five spots square, from (0, 0) to (4, 4).
fn clearing() -> Forest {
  Forest.without_trees(Canopy.with_gaps(grid.all_spots().filter(spot => spot.x < 5 and spot.y < 5)))
}

// Returns which of the seeds grow in the clearing.
fn survivors(seeds: [Seed]) -> List<Bool> {
  var forest = clearing(), rng = random.new(1)
  seeds.map(seed => forest.sow(seed, edit rng).tree is not none)
}

test "each species needs its own light" {
  // These have a light of 0, 4, 6 and 9.
  for (x, y, expected) in [(5, 2, 0), (4, 4, 1), (4, 2, 2), (2, 2, 3)] {
    for at, species in Species.all {
      expect survivors([seed_at(species, x, y)]) == [at < expected]
    }
  }
}

test "each species needs its own room, and the seed that fell first wins" {
  // These are 0, 1, 2 and 3 hops from the first seedling.
  for hops, (x, y) in [(1, 1), (2, 1), (2, 2), (3, 2)] {
    for at, species in Species.all {
      expect survivors([seed_at(:fig, 1, 1), seed_at(species, x, y)]) == [true, at < hops]
    }
  }
}

test "crowding adds up, but a seedling that failed crowds nobody" {
  expect survivors([seed_at(:fig, 1, 2), seed_at(:fig, 3, 2), seed_at(:fig, 2, 2)])
    == [true, true, false]
  expect survivors([seed_at(:nutmeg, 4, 2), seed_at(:laurel, 4, 2)]) == [false, true]
}

test "a seed becomes a tree that remembers it, bears for five seasons and leaves a gap" {
  var forest = clearing(), rng = random.new(1)
  seed = seed_at(:nutmeg, 2, 2)
  years = forest.pass_years([seed_at(:fig, 9, 9), seed], edit rng)
  expect years.fates.map(fate => (fate.light, fate.tree?.id)) == [(0, none), (9, 1)]
  expect forest.trees.map(tree => tree.origin) == [:sown(1, seed)]

  for season in 2..=6 {
    expect forest.season == season and forest.trees.size == 1
    expect not forest.canopy.is_gap(seed.spot)
    _ = forest.pass_years([], edit rng)
  }

  expect forest.trees.is_empty() and forest.fallen.size == 1 and forest.canopy.is_gap(seed.spot)
}

test "the years close a gap from its edges" {
  // What's left is wide enough that no storm follows.
  gap = grid.all_spots().filter(spot => spot.y <= 6)
  var forest = Forest.without_trees(Canopy.with_gaps(gap)), rng = random.new(1)
  _ = forest.pass_years([], edit rng)
  expect forest.canopy.gaps == Set.of(gap.filter(spot => 1 <= spot.x <= 17 and 1 <= spot.y <= 5))
}

test "a sown tree may ripen on any turn of its cycle" {
  var rng = random.new(1), turns = Set<Int>()
  for _ in 0..1000 {
    var forest = clearing()
    tree = forest.sow(seed_at(:fig, 2, 2), edit rng).tree else panic("the clearing suits a fig")
    turns.add(tree.ripens_on)
  }

  expect turns == Set.of(List.filled_by(50, turn => turn))
}
