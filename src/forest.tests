test "a tree ripens on a steady cycle" {
  tree = Tree { species: :fig, spot: nest, ripens_on: 40 }
  expect tree.ripens_at(40) and tree.ripens_at(90) and not tree.ripens_at(41)
  expect not tree.is_ripe(39) and tree.is_ripe(64) and not tree.is_ripe(65)
  expect tree.turns_to_ripen(39) == 1 and tree.turns_to_ripen(40) == 50

  // The crop from before the season began is still hanging.
  expect tree.is_ripe(0)
}

test "a new forest has scattered trees under leaves, and a ripe fig near the nest" (seed: u32) {
  var rng = random.new(seed)
  forest = Forest.new(edit rng)
  expect forest.trees.size == 9
  expect forest.trees[0].ripens_at(0) and forest.trees[0].spot.hops_to(nest) == 4
  for id, tree in forest.trees {
    expect forest.tree_at(tree.spot) == id and not forest.canopy.is_gap(tree.spot)
    expect forest.trees.count(other => other.spot.hops_to(tree.spot) < 4) == 1
  }
}
