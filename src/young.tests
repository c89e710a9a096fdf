import random
import ./family { Brood }
import ./forest { staged_forest }
import ./game { Game, staged_game }
import ./grid
import ./hornbill { Fruit }
import ./player
import ./staging { fledge, forest_of_one_fig, grove, old_tree, place, seed_at, sown_tree }

test "a home is a sown tree with both other kinds within 4 hops" {
  (fig, nutmeg) = (sown_tree(10, :fig, place(0, 5)), old_tree(3, :nutmeg, place(0, 9)))
  var near = staged_game(staged_forest([old_tree(2, :laurel, place(4, 5)), nutmeg, fig]))
  fledge(edit near, 2)
  expect near.forest.homes == [Home { young: 1, tree: fig }] and near.young_gone() == 1
  expect near.changes == [:settled(Home { young: 1, tree: fig }), :left(2)]

  var far = staged_game(staged_forest([old_tree(2, :laurel, place(5, 5)), nutmeg, fig]))
  fledge(edit far, 2)
  expect far.forest.homes.is_empty() and far.changes == [:left(1), :left(2)]
}

test "old growth is never a home" {
  trees = Species.all.map(kind => old_tree(2 + Int(kind), kind, place(3, Int(kind))))
  expect not trees.any(tree => is_fit(tree, trees))
}

test "the young choose the most seasons left, then the lowest number, 5 hops apart" {
  (west, east) = (sown_tree(12, :fig, place(4, -2), 14), sown_tree(13, :fig, place(5, 2), 14))
  elders = [sown_tree(10, :nutmeg, place(4, 2), 12), sown_tree(11, :laurel, place(4, 0), 12)]
  trees = elders[..] + each([west, east], [east, west])
  expect trees.all(tree => is_fit(tree, trees))

  var game = staged_game(staged_forest(trees), 3)
  fledge(edit game, 3)
  expect game.changes
    == [:settled(Home { young: 4, tree: west }), :settled(Home { young: 5, tree: east }), :left(6)]
}

test "a young that loses its home chooses before the new fledglings" {
  (failing, far) = (grove(10, 5, -5, nutmeg_until: 9), grove(20, -5, 5))
  var game = staged_game(staged_forest(failing + far, [Home { young: 4, tree: failing[0] }]), 6)
  fledge(edit game, 1)
  expect game.changes == [:moved(Home { young: 4, tree: far[0] }), :left(7)]
  expect game.forest.homes == [Home { young: 4, tree: far[0] }] and game.young_gone() == 6
}

test "a tree that grows in the same years saves a home" {
  (failing, far) = (grove(10, 5, -5, nutmeg_until: 9), grove(20, -5, 5))
  home = Home { young: 4, tree: failing[0] }
  seedbed = place(1, -5)
  gaps = grid.all_spots().filter(spot => spot.hops_to(seedbed) <= 2)
  var woods = staged_forest(failing + far, [home], gaps), rng = random.new(1)
  _ = woods.pass_years([seed_at(:nutmeg, seedbed.x, seedbed.y)], edit rng)
  expect woods.settle(6, 7) == [:settled(Home { young: 7, tree: far[0] })]
  expect woods.homes[0] == home
}

test "a young whose own tree falls leaves for good, even if a home comes free later" {
  trees = grove(10, 5, -5)
  last = sown_tree(9, :fig, place(4, -5), 9)
  var game = staged_game(staged_forest(trees[1..] + [last], [Home { young: 1, tree: last }]), 1)
  fledge(edit game, 0)
  expect game.changes == [:left(1)] and game.forest.homes.is_empty()

  var homes = List<Home>()
  expect settle(edit homes, trees, 1, 1).is_empty() and homes.is_empty()
}

test "those that lose their homes choose by number, and can't crowd a home that's kept" {
  (first, second) = (grove(10, 7, -7, nutmeg_until: 9), grove(20, 7, 7, nutmeg_until: 9))
  (lasting, free) = (grove(30, -6, -6), grove(40, -6, 6))
  too_close = sown_tree(5, :fig, place(-3, -5), 30)
  homes: List<Home> = [
    Home { young: 3, tree: lasting[0] },
    Home { young: 2, tree: second[0] },
    Home { young: 1, tree: first[0] },
  ]

  trees = first + second + lasting + free + [too_close, old_tree(6, :nutmeg, place(-2, -5))]
  expect is_fit(too_close, trees)
  var game = staged_game(staged_forest(trees, homes), 3)
  fledge(edit game, 0)
  expect game.changes == [:moved(Home { young: 1, tree: free[0] }), :left(2)]
}

test "once its young has gone, a tree bears in full and monkeys eat there again" {
  // The only troop begins asleep in the fig, which is the farthest tree.
  fig = sown_tree(10, :fig, place(0, 8))
  others = [
    old_tree(2, :laurel, place(0, 5)),
    old_tree(3, :nutmeg, place(0, 4), 9),
    old_tree(4, :laurel, place(0, -4)),
    old_tree(5, :laurel, place(4, 0)),
  ]

  var game = staged_game(staged_forest(others[..] + [fig], [Home { young: 1, tree: fig }]), 1)
  for (ripe, left) in [(7, 7), (9, 3)] {
    expect game.season.fruit_at(fig.spot) == ripe and game.season.troops[0].spot == fig.spot
    for _ in 0..20 { _ = game.act(:wait) }
    expect game.season.fruit_at(fig.spot) == left
    fledge(edit game, 0)
  }
}

// Returns what's in his throat after this many chicks fledge, if only these kinds then stand.
fn gifts(brood: Brood, kinds: [Species]) -> List<Species> {
  falling = Species.all.map(kind => old_tree(2 + Int(kind), kind, place(5, Int(kind)), 9))
  lasting = kinds.map(kind => old_tree(5 + Int(kind), kind, place(3, Int(kind))))
  var game = staged_game(staged_forest(falling + lasting), 6)
  fledge(edit game, brood)
  game.season.bird.throat.map(fruit => fruit.species)
}

test "fledglings leave one fruit, of the poorest kind that has no tree" {
  brood: Brood = each(1, 2, 3)
  expect gifts(brood, [:fig]) == [:laurel] and gifts(brood, [:fig, :nutmeg]) == [:laurel]
  expect gifts(brood, [:laurel]) == [:fig] and gifts(brood, [:nutmeg]) == [:fig]
  expect gifts(brood, [:laurel, :nutmeg]) == [:fig] and gifts(brood, [:fig, :laurel]) == [:nutmeg]
  expect gifts(brood, Species.all).is_empty() and gifts(brood, []).is_empty()
  expect gifts(0, [:fig]).is_empty()
}

test "a gift is fruit 1, comes out after his picks, and is lost if he keeps it" {
  var game = staged_game(forest_of_one_fig())
  fledge(edit game, 1)
  var keeper = copy game
  _ = game.act(:hop(:east))
  _ = game.act(:pick)
  _ = game.act(:hop(:west))
  expect game.act(:pass) == [:passed(Fruit { number: 2, species: :fig, tree: 2 })]
  expect game.act(:pass) == [:passed(Fruit { number: 1, species: :laurel, tree: none })]
  expect game.season.family.food == 80 + 9 + 14 - 5 and game.season.bird.throat.is_empty()

  fledge(edit keeper, 0)
  expect keeper.season.bird.throat.is_empty() and keeper.forest.trees.size == 1
}

test "through a long game, every chick has one home or has left for good" {
  set_time_limit(120s)
  habit: player.Habit = each(:gardener, :homemaker)
  var game = Game.new(each(0, 2, 5, 10)), gone = Set<Size>(), settled = 0
  for _ in 0..25 {
    player.play_season(edit game, habit)
    _ = game.pass_years()
    for change in game.changes {
      if change is :left(young) { expect gone.add(young) } else { settled += 1 }
    }

    homes = game.forest.homes
    expect game.young_gone() == gone.size
    expect (homes.map(home => home.young) + gone.keys()).sorted()
      == List.filled_by(game.fledged(), at => at + 1)
    for home in homes {
      near = game.forest.trees.filter(tree => tree.spot.hops_to(home.tree.spot) <= 4)
      expect near.has(home.tree) and home.tree.id > 9
      expect Set.of(near.map(tree => tree.species)).size == 3
      expect homes.count(other => near.has(other.tree)) == 1
    }
  }

  expect settled > 0
}

test "a player who sows on the stars can reach the goal" {
  set_time_limit(120s)
  var winners = 0
  for number in 0..10 {
    var game = Game.new(u64(number)), first: Size? = none
    for season in 1..=15 {
      player.play_season(edit game, :homemaker)
      _ = game.pass_years()
      if first is none and game.forest.homes.size >= 4 { first = season }
      expect game.goal_season == first
    }

    if first is not none { winners += 1 }
  }

  expect winners >= 2
}
