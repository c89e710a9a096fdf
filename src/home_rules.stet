// Where the young may live, and how they choose. `trees` are those that stand after the years pass.
//
// Like move_rules.stet, this is only for claims, and shares no helpers with the code it judges.
import ./forest { Tree }
import ./species { Species }
import ./young { Change, Home }

spec fn are_near(one: Tree, other: Tree) -> Bool {
  (one.spot.x - other.spot.x).abs() + (one.spot.y - other.spot.y).abs() <= 4
}

spec fn has_near(tree: Tree, kind: Species, trees: [Tree]) -> Bool {
  any other in trees { other.species == kind and are_near(tree, other) }
}

// A standing tree is near itself, so it needs just the other two kinds.
pub spec fn is_fit(tree: Tree, trees: [Tree]) -> Bool {
  trees.has(tree)
    and tree.origin is :sown(_, _)
    and has_near(tree, :fig, trees)
    and has_near(tree, :laurel, trees)
    and has_near(tree, :nutmeg, trees)
}

pub spec fn is_vacant(tree: Tree, trees: [Tree], homes: [Home]) -> Bool {
  is_fit(tree, trees) and every home in homes { not are_near(home.tree, tree) }
}

pub spec fn are_fit(homes: [Home], trees: [Tree]) -> Bool {
  every home in homes { is_fit(home.tree, trees) }
}

// Each home belongs to a chick that has fledged. No two are close, or have one owner.
pub spec fn are_apart(homes: [Home], fledged: Int) -> Bool {
  (every home in homes { 1 <= home.young <= fledged }) and every later in 0..homes.size {
    every earlier in 0..later {
      homes[earlier].young != homes[later].young
        and not are_near(homes[earlier].tree, homes[later].tree)
    }
  }
}

pub spec fn is_best(choice: Tree?, trees: [Tree], homes: [Home]) -> Bool {
  tree = choice else return every other in trees { not is_vacant(other, trees, homes) }
  is_vacant(tree, trees, homes) and every other in trees {
    if is_vacant(other, trees, homes) {
      tree.last_season > other.last_season
        or (tree.last_season == other.last_season and tree.id <= other.id)
    }
  }
}

pub spec fn chooser(change: Change) -> Int {
  match change {
    :settled(home) | :moved(home) => home.young
    :left(number) => number
  }
}

spec fn new_home(change: Change) -> Home? {
  match change {
    :settled(home) | :moved(home) => home
    :left(_) => none
  }
}

pub spec fn new_homes(changes: [Change]) -> [Home] {
  changes.filter_map(change => new_home(change))
}

pub spec fn kept(homes: [Home], trees: [Tree]) -> [Home] {
  homes.filter(home => is_fit(home.tree, trees))
}

// The young up to number `last` that are new or have lost their homes, in order.
pub spec fn choosers(homes: [Home], trees: [Tree], earlier: Int, last: Int) -> [Int] {
  if last <= 0 { return [] }
  must_choose = last > earlier
    or any home in homes { home.young == last and not is_fit(home.tree, trees) }
  choosers(homes, trees, earlier, last - 1) + if must_choose { [last] } else { [] }
}

// Each took the best tree that was left to it, and left only if there was none.
pub spec fn chose_well(changes: [Change], trees: [Tree], staying: [Home], earlier: Int) -> Bool {
  last = changes.last() else return true
  before = changes[..changes.size - 1]
  chose_well(before, trees, staying, earlier)
    and is_best(new_home(last)?.tree, trees, staying + new_homes(before))
    and (last is :left(_) or (last is :settled(_)) == (chooser(last) > earlier))
}

// The young numbered above `earlier`, and up to `fledged`, are new.
pub spec fn settling_is_fair(
  was: [Home],
  now: [Home],
  changes: [Change],
  trees: [Tree],
  earlier: Int,
  fledged: Int,
) -> Bool {
  now == kept(was, trees) + new_homes(changes)
    and changes.map(change => chooser(change)) == choosers(was, trees, earlier, fledged)
    and chose_well(changes, trees, kept(was, trees), earlier)
}

pub spec fn has_home(homes: [Home], number: Int) -> Bool {
  any home in homes { home.young == number }
}

// Nobody goes missing, and nobody who has left comes back.
pub spec fn all_are_accounted_for(
  was: [Home],
  now: [Home],
  changes: [Change],
  earlier: Int,
  fledged: Int,
) -> Bool {
  every number: Size {
    if has_home(was, number) or earlier < number <= fledged {
      has_home(now, number) != changes.has(:left(number))
    } else {
      not has_home(now, number) and not changes.has(:left(number))
    }
  }
}
