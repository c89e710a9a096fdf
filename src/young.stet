// The fledglings, and the trees that they settle in.
import ./forest { Tree }
import ./home_rules
import ./species { Species }

// The goal is this many homes at once.
pub const goal = 4

// A young needs the other two kinds of tree within this many hops of its home.
pub const reach = 4

// Homes are at least this many hops apart.
pub const spacing = 5

// A young eats this many fruits of each of its tree's crops.
pub const share = 2

// A forest's fledglings are numbered from 1.
pub data Home { young: Size, tree: Tree }

// What became of a young that had to choose a tree.
pub type Change = settled(Home) | moved(Home) | left(Size)

// `trees` are the ones that stand, so a tree that has fallen is never fit.
pub fn is_fit(tree: Tree, trees: [Tree]) -> Bool {
  claim result == home_rules.is_fit(tree, trees)

  trees.has(tree) and tree.origin is not :old_growth and Species.all.all(kind => {
    kind == tree.species
      or trees.any(other => other.species == kind and other.spot.hops_to(tree.spot) <= reach)
  })
}

pub fn kept(homes: [Home], trees: [Tree]) -> List<Home> {
  claim result == home_rules.kept(homes, trees)

  homes.filter(home => is_fit(home.tree, trees))
}

pub fn is_vacant(tree: Tree, trees: [Tree], homes: [Home]) -> Bool {
  claim result == home_rules.is_vacant(tree, trees, homes)

  is_fit(tree, trees) and homes.all(home => home.tree.spot.hops_to(tree.spot) >= spacing)
}

fn best_vacancy(trees: [Tree], homes: [Home]) -> Tree? {
  claim home_rules.is_best(result, trees, homes)

  trees.filter(tree => is_vacant(tree, trees, homes)).min_by(tree => (-tree.last_season, tree.id))
}

// What the fledglings leave him: the kind that's worth least, of those that have no tree.
pub fn parting_gift(fledglings: Size, trees: [Tree]) -> Species? {
  if fledglings == 0 or trees.is_empty() { return none }
  Species.all.filter(kind => not trees.any(tree => tree.species == kind)).min_by(kind => kind.food)
}

// The young numbered above `earlier`, and up to `fledged`, are new. They and those that have lost
// their homes choose in order of number.
pub fn settle(edit homes: List<Home>, trees: [Tree], earlier: Size, fledged: Size) -> List<Change> {
  proved require earlier <= fledged and home_rules.are_apart(homes, earlier)
  claim home_rules.settling_is_fair(old homes, homes, result, trees, earlier, fledged)
  claim home_rules.are_apart(homes, fledged) and home_rules.are_fit(homes, trees)
  claim home_rules.all_are_accounted_for(old homes, homes, result, earlier, fledged)

  displaced = homes.filter(home => not is_fit(home.tree, trees))
  homes = kept(homes, trees)
  spec staying = homes
  var changes = List<Change>()
  for young in 1..fledged + 1 {
    // The rule holds for the young that have had their turn.
    invariant home_rules.settling_is_fair(old homes, homes, changes, trees, earlier, young - 1)
    invariant home_rules.are_apart(homes, fledged) and home_rules.are_fit(homes, trees)
    invariant every number: Size {
      is_done = number < young and (earlier < number or home_rules.has_home(displaced, number))
      if is_done {
        home_rules.has_home(homes, number) != changes.has(:left(number))
      } else {
        home_rules.has_home(homes, number) == home_rules.has_home(staying, number)
          and not changes.has(:left(number))
      }
    }

    is_new = young > earlier
    if not is_new and not displaced.any(home => home.young == young) { continue }

    // One that has to choose isn't among those that stay, so it can't end up with two homes.
    prove not home_rules.has_home(staying, young)
    if best_vacancy(trees, homes) is some(tree) {
      home = Home { young, tree }
      homes.push(home)
      changes.push(if is_new { :settled(home) } else { :moved(home) })
    } else {
      changes.push(:left(young))
    }
  }

  changes
}
