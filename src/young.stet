// The fledglings, and the trees that they settle in.
import ./forest { Tree }
import ./species { Species }

// The goal is this many homes at once.
pub const goal = 4

// A young needs the other two kinds of tree within this many hops of its home.
pub const reach = 4

// Homes are at least this many hops apart.
pub const spacing = 5

// A young eats this many fruits of each of its tree's crops.
pub const share = 2

// A forest's fledglings are numbered from 1.
pub data Home { young: Size, tree: Tree }

// What became of a young that had to choose a tree.
pub type Change = settled(Home) | moved(Home) | left(Size)

// `trees` are the ones that stand, so a tree that has fallen is never fit.
pub fn is_fit(tree: Tree, trees: [Tree]) -> Bool {
  trees.has(tree) and tree.origin is not :old_growth and Species.all.all(kind => {
    kind == tree.species
      or trees.any(other => other.species == kind and other.spot.hops_to(tree.spot) <= reach)
  })
}

pub fn kept(homes: [Home], trees: [Tree]) -> List<Home> {
  homes.filter(home => is_fit(home.tree, trees))
}

pub fn is_vacant(tree: Tree, trees: [Tree], homes: [Home]) -> Bool {
  is_fit(tree, trees) and homes.all(home => home.tree.spot.hops_to(tree.spot) >= spacing)
}

fn best_vacancy(trees: [Tree], homes: [Home]) -> Tree? {
  trees.filter(tree => is_vacant(tree, trees, homes)).min_by(tree => (-tree.last_season, tree.id))
}

// What the fledglings leave him: the kind that's worth least, of those that have no tree.
pub fn parting_gift(fledglings: Size, trees: [Tree]) -> Species? {
  if fledglings == 0 or trees.is_empty() { return none }
  Species.all.filter(kind => not trees.any(tree => tree.species == kind)).min_by(kind => kind.food)
}

// The young numbered above `earlier`, and up to `fledged`, are new. They and those that have lost
// their homes choose in order of number.
pub fn settle(edit homes: List<Home>, trees: [Tree], earlier: Size, fledged: Size) -> List<Change> {
  displaced = homes.filter(home => not is_fit(home.tree, trees))
  homes = kept(homes, trees)
  var changes = List<Change>()
  for young in 1..fledged + 1 {
    is_new = young > earlier
    if not is_new and not displaced.any(home => home.young == young) { continue }
    if best_vacancy(trees, homes) is some(tree) {
      home = Home { young, tree }
      homes.push(home)
      changes.push(if is_new { :settled(home) } else { :moved(home) })
    } else {
      changes.push(:left(young))
    }
  }

  changes
}
