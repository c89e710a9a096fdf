// Which seeds grow, and which trees stand once the years have passed.
//
// Like move_rules.stet, this is only for claims, and shares no helpers with the code it judges.
import ./forest { Fate, Forest, Tree }
import ./grid { Spot }
import ./hornbill { Seed }

// The seed's spot has the light and the room that its species needs.
pub spec fn suits(gaps: Set<Spot>, trees: [Tree], seed: Seed) -> Bool {
  spot = seed.spot
  light = gaps.count(gap => -1 <= gap.x - spot.x <= 1 and -1 <= gap.y - spot.y <= 1)
  crowding = trees.sum(tree => {
    match (tree.spot.x - spot.x).abs() + (tree.spot.y - spot.y).abs() {
      0 => 3
      1 => 2
      2 => 1
      else => 0
    }
  })

  gaps.has(spot) and match seed.fruit.species {
    :fig => light >= 3 and crowding <= 2
    :laurel => light >= 5 and crowding <= 1
    :nutmeg => light >= 7 and crowding == 0
  }
}

pub spec fn seedlings(fates: [Fate]) -> [Tree] { fates.filter_map(fate => fate.tree) }

// Each seed grew just if its spot suited it, counting the seedlings of the seeds before it.
pub spec fn are_fair(fates: [Fate], gaps: Set<Spot>, trees: [Tree]) -> Bool {
  last = fates.last() else return true
  earlier = fates[..fates.size - 1]
  are_fair(earlier, gaps, trees)
    and (last.tree is not none) == suits(gaps, trees + seedlings(earlier), last.seed)
}

// Every seed is judged once. The trees that stand afterward are just the old ones with seasons
// left, and one for each seed that grew. The rest are remembered as fallen.
pub spec fn years_are_fair(was: Forest, now: Forest, seeds: [Seed], fates: [Fate]) -> Bool {
  fates.map(fate => fate.seed) == seeds
    and are_fair(fates, was.canopy.gaps, was.trees)
    and (every fate in fates {
      if fate.tree is some(tree) { tree.origin == :sown(was.season, fate.seed) }
    })
    and now.trees == was.trees.filter(tree => tree.last_season > was.season) + seedlings(fates)
    and now.fallen == was.fallen + was.trees.filter(tree => tree.last_season <= was.season)
    and now.season == was.season + 1
}
