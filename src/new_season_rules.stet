// How one season leads to the next: the forest, the young, the gift, the goal and its celebration.
//
// Like move_rules.stet, this is only for claims, and shares no helpers with the code it judges.
import ./forest { Fate, Tree }
import ./game { Game }
import ./home_rules
import ./hornbill { Fruit }
import ./move_rules { has_ended, keeps_the_young }
import ./seedling_rules { years_are_fair }
import ./species { Species }

// He begins with one gift, of the poorest kind that has no tree, just if a chick has fledged and
// some tree stands. Otherwise his throat is empty.
spec fn gift_is_fair(fledged: Int, trees: [Tree], throat: [Fruit]) -> Bool {
  has_fig = any tree in trees { tree.species == :fig }
  has_laurel = any tree in trees { tree.species == :laurel }
  has_nutmeg = any tree in trees { tree.species == :nutmeg }
  if fledged == 0 or trees.size == 0 or (has_fig and has_laurel and has_nutmeg) {
    return throat.size == 0
  }

  species: Species = if not has_fig { :fig } else if not has_laurel { :laurel } else { :nutmeg }
  throat == [Fruit { number: 1, species, tree: none }]
}

spec fn the_young_settle(earlier: Game, later: Game) -> Bool {
  (was, now, trees) = (earlier.forest.homes, later.forest.homes, later.forest.trees)
  (before, fledged) = (earlier.fledged_earlier, later.fledged_earlier)
  fledged == before + earlier.season.family.brood
    and home_rules.settling_is_fair(was, now, later.changes, trees, before, fledged)
    and home_rules.all_are_accounted_for(was, now, later.changes, before, fledged)
}

// The goal is reached the first time that there are four homes, and its season never changes.
spec fn the_goal_is_kept(earlier: Game, later: Game) -> Bool {
  later.has_celebrated == earlier.has_celebrated
    and if earlier.goal_season is none and later.forest.homes.size >= 4 {
      later.goal_season == earlier.forest.season
    } else {
      later.goal_season == earlier.goal_season
    }
}

// The years pass only once every meal's seed is on the ground, and the next season starts afresh.
pub spec fn is_fair_new_season(earlier: Game, later: Game, fates: [Fate]) -> Bool {
  (was, now) = (earlier.season.bird, later.season.bird)
  has_ended(earlier.season)
    and was.gut.size == 0
    and years_are_fair(earlier.forest, later.forest, was.dropped, fates)
    and later.number == earlier.number
    and now.turn == 0
    and now.picked == now.throat.size
    and the_young_settle(earlier, later)
    and the_goal_is_kept(earlier, later)
    and gift_is_fair(earlier.season.family.brood, later.forest.trees, now.throat)
}

pub spec fn only_ends_celebration(earlier: Game, later: Game) -> Bool {
  earlier.goal_season is not none
    and not earlier.has_celebrated
    and later.has_celebrated
    and later.number == earlier.number
    and identical(later.forest, earlier.forest)
    and identical(later.season, earlier.season)
    and keeps_the_young(earlier, later)
}
