// What a whole load of picks or passes may do.
//
// Like move_rules.stet, this is only for claims, and shares no helpers with the code it judges.
import ./game { Game }
import ./hornbill { meals }
import ./move_rules { is_fair_move, is_possible, seed_just_fell }
import ./season { Action, Season }

// `count` moves in a row, each of which could be made and keeps the rules for a move.
pub spec fn are_fair_moves(earlier: Game, later: Game, action: Action, count: Int) -> Bool {
  if count <= 0 { return identical(later, earlier) }
  any before_last: Game {
    are_fair_moves(earlier, before_last, action, count - 1)
      and is_possible(before_last.season, before_last.forest, action)
      and is_fair_move(before_last, later, action)
  }
}

pub spec fn fruits_moved(was: Season, now: Season, action: Action) -> Int {
  gained = now.bird.throat.size - was.bird.throat.size
  if action is :pick { gained } else { -gained }
}

// The clock shows a later turn only if the season has ended, and he has roosted until his last seed
// fell.
pub spec fn takes_a_turn_a_fruit(was: Season, now: Season, action: Action) -> Bool {
  played = was.bird.turn + fruits_moved(was, now, action)
  now.bird.turn == played
    or (now.bird.turn > played and (played >= 200 or now.family.brood == 0) and seed_just_fell(now))
}

// He hasn't hopped or eaten, and the years haven't passed.
pub spec fn only_fruit_moves(earlier: Game, later: Game) -> Bool {
  (was, now) = (earlier.season.bird, later.season.bird)
  now.spot == was.spot
    and meals(now.dropped, now.gut) == meals(was.dropped, was.gut)
    and identical(later.forest, earlier.forest)
}

// A load is one pick or one pass for each of its fruits, and ends just when no more can be made.
pub spec fn is_fair_load(earlier: Game, later: Game, action: Action) -> Bool {
  (was, now) = (earlier.season, later.season)
  action is :pick | :pass
    and are_fair_moves(earlier, later, action, fruits_moved(was, now, action))
    and not is_possible(now, later.forest, action)
    and takes_a_turn_a_fruit(was, now, action)
    and only_fruit_moves(earlier, later)
}
