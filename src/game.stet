// A whole game: the forest, the season under way, and the chicks raised so far.
import bytes { Bytes }
import random
import ./forest { Forest, Prospect, Years }
import ./home_rules
import ./hornbill { Seed }
import ./load_rules
import ./move_rules
import ./new_season_rules
import ./season { Action, Event, Season }
import ./young { Change }

pub type Game {
  // Everything that's left to chance follows from this.
  pub readonly number: u64,
  pub readonly forest: Forest,
  pub readonly season: Season,
  // The chicks of the seasons before this one. Those that have no home have left.
  pub readonly fledged_earlier: Size = 0,
  // Who settled, moved or left when the years last passed.
  pub readonly changes: List<Change> = [],
  // The season after which four young first had homes at once.
  pub readonly goal_season: Size? = none,
  // This is saved so that a quit among the seeds' fates can't skip the celebration.
  pub readonly has_celebrated: Bool = false,
}
  // The years can't pass while a seed is still inside him.
  claim if @season.is_over() { @season.bird.gut.is_empty() }

  // Every home is fit and 5 hops from every other, and no young has two.
  // allow(slow-guard): there are only 323 spots
  claim home_rules.are_fit(@forest.homes, @forest.trees)
  // allow(slow-guard): there are only 323 spots
  claim home_rules.are_apart(@forest.homes, @fledged_earlier)

pub Game is Bytes { is_saved = true }

pub fn Game.new(number: u64) -> Game {
  var rng = random.stream(number, 0)
  forest = Forest.new(edit rng)
  Game { number, forest, season: Season.new(forest, Set()) }
}

pub fn Game.in_next_forest(self) -> Game { Game.new(@number +% 1) }

pub fn Game.act(edit self, action: Action) -> List<Event> {
  claim succeeds == move_rules.is_possible(old @season, old @forest, action)
  claim move_rules.is_fair_move(old self, self, action)

  @season.act(@forest, action)
}

// Picks or passes one fruit after another, for as long as he can. It's refused just if the first
// is.
pub fn Game.move_load(edit self, action: Action) -> List<Event> {
  require action is :pick | :pass
  claim succeeds == move_rules.is_possible(old @season, old @forest, action)
  claim load_rules.is_fair_load(old self, self, action)

  var events = @act(action)
  loop {
    invariant load_rules.are_fair_moves(
      old self,
      self,
      action,
      load_rules.fruits_moved(old @season, @season, action),
    )
    invariant load_rules.takes_a_turn_a_fruit(old @season, @season, action)
    invariant load_rules.only_fruit_moves(old self, self)

    more = @act(action) catch _ { return events }
    events.append(more)
  }
}

pub fn Game.fledged(self) -> Int {
  @fledged_earlier + if @season.is_over() { @season.family.brood } else { 0 }
}

pub fn Game.young_gone(self) -> Int { @fledged_earlier - @forest.homes.size }

pub fn Game.is_untouched(self) -> Bool { @forest.season == 1 and @season.turn() == 0 }
pub fn Game.is_lost(self) -> Bool { @forest.trees.is_empty() }

pub fn Game.is_celebrating(self) -> Bool { @goal_season is not none and not @has_celebrated }

// A season's phase lasts until the years pass, so it includes the season's result.
pub type Phase = season | celebration | ending

pub fn Game.phase(self) -> Phase {
  if @is_lost() { :ending } else if @is_celebrating() { :celebration } else { :season }
}

pub fn Game.end_celebration(edit self) {
  require @is_celebrating()
  claim new_season_rules.only_ends_celebration(old self, self)

  @has_celebrated = true
}

// The forest that the next seed to fall will be judged against.
pub fn Game.outlook(self) -> Forest { @forest.with_seedlings(@season.bird.dropped) }

// How a seed that's already on the ground will fare.
pub fn Game.prospect_of(self, seed: Seed) -> Prospect {
  dropped = @season.bird.dropped
  at = dropped.find(seed) else panic("the seed is from this season")
  @forest.with_seedlings(dropped[..at]).prospect(seed.fruit.species, seed.spot)
}

pub fn Game.pass_years(edit self) -> Years {
  require @season.is_over()
  claim new_season_rules.is_fair_new_season(old self, self, result.fates)

  // That implies these two, which state the harms without it. Every new tree is from a seed that he
  // dropped in the season just ended, and no seed is carried over to grow a second time.
  claim every tree in @forest.trees {
    (old @forest.trees).has(tree)
      or any seed in old @season.bird.dropped { tree.origin == :sown(old @forest.season, seed) }
  }

  claim @season.bird.dropped.is_empty()

  (ended, earlier) = (@forest.season, @fledged_earlier)
  @fledged_earlier = @fledged()
  var rng = random.stream(@number, @forest.season)
  years = @forest.pass_years(@season.bird.dropped, edit rng)
  @changes = @forest.settle(earlier, @fledged_earlier)
  if @goal_season is none and @forest.homes.size >= young.goal { @goal_season = ended }
  gift = young.parting_gift(@season.family.brood, @forest.trees)
  @season = Season.new(@forest, @season.learned, gift)
  years
}
