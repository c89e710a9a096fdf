// One nesting season, a turn at a time.
import bytes { Bytes }
import ./family { Family }
import ./forest { Forest, Tree, TreeId }
import ./grid { Direction, Spot, nest }
import ./hornbill { Fruit, Hornbill, Seed, meals }
import ./monkeys { Troop }
import ./move_rules
import ./species { Species }

pub const length = 200

// He can make out fruit from this many hops away.
const sight = 4

pub type Action = hop(Direction) | pick | pass | eat | wait

// An action that's refused changes nothing, and takes no time.
pub table Refusal | message: Str {
  season_over     | "The season is over."
  at_edge         | "The forest ends here."
  no_fruit        | "There's no ripe fruit here."
  throat_full     | "His throat is full."
  throat_empty    | "His throat is empty."
  not_at_nest     | "He isn't at the nest."
  family_full     | "She won't take any more just now."
}

pub type Event =
  | picked(Fruit)
  | passed(Fruit)
  | ate(Fruit)
  | dropped(Seed)
  | learned(Tree)
  | weakened
  | hatched
  | food_ran_out
  | chick_lost

pub type Season {
  pub readonly bird: Hornbill,
  pub readonly family: Family,
  pub readonly troops: List<Troop>,
  // The fruit that's hanging, by its tree's spot.
  pub readonly crops: Map<Spot, Size>,
  // The trees whose timing he knows.
  pub readonly learned: Set<TreeId>,
}

pub Season is Bytes

pub fn Season.new(forest: Forest, take learned: Set<TreeId>, gift: Species? = none) -> Season {
  var season = Season {
    bird: Hornbill.new(gift),
    family: Family.new(),
    troops: monkeys.arrive(forest),
    crops: Map(),
    learned,
  }

  for tree in forest.trees {
    if tree.is_ripe(0) { season.crops[tree.spot] = forest.crop_of(tree) }
  }

  var events = List<Event>()
  season.look_around(forest, edit events)
  season
}

pub fn Season.turn(self) -> Size { @bird.turn }
pub fn Season.turns_left(self) -> Size { max(length - @turn(), 0) }
pub fn Season.is_over(self) -> Bool { @turn() >= length or @family.brood == 0 }
pub fn Season.fruit_at(self, spot: Spot) -> Size { @crops.get(spot) else 0 }
pub fn Season.can_see(self, spot: Spot) -> Bool { @bird.spot.hops_to(spot) <= sight }

pub fn Season.act(edit self, forest: Forest, action: Action) -> List<Event> {
  claim succeeds == move_rules.is_possible(old self, forest, action)
  claim if fails { identical(self, old self) }
  claim if succeeds { move_rules.throat_is_a_stack(old self, self, forest, action) }
  claim if succeeds { move_rules.fruit_goes_one_way(old self, self, action) }
  claim if succeeds { move_rules.crops_only_shrink(old self, self, forest, action) }
  claim if succeeds { move_rules.he_moves_as_told(old self, self, action) }
  claim if succeeds { move_rules.the_clock_keeps_time(old self, self, action) }
  claim if succeeds { move_rules.seeds_fall_on_time(self) }
  claim if succeeds { move_rules.seeds_land_under_him(old self, self, action) }
  claim if succeeds { move_rules.food_adds_up(old self, self, action) }
  claim if succeeds { move_rules.only_hunger_kills(old self, self, action) }

  // Whatever those say, no chick starves while there's food in the nest.
  claim if old @family.food > 0 { @family.brood == old @family.brood }

  if @is_over() { fail Refusal.season_over }
  var events = List<Event>()
  match action {
    :hop(direction) => {
      next = @bird.spot.toward(direction) else fail Refusal.at_edge

      // When he's weak, he has to rest for a turn before each hop.
      if @bird.is_weak() { @end_turn(forest, edit events) }
      if @is_over() { return events }
      @bird.spot = next
    }
    :pick => events.push(:picked(@pick(forest)))
    :pass => events.push(:passed(@pass()))
    :eat => events.push(:ate(@bird.swallow() else fail Refusal.throat_empty))
    :wait => {}
  }

  @end_turn(forest, edit events)
  events
}

fn Season.pick(edit self, forest: Forest) -> Fruit {
  // The fruit leaves the tree that he's in.
  claim if succeeds {
    @fruit_at(@bird.spot) == (old self).fruit_at(@bird.spot) - 1
      and @bird.throat == old @bird.throat + [result]
      and forest.trees.any(
        tree => result.tree == tree.id and (tree.species, tree.spot) == (result.species, @bird.spot)
      )
  }

  tree = forest.tree_at(@bird.spot) else fail Refusal.no_fruit
  hanging = @fruit_at(@bird.spot)
  if hanging == 0 { fail Refusal.no_fruit }
  if not @bird.has_room() { fail Refusal.throat_full }
  @crops[@bird.spot] = hanging - 1
  @bird.pick(tree.species, tree.id)
  @bird.throat[@bird.throat.size - 1]
}

fn Season.pass(edit self) -> Fruit {
  // The family gains just what left his throat.
  claim if succeeds {
    old @bird.throat == @bird.throat + [result]
      and @family.food == old @family.food + result.species.food
  }

  if @bird.spot != nest { fail Refusal.not_at_nest }
  next = @bird.throat.last() else fail Refusal.throat_empty
  if not @family.has_room_for(next.species.food) { fail Refusal.family_full }
  fruit = @bird.pass() else panic("his throat isn't empty")
  @family.feed(fruit.species.food)
  fruit
}

fn Season.end_turn(edit self, forest: Forest, edit events: List<Event>) {
  claim @bird.spot == old @bird.spot and @bird.picked == old @bird.picked
  claim @bird.throat == old @bird.throat and @bird.passed == old @bird.passed
  claim meals(@bird.dropped, @bird.gut) == meals(old @bird.dropped, old @bird.gut)
  claim if old @bird.turn + 1 >= length or @family.brood == 0 {
    @bird.gut.is_empty() and old @bird.turn < @bird.turn <= old @bird.turn + hornbill.gut_turns
  } else {
    @bird.turn == old @bird.turn + 1
  }

  claim @bird.turn == old @bird.turn + 1 or move_rules.seed_just_fell(self)
  claim @bird.dropped.starts_with(old @bird.dropped)
  claim every at in (old @bird.dropped).size..@bird.dropped.size {
    @bird.dropped[at].spot == @bird.spot
      and old @bird.turn < @bird.dropped[at].fell_on <= @bird.turn
  }

  claim every spot: Spot {
    @fruit_at(spot) <= (old self).fruit_at(spot)
      or move_rules.ripens_between(forest, spot, old @bird.turn, @bird.turn)
  }

  before = @family
  was_weak = @bird.is_weak()
  seeds_before = @bird.dropped.size
  @family.live_through(@turn())
  homes = forest.homes.map(home => home.tree.spot)
  monkeys.forage(edit @troops, forest.canopy, homes, edit @crops, @turn())
  @bird.end_turn()
  @ripen(forest)
  @look_around(forest, edit events)

  if @bird.is_weak() and not was_weak { events.push(:weakened) }
  if @turn() == family.hatching_turn { events.push(:hatched) }
  if @family.food == 0 and before.food > 0 { events.push(:food_ran_out) }
  if @family.brood < before.brood { events.push(:chick_lost) }

  // When the season ends he roosts where he is, and his last seeds fall there.
  if @is_over() {
    while not @bird.gut.is_empty() {
      invariant meals(@bird.dropped, @bird.gut) == meals(old @bird.dropped, old @bird.gut)
      invariant every meal in @bird.gut { meal.eaten_on <= old @bird.turn }
      invariant old @bird.turn < @bird.turn <= old @bird.turn + hornbill.gut_turns
      invariant @bird.turn == old @bird.turn + 1
        or not @bird.gut.is_empty()
        or move_rules.seed_just_fell(self)
      invariant every spot: Spot {
        @fruit_at(spot) <= (old self).fruit_at(spot)
          or move_rules.ripens_between(forest, spot, old @bird.turn, @bird.turn)
      }

      invariant @bird.dropped.starts_with(old @bird.dropped)
      invariant every at in (old @bird.dropped).size..@bird.dropped.size {
        @bird.dropped[at].spot == @bird.spot
          and old @bird.turn < @bird.dropped[at].fell_on <= @bird.turn
      }

      @bird.end_turn()
      @ripen(forest)
    }
  }

  for seed in @bird.dropped[seeds_before..] { events.push(:dropped(seed)) }
}

fn Season.ripen(edit self, forest: Forest) {
  claim every spot: Spot {
    @fruit_at(spot) <= (old self).fruit_at(spot)
      or move_rules.ripens_between(forest, spot, @bird.turn - 1, @bird.turn)
  }

  for tree in forest.trees {
    if tree.ripens_at(@turn()) { @crops[tree.spot] = forest.crop_of(tree) }
    if not tree.is_ripe(@turn()) { _ = @crops.swap_remove(tree.spot) }
  }
}

// He learns a tree's timing by perching in it, or by seeing it in fruit.
fn Season.look_around(edit self, forest: Forest, edit events: List<Event>) {
  for tree in forest.trees {
    is_noticed = tree.spot == @bird.spot or (@can_see(tree.spot) and @fruit_at(tree.spot) > 0)
    if is_noticed and @learned.add(tree.id) { events.push(:learned(tree)) }
  }
}
