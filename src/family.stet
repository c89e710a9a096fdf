// The mother and her brood, sealed in the trunk.
import bytes { Bytes }

pub const clutch = 3
pub const hatching_turn = 40
pub const max_food = 200

// A chick dies after this many turns with nothing to eat.
pub const turns_to_starve = 10

pub type Food = Int where 0 <= it <= max_food
pub type Brood = Int where 0 <= it <= clutch

pub type Family {
  pub readonly food: Food = 80,
  pub readonly brood: Brood = clutch,
  pub readonly hungry_turns: Size = 0,
}
  // The count of hungry turns runs only while the nest is empty.
  claim @hungry_turns < turns_to_starve and (@food == 0 or @hungry_turns == 0)

pub Family is Bytes

pub fn Family.new() -> Family { Family {} }

pub fn Family.has_room_for(self, food: Size) -> Bool { @food + food <= max_food }

pub fn Family.feed(edit self, food: Size) {
  require @has_room_for(food)
  claim @food == old @food + food

  @food += food
  @hungry_turns = 0
}

// The mother eats one a turn, and each chick as much again once it has hatched.
pub fn Family.appetite(self, turn: Size) -> Size {
  if turn < hatching_turn { 1 } else { 1 + @brood }
}

pub fn Family.live_through(edit self, turn: Size) {
  // Nobody starves while there's food in the nest.
  claim if old @food > 0 { @brood == old @brood }

  if @food > 0 {
    @food = max(@food - @appetite(turn), 0)
  } else if @brood > 0 {
    @hungry_turns += 1
    if @hungry_turns >= turns_to_starve { (@brood, @hungry_turns) = (@brood - 1, 0) }
  }
}
