// The father: where he is, and what has become of every fruit that he has picked this season.
import bytes { Bytes }
import ./grid { Spot, nest }
import ./species { Species }

pub const throat_size = 8
pub const gut_turns = 12
pub const max_energy = 60

pub type Energy = Int where 0 <= it <= max_energy

// A season's fruits are numbered from 1 as they're picked. `tree` is the one that bore it, and is
// none for a gift, which counts as the first pick.
pub data Fruit { number: Size, species: Species, tree: Size? }
pub data Meal { fruit: Fruit, eaten_on: Size }
pub data Seed { fruit: Fruit, eaten_on: Size, fell_on: Size, spot: Spot }

pub type Hornbill {
  pub readonly turn: Size = 0,
  pub spot: Spot = nest,
  pub readonly energy: Energy = max_energy,
  pub readonly picked: Size = 0,
  // The last of these is the next to come out.
  pub readonly throat: List<Fruit> = [],
  pub readonly passed: List<Fruit> = [],
  pub readonly gut: List<Meal> = [],
  pub readonly dropped: List<Seed> = [],
}
  claim @throat.size <= throat_size

  // The throat is always in the order of picking.
  // allow(slow-guard): it holds only eight
  claim every later in 0..@throat.size {
    every earlier in 0..later { @throat[earlier].number < @throat[later].number }
  }

  // Each fruit that was picked is in exactly one place, and there are no others.
  claim every number in 1..=@picked {
    @throat.count(fruit => fruit.number == number)
        + @passed.count(fruit => fruit.number == number)
        + @gut.count(meal => meal.fruit.number == number)
        + @dropped.count(seed => seed.fruit.number == number)
      == 1
  }
  claim every fruit in @throat { 1 <= fruit.number <= @picked }
  claim every fruit in @passed { 1 <= fruit.number <= @picked }
  claim every meal in @gut { 1 <= meal.fruit.number <= @picked }
  claim every seed in @dropped { 1 <= seed.fruit.number <= @picked }

  // No seed falls early or late, and none is left inside him past its turn.
  claim every seed in @dropped { seed.fell_on == seed.eaten_on + gut_turns }
  claim every meal in @gut { meal.eaten_on <= @turn < meal.eaten_on + gut_turns }

  // His gut is in the order of eating.
  // allow(slow-guard): he eats at most once a turn, so it holds only twelve
  claim every later in 0..@gut.size {
    every earlier in 0..later { @gut[earlier].eaten_on <= @gut[later].eaten_on }
  }

  // Only eating adds a meal, and nothing removes one or changes when it was eaten.
  claim every method except [swallow] { meals(@dropped, @gut) == meals(old @dropped, old @gut) }

pub Hornbill is Bytes

// All that he has eaten this season, in order, whether or not its seed has fallen yet.
pub spec fn meals(dropped: [Seed], gut: [Meal]) -> [Meal] {
  dropped.map(seed => Meal { fruit: seed.fruit, eaten_on: seed.eaten_on }) + gut
}

pub fn Hornbill.new(gift: Species? = none) -> Hornbill {
  species = gift else return Hornbill {}
  Hornbill { picked: 1, throat: [Fruit { number: 1, species, tree: none }] }
}

pub fn Hornbill.has_room(self) -> Bool { @throat.size < throat_size }
pub fn Hornbill.is_weak(self) -> Bool { @energy == 0 }

pub fn Hornbill.pick(edit self, species: Species, tree: Size) {
  require @has_room()
  claim @throat == old @throat + [Fruit { number: @picked, species, tree }]
  claim @picked == old @picked + 1

  @picked += 1
  @throat.push(Fruit { number: @picked, species, tree })
}

// Brings up a fruit for the family. Returns none if his throat is empty.
pub fn Hornbill.pass(edit self) -> Fruit? {
  claim (result is none) == (old @throat).is_empty()
  claim if result is some(fruit) {
    old @throat == @throat + [fruit] and @passed == old @passed + [fruit]
  }

  // Everything that stays behind was picked earlier.
  claim if result is some(fruit) {
    every other in @throat { other.number < fruit.number }
  }

  fruit = try @throat.pop()
  @passed.push(fruit)
  fruit
}

// Brings up a fruit and eats it. Returns none if his throat is empty.
pub fn Hornbill.swallow(edit self) -> Fruit? {
  claim (result is none) == (old @throat).is_empty()
  claim if result is some(fruit) {
    old @throat == @throat + [fruit] and @gut == old @gut + [Meal { fruit, eaten_on: @turn }]
  }

  claim if result is some(fruit) {
    every other in @throat { other.number < fruit.number }
  }

  fruit = try @throat.pop()
  @gut.push(Meal { fruit, eaten_on: @turn })
  @energy = min(@energy + fruit.species.food * 2, max_energy)
  fruit
}

pub fn Meal.due_on(self) -> Int { @eaten_on + gut_turns }

pub fn Meal.seed_at(self, spot: Spot) -> Seed {
  Seed { fruit: @fruit, eaten_on: @eaten_on, fell_on: @due_on(), spot }
}

// Ends the turn, and drops any seed that's due.
pub fn Hornbill.end_turn(edit self) {
  claim @turn == old @turn + 1 and @spot == old @spot
  claim @throat == old @throat and @passed == old @passed and @picked == old @picked

  // Seeds on the ground stay as they are, and new ones land where he is now.
  claim @dropped.starts_with(old @dropped)
  claim every at in (old @dropped).size..@dropped.size {
    @dropped[at].spot == @spot
      and @dropped[at].fell_on == @turn
      and (old @gut).has(Meal { fruit: @dropped[at].fruit, eaten_on: @dropped[at].eaten_on })
  }

  @turn += 1
  @energy = max(@energy - 1, 0)
  proof due_meals_come_first(@gut, @turn)
  falling = @gut.filter(meal => meal.due_on() == @turn)
  @gut = @gut.filter(meal => meal.due_on() != @turn)
  @dropped += falling.map(meal => meal.seed_at(@spot))

  prove meals(@dropped, []) == meals(old @dropped, []) + falling
}

proof fn due_meals_come_first(gut: [Meal], turn: Int) {
  require every later in 0..gut.size {
    every earlier in 0..later { gut[earlier].eaten_on <= gut[later].eaten_on }
  }

  require every meal in gut { turn <= meal.due_on() }
  claim gut.filter(meal => meal.due_on() == turn) + gut.filter(meal => meal.due_on() != turn) == gut

  if gut.size == 0 { return }
  if gut[0].due_on() == turn { due_meals_come_first(gut[1..], turn) }
}
