// How the game's things and events are put to the player.
import ./forest { Tree }
import ./game { Game }
import ./grid { Spot, nest }
import ./hornbill
import ./season { Action, Event }
import ./species { Species }
import ./young { Change }

pub fn tree_name(tree: Tree) -> Text { "{tree.species.name} {tree.id}" }

pub fn turns(count: Int) -> Text { count.with_noun("turn", "turns") }

pub fn chicks(count: Int) -> Text { count.with_noun("chick", "chicks") }

pub fn homes(game: Game) -> Text {
  count = game.forest.homes.size
  if count > young.goal { "{count}" } else { "{count} of {young.goal}" }
}

pub fn goal(game: Game) -> Text {
  season = game.goal_season else return "The goal is four young with homes at once."
  "The goal of four homes at once was reached in season {season}."
}

// Gives a spot in hops from the nest, as in "3N 2W".
pub fn bearing(spot: Spot) -> Text {
  (east, south) = (spot.x - nest.x, spot.y - nest.y)
  var parts = List<Text>()
  if south != 0 {
    parts.push("{south.abs()}{if south > 0 { "S" } else { "N" }}")
  }

  if east != 0 { parts.push("{east.abs()}{if east > 0 { "E" } else { "W" }}") }
  if parts.is_empty() { "nest" } else { parts.join(" ") }
}

expect bearing(Spot { x: 7, y: 5 }) == "3N 2W" and bearing(Spot { x: 9, y: 16 }) == "8S"

pub fn season_result(game: Game) -> Text {
  brood = game.season.family.brood
  if brood == 0 {
    return "The brood is lost. She breaks the seal and flies out alone."
  }

  "She chips the seal away, and leads {chicks(brood)} into the light!"
}

pub fn change(change: Change) -> Text {
  match change {
    :settled(home) =>
      "Young {home.young} settled in {tree_name(home.tree)}, {bearing(home.tree.spot)}."
    :moved(home) => "Young {home.young} moved to {tree_name(home.tree)}, {bearing(home.tree.spot)}."
    :left(number) => "Young {number} found no home, and left for good."
  }
}

pub fn load(action: Action, count: Int) -> Text {
  fruits = count.with_noun("fruit", "fruits")
  if action is :pick {
    "He tosses {fruits} into his throat."
  } else {
    "He passes {fruits} through the slit."
  }
}

pub fn news(game: Game, event: Event) -> Text {
  match event {
    :picked(fruit) => "He tosses a {fruit.species.name} into his throat."
    :passed(fruit) => "He passes a {fruit.species.name} through the slit."
    :ate(fruit) => "He swallows a {fruit.species.name}. Its seed falls {turns(hornbill.gut_turns)} after the meal."
    :dropped(seed) => {
      place = match game.prospect_of(seed) {
        :suitable => "where it has light and room to grow"
        :too_dark => "where it's too dark to grow"
        :crowded => "too close to other trees"
      }

      "A {seed.fruit.species.name} seed falls {place}."
    }
    :learned(tree) => "He learns {tree_name(tree)}, which ripens every {turns(tree.species.cycle)}."
    :weakened => "He's weak with hunger. Each hop takes two turns until he eats."
    :hatched => "Peeping from the trunk! The eggs have hatched, and the chicks are hungry."
    :food_ran_out => "She raps her bill on the slit. There's nothing left to eat!"
    :chick_lost => "The nest is quieter. One of the brood has starved."
  }
}

// Describes the spot that he's on.
pub fn perch(game: Game) -> Text {
  (spot, turn) = (game.season.bird.spot, game.season.turn())
  if spot == nest { return "At the slit. Space passes her the top fruit." }
  if game.forest.tree_at(spot) is some(tree) {
    fruit = game.season.fruit_at(spot)
    if fruit > 0 {
      return "In {tree_name(tree)}, with {fruit} ripe. Space picks one."
    }

    return "In {tree_name(tree)}, which ripens in {turns(tree.turns_to_ripen(turn))}."
  }

  if not game.forest.canopy.is_gap(spot) { return "In the leaves. No light gets to the floor." }
  outlook = game.outlook()
  suited = Species.all.filter(species => outlook.prospect(species, spot) is :suitable)
  verdict = if suited.is_empty() {
    "Nothing would grow."
  } else {
    "Good for {suited.map(species => species.name).join(", ")}."
  }

  "Over a gap, with light {outlook.canopy.light(spot)} and crowding {outlook.crowding(spot)}. {verdict}"
}
