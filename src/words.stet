// How the game's things and events are put to the player.
import ./forest { Tree }
import ./game { Game }
import ./hornbill
import ./season { Event }

pub fn tree_name(tree: Tree) -> Text { "{tree.species.name} {tree.id}" }

pub fn turns(count: Int) -> Text { count.with_noun("turn", "turns") }

pub fn news(game: Game, event: Event) -> Text {
  match event {
    :picked(fruit) => "He tosses a {fruit.species.name} into his throat."
    :passed(fruit) => "He passes a {fruit.species.name} through the slit."
    :ate(fruit) => "He swallows a {fruit.species.name}. Its seed falls {turns(hornbill.gut_turns)} after the meal."
    :dropped(seed) => {
      place = match game.forest.prospect(seed.fruit.species, seed.spot) {
        :suitable => "into good light"
        :too_dark => "where it's too dark to grow"
        :crowded => "too close to other trees"
      }

      "A {seed.fruit.species.name} seed falls {place}."
    }
    :learned(tree) => "He learns {tree_name(tree)}, which ripens every {turns(tree.species.cycle)}."
    :weakened => "He's weak with hunger. Each hop takes two turns until he eats."
    :hatched => "Peeping from the trunk! The eggs have hatched, and the chicks are hungry."
    :food_ran_out => "She raps her bill on the slit. There's nothing left to eat!"
    :chick_lost => "The nest is quieter. One of the brood has starved."
  }
}
