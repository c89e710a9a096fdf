// Sets up trees, forests and games for the other tests. To have a game played, see player.tests.
//
// A helper that needs a module's private fields or functions has to be in that module's tests.
// Those are at the top of family.tests, season.tests, forest.tests, game.tests and save.tests.
import ./family { Brood }
import ./forest { Forest, Origin, Tree, TreeId, staged_forest }
import ./game { Game, end_season_with_brood, staged_game }
import ./grid { Spot, nest }
import ./hornbill { Fruit, Seed }
import ./species { Species }
import ./young { Home }

// Gives a place in hops from the nest.
pub fn place(north: Int, east: Int) -> Spot { Spot { x: nest.x + east, y: nest.y - north } }

pub fn seed_at(species: Species, x: grid.Column, y: grid.Row) -> Seed {
  Seed {
    fruit: Fruit { number: 1, species, tree: 1 },
    eaten_on: 0,
    fell_on: 12,
    spot: Spot { x, y },
  }
}

pub fn old_tree(id: TreeId, species: Species, spot: Spot, last_season: Size = 20) -> Tree {
  Tree { id, species, spot, ripens_on: 0, last_season }
}

pub fn sown_tree(id: TreeId, species: Species, spot: Spot, last_season: Size = 20) -> Tree {
  origin: Origin = :sown(1, seed_at(species, spot.x, spot.y))
  Tree { ..old_tree(id, species, spot, last_season), origin }
}

// A sown fig, with an old laurel to its east and an old nutmeg to its west.
pub fn grove(id: Size, north: Int, east: Int, nutmeg_until: Size = 20) -> List<Tree> {
  [
    sown_tree(id, :fig, place(north, east)),
    old_tree(id + 1, :laurel, place(north, east + 1)),
    old_tree(id + 2, :nutmeg, place(north, east - 1), nutmeg_until),
  ]
}

// Its only tree is an old fig, one hop east of the nest.
pub fn forest_of_one_fig() -> Forest { staged_forest([old_tree(2, :fig, place(0, 1))]) }

pub fn wait_until_brood_starves(edit game: Game) {
  while not game.season.is_over() { _ = game.act(:wait) }
}

// Ends the season with this many chicks, and lets the years pass.
pub fn fledge(edit game: Game, brood: Brood) {
  end_season_with_brood(edit game, brood)
  _ = game.pass_years()
}

// Young 4 lives in fig 10, which is three hops north of the nest.
pub fn game_with_one_home(ripens_on: Size = 0) -> Game {
  var trees = grove(10, 3, 0)
  trees[0].ripens_on = ripens_on
  staged_game(staged_forest(trees, [Home { young: 4, tree: trees[0] }]), 6)
}

// Up to twenty young, numbered up to `fledged`, who all lose their homes when the years pass.
pub fn game_with_failing_homes(count: Size = 20, fledged: Size = 9020) -> Game {
  var trees = List<Tree>(), homes = List<Home>()
  for at in 0..count {
    (north, east) = (8 - at / 4 * 4, -8 + at % 4 * 5 + at / 4 % 2)
    trees += grove(10 + 3 * at, north, east, nutmeg_until: 9)
    homes.push(Home { young: fledged - count + 1 + at, tree: trees[3 * at] })
  }

  staged_game(staged_forest(trees, homes), fledged)
}

// Season 9 has just ended with one chick, and three young have homes. Two of the four groves fail
// after season 10.
pub fn game_near_the_goal() -> Game {
  trees = grove(10, 6, -6) + grove(20, 6, 6) + grove(30, -6, -6, 10) + grove(40, -6, 6, 10)
  homes = List.filled_by(3, at => Home { young: at + 1, tree: trees[3 * at] })
  var game = staged_game(staged_forest(trees, homes), 3)
  end_season_with_brood(edit game, 1)
  game
}
