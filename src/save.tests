// These tests are about the file itself: its bytes, its checksum, older versions and a torn write.
// Where and when the program saves is tested in main.tests.
import sim
import system { FakeDisk }
import ./game { staged_game }
import ./player
import ./staging { fledge, forest_of_one_fig }

// The game as it comes back from its saved bytes.
pub fn reloaded(game: Game) -> Game { decode(encode(game)) else panic("it can't be read back") }

test "a saved game plays on just as the original does" (number: u64) {
  var game = player.game_after(number, seasons: 2, moves: 55)
  var restored = reloaded(game)
  expect restored == game

  player.play_season(edit game, :gardener)
  player.play_season(edit restored, :gardener)
  expect restored.pass_years() == game.pass_years() and restored == game
}

test "a save that's cut short or has a changed byte is refused" {
  contents = encode(player.game_after(1, seasons: 2, moves: 55))
  for at in 0..contents.size {
    var changed = copy contents
    changed[at] ^= 1
    expect decode(changed) is none and decode(contents[..at]) is none
  }
}

test "a crash, a power cut or a failing disk leaves the old game or the new one"
    with Fs, Disk, FileInfo, FileControl = FakeDisk.new() {
  (earlier, later) = (Game.new(1), Game.new(2))
  store(io.Folder.open_or_create("home"), earlier)
  simulate(() => sim.with_crashes(() => {
    store(io.Folder.open_to_edit("home"), later) catch _ {}
  }))

  Disk.restart(Sim.below(9))
  found = load(io.Folder.open_to_read("home"))
  expect found == earlier or found == later
}

// The first release wrote these. A type's claims are tested as it's read, so a new claim that's too
// strict would lock a player out of their forest.
const mid_season: [u8] = embed "golden/mid_season.save"
const season_over: [u8] = embed "golden/season_over.save"

test "the first release's save resumes partway through a season" {
  game = decode(mid_season) else panic("it can't be read")
  bird = game.season.bird
  expect (game.number, game.forest.season, bird.turn) == (1, 2, 23)
  expect bird.throat.map(fruit => fruit.number) == [1, 2] and game.season.family.food == 66
  expect bird.gut.map(meal => meal.eaten_on) == [12, 22] and bird.dropped.size == 1
  expect game.forest.trees.map(tree => tree.id) == [1, 2, 3, 4, 6, 7, 8, 9, 10]
}

test "the first release's save resumes at the end of a season" {
  var game = decode(season_over) else panic("it can't be read")
  expect game.season.is_over()
  expect game.pass_years().fates.map(fate => (fate.seed.fell_on, fate.tree?.id))
    == [(18, 10), (30, none)]
}

// This was written before the young had homes.
const fourteen_chicks: [u8] = embed "golden/fourteen_chicks.save"

test "an older save resumes with no homes, and its chicks have left" {
  var game = decode(fourteen_chicks) else panic("it can't be read")
  expect (game.forest.season, game.season.turn(), game.fledged()) == (6, 55, 14)
  expect game.season.bird.throat.map(fruit => (fruit.number, fruit.species.name))
    == [(9, "fig"), (17, "laurel"), (18, "laurel")]
  expect game.season.bird.throat.filter_map(fruit => fruit.tree) == [15, 10, 10]
  expect game.season.crops.values() == [0, 3, 8, 9]
  expect game.forest.homes.is_empty() and game.young_gone() == 14

  fledge(edit game, 1)
  expect game.changes == [:left(15)]
}

test "a gift is still just one fruit after a restart" {
  var game = staged_game(forest_of_one_fig())
  fledge(edit game, 1)
  expect reloaded(game) == game and reloaded(game).season.bird.throat.size == 1
}
