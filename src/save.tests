import sim
import system { FakeDisk }
import ./player

// Returns a game that's partway through its third season.
fn game_under_way(number: u64) -> Game {
  var game = Game.new(number)
  for _ in 0..2 {
    player.play_season(edit game, :gardener)
    _ = game.pass_years()
  }

  for _ in 0..55 { _ = game.act(player.choose(game, :gardener)) }
  game
}

test "a saved game plays on just as the original does" (number: u64) {
  var game = game_under_way(number)
  var restored = decode(encode(game)) else panic("it can't be read back")
  expect restored == game

  player.play_season(edit game, :gardener)
  player.play_season(edit restored, :gardener)
  expect restored.pass_years() == game.pass_years() and restored == game
}

test "a save that's cut short or has a changed byte is refused" {
  contents = encode(game_under_way(1))
  for at in 0..contents.size {
    var changed = copy contents
    changed[at] ^= 1
    expect decode(changed) is none and decode(contents[..at]) is none
  }
}

test "a crash, a power cut or a failing disk leaves the old game or the new one"
    with Fs, Disk, FileInfo, FileControl = FakeDisk.new() {
  (earlier, later) = (Game.new(1), Game.new(2))
  io.make_folders("home")
  store("home", earlier)
  simulate(() => sim.with_crashes(() => {
    store("home", later) catch _ {}
  }))

  Disk.restart(Sim.below(9))
  found = load("home")
  expect found == earlier or found == later
}
