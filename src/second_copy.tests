// Runs whole copies of the program on a simulated machine. That brings its own fakes, so this test
// can't be in main.tests.
import server/scenarios { HostProcess, becomes_true, start_command }
import ./main
import ./screen_helpers { frame_shown }

fn shows(copy_of_game: HostProcess, text: Str) -> Bool {
  becomes_true(1s, () => frame_shown(copy_of_game.terminal_output().bytes).text().contains(text))
}

fn start() -> HostProcess {
  start_command("--folder home --forest 1", has_terminal: true)
}

test "a second copy is refused, and a kill loses nothing that's over a second old" with scenarios {
  scenarios.run(main.main, autostart: false, () => {
    first = start()
    first.type_text("\r...")
    expect shows(first, "turn 3 of")

    second = start()
    expect second.wait_for_exit(1s) == 1 and shows(second, "already open")

    expect first.wait_for_exit(1500ms) is none
    first.signal(:kill)
    expect shows(start(), "turn 3 of")
  })
}
