// Starting and stopping. src/play_tests has the tests of all that comes between.
import server/scenarios { CommandResult, run_command }

test "the terminal is put back after SIGTERM" with main {
  run_as_written()  // If the signal were lost, the program would rightly keep running.
  Signals.after(1s, :term)
  _ = run_game()
  expect Terminal.mode is :normal and Signals.exit_signal == :term
}

test "it says so if there's no terminal" with main {
  Terminal.attached = false
  expect run_game() == 1 and Log.lines.any(line => line.contains("can't use the terminal"))
}

test "--help says what the game is, and needs no terminal" with scenarios {
  help = """
    usage: floe
    Room on the Floe: bring a walrus calf to the sunny middle of a tilting floe.
      -h, --help

    """
  scenarios.run(main, autostart: false, () => {
    expect run_command("--help") == CommandResult { stdout: help }
  })
}

test "an operand is refused on standard error" with scenarios {
  refusal = "floe: it doesn't take any operands (see --help)\n"
  scenarios.run(main, autostart: false, () => {
    expect run_command("3") == CommandResult { exit_code: 2, stderr: refusal }
  })
}
