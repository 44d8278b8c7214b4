// Starting and stopping. src/play_tests has the tests of all that comes between.
with main

test "the terminal is put back after SIGTERM" {
  run_as_written()  // If the signal were lost, the program would rightly keep running.
  Signals.after(1s, :term)
  _ = run_game()
  expect Terminal.mode is :normal and Signals.exit_signal == :term
}

test "it says so if there's no terminal" {
  Terminal.attached = false
  expect run_game() == 1 and Log.lines.any(line => line.contains("can't use the terminal"))
}
