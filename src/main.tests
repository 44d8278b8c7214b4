import ./onlooker { style_at }

with main

test "q quits, after a yes if there's play to lose, and the terminal is put back" {
  // If a key were lost, the program would rightly keep running.
  run_as_written()
  (opening, last_key) = each(("n", "q"), ("dq", "y"), ("dddwsQ", "Y"))
  Stdin.after(1s, opening)
  Stdin.after(2s, last_key)
  expect run_game() == 0 and Terminal.mode is :normal
  expect Stdout.out.contains("Hauling Out")
}

test "Ctrl-C never asks, and isn't a success" {
  run_as_written()
  Stdin.after(1s, each("\x03", "d\x03", "dq\x03"))
  expect run_game() == 130
}

test "the terminal is put back after SIGTERM" {
  run_as_written()  // If the signal were lost, the program would rightly keep running.
  Signals.after(1s, :term)
  _ = run_game()
  expect Terminal.mode is :normal and Signals.exit_signal == :term
}

test "it says so if there's no terminal" {
  Terminal.attached = false
  expect run_game() == 1 and Log.lines.any(line => line.contains("can't use the terminal"))
}

test "y still redoes after Ctrl-Z has suspended the game" {
  run_as_written()
  expect terminal_text_after(["ddduu", "\x1a", "yy"]).contains("moves 1 ")  // as it was suspended
  left_at = Stdout.out.find_bytes("\x1b[?1049l") else panic("it never left the screen")
  expect last_frame(left_at + 1).text().contains("moves 3 ")
}

test "the question's whole row stands out, with or without color" {
  run_as_written()
  Env.vars["TERM"] = "xterm"
  if each(true, false) { Env.vars["NO_COLOR"] = "1" }
  screen = terminal_after([each("dq", "d?q")])
  expect screen.text().lines()[23].starts_with("Quit?")
  for column in 0..80 { expect style_at(screen, column, 23).reverse }
}
