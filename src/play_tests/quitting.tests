// Quitting, and the question that q asks first. small_window.tests has quitting from there.
import random
import /src/keystrokes { every_key, one_slide }
import /src/main { run_game, terminal_after }
import /src/onlooker { crop, is_asking, progress_on, style_at, tilt_on }
import /src/player { Player, player_in_mid_game, screen_after }

test "q quits at once when there's nothing to lose" {
  var player = Player()
  _ = player.press(each("q", "nq", "?q", "tq", "durq"))
  expect player.has_quit()
}

test "q asks first when any floe has a mark, or anything to undo or redo" {
  // The last two leave nothing but a mark.
  keys = each("dq", "duq", "drq", "dnq", "dddwsQ", "dddwsuuuuurnq", "tdddwsuuuuurq")
  var player = Player()
  screen = player.press(keys)
  expect not player.has_quit() and is_asking(screen)
  _ = player.press(each("y", "Y"))
  expect player.has_quit()
}

test "q quits, after a yes if there's play to lose, and the terminal is put back" with main {
  // If a key were lost, the program would rightly keep running.
  run_as_written()
  (opening, last_key) = each(("n", "q"), ("dq", "y"), ("dddwsQ", "Y"))
  Stdin.after(1s, opening)
  Stdin.after(2s, last_key)
  expect run_game() == 0 and Terminal.mode is :normal
  expect Stdout.out.contains("Hauling Out")
}

test "Ctrl-C never asks, and isn't a success" with main {
  run_as_written()
  Stdin.after(1s, each("\x03", "d\x03", "dq\x03"))
  expect run_game() == 130
}

test "the game's other keys do nothing while it asks, and n plays on" {
  var player = Player()
  before = player.press("ddduut")
  asked = player.press("q")
  expect player.press("qqwurtbp? \r") == asked and is_asking(asked) and asked.contains("moves 1 ")
  expect player.press("n") == before
  for part in ["q quit", "1. Hauling Out", "helped  moves 1 ", "Tip: go east."] {
    expect before.contains(part)
  }

  redone = player.press("y")
  expect redone.contains("moves 2 ") and tilt_on(redone) == "W7 S2" and not player.has_quit()
}

test "being asked and saying no changes nothing, whatever comes between" (seed: u64) {
  set_time_limit(120s)
  var rng = random.new(seed), player = player_in_mid_game(seed)
  if not player.app.has_play_to_lose() { return }
  (before, screen) = (copy player.app, player.look())
  asked = player.press("q")
  keys = every_key.filter(key => key is not "y" | "Y" | "n" | "N" | "\x1b" | "\x03" | "\x1a")
  for key in keys { expect player.press(key) == asked and not player.has_quit() }
  expect player.idle(20s) == asked and is_asking(asked)
  expect player.press(["n", "N", "\x1b"][rng.below(3)]) == screen and player.app == before
}

test "the question's whole row stands out, with or without color" with main {
  run_as_written()
  Env.vars["TERM"] = "xterm"
  if each(true, false) { Env.vars["NO_COLOR"] = "1" }
  screen = terminal_after([each("dq", "d?q")])
  expect screen.text().lines()[23].starts_with("Quit?")
  for column in 0..80 { expect style_at(screen, column, 23).reverse }
}

test "the question shows on the rules page, and Esc takes away only the question" {
  var player = Player()
  asked = player.press("d?q")
  expect is_asking(asked) and crop(asked, 0, 0, 80, 23) == crop(screen_after("d?"), 0, 0, 80, 23)
  expect player.press("\x1b") == screen_after("d?")
  expect player.press("\x1b") == screen_after("d")
}

test "? doesn't close the rules behind the question, and nor does n" {
  var player = Player()
  rules = player.press("d?")
  asked = player.press("q?")
  expect is_asking(asked) and crop(asked, 0, 0, 80, 23) == crop(rules, 0, 0, 80, 23)
  expect player.press("n") == rules and rules.starts_with("Room on the Floe")
  screen = player.press("?")
  expect screen.starts_with("1. Hauling Out") and screen.contains("moves 1 ")
}

test "Alt and y takes the question away and redoes, where y alone would quit" {
  var player = Player()
  expect is_asking(player.press("dduq"))
  screen = player.press("\x1by")
  expect not player.has_quit() and not is_asking(screen) and progress_on(screen) == "moves 2 W7 S2"
}

test "a slide waits behind the question, and then gets its full delay" {
  var player = Player()
  _ = player.press("{one_slide}q")
  expect tilt_on(player.idle(2s)) == "E16 S6" and tilt_on(player.press("n")) == "E16 S6"
  _ = player.idle(300ms)
  _ = player.press("qn")
  expect player.wait() == 400ms
  _ = player.watch()
  expect tilt_on(player.look()) == "E23 S6" and player.look().contains("7 slides east")
}
