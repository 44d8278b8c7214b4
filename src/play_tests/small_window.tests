// In a window that's too small, the game waits, and the player can only quit.
import random
import /src/keystrokes { avalanche, every_key, to_floe }
import /src/main { last_frame, resize_after, run_game }
import /src/onlooker { story_on, tilt_on }
import /src/player { Player, player_in_mid_game, screen_after }

test "a window that's too small says so" {
  expect screen_after("", each((79, 24), (80, 23))).contains("at least 80 by 24")
  expect screen_after("d", each((0, 0), (1, 1))).size < 4
}

test "a key acts just when the window is large enough to show the game" {
  (width, height) = (each(0, 79, 80, 81), each(0, 23, 24, 25))
  var player = Player(each((80, 24), (60, 20)))
  _ = player.look()
  is_shown = player.resize((width, height)).contains("Hauling Out")
  expect is_shown == (width >= 80 and height >= 24)
  _ = player.press("d")
  expect player.resize((80, 24)).contains(if is_shown { "moves 1 " } else { "moves 0 " })
}

test "keys do nothing while the window is too small, and aren't kept for later" {
  var player = Player()
  _ = player.press("d")
  _ = player.resize((60, 20))
  _ = player.press("drn?")
  screen = player.resize((80, 24))
  expect screen.starts_with("1. Hauling Out") and screen.contains("moves 1 ")
  expect tilt_on(screen) == "W10 S1"
  expect player.press("u").contains("moves 0 ")
}

test "nothing that happens in a window that's too small changes the game" (seed: u64) {
  var rng = random.new(seed), player = player_in_mid_game(seed)
  before = copy player.app
  for key in every_key {
    if key is "q" | "Q" | "\x03" { continue }
    is_narrow = rng.below(2) == 0
    width = if is_narrow { 79 - rng.below(80) } else { 80 + rng.below(40) }
    _ = player.resize((width, if is_narrow { rng.below(40) } else { 23 - rng.below(24) }))
    _ = player.press(key)
    _ = player.idle(10ms * rng.below(100))
    expect player.app == before and not player.has_quit()
  }

  // It goes on just as if the window had never shrunk.
  _ = player.resize((80, 24))
  var undisturbed = player_in_mid_game(seed)
  expect player.watch() == undisturbed.watch()
}

test "a game that starts in a small window waits, even for keys that were typed ahead" with main {
  run_as_written()
  (Terminal.columns, Terminal.rows) = (60, 20)
  Stdin.after(0s, "dd")
  Stdin.after(1s, "n")
  resize_after(2s, 80, 24)
  Stdin.after(3s, "d")
  Stdin.after(4s, "qy")
  expect run_game() == 0
  screen = last_frame().text()
  expect screen.starts_with("1. Hauling Out") and screen.contains("moves 1 ")
}

test "a slide waits while the window is too small, and then goes on" {
  var player = Player()
  before = player.press("{to_floe(7)}w")
  _ = player.resize((79, 24))
  for _ in 0..200 { _ = player.idle(100ms) }
  expect player.resize((80, 24)) == before and tilt_on(before) == "E15 S2"

  screens = player.watch()
  expect story_on(screens[1])[0].starts_with("3 slides east")
  last = screens[screens.size - 1]
  expect tilt_on(last) == "E60 S8" and last.contains("moves 1 ")
}

test "the rules stay open behind a window that's too small" with main {
  run_as_written()
  Stdin.after(1s, "?")
  resize_after(2s, 80, 23)
  Stdin.after(3s, "\x1b")
  resize_after(4s, 80, 24)
  Stdin.after(5s, "q")
  expect run_game() == 0 and last_frame().text().contains("to go back")
}

test "the question waits behind a window that's too small, where only q quits" {
  var player = Player()
  asked = player.press("dq")
  _ = player.resize((60, 20))
  _ = player.press("yn\x1b")
  expect player.resize((80, 24)) == asked and not player.has_quit()
  _ = player.resize((60, 20))
  _ = player.press("q")
  expect player.has_quit()
}

test "a key or a shift that comes along with a resize goes by the new size" {
  var player = Player()
  before = player.press(avalanche)
  player.resize_unseen((60, 20))
  _ = if each(true, false) { player.press("u") } else { player.idle(20s) }
  expect player.resize((80, 24)) == before

  _ = player.resize((60, 20))
  player.resize_unseen((80, 24))
  expect player.press("r").contains("moves 0 ")
}

test "a key that comes at the same moment as a resize goes by the new size" with main {
  run_as_written()
  resize_after(1s, 60, 20)
  Stdin.after(1s, "n")
  resize_after(2s, 80, 24)
  Stdin.after(2s, "d")
  Stdin.after(3s, "qy")
  expect run_game() == 0
  screen = last_frame().text()
  expect screen.starts_with("1. Hauling Out") and screen.contains("moves 1 ")
}

test "q and Ctrl-C still quit in a window that's too small" with main {
  run_as_written()
  (key, status) = each(("q", 0), ("\x03", 130))
  Stdin.after(1s, each("d", "?", "dq"))
  resize_after(2s, 80, 23)
  Stdin.after(3s, key)
  expect run_game() == status and Terminal.mode is :normal
}

test "Q quits, even from the rules in a window that's too small" with main {
  run_as_written()
  Stdin.after(1s, "?")
  resize_after(2s, 80, 23)
  Stdin.after(3s, "Q")
  Stdin.after(4s, "\x03")  // This ends the test if Q doesn't.
  expect run_game() == 0 and Terminal.mode is :normal
}
