// The warning that a floe can't be won, and going back from there with b.
import /src/keystrokes { to_floe }
import /src/onlooker { message_on, tilt_on }
import /src/player { Player, progress_after, screen_after }

fn warning(moves: Str) -> Text {
  "This floe can't be won from here. Press b to go back {moves}."
}

test "the warning comes once the slides have ended" {
  var player = Player()
  _ = player.press("{to_floe(7)}w")
  screens = player.watch()
  expect screens.size > 1 and screens.count(screen => screen.contains("can't be won")) == 1
  expect message_on(screens[screens.size - 1]) == [warning("1 move"), ""]
}

test "the warning counts the moves back, however the position was reached" {
  screen = screen_after("{to_floe(7)}wad{each("", "np", "ru", "au")}")
  expect message_on(screen) == [warning("3 moves"), ""]
}

test "a refusal is shown above the warning" {
  expect message_on(screen_after("{to_floe(7)}ws"))
    == ["You won't take your calf back into the water.", warning("1 move")]
}

test "b goes back to the start, if the first move lost" {
  screen = screen_after("{to_floe(7)}wadnprub")
  expect screen.contains("moves 0 ") and tilt_on(screen) == "E10 N8"
  expect screen == screen_after(to_floe(7))
}

test "b goes back no farther than it has to" {
  lost = "{to_floe(7)}aawdd"
  expect message_on(screen_after(lost)) == [warning("3 moves"), ""]
  screen = screen_after("{lost}B")
  expect screen.contains("moves 2 ") and not screen.contains("helped")
  expect screen_after("{lost}Bb") == screen and screen_after("{lost}uuu") == screen
  expect screen_after("{lost}Bbu").contains("moves 1 ")
}

test "y redoes what b took back one move at a time, with the warning" {
  back = "{to_floe(7)}aawddb"
  expect screen_after(back).contains("moves 2 ")
  expect progress_after("{back}y") == "moves 3 E5 S2"
  expect message_on(screen_after("{back}y")) == [warning("1 move"), ""]
  expect progress_after("{back}yyy") == "moves 5 E85 S8"
  expect message_on(screen_after("{back}yyy")) == [warning("3 moves"), ""]
  expect screen_after("{back}yyyb") == screen_after(back)
}

test "each try keeps its own warning, as a restart is undone and redone" {
  var player = Player()
  expect player.press("{to_floe(7)}wadrwb").contains("moves 0 ")
  undone = player.press("u")
  expect undone.contains("moves 3 ") and message_on(undone) == [warning("3 moves"), ""]
  expect player.press("yy").contains("moves 1 ")
  expect message_on(player.watch_to_end()) == [warning("1 move"), ""]
}
