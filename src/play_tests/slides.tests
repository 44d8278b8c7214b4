// How a turn's slides are shown, paced and told, and what a key does meanwhile.
import /src/keystrokes { avalanche, one_slide, to_floe }
import /src/levels { levels }
import /src/onlooker { progress_on, story_on }
import /src/player { Player, delays_after, screen_after }

test "slides are shown one square at a time, and told in order" {
  var player = Player()
  _ = player.press(avalanche)
  screens = player.watch()
  expect story_on(screens[screens.size - 1]) == [
    "2 is shoved east, splash!",
    "2 hauls out",
    "9 slides east, splash!",
    "9 hauls out",
    "6 slides south, splash!",
    "6 hauls out",
    "6 slides south",
  ]
  expect screens.size == 7
  expect not screens[0].contains("slides east") and not screens[0].contains("steady")
  for at in 1..screens.size { expect screens[at] != screens[at - 1] }
}

test "there's a pause before each walrus moves, and a slide itself is quick" {
  expect delays_after(avalanche) == List.filled(6, 400ms)

  // A step south from there sends a 2 sliding three squares.
  expect delays_after(avalanche + "s") == [400ms, 90ms, 90ms]
}

test "a story that's too long says that its start is gone, and begins with a whole event" {
  // This one step north sets off ten events.
  expect story_on(screen_after("{to_floe(7)}w")) == [
    "…",
    "3 hauls out",
    "4 slides east, splash!",
    "4 hauls out",
    "2 slides east",
    "7 slides east",
    "6 slides east",
    "6 slides east",
    "7 slides east",
    "3 slides east",
  ]
}

test "space shows the same slides again" {
  var player = Player()
  _ = player.press(avalanche)
  first_time = player.watch()
  _ = player.press(" ")
  expect player.watch() == first_time
}

test "a change of floe ends the slides, and leaves Space nothing to show" {
  var player = Player()
  screen = player.press("{one_slide}np ")
  expect progress_on(screen) == "moves 3 E23 S6" and story_on(screen).is_empty()
  expect player.wait() is none
}

test "a key that's pressed during a slide acts as it would have afterward" {
  key = each("w", "s", "a", "d", "u", "r", "n")
  var patient = Player()
  _ = patient.press(avalanche)
  _ = patient.watch()
  _ = patient.press(key)
  expect patient.watch_to_end() == screen_after(avalanche + key)
}

test "slides carry on after keys that arrive just as a shift falls due" {
  var player = Player()
  _ = player.press(avalanche)
  _ = player.wait()
  _ = player.press(each(" ", "ud", "uy"))
  expect player.watch_to_end() == screen_after(avalanche)
}

test "whatever is pressed, the screen ends up showing the game as it stands" (choices: List<u8>) {
  var player = Player()
  _ = player.press(to_floe(1 + choices.size % levels.size))
  keys = "wasdwasdwasduyr np\r".char_list()
  for choice in choices.first_items(40) { _ = player.press("{keys[choice % keys.size]}") }
  _ = player.watch()
  expect player.app.shown_floe() == player.app.game().now.floe
}
