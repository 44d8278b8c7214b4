// How the terminal's bytes become keys: capitals, Ctrl, Alt, typing ahead and rxvt.
import random
import /src/app { App }
import /src/keystrokes { avalanche }
import /src/main { last_frame, run_game, terminal_text_after }
import /src/onlooker { tilt_on }
import /src/player { Player, after_pressing, player_in_mid_game, screen_after }

// One of each kind, from a letter to an escape sequence. Esc and P also begin a terminal's reply.
const key_samples: List<Text> = ["d", "n", "P", "?", " ", "\r", "\x7f", "\x08", "\x1b", "\x1b[C"]

// Returns all that a key leads to, in a window of that size.
fn after_key(seed: u64, size: (Int, Int), key: Str) -> (App, Bool, Text) {
  var player = player_in_mid_game(seed)
  _ = player.resize(size)
  after_pressing(player, key)
}

// How xterm sends each arrow, editing key and function key. It numbers Shift 2, Alt 3 and Ctrl 5.
fn special_keys(modifier: Int) -> List<Text> {
  numbers = [2, 3, 5, 6, 15, 17, 18, 19, 20, 21, 23, 24]
  "ABCDHFPQRS".chars.map(letter => "\x1b[1;{modifier}{letter}")
    + numbers.map(number => "\x1b[{number};{modifier}~")
}

// The editing and function keys that terminfo lists for rxvt, and its arrows with Shift or Ctrl.
// A sequence ends in ~ for the key alone, ^ with Ctrl, @ with Ctrl and Shift, and $ with Shift.
fn spare_rxvt_keys() -> List<Text> {
  var spare = List<Text>()
  for number in 1..=34 {
    if number is 9 | 10 | 16 | 22 | 27 | 30 { continue }
    endings = if number is 1..=8 | 23 | 24 { "~^@$" } else { "~^" }
    for ending in endings.chars { spare.push("\x1b[{number}{ending}") }
  }

  spare + "abcd".char_list().flat_map(arrow => ["\x1b[{arrow}", "\x1bO{arrow}"])
}

test "with Caps Lock on, the letters still move, restart and change floes" {
  for keys in ["DDDWS", "DDDWSRLLLKJ"] {
    screen = screen_after(keys)
    expect screen.contains("Your calf is in the sun!") and screen.contains("moves 5 ")
  }

  expect screen_after("DDDWSR").contains("moves 0 ")
  expect screen_after("DDDWSRLLLKJN").starts_with("2. Elbow Room")
  expect screen_after("DDDWSRLLLKJNP").starts_with("1. Hauling Out")
}

test "a capital does just what its small letter does, and Ctrl-H what Backspace does" (seed: u64) {
  set_time_limit(120s)
  size = if seed % 4 == 3 { (60, 20) } else { (80, 24) }
  for small in "abcdefghijklmnopqrstuvwxyz".chars {
    expect after_key(seed, size, "{small}".upper_ascii()) == after_key(seed, size, "{small}")
  }

  expect after_key(seed, size, "\x08") == after_key(seed, size, "\x7f")
}

test "Ctrl-H undoes, and doesn't move west" {
  screen = screen_after("dd\x08")
  expect screen.contains("moves 1 ") and tilt_on(screen) == "W10 S1"
  expect screen_after("dd\x08Z").contains("moves 0 ")
}

test "no other Ctrl key acts as its letter" {
  // Ctrl-C quits, and Ctrl-M is Enter, which does nothing before a win.
  for code in 0..32 {
    if code is 3 | 8 { continue }
    var player = Player()
    _ = player.press("dd")
    before = copy player.app
    _ = player.press("{Char(u8(code))}")
    expect player.app == before and not player.has_quit()
  }
}

test "Alt and any key does just what Esc and then that key does" (seed: u64) {
  set_time_limit(120s)
  var player = player_in_mid_game(seed)
  _ = player.press(["", "?", "q"][Int(seed % 3)])
  if seed % 4 == 3 { _ = player.resize((60, 20)) }
  plain_keys = special_keys(1)
  for at, with_alt in special_keys(3) {
    expect after_pressing(player, with_alt) == after_pressing(player, "\x1b{plain_keys[at]}")
  }

  for (arrow, letter) in [("A", "w"), ("B", "s"), ("C", "d"), ("D", "a")] {
    expect after_pressing(player, "\x1b[1;3{arrow}") == after_pressing(player, "\x1b{letter}")
  }
}

test "Alt and an arrow moves, and closes the rules first" with main {
  run_as_written()
  screen = terminal_text_after([each("", "?"), "\x1b[1;3C"])
  expect screen.contains("moves 1 ") and screen.contains("● W10  S1")
}

test "with Shift or Ctrl, no arrow or other special key does anything, even along with Alt" {
  var player = Player()
  screen = player.press(each("d", "d?", "dq"))
  before = copy player.app
  for key in special_keys(each(2, 4, 5, 6, 7, 8)) {
    expect player.press(key) == screen and player.app == before and not player.has_quit()
  }
}

test "an arrow with Shift or Ctrl does nothing" with main {
  run_as_written()
  expect terminal_text_after([each("\x1b[1;2C", "\x1b[1;5C")]).contains("moves 0 ")
}

test "keys that arrive together act as they would one by one" (choices: List<u8>) {
  keys = "wasdwasdwasduyr np\r?".char_list()
  typed = choices.first_items(40).map(choice => "{keys[choice % keys.size]}")
  var patient = Player()
  _ = patient.press(avalanche)
  for key in typed {
    _ = patient.watch()
    _ = patient.press(key)
  }

  expect patient.watch_to_end() == screen_after(avalanche + typed.join(""))
}

test "two keys that reach the terminal together act as they would apart" with main {
  run_as_written()
  opening: Text = each("d", "d?")
  (first, second) = (each(key_samples), each(key_samples))
  apart = terminal_text_after([opening, first, second])
  expect apart.contains("q quit") or apart.contains("to go back")
  expect terminal_text_after([opening, first + second]) == apart
}

test "Esc leaves the rules, even if the next key comes right behind it" with main {
  run_as_written()
  Stdin.after(1s, "?")
  Stdin.after(2s, "\x1bdddws")
  Stdin.after(3s, "qy")
  expect run_game() == 0 and Stdout.out.contains("Your calf is in the sun!")
}

test "on rxvt, the key after Shift-F11, Shift-F12 or Shift-Find isn't lost" with main {
  run_as_written()
  Env.vars["TERM"] = "rxvt"
  Stdin.after(1s, each("\x1b[23$", "\x1b[24$", "\x1b[1$"))
  Stdin.after(1s + each(0s, 700ms), "d")
  Stdin.after(4s, "\x03")
  expect run_game() == 130 and last_frame().text().contains("moves 1 ")
}

test "rxvt's spare keys change nothing, wherever they come among others" (seed: u64) with main {
  run_as_written()
  set_time_limit(120s)
  Env.vars["TERM"] = "rxvt"
  var rng = random.new(seed), spare = spare_rxvt_keys()
  rng.shuffle(edit spare)

  // Esc, O and A would make an arrow if they came together.
  choices: List<Text> = ["w", "a", "s", "d", "d", "u", "y", "?", "\x1b", "O", "A", "\x1b[C"]
  typed = spare.map(_ => choices[rng.below(choices.size)])
  mixed = List.filled_by(spare.size, at => spare[at] + typed[at]).join("")
  pause: List<Text> = List.filled(10, "")  // The slides end while it waits.
  expect terminal_text_after([mixed] + pause) == terminal_text_after(typed + pause)
}

test "a terminal's reply that ends in y redoes nothing" with main {
  run_as_written()
  Env.vars["TERM"] = "rxvt"
  expect terminal_text_after(["ddduu", "\x1b[4;2$y"]).contains("moves 1 ")
}
