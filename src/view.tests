import ./keystrokes { avalanche, down, right, up }
import ./plain_solver { solve }
import ./player { Player, screen_after }

test "arrows, WASD and HJKL all solve the first floe" {
  keys = each("{right}{right}{right}{up}{down}", "dddws", "lllkj")
  expect screen_after(keys).contains("Your calf is in the sun!")
}

test "a solved floe takes no more moves" { expect screen_after("dddwsa") == screen_after("dddws") }

test "a refused move says why, until the next one" {
  expect screen_after("ddw").contains("That walrus weighs 7, and you only weigh 5.")
  expect screen_after("ddwd") == screen_after("ddd")
}

test "n and p change floes, and each keeps its moves and its undo" {
  expect screen_after("n").contains("2. Elbow Room") and screen_after("p").contains("12. The Whole")
  expect screen_after("ddndp") == screen_after("dd")
  expect screen_after("ddnpu") == screen_after("d")
}

test "Enter goes on only after a win" {
  expect screen_after("d\r") == screen_after("d")
  expect screen_after("dddws\r").contains("2. Elbow Room")
}

test "the whole game can be played through" {
  var keys = ""
  for level in levels {
    route = solve(level.floe()) else panic("{level.name} can't be solved")
    for direction in route { keys.add(["w", "s", "a", "d"][Int(direction)]) }
    keys.add("\r")
  }

  screen = screen_after(keys)
  expect screen.contains("************") and screen.contains("That's every floe")
}

test "? shows the rules in full, and the game waits behind them" {
  page = screen_after("?")
  expect page.contains("never slides")
    and page.contains("again.\n\n")
    and page.contains("to go back")
  expect screen_after("d?dur?") == screen_after("d")
  expect screen_after("?\x1b") == screen_after("")
}

test "a slide waits behind the rules too" {
  var player = Player()
  before = player.press(avalanche)
  _ = player.press("?")
  expect player.watch().size == 1 and player.press("?") == before
  expect player.watch_to_end() == screen_after(avalanche)
}

test "a win in par is said to be the best there is" {
  expect screen_after("dddws")
    .contains("It can't be done in fewer moves.\nPress Enter for the next floe.")
}

test "the rules page names Space, which the row of keys has no room for" {
  expect screen_after("?").contains("Press Space to watch the last slides again.")
}

test "the rules page explains t, b and the three marks" {
  for part in ["Press t", "press b", "* solved", "o solved", "+ solved"] {
    expect screen_after("?").contains(part)
  }
}
