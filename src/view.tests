// A Session runs the view with no terminal.
import ./solver { solve }

const up = "\x1b[A"
const down = "\x1b[B"
const right = "\x1b[C"

// Returns the text on the screen after these keys are typed.
fn screen_after(keys: Str, size: (Int, Int) = (80, 24)) -> Text {
  var app = App.new(), session = ui.Session.new(size)
  session.send_keys(keys)
  session.render((edit provider) => with ui.View = edit provider { show(edit app) }).text()
}

test "the first screen has the floe, its hint and the keys" {
  screen = screen_after("")
  for part in ["1. Hauling Out", "moves 0  par 5", "|M|", "|7|", "Lead your calf", "q quit"] {
    expect screen.contains(part)
  }
}

test "arrows, WASD and HJKL all solve the first floe" {
  keys = each("{right}{right}{right}{up}{down}", "dddws", "lllkj")
  expect screen_after(keys).contains("Your calf is in the sun!")
}

test "a solved floe takes no more moves" { expect screen_after("dddwsa") == screen_after("dddws") }

test "a refused move says why, until the next one" {
  expect screen_after("ddw").contains("That walrus weighs 7, and you only weigh 5.")
  expect screen_after("ddwd") == screen_after("ddd")
}

test "undo takes back a move, a win or a restart" {
  expect screen_after("du") == screen_after("")
  expect not screen_after("dddwsu").contains("in the sun!")
  expect screen_after("ddr") == screen_after("")
  expect screen_after("ddru") == screen_after("dd")
}

test "a window that's too small says so" {
  expect screen_after("", each((79, 24), (80, 23))).contains("at least 80 by 24")
  expect screen_after("d", each((0, 0), (1, 1))).size < 4
}

test "n and p change floes, and each keeps its moves and its undo" {
  expect screen_after("n").contains("2. Elbow Room") and screen_after("p").contains("12. The Whole")
  expect screen_after("ddndp") == screen_after("dd")
  expect screen_after("ddnpu") == screen_after("d")
}

test "Enter goes on only after a win" {
  expect screen_after("d\r") == screen_after("d")
  expect screen_after("dddws\r").contains("2. Elbow Room")
}

test "a floe is starred once it's solved in par, and a worse try doesn't undo that" {
  expect screen_after("dddadws").contains("2 moves fewer")
  expect screen_after("dddadws").contains("o···········")
  expect screen_after("dddws").contains("*···········")
  expect screen_after("dddwsrdddadws").contains("*···········")
}

test "the whole game can be played through" {
  var keys = ""
  for level in levels {
    route = solve(level.floe()) else panic("{level.name} can't be solved")
    for direction in route { keys.add(["w", "s", "a", "d"][Int(direction)]) }
    keys.add("\r")
  }

  screen = screen_after(keys)
  expect screen.contains("************") and screen.contains("That's every floe")
}

test "every hint fits in its two rows" {
  expect levels.all(level => tui.wrap([Run { text: level.hint }], columns).size <= 2)
}
