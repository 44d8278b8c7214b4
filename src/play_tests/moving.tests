// Moving, being refused and winning.
import /src/keystrokes { down, right, up }
import /src/onlooker { message_on }
import /src/player { screen_after }

test "arrows, WASD and HJKL all solve the first floe" {
  keys = each("{right}{right}{right}{up}{down}", "dddws", "lllkj")
  expect screen_after(keys).contains("Your calf is in the sun!")
}

test "a refused move says why, until the next one" {
  expect screen_after("ddw").contains("That walrus weighs 7, and you only weigh 5.")
  expect screen_after("ddwd") == screen_after("ddd")
}

test "a win in par is said to be the best there is" {
  expect screen_after("dddws")
    .contains("It can't be done in fewer moves.\nPress Enter for the next floe.")
}

test "a won floe takes no more moves" { expect screen_after("dddwsa") == screen_after("dddws") }

test "the example in README.md runs as shown" {
  screen = screen_after("dddws")
  expect screen.lines()[0]
    == "1. Hauling Out                   *···········                     moves 5  par 5"
  expect message_on(screen) == [
    "Your calf is in the sun! It can't be done in fewer moves.",
    "Press Enter for the next floe.",
  ]
}
