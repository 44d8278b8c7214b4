// Going from one floe to another, with n, p and Enter.
import /src/levels { levels }
import /src/plain_solver { solve }
import /src/player { screen_after }

test "n and p change floes, and each keeps its moves and its undo" {
  expect screen_after("n").contains("2. Elbow Room") and screen_after("p").contains("12. The Whole")
  expect screen_after("ddndp") == screen_after("dd")
  expect screen_after("ddnpu") == screen_after("d")
}

test "Enter goes on only after a win" {
  expect screen_after("d\r") == screen_after("d")
  expect screen_after("dddws\r").contains("2. Elbow Room")
}

test "the whole game can be played through" {
  var keys = ""
  for level in levels {
    route = solve(level.floe()) else panic("{level.name} can't be solved")
    for direction in route { keys.add(["w", "s", "a", "d"][Int(direction)]) }
    keys.add("\r")
  }

  screen = screen_after(keys)
  expect screen.contains("************") and screen.contains("That's every floe")
}
