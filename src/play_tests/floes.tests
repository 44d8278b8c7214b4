// Going from one floe to another, with n, p and Enter.
import /src/levels { levels }
import /src/onlooker { score_on }
import /src/plain_solver { solve }
import /src/player { screen_after }

test "n and p change floes, and each keeps its moves and its undo" {
  expect screen_after("n").contains("2. Elbow Room") and screen_after("p").contains("12. The Whole")
  expect screen_after("ddndp") == screen_after("dd")
  expect screen_after("ddnpu") == screen_after("d")
}

test "Enter goes on only after a win" {
  expect screen_after("d\r") == screen_after("d")
  expect screen_after("dddws\r").contains("2. Elbow Room")
}

test "Enter goes round from the last floe, and past a solved first one" {
  screen = screen_after("dddwspasassdawwaddsasassswwddw\r")
  expect screen.starts_with("2. Elbow Room") and score_on(screen) == "*··········* moves 0 par 10"
}

test "the whole game can be played through" {
  var keys = ""
  for level in levels {
    route = solve(level.floe()) else panic("{level.name} can't be solved")
    for direction in route { keys.add(["w", "s", "a", "d"][Int(direction)]) }
    keys.add("\r")
  }

  screen = screen_after(keys)
  expect screen.contains("************") and screen.contains("That's every floe")
}
