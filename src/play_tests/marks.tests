// The mark that a win earns, and whether a try is helped through undos, redos and restarts.
import /src/onlooker { message_on, score_on }
import /src/player { Player, score_after, screen_after }

test "a floe is starred once it's solved in par, and a worse try doesn't undo that" {
  expect screen_after("dddadws").contains("2 moves fewer")
  expect screen_after("dddadws").contains("o···········")
  expect screen_after("dddws").contains("*···········")
  expect screen_after("dddwsrdddadws").contains("*···········")
}

test "a helped win earns a +, which a win alone replaces" {
  expect score_after("t") == "············ helped moves 0 par 5"
  won = "tdddwTws"
  expect score_after(won) == "+··········· helped moves 5 par 5"
  expect message_on(screen_after(won)) == [
    "Your calf is in the sun, with help! Press r to try it alone.",
    "Press Enter for the next floe.",
  ]
  expect screen_after("{won}\r").starts_with("2. Elbow Room")
  expect score_after("{won}\r") == "+··········· moves 0 par 10"
  expect score_after("{won}\rprdddws") == "*··········· moves 5 par 5"
}

test "a helped win doesn't better a score" {
  expect score_after("wsdddws") == "o··········· moves 7 par 5"
  expect score_after("wsdddwsrtdddws") == "o··········· helped moves 5 par 5"
}

test "a mark goes from + to o to *, and a helped win on the way costs nothing" {
  var player = Player()
  for (keys, mark) in [("tdddws", "+"), ("rwsdddws", "o"), ("rtdddws", "o"), ("rdddws", "*")] {
    expect score_on(player.press(keys)).starts_with("{mark}··········· ")
  }
}

test "undo doesn't take help away" {
  expect score_after("dtu") == "············ helped moves 0 par 5"
  expect score_after("dtudddws") == "+··········· helped moves 5 par 5"
}

test "redoing a move takes a tip away, but not the help" {
  expect screen_after("dduty") == screen_after("dtd")
  expect score_after("ddutydws") == "+··········· helped moves 5 par 5"
  expect score_after("tdddwsuy") == "+··········· helped moves 5 par 5"
  expect score_after("dddwsuty") == "*··········· helped moves 5 par 5"
}

test "r begins an unhelped try, and at move 0 adds nothing to undo" {
  expect score_after(each("dtr", "tr", "tru")) == "············ moves 0 par 5"
  expect score_after("trdddws") == "*··········· moves 5 par 5"
}

test "undoing a restart returns to the earlier try, helped or not as it was" {
  expect score_after(each("dtru", "dtrru")) == "············ helped moves 1 par 5"
  expect score_after("dtruddws") == "+··········· helped moves 5 par 5"
  expect score_after(each("drtu", "drdtuu")) == "············ moves 1 par 5"
}

test "redoing a restart returns to the later try, helped or not as it was left" {
  expect score_after(each("drtuydddws", "drdtuuyyddws")) == "+··········· helped moves 5 par 5"
  expect score_after(each("dtruydddws", "drutydddws")) == "*··········· moves 5 par 5"
}
