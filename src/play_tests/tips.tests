// What t says, and when its tip shows. marks.tests has what a tip costs.
import /src/keystrokes { one_slide, to_floe }
import /src/levels { levels }
import /src/main { terminal_after }
import /src/onlooker { crop, marked_moves, message_on, style_at, tilt_on }
import /src/player { Player, screen_after }

// Each tip has to promise one move fewer than the last. Returns the screen at the end.
fn follow_tips(edit player: Player, moves: Int) -> Text {
  for left in reverse 1..=moves {
    screen = player.press("t")
    way = ["↑", "↓", "←", "→"].find(marked_moves(screen)) else panic("no move is marked")
    name = ["north", "south", "west", "east"][way]
    expect screen.contains("Tip: go {name}. {left.with_noun("move")} to the sun.")
    _ = player.press(["w", "s", "a", "d"][way])
  }

  player.watch_to_end()
}

test "t gives a tip and marks its row, until a move is made" {
  screen = screen_after("t")
  expect message_on(screen) == ["Tip: go east. 5 moves to the sun.", ""]
  expect marked_moves(screen) == "→" and screen.contains("moves 0 ")
  expect screen_after("td").contains("Lead your calf") and marked_moves(screen_after("td")) == ""
}

test "with NO_COLOR, a tip's row is still marked" with main {
  run_as_written()
  (Env.vars["TERM"], Env.vars["NO_COLOR"]) = ("xterm", "1")
  screen = terminal_after(["t"])
  expect marked_moves(screen.text()) == "→"
  expect style_at(screen, 47, 18).reverse and not style_at(screen, 47, 17).reverse
}

test "a refusal is shown above the tip, whichever came first" {
  tip = "Tip: go south. 1 move to the sun."
  expect message_on(screen_after("tdddwT")) == [tip, ""]
  screen = screen_after(each("tdddwTw", "tdddwwT"))
  expect message_on(screen) == ["That walrus weighs 6, and you only weigh 5.", tip]
  expect marked_moves(screen) == "↓"
}

test "a tip at the edge of the sea leaves the refusal, and the gauge's row for it" {
  screen = screen_after("aat")
  expect screen.contains("moves 1 ")
  expect message_on(screen) == ["That way is open sea.", "Tip: go east. 6 moves to the sun."]
  expect crop(screen, 46, 17, 34, 1)[0].trim() == "← open sea"
}

test "of equally short ways, a tip takes the first of north, south, west and east" {
  expect screen_after("{to_floe(2)}t").contains("Tip: go south. 10 moves to the sun.")
  expect screen_after("{to_floe(3)}t").contains("Tip: go north. 7 moves to the sun.")
}

test "a tip skips the slides, and hides while they're shown again" {
  var player = Player()
  expect tilt_on(player.press("{to_floe(3)}twas")) != "E23 S6"
  screen = player.press("t")
  expect tilt_on(screen) == "E23 S6" and screen.contains("Tip: go west. 4 moves to the sun.")
  replaying = player.press(" ")
  expect not replaying.contains("Tip:") and marked_moves(replaying) == ""
  expect player.watch_to_end() == screen
}

test "t skips a replay, even if that tip was given before" {
  var player = Player()
  screen = player.press("{one_slide}t")
  expect player.press(" ") != screen and player.press("t") == screen
}

test "a tip outlasts the rules, a small window and keys that do nothing" {
  var player = Player()
  screen = player.press("t")
  expect player.press(each("??", "u", "b", "t", "\r")) == screen
  _ = player.resize((60, 20))
  expect player.resize((80, 24)) == screen
}

test "a tip goes at an undo, a restart or a change of floe" {
  screen = screen_after(each("dtu", "drtu", "tr", "dtr", "tn", "tnp"))
  expect not screen.contains("Tip:") and marked_moves(screen) == ""
}

test "t changes nothing on a lost or won floe, and nor does b on one that can be won" {
  (keys, key) =
    each(("{to_floe(7)}w", "t"), ("{to_floe(7)}wad", "t"), ("dddws", "t"), (one_slide, "b"))
  var player = Player()
  _ = player.press(keys)
  before = copy player.app
  expect not player.press(key).contains("helped") and player.app == before
}

test "the tips win every floe in par" {
  var player = Player()
  for index, level in levels {
    screen = follow_tips(edit player, level.par)
    expect screen.contains("helped  moves {level.par}  par {level.par}")
    expect screen.contains("+".repeat(index + 1) + "·".repeat(11 - index))
    expect screen.contains("That's every floe. Time for a nap.") == (index == 11)
    _ = player.press("\r")
  }
}

test "answers are exact even when a win is far away" {
  set_time_limit(120s)
  var player = Player()
  _ = player.press("paaaaswdaswsasdsdddwwadddaaadassaswdasss")
  _ = player.watch()
  far = player.look()
  expect far.contains("moves 39 ")
    and tilt_on(far) == "E57 S31"
    and not far.contains("can't be won")
  expect player.press("t").contains("Tip: go north. 59 moves to the sun.")
  won = follow_tips(edit player, 59)
  expect won.contains("Your calf is in the sun") and won.contains("moves 98 ")

  _ = player.press("raaaaswdaswsasdsdddwwadddaaadassaswawswswsdssadsdaddddwsaaaddaadswswaawws")
  _ = player.watch()
  expect player.look().contains("moves 72 ")
    and message_on(player.look())[0]
      == "This floe can't be won from here. Press b to go back 9 moves."
  back = player.press("b")
  expect back.contains("moves 63 ") and tilt_on(back) == "E68 S32"
  expect player.press("t").contains("Tip: go west. 61 moves to the sun.")
}
