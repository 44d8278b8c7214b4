import random
import ./keystrokes { avalanche, down, every_key, one_slide, right, to_floe, up }
import ./onlooker { crop, is_asking, message_on, story_on, tilt_on }
import ./plain_solver { solve }
import ./player {
  Player, delays_after, player_in_mid_game, progress_after, score_after, screen_after,
}

test "arrows, WASD and HJKL all solve the first floe" {
  keys = each("{right}{right}{right}{up}{down}", "dddws", "lllkj")
  expect screen_after(keys).contains("Your calf is in the sun!")
}

test "a solved floe takes no more moves" { expect screen_after("dddwsa") == screen_after("dddws") }

test "a refused move says why, until the next one" {
  expect screen_after("ddw").contains("That walrus weighs 7, and you only weigh 5.")
  expect screen_after("ddwd") == screen_after("ddd")
}

test "undo takes back a move, a win or a restart" {
  expect screen_after("du") == screen_after("")
  expect not screen_after("dddwsu").contains("in the sun!")
  expect screen_after("ddr") == screen_after("")
  expect screen_after("ddru") == screen_after("dd")
}

test "n and p change floes, and each keeps its moves and its undo" {
  expect screen_after("n").contains("2. Elbow Room") and screen_after("p").contains("12. The Whole")
  expect screen_after("ddndp") == screen_after("dd")
  expect screen_after("ddnpu") == screen_after("d")
}

test "Enter goes on only after a win" {
  expect screen_after("d\r") == screen_after("d")
  expect screen_after("dddws\r").contains("2. Elbow Room")
}

test "the whole game can be played through" {
  var keys = ""
  for level in levels {
    route = solve(level.floe()) else panic("{level.name} can't be solved")
    for direction in route { keys.add(["w", "s", "a", "d"][Int(direction)]) }
    keys.add("\r")
  }

  screen = screen_after(keys)
  expect screen.contains("************") and screen.contains("That's every floe")
}

test "? shows the rules in full, and the game waits behind them" {
  page = screen_after("?")
  expect page.contains("never slides")
    and page.contains("again.\n\n")
    and page.contains("to go back")
  expect screen_after("d?dur?") == screen_after("d")
  expect screen_after("?\x1b") == screen_after("")
}

test "a slide waits behind the rules too" {
  var player = Player()
  before = player.press(avalanche)
  _ = player.press("?")
  expect player.watch().size == 1 and player.press("?") == before
  expect player.watch_to_end() == screen_after(avalanche)
}

test "a win in par is said to be the best there is" {
  expect screen_after("dddws")
    .contains("It can't be done in fewer moves.\nPress Enter for the next floe.")
}

test "the rules page names Space, which the row of keys has no room for" {
  expect screen_after("?").contains("Press Space to watch the last slides again.")
}

test "the rules page explains t, b and the three marks" {
  for part in ["Press t", "press b", "* solved", "o solved", "+ solved"] {
    expect screen_after("?").contains(part)
  }
}

test "y goes forward as far as the player had got, and u undoes it again" {
  expect screen_after("y") == screen_after("")
  expect progress_after("ddduuy") == "moves 2 W7 S2"
  expect progress_after("ddduuyY") == "moves 3 E1 S2"
  expect screen_after("ddduuyYy") == screen_after("ddduuyY")
  expect progress_after("ddduuyYyu") == "moves 2 W7 S2"
}

test "holding u too long loses nothing" {
  expect screen_after("ddduuuuuuyyy") == screen_after("ddd")
}

test "a move forgets what there was to redo, even if it's the same one" {
  expect progress_after("ddduuwy") == "moves 2 W12 N3"
  expect progress_after("ddduudy") == "moves 2 W7 S2"
}

test "r forgets what there was to redo, even at move 0" {
  expect screen_after(each("ddduury", "dury", "drwury")) == screen_after("")
}

test "each floe keeps its own moves to redo, through the rules and a refused move" {
  expect screen_after("ddduuny") == screen_after("ddduun")
  expect screen_after("ddduunsp?y?") == screen_after("ddduu")
  expect screen_after("ddduunsp?y?a").contains("You won't take your calf back into the water.")
  expect progress_after("ddduunsp?y?ay") == "moves 2 W7 S2"
  expect screen_after("ddduunsp?y?ay") == screen_after("dd")
}

test "no key but a move or r forgets what there is to redo" {
  for key in every_key {
    is_move = key.size > 1 or "wasdhjkl".contains(key.lower_ascii())
    if is_move or key is "r" | "R" | "q" | "Q" | "\x03" { continue }
    if key == "\x1a" { continue }  // A Player can't be resumed, so main.tests tries Ctrl-Z.
    way_back = match key {
      "n" | "N" => "p"
      "p" | "P" => "n"
      "?" => "?"
      else => ""
    }

    var player = Player()
    for keys in ["ddduu", key[..], way_back] { _ = player.press(keys) }
    expect tilt_on(player.press("yyy")) == "E1 S2"
  }
}

test "a move key on a solved floe forgets nothing" {
  expect screen_after("dddwsrwuuayy") == screen_after("dddwsrw")
}

test "an undone restart is redone in its turn, and then the moves that followed it" {
  expect progress_after("dddrwuu") == "moves 3 E1 S2"
  expect screen_after("dddrwuuy") == screen_after("")
  expect screen_after("dddrwuuyy") == screen_after("w")
  expect screen_after("dddrwuuyy").contains("moves 1 ")
  expect progress_after("dddrwuuyyuu") == "moves 3 E1 S2"
}

test "a redone restart clears a refusal, and has nothing to replay" {
  expect screen_after("ddruw").contains("That walrus weighs 7")
  expect screen_after("ddruwy") == screen_after("")
  expect screen_after("{one_slide}ruuyy ") == screen_after(to_floe(3))
    and delays_after("{one_slide}ruuyy ") == []
}

test "a redone move shows its slides and story as it first did, and Space replays them" {
  var player = Player()
  _ = player.press(one_slide)
  first_time = player.watch()
  expect tilt_on(player.press("uy")) == "E16 S6"
  expect player.watch() == first_time
  expect tilt_on(player.look()) == "E23 S6"
  expect story_on(player.look()) == ["7 slides east"]
  _ = player.press(" ")
  expect player.watch() == first_time
}

test "a move that's undone and redone in mid-slide gets its full delay again" {
  var player = Player()
  _ = player.press(avalanche)
  _ = player.idle(300ms)
  _ = player.press("uy")
  expect player.wait() == 400ms
}

test "during a slide, y acts at once" {
  expect progress_after("{one_slide}auuyy") == "moves 4 E15 S7"
}

test "with nothing to redo, y leaves the slides, a refusal and a tip as they are" {
  var player = Player()
  screen = player.press(each(avalanche, "{one_slide}uy", "ddw", "t"))
  before = copy player.app
  expect player.press("y") == screen and player.app == before
}

test "redoing a winning move shows the win again" {
  expect score_after("wsdddwsuy") == "o··········· moves 7 par 5"
  expect message_on(screen_after("wsdddwsuy"))[0]
    == "Your calf is in the sun! It can be done in 2 moves fewer."
  expect screen_after("wsdddwsuy\r").starts_with("2. Elbow Room")
}

test "2,000 moves can be undone and redone" {
  set_time_limit(120s)
  var player = Player()
  played = player.press("ws".repeat(1000))
  expect player.press("u".repeat(2000)).contains("moves 0 ")
  expect player.press("y".repeat(2000)) == played and played.contains("moves 2000 ")
}

test "q asks first when any floe has a mark, or anything to undo or redo" {
  // The last two leave nothing but a mark.
  keys = each("dq", "duq", "drq", "dnq", "dddwsQ", "dddwsuuuuurnq", "tdddwsuuuuurq")
  var player = Player()
  screen = player.press(keys)
  expect not player.has_quit() and is_asking(screen)
  _ = player.press(each("y", "Y"))
  expect player.has_quit()
}

test "q quits at once when there's nothing to lose" {
  var player = Player()
  _ = player.press(each("q", "nq", "?q", "tq", "durq"))
  expect player.has_quit()
}

test "the game's other keys do nothing while it asks, and n plays on" {
  var player = Player()
  before = player.press("ddduut")
  asked = player.press("q")
  expect player.press("qqwurtbp? \r") == asked and is_asking(asked) and asked.contains("moves 1 ")
  expect player.press("n") == before
  for part in ["q quit", "1. Hauling Out", "helped  moves 1 ", "Tip: go east."] {
    expect before.contains(part)
  }

  redone = player.press("y")
  expect redone.contains("moves 2 ") and tilt_on(redone) == "W7 S2" and not player.has_quit()
}

test "the question shows on the rules page, and Esc takes away only the question" {
  var player = Player()
  asked = player.press("d?q")
  expect is_asking(asked) and crop(asked, 0, 0, 80, 23) == crop(screen_after("d?"), 0, 0, 80, 23)
  expect player.press("\x1b") == screen_after("d?")
  expect player.press("\x1b") == screen_after("d")
}

test "a slide waits behind the question, and then gets its full delay" {
  var player = Player()
  _ = player.press("{one_slide}q")
  expect tilt_on(player.idle(2s)) == "E16 S6" and tilt_on(player.press("n")) == "E16 S6"
  _ = player.idle(300ms)
  _ = player.press("qn")
  expect player.wait() == 400ms
  _ = player.watch()
  expect tilt_on(player.look()) == "E23 S6" and player.look().contains("7 slides east")
}

test "being asked and saying no changes nothing, whatever comes between" (seed: u64) {
  set_time_limit(120s)
  var rng = random.new(seed), player = player_in_mid_game(seed)
  if not player.app.has_play_to_lose() { return }
  (before, screen) = (copy player.app, player.look())
  asked = player.press("q")
  keys = every_key.filter(key => key is not "y" | "Y" | "n" | "N" | "\x1b" | "\x03" | "\x1a")
  for key in keys { expect player.press(key) == asked and not player.has_quit() }
  expect player.idle(20s) == asked and is_asking(asked)
  expect player.press(["n", "N", "\x1b"][rng.below(3)]) == screen and player.app == before
}
