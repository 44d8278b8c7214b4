// Undo, restart and redo.
import /src/keystrokes { avalanche, every_key, one_slide, to_floe }
import /src/main { last_frame, terminal_text_after }
import /src/onlooker { message_on, story_on, tilt_on }
import /src/player { Player, delays_after, progress_after, score_after, screen_after }

test "undo takes back a move, a win or a restart" {
  expect screen_after("du") == screen_after("")
  expect not screen_after("dddwsu").contains("in the sun!")
  expect screen_after("ddr") == screen_after("")
  expect screen_after("ddru") == screen_after("dd")
}

test "y goes forward as far as the player had got, and u undoes it again" {
  expect screen_after("y") == screen_after("")
  expect progress_after("ddduuy") == "moves 2 W7 S2"
  expect progress_after("ddduuyY") == "moves 3 E1 S2"
  expect screen_after("ddduuyYy") == screen_after("ddduuyY")
  expect progress_after("ddduuyYyu") == "moves 2 W7 S2"
}

test "holding u too long loses nothing" {
  expect screen_after("ddduuuuuuyyy") == screen_after("ddd")
}

test "2,000 moves can be undone and redone" {
  set_time_limit(120s)
  var player = Player()
  played = player.press("ws".repeat(1000))
  expect player.press("u".repeat(2000)).contains("moves 0 ")
  expect player.press("y".repeat(2000)) == played and played.contains("moves 2000 ")
}

test "an undone restart is redone in its turn, and then the moves that followed it" {
  expect progress_after("dddrwuu") == "moves 3 E1 S2"
  expect screen_after("dddrwuuy") == screen_after("")
  expect screen_after("dddrwuuyy") == screen_after("w")
  expect screen_after("dddrwuuyy").contains("moves 1 ")
  expect progress_after("dddrwuuyyuu") == "moves 3 E1 S2"
}

test "a redone restart clears a refusal, and has nothing to replay" {
  expect screen_after("ddruw").contains("That walrus weighs 7")
  expect screen_after("ddruwy") == screen_after("")
  expect screen_after("{one_slide}ruuyy ") == screen_after(to_floe(3))
    and delays_after("{one_slide}ruuyy ") == []
}

test "redoing a winning move shows the win again" {
  expect score_after("wsdddwsuy") == "o··········· moves 7 par 5"
  expect message_on(screen_after("wsdddwsuy"))[0]
    == "Your calf is in the sun! It can be done in 2 moves fewer."
  expect screen_after("wsdddwsuy\r").starts_with("2. Elbow Room")
}

test "a redone move shows its slides and story as it first did, and Space replays them" {
  var player = Player()
  _ = player.press(one_slide)
  first_time = player.watch()
  expect tilt_on(player.press("uy")) == "E16 S6"
  expect player.watch() == first_time
  expect tilt_on(player.look()) == "E23 S6"
  expect story_on(player.look()) == ["7 slides east"]
  _ = player.press(" ")
  expect player.watch() == first_time
}

test "a move that's undone and redone in mid-slide gets its full delay again" {
  var player = Player()
  _ = player.press(avalanche)
  _ = player.idle(300ms)
  _ = player.press("uy")
  expect player.wait() == 400ms
}

test "during a slide, y acts at once" {
  expect progress_after("{one_slide}auuyy") == "moves 4 E15 S7"
}

test "with nothing to redo, y leaves the slides, a refusal and a tip as they are" {
  var player = Player()
  screen = player.press(each(avalanche, "{one_slide}uy", "ddw", "t"))
  before = copy player.app
  expect player.press("y") == screen and player.app == before
}

test "a move forgets what there was to redo, even if it's the same one" {
  expect progress_after("ddduuwy") == "moves 2 W12 N3"
  expect progress_after("ddduudy") == "moves 2 W7 S2"
}

test "r forgets what there was to redo, even at move 0" {
  expect screen_after(each("ddduury", "dury", "drwury")) == screen_after("")
}

test "each floe keeps its own moves to redo, through the rules and a refused move" {
  expect screen_after("ddduuny") == screen_after("ddduun")
  expect screen_after("ddduunsp?y?") == screen_after("ddduu")
  expect screen_after("ddduunsp?y?a").contains("You won't take your calf back into the water.")
  expect progress_after("ddduunsp?y?ay") == "moves 2 W7 S2"
  expect screen_after("ddduunsp?y?ay") == screen_after("dd")
}

test "no key but a move or r forgets what there is to redo" {
  for key in every_key {
    is_move = key.size > 1 or "wasdhjkl".contains(key.lower_ascii())
    if is_move or key is "r" | "R" | "q" | "Q" | "\x03" { continue }
    if key == "\x1a" { continue }  // A Player can't be resumed, so the last test tries Ctrl-Z.
    way_back = match key {
      "n" | "N" => "p"
      "p" | "P" => "n"
      "?" => "?"
      else => ""
    }

    var player = Player()
    for keys in ["ddduu", key[..], way_back] { _ = player.press(keys) }
    expect tilt_on(player.press("yyy")) == "E1 S2"
  }
}

test "a move key on a won floe forgets nothing" {
  expect screen_after("dddwsrwuuayy") == screen_after("dddwsrw")
}

test "y still redoes after Ctrl-Z has suspended the game" with main {
  run_as_written()
  expect terminal_text_after(["ddduu", "\x1a", "yy"]).contains("moves 1 ")  // as it was suspended
  left_at = Stdout.out.find_bytes("\x1b[?1049l") else panic("it never left the screen")
  expect last_frame(left_at + 1).text().contains("moves 3 ")
}
