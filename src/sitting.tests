// Presses keys at random, and after each one compares the whole screen with a plain version of a
// sitting. That keeps the keys that were pressed on each floe, where the real one keeps positions.
import random
import extra/tui
import ./chart { Direction }
import ./floe { Floe, Refusal, Shift }
import ./game { Turn, is_won, take_turn }
import ./keystrokes { to_floe }
import ./levels { levels }
import ./onlooker { crop, expect_board_shows, expect_gauge_shows, marked_moves, style_at, words_in }
import ./player { Player }
import ./plain_solver { solve }

type Step = move(Direction) | restart

type Sitting {
  current: Int = 0,
  steps: List<List<Step>> = List.filled(12, []),
  undone_steps: List<List<Step>> = List.filled(12, []),
  marks: List<Text> = List.filled(12, "·"),
  helped_tries: Set<(Int, Int)> = Set(),
  refusal: Refusal? = none,
  turn: Turn? = none,
  shifts_shown: Int = 0,
  tip_route: List<Direction> = [],
}

// The moves since the floe was last started.
fn Sitting.moves(self) -> List<Direction> {
  var moves = List<Direction>()
  for step in @steps[@current] {
    if step is :move(direction) { moves.push(direction) } else { moves.clear() }
  }

  moves
}

fn Sitting.floe(self, undos: Int = 0) -> Floe {
  var here = levels[@current].floe()
  moves = @moves()
  for direction in moves[..moves.size - undos] { here = take_turn(here, direction).settled }
  here
}

fn Sitting.undos_needed(self) -> Int {
  var undos = 0
  while solve(@floe(undos)) is none { undos += 1 }
  undos
}

// A try is known by its floe, and by the number of restarts that led to it.
fn Sitting.this_try(self) -> (Int, Int) {
  (@current, @steps[@current].count(step => step is :restart))
}

fn Sitting.is_helped(self) -> Bool { @helped_tries.has(@this_try()) }

fn Sitting.shift_count(self) -> Int { @turn?.shifts.size else 0 }
fn Sitting.is_sliding(self) -> Bool { @shifts_shown < @shift_count() }

fn Sitting.move(edit self, direction: Direction) {
  @shifts_shown = @shift_count()
  if is_won(@floe()) { return }
  turn = take_turn(@floe(), direction) catch reason {
    @refusal = reason
    return
  }

  (@turn, @refusal, @shifts_shown, @tip_route) = (turn, none, 0, [])
  @steps[@current].push(:move(direction))
  @undone_steps[@current].clear()
  if not is_won(@floe()) { return }
  if @is_helped() {
    if @marks[@current] == "·" { @marks[@current] = "+" }
  } else if @marks[@current] != "*" {
    @marks[@current] = if @moves().size == levels[@current].par { "*" } else { "o" }
  }
}

fn Sitting.visit(edit self, index: Int) {
  (@current, @turn, @refusal, @tip_route) = (index % 12, none, none, [])
}

fn Sitting.undo(edit self) {
  @refusal = none
  step = @steps[@current].pop() else return
  @undone_steps[@current].push(step)
  @visit(@current)
}

// A move is simply played again, and may earn a mark again.
fn Sitting.redo(edit self) {
  var rest = copy @undone_steps[@current]
  step = rest.pop() else return
  if step is :move(direction) {
    @move(direction)
  } else {
    @steps[@current].push(:restart)
    @visit(@current)
  }

  @undone_steps[@current] = rest
}

fn Sitting.press(edit self, key: Str) {
  match key {
    "w" | "W" | "k" | "K" | "\x1b[A" => @move(:north)
    "s" | "S" | "j" | "J" | "\x1b[B" => @move(:south)
    "a" | "A" | "h" | "H" | "\x1b[D" => @move(:west)
    "d" | "D" | "l" | "L" | "\x1b[C" => @move(:east)
    "u" | "U" | "z" | "Z" | "\x7f" | "\x08" => @undo()
    "y" | "Y" => @redo()
    "b" | "B" => for _ in 0..@undos_needed() { @press("u") }
    "r" | "R" => {
      if not @moves().is_empty() { @steps[@current].push(:restart) }
      @undone_steps[@current].clear()
      @helped_tries.swap_remove(@this_try())
      @visit(@current)
    }
    "t" | "T" => if solve(@floe()) is some(route) and not route.is_empty() {
      (@tip_route, @shifts_shown) = (route, @shift_count())
      @helped_tries.add(@this_try())
    }
    " " => @shifts_shown = 0
    "n" | "N" => @visit(@current + 1)
    "p" | "P" => @visit(@current + 11)
    "\r" if is_won(@floe()) => {
      if (@marks + @marks)[@current..].find("·") is some(ahead) { @visit(@current + ahead) }
    }
    else => {}
  }
}

// The floe as far as the last turn has been shown.
fn Sitting.shown_floe(self) -> Floe {
  turn = @turn else return @floe()
  var shown = turn.moved
  for _ in 0..@shifts_shown { _ = shown.advance() }
  shown
}

fn Sitting.story(self) -> List<Text> {
  turn = @turn else return []
  shove: List<Shift> = if turn.shove is some(shift) { [shift] } else { [] }
  shifts = shove + turn.shifts[..@shifts_shown]
  var events = List<Text>()
  for at, shift in shifts {
    if shifts.get(at + 1) is some(next) and (next.who, next.cause) == (shift.who, shift.cause) {
      continue
    }

    action = match shift.cause {
      :shove(way) => "is shoved {way.name}"
      :slide(way) => "slides {way.name}"
      :haul_out => "hauls out"
    }

    splash = if turn.moved.slab.ground(shift.to) is :water { ", splash!" } else { "" }
    events.push("{turn.moved.herd[shift.who].weight} {action}{splash}")
  }

  events
}

// The story is whole, or else says that it isn't. It loses only whole events, from its start, and
// no more of them than it has to.
fn expect_story_tells(story: Str, events: [Text]) {
  told = story.strip_prefix("… › ") else {
    expect story == events.join(" › ")
    return
  }

  lost = events.size - told.split_text(" › ").size
  expect lost > 0 and told == events[lost..].join(" › ")
  longer = if lost == 1 { events.join(" › ") } else { "… › {events[lost - 1]} › {told}" }
  expect tui.wrap([tui.Run { text: longer }], 80).size > 2
}

fn Sitting.tip_way(self) -> Direction? {
  if @is_sliding() { none } else { @tip_route.first() }
}

fn Sitting.message(self) -> Text {
  if is_won(@floe()) and not @is_sliding() { return @congratulations() }
  var rows = List<Text>()
  if @refusal is some(reason) { rows.push(excuse(reason)) }
  undos = if @is_sliding() { 0 } else { @undos_needed() }
  if undos > 0 {
    rows.push("This floe can't be won from here. Press b to go back {in_moves(undos)}.")
  }

  if @tip_way() is some(way) {
    rows.push("Tip: go {way.name}. {in_moves(@tip_route.size)} to the sun.")
  }

  if rows.is_empty() { levels[@current].hint } else { rows.join(" ") }
}

fn in_moves(count: Int) -> Text { count.with_noun("move", "moves") }

fn Sitting.congratulations(self) -> Text {
  next = if @marks.has("·") {
    "Press Enter for the next floe."
  } else {
    "That's every floe. Time for a nap."
  }

  if @is_helped() {
    return "Your calf is in the sun, with help! Press r to try it alone. {next}"
  }

  match @moves().size - levels[@current].par {
    0 => "Your calf is in the sun! It can't be done in fewer moves. {next}"
    spare => "Your calf is in the sun! It can be done in {in_moves(spare)} fewer. {next}"
  }
}

fn excuse(reason: Refusal) -> Text {
  match reason {
    :open_sea => "That way is open sea."
    :hummock => "That hummock is too steep to climb."
    :stays_on_ice => "You won't take your calf back into the water."
    :too_heavy(weight) => "That walrus weighs {weight}, and you only weigh 5."
    :no_room => "There's no room behind that walrus."
  }
}

fn Sitting.expect_on_screen(self, edit player: Player) {
  frame = player.frame()
  screen = frame.text()
  level = levels[@current]
  score = "{if @is_helped() { "helped " } else { "" }}moves {@moves().size} par {level.par}"
  expect words_in(screen, 0, 0, 80, 1) == "{@current + 1}. {level.name} {@marks.join("")} {score}"
  for index in 0..12 {
    expect style_at(frame, 33 + index, 0).reverse == (index == @current)
  }

  can_move = not is_won(@floe()) and not @is_sliding()
  shifts = if @turn is some(turn) { turn.shifts[..@shifts_shown] } else { [] }
  expect_board_shows(crop(screen, 0, 1, 45, 18).join("\n"), @shown_floe(), shifts)
  expect_gauge_shows(crop(screen, 47, 1, 33, 18).join("\n"), @shown_floe(), can_move)
  expect marked_moves(screen) == (@tip_way().map(way => ["↑", "↓", "←", "→"][Int(way)]) else "")
  runs = frame.runs()
  for row, way in Direction.all {
    expect runs[15 + row].any(run => run.style.reverse) == (@tip_way() == way)
  }

  expect_story_tells(words_in(screen, 0, 19, 80, 2), @story())
  expect words_in(screen, 0, 21, 80, 2) == @message()
}

fn press(edit player: Player, edit sitting: Sitting, key: Str) {
  _ = player.press(key)
  sitting.press(key)
  sitting.expect_on_screen(edit player)
}

fn watch_one_shift(edit player: Player, edit sitting: Sitting) {
  expect (player.wait() is not none) == sitting.is_sliding()
  if sitting.is_sliding() {
    sitting.shifts_shown += 1
    sitting.expect_on_screen(edit player)
  }
}

const move_keys = ["w", "s", "a", "d", "k", "j", "h", "l", "\x1b[A", "\x1b[B", "\x1b[D", "\x1b[C"]

const other_keys = [
  "u", "z", "\x7f", "\x08", "r", " ", " ", "n", "p", "\r", "x", "b", "t", "t", "y",
]

test "the screen follows a plain version of the sitting, whatever is pressed" (seed: u64) {
  set_time_limit(120s)
  var rng = random.new(seed), player = Player(), sitting = Sitting {}
  for _ in 0..rng.below(12) { press(edit player, edit sitting, "n") }
  for _ in 0..50 {
    keys = if rng.below(5) == 0 { other_keys[..] } else { move_keys[..] }
    key = keys[rng.below(keys.size)]
    has_caps_lock = rng.below(3) == 0
    press(edit player, edit sitting, if has_caps_lock { key.upper_ascii() } else { key })
    for _ in 0..rng.below(4) { watch_one_shift(edit player, edit sitting) }
  }
}

// Random keys seldom leave anything to redo.
test "the screen is right however redos are mixed with other keys" (seed: u64) {
  set_time_limit(120s)
  var rng = random.new(seed), player = Player(), sitting = Sitting {}
  for _ in 0..rng.below(12) { press(edit player, edit sitting, "n") }
  for keys in ["wasdwasdwasdrt", "uuuuubyt", "yyyyyyuubt np\r", "yyyyuuuwasdrnp"] {
    for _ in 0..8 {
      press(edit player, edit sitting, "{Char(keys[rng.below(keys.size)])}")
      for _ in 0..rng.below(3) { watch_one_shift(edit player, edit sitting) }
    }
  }
}

// Random keys seldom win.
fn win(edit player: Player, edit sitting: Sitting) {
  for direction in solve(sitting.floe()) else panic("it can't be solved") {
    press(edit player, edit sitting, move_keys[Int(direction)])
    while sitting.is_sliding() { watch_one_shift(edit player, edit sitting) }
  }
}

test "the screen is right all the way through each floe, and undo leaves its mark" {
  var player = Player(), sitting = Sitting {}
  for _ in 0..each(0..12) { press(edit player, edit sitting, "n") }
  win(edit player, edit sitting)
  for key in [" ", "a", "r", "u", "\r", "p", "u", "\r"] { press(edit player, edit sitting, key) }
  expect sitting.marks[sitting.current] == "*"
}

test "the screen is right all the way through a long chain of slides" {
  var player = Player(), sitting = Sitting {}
  (number, moves) = each((3, "aaaaa"), (4, "dwd"), (7, "aawdd"), (8, "ssas"), (12, "asaadss"))
  for key in "{to_floe(number)}{moves}".chars {
    press(edit player, edit sitting, "{key}")
    while sitting.is_sliding() { watch_one_shift(edit player, edit sitting) }
  }

  expect crop(player.look(), 0, 19, 1, 1) == ["…"]
}

test "Enter passes over solved floes" {
  var player = Player(), sitting = Sitting {}
  press(edit player, edit sitting, "n")
  win(edit player, edit sitting)
  for key in ["p", "w"] { press(edit player, edit sitting, key) }
  win(edit player, edit sitting)
  press(edit player, edit sitting, "\r")
  expect player.look().starts_with("3. ") and player.look().contains("o*··········")
}

test "the marks are right however tips, undos and restarts are mixed with wins" (seed: u64) {
  set_time_limit(120s)
  var rng = random.new(seed), player = Player(), sitting = Sitting {}
  bursts = ["t", "u", "uuuuu", "r", "r", "ru", "ws", "np", "y", "yyyyy", "uty", "rtuy"]
  for _ in 0..12 {
    if rng.below(3) == 0 {
      press(edit player, edit sitting, "b")
      win(edit player, edit sitting)
    } else {
      for key in bursts[rng.below(bursts.size)].chars { press(edit player, edit sitting, "{key}") }
    }
  }
}

test "an undo with nothing to undo leaves the tip" {
  var player = Player(), sitting = Sitting {}
  for key in ["t", "u"] { press(edit player, edit sitting, key) }
  expect marked_moves(player.look()) == "→"
}
