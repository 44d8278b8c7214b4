import ./chart { Direction }
import ./game { take_turn }
import ./levels { levels }
import ./picture

test "a replay ends just where the turn did" (moves: List<Direction>) {
  var here = levels[each(0..levels.size)].floe()
  for direction in moves {
    turn = take_turn(here, direction) catch _ { continue }
    var replay = Replay(turn)
    while replay.is_playing() { replay.advance() }
    expect replay.floe == turn.settled and replay.shown == turn.shifts
    here = turn.settled
  }
}

test "a slide of several squares is told as one" {
  var replay = Replay(take_turn(picture.read("2 . . . c M .", 11), :east))
  replay.advance()
  expect replay.is_mid_slide()
  while replay.is_playing() { replay.advance() }
  expect replay.shown.size == 4
  expect replay.story().map(shift => (shift.from.east, shift.to.east)) == [(-3, 1)]
}
