// One floe being played: whole turns, and the history that undo and redo go through.
import ./chart { Direction, center }
import ./floe { Floe, Shift, same_animals }
import ./rulebook { scene }
import ./solver { Solver, can_be_won }

// All that one move does. The gauge looks at these, and the game plays them.
pub type Turn {
  pub readonly shove: Shift?,
  pub readonly moved: Floe,  // after the mother's move, and before the tilt has acted
  pub readonly shifts: List<Shift>,
  pub readonly settled: Floe,
}
  claim scene(@moved).settles_by(@shifts, scene(@settled))

pub fn take_turn(before: Floe, direction: Direction) -> Turn {
  claim terminates
  claim never panics
  claim fails == (scene(before).refusal(direction) is not none)
  claim if succeeds {
    scene(before).moves_by(direction, result.shove, scene(result.moved))
  }

  claim if succeeds {
    result.settled.next_shift() is none and same_animals(result.settled.herd, before.herd)
  }

  var moved = before
  shove = moved.move_mother(direction)
  var settled = moved
  shifts = settled.settle()
  Turn { shove, moved, shifts, settled }
}

// Whether the calf is on the sun now. A floe that has ever been won is called solved.
pub fn is_won(floe: Floe) -> Bool {
  claim result == (floe.calf.east == 0 and floe.calf.south == 0)

  floe.calf == center
}

pub data Position {
  floe: Floe,
  moves: Size,
  lost_moves: Size = 0,          // the fewest undos that reach a position that can be won
  is_helped: Bool = false,       // whether the try has had a tip
  last_move: Direction? = none,  // the one that led here, unless this begins a try
}

// A try is the play from a floe's first position, which is reached at the outset or by a restart.
pub fn Position.begins_try(self) -> Bool {
  claim result == (@moves == 0)

  @moves == 0
}

// Undoing a move keeps the try's help. Undoing a restart returns to the earlier try as it was.
pub spec fn undone(now: Position, last: Position) -> Position {
  undoes_restart = now.begins_try()
  if undoes_restart { last } else { Position { ..last, is_helped: now.is_helped } }
}

// Redoing a move keeps the try's help. Redoing a restart returns to the later try as it was left.
pub spec fn redone(now: Position, next: Position) -> Position {
  redoes_restart = next.begins_try()
  if redoes_restart { next } else { Position { ..next, is_helped: now.is_helped } }
}

pub type Game {
  pub readonly start: Floe,
  pub readonly now: Position,
  pub readonly past: List<Position> = [],
  pub readonly future: List<Position> = [],  // what undo took away, with the next to redo last
  solver: Solver,
}
  claim every method { @start == old @start }

  // This is why a restart has nothing to do at the start of a try.
  claim if @now.begins_try() { @now.floe == @start }
  claim every position in @past {
    if position.begins_try() { position.floe == @start }
  }
  claim every position in @future {
    if position.begins_try() { position.floe == @start }
  }

  claim counts_lost_moves(@now, @past.last())
  claim every i, position in @past { counts_lost_moves(position, @past.get(i - 1)) }
  claim every i, position in @future { counts_lost_moves(position, @future.get(i + 1) else @now) }

  // The past, the present and the future are one line of play.
  claim follows(@now, @past.last())
  claim every i, position in @past { follows(position, @past.get(i - 1)) }
  claim every i, position in @future { follows(position, @future.get(i + 1) else @now) }

// A position begins a try, or else is where its last move leads from the one before it.
spec fn follows(position: Position, previous: Position?) -> Bool {
  if position.begins_try() { return position.last_move is none }
  previous is some(before)
    and position.last_move is some(way)
    and position.moves == before.moves + 1
    and solver.after(before.floe, way) == position.floe
}

// A position counts one more than the one before it if it can't be won, and otherwise 0. The first
// position is taken to be one that can.
spec fn counts_lost_moves(position: Position, previous: Position?) -> Bool {
  if position.begins_try() or can_be_won(position.floe) {
    position.lost_moves == 0
  } else {
    previous is some(before) and position.lost_moves == before.lost_moves + 1
  }
}

pub fn Game.new(start: Floe, take solver: Solver = Solver()) -> Game {
  Game { start, now: Position { floe: start, moves: 0 }, solver }
}

pub fn Game.play(edit self, direction: Direction) -> Turn {
  claim fails == (scene(old @now.floe).refusal(direction) is not none)
  claim if fails { self == old self }
  claim if succeeds {
    @past == old @past + [old @now] and @now.moves == old @now.moves + 1
  }

  claim if succeeds { @future.is_empty() and @now.last_move == direction }
  claim @now.is_helped == old @now.is_helped
  claim if succeeds {
    result == take_turn(old @now.floe, direction) and @now.floe == result.settled
  }

  turn = take_turn(@now.floe, direction)

  // All that follows a lost position is lost, so that takes no search.
  proof solver.is_won_through(@now.floe, turn.settled)
  can_win = @now.lost_moves == 0 and @solver.can_win(turn.settled)
  lost_moves = if can_win { 0 } else { @now.lost_moves + 1 }
  @go_to(Position {
    floe: turn.settled,
    moves: @now.moves + 1,
    lost_moves,
    is_helped: @now.is_helped,
    last_move: direction,
  })

  turn
}

pub fn Game.accept_help(edit self) { @now.is_helped = true }

// Starting again can be undone, like a move.
pub fn Game.restart(edit self) {
  claim @now.floe == old @start and @now.begins_try() and not @now.is_helped
  claim @past == if (old @now).begins_try() { old @past } else { old @past + [old @now] }
  claim @future.is_empty()

  first = Position { floe: @start, moves: 0 }
  if @now.begins_try() { (@now, @future) = (first, []) } else { @go_to(first) }
}

fn Game.go_to(edit self, take next: Position) {
  proved require not next.begins_try() or next.floe == @start
  proved require counts_lost_moves(next, @now) and follows(next, @now)

  @past.push(replace(edit @now, next))
  @future.clear()
}

// Returns false if there's nothing to undo.
pub fn Game.undo(edit self) -> Bool {
  claim result == not (old @past).is_empty()
  claim if (old @past).last() is some(last) {
    @past + [last] == old @past
      and @now == undone(old @now, last)
      and @future == old @future + [old @now]
  } else {
    self == old self
  }

  var last = @past.pop() else return false
  undoes_restart = @now.begins_try()
  if not undoes_restart { last.is_helped = @now.is_helped }
  @future.push(replace(edit @now, last))
  true
}

// Returns false if there's nothing to redo.
pub fn Game.redo(edit self) -> Bool {
  claim result == not (old @future).is_empty()
  claim if (old @future).last() is some(next) {
    @future + [next] == old @future
      and @now == redone(old @now, next)
      and @past == old @past + [old @now]
  } else {
    self == old self
  }

  var next = @future.pop() else return false
  redoes_restart = next.begins_try()
  if not redoes_restart { next.is_helped = @now.is_helped }
  @past.push(replace(edit @now, next))
  true
}

// Works out again the turn that led here. Returns none at the start of a try.
pub fn Game.last_turn(self) -> Turn? {
  claim (result is none) == @now.begins_try()
  claim if result is some(turn) {
    turn.settled == @now.floe
      and @past.last() is some(before)
      and @now.last_move is some(way)
      and turn == take_turn(before.floe, way)
  }

  if @now.begins_try() { return none }
  direction = @now.last_move else panic("a move led here")
  before = @past.last() else panic("a move leaves a position to go back to")
  take_turn(before.floe, direction) catch _ { panic("that move was played from there") }
}
