// The state of a sitting, and what the player can do to it. It knows nothing about the screen.
part proofs/redo

import ./chart { Direction }
import ./floe { Floe, Refusal }
import ./game { Game, Position, is_won, redone, take_turn, undone }
import ./levels { Level, levels }
import ./replay { Replay }
import ./rulebook { scene }
import ./solver { Tip, can_be_won, find_tip, is_best }

pub type LevelIndex = Int where 0 <= it < levels.size

pub type App {
  games: List<Game>,  // one for each level, so that leaving a floe loses nothing
  pub readonly current: LevelIndex = 0,
  pub readonly solved: List<Bool>,  // whether each level has been won, with help or without
  pub readonly best: List<Size?>,   // the fewest moves in which each has been won without help
  pub readonly refusal: Refusal? = none,
  pub readonly replay: Replay? = none,  // of the latest move
  pub readonly tip: Tip? = none,
  pub is_reading_rules: Bool = false,
  pub is_confirming_quit: Bool = false,
} where games.size == levels.size and solved.size == levels.size and best.size == levels.size
  // A replay is never left over from another position.
  claim if @replay is some(replay) { replay.turn.settled == @games[@current].now.floe }

  // Nor is a tip, and none is had without the try being helped.
  claim if @tip is some(tip) {
    is_best(@games[@current].now.floe, tip) and @games[@current].now.is_helped
  }

  // Only a solved floe has a score.
  claim every i in 0..levels.size { @best[i] is none or @solved[i] }

  // Play on one floe leaves the others as they were.
  claim every method {
    every i in 0..levels.size {
      i == old @current
        or (@games[i] == (old @games)[i]
          and @best[i] == (old @best)[i]
          and @solved[i] == (old @solved)[i])
    }
  }

  claim every method except [move, undo, redo, go_back, restart, give_tip] { @games == old @games }
  claim every method except [change_floe, go_on] { @current == old @current }
  claim every method except [move] { @best == old @best and @solved == old @solved }

  // A solved floe stays solved.
  claim every method {
    every i, was_solved in old @solved {
      if was_solved { @solved[i] }
    }
  }

  // Nothing that's done in a helped try earns a score, or costs one.
  claim every method {
    if (old @games)[old @current].now.is_helped { @best == old @best }
  }

  // A best score is never lost or made worse.
  claim every method {
    every i, before in old @best {
      if before is some(moves) { @best[i] is some(fewest) and fewest <= moves }
    }
  }

pub fn App.new() -> App {
  claim every i, game in result.games {
    game.start == levels[i].floe()
      and game.now.moves == 0
      and game.past.is_empty()
      and game.future.is_empty()
  }

  claim every score in result.best { score is none }
  claim not result.solved.has(true)

  App {
    games: levels.map(level => Game(level.floe(), level.solver())),
    solved: List.filled(levels.size, false),
    best: List.filled(levels.size, none),
  }
}

pub fn App.level(self) -> read Level { levels[@current] }
pub fn App.game(self) -> read Game { @games[@current] }
pub fn App.is_won(self) -> Bool { is_won(@game().now.floe) }

pub fn App.is_sliding(self) -> Bool {
  claim result == (@replay is some(replay) and replay.shown != replay.turn.shifts)

  @replay is some(replay) and replay.is_playing()
}

// While a slide is being shown, this is behind the game.
pub fn App.shown_floe(self) -> read Floe {
  claim @is_sliding() or result == @games[@current].now.floe
  claim if @replay is some(replay) {
    scene(result) == scene(replay.turn.moved).after_all(replay.shown)
  }

  if @replay is some(replay) { replay.floe } else { @game().now.floe }
}

pub fn App.show_next_shift(edit self) {
  claim if (old @replay) is some(before) and before.is_playing() {
    @replay is some(after)
      and after.turn == before.turn
      and after.shown.size == before.shown.size + 1
  }

  if edit @replay is some(replay) { replay.advance() }
}

pub fn App.watch_again(edit self) {
  claim if (old @replay) is some(before) {
    @replay is some(after) and after.turn == before.turn and after.shown.is_empty()
  }

  if edit @replay is some(replay) { replay.rewind() }
}

fn App.forget_last_move(edit self) { (@refusal, @replay) = (none, none) }

// A move never waits for the one before it to be shown, so keys can be typed ahead.
pub fn App.move(edit self, direction: Direction) {
  spec before = (old self).game()
  spec is_played = not is_won(before.now.floe) and scene(before.now.floe).refusal(direction) is none
  claim terminates
  claim if is_played {
    @game().past == before.past + [before.now]
      and @game().now.moves == before.now.moves + 1
      and @game().now.floe == take_turn(before.now.floe, direction).settled
      and @game().now.last_move == direction
      and @game().future.is_empty()
  } else {
    @game() == before
  }

  claim if is_played {
    @replay is some(replay)
      and replay.turn == take_turn(before.now.floe, direction)
      and replay.shown.is_empty()
  }

  // Any win solves the floe, but only one without help sets a score.
  spec is_win = is_played and is_won(take_turn(before.now.floe, direction).settled)
  claim @solved[@current] == (old @solved[@current] or is_win)
  claim @game().now.is_helped == before.now.is_helped
  claim if is_win and not before.now.is_helped {
    @best[@current] == min(old @best[@current] else @game().now.moves, @game().now.moves)
  } else {
    @best == old @best
  }

  if edit @replay is some(replay) { replay.finish() }
  if @is_won() { return }
  turn = @games[@current].play(direction) catch refusal {
    @refusal = refusal
    return
  }

  (@refusal, @replay, @tip) = (none, Replay(turn), none)
  if not @is_won() { return }
  @solved[@current] = true
  if not @game().now.is_helped {
    moves = @game().now.moves
    @best[@current] = min(@best[@current] else moves, moves)
  }
}

pub fn App.undo(edit self) {
  spec before = (old self).game()
  claim if before.past.last() is some(last) {
    @game().past + [last] == before.past
      and @game().now == undone(before.now, last)
      and @game().future == before.future + [before.now]
  } else {
    @game() == before
  }

  @forget_last_move()
  if @games[@current].undo() { @tip = none }
}

// A win that's redone was marked when it was first played.
pub fn App.redo(edit self) {
  spec before = (old self).game()
  claim if before.future.last() is some(next) {
    @game().future + [next] == before.future
      and @game().past == before.past + [before.now]
      and @game().now == redone(before.now, next)
      and @refusal is none
      and @tip is none
  } else {
    self == old self
  }

  // It only ever goes where a restart or one move would, and shows that move from its start.
  claim if not before.future.is_empty() {
    if @game().now.last_move is some(way) {
      @replay is some(replay)
        and replay.turn == take_turn(before.now.floe, way)
        and replay.shown.is_empty()
        and @game().now.moves == before.now.moves + 1
    } else {
      @replay is none and @game().now.floe == before.start and @game().now.moves == 0
    }
  }

  if not @games[@current].redo() { return }
  turn = @games[@current].last_turn()
  (@refusal, @replay, @tip) = (none, turn.map(played => Replay(played)), none)
}

// Goes back to the last position that can be won.
pub fn App.go_back(edit self) {
  spec before = (old self).game()
  spec kept = before.past.size - before.now.lost_moves
  claim if before.now.lost_moves == 0 {
    self == old self
  } else {
    kept >= 0
      and @game().past == before.past[..kept]
      and @game().now == undone(before.now, before.past[kept])
  }

  // Each position that it leaves can be redone.
  claim is_kept_to_redo(before, @game().future, before.now.lost_moves)

  // It goes far enough, and takes back no move that could have been kept.
  claim @game().now.moves == 0 or can_be_won(@game().now.floe)
  claim every i, position in before.past { i <= kept or not can_be_won(position.floe) }

  undos = @game().now.lost_moves
  for done in 0..undos {
    invariant @current == old @current and @game().now.lost_moves == undos - done
    invariant done <= before.past.size and @game().past == before.past[..before.past.size - done]
    invariant if done == 0 {
      identical(self, old self)
    } else {
      @game().now == undone(before.now, before.past[before.past.size - done])
    }

    invariant every i, position in before.past {
      i <= before.past.size - done or not can_be_won(position.floe)
    }

    @undo()
  }
}

// Whether this is the future that so many undos of moves would leave.
spec fn is_kept_to_redo(before: Game, future: [Position], undos: Int) -> Bool {
  future.size == before.future.size + undos
    and before.future.is_prefix_of(future)
    and (undos == 0 or future[before.future.size] == before.now)
    and every back in 1..undos {
      before.past.get(before.past.size - back) is some(left)
        and future[before.future.size + back] == undone(before.now, left)
    }
}

pub fn App.restart(edit self) {
  spec before = (old self).game()
  claim @game().now.floe == before.start and @game().now.moves == 0
  claim @game().past == if before.now.moves > 0 { before.past + [before.now] } else { before.past }
  claim not @game().now.is_helped
  claim @game().future.is_empty()

  @forget_last_move()
  @tip = none
  @games[@current].restart()
}

pub fn App.give_tip(edit self) {
  spec before = (old self).game()
  claim if can_be_won(before.now.floe) and not is_won(before.now.floe) {
    @tip is not none
      and not @is_sliding()
      and @game().past == before.past
      and @game().now == Position { ..before.now, is_helped: true }
  } else {
    before.now.moves == 0 or self == old self
  }

  claim @game().future == before.future

  if @is_won() or @game().now.lost_moves > 0 { return }
  if edit @replay is some(replay) { replay.finish() }
  @games[@current].accept_help()
  if @tip is none { @tip = find_tip(@game().now.floe) }
}

// The last floe is followed by the first.
pub fn App.change_floe(edit self, step: Int) {
  claim @current == (old @current + step).floor_mod(levels.size)

  @forget_last_move()
  @tip = none
  @current = (@current + step).floor_mod(levels.size)
}

pub fn App.is_all_solved(self) -> Bool { not @solved.has(false) }

// Whether no floe has a mark, a move, or anything to undo or redo.
pub spec fn App.is_untouched(self) -> Bool {
  every i, game in @games {
    not @solved[i]
      and @best[i] is none
      and game.now.moves == 0
      and game.past.is_empty()
      and game.future.is_empty()
  }
}

pub fn App.has_play_to_lose(self) -> Bool {
  claim result == not @is_untouched()

  @solved.has(true) or @games.any(game => not game.past.is_empty() or not game.future.is_empty())
}

pub spec fn App.without_question(self) -> App { App { ..self, is_confirming_quit: false } }

// After a win, goes on to the next floe that hasn't been solved, if there is one.
pub fn App.go_on(edit self) {
  claim terminates
  claim if is_won((old self).game().now.floe) and @solved.has(false) {
    not @solved[@current]
  } else {
    self == old self
  }

  if not @is_won() or @is_all_solved() { return }
  spec unsolved = @solved.find(false) else 0
  while @solved[@current] {
    decreases (unsolved - @current).floor_mod(levels.size)

    @change_floe(1)
  }
}
