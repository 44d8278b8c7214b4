// The state of a sitting, and what the player can do to it. It knows nothing about the screen.
part proofs/redo

import ./chart { Direction }
import ./floe { Floe, Refusal }
import ./game { Game, Position, is_won, redone, take_turn, undone }
import ./levels { Level, levels }
import ./record { Best, Record }
import ./replay { Replay }
import ./rulebook { scene }
import ./solver { Tip, can_be_won, find_tip, is_best }

pub type LevelIndex = Int where 0 <= it < levels.size

pub type App {
  pub readonly records: List<Record>,  // one for each level, so that leaving a floe loses nothing
  pub readonly current: LevelIndex = 0,
  pub readonly refusal: Refusal? = none,
  pub readonly replay: Replay? = none,  // of the latest move
  pub readonly tip: Tip? = none,
  pub is_reading_rules: Bool = false,
  pub is_confirming_quit: Bool = false,
} where records.size == levels.size
  // A replay is never left over from another position.
  claim if @replay is some(replay) { replay.turn.settled == @records[@current].game.now.floe }

  // Nor is a tip, and none is had without the try being helped.
  claim if @tip is some(tip) {
    is_best(@records[@current].game.now.floe, tip) and @records[@current].game.now.is_helped
  }

  // Play on one floe leaves the others as they were.
  claim every method {
    every i, before in old @records { i == old @current or @records[i] == before }
  }

  claim every method except [move, undo, redo, go_back, restart, give_tip] {
    @records == old @records
  }
  claim every method except [change_floe, go_on] { @current == old @current }
  claim every method except [move] {
    every i, before in old @records { @records[i].best == before.best }
  }

  // A solved floe stays solved.
  claim every method {
    every i, before in old @records {
      if before.best is not :unsolved { @records[i].best is not :unsolved }
    }
  }

  // Nothing that's done in a helped try earns a score, or costs one.
  claim every method {
    if (old @records)[old @current].game.now.is_helped {
      every i, before in old @records { @records[i].best.score() == before.best.score() }
    }
  }

  // A best score is never lost or made worse.
  claim every method {
    every i, before in old @records {
      if before.best is :alone(moves) { @records[i].best is :alone(fewest) and fewest <= moves }
    }
  }

pub fn App.new() -> App {
  claim every i, record in result.records { record.game.start == levels[i].floe() }
  claim result.is_untouched()

  App { records: levels.map(level => Record { game: Game(level.floe(), level.solver()) }) }
}

pub fn App.level(self) -> read Level { levels[@current] }
pub fn App.game(self) -> read Game { @records[@current].game }
fn App.best(self) -> Best { @records[@current].best }
pub fn App.is_won(self) -> Bool { is_won(@game().now.floe) }

pub fn App.is_sliding(self) -> Bool {
  claim result == (@replay is some(replay) and replay.shown != replay.turn.shifts)

  @replay is some(replay) and replay.is_playing()
}

// While a slide is being shown, this is behind the game.
pub fn App.shown_floe(self) -> read Floe {
  claim @is_sliding() or result == @records[@current].game.now.floe
  claim if @replay is some(replay) {
    scene(result) == scene(replay.turn.moved).after_all(replay.shown)
  }

  if @replay is some(replay) { replay.floe } else { @game().now.floe }
}

pub fn App.show_next_shift(edit self) {
  claim if (old @replay) is some(before) and before.is_playing() {
    @replay is some(after)
      and after.turn == before.turn
      and after.shown.size == before.shown.size + 1
  }

  if edit @replay is some(replay) { replay.advance() }
}

pub fn App.watch_again(edit self) {
  claim if (old @replay) is some(before) {
    @replay is some(after) and after.turn == before.turn and after.shown.is_empty()
  }

  if edit @replay is some(replay) { replay.rewind() }
}

fn App.clear_refusal_and_replay(edit self) { (@refusal, @replay) = (none, none) }

// A move never waits for the one before it to be shown, so keys can be typed ahead.
pub fn App.move(edit self, direction: Direction) {
  spec before = (old self).game()
  spec is_played = not is_won(before.now.floe) and scene(before.now.floe).refusal(direction) is none
  claim terminates
  claim if is_played {
    @game().past == before.past + [before.now]
      and @game().now.moves == before.now.moves + 1
      and @game().now.floe == take_turn(before.now.floe, direction).settled
      and @game().now.last_move == direction
      and @game().future.is_empty()
  } else {
    @game() == before
  }

  claim if is_played {
    @replay is some(replay)
      and replay.turn == take_turn(before.now.floe, direction)
      and replay.shown.is_empty()
  }

  // Any win solves the floe, but only one without help sets a score.
  spec is_win = is_played and is_won(take_turn(before.now.floe, direction).settled)
  spec best_before = (old self).best()
  claim (@best() is :unsolved) == (best_before is :unsolved and not is_win)
  claim @game().now.is_helped == before.now.is_helped
  claim if is_win and not before.now.is_helped {
    @best().score() == min(best_before.score() else @game().now.moves, @game().now.moves)
  } else {
    @best().score() == best_before.score()
  }

  if edit @replay is some(replay) { replay.finish() }
  if @is_won() { return }
  turn = @records[@current].game.play(direction) catch refusal {
    @refusal = refusal
    return
  }

  (@refusal, @replay, @tip) = (none, Replay(turn), none)
  if @is_won() { @records[@current].best = @best().after_win(@game().now) }
}

pub fn App.undo(edit self) {
  spec before = (old self).game()
  claim if before.past.last() is some(last) {
    @game().past + [last] == before.past
      and @game().now == undone(before.now, last)
      and @game().future == before.future + [before.now]
  } else {
    @game() == before
  }

  @clear_refusal_and_replay()
  if @records[@current].game.undo() { @tip = none }
}

// A win that's redone was marked when it was first played.
pub fn App.redo(edit self) {
  spec before = (old self).game()
  claim if before.future.last() is some(next) {
    @game().future + [next] == before.future
      and @game().past == before.past + [before.now]
      and @game().now == redone(before.now, next)
      and @refusal is none
      and @tip is none
  } else {
    self == old self
  }

  // It only ever goes where a restart or one move would, and shows that move from its start.
  claim if not before.future.is_empty() {
    if @game().now.begins_try() {
      @replay is none and @game().now.floe == before.start
    } else {
      @game().now.last_move is some(way)
        and @replay is some(replay)
        and replay.turn == take_turn(before.now.floe, way)
        and replay.shown.is_empty()
        and @game().now.moves == before.now.moves + 1
    }
  }

  if not @records[@current].game.redo() { return }
  turn = @records[@current].game.last_turn()
  (@refusal, @replay, @tip) = (none, turn.map(played => Replay(played)), none)
}

// Goes back to the last position that can be won.
pub fn App.go_back(edit self) {
  spec before = (old self).game()
  spec kept = before.past.size - before.now.lost_moves
  claim if before.now.lost_moves == 0 {
    self == old self
  } else {
    kept >= 0
      and @game().past == before.past[..kept]
      and @game().now == undone(before.now, before.past[kept])
  }

  // Each position that it leaves can be redone.
  claim is_kept_to_redo(before, @game().future, before.now.lost_moves)

  // It goes far enough, and takes back no move that could have been kept.
  claim @game().now.begins_try() or can_be_won(@game().now.floe)
  claim every i, position in before.past { i <= kept or not can_be_won(position.floe) }

  undos = @game().now.lost_moves
  for done in 0..undos {
    invariant @current == old @current and @game().now.lost_moves == undos - done
    invariant done <= before.past.size and @game().past == before.past[..before.past.size - done]
    invariant if done == 0 {
      identical(self, old self)
    } else {
      @game().now == undone(before.now, before.past[before.past.size - done])
    }

    invariant every i, position in before.past {
      i <= before.past.size - done or not can_be_won(position.floe)
    }

    @undo()
  }
}

// Whether this is the future that so many undos of moves would leave.
spec fn is_kept_to_redo(before: Game, future: [Position], undos: Int) -> Bool {
  future.size == before.future.size + undos
    and before.future.is_prefix_of(future)
    and (undos == 0 or future[before.future.size] == before.now)
    and every back in 1..undos {
      before.past.get(before.past.size - back) is some(left)
        and future[before.future.size + back] == undone(before.now, left)
    }
}

pub fn App.restart(edit self) {
  spec before = (old self).game()
  claim @game().now.floe == before.start and @game().now.begins_try()
  claim @game().past
    == if before.now.begins_try() { before.past } else { before.past + [before.now] }
  claim not @game().now.is_helped
  claim @game().future.is_empty()

  @clear_refusal_and_replay()
  @tip = none
  @records[@current].game.restart()
}

pub fn App.give_tip(edit self) {
  spec before = (old self).game()
  claim if can_be_won(before.now.floe) and not is_won(before.now.floe) {
    @tip is not none
      and not @is_sliding()
      and @game().past == before.past
      and @game().now == Position { ..before.now, is_helped: true }
  } else {
    before.now.begins_try() or self == old self
  }

  claim @game().future == before.future

  if @is_won() or @game().now.lost_moves > 0 { return }
  if edit @replay is some(replay) { replay.finish() }
  @records[@current].game.accept_help()
  if @tip is none { @tip = find_tip(@game().now.floe) }
}

// The last floe is followed by the first.
pub fn App.change_floe(edit self, step: Int) {
  claim @current == (old @current + step).floor_mod(levels.size)

  @clear_refusal_and_replay()
  @tip = none
  @current = (@current + step).floor_mod(levels.size)
}

pub fn App.is_all_solved(self) -> Bool { @records.all(record => record.best is not :unsolved) }

// Whether no floe has a mark, a move, or anything to undo or redo.
pub spec fn App.is_untouched(self) -> Bool {
  every record in @records {
    record.best is :unsolved
      and record.game.now.begins_try()
      and record.game.past.is_empty()
      and record.game.future.is_empty()
  }
}

pub fn App.has_play_to_lose(self) -> Bool {
  claim result == not @is_untouched()

  @records.any(record => {
    record.best is not :unsolved
      or not record.game.past.is_empty()
      or not record.game.future.is_empty()
  })
}

pub spec fn App.without_question(self) -> App { App { ..self, is_confirming_quit: false } }

// After a win, goes on to the next floe that hasn't been solved, if there is one.
pub fn App.go_on(edit self) {
  claim terminates
  claim if is_won((old self).game().now.floe) and @records.any(record => record.best is :unsolved) {
    @best() is :unsolved
  } else {
    self == old self
  }

  if not @is_won() or @is_all_solved() { return }
  spec unsolved = @records.find_where(record => record.best is :unsolved) else 0
  while @best() is not :unsolved {
    decreases (unsolved - @current).floor_mod(levels.size)

    @change_floe(1)
  }
}
