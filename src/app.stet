// The state of a sitting, and what the player can do to it. It knows nothing about the screen.
import ./chart { Direction }
import ./floe { Floe, Refusal }
import ./game { Game, is_solved }
import ./levels { Level, levels }
import ./replay { Replay }

pub type LevelIndex = Int where 0 <= it < levels.size

pub type App {
  games: List<Game>,  // one for each level, so that leaving a floe loses nothing
  pub readonly current: LevelIndex = 0,
  pub readonly best: List<Size?>,  // the fewest moves in which each level has been solved
  pub readonly refusal: Refusal? = none,
  pub readonly replay: Replay? = none,  // of the latest move
  pub is_reading_rules: Bool = false,
} where games.size == levels.size and best.size == levels.size

pub fn App.new() -> App {
  App { games: levels.map(level => Game(level.floe())), best: List.filled(levels.size, none) }
}

pub fn App.level(self) -> read Level { levels[@current] }
pub fn App.game(self) -> read Game { @games[@current] }
pub fn App.is_won(self) -> Bool { is_solved(@game().now.floe) }

pub fn App.is_sliding(self) -> Bool { @replay is some(replay) and replay.is_playing() }

// While a slide is being shown, this is behind the game.
pub fn App.shown_floe(self) -> read Floe {
  if @replay is some(replay) { replay.floe } else { @game().now.floe }
}

pub fn App.show_next_shift(edit self) {
  if edit @replay is some(replay) { replay.advance() }
}

pub fn App.watch_again(edit self) {
  if edit @replay is some(replay) { replay.rewind() }
}

fn App.forget_last_move(edit self) { (@refusal, @replay) = (none, none) }

// A move never waits for the one before it to be shown, so keys can be typed ahead.
pub fn App.move(edit self, direction: Direction) {
  while @is_sliding() { @show_next_shift() }
  if @is_won() { return }
  turn = @games[@current].play(direction) catch refusal {
    @refusal = refusal
    return
  }

  (@refusal, @replay) = (none, Replay(turn))
  if @is_won() {
    moves = @game().now.moves
    @best[@current] = min(@best[@current] else moves, moves)
  }
}

pub fn App.undo(edit self) {
  @forget_last_move()
  _ = @games[@current].undo()
}

pub fn App.restart(edit self) {
  @forget_last_move()
  @games[@current].restart()
}

// The last floe is followed by the first.
pub fn App.change_floe(edit self, step: Int) {
  @forget_last_move()
  @current = (@current + step).floor_mod(levels.size)
}

pub fn App.is_all_solved(self) -> Bool { @best.all(moves => moves is not none) }

// After a win, goes on to the next floe that hasn't been solved, if there is one.
pub fn App.go_on(edit self) {
  if not @is_won() or @is_all_solved() { return }
  while @best[@current] is not none { @change_floe(1) }
}
