// The state of a sitting, and what the player can do to it. It knows nothing about the screen.
import ./chart { Direction }
import ./floe { Refusal }
import ./game { Game, is_solved }
import ./levels { Level, levels }

pub type LevelIndex = Int where 0 <= it < levels.size

pub type App {
  games: List<Game>,  // one for each level, so that leaving a floe loses nothing
  pub readonly current: LevelIndex = 0,
  pub readonly refusal: Refusal? = none,
} where games.size == levels.size

pub fn App.new() -> App { App { games: levels.map(level => Game(level.floe())) } }

pub fn App.level(self) -> read Level { levels[@current] }
pub fn App.game(self) -> read Game { @games[@current] }
pub fn App.is_won(self) -> Bool { is_solved(@game().now.floe) }

pub fn App.move(edit self, direction: Direction) {
  if @is_won() { return }
  @refusal = none
  _ = @games[@current].play(direction) catch refusal {
    @refusal = refusal
    return
  }
}

pub fn App.undo(edit self) {
  @refusal = none
  _ = @games[@current].undo()
}

pub fn App.restart(edit self) {
  @refusal = none
  @games[@current].restart()
}
