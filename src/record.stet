// What a sitting keeps about one floe.
import ./game { Game, Position }

pub data Record { game: Game, best: Best = :unsolved }

// The best that the player has done on a floe, which its mark shows. `moves` is the fewest in which
// it has been won without help.
pub type Best = unsolved | with_help | alone(moves: Size)

// Only a win without help has a score.
pub spec fn Best.score(self) -> Size? {
  if self is :alone(moves) { moves } else { none }
}

// Any win alone is better than one with help.
pub fn Best.after_win(self, win: Position) -> Best {
  match self {
    :alone(fewest) => if win.is_helped { self } else { :alone(min(fewest, win.moves)) }
    :unsolved | :with_help => if win.is_helped { :with_help } else { :alone(win.moves) }
  }
}
