// How the game's state and events are put to the player.
import ./chart { Direction }
import ./floe { Floe, Refusal, Shift, mother_weight }
import ./game { Position }
import ./record { Best }
import ./solver { Tip }
import ./tilt { Tilt }

pub const key_help = [
  ("arrows", "move"),
  ("u", "undo"),
  ("y", "redo"),
  ("r", "restart"),
  ("t", "tip"),
  ("n/p", "floes"),
  ("?", "rules"),
  ("q", "quit"),
]

pub const quit_question = "Quit? Nothing is saved. Press y to quit, or n to play on."

pub fn window_request(columns: Size, rows: Size) -> Text {
  "Please make the window at least {columns} by {rows}, or press q to quit."
}

pub table arrow(direction: Direction) -> Str {
  :north => "↑"
  :south => "↓"
  :west  => "←"
  :east  => "→"
}

pub fn mark(best: Best, par: Size) -> Str {
  match best {
    :unsolved => "·"
    :with_help => "+"
    :alone(moves) => if moves == par { "*" } else { "o" }
  }
}

pub fn tally(now: Position, par: Size) -> Text {
  "{if now.is_helped { "helped  " } else { "" }}moves {now.moves}  par {par}"
}

// As in "E12  N3  ", which is always nine columns wide.
pub fn reading(lean: Tilt) -> Text { "{axis(lean.east, "W", "E")} {axis(lean.south, "N", "S")}" }

fn axis(lean: Int, negative: Str, positive: Str) -> Text {
  side = if lean < 0 { negative } else if lean > 0 { positive } else { " " }
  "{side}{lean.abs()}".pad_end(4)
}

pub table short_refusal(reason: Refusal) -> Str {
  :open_sea     => "open sea"
  :hummock      => "hummock"
  :stays_on_ice => "water"
  :too_heavy(_) => "too heavy"
  :no_room      => "no room"
}

pub fn refusal(reason: Refusal) -> Text {
  match reason {
    :open_sea => "That way is open sea."
    :hummock => "That hummock is too steep to climb."
    :stays_on_ice => "You won't take your calf back into the water."
    :too_heavy(weight) => "That walrus weighs {weight}, and you only weigh {mother_weight}."
    :no_room => "There's no room behind that walrus."
  }
}

pub fn warning(lost_moves: Size) -> Text {
  "This floe can't be won from here. Press b to go back {move_count(lost_moves)}."
}

pub fn tip(given: Tip) -> Text {
  "Tip: go {given.way.name}. {move_count(given.moves)} to the sun."
}

pub fn congratulations(win: Position, par: Size, is_all_solved: Bool) -> Text {
  spare_moves = win.moves - par
  verdict = if spare_moves == 0 {
    "It can't be done in fewer moves."
  } else {
    "It can be done in {spare_moves.with_noun("move", "moves")} fewer."
  }

  next = if is_all_solved {
    "That's every floe. Time for a nap."
  } else {
    "Press Enter for the next floe."
  }

  if win.is_helped {
    "Your calf is in the sun, with help! Press r to try it alone.\n{next}"
  } else {
    "Your calf is in the sun! {verdict}\n{next}"
  }
}

// Like the title's count, this has no commas.
fn move_count(moves: Size) -> Text {
  if moves == 1 { "1 move" } else { "{moves} moves" }
}

pub fn event(shift: Shift, floe: Floe) -> Text {
  weight = floe.herd[shift.who].weight
  splash = if floe.slab.is_ice(shift.to) { "" } else { ", splash!" }
  match shift.cause {
    :shove(direction) => "{weight} is shoved {direction.name}{splash}"
    :slide(downhill) => "{weight} slides {downhill.name}{splash}"
    :haul_out => "{weight} hauls out"
  }
}
