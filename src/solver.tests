import random
import ./game { take_turn }
import ./picture
import ./plain_solver { solve }
import ./samples { position_after }

fn plain_tip(floe: Floe) -> Tip? {
  route = try solve(floe)
  Tip { way: try route.first(), moves: route.size }
}

// One solver answers all the way, so a wrong memory would show too.
fn expect_walk_agrees(start: Floe, edit rng: random.Rng) {
  var solver = Solver(), walked: List<Floe> = [start]
  for _ in 0..30 {
    from = if rng.below(8) == 0 { rng.below(walked.size) } else { walked.size - 1 }
    turn = take_turn(walked[from], Direction.all[rng.below(4)]) catch _ { continue }
    here = turn.settled
    tip = plain_tip(here)
    expect find_tip(here) == tip
    expect solver.can_win(here) == (is_won(here) or tip is not none)
    walked.push(here)
  }
}

test "the solver agrees with a plain search on the game's floes" (seed: u64) {
  set_time_limit(120s)
  var rng = random.new(seed)
  start = position_after(1 + rng.below(12), "")
  expect_walk_agrees(start, edit rng)
}

test "the solver agrees with a plain search on small random floes" (seed: u64) {
  set_time_limit(120s)
  var rng = random.new(seed)
  words = [".", ".", ".", "#", "2", "4", "3!", "7", "9"]
  rows = List.filled_by(3, _ => List.filled_by(3, _ => words[rng.below(words.size)]).join(" "))
  start = picture.read("c~ {rows[0]} ~\nM~ {rows[1]} ~\n~ {rows[2]} ~", 1 + rng.below(20))
  expect_walk_agrees(start, edit rng)
}

test "a won floe isn't lost, and has no tip" {
  var solver = Solver()
  won = position_after(1, "dddws")
  expect solver.can_win(won) and find_tip(won) is none
}

test "ties go north, south, west, east" {
  expect find_tip(picture.read(". . .\nc . .\nM . .", 99)) == Tip { way: :north, moves: 3 }
  expect find_tip(picture.read(". c M\n. . .\n. . .", 99)) == Tip { way: :south, moves: 3 }
  expect find_tip(picture.read(". . . . .\nM # . . .\nc . . . .", 99))
    == Tip { way: :north, moves: 5 }
  expect find_tip(picture.read(". M c\n. # .\n. . .\n. . .\n. . .", 99))
    == Tip { way: :west, moves: 5 }
}

test "stepping straight onto the ice loses floes 5, 7 and 12" {
  (number, key) = each((5, "w"), (7, "w"), (12, "s"))
  var solver = Solver()
  expect not solver.can_win(position_after(number, key))
  expect solver.can_win(position_after(number, ""))
}
