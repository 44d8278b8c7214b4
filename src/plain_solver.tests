// A plain search for solutions, which other tests use. Keep it apart from the game's own solver.
import ./chart { Direction, Spot }
import ./floe { Floe, Walrus }
import ./game { is_won, take_turn }

// Tries every position, nearest first, and returns a shortest solution.
pub fn solve(start: Floe) -> List<Direction>? {
  var seen = Set<(Spot, Spot, List<Walrus>)>(), queue = Deque<(Floe, List<Direction>)>()
  queue.push_back((start, []))
  while queue.pop_front() is some((here, route)) {
    if is_won(here) { return route }
    for direction in Direction.all {
      turn = take_turn(here, direction) catch _ { continue }
      key = (turn.settled.mother, turn.settled.calf, turn.settled.herd)
      if not seen.has(key) {
        seen.add(key)
        queue.push_back((turn.settled, route + [direction]))
      }
    }
  }

  none
}
