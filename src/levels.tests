import ./chart { Direction, Spot, all_spots, center }
import ./floe { Walrus }
import ./game { is_solved, take_turn }

// Tries every position, nearest first, and returns a shortest solution.
fn solve(start: Floe) -> List<Direction>? {
  var seen = Set<(Spot, Spot, List<Walrus>)>(), queue = Deque<(Floe, List<Direction>)>()
  queue.push_back((start, []))
  while queue.pop_front() is some((here, route)) {
    if is_solved(here) { return route }
    for direction in Direction.all {
      turn = take_turn(here, direction) catch _ { continue }
      key = (turn.settled.mother, turn.settled.calf, turn.settled.herd)
      if not seen.has(key) {
        seen.add(key)
        queue.push_back((turn.settled, route + [direction]))
      }
    }
  }

  none
}

test "every floe can be solved, and its par is the fewest moves" {
  level = levels[each(0..levels.size)]
  expect solve(level.floe())?.size == level.par
}

test "every floe starts at rest, with the mother and calf side by side in the water" {
  start = levels[each(0..levels.size)].floe()
  expect start.next_shift() is none
  expect start.slab.ground(start.mother) is :water and start.slab.ground(start.calf) is :water
  expect Direction.all.any(direction => start.mother.toward(direction) == start.calf)
}

test "every slab is symmetrical, so the sun is at its true center" {
  slab = levels[each(0..levels.size)].floe().slab
  expect slab.is_ice(center)
  for spot in all_spots {
    opposite = Spot { east: -spot.east, south: -spot.south }
    expect (slab.ground(spot) is :water) == (slab.ground(opposite) is :water)
  }
}
