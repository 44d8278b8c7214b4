import ./chart { Direction, Spot, all_spots, center }
import ./game { is_won }
import ./plain_solver { solve }
import ./samples { position_after }

test "every floe can be solved, and its par is the fewest moves" {
  level = levels[each(0..levels.size)]
  expect solve(level.floe())?.size == level.par
}

test "every floe starts at rest, with the mother and calf side by side in the water" {
  start = levels[each(0..levels.size)].floe()
  expect start.next_shift() is none
  expect start.slab.ground(start.mother) is :water and start.slab.ground(start.calf) is :water
  expect Direction.all.any(direction => start.mother.toward(direction) == start.calf)
}

test "every slab is symmetrical, so the sun is at its true center" {
  slab = levels[each(0..levels.size)].floe().slab
  expect slab.is_ice(center)
  for spot in all_spots {
    opposite = Spot { east: -spot.east, south: -spot.south }
    expect (slab.ground(spot) is :water) == (slab.ground(opposite) is :water)
  }
}

test "every detour ends in a win" {
  for index, level in levels {
    expect level.detours.all(keys => is_won(position_after(index + 1, keys)))
  }
}
