// Which way a floe leans, and how much.
import ./chart { Direction, Spot }
import ./rulebook

// Far more than a full herd can add up to. It shows that the arithmetic can't overflow.
pub const max_lean = 10_000

pub type Lean = Int where -max_lean <= it <= max_lean

// The sum of weight times distance along each axis. The heavy side is the low one.
pub data Tilt { east: Lean, south: Lean }

// The lean at which sleepers begin to slide.
pub type Grip = Int where 1 <= it <= 99

// Returns the way that sleepers slide, or none if the tilt isn't steep enough. They follow the
// steeper axis, and go east or west if the two are equal.
pub fn Tilt.downhill(self, grip: Grip) -> Direction? {
  claim every way: Direction {
    (result == way) == rulebook.is_downhill(way, @east, @south, grip)
  }

  // This follows from the claim above, and stays to check that the rulebook's four cases leave out
  // no steep tilt.
  claim (result is none) == (-grip < @east < grip and -grip < @south < grip)

  if max(@east.abs(), @south.abs()) < grip { return none }
  if @east.abs() >= @south.abs() {
    if @east > 0 { :east } else { :west }
  } else {
    if @south > 0 { :south } else { :north }
  }
}

// How far below the center a square lies. Only comparisons between squares mean anything.
pub fn Tilt.depth(self, spot: Spot) -> Int {
  claim result == rulebook.depth(spot, @east, @south)

  @east * spot.east + @south * spot.south
}

test "sleepers slide from the moment that the tilt reaches their grip" {
  expect Tilt { east: 9, south: -9 }.downhill(10) is none
  expect Tilt { east: 10, south: -9 }.downhill(10) == :east
  expect Tilt { east: 9, south: -10 }.downhill(10) == :north
}

test "a tie between the axes goes east or west" {
  expect Tilt { east: -12, south: 12 }.downhill(10) == :west
}
