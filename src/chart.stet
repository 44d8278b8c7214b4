// The squares of the sea, and the slab of ice that floats in the middle of them.
import ./rulebook

// How many squares the sea reaches from the center. The slab stops one short, so there is always
// water all the way around it.
pub const sea_reach = 4
pub const slab_reach = 3

pub type Offset = Int where -sea_reach <= it <= sea_reach

// A square, counted from the center of the slab. West and north are negative.
pub data Spot { east: Offset, south: Offset }

pub const center = Spot { east: 0, south: 0 }

// Every square, in reading order.
pub const all_spots: List<Spot> = list_spots()

pub proof fn is_listed(spot: Spot) {
  claim all_spots.has(spot)

  prove all_spots[(spot.south + sea_reach) * 9 + spot.east + sea_reach] == spot
}

pub proof fn is_in_reading_order() {
  claim every j in 0..all_spots.size {
    every i in 0..j { rulebook.reads_no_later(all_spots[i], all_spots[j]) }
  }
}

fn list_spots() -> List<Spot> {
  var spots = List<Spot>()
  for south in -sea_reach..=sea_reach {
    for east in -sea_reach..=sea_reach { spots.push(Spot { east, south }) }
  }

  spots
}

// Tips break ties in this order, and the gauge lists the moves in it.
pub table Direction | eastward: Int | southward: Int {
  north             | 0             | -1
  south             | 0             | 1
  west              | -1            | 0
  east              | 1             | 0
}

// Returns the next square that way, or none past the edge of the sea.
pub fn Spot.toward(self, direction: Direction) -> Spot? {
  claim result == rulebook.step(self, direction)

  east = try Offset.of(@east + direction.eastward)
  south = try Offset.of(@south + direction.southward)
  Spot { east, south }
}

// How far the square lies from the center in that direction.
pub fn Spot.distance_toward(self, direction: Direction) -> Int {
  @east * direction.eastward + @south * direction.southward
}

// A hummock is a ridge of ice that nobody can cross.
pub type Ground = water | ice | hummock

const slab_width = 2 * slab_reach + 1

pub type Slab { rows: [[Ground; slab_width]; slab_width] }

// Starts as open water.
pub fn Slab.new() -> Slab {
  claim every spot: Spot { result.ground(spot) is :water }

  Slab { rows: [[Ground.water; slab_width]; slab_width] }
}

pub fn is_within_slab(spot: Spot) -> Bool {
  -slab_reach <= spot.east <= slab_reach and -slab_reach <= spot.south <= slab_reach
}

pub fn Slab.set(edit self, spot: Spot, ground: Ground) {
  require is_within_slab(spot)
  claim @ground(spot) == ground
  claim every other: Spot { other == spot or @ground(other) == (old self).ground(other) }

  @rows[spot.south + slab_reach][spot.east + slab_reach] = ground
}

pub fn Slab.ground(self, spot: Spot) -> Ground {
  if not is_within_slab(spot) { return :water }
  @rows[spot.south + slab_reach][spot.east + slab_reach]
}

pub fn Slab.is_ice(self, spot: Spot) -> Bool { @ground(spot) is :ice }

// Whether it's ice that a swimmer can reach. Water at a corner doesn't count.
pub fn Slab.is_edge(self, spot: Spot) -> Bool {
  claim result == rulebook.is_edge(self, spot)

  @is_ice(spot)
    and Direction.all.any(way => spot.toward(way) is some(next) and @ground(next) is :water)
}
