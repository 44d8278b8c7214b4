// A floe with its walruses, and the rules by which they move.
import ./chart { Slab, Spot }
import ./tilt { Grip, Tilt }

pub const mother_weight = 5
pub const calf_weight = 1

// One for each square of the largest slab.
const max_herd = 49

pub type Weight = Int where 1 <= it <= 9
pub type State = asleep | swimming | awake

// One of the mother's neighbors. A swimmer's spot is where it fell in.
pub data Walrus { weight: Weight, spot: Spot, state: State }

pub type Herd = List<Walrus> where it.size <= max_herd

pub fn Walrus.is_on_ice(self) -> Bool { @state is not :swimming }
pub fn Walrus.lies_at(self, spot: Spot) -> Bool { @is_on_ice() and @spot == spot }

pub type Floe {
  pub readonly slab: Slab,
  pub readonly grip: Grip,
  pub readonly mother: Spot,
  pub readonly calf: Spot,
  pub readonly herd: Herd,
}
  // Two walruses never occupy the same ice.
  claim @mother != @calf
  claim every walrus in @herd { not walrus.lies_at(@mother) and not walrus.lies_at(@calf) }
  claim every i in 0..@herd.size {
    every j in 0..i {
      not (@herd[i].is_on_ice() and @herd[j].lies_at(@herd[i].spot))
    }
  }

  // Nobody lies on water or on a hummock.
  claim every walrus in @herd { walrus.is_on_ice() == @slab.is_ice(walrus.spot) }

// Makes a floe with only the mother and her calf, or none if they're on the same square.
pub fn Floe.new(slab: Slab, grip: Grip, mother: Spot, calf: Spot) -> Floe? {
  if mother == calf { return none }
  Floe { slab, grip, mother, calf, herd: [] }
}

// Adds a walrus to the herd, and returns false if there's no room for it there.
pub fn Floe.add(edit self, walrus: Walrus) -> Bool {
  if @herd.size == max_herd or not walrus.is_on_ice() or not @is_free_ice(walrus.spot) {
    return false
  }

  @herd.push(walrus)
  true
}

// Returns the position in the herd of whoever lies there.
pub fn Floe.find_walrus(self, spot: Spot) -> Size? {
  @herd.find_where(walrus => walrus.lies_at(spot))
}

fn Floe.is_free_ice(self, spot: Spot) -> Bool {
  @slab.is_ice(spot) and spot != @mother and spot != @calf and @find_walrus(spot) is none
}

// The sea bears the weight of anyone who is in it.
fn Walrus.load(self) -> Int {
  if @is_on_ice() { @weight } else { 0 }
}

pub fn Floe.tilt(self) -> Tilt {
  claim result.east == weight_times_distance(self, spot => spot.east)
  claim result.south == weight_times_distance(self, spot => spot.south)

  mother = if @slab.is_ice(@mother) { mother_weight } else { 0 }
  calf = if @slab.is_ice(@calf) { calf_weight } else { 0 }
  Tilt {
    east: mother * @mother.east + calf * @calf.east + @herd.sum(w => w.load() * w.spot.east),
    south: mother * @mother.south + calf * @calf.south + @herd.sum(w => w.load() * w.spot.south),
  }
}

// The sum, over every animal on the ice, of its weight times its distance from the center.
spec fn weight_times_distance(floe: Floe, distance: fn(Spot) -> Int) -> Int {
  (if floe.slab.is_ice(floe.mother) { 5 * distance(floe.mother) } else { 0 })
    + (if floe.slab.is_ice(floe.calf) { distance(floe.calf) } else { 0 })
    + floe.herd.sum(w => if floe.slab.is_ice(w.spot) { w.weight * distance(w.spot) } else { 0 })
}
