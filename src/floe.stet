// A floe with its walruses, and the rules by which they move.
import ./chart { Direction, Slab, Spot, all_spots }
import ./rulebook { scene }
import ./tilt { Grip, Tilt }

pub const mother_weight = 5
pub const calf_weight = 1

// One for each square of the largest slab.
const max_herd = 49

pub type Weight = Int where 1 <= it <= 9
pub type State = asleep | swimming | awake

// One of the mother's neighbors. A swimmer's spot is where it fell in.
pub data Walrus { weight: Weight, spot: Spot, state: State }

pub type Herd = List<Walrus> where it.size <= max_herd

pub fn Walrus.is_on_ice(self) -> Bool { @state is not :swimming }
pub fn Walrus.lies_at(self, spot: Spot) -> Bool { @is_on_ice() and @spot == spot }

pub type Cause = shove(Direction) | slide(Direction) | haul_out

// One change of place by one of the herd. `who` is its position in the herd.
pub data Shift { who: Size, cause: Cause, from: Spot, to: Spot }

// Why the mother can't go that way.
pub type Refusal = open_sea | hummock | stays_on_ice | too_heavy(Weight) | no_room

pub type Floe {
  pub readonly slab: Slab,
  pub readonly grip: Grip,
  pub readonly mother: Spot,
  pub readonly calf: Spot,
  pub readonly herd: Herd,
}
  // Two walruses never occupy the same ice.
  claim @mother != @calf
  claim every walrus in @herd {
    walrus.state is :swimming or (walrus.spot != @mother and walrus.spot != @calf)
  }

  claim every i in 0..@herd.size {
    every j in 0..i {
      @herd[i].state is :swimming or @herd[j].spot != @herd[i].spot
    }
  }

  // Swimmers are in the water, and the rest of the herd is on the ice.
  claim every walrus in @herd {
    @slab.ground(walrus.spot) == if walrus.state is :swimming { :water } else { :ice }
  }

// Whether the herds are the same animals, wherever they are now.
pub spec fn same_animals(a: [Walrus], b: [Walrus]) -> Bool {
  a.size == b.size and every i in 0..a.size { a[i].weight == b[i].weight }
}

// Makes a floe with only the mother and her calf, or none if they're on the same square.
pub fn Floe.new(slab: Slab, grip: Grip, mother: Spot, calf: Spot) -> Floe? {
  if mother == calf { return none }
  Floe { slab, grip, mother, calf, herd: [] }
}

// Adds a walrus to the herd, and returns false if there's no room for it there.
pub fn Floe.add(edit self, walrus: Walrus) -> Bool {
  claim result
    == ((old @herd).size < 49
      and walrus.state is not :swimming
      and scene(old self).is_free_ice(walrus.spot))
  claim @herd == if result { old @herd + [walrus] } else { old @herd }

  if @herd.size == max_herd or not walrus.is_on_ice() or not @is_free_ice(walrus.spot) {
    return false
  }

  @herd.push(walrus)
  true
}

// Returns the position in the herd of whoever lies there.
pub fn Floe.find_walrus(self, spot: Spot) -> Size? {
  @herd.find_where(walrus => walrus.lies_at(spot))
}

fn Floe.is_free_ice(self, spot: Spot) -> Bool {
  claim result == scene(self).is_free_ice(spot)

  @slab.is_ice(spot) and spot != @mother and spot != @calf and @find_walrus(spot) is none
}

// Whether a walrus could be shoved or slide there. The sea always has room.
fn Floe.has_room(self, spot: Spot) -> Bool {
  claim result == scene(self).has_room(spot)

  @slab.ground(spot) is :water or @is_free_ice(spot)
}

// The sea bears the weight of anyone who is in it.
fn Walrus.load(self) -> Int {
  if @is_on_ice() { @weight } else { 0 }
}

pub fn Floe.tilt(self) -> Tilt {
  claim result.east == scene(self).east_lean()
  claim result.south == scene(self).south_lean()

  mother = if @slab.is_ice(@mother) { mother_weight } else { 0 }
  calf = if @slab.is_ice(@calf) { calf_weight } else { 0 }
  Tilt {
    east: mother * @mother.east + calf * @calf.east + @herd.sum(w => w.load() * w.spot.east),
    south: mother * @mother.south + calf * @calf.south + @herd.sum(w => w.load() * w.spot.south),
  }
}

// Moves the mother one square, with the calf following into the square that she leaves. Returns
// what happened to the neighbor that she shoved, if any. The floe may not be at rest afterward.
pub fn Floe.move_mother(edit self, direction: Direction) -> Shift? {
  claim if scene(old self).refusal(direction) is some(reason) {
    fails refusal and refusal == reason
  } else {
    succeeds and scene(old self).moves_by(direction, result, scene(self))
  }

  claim if fails { self == old self }

  // This follows from the claims above, and stays to check the rulebook: only a lighter neighbor,
  // who is in her way, is moved, and by just one square.
  claim every i, before in old @herd {
    @herd[i] == before
      or (before.weight < 5
        and before.lies_at(@mother)
        and @mother.toward(direction) == @herd[i].spot)
  }

  ahead = @mother.toward(direction) else fail Refusal.open_sea
  match @slab.ground(ahead) {
    :hummock => fail Refusal.hummock
    :water => if @slab.is_ice(@mother) { fail Refusal.stays_on_ice }
    :ice => {}
  }

  var shift: Shift? = none
  if @find_walrus(ahead) is some(who) {
    if @herd[who].weight >= mother_weight { fail Refusal.too_heavy(@herd[who].weight) }
    beyond = ahead.toward(direction) else panic("there is water all around the ice")
    if not @has_room(beyond) { fail Refusal.no_room }
    @herd[who] = @herd[who].moved_to(beyond, @slab)
    shift = Shift { who, cause: :shove(direction), from: ahead, to: beyond }
  }

  (@mother, @calf) = (ahead, @mother)
  shift
}

fn Walrus.moved_to(self, spot: Spot, slab: Slab) -> Walrus {
  Walrus { weight: @weight, spot, state: if slab.is_ice(spot) { @state } else { :swimming } }
}

// Returns the next thing that the tilt does, or none if the floe is at rest. All sliding comes
// before any hauling out, though a walrus who hauls out can start it again.
pub fn Floe.next_shift(self) -> Shift? {
  claim if result is some(shift) { scene(self).is_due(shift) } else { scene(self).is_at_rest() }
  claim every due: Shift {
    if scene(self).is_due(due) { result == due and not scene(self).is_at_rest() }
  }

  @next_slide() else @next_haul_out()
}

fn Floe.can_slide(self, walrus: Walrus, downhill: Direction) -> Bool {
  claim result == scene(self).can_slide(walrus, downhill)

  walrus.state is :asleep and walrus.spot.toward(downhill) is some(below) and @has_room(below)
}

// The sleeper who is farthest downhill goes first, and ties go in reading order. It moves one
// square, which keeps it first in line until something stops it.
fn Floe.next_slide(self) -> Shift? {
  claim if result is some(shift) { scene(self).is_next_slide(shift) }
  claim (result is none) == scene(self).nobody_can_slide()

  downhill = try @tilt().downhill(@grip)
  who = try @herd.find_max_by(walrus => {
    spot = walrus.spot
    (@can_slide(walrus, downhill), spot.distance_toward(downhill), -spot.south, -spot.east)
  })

  if not @can_slide(@herd[who], downhill) { return none }

  from = @herd[who].spot
  to = from.toward(downhill) else panic("a sleeper that can slide has a square below it")
  Shift { who, cause: :slide(downhill), from, to }
}

fn Floe.is_free_edge(self, spot: Spot) -> Bool {
  claim result == scene(self).is_free_edge(spot)

  @slab.is_edge(spot) and @is_free_ice(spot)
}

// The heaviest swimmer goes first, to the lowest free edge. Ties between edges go in reading order.
// If no edge is free, the swimmers wait.
fn Floe.next_haul_out(self) -> Shift? {
  claim if result is some(shift) { scene(self).is_next_haul_out(shift) }
  claim (result is none) == scene(self).nobody_can_haul_out()

  who = try @herd.find_max_by(walrus => (not walrus.is_on_ice(), walrus.weight))
  if @herd[who].is_on_ice() { return none }

  lean = @tilt()
  prove every spot: Spot { all_spots.has(spot) } by { chart.is_listed(spot) }
  edges = all_spots.filter(spot => @is_free_edge(spot))
  prove every j in 0..edges.size {
    every i in 0..j { rulebook.reads_no_later(edges[i], edges[j]) }
  } by {
    chart.is_in_reading_order()
  }

  to = try edges.max_by(spot => lean.depth(spot))
  Shift { who, cause: :haul_out, from: @herd[who].spot, to }
}

// Makes the next shift and returns it, or returns none if the floe is at rest.
pub fn Floe.advance(edit self) -> Shift? {
  claim result == (old self).next_shift()
  claim if result is some(shift) {
    scene(self) == scene(old self).after(shift)
  } else {
    self == old self
  }

  // settle's proof that sliding ends uses this. A walrus only ever goes from asleep to swimming to
  // awake, and a shift that changes nobody's state makes the tilt steeper, which can't go on for
  // ever.
  claim if result is not none {
    changes_left(@herd) < changes_left(old @herd)
      or (changes_left(@herd) == changes_left(old @herd)
        and steepness(@tilt()) > steepness((old self).tilt()))
  }

  shift = try @next_shift()
  walrus = @herd[shift.who]
  @herd[shift.who] = if shift.cause is :haul_out {
    Walrus { weight: walrus.weight, spot: shift.to, state: :awake }
  } else {
    walrus.moved_to(shift.to, @slab)
  }

  shift
}

// Lets the floe come to rest, and returns all that happened, in order.
pub fn Floe.settle(edit self) -> List<Shift> {
  claim terminates
  claim never panics
  claim scene(old self).settles_by(result, scene(self))

  // This follows from the claim above. It stays for take_turn's proof that nobody is lost, which
  // is slow without it.
  claim same_animals(@herd, old @herd)

  var shifts = List<Shift>()
  loop {
    decreases (changes_left(@herd), 2 * tilt.max_lean - steepness(@tilt()))

    shifts.push(@advance() else return shifts)
  }
}

spec fn changes_left(herd: [Walrus]) -> Int {
  claim result >= 0

  herd.sum(walrus => match walrus.state {
    :asleep => 2
    :swimming => 1
    :awake => 0
  })
}

spec fn steepness(lean: Tilt) -> Int { lean.east.abs() + lean.south.abs() }
