// The rules in README.md, as terms for claims. Keep them apart from the code that they judge, or
// one slip would change both. Of that code they call only `Slab.ground`, which is claimed to give
// back just what was set.
import ./chart { Direction, Slab, Spot }
import ./floe { Floe, Refusal, Shift, State, Walrus }

// Where everyone is. Unlike a Floe, a claim can make one up.
pub spec data Scene { slab: Slab, grip: Int, mother: Spot, calf: Spot, herd: List<Walrus> }

pub spec fn scene(floe: Floe) -> Scene {
  Scene { slab: floe.slab, grip: floe.grip, mother: floe.mother, calf: floe.calf, herd: floe.herd }
}

// The next square that way, or none past the edge of the sea.
pub spec fn step(from: Spot, way: Direction) -> Spot? {
  match way {
    :north if from.south > -4 => Spot { east: from.east, south: from.south - 1 }
    :south if from.south < 4 => Spot { east: from.east, south: from.south + 1 }
    :west if from.east > -4 => Spot { east: from.east - 1, south: from.south }
    :east if from.east < 4 => Spot { east: from.east + 1, south: from.south }
    else => none
  }
}

pub spec fn is_edge(slab: Slab, spot: Spot) -> Bool {
  slab.ground(spot) is :ice
    and (faces_water(slab, spot, :north)
      or faces_water(slab, spot, :south)
      or faces_water(slab, spot, :west)
      or faces_water(slab, spot, :east))
}

spec fn faces_water(slab: Slab, spot: Spot, way: Direction) -> Bool {
  step(spot, way) is some(next) and slab.ground(next) is :water
}

pub spec fn Scene.is_free_ice(self, spot: Spot) -> Bool {
  @slab.ground(spot) is :ice
    and spot != @mother
    and spot != @calf
    and every walrus in @herd { walrus.spot != spot }
}

pub spec fn Scene.has_room(self, spot: Spot) -> Bool {
  @slab.ground(spot) is :water or @is_free_ice(spot)
}

pub spec fn Scene.is_free_edge(self, spot: Spot) -> Bool {
  is_edge(@slab, spot) and @is_free_ice(spot)
}

pub spec fn Scene.can_slide(self, walrus: Walrus, way: Direction) -> Bool {
  walrus.state is :asleep and step(walrus.spot, way) is some(below) and @has_room(below)
}

// Whether sleepers slide that way at this tilt. A tie between the axes goes east or west.
pub spec fn is_downhill(way: Direction, east: Int, south: Int, grip: Int) -> Bool {
  match way {
    :north => -south >= grip and -south > east.abs()
    :south => south >= grip and south > east.abs()
    :west => -east >= grip and -east >= south.abs()
    :east => east >= grip and east >= south.abs()
  }
}

// The sum, over every animal on the ice, of its weight times its distance from the center.
spec fn Scene.lean(self, distance: fn(Spot) -> Int) -> Int {
  (if @slab.ground(@mother) is :ice { 5 * distance(@mother) } else { 0 })
    + (if @slab.ground(@calf) is :ice { distance(@calf) } else { 0 })
    + @herd.sum(w => if @slab.ground(w.spot) is :ice { w.weight * distance(w.spot) } else { 0 })
}

pub spec fn Scene.east_lean(self) -> Int { @lean(spot => spot.east) }
pub spec fn Scene.south_lean(self) -> Int { @lean(spot => spot.south) }

spec fn Scene.slopes(self, way: Direction) -> Bool {
  is_downhill(way, @east_lean(), @south_lean(), @grip)
}

// How far below the center a square lies at this tilt.
pub spec fn depth(spot: Spot, east: Int, south: Int) -> Int {
  east * spot.east + south * spot.south
}

pub spec fn reads_no_later(a: Spot, b: Spot) -> Bool {
  a.south < b.south or (a.south == b.south and a.east <= b.east)
}

spec fn slides_no_later(a: Spot, b: Spot, downhill: Direction) -> Bool {
  match downhill {
    :north => a.south < b.south or (a.south == b.south and a.east <= b.east)
    :south => a.south > b.south or (a.south == b.south and a.east <= b.east)
    :west => a.east < b.east or (a.east == b.east and a.south <= b.south)
    :east => a.east > b.east or (a.east == b.east and a.south <= b.south)
  }
}

pub spec fn Scene.nobody_can_slide(self) -> Bool {
  every way: Direction {
    if @slopes(way) {
      every walrus in @herd { not @can_slide(walrus, way) }
    }
  }
}

// Of the sleepers who can slide, the one farthest downhill goes one square. Ties go in reading
// order.
pub spec fn Scene.is_next_slide(self, shift: Shift) -> Bool {
  shift.who < @herd.size
    and shift.cause is :slide(way)
    and @slopes(way)
    and @can_slide(@herd[shift.who], way)
    and shift.from == @herd[shift.who].spot
    and step(shift.from, way) == shift.to
    and every other in @herd {
      if @can_slide(other, way) { slides_no_later(shift.from, other.spot, way) }
    }
}

pub spec fn Scene.nobody_can_haul_out(self) -> Bool {
  every walrus in @herd { walrus.state is not :swimming }
    or every spot: Spot { not @is_free_edge(spot) }
}

// The heaviest swimmer, with ties in the herd's order.
spec fn Scene.is_first_swimmer(self, who: Int) -> Bool {
  0 <= who < @herd.size and @herd[who].state is :swimming and every i, other in @herd {
    if other.state is :swimming {
      other.weight < @herd[who].weight or (other.weight == @herd[who].weight and who <= i)
    }
  }
}

// The lowest free edge, with ties in reading order.
spec fn Scene.is_landing(self, spot: Spot) -> Bool {
  (east, south) = (@east_lean(), @south_lean())
  @is_free_edge(spot) and every other: Spot {
    if @is_free_edge(other) {
      depth(other, east, south) < depth(spot, east, south)
        or (depth(other, east, south) == depth(spot, east, south) and reads_no_later(spot, other))
    }
  }
}

pub spec fn Scene.is_next_haul_out(self, shift: Shift) -> Bool {
  shift.cause is :haul_out
    and @is_first_swimmer(shift.who)
    and shift.from == @herd[shift.who].spot
    and @is_landing(shift.to)
}

// Whether this is what has to happen next.
pub spec fn Scene.is_due(self, shift: Shift) -> Bool {
  @is_next_slide(shift) or (@nobody_can_slide() and @is_next_haul_out(shift))
}

pub spec fn Scene.is_at_rest(self) -> Bool { @nobody_can_slide() and @nobody_can_haul_out() }

// A shift moves one walrus. It swims if it lands in the water, and wakes if it hauls out.
pub spec fn Scene.after(self, shift: Shift) -> Scene {
  walrus = @herd.get(shift.who) else return self
  state: State = if @slab.ground(shift.to) is :water {
    :swimming
  } else if shift.cause is :haul_out {
    :awake
  } else {
    walrus.state
  }

  moved = Walrus { weight: walrus.weight, spot: shift.to, state }
  Scene { ..self, herd: @herd.with_item_at(shift.who, moved) }
}

pub spec fn Scene.after_all(self, shifts: [Shift]) -> Scene {
  last = shifts.last() else return self
  @after_all(shifts[..shifts.size - 1]).after(last)
}

// Each shift is due once those before it are made. Making them all gives `end`, which is at rest.
pub spec fn Scene.settles_by(self, shifts: [Shift], end: Scene) -> Bool {
  end == @after_all(shifts)
    and end.is_at_rest()
    and every i, shift in shifts { @after_all(shifts[..i]).is_due(shift) }
}

// Why the mother can't go that way, or none if she can.
pub spec fn Scene.refusal(self, way: Direction) -> Refusal? {
  ahead = step(@mother, way) else return :open_sea
  match @slab.ground(ahead) {
    :hummock => :hummock
    :water => if @slab.ground(@mother) is :ice { :stays_on_ice } else { none }
    :ice => {
      neighbor = @herd[try @herd.find_where(walrus => walrus.spot == ahead)]
      if neighbor.weight >= 5 { return :too_heavy(neighbor.weight) }
      if step(ahead, way) is some(behind) and @has_room(behind) { none } else { :no_room }
    }
  }
}

// She goes one square, her calf follows, and anyone on the ice there is shoved one square on.
pub spec fn Scene.moves_by(self, way: Direction, shove: Shift?, end: Scene) -> Bool {
  ahead = step(@mother, way) else return false
  walked = Scene { ..self, mother: ahead, calf: @mother }
  shift = shove else return end == walked
  shift.who < @herd.size
    and @herd[shift.who].spot == ahead
    and @slab.ground(ahead) is :ice
    and shift.cause == :shove(way)
    and shift.from == ahead
    and step(ahead, way) == shift.to
    and end == walked.after(shift)
}

// The rules leave the code no choice.
pub proof fn order_is_fixed(floe: Floe, a: Shift, b: Shift) {
  require scene(floe).is_due(a) and scene(floe).is_due(b)

  claim a == b and not scene(floe).is_at_rest()
}

// Though the tilt is taken after each square, a sleeper slides on until it's blocked or falls in.
pub proof fn slide_goes_on(floe: Floe, first: Shift, way: Direction, second: Shift) {
  require scene(floe).is_due(first) and first.cause == :slide(way)
  require scene(floe).after(first).can_slide(scene(floe).after(first).herd[first.who], way)

  spec next = scene(floe).after(first)
  claim not next.nobody_can_slide()
  claim if next.is_due(second) { second.who == first.who and second.cause == first.cause }

  spec weight = floe.herd[first.who].weight
  prove next.east_lean() == scene(floe).east_lean() + weight * (first.to.east - first.from.east)
  prove next.south_lean() == scene(floe).south_lean() + weight * (first.to.south - first.from.south)
  prove next.slopes(way) by { cases way }
}
