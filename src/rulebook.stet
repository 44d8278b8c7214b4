// The rules in README.md, as terms for claims. Keep them apart from the code that they judge, or
// one slip would change both. Of that code they call only `Slab.ground`, which is claimed to give
// back just what was set.
import ./chart { Direction, Slab, Spot }
import ./floe { Floe, Walrus }

// Where everyone is. Unlike a Floe, a claim can make one up.
pub spec data Scene { slab: Slab, grip: Int, mother: Spot, calf: Spot, herd: List<Walrus> }

pub spec fn scene(floe: Floe) -> Scene {
  Scene { slab: floe.slab, grip: floe.grip, mother: floe.mother, calf: floe.calf, herd: floe.herd }
}

// The next square that way, or none past the edge of the sea.
pub spec fn step(from: Spot, way: Direction) -> Spot? {
  match way {
    :north if from.south > -4 => Spot { east: from.east, south: from.south - 1 }
    :south if from.south < 4 => Spot { east: from.east, south: from.south + 1 }
    :west if from.east > -4 => Spot { east: from.east - 1, south: from.south }
    :east if from.east < 4 => Spot { east: from.east + 1, south: from.south }
    else => none
  }
}

pub spec fn is_edge(slab: Slab, spot: Spot) -> Bool {
  slab.ground(spot) is :ice
    and (faces_water(slab, spot, :north)
      or faces_water(slab, spot, :south)
      or faces_water(slab, spot, :west)
      or faces_water(slab, spot, :east))
}

spec fn faces_water(slab: Slab, spot: Spot, way: Direction) -> Bool {
  step(spot, way) is some(next) and slab.ground(next) is :water
}

pub spec fn Scene.is_free_ice(self, spot: Spot) -> Bool {
  @slab.ground(spot) is :ice
    and spot != @mother
    and spot != @calf
    and every walrus in @herd { walrus.spot != spot }
}

pub spec fn Scene.has_room(self, spot: Spot) -> Bool {
  @slab.ground(spot) is :water or @is_free_ice(spot)
}

pub spec fn Scene.is_free_edge(self, spot: Spot) -> Bool {
  is_edge(@slab, spot) and @is_free_ice(spot)
}

pub spec fn Scene.can_slide(self, walrus: Walrus, way: Direction) -> Bool {
  walrus.state is :asleep and step(walrus.spot, way) is some(below) and @has_room(below)
}

// Whether sleepers slide that way at this tilt. A tie between the axes goes east or west.
pub spec fn is_downhill(way: Direction, east: Int, south: Int, grip: Int) -> Bool {
  match way {
    :north => -south >= grip and -south > east.abs()
    :south => south >= grip and south > east.abs()
    :west => -east >= grip and -east >= south.abs()
    :east => east >= grip and east >= south.abs()
  }
}
