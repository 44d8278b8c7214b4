// Compares the rules with a plain version of them, which is written from the README's words. It
// keeps a grid where the real one keeps a list, and slides a sleeper the whole way at once.
import random
import ./chart { Direction }
import ./floe { Floe }
import ./samples { random_floe }

type Place = (Int, Int)
type Animal { weight: Int, is_awake: Bool }

type Model {
  ice: List<Place>,  // in reading order
  hummocks: List<Place>,
  animals: Map<Place, Animal>,
  swimmers: List<Int>,
  mother: Place,
  calf: Place,
  grip: Int,
}

const steps = [(0, -1), (0, 1), (-1, 0), (1, 0)]

fn plus(a: Place, b: Place) -> Place { (a.0 + b.0, a.1 + b.1) }

fn Model.is_water(self, at: Place) -> Bool { not @ice.has(at) and not @hummocks.has(at) }

fn Model.is_blocked(self, at: Place) -> Bool {
  @hummocks.has(at) or (@ice.has(at) and (@animals.has(at) or at == @mother or at == @calf))
}

fn Model.tilt(self) -> Place {
  var total = (0, 0)
  for at in @ice {
    weight = if at == @mother {
      5
    } else if at == @calf {
      1
    } else {
      @animals.get(at)?.weight else 0
    }

    total = plus(total, (weight * at.0, weight * at.1))
  }

  total
}

fn Model.push(edit self, from: Place, to: Place) {
  animal = @animals.swap_remove(from) else panic("nobody is there")
  if @is_water(to) { @swimmers.push(animal.weight) } else { @animals[to] = animal }
}

fn Model.slide(edit self) -> Bool {
  (x, y) = @tilt()
  if x.abs() < @grip and y.abs() < @grip { return false }
  step = if x.abs() >= y.abs() { (x.sign(), 0) } else { (0, y.sign()) }
  for from in @ice.sorted_by(at => -(at.0 * step.0 + at.1 * step.1)) {
    if @animals.get(from)?.is_awake != false { continue }
    var to = from
    while not @is_water(to) and not @is_blocked(plus(to, step)) { to = plus(to, step) }
    if to != from {
      @push(from, to)
      return true
    }
  }

  false
}

fn Model.haul_out(edit self) -> Bool {
  if @swimmers.is_empty() { return false }
  (x, y) = @tilt()
  @swimmers.sort()
  for at in @ice.sorted_by(place => -(place.0 * x + place.1 * y)) {
    if not @is_blocked(at) and steps.any(step => @is_water(plus(at, step))) {
      @animals[at] = Animal { weight: @swimmers.pop() else panic("no swimmer"), is_awake: true }
      return true
    }
  }

  false
}

fn Model.move(edit self, step: Place) -> Bool {
  ahead = plus(@mother, step)
  if ahead.0.abs() > 4 or ahead.1.abs() > 4 or @hummocks.has(ahead) { return false }
  if @is_water(ahead) and not @is_water(@mother) { return false }
  if @animals.get(ahead) is some(neighbor) {
    if neighbor.weight >= 5 or @is_blocked(plus(ahead, step)) { return false }
    @push(ahead, plus(ahead, step))
  }

  @calf = @mother
  @mother = ahead
  true
}

fn model_of(real: Floe) -> Model {
  var model = Model {
    ice: [],
    hummocks: [],
    animals: Map(),
    swimmers: [],
    mother: (real.mother.east, real.mother.south),
    calf: (real.calf.east, real.calf.south),
    grip: real.grip,
  }

  for spot in chart.all_spots {
    if real.slab.ground(spot) is :ice { model.ice.push((spot.east, spot.south)) }
    if real.slab.ground(spot) is :hummock { model.hummocks.push((spot.east, spot.south)) }
  }

  for walrus in real.herd {
    if walrus.state is :swimming {
      model.swimmers.push(walrus.weight)
    } else {
      animal = Animal { weight: walrus.weight, is_awake: walrus.state is :awake }
      model.animals[(walrus.spot.east, walrus.spot.south)] = animal
    }
  }

  model
}

test "the rules agree with a plain version of them" (seed: u64) {
  var rng = random.new(seed)
  var real = random_floe(edit rng)
  var model = model_of(real)
  for _ in 0..20 {
    way = rng.below(4)
    var is_allowed = true
    _ = real.move_mother(Direction.all[way]) catch _ {
      is_allowed = false
      none
    }

    expect is_allowed == model.move(steps[way])

    _ = real.settle()
    while model.slide() or model.haul_out() {}
    actual = model_of(real)
    expect actual.animals == model.animals and actual.swimmers.sorted() == model.swimmers.sorted()
    expect actual.mother == model.mother and actual.calf == model.calf
    expect (real.tilt().east, real.tilt().south) == model.tilt()
  }
}
