import ./chart { all_spots }
import ./picture

test "the tilt adds up weight times distance along each axis" {
  drawn = picture.read(
    """
      . . . . 3
      . c M . .
      . . 9 . .
      . . . . .
      . 7! . . #
      """,
    99,
  )
  expect drawn.tilt() == Tilt { east: 3 * 2 - 1 - 7, south: -3 * 2 - 1 - 5 + 7 * 2 }
}

test "the mother and calf weigh nothing in the water" {
  expect picture.read("c~ M~ . . 2 . ~", 99).tilt() == Tilt { east: 2, south: 0 }
}

fn floe_of(drawing: Str, grip: Grip = 99) -> Floe { picture.read(drawing, grip) }

// Draws the middle squares of a row, as a picture does. Swimmers don't show.
fn Floe.row(self, south: Int, width: Int) -> Text {
  all_spots
    .filter(spot => spot.south == south and spot.east.abs() <= width / 2)
    .map(spot => @word_at(spot))
    .join(" ")
}

fn Floe.word_at(self, spot: Spot) -> Text {
  ground = match @slab.ground(spot) {
    :water => "~"
    :ice => ""
    :hummock => "#"
  }

  if spot == @mother { return "M{ground}" }
  if spot == @calf { return "c{ground}" }
  who = @find_walrus(spot) else return if ground == "" { "." } else { ground }
  "{@herd[who].weight}{if @herd[who].state is :awake { "!" } else { "" }}"
}

// Returns a floe of one row after the mother has moved, and before anything else has.
fn after_move(row: Str, direction: Direction) -> Text {
  var moved = floe_of(row)
  _ = moved.move_mother(direction)
  moved.row(0, row.words().count())
}

test "the calf follows its mother through the water and onto the ice" {
  expect after_move("c~ M~ ~ . .", :east) == "~ c~ M~ . ."
  expect after_move("c~ M~ . . .", :east) == "~ c~ M . ."
  expect after_move("c~ M . . .", :east) == "~ c M . ."
}

test "she changes places with the calf when she turns back" {
  expect after_move(". c M . .", :west) == ". M c . ."
}

test "she shoves a lighter neighbor, asleep or awake, even as she hauls out" {
  expect after_move("c M 4 . .", :east) == ". c M 4 ."
  expect after_move("c M 4! . .", :east) == ". c M 4! ."
  expect after_move("c~ M~ 2 . .", :east) == "~ c~ M 2 ."
}

test "a neighbor who is shoved off the edge is dunked" {
  var dunked = floe_of("c M 3")
  shift = dunked.move_mother(:east) else panic("nobody was shoved")
  expect shift.to == Spot { east: 2, south: 0 } and dunked.herd[shift.who].state is :swimming
  expect dunked.tilt() == Tilt { east: 5, south: 0 }
}

test "each kind of move that's refused says why" {
  expect after_move("c M 5 . .", :east) fails :too_heavy(5)
  expect after_move("c M 1 1 .", :east) fails :no_room
  expect after_move("c M 1 # .", :east) fails :no_room
  expect after_move("c M # . .", :east) fails :hummock
  expect after_move("c M . . .", :north) fails :stays_on_ice
  expect after_move("c~ M . . .", :west) fails :stays_on_ice
  expect after_move("M~ c~ ~ . . . ~ ~ ~", :west) fails :open_sea
}

// Returns the picture once the floe has come to rest.
fn at_rest(drawing: Str, grip: Grip) -> Text {
  var settled = floe_of(drawing, grip)
  _ = settled.settle()
  rows = drawing.lines()
  var lines = List<Text>()
  for row, line in rows {
    lines.push(settled.row(row - rows.size / 2, line.words().count()))
  }

  lines.join("\n")
}

// Returns the weights of those who moved, in order, with one for each square.
fn movers(drawing: Str, grip: Grip) -> List<Int> {
  var settled = floe_of(drawing, grip)
  shifts = settled.settle()
  shifts.map(shift => Int(settled.herd[shift.who].weight))
}

test "nobody slides until the tilt reaches the grip" {
  expect at_rest(". . 7 . . c M", 11) == ". . 7 . . c M"
  expect at_rest(". . 7 . . c M", 10) == ". . . . 7 c M"
}

test "a slide stops at a hummock, and a walrus who is awake holds on" {
  expect at_rest("2 . # 3! . c M", 5) == ". 2 # 3! . c M"
}

test "the sleeper farthest downhill goes first, all the way, and ties go in reading order" {
  expect movers("1 2 . . #\n. . . c M\n. 3 4 . #", 3) == [4, 2, 2, 3, 1, 1]
}

test "a sleeper who slides off hauls out at the lowest edge, awake" {
  expect at_rest(". . . . .\n. . 7 . .\n. . . c M", 10) == ". . . . .\n. . . . 7!\n. . . c M"
}

test "a splash can level the floe, and then the rest stay put" {
  expect at_rest("c M . 2 . . 9", 14) == "c M 9! 2 . . ."
}

test "hauling out can start the sliding again" {
  // The 9 falls in to the east, and comes back in the northwest, so the 2 slides west.
  expect at_rest(". . 2 . .\nc~ M~ . . 9\n. . . . .", 15) == "9! 2 . . .\nc~ M~ . . .\n. . . . ."
}

test "on a level floe, a swimmer takes the first edge in reading order" {
  expect at_rest("c~ M~ . . . . 9", 10) == "c~ M~ 9! . . . ."
}

test "a swimmer waits while no edge is free" {
  var crowded = floe_of("# # # # #\n# c M . 2\n# # # # #")
  _ = crowded.move_mother(:east)
  _ = crowded.move_mother(:east)
  expect crowded.settle().is_empty() and crowded.herd[0].state is :swimming
  _ = crowded.move_mother(:west)
  expect crowded.settle().is_empty()
  _ = crowded.move_mother(:west)
  expect crowded.settle().size == 1 and crowded.row(0, 5) == "# . M c 2!"
}
