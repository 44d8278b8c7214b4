import ./chart { all_spots }
import ./picture

test "the tilt adds up weight times distance along each axis" {
  drawn = picture.read(
    """
      . . . . 3
      . c M . .
      . . 9 . .
      . . . . .
      . 7! . . #
      """,
    99,
  )
  expect drawn.tilt() == Tilt { east: 3 * 2 - 1 - 7, south: -3 * 2 - 1 - 5 + 7 * 2 }
}

test "the mother and calf weigh nothing in the water" {
  expect picture.read("c~ M~ . . 2 . ~", 99).tilt() == Tilt { east: 2, south: 0 }
}

fn floe_of(drawing: Str, grip: Grip = 99) -> Floe { picture.read(drawing, grip) }

// Draws the middle squares of a row, as a picture does. Swimmers don't show.
fn Floe.row(self, south: Int, width: Int) -> Text {
  all_spots
    .filter(spot => spot.south == south and spot.east.abs() <= width / 2)
    .map(spot => @word_at(spot))
    .join(" ")
}

fn Floe.word_at(self, spot: Spot) -> Text {
  ground = match @slab.ground(spot) {
    :water => "~"
    :ice => ""
    :hummock => "#"
  }

  if spot == @mother { return "M{ground}" }
  if spot == @calf { return "c{ground}" }
  who = @find_walrus(spot) else return if ground == "" { "." } else { ground }
  "{@herd[who].weight}{if @herd[who].state is :awake { "!" } else { "" }}"
}

// Returns a floe of one row after the mother has moved, and before anything else has.
fn after_move(row: Str, direction: Direction) -> Text {
  var moved = floe_of(row)
  _ = moved.move_mother(direction)
  moved.row(0, row.words().count())
}

test "the calf follows its mother through the water and onto the ice" {
  expect after_move("c~ M~ ~ . .", :east) == "~ c~ M~ . ."
  expect after_move("c~ M~ . . .", :east) == "~ c~ M . ."
  expect after_move("c~ M . . .", :east) == "~ c M . ."
}

test "she changes places with the calf when she turns back" {
  expect after_move(". c M . .", :west) == ". M c . ."
}

test "she shoves a lighter neighbor, asleep or awake, even as she hauls out" {
  expect after_move("c M 4 . .", :east) == ". c M 4 ."
  expect after_move("c M 4! . .", :east) == ". c M 4! ."
  expect after_move("c~ M~ 2 . .", :east) == "~ c~ M 2 ."
}

test "a neighbor who is shoved off the edge is dunked" {
  var dunked = floe_of("c M 3")
  shift = dunked.move_mother(:east) else panic("nobody was shoved")
  expect shift.to == Spot { east: 2, south: 0 } and dunked.herd[shift.who].state is :swimming
  expect dunked.tilt() == Tilt { east: 5, south: 0 }
}

test "each kind of move that's refused says why" {
  expect after_move("c M 5 . .", :east) fails :too_heavy(5)
  expect after_move("c M 1 1 .", :east) fails :no_room
  expect after_move("c M 1 # .", :east) fails :no_room
  expect after_move("c M # . .", :east) fails :hummock
  expect after_move("c M . . .", :north) fails :stays_on_ice
  expect after_move("c~ M . . .", :west) fails :stays_on_ice
  expect after_move("M~ c~ ~ . . . ~ ~ ~", :west) fails :open_sea
}
