import ./picture

test "the tilt adds up weight times distance along each axis" {
  drawn = picture.read(
    """
      . . . . 3
      . c M . .
      . . 9 . .
      . . . . .
      . 7! . . #
      """,
    99,
  )
  expect drawn.tilt() == Tilt { east: 3 * 2 - 1 - 7, south: -3 * 2 - 1 - 5 + 7 * 2 }
}

test "the mother and calf weigh nothing in the water" {
  expect picture.read("c~ M~ . . 2 . ~", 99).tilt() == Tilt { east: 2, south: 0 }
}
