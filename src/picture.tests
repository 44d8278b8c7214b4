test "a picture's middle is the center" {
  drawn = read("~ 3 ~\nM . 7!\nc~ # ~", 10)
  expect drawn.mother == Spot { east: -1, south: 0 } and drawn.calf == Spot { east: -1, south: 1 }
  expect drawn.herd == [
    Walrus { weight: 3, spot: Spot { east: 0, south: -1 }, state: :asleep },
    Walrus { weight: 7, spot: Spot { east: 1, south: 0 }, state: :awake },
  ]
  expect drawn.slab.ground(drawn.mother) is :ice and drawn.slab.ground(drawn.calf) is :water
  expect drawn.slab.ground(Spot { east: 0, south: 1 }) is :hummock
}

test "a bad picture is refused" {
  expect read("M c", 10) fails :no_middle
  expect read("M c .\n.\n. . .", 10) fails :no_middle
  expect read("M c . . . . . . .", 10) fails :too_large
  expect read("M c 0", 10) fails :unknown_word
  expect read("M c M", 10) fails :no_mother_and_calf
  expect read("", 10) fails :no_mother_and_calf
}
