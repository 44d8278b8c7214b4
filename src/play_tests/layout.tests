// What's where on the game's screen. board.tests and gauge.tests try those two by themselves.
import extra/tui { Run }
import /src/keystrokes { avalanche, to_floe }
import /src/levels { levels }
import /src/onlooker { crop }
import /src/player { screen_after }

test "the first screen has the floe, its hint and the keys" {
  screen = screen_after("")
  for part in ["1. Hauling Out", "moves 0  par 5", "|M|", "|7|", "Lead your calf", "q quit"] {
    expect screen.contains(part)
  }
}

test "the row of keys names t and y, and is whole" {
  expect screen_after("").lines()[23].trim()
    == "arrows move  u undo  y redo  r restart  t tip  n/p floes  ? rules  q quit"
}

test "every hint fits in its two rows" {
  expect levels.all(level => tui.wrap([Run { text: level.hint }], 80).size <= 2)
}

test "a larger window has the same screen in its middle" {
  expect crop(screen_after(avalanche, (100, 30)), 10, 3, 80, 24)
    == crop(screen_after(avalanche), 0, 0, 80, 24)
}

test "a swimmer who is shoved onto a waiting one doesn't make it vanish" {
  // This fills every edge, and then shoves a 2 and a 3 into the same square.
  screen = screen_after("{to_floe(9)}dddsdwssdssaswwwwawwsaswdwdaswd")
  expect crop(screen, 30, 3, 5, 2) == ["▗>m+1", "≈|3|≈"]
}
