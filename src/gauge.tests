import ./onlooker { crop, expect_gauge_shows, squeezed }
import ./picture
import ./samples { random_positions }

// Returns the gauge without its margin, which is blank while there's no tip.
fn text_for(floe: Floe, shows_moves: Bool = true) -> Text {
  gauge = draw(floe, shows_moves).text()
  expect crop(gauge, 0, 0, 1, 18).join("").is_blank()
  crop(gauge, 1, 0, 33, 18).map(line => "{line.trim_end()}").join("\n")
}

// Returns the gauge's lines for a floe, with runs of spaces made single.
fn lines_for(drawing: Str, grip: Grip) -> List<Text> {
  text_for(picture.read(drawing, grip)).lines().map(line => squeezed(line))
}

test "the table gives the tilt now, and after each move" {
  expect lines_for(". . # . .\n. c M . 2\n. . 9 . .", 20)[13..] == [
    "● E3 S9",
    "↑ hummock",
    "↓ too heavy",
    "← W1 S9 steady",
    "→ E9 S9 steady",
  ]
}

test "it warns of a slide, and says where the tilt will end up" {
  expect lines_for("2 . # . c M .", 10).has("→ E11 0 slide → E13 0")
}

test "it tells a steep floe where nobody can slide from a steady one" {
  expect lines_for("2 # # . c M .", 10).has("→ E11 0 all hold")
}

test "it warns of a dunking, and of a slide that only the hauling out would start" {
  expect lines_for(". . c M 3", 20).has("→ E11 0 splash E11 0")
  expect lines_for("1 . . . c M 3", 16).has("→ E14 0 slide → E20 0")
}

test "the dial marks a steep move outside its box, and a safe one inside" {
  expect lines_for("2 . # . c M .", 10)[middle_row] == "W +← ● E →"
}

test "a tilt to the northwest is marked toward the dial's N and W, and written that way" {
  gauge = text_for(picture.read("7 . .\n. M .\n. c .", 10))
  expect crop(gauge, 0, 0, 33, 18) == [
    "Tilt         sleepers slide at 10",
    "          ↑                      ",
    "       ╭────────N────────╮       ",
    "       │                 │       ",
    "    ←  │  ●   →          │       ",
    "       │  ↓              │       ",
    "       W        +        E       ",
    "       │                 │       ",
    "       │                 │       ",
    "       │                 │       ",
    "       ╰────────S────────╯       ",
    "                                 ",
    "  tilt        then      ends at  ",
    "● W7   N6                        ",
    "↑ W7   N12    slide ↑   W7   N12 ",
    "↓ W7   N2     steady             ",
    "← W12  N7     slide ←   W12  N7  ",
    "→ W2   N7     steady             ",
  ]
}

test "it says when a move would free an edge for a waiting swimmer" {
  var crowded = picture.read("# # # # #\n# c M . 2\n# # # # #", 99)
  for direction in [Direction.east, :east, :west] {
    crowded = take_turn(crowded, direction).settled
  }

  gauge = text_for(crowded)
  expect gauge.lines().has("← E1    0     haul out  E5    0")
  expect_gauge_shows(gauge, crowded, true)
}

test "the dial and the table give the tilt, and what each move would do" (seed: u64) {
  for position in random_positions(seed) {
    is_at_rest = position.next_shift() is none
    expect_gauge_shows(text_for(position, is_at_rest), position, is_at_rest)
  }
}

test "the steepest floe that there can be still fits the dial and the table" {
  heavy_side = "9 9 9 . ~ ~ ~\n".repeat(3)
  steepest = picture.read("{heavy_side}9 9 9 . M~ c~ ~\n{heavy_side}", each(1, 99))
  expect steepest.tilt().east == -378
  expect_gauge_shows(text_for(steepest), steepest, true)
}
