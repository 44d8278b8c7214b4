import ./picture

// Returns the gauge's lines for a floe, with runs of spaces made single.
fn lines_for(drawing: Str, grip: Grip) -> List<Text> {
  draw(picture.read(drawing, grip), true).text().lines().map(line => line.words().list().join(" "))
}

test "the table gives the tilt now, and after each move" {
  expect lines_for(". . # . .\n. c M . 2\n. . 9 . .", 20)[13..] == [
    "● E3 S9",
    "↑ hummock",
    "↓ too heavy",
    "← W1 S9 steady",
    "→ E9 S9 steady",
  ]
}

test "it warns of a slide, and says where the tilt will end up" {
  expect lines_for("2 . # . c M .", 10).has("→ E11 0 slide → E13 0")
}

test "it tells a steep floe where nobody can slide from a steady one" {
  expect lines_for("2 # # . c M .", 10).has("→ E11 0 all hold")
}

test "it warns of a dunking, and of a slide that only the hauling out would start" {
  expect lines_for(". . c M 3", 20).has("→ E11 0 splash E11 0")
  expect lines_for("1 . . . c M 3", 16).has("→ E14 0 slide → E20 0")
}

test "the dial marks a steep move outside its box, and a safe one inside" {
  expect lines_for("2 . # . c M .", 10)[middle_row] == "W +← ● E →"
}
