// Reads what's drawn as a player would, for other tests to compare with the position. It takes no
// measure and no symbol from the code that draws.
import extra/tui { Frame, Style }
import ./chart { Spot }
import ./floe { Floe }

// Returns a rectangle of the screen, with every row at its full width.
pub fn crop(screen: Str, left: Size, top: Size, width: Size, height: Size) -> List<Text> {
  lines = screen.lines()
  List.filled_by(height, row => {
    cells = (lines.get(top + row) else "").pad_end(left + width).char_list()
    cells[left..left + width].map(cell => "{cell}").join("")
  })
}

pub fn style_at(frame: Frame, column: Int, row: Int) -> Style {
  var end = 0
  for run in frame.runs()[row] {
    end += run.text.char_count()
    if column < end { return run.style }
  }

  panic("nothing is drawn there")
}

// Returns a picture's word for a square. A swimmer is as in "3~", and the empty center is "*".
fn read_square(top: Str, bottom: Str) -> Text {
  waves = if bottom.starts_with("≈") and bottom.ends_with("≈") { "~" } else { "" }
  if bottom.contains("°m°") { return "c{waves}" }
  if bottom.split('|').list()[..] is [_, label, _] {
    return match (top, waves) {
      ("▗^m^▖", _) if label == "M" => "M{waves}"
      ("▗-m-▖", "") => "{label}"
      ("▗OmO!", "") => "{label}!"
      ("▗>m<▖", "~") => "{label}~"
      else => "a strange walrus: {top} over {bottom}"
    }
  }

  if bottom == "▟███▙" { return "#" }
  if top == `-\|/-` { return "*" }
  if top.contains("~") or bottom.contains("~") or bottom.contains("≈") { return "~" }
  if top.is_blank() and not bottom.is_blank() { "." } else { "strange ground: {top} over {bottom}" }
}

// In the water, the mother and calf hide any swimmer, and a swimmer hides those before it.
fn word_for(floe: Floe, spot: Spot) -> Text {
  waves = if floe.slab.ground(spot) is :water { "~" } else { "" }
  if spot == floe.mother { return "M{waves}" }
  if spot == floe.calf { return "c{waves}" }
  if floe.herd.last_where(walrus => walrus.spot == spot) is some(walrus) {
    return "{walrus.weight}{if walrus.state is :awake { "!" } else { waves }}"
  }

  match floe.slab.ground(spot) {
    :water => "~"
    :hummock => "#"
    :ice => if spot.east == 0 and spot.south == 0 { "*" } else { "." }
  }
}

// North is up and east is to the right.
pub fn expect_board_shows(board: Str, floe: Floe) {
  lines = board.lines().map(line => line.pad_end(45).char_list())
  for row in 0..9 {
    for column in 0..9 {
      halves = lines[2 * row..2 * row + 2].map(line => {
        line[5 * column..5 * column + 5].map(cell => "{cell}").join("")
      })

      spot = Spot { east: column - 4, south: row - 4 }
      expect (spot, read_square(halves[0], halves[1])) == (spot, word_for(floe, spot))
    }
  }
}
