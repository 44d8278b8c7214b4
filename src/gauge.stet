// Draws the tilt as it is, and as each of the four moves would leave it.
import extra/tui { Color, Frame, Style }
import ./chart { Direction }
import ./floe { Floe }
import ./game { Turn, take_turn }
import ./tilt { Grip, Tilt }
import ./words

// A forecast can fill its row, so a tip's pointer has a margin to itself, on the left.
const margin = 1
const width = 33
pub const columns = margin + width
const rows = 18

// The dial has a box that holds every tilt at which sleepers stay put. These say how far its inside
// reaches from the middle, and how far the whole dial does.
type Axis { inside: Int, whole: Int }
const across = Axis { inside: 8, whole: 15 }
const down = Axis { inside: 3, whole: 5 }

const middle_column = margin + width / 2
const middle_row = 1 + down.whole
const table_row = middle_row + down.whole + 1

const faint = Style { dim: true }

// `floe` is the one that's on the screen. Moves are shown only if the player can make one from it.
pub fn draw(floe: Floe, shows_moves: Bool, tip_way: Direction? = none) -> Frame {
  var frame = Frame.new((columns, rows))
  frame.put(margin, 0, "Tilt", Style { bold: true })
  limit = "sleepers slide at {floe.grip}"
  frame.put(columns - limit.size, 0, limit, faint)
  draw_box(edit frame)

  frame.put(margin, table_row, "  tilt        then      ends at", faint)
  frame.put(margin, table_row + 1, "● {words.reading(floe.tilt())}", Style { bold: true })
  if shows_moves {
    for direction in Direction.all {
      draw_move(edit frame, floe, direction, is_tip: tip_way == direction)
    }
  }

  draw_mark(edit frame, floe, "●", Style { bold: true })
  frame
}

fn draw_box(edit frame: Frame) {
  left = middle_column - across.inside - 1
  line = "─".repeat(across.inside)
  gap = " ".repeat(across.inside)
  frame.put(left, middle_row - down.inside - 1, "╭{line}N{line}╮", faint)
  for row in -down.inside..=down.inside {
    text = if row == 0 { "W{gap}+{gap}E" } else { "│{gap} {gap}│" }
    frame.put(left, middle_row + row, text, faint)
  }

  frame.put(left, middle_row + down.inside + 1, "╰{line}S{line}╯", faint)
}

// The forecast is the very turn that the key would play.
fn draw_move(edit frame: Frame, floe: Floe, direction: Direction, is_tip: Bool) {
  row = table_row + 2 + Int(direction)
  arrow = words.arrow(direction)
  turn = take_turn(floe, direction) catch reason {
    frame.put(margin, row, "{arrow} {words.short_refusal(reason)}", faint)
    return
  }

  (outcome, color) = describe(turn)
  ending = if turn.shifts.is_empty() { "" } else { words.reading(turn.settled.tilt()) }
  text = "{arrow} {words.reading(turn.moved.tilt())}   {outcome}"
  style = Style { color, reverse: is_tip }
  if is_tip {
    frame.put(0, row, ">", Style { bold: true })
    frame.put(margin, row, " ".repeat(width), style)
  }

  frame.put(margin, row, text, style)
  frame.put(columns - ending.size, row, ending, style)
  draw_mark(edit frame, turn.moved, arrow, Style { color, bold: true })
}

// Names the most important thing that would follow the move. Of several slides, that's the first.
fn describe(turn: Turn) -> (Text, Color) {
  is_steep = turn.moved.tilt().downhill(turn.moved.grip) is not none
  for shift in turn.shifts {
    if shift.cause is :slide(downhill) { return ("slide {words.arrow(downhill)}", :red) }
  }

  if turn.shove is some(shove) and not turn.moved.slab.is_ice(shove.to) { return ("splash", :cyan) }
  if not turn.shifts.is_empty() { return ("haul out", :cyan) }
  if is_steep { ("all hold", :yellow) } else { ("steady", :green) }
}

fn draw_mark(edit frame: Frame, floe: Floe, mark: Str, style: Style) {
  (right, below) = mark_offset(floe.tilt(), floe.grip)
  frame.put(middle_column + right, middle_row + below, mark, style)
}

// How many columns right of the dial's middle a tilt is marked, and how many rows below it.
fn mark_offset(lean: Tilt, grip: Grip) -> (Int, Int) {
  // A mark is never on the floe's high side.
  claim if lean.east >= 0 { result.0 >= 0 }
  claim if lean.east <= 0 { result.0 <= 0 }
  claim if lean.south >= 0 { result.1 >= 0 }
  claim if lean.south <= 0 { result.1 <= 0 }

  // It's inside the box just when the tilt is too slight for a slide.
  claim (result.0.abs() <= across.inside and result.1.abs() <= down.inside)
    == (lean.downhill(grip) is none)

  (across.offset(lean.east, grip), down.offset(lean.south, grip))
}

// Rounding never puts a mark on the wrong side of the box, or on its line.
fn Axis.offset(self, lean: tilt.Lean, grip: Grip) -> Int {
  require 0 < @inside and @inside + 2 <= @whole <= 100
  claim (result.abs() <= @inside) == (lean.abs() < grip)
  claim result.abs() != @inside + 1 and result.abs() <= @whole

  scaled = (2 * lean.abs() * @inside + grip) / (2 * grip)
  distance = if lean.abs() < grip { scaled } else { min(scaled + 2, @whole) }
  if lean < 0 { -distance } else { distance }
}
