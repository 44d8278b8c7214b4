import ./onlooker { crop, expect_16_colors_are_clear, expect_board_shows, style_at }
import ./palette { full_color, sixteen_colors }
import ./picture
import ./samples { random_positions }

test "a floe is drawn the same way up as its picture, with a face for each kind of walrus" {
  drawn = draw(picture.read("3 # ~\nM . 7!\nc~ . .", 99), [], full_color)
  expect crop(drawn.text(), 15, 6, 15, 6) == [
    "▗-m-▖ ▟▙▗    ~ ",
    "▟|3|▙▟███▙     ",
    `▗^m^▖-\|/-▗OmO!`,
    `▟|M|▙-/|\-▟|7|▙`,
    " ▄▄▄           ",
    "≈°m°≈  ·    ·  ",
  ]
}

test "every square of the board shows what's there" (seed: u64) {
  for position in random_positions(seed) {
    expect_board_shows(draw(position, [], full_color).text(), position, [])
  }
}

// Counts the calf, each pair of tusks, and the number after each +.
fn count_heads(board: Str) -> Int {
  var heads = board.count("°m°")
  for label in "M123456789".chars { heads += board.count("|{label}|") }
  for rest in board.split('+').list()[1..] {
    heads += rest[..rest.skip(0, ascii_set("0123456789"))].to_int() else panic("a + has no number")
  }

  heads
}

test "nobody is ever missing from the board" (seed: u64) {
  for position in random_positions(seed) {
    expect count_heads(draw(position, [], full_color).text()) == position.herd.size + 2
  }
}

test "a swimmer who falls in behind the calf is counted there" {
  var slid = picture.read("~ . . . 9 c~ M~", 9)
  _ = slid.advance()
  expect crop(draw(slid, [], full_color).text(), 30, 8, 5, 2) == [" ▄▄+1", "≈°m°≈"]
}

test "a slide leaves arrows, and hauling out leaves a wake, but neither hides a walrus" {
  var slid = picture.read("c~ M~ . . 9 . .", 9)
  shifts = slid.settle()
  board = draw(slid, shifts, full_color).text()
  expect crop(board, 15, 9, 30, 1) == [`▟|9|▙-/|\-  →    →    →   ≈≈≈ `]
  expect_board_shows(board, slid, shifts)
}

test "just those whom the mother can shove have the lighter hide" {
  weight = each(1..=9)
  hide = style_at(draw(picture.read("c {weight} M", 99), [], full_color), 22, 9).background
  expect hide == if weight <= 4 { full_color.light_hide } else { full_color.heavy_hide }
}

// The ice loses red as it turns blue.
fn red_at(board: Frame, east: Int, south: Int) -> u8 {
  color = style_at(board, 20 + 5 * east, 9 + 2 * south).background
  :rgb(red, _, _) = color else panic("the ice has no color")
  red
}

test "the ice is bluer on the low side" {
  // It's lowest in the northeast.
  board = draw(picture.read("c~ . 9\n. . .\nM~ . .", 20), [], full_color)
  expect red_at(board, 1, 0) < red_at(board, -1, 0)
  expect red_at(board, 0, -1) < red_at(board, 0, 1)
}

// Returns what a terminal with 16 colors makes of a frame.
fn in_16_colors(frame: Frame) -> Frame {
  var pane = tui.Pane.new(80, 24, 0)
  for row in frame.runs() { _ = pane.push(tui.format_runs(row, :ansi16) + "\r\n") }
  pane.frame(0)
}

test "with 16 colors, everything on any board can be told apart" (seed: u64) {
  set_time_limit(120s)
  positions = random_positions(seed)
  for position in positions.first_items(3) + positions.last_items(3) {
    expect_16_colors_are_clear(in_16_colors(draw(position, [], sixteen_colors)), top: 0)

    var settled = copy position
    shifts = settled.settle()
    expect_16_colors_are_clear(in_16_colors(draw(settled, shifts, sixteen_colors)), top: 0)
  }
}
