// Reads what's drawn as a player would, for other tests to compare with the position. It takes no
// measure and no symbol from the code that draws.
import extra/tui { Color, Frame, Style }
import ./chart { Direction, Spot }
import ./floe { Floe, Refusal, Shift }
import ./game { Turn, take_turn }
import ./tilt { Tilt }

// Returns a rectangle of the screen, with every row at its full width.
pub fn crop(screen: Str, left: Size, top: Size, width: Size, height: Size) -> List<Text> {
  lines = screen.lines()
  List.filled_by(height, row => {
    cells = (lines.get(top + row) else "").pad_end(left + width).char_list()
    cells[left..left + width].map(cell => "{cell}").join("")
  })
}

// Returns the words of a text, with one space between each and the next.
pub fn squeezed(text: Str) -> Text { text.words().list().join(" ") }

// Returns the words in a rectangle of the screen, as one line.
pub fn words_in(screen: Str, left: Size, top: Size, width: Size, height: Size) -> Text {
  squeezed(crop(screen, left, top, width, height).join(" "))
}

pub fn style_at(frame: Frame, column: Int, row: Int) -> Style {
  var end = 0
  for run in frame.runs()[row] {
    end += run.text.char_count()
    if column < end { return run.style }
  }

  panic("nothing is drawn there")
}

// The title row, from the floes' marks on.
pub fn score_on(screen: Str) -> Text { words_in(screen, 33, 0, 47, 1) }

// The gauge's reading of the tilt now, as in "W10 S1".
pub fn tilt_on(screen: Str) -> Text { words_in(screen, 49, 14, 9, 1) }

// The title's move count and the gauge's tilt, as in "moves 1 W10 S1".
pub fn progress_on(screen: Str) -> Text {
  title = screen.lines()[0].words().list()
  "{title.last_items(4)[..2].join(" ")} {tilt_on(screen)}"
}

// Returns the arrows of the gauge's rows that are pointed at, on a whole screen.
pub fn marked_moves(screen: Str) -> Text {
  crop(screen, 46, 15, 2, 4).filter(row => row.starts_with(">")).join("").replace(">", "")
}

// The events that are told in the two rows below the board.
pub fn story_on(screen: Str) -> List<Text> {
  story = screen.lines()[19..21].join(" ")
  if story.is_blank() { [] } else { story.trim_end().split_text(" › ").map(event => "{event}") }
}

// The two rows below the story.
pub fn message_on(screen: Str) -> List<Text> {
  crop(screen, 0, 21, 80, 2).map(row => "{row.trim()}")
}

pub fn is_asking(screen: Str) -> Bool {
  crop(screen, 0, 23, 80, 1)[0].trim_end()
    == "Quit? Nothing is saved. Press y to quit, or n to play on."
}

// Returns a picture's word for a square. A swimmer is as in "3~", or "3~+2" if two more share its
// square, and the empty center is "*".
fn read_square(top: Str, bottom: Str) -> Text {
  (head, some(others)) = top.cut('+') else return read_uncounted(top, bottom)

  // The count covers the end of a face.
  face = ["▗^m^▖", "▗>m<▖", " ▄▄▄ "].first_where(whole => whole.starts_with(head)) else top
  "{read_uncounted(face, bottom)}+{others}"
}

fn read_uncounted(top: Str, bottom: Str) -> Text {
  waves = if bottom.starts_with("≈") and bottom.ends_with("≈") { "~" } else { "" }
  if bottom.contains("°m°") { return "c{waves}" }
  if bottom.split('|').list()[..] is [_, label, _] {
    return match (top, waves) {
      ("▗^m^▖", _) if label == "M" => "M{waves}"
      ("▗-m-▖", "") => "{label}"
      ("▗OmO!", "") => "{label}!"
      ("▗>m<▖", "~") => "{label}~"
      else => "a strange walrus: {top} over {bottom}"
    }
  }

  if bottom == "▟███▙" { return "#" }
  if top == `-\|/-` { return "*" }
  if top.contains("~") or bottom.contains("~") or bottom.contains("≈") { return "~" }
  if top.is_blank() and not bottom.is_blank() { "." } else { "strange ground: {top} over {bottom}" }
}

// A shared square shows the mother or her calf, or else the last of the herd, and counts the rest.
fn word_for(floe: Floe, spot: Spot) -> Text {
  waves = if floe.slab.ground(spot) is :water { "~" } else { "" }
  var animals = floe.herd
    .filter(walrus => walrus.spot == spot)
    .map(walrus => "{walrus.weight}{if walrus.state is :awake { "!" } else { waves }}")
  if spot == floe.mother { animals.push("M{waves}") }
  if spot == floe.calf { animals.push("c{waves}") }
  if animals.pop() is some(front) {
    return if animals.is_empty() { front } else { "{front}+{animals.size}" }
  }

  match floe.slab.ground(spot) {
    :water => "~"
    :hummock => "#"
    :ice => if spot.east == 0 and spot.south == 0 { "*" } else { "." }
  }
}

table arrow_for(direction: Direction) -> Char {
  :north => '↑'
  :south => '↓'
  :west  => '←'
  :east  => '→'
}

// An empty square has the arrow of the last slide out of it, or the wake of a swimmer who left it.
fn trail_for(floe: Floe, shifts: [Shift], spot: Spot) -> Char? {
  if word_for(floe, spot) is not "." | "*" | "~" { return none }
  last = try shifts.last_where(shift => shift.from == spot)
  if last.cause is :slide(way) { arrow_for(way) } else { '≈' }
}

// The sun shows by its beams, or by a star on each side of whoever hides them.
fn looks_sunny(top: Str, bottom: Str) -> Bool {
  top == `-\|/-` or (bottom.starts_with("*") and bottom.ends_with("*"))
}

// North is up and east is to the right. `shifts` are those of the last turn that have been shown.
pub fn expect_board_shows(board: Str, floe: Floe, shifts: [Shift]) {
  lines = board.lines().map(line => line.pad_end(45).char_list())
  for row in 0..9 {
    for column in 0..9 {
      halves = lines[2 * row..2 * row + 2].map(line => {
        line[5 * column..5 * column + 5].map(cell => "{cell}").join("")
      })

      spot = Spot { east: column - 4, south: row - 4 }
      expect (spot, read_square(halves[0], halves[1])) == (spot, word_for(floe, spot))
      is_sun = row == 4 and column == 4 and floe.slab.ground(spot) is :ice
      expect (spot, looks_sunny(halves[0], halves[1])) == (spot, is_sun)
      expect is_sun or not halves.join("").contains("*")
      middle = lines[2 * row + 1][5 * column + 2]
      trail: Char? = if middle is '↑' | '↓' | '←' | '→' | '≈' { middle } else { none }
      expect (spot, trail) == (spot, trail_for(floe, shifts, spot))
    }
  }
}

type Cell { symbol: Char, style: Style }

fn cells_of(frame: Frame) -> List<List<Cell>> {
  frame.runs().map(row => {
    row.flat_map(run => run.text.char_list().map(symbol => Cell { symbol, style: run.style }))
  })
}

// Returns each animal's label and the color of its hide, on a whole screen. The calf's label is m.
pub fn hides_on(screen: Frame) -> List<(Char, Color)> {
  cells = cells_of(screen)
  List
    .filled_by(81, square => cells[2 + 2 * (square / 9)][2 + 5 * (square % 9)])
    .filter(cell => cell.symbol is 'M' | 'm' | '1'..='9')
    .map(cell => (cell.symbol, cell.style.background))
}

// `screen` is what a terminal with at least 256 colors shows.
pub fn expect_hides_are_clear(screen: Frame) {
  hides = hides_on(screen)
  expect hides.size > 2
  for (label, hide) in hides {
    name = if label is 'M' | 'm' { "pink" } else if label < '5' { "brown" } else { "dark" }
    expect (label, color_name(hide)) == (label, name)
  }
}

// Pink and brown lie on opposite sides of red, each by a step that's easy to see.
fn color_name(color: Color) -> Text {
  (red, green, blue) = red_green_blue(color)
  step = 40
  if red < 100 and green < 100 and blue < 100 { return "dark" }
  if red > blue + step and blue > green + step { return "pink" }
  if red > green + step and green > blue + step { "brown" } else { "{(red, green, blue)}" }
}

// After the first 16, xterm numbers a cube of 216 colors, and then 24 grays.
fn red_green_blue(color: Color) -> (Int, Int, Int) {
  match color {
    :rgb(red, green, blue) => (Int(red), Int(green), Int(blue))
    :numbered(number) if number >= 232 => {
      gray = 8 + 10 * (Int(number) - 232)
      (gray, gray, gray)
    }
    :numbered(number) if number >= 16 => {
      (levels, at) = ([0, 95, 135, 175, 215, 255], Int(number) - 16)
      (levels[at / 36], levels[at / 6 % 6], levels[at % 6])
    }
    else => panic("each terminal has its own {color}")
  }
}

// A bright color counts as its plain one, since the Linux console has no bright backgrounds.
fn hue(color: Color) -> Color {
  hues: List<Color> = [:black, :red, :green, :yellow, :blue, :magenta, :cyan, :white]
  if color is :numbered(number) and number < 16 { return hues[number % 8] }
  expect color == :usual or hues.has(color)
  color
}

// `screen` is what a terminal with 16 colors shows, and has the board from row `top`.
pub fn expect_16_colors_are_clear(screen: Frame, top: Size) {
  cells = cells_of(screen)
  for cell in cells.flat_map(row => copy row) {
    if cell.symbol != ' ' and cell.style.background != :usual {
      expect (cell.symbol, hue(cell.style.color)) != (cell.symbol, hue(cell.style.background))
    }
  }

  var hides = Map<Text, Color>()
  for row in 0..9 {
    for column in 0..9 {
      halves = cells[top + 2 * row..top + 2 * row + 2].map(line => copy line[5 * column..][..5])
      (upper, lower) = (halves[0], halves[1])
      word = read_square(symbols(upper), symbols(lower))
      is_sun = row == 4 and column == 4
      ground: Color = if word.contains("~") { :blue } else if is_sun { :yellow } else { :white }
      expect (word, hue(upper[0].style.background)) == (word, ground)
      expect (word, hue(lower[4].style.background)) == (word, ground)

      kind = kind_of(word) else {
        expect (upper + lower).all(cell => hue(cell.style.background) == ground)
        continue
      }

      hide = hue(lower[2].style.background)
      expect hide is not :blue | :white | :yellow | :usual
      hides.put(kind, hides.get(kind) else hide)
      for other, other_hide in hides {
        expect (kind, other, hide == other_hide) == (kind, other, kind == other)
      }
    }
  }
}

fn symbols(cells: [Cell]) -> Text { cells.map(cell => "{cell.symbol}").join("") }

// Which of the three hides a square's animal should have, if there's one there.
fn kind_of(word: Str) -> Text? {
  match word[0] {
    'M' | 'c' => "family"
    '1'..='4' => "light"
    '5'..='9' => "heavy"
    else => none
  }
}

// Reads a tilt such as "E12  N3".
fn read_tilt(text: Str) -> Tilt {
  [across, down] = text.words().list()[..] else panic("{text} isn't a tilt")
  Tilt { east: read_lean(across, "W", "E"), south: read_lean(down, "N", "S") }
}

fn read_lean(word: Str, negative: Str, positive: Str) -> Int {
  expect word == "0" or word.starts_with(negative) or word.starts_with(positive)
  word.replace(negative, "-").replace(positive, "").to_int() else panic("{word} isn't a lean")
}

// A mark on the dial, counted from its middle.
type Mark { symbol: Char, right: Int, below: Int }

fn read_dial(gauge: Str) -> List<Mark> {
  var marks = List<Mark>()
  for row, line in crop(gauge, 0, 1, 33, 11) {
    for column, symbol in line.char_list() {
      if symbol is '●' | '↑' | '↓' | '←' | '→' {
        marks.push(Mark { symbol, right: column - 16, below: row - 5 })
      }
    }
  }

  marks
}

// The inside of the box reaches 8 columns and 3 rows from the middle.
fn Mark.fits(self, floe: Floe) -> Bool {
  is_fair(@right, 8, floe.tilt().east, floe.grip)
    and is_fair(@below, 3, floe.tilt().south, floe.grip)
}

// A safe lean is drawn to scale, at the nearest cell. A steep one is past the line, on its own
// side.
fn is_fair(offset: Int, reach: Int, lean: Int, grip: Int) -> Bool {
  if lean.abs() < grip {
    2 * (offset * grip - lean * reach).abs() <= grip
  } else {
    offset * lean.sign() > reach + 1
  }
}

pub fn expect_gauge_shows(gauge: Str, floe: Floe, shows_moves: Bool) {
  expect gauge.lines()[0].trim().ends_with("sleepers slide at {floe.grip}")
  expect read_tilt(crop(gauge, 2, 13, 31, 1)[0]) == floe.tilt()
  marks = read_dial(gauge)
  expect marks.filter(mark => mark.symbol == '●')[..] is [now] and now.fits(floe)
  if shows_moves {
    expect_forecast(gauge, floe, :north, row: 14)
    expect_forecast(gauge, floe, :south, row: 15)
    expect_forecast(gauge, floe, :west, row: 16)
    expect_forecast(gauge, floe, :east, row: 17)
  } else {
    expect marks.size == 1 and crop(gauge, 0, 14, 33, 4).all(line => line.is_blank())
  }
}

fn expect_forecast(gauge: Str, floe: Floe, direction: Direction, row: Size) {
  arrow = arrow_for(direction)
  line = crop(gauge, 0, row, 33, 1)[0]
  marks = read_dial(gauge)
  own_mark = marks.first_where(mark => mark.symbol == arrow)
  turn = take_turn(floe, direction) catch reason {
    expect line.trim() == "{arrow} {excuse(reason)}" and own_mark is none
    return
  }

  expect line.starts_with("{arrow} ") and read_tilt(crop(line, 2, 0, 9, 1)[0]) == turn.moved.tilt()

  // Its mark can be missing only if another is in its place.
  if own_mark is some(mark) {
    expect mark.fits(turn.moved)
  } else {
    expect marks.any(mark => mark.fits(turn.moved))
  }

  expect crop(line, 14, 0, 10, 1)[0].trim() == outcome(floe, turn)
  ending = crop(line, 24, 0, 9, 1)[0]
  if turn.settled == turn.moved {
    expect ending.is_blank()
  } else {
    expect read_tilt(ending) == turn.settled.tilt()
  }
}

table excuse(reason: Refusal) -> Str {
  :open_sea     => "open sea"
  :hummock      => "hummock"
  :stays_on_ice => "water"
  :too_heavy(_) => "too heavy"
  :no_room      => "no room"
}

fn outcome(before: Floe, turn: Turn) -> Text {
  lean = turn.moved.tilt()
  match turn.shifts.first_where(shift => shift.cause is :slide(_))?.cause {
    some(:slide(way)) => "slide {arrow_for(way)}"
    _ if swimmers(turn.moved) > swimmers(before) => "splash"
    _ if swimmers(turn.settled) < swimmers(before) => "haul out"
    _ if max(lean.east.abs(), lean.south.abs()) >= before.grip => "all hold"
    else => "steady"
  }
}

fn swimmers(floe: Floe) -> Int { floe.herd.count(walrus => walrus.state is :swimming) }
