// Draws the sea, the slab and the walruses. Everything can be told apart without color.
import extra/tui { Color, Frame, Style }
import ./chart { Spot, all_spots, center, sea_reach }
import ./floe { Floe, Shift, Walrus, mother_weight }
import ./words

const square_columns = 5
const square_rows = 2
pub const columns = (2 * sea_reach + 1) * square_columns
pub const rows = (2 * sea_reach + 1) * square_rows

const sea = Color.rgb(16, 58, 96)
const ripple = Color.rgb(58, 112, 160)
const sunlight = Color.rgb(255, 214, 80)
const sunbeam = Color.rgb(214, 120, 0)
const shadow = Color.rgb(96, 132, 164)
const ivory = Color.rgb(255, 250, 235)
const alarm = Color.rgb(210, 20, 20)
const light_hide = Color.rgb(176, 112, 56)
const heavy_hide = Color.rgb(72, 46, 38)
const family_hide = Color.rgb(200, 56, 110)

// Each slide among `shifts` leaves a trail.
pub fn draw(floe: Floe, shifts: [Shift]) -> Frame {
  var frame = Frame.new((columns, rows))
  for spot in all_spots { draw_ground(edit frame, floe, spot) }
  for shift in shifts { draw_trail(edit frame, floe, shift) }
  for walrus in floe.herd { draw_walrus(edit frame, floe, walrus) }
  draw_animal(edit frame, floe, floe.mother, family_hide, "^m^", "M")
  draw_calf(edit frame, floe)
  for walrus in floe.herd { draw_company(edit frame, floe, walrus.spot) }
  frame
}

// Writes at a column and row within a square.
fn put(edit frame: Frame, spot: Spot, column: Int, row: Int, text: Str, style: Style) {
  left = (spot.east + sea_reach) * square_columns
  top = (spot.south + sea_reach) * square_rows
  frame.put(left + column, top + row, text, style)
}

// Ice turns from white to blue as it dips toward the water, and is faintly checkered.
fn ground_color(floe: Floe, spot: Spot) -> Color {
  if floe.slab.ground(spot) is :water { return sea }
  if spot == center { return sunlight }

  dip = (20 + floe.tilt().depth(spot) * 9 / floe.grip).clamp(0, 56)
  shade = dip + 5 * (spot.east + spot.south).floor_mod(2)
  :rgb(u8(250 - 2 * shade), u8(253 - shade), u8(255 - shade / 3))
}

fn draw_ground(edit frame: Frame, floe: Floe, spot: Spot) {
  (color, top, bottom) = match floe.slab.ground(spot) {
    :water => match (spot.east * 2 + spot.south * 3).floor_mod(4) {
      0 => (ripple, " ~~  ", "     ")
      1 => (ripple, "     ", "  ~~ ")
      2 => (ripple, "     ", "~    ")
      else => (ripple, "   ~ ", "     ")
    }
    :hummock => (shadow, " ▟▙▗ ", "▟███▙")
    :ice if spot == center => (sunbeam, `-\|/-`, `-/|\-`)
    :ice => (shadow, "     ", "  ·  ")
  }

  style = Style { color, background: ground_color(floe, spot) }
  put(edit frame, spot, 0, 0, top, style)
  put(edit frame, spot, 0, 1, bottom, style)
}

fn draw_trail(edit frame: Frame, floe: Floe, shift: Shift) {
  match shift.cause {
    :slide(downhill) => {
      style = Style { color: sea, background: ground_color(floe, shift.from), bold: true }
      put(edit frame, shift.from, 2, 1, words.arrow(downhill), style)
    }
    :haul_out => put(edit frame, shift.from, 1, 1, "≈≈≈", Style { color: ivory, background: sea })
    :shove(_) => {}
  }
}

fn draw_walrus(edit frame: Frame, floe: Floe, walrus: Walrus) {
  hide = if walrus.weight < mother_weight { light_hide } else { heavy_hide }
  face = match walrus.state {
    :asleep => "-m-"
    :swimming => ">m<"
    :awake => "OmO"
  }

  draw_animal(edit frame, floe, walrus.spot, hide, face, "{walrus.weight}")
  if walrus.state is :awake {
    style = Style { color: alarm, background: ground_color(floe, walrus.spot), bold: true }
    put(edit frame, walrus.spot, 4, 0, "!", style)
  }
}

// `label` goes between the tusks.
fn draw_animal(edit frame: Frame, floe: Floe, spot: Spot, hide: Color, face: Str, label: Str) {
  outline = Style { color: hide, background: ground_color(floe, spot) }
  features = Style { color: ivory, background: hide, bold: true }
  put(edit frame, spot, 0, 0, "▗   ▖", outline)
  put(edit frame, spot, 1, 0, face, features)
  draw_flanks(edit frame, floe, spot, "▟   ▙", outline)
  put(edit frame, spot, 1, 1, "|{label}|", features)
}

fn draw_calf(edit frame: Frame, floe: Floe) {
  outline = Style { color: family_hide, background: ground_color(floe, floe.calf) }
  put(edit frame, floe.calf, 0, 0, " ▄▄▄ ", outline)
  draw_flanks(edit frame, floe, floe.calf, "▗   ▖", outline)
  put(edit frame, floe.calf, 1, 1, "°m°", Style { color: ivory, background: family_hide })
}

// A square of water can hold any number, but has room to draw only one. This counts the rest.
fn draw_company(edit frame: Frame, floe: Floe, spot: Spot) {
  animals = floe.herd.count(walrus => walrus.spot == spot)
    + [floe.mother, floe.calf].count(place => place == spot)
  if animals > 1 {
    badge = "+{animals - 1}"
    style = Style { color: ivory, background: alarm, bold: true }
    put(edit frame, spot, square_columns - badge.size, 0, badge, style)
  }
}

// In the water, waves hide them.
fn draw_flanks(edit frame: Frame, floe: Floe, spot: Spot, flanks: Str, outline: Style) {
  if floe.slab.is_ice(spot) {
    put(edit frame, spot, 0, 1, flanks, outline)
  } else {
    put(edit frame, spot, 0, 1, "≈   ≈", Style { color: ivory, background: sea })
  }
}
