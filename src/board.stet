// Draws the sea, the slab and the walruses. Everything can be told apart without color.
import extra/tui { Color, Frame, Style }
import ./chart { Spot, all_spots, center, sea_reach }
import ./floe { Floe, Shift, Walrus, mother_weight }
import ./palette { Palette }
import ./words

const square_columns = 5
const square_rows = 2
pub const columns = (2 * sea_reach + 1) * square_columns
pub const rows = (2 * sea_reach + 1) * square_rows

// How deeply ice is shaded, where 0 is nearly white. Level ice has some shade, so that the high
// side can be paler. At the tilt that starts a slide, each square downhill adds `shade_per_square`.
const level_shade = 20
const shade_per_square = 9
const deepest_shade = 56
const checker_shade = 5  // added to every other square

// Each slide among `shifts` leaves a trail.
pub fn draw(floe: Floe, shifts: [Shift], palette: Palette) -> Frame {
  var frame = Frame.new((columns, rows))
  for spot in all_spots { draw_ground(edit frame, palette, floe, spot) }
  for shift in shifts { draw_trail(edit frame, palette, floe, shift) }
  for walrus in floe.herd { draw_walrus(edit frame, palette, floe, walrus) }
  draw_animal(edit frame, palette, floe, floe.mother, palette.family_hide, "^m^", "M")
  draw_calf(edit frame, palette, floe)
  for walrus in floe.herd { draw_company(edit frame, palette, floe, walrus.spot) }
  frame
}

// Writes at a column and row within a square.
fn put(edit frame: Frame, spot: Spot, column: Int, row: Int, text: Str, style: Style) {
  left = (spot.east + sea_reach) * square_columns
  top = (spot.south + sea_reach) * square_rows
  frame.put(left + column, top + row, text, style)
}

// Shaded ice turns from white to blue as it dips toward the water, and is faintly checkered.
fn ground_color(palette: Palette, floe: Floe, spot: Spot) -> Color {
  if floe.slab.ground(spot) is :water { return palette.sea }
  if spot == center { return palette.sunlight }
  if palette.ice is some(color) { return color }

  dip = floe.tilt().depth(spot) * shade_per_square / floe.grip
  checker = checker_shade * (spot.east + spot.south).floor_mod(2)
  shaded_ice((level_shade + dip).clamp(0, deepest_shade) + checker)
}

// Red fades fastest and blue slowest, so deeper shades are bluer.
fn shaded_ice(shade: Int) -> Color {
  require 0 <= shade <= deepest_shade + checker_shade

  (red, green, blue) = (250, 253, 255)  // of the palest ice
  :rgb(u8(red - 2 * shade), u8(green - shade), u8(blue - shade / 3))
}

fn draw_ground(edit frame: Frame, palette: Palette, floe: Floe, spot: Spot) {
  (color, top, bottom) = match floe.slab.ground(spot) {
    :water => match (spot.east * 2 + spot.south * 3).floor_mod(4) {
      0 => (palette.ripple, " ~~  ", "     ")
      1 => (palette.ripple, "     ", "  ~~ ")
      2 => (palette.ripple, "     ", "~    ")
      else => (palette.ripple, "   ~ ", "     ")
    }
    :hummock => (palette.shadow, " ▟▙▗ ", "▟███▙")
    :ice if spot == center => (palette.sunbeam, `-\|/-`, `-/|\-`)
    :ice => (palette.shadow, "     ", "  ·  ")
  }

  style = Style { color, background: ground_color(palette, floe, spot) }
  put(edit frame, spot, 0, 0, top, style)
  put(edit frame, spot, 0, 1, bottom, style)
}

fn draw_trail(edit frame: Frame, palette: Palette, floe: Floe, shift: Shift) {
  match shift.cause {
    :slide(downhill) => {
      style = Style {
        color: palette.sea,
        background: ground_color(palette, floe, shift.from),
        bold: true,
      }

      put(edit frame, shift.from, 2, 1, words.arrow(downhill), style)
    }
    :haul_out => {
      style = Style { color: palette.ivory, background: palette.sea }
      put(edit frame, shift.from, 1, 1, "≈≈≈", style)
    }
    :shove(_) => {}
  }
}

fn draw_walrus(edit frame: Frame, palette: Palette, floe: Floe, walrus: Walrus) {
  hide = if walrus.weight < mother_weight { palette.light_hide } else { palette.heavy_hide }
  face = match walrus.state {
    :asleep => "-m-"
    :swimming => ">m<"
    :awake => "OmO"
  }

  draw_animal(edit frame, palette, floe, walrus.spot, hide, face, "{walrus.weight}")
  if walrus.state is :awake {
    style = Style {
      color: palette.alarm,
      background: ground_color(palette, floe, walrus.spot),
      bold: true,
    }

    put(edit frame, walrus.spot, 4, 0, "!", style)
  }
}

// `label` goes between the tusks.
fn draw_animal(
  edit frame: Frame,
  palette: Palette,
  floe: Floe,
  spot: Spot,
  hide: Color,
  face: Str,
  label: Str,
) {
  outline = Style { color: hide, background: ground_color(palette, floe, spot) }
  features = Style { color: palette.ivory, background: hide, bold: true }
  put(edit frame, spot, 0, 0, "▗   ▖", outline)
  put(edit frame, spot, 1, 0, face, features)
  draw_flanks(edit frame, palette, floe, spot, "▟   ▙", outline)
  put(edit frame, spot, 1, 1, "|{label}|", features)
}

fn draw_calf(edit frame: Frame, palette: Palette, floe: Floe) {
  outline = Style { color: palette.family_hide, background: ground_color(palette, floe, floe.calf) }
  put(edit frame, floe.calf, 0, 0, " ▄▄▄ ", outline)
  draw_flanks(edit frame, palette, floe, floe.calf, "▗   ▖", outline)
  features = Style { color: palette.ivory, background: palette.family_hide }
  put(edit frame, floe.calf, 1, 1, "°m°", features)
}

// A square of water can hold any number, but has room to draw only one. This counts the rest.
fn draw_company(edit frame: Frame, palette: Palette, floe: Floe, spot: Spot) {
  animals = floe.herd.count(walrus => walrus.spot == spot)
    + [floe.mother, floe.calf].count(place => place == spot)
  if animals > 1 {
    badge = "+{animals - 1}"
    style = Style { color: palette.ivory, background: palette.alarm, bold: true }
    put(edit frame, spot, square_columns - badge.size, 0, badge, style)
  }
}

// In the water, waves hide them. On the sun stars do, so that it shows without color too.
fn draw_flanks(
  edit frame: Frame,
  palette: Palette,
  floe: Floe,
  spot: Spot,
  flanks: Str,
  outline: Style,
) {
  if not floe.slab.is_ice(spot) {
    put(edit frame, spot, 0, 1, "≈   ≈", Style { color: palette.ivory, background: palette.sea })
  } else if spot == center {
    put(edit frame, spot, 0, 1, "*   *", Style { ..outline, color: palette.sunbeam })
  } else {
    put(edit frame, spot, 0, 1, flanks, outline)
  }
}
