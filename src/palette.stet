// The colors of the board, for each kind of terminal.
import colors { ColorSupport }
import extra/tui { Color }

pub data Palette {
  sea: Color,
  ripple: Color,
  ice: Color?,  // none if it's shaded by how far it dips
  sunlight: Color,
  sunbeam: Color,
  shadow: Color,
  ivory: Color,
  alarm: Color,
  light_hide: Color,
  heavy_hide: Color,
  family_hide: Color,
}

pub const full_color = Palette {
  sea: :rgb(16, 58, 96),
  ripple: :rgb(58, 112, 160),
  ice: none,
  sunlight: :rgb(255, 214, 80),
  sunbeam: :rgb(214, 120, 0),
  shadow: :rgb(96, 132, 164),
  ivory: :rgb(255, 250, 235),
  alarm: :rgb(210, 20, 20),
  light_hide: :rgb(176, 112, 56),
  heavy_hide: :rgb(72, 46, 38),
  family_hide: :rgb(200, 56, 110),
}

// The nearest of 256 colors would make these two hides close reds.
const numbered_colors = Palette {
  ..full_color,
  light_hide: :numbered(130),
  family_hide: :numbered(162),
}

// The nearest of 16 colors would make many of those alike. These leave out the bright eight, which
// the Linux console can't show as backgrounds.
pub const sixteen_colors = Palette {
  sea: :blue,
  ripple: :cyan,
  ice: :white,
  sunlight: :yellow,
  sunbeam: :red,
  shadow: :cyan,
  ivory: :white,
  alarm: :red,
  light_hide: :green,
  heavy_hide: :black,
  family_hide: :magenta,
}

pub fn palette_for(support: ColorSupport) -> Palette {
  match support {
    :ansi16 => sixteen_colors
    :ansi256 => numbered_colors
    :true_color | :no_color | :plain => full_color
  }
}
