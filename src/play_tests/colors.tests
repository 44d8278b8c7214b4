// What each kind of terminal shows, from full color down to none.
import extra/tui { Color }
import /src/keystrokes { to_floe }
import /src/main { terminal_after, terminal_text_after }
import /src/onlooker {
  crop, expect_16_colors_are_clear, expect_hides_are_clear, hides_on, style_at,
}

// On the ninth floe, these are the mother, her calf, a 2, a 3, a 4, the 6 and a 9.
fn hides_on_floe_9(screen: tui.Frame) -> List<Color> {
  places: List<(Int, Int)> = [(7, 6), (2, 6), (17, 6), (37, 8), (22, 10), (17, 8), (32, 6)]
  expect places.map(((column, row)) => crop(screen.text(), column, row, 1, 1)[0]).join("")
    == "Mm23469"
  places.map(((column, row)) => style_at(screen, column, row).background)
}

fn numbered(numbers: [u8]) -> List<Color> { numbers.map(number => Color.numbered(number)) }

test "with 16 colors, the sea is blue, the ice is white and there are three hides" with main {
  run_as_written()
  Env.vars["TERM"] = each("xterm", "screen", "linux")
  screen = terminal_after([to_floe(9)])
  ripple = style_at(screen, 1, 1)
  expect ripple.background == :blue and ripple.color != :blue
  expect style_at(screen, 22, 6).background == :white

  hides = hides_on_floe_9(screen)
  (family, light, heavy) = (hides[0], hides[2], hides[5])
  expect hides == [family, family, light, light, light, heavy, heavy]
  expect family != light and light != heavy and heavy != family
}

test "with 16 colors, the sunbeams show on their yellow square" with main {
  run_as_written()
  Env.vars["TERM"] = "xterm"
  screen = terminal_after([])
  expect crop(screen.text(), 20, 9, 5, 1) == [`-\|/-`]
  sunbeam = style_at(screen, 20, 9)
  expect sunbeam.color != sunbeam.background and sunbeam.background == :yellow
}

test "with 16 colors, low ice is still white, and trails and alarms show" with main {
  run_as_written()
  Env.vars["TERM"] = "xterm"

  // The slides end while it waits.
  screen = terminal_after(["{to_floe(7)}w"] + List.filled(10, ""))
  expect screen.text().contains("E60  S8")
  for (column, row, mark) in [(32, 6, "→"), (39, 7, "!"), (39, 11, "!")] {
    expect crop(screen.text(), column, row, 1, 1) == [mark]
    style = style_at(screen, column, row)
    expect style.background == :white and style.color != :white
  }
}

test "with 16 colors, every floe is clear, and has the same characters as with more" with main {
  run_as_written()
  bursts: List<Text> = [to_floe(each(1..=12)), each("", "dddsdw", "waasaw"), ""]
  Env.vars["TERM"] = "xterm"
  screen = terminal_after(bursts)
  expect_16_colors_are_clear(screen, top: 1)

  Env.vars["COLORTERM"] = "truecolor"
  expect terminal_text_after(bursts) == screen.text()
}

test "with 256 colors, the board has its full range" with main {
  run_as_written()
  Env.vars["TERM"] = "xterm-256color"
  screen = terminal_after([to_floe(9)])
  expect hides_on_floe_9(screen) == numbered([162, 162, 130, 130, 130, 236, 236])

  // The fourth row of squares crosses the sea, and ice that dips by different amounts.
  expect List.filled_by(9, square => style_at(screen, 5 * square, 7).background)
    == numbered([23, 195, 189, 195, 189, 195, 189, 195, 23])
}

test "with 256 colors, the family's hide is 162, a lighter one 130 and a heavier one 236"
    with main {
  run_as_written()
  Env.vars["TERM"] = "xterm-256color"
  hides = hides_on(terminal_after([]))
  expect hides.map(((label, _)) => label).sorted() == "2677Mm".char_list()
  for (label, hide) in hides {
    expect hide == :numbered(match label {
      'M' | 'm' => 162
      '2' => 130
      else => 236
    })
  }
}

test "with 256 colors or more, the family is pink, the lighter are brown and the rest are dark"
    with main {
  run_as_written()
  Env.vars["TERM"] = "xterm-256color"
  if each(true, false) { Env.vars["COLORTERM"] = "truecolor" }
  expect_hides_are_clear(terminal_after([to_floe(each(1..=12)), each("", "dddsdw", "waasaw")]))
}

test "with NO_COLOR, there's none" with main {
  run_as_written()
  (Env.vars["TERM"], Env.vars["NO_COLOR"]) = ("xterm", "1")
  for row in terminal_after([to_floe(9)]).runs() {
    expect row.all(run => run.style.color == :usual and run.style.background == :usual)
  }
}

test "whoever is on the sun has a star in each bottom corner, on every terminal" with main {
  run_as_written()
  Env.vars["TERM"] = "xterm"
  (name, value) = each(
    ("NO_COLOR", "1"),
    ("TERM", "xterm"),
    ("TERM", "xterm-256color"),
    ("COLORTERM", "truecolor"),
  )
  Env.vars[name] = value
  sunbeam = style_at(terminal_after([]), 20, 10)
  for (typed, lower_row) in [
    ("", `-/|\-`),
    ("dddw", "*|M|*"),
    ("dddws", "*°m°*"),
    ("dddwsuu", `-/|\-`),
    ("n", "*|3|*"),
    ("p", "*|8|*"),
  ] {
    screen = terminal_after([typed])
    expect crop(screen.text(), 20, 10, 5, 1) == [lower_row]
    expect style_at(screen, 20, 10) == sunbeam and style_at(screen, 24, 10) == sunbeam
    expect crop(screen.text(), 0, 1, 45, 18).join("").count("*") == lower_row.count("*")
  }
}
