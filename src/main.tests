import extra/tui { Color }
import ./keystrokes { to_floe }
import ./onlooker {
  crop, expect_16_colors_are_clear, expect_hides_are_clear, hides_on, marked_moves, style_at,
}

with main

test "q quits, after a yes if there's play to lose, and the terminal is put back" {
  // If a key were lost, the program would rightly keep running.
  run_as_written()
  (opening, last_key) = each(("n", "q"), ("dq", "y"), ("dddwsQ", "Y"))
  Stdin.after(1s, opening)
  Stdin.after(2s, last_key)
  expect run_game() == 0 and Terminal.mode is :normal
  expect Stdout.out.contains("Hauling Out")
}

test "Ctrl-C never asks, and isn't a success" {
  run_as_written()
  Stdin.after(1s, each("\x03", "d\x03", "dq\x03"))
  expect run_game() == 130
}

test "the terminal is put back after SIGTERM" {
  run_as_written()  // If the signal were lost, the program would rightly keep running.
  Signals.after(1s, :term)
  _ = run_game()
  expect Terminal.mode is :normal and Signals.exit_signal == :term
}

test "it says so if there's no terminal" {
  Terminal.attached = false
  expect run_game() == 1 and Log.lines.any(line => line.contains("can't use the terminal"))
}

// On the ninth floe, these are the mother, her calf, a 2, a 3, a 4, the 6 and a 9.
fn hides_on_floe_9(screen: tui.Frame) -> List<Color> {
  places: List<(Int, Int)> = [(7, 6), (2, 6), (17, 6), (37, 8), (22, 10), (17, 8), (32, 6)]
  expect places.map(((column, row)) => crop(screen.text(), column, row, 1, 1)[0]).join("")
    == "Mm23469"
  places.map(((column, row)) => style_at(screen, column, row).background)
}

test "with 16 colors, the sea is blue, the ice is white and there are three hides" {
  run_as_written()
  Env.vars["TERM"] = each("xterm", "screen", "linux")
  screen = terminal_after([to_floe(9)])
  ripple = style_at(screen, 1, 1)
  expect ripple.background == :blue and ripple.color != :blue
  expect style_at(screen, 22, 6).background == :white

  hides = hides_on_floe_9(screen)
  (family, light, heavy) = (hides[0], hides[2], hides[5])
  expect hides == [family, family, light, light, light, heavy, heavy]
  expect family != light and light != heavy and heavy != family
}

test "with 16 colors, the sunbeams show on their yellow square" {
  run_as_written()
  Env.vars["TERM"] = "xterm"
  screen = terminal_after([])
  expect crop(screen.text(), 20, 9, 5, 1) == [`-\|/-`]
  sunbeam = style_at(screen, 20, 9)
  expect sunbeam.color != sunbeam.background and sunbeam.background == :yellow
}

test "with 16 colors, low ice is still white, and trails and alarms show" {
  run_as_written()
  Env.vars["TERM"] = "xterm"

  // The slides end while it waits.
  screen = terminal_after(["{to_floe(7)}w"] + List.filled(10, ""))
  expect screen.text().contains("E60  S8")
  for (column, row, mark) in [(32, 6, "→"), (39, 7, "!"), (39, 11, "!")] {
    expect crop(screen.text(), column, row, 1, 1) == [mark]
    style = style_at(screen, column, row)
    expect style.background == :white and style.color != :white
  }
}

test "with 16 colors, every floe is clear, and has the same characters as with more" {
  run_as_written()
  bursts: List<Text> = [to_floe(each(1..=12)), each("", "dddsdw", "waasaw"), ""]
  Env.vars["TERM"] = "xterm"
  screen = terminal_after(bursts)
  expect_16_colors_are_clear(screen, top: 1)

  Env.vars["COLORTERM"] = "truecolor"
  expect terminal_text_after(bursts) == screen.text()
}

fn numbered(numbers: [u8]) -> List<Color> { numbers.map(number => Color.numbered(number)) }

test "with 256 colors, the board has its full range" {
  run_as_written()
  Env.vars["TERM"] = "xterm-256color"
  screen = terminal_after([to_floe(9)])
  expect hides_on_floe_9(screen) == numbered([162, 162, 130, 130, 130, 236, 236])

  // The fourth row of squares crosses the sea, and ice that dips by different amounts.
  expect List.filled_by(9, square => style_at(screen, 5 * square, 7).background)
    == numbered([23, 195, 189, 195, 189, 195, 189, 195, 23])
}

test "with 256 colors, the family's hide is 162, a lighter one 130 and a heavier one 236" {
  run_as_written()
  Env.vars["TERM"] = "xterm-256color"
  hides = hides_on(terminal_after([]))
  expect hides.map(((label, _)) => label).sorted() == "2677Mm".char_list()
  for (label, hide) in hides {
    expect hide == :numbered(match label {
      'M' | 'm' => 162
      '2' => 130
      else => 236
    })
  }
}

test "with 256 colors or more, the family is pink, the lighter are brown and the rest are dark" {
  run_as_written()
  Env.vars["TERM"] = "xterm-256color"
  if each(true, false) { Env.vars["COLORTERM"] = "truecolor" }
  expect_hides_are_clear(terminal_after([to_floe(each(1..=12)), each("", "dddsdw", "waasaw")]))
}

test "with NO_COLOR, there's none" {
  run_as_written()
  (Env.vars["TERM"], Env.vars["NO_COLOR"]) = ("xterm", "1")
  for row in terminal_after([to_floe(9)]).runs() {
    expect row.all(run => run.style.color == :usual and run.style.background == :usual)
  }
}

test "with NO_COLOR, a tip's row is still marked" {
  run_as_written()
  (Env.vars["TERM"], Env.vars["NO_COLOR"]) = ("xterm", "1")
  screen = terminal_after(["t"])
  expect marked_moves(screen.text()) == "→"
  expect style_at(screen, 47, 18).reverse and not style_at(screen, 47, 17).reverse
}

test "y still redoes after Ctrl-Z has suspended the game" {
  run_as_written()
  expect terminal_text_after(["ddduu", "\x1a", "yy"]).contains("moves 1 ")  // as it was suspended
  left_at = Stdout.out.find_bytes("\x1b[?1049l") else panic("it never left the screen")
  expect last_frame(left_at + 1).text().contains("moves 3 ")
}

test "the question's whole row stands out, with or without color" {
  run_as_written()
  Env.vars["TERM"] = "xterm"
  if each(true, false) { Env.vars["NO_COLOR"] = "1" }
  screen = terminal_after([each("dq", "d?q")])
  expect screen.text().lines()[23].starts_with("Quit?")
  for column in 0..80 { expect style_at(screen, column, 23).reverse }
}

test "whoever is on the sun has a star in each bottom corner, on every terminal" {
  run_as_written()
  Env.vars["TERM"] = "xterm"
  (name, value) = each(
    ("NO_COLOR", "1"),
    ("TERM", "xterm"),
    ("TERM", "xterm-256color"),
    ("COLORTERM", "truecolor"),
  )
  Env.vars[name] = value
  sunbeam = style_at(terminal_after([]), 20, 10)
  for (typed, lower_row) in [
    ("", `-/|\-`),
    ("dddw", "*|M|*"),
    ("dddws", "*°m°*"),
    ("dddwsuu", `-/|\-`),
    ("n", "*|3|*"),
    ("p", "*|8|*"),
  ] {
    screen = terminal_after([typed])
    expect crop(screen.text(), 20, 10, 5, 1) == [lower_row]
    expect style_at(screen, 20, 10) == sunbeam and style_at(screen, 24, 10) == sunbeam
    expect crop(screen.text(), 0, 1, 45, 18).join("").count("*") == lower_row.count("*")
  }
}
