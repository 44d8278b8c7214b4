// These tests run the real main on a fake terminal. Time is simulated, so waiting takes no time.
import sockets { FakeSignals }
import system { FakeEnv, FakeLog, FakeStdin, FakeStdout }
import unix { FakeTerminal }
import extra/tui

with Env = FakeEnv.new(),
  Log = FakeLog.new(),
  Signals = FakeSignals.new(),
  Stdin = FakeStdin { input: [], stays_open: true },
  Stdout, Console = FakeStdout.new(),
  Terminal = FakeTerminal.new()

test "q quits, and the terminal is put back" {
  // If the q were lost, the program would rightly keep running.
  run_as_written()
  Stdin.after(1s, "d")
  Stdin.after(2s, "q")
  expect main() == 0 and Terminal.mode is :normal
  expect Stdout.out.contains("Hauling Out")
}

test "Ctrl-C isn't a success" {
  run_as_written()
  Stdin.after(1s, "\x03")
  expect main() == 130
}

test "the terminal is put back after SIGTERM" {
  run_as_written()  // If the signal were lost, the program would rightly keep running.
  Signals.after(1s, :term)
  _ = main()
  expect Terminal.mode is :normal and Signals.exit_signal == :term
}

test "it says so if there's no terminal" {
  Terminal.attached = false
  expect main() == 1 and Log.lines.any(line => line.contains("can't use the terminal"))
}

test "Esc leaves the rules, even if the next key comes right behind it" {
  run_as_written()
  Stdin.after(1s, "?")
  Stdin.after(2s, "\x1bdddws")
  Stdin.after(3s, "q")
  expect main() == 0 and Stdout.out.contains("Your calf is in the sun!")
}

// Plays a game in which each burst is typed at once, and returns the last screen before it quits.
fn screen_after(bursts: [Text]) -> Text {
  start = Stdout.out.size
  for at, burst in bursts { Stdin.after(1s * (at + 1), burst) }
  Stdin.after(1s * (bursts.size + 1), "q")
  expect main() == 0
  last_screen(start).text()
}

// Returns what the terminal showed when the game quit, given where its output starts.
fn last_screen(start: Size = 0) -> tui.Frame {
  output = copy Stdout.out[start..]
  (drawn, _) = output.cut_bytes("\x1b[?1049l")  // which leaves the game's screen
  var pane = tui.Pane.new(80, 24, 0)
  _ = pane.push(drawn)
  pane.frame(0)
}

// One of each kind, from a letter to an escape sequence. Esc and P also begin a terminal's reply.
const keys: List<Text> = ["d", "n", "P", "?", " ", "\r", "\x7f", "\x08", "\x1b", "\x1b[C"]

test "two keys that reach the terminal together act as they would apart" {
  run_as_written()
  opening: Text = each("d", "d?")
  (first, second) = (each(keys), each(keys))
  apart = screen_after([opening, first, second])
  expect apart.contains("q quit") or apart.contains("to go back")
  expect screen_after([opening, first + second]) == apart
}

fn resize_after(time: Duration, columns: Int, rows: Int) {
  Terminal.after(time, columns, rows)
  Signals.after(time, :winch)
}

test "the rules stay open behind a window that's too small" {
  run_as_written()
  Stdin.after(1s, "?")
  resize_after(2s, 80, 23)
  Stdin.after(3s, "\x1b")
  resize_after(4s, 80, 24)
  Stdin.after(5s, "q")
  expect main() == 0 and last_screen().text().contains("to go back")
}

test "a game that starts in a small window waits, even for keys that were typed ahead" {
  run_as_written()
  (Terminal.columns, Terminal.rows) = (60, 20)
  Stdin.after(0s, "dd")
  Stdin.after(1s, "n")
  resize_after(2s, 80, 24)
  Stdin.after(3s, "d")
  Stdin.after(4s, "q")
  expect main() == 0
  screen = last_screen().text()
  expect screen.starts_with("1. Hauling Out") and screen.contains("moves 1 ")
}

test "q and Ctrl-C still quit in a window that's too small" {
  run_as_written()
  (key, status) = each(("q", 0), ("\x03", 130))
  Stdin.after(1s, each("d", "?"))
  resize_after(2s, 80, 23)
  Stdin.after(3s, key)
  expect main() == status and Terminal.mode is :normal
}

test "a key that comes at the same moment as a resize goes by the new size" {
  run_as_written()
  resize_after(1s, 60, 20)
  Stdin.after(1s, "n")
  resize_after(2s, 80, 24)
  Stdin.after(2s, "d")
  Stdin.after(3s, "q")
  expect main() == 0
  screen = last_screen().text()
  expect screen.starts_with("1. Hauling Out") and screen.contains("moves 1 ")
}

test "Q quits, even from the rules in a window that's too small" {
  run_as_written()
  Stdin.after(1s, "?")
  resize_after(2s, 80, 23)
  Stdin.after(3s, "Q")
  Stdin.after(4s, "\x03")  // This ends the test if Q doesn't.
  expect main() == 0 and Terminal.mode is :normal
}
