// These tests run the real main on a fake terminal. Time is simulated, so waiting takes no time.
import sockets { FakeSignals }
import system { FakeEnv, FakeLog, FakeStdin, FakeStdout }
import unix { FakeTerminal }
import extra/tui

with Env = FakeEnv.new(),
  Log = FakeLog.new(),
  Signals = FakeSignals.new(),
  Stdin = FakeStdin { input: [], stays_open: true },
  Stdout, Console = FakeStdout.new(),
  Terminal = FakeTerminal.new()

test "q quits, and the terminal is put back" {
  // If the q were lost, the program would rightly keep running.
  run_as_written()
  Stdin.after(1s, "d")
  Stdin.after(2s, "q")
  expect main() == 0 and Terminal.mode is :normal
  expect Stdout.out.contains("Hauling Out")
}

test "Ctrl-C isn't a success" {
  run_as_written()
  Stdin.after(1s, "\x03")
  expect main() == 130
}

test "the terminal is put back after SIGTERM" {
  run_as_written()  // If the signal were lost, the program would rightly keep running.
  Signals.after(1s, :term)
  _ = main()
  expect Terminal.mode is :normal and Signals.exit_signal == :term
}

test "it says so if there's no terminal" {
  Terminal.attached = false
  expect main() == 1 and Log.lines.any(line => line.contains("can't use the terminal"))
}

test "Esc leaves the rules, even if the next key comes right behind it" {
  run_as_written()
  Stdin.after(1s, "?")
  Stdin.after(2s, "\x1bdddws")
  Stdin.after(3s, "q")
  expect main() == 0 and Stdout.out.contains("Your calf is in the sun!")
}

// Plays a game in which each burst is typed at once, and returns the last screen before it quits.
fn screen_after(bursts: [Text]) -> Text {
  start = Stdout.out.size
  for at, burst in bursts { Stdin.after(1s * (at + 1), burst) }
  Stdin.after(1s * (bursts.size + 1), "q")
  expect main() == 0

  output = copy Stdout.out[start..]
  (drawn, _) = output.cut_bytes("\x1b[?1049l")  // which leaves the game's screen
  var pane = tui.Pane.new(80, 24, 0)
  _ = pane.push(drawn)
  pane.frame(0).text()
}

// One of each kind, from a letter to an escape sequence.
const keys: List<Text> = ["d", "n", "?", " ", "\r", "\x7f", "\x1b", "\x1b[C"]

test "two keys that reach the terminal together act as they would apart" {
  run_as_written()
  opening: Text = each("d", "d?")
  (first, second) = (each(keys), each(keys))
  apart = screen_after([opening, first, second])
  expect apart.contains("q quit") or apart.contains("to go back")
  expect screen_after([opening, first + second]) == apart
}
