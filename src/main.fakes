// A test that says `with main` can run the real main on this fake terminal. Time is simulated, so
// waiting takes no time.
import sockets { FakeSignals }
import system { FakeEnv, FakeLog, FakeStdin, FakeStdout }
import unix { FakeTerminal }
import extra/tui { Frame }

with Env = FakeEnv.new(),
  Log = FakeLog.new(),
  Signals = FakeSignals.new(),
  Stdin = FakeStdin { input: [], stays_open: true },
  Stdout, Console = FakeStdout.new(),
  Terminal = FakeTerminal.new()

// Returns the exit status.
pub fn run_game() -> u8 { main() }

// Plays a game in which each burst is typed at once, and returns the last screen before it quits.
pub fn terminal_after(bursts: [Text]) -> Frame {
  start = Stdout.out.size
  for at, burst in bursts { Stdin.after(1s * (at + 1), burst) }
  Stdin.after(1s * (bursts.size + 1), "\x03")  // Unlike q, this leaves the screen as it is.
  expect main() == 130
  last_frame(start)
}

pub fn terminal_text_after(bursts: [Text]) -> Text { terminal_after(bursts).text() }

// Returns what the terminal showed when the game quit, given where its output starts.
pub fn last_frame(start: Size = 0) -> Frame {
  output = copy Stdout.out[start..]
  (drawn, _) = output.cut_bytes("\x1b[?1049l")  // which leaves the game's screen
  var pane = tui.Pane.new(80, 24, 0)
  _ = pane.push(drawn)
  pane.frame(0)
}

pub fn resize_after(time: Duration, columns: Int, rows: Int) {
  Terminal.after(time, columns, rows)
  Signals.after(time, :winch)
}
