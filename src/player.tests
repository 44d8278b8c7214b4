// Runs the view with no terminal, for other tests.
import extra/term_ui as ui
import extra/tui { Frame }
import ./app { App }
import ./palette { full_color }
import ./view

pub type Player { pub readonly app: App, size: (Int, Int), session: ui.Session }

// Tests start thousands of games, so the solvers are taught just once.
const new_app = App.new()

pub fn Player.new(size: (Int, Int) = (80, 24)) -> Player {
  Player { app: new_app, size, session: ui.Session.new(size) }
}

pub fn Player.frame(edit self) -> Frame {
  @session.render((edit provider) => with ui.View = edit provider {
    view.show(edit @app, @size, full_color)
  })
}

pub fn Player.look(edit self) -> Text { @frame().text() }

pub fn Player.press(edit self, keys: Str) -> Text {
  @session.send_keys(keys, uses_alt: false)  // as main does
  @look()
}

// The view doesn't run until something else happens, as when two events arrive together.
pub fn Player.resize_unseen(edit self, size: (Int, Int)) {
  @size = size
  @session.resize(size)
}

pub fn Player.has_quit(self) -> Bool { @session.has_quit() }

pub fn Player.resize(edit self, size: (Int, Int)) -> Text {
  @resize_unseen(size)
  @look()
}

pub fn Player.idle(edit self, time: Duration) -> Text {
  @session.advance(time)
  @look()
}

// Waits for the next timer, if there is one, and returns how long that took.
pub fn Player.wait(edit self) -> Duration? {
  delay = try @session.next_timeout()
  @session.advance(delay)
  delay
}

// Returns each screen that's shown until nothing more is due.
pub fn Player.watch(edit self) -> List<Text> {
  var screens: List<Text> = [@look()]
  while @wait() is not none { screens.push(@look()) }
  screens
}
