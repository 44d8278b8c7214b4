// Runs the view with no terminal, for other tests.
import random
import extra/term_ui as ui
import extra/tui { Frame }
import ./app { App }
import ./keyboard
import ./keystrokes { avalanche, to_floe }
import ./onlooker { progress_on, score_on }
import ./palette { full_color }
import ./view

pub type Player { pub readonly app: App, size: (Int, Int), session: ui.Session }

// Tests start thousands of games, so the solvers are taught just once.
const new_app = App.new()

pub fn Player.new(size: (Int, Int) = (80, 24)) -> Player {
  Player { app: new_app, size, session: ui.Session.new(size) }
}

pub fn Player.frame(edit self) -> Frame {
  @session.render((edit provider) => with ui.View = edit provider {
    view.show(edit @app, @size, full_color)
  })
}

pub fn Player.look(edit self) -> Text { @frame().text() }

pub fn Player.press(edit self, keys: Str) -> Text {
  @session.send_keys(keys, uses_alt: keyboard.options.uses_alt)
  @look()
}

// The view doesn't run until something else happens, as when two events arrive together.
pub fn Player.resize_unseen(edit self, size: (Int, Int)) {
  @size = size
  @session.resize(size)
}

pub fn Player.has_quit(self) -> Bool { @session.has_quit() }

pub fn Player.resize(edit self, size: (Int, Int)) -> Text {
  @resize_unseen(size)
  @look()
}

pub fn Player.idle(edit self, time: Duration) -> Text {
  @session.advance(time)
  @look()
}

// Waits for the next timer, if there is one, and returns how long that took.
pub fn Player.wait(edit self) -> Duration? {
  delay = try @session.next_timeout()
  @session.advance(delay)
  delay
}

// Returns each screen that's shown until nothing more is due.
pub fn Player.watch(edit self) -> List<Text> {
  var screens: List<Text> = [@look()]
  while @wait() is not none { screens.push(@look()) }
  screens
}

// Returns the screen once everything has come to rest.
pub fn Player.watch_to_end(edit self) -> Text {
  @watch().last() else panic("there is always a screen")
}

// Returns the screen after these keys are typed into a new game, and everything has come to rest.
pub fn screen_after(keys: Str, size: (Int, Int) = (80, 24)) -> Text {
  var player = Player(size)
  _ = player.press(keys)
  player.watch_to_end()
}

pub fn score_after(keys: Str) -> Text { score_on(screen_after(keys)) }
pub fn progress_after(keys: Str) -> Text { progress_on(screen_after(keys)) }

// Returns the wait before each shift that these keys leave to be shown.
pub fn delays_after(keys: Str) -> List<Duration> {
  var player = Player(), delays = List<Duration>()
  _ = player.press(keys)
  while player.wait() is some(delay) {
    delays.push(delay)
    _ = player.look()
  }

  delays
}

// Returns all that keys lead to at once: the state, whether the game has quit, and the screen.
pub fn after_pressing(take player: Player, keys: Str) -> (App, Bool, Text) {
  var pressed = player
  screen = pressed.press(keys)
  (pressed.app, pressed.has_quit(), screen)
}

// Plays a few keys on any floe, and stops anywhere: in mid-slide, after a win or in the rules.
pub fn player_in_mid_game(seed: u64) -> Player {
  var rng = random.new(seed), player = Player()
  openings: List<Text> = [avalanche, "{to_floe(7)}w", "dddws", to_floe(1 + rng.below(12))]
  _ = player.press(openings[rng.below(openings.size)])
  keys = "wasdwasd ?".char_list()
  for _ in 0..rng.below(4) { _ = player.press("{keys[rng.below(keys.size)]}") }
  for _ in 0..rng.below(4) { _ = player.idle(150ms) }
  player
}
