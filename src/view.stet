// One pass of the event loop: it draws the screen, acts on any keys and paces the slides.
import extra/term_ui as ui
import ./app { App }
import ./controls { handle_key }
import ./keyboard
import ./layout
import ./pace
import ./palette { Palette }

// This runs again after every key or timer, so it changes the state only when one has come.
// `window` is the terminal's size now, which may have changed since the last frame was laid out.
pub fn show(edit app: App, window: (Int, Int), palette: Palette) {
  // The game waits while it can't be seen.
  claim if window.0 < 80 or window.1 < 24 { app == old app }
  claim never uses ui.quit except [handle_key]

  ui.canvas((edit frame) => layout.draw_centered(edit frame, app, palette))

  // This listens in a small window too, or the first key after it's enlarged could be lost.
  for key in keyboard.pressed_keys() { handle_key(edit app, key, window) }
  if layout.is_too_small(window) or app.is_reading_rules or app.is_confirming_quit { return }
  pace.show_slides(edit app)
}
