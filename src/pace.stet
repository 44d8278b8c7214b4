// When each of a turn's shifts is shown.
import extra/term_ui as ui
import ./app { App }

// A slide is quick, and the pause before the next walrus moves makes their order plain.
const time_per_square = 90ms
const time_between_walruses = 400ms

pub fn show_slides(edit app: App) {
  if app.replay is some(replay) and replay.is_playing() {
    delay = if replay.is_mid_slide() { time_per_square } else { time_between_walruses }

    // Each name is a timer of its own, so each shift gets its full delay.
    if ui.after("shift {app.game().now.moves} {replay.shown.size}", delay) { app.show_next_shift() }
  }
}
