// How the terminal's bytes become keys. `RxvtKeys` mends the bytes, the event loop parses them as
// `options` says, and `pressed_keys` turns its events into the keys that the game knows.
import screen_io { ScreenIo }
import extra/term_ui as ui
import extra/tui { Event, Key }

// rxvt ends Shift-F11, Shift-F12 and Shift-Find with a $, which the parser takes for the middle of
// a terminal's reply, so it would swallow the next key. Each becomes that key without Shift, which
// the game has no use for either. Dropping one could join the keys around it into a sequence.
const shifted_keys = [("\x1b[23$", "\x1b[23~"), ("\x1b[24$", "\x1b[24~"), ("\x1b[1$", "\x1b[1~")]

// Wraps the terminal's own provider. It only knows a key that arrives in one read.
pub data RxvtKeys {}

pub RxvtKeys is ScreenIo {
  forward size, palette, is_full_screen, hold, release, draw, write, wait_for_resize, suspend

  fn read(self, max_bytes: Size) -> ScreenIo.read {
    match ScreenIo.read(max_bytes) {
      :bytes(sent) => :bytes(without_shift(sent))
      other => other
    }
  }
}

fn without_shift(take sent: List<u8>) -> List<u8> {
  var mended = sent
  for (shifted, plain) in shifted_keys { mended = mended.replace(shifted, plain) }
  mended
}

// With Alt in use, Esc and a key right behind it would be read as one.
pub const options = ui.Options { uses_mouse: false, uses_alt: false }

// Returns each key once. Those such as Ctrl-C are left to the event loop.
pub fn pressed_keys() -> List<Key> {
  var pressed = List<Key>()
  ui.on_event(event => {
    pressed = keys_of(event)
    not pressed.is_empty()
  })

  pressed
}

// Keys that mean the same are made one here, so the rest of the game knows only small letters.
fn keys_of(event: Event) -> List<Key> {
  match event {
    :key(:char(typed), :plain) => [:char(typed.lower_ascii())]
    :key(:char('h'), :ctrl) => [:backspace]  // as some terminals send it
    :key(key, :plain) => [key]

    // Alt and a letter arrives as Esc and that letter, but Alt and an arrow may be one event.
    :key(key, :alt) => [Key.escape] + keys_of(:key(key, :plain))
    else => []
  }
}
