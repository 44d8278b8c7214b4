// Mends what the terminal sends, before the event loop parses it into keys.
import screen_io { ScreenIo }

// rxvt ends Shift-F11, Shift-F12 and Shift-Find with a $, which the parser takes for the middle of
// a terminal's reply, so it would swallow the next key. Each becomes that key without Shift, which
// the game has no use for either. Dropping one could join the keys around it into a sequence.
const shifted_keys = [("\x1b[23$", "\x1b[23~"), ("\x1b[24$", "\x1b[24~"), ("\x1b[1$", "\x1b[1~")]

// Wraps the terminal's own provider. It only knows a key that arrives in one read.
pub data RxvtKeys {}

pub RxvtKeys is ScreenIo {
  forward size, palette, is_full_screen, hold, release, draw, write, wait_for_resize, suspend

  fn read(self, max_bytes: Size) -> ScreenIo.read {
    match ScreenIo.read(max_bytes) {
      :bytes(sent) => :bytes(without_shift(sent))
      other => other
    }
  }
}

fn without_shift(take sent: List<u8>) -> List<u8> {
  var mended = sent
  for (shifted, plain) in shifted_keys { mended = mended.replace(shifted, plain) }
  mended
}
