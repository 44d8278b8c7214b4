// Keys and openings that the tests of several subjects type.

pub const up = "\x1b[A"
pub const down = "\x1b[B"
pub const right = "\x1b[C"
pub const left = "\x1b[D"

// Every ASCII character and each arrow. Ctrl-Z is last, since a Player reads no key after it.
pub const every_key: List<Text> = List
    .filled_by(128, code => "{Char(u8(code))}")
    .filter(key => key != "\x1a")
  + [up, down, right, left, "\x1a"]

// Goes from the first floe to the one that has that number.
pub fn to_floe(number: Int) -> Text { "n".repeat(number - 1) }

// The last of these moves sends a 7 sliding east.
pub const one_slide = "{to_floe(3)}was"

// These shove a 2 into the sea, and so set off a chain of slides.
pub const avalanche = "{to_floe(6)}ddddd"
