// Floes and positions, mostly random, which other tests use.
import random
import ./chart { Direction }
import ./floe { Floe }
import ./game { take_turn }
import ./levels { levels, read_route }
import ./picture

// Draws a floe of any outline, from nearly empty to packed, with the mother just off its west side.
fn random_picture(edit rng: random.Rng) -> Text {
  walruses = ["1", "2", "3", "4", "4", "5", "7", "9", "2!", "6!"]
  crowding = rng.below(11)
  var rows = List<Text>()
  for row in 0..7 {
    var words: List<Text> = [if row == 3 { "M~" } else if row == 4 { "c~" } else { "~" }]
    for _ in 0..7 {
      words.push(match rng.below(12) {
        0 => "~"
        1 => "#"
        else => if rng.below(10) < crowding { walruses[rng.below(walruses.size)] } else { "." }
      })
    }

    rows.push("{words.join(" ")} ~")
  }

  rows.join("\n")
}

pub fn random_floe(edit rng: random.Rng) -> Floe {
  drawing = random_picture(edit rng)
  picture.read(drawing, 1 + rng.below(60))
}

// Every position in a few random moves on a random floe, including those partway through a slide.
pub fn random_positions(seed: u64) -> List<Floe> {
  var rng = random.new(seed), positions = List<Floe>()
  var here = random_floe(edit rng)
  for _ in 0..8 {
    _ = here.move_mother(Direction.all[rng.below(4)]) catch _ { continue }
    positions.push(here)
    while here.advance() is not none { positions.push(here) }
  }

  positions
}

// Where these keys, out of WASD, lead on the floe that has that number.
pub fn position_after(number: Int, keys: Str) -> Floe {
  var here = levels[number - 1].floe()
  for direction in read_route(keys) { here = take_turn(here, direction).settled }
  here
}
