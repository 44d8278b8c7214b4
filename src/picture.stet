// Floes written as text. A picture has a word for each square, and its middle is the floe's center.
//
//     ~  water     3   a sleeper of that weight    M  the mother    M~  the mother in the water
//     .  ice       3!  one who is awake            c  the calf      c~  the calf in the water
//     #  hummock
import ./chart { Ground, Offset, Slab, Spot, is_within_slab }
import ./floe { Floe, Walrus, Weight }
import ./tilt { Grip }

pub type BadPicture = no_middle | too_large | unknown_word | no_mother_and_calf

type Square { spot: Spot, word: Text }

pub fn read(picture: Str, grip: Grip) -> Floe {
  var slab = Slab(), herd = List<Walrus>(), mothers = List<Spot>(), calves = List<Spot>()
  for square in read_squares(picture) {
    ground = ground_under(square.word)
    if ground is not :water {
      if not is_within_slab(square.spot) { fail BadPicture.too_large }
      slab.set(square.spot, ground)
    }

    match square.word {
      "~" | "." | "#" => {}
      "M" | "M~" => mothers.push(square.spot)
      "c" | "c~" => calves.push(square.spot)
      else => herd.push(read_walrus(square) else fail BadPicture.unknown_word)
    }
  }

  ([mother], [calf]) = (mothers[..], calves[..]) else fail BadPicture.no_mother_and_calf
  var drawn = Floe(slab, grip, mother, calf) else panic("a square has only one word")
  for walrus in herd {
    if not drawn.add(walrus) { panic("each walrus is drawn on ice of its own") }
  }

  drawn
}

fn read_squares(picture: Str) -> List<Square> {
  rows = picture.lines().map(line => line.words().list())
  var squares = List<Square>()
  for row, words in rows {
    if rows.size % 2 == 0 or words.size % 2 == 0 or words.size != rows[0].size {
      fail BadPicture.no_middle
    }

    for column, word in words {
      east = Offset.of(column - words.size / 2) else fail BadPicture.too_large
      south = Offset.of(row - rows.size / 2) else fail BadPicture.too_large
      squares.push(Square { spot: Spot { east, south }, word })
    }
  }

  squares
}

table ground_under(word: Str) -> Ground {
  "~" or "M~" or "c~" => :water
  "#"                 => :hummock
  else                => :ice
}

fn read_walrus(square: Square) -> Walrus? {
  weight = try Weight.of(try square.word.trim_suffix("!").parse_digits(10))
  Walrus {
    weight,
    spot: square.spot,
    state: if square.word.ends_with("!") { :awake } else { :asleep },
  }
}
