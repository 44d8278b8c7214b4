// The floes, from easiest to hardest. picture.stet says how to read them.
import ./chart { Direction }
import ./floe { Floe }
import ./picture
import ./solver { Solver }
import ./tilt { Grip }

// `par` is the fewest moves that solve it. `detours` are wins, in the keys WASD, that pass through
// the positions that take longest to search. They change no answer, but without them one move on
// the last floe can take a fifth of a second.
pub data Level {
  name: Text,
  hint: Text,
  grip: Grip,
  par: Size,
  picture: Text,
  detours: List<Text> = [],
}

pub fn Level.floe(self) -> Floe {
  picture.read(@picture, @grip) catch _ { panic("the picture of {@name} is wrong") }
}

pub fn Level.solver(self) -> Solver {
  var taught = Solver()
  for keys in @detours { taught.learn(@floe(), read_route(keys)) }
  taught
}

pub fn read_route(keys: Str) -> List<Direction> {
  keys.bytes.map(key => match key {
    'w' => Direction.north
    's' => :south
    'a' => :west
    'd' => :east
    else => panic("{keys} isn't a route")
  })
}

pub const levels: List<Level> = [
  Level {
    name: "Hauling Out",
    hint: "Lead your calf to the sun. It follows in your tracks. You weigh 5, and can "
      + "shove anyone lighter.",
    grip: 30,
    par: 5,
    picture: """
      ~  ~  ~  .  .  .  ~  ~  ~
      ~  ~  .  .  6  .  .  ~  ~
      ~  ~  .  7  .  7  .  ~  ~
      c~ M~ .  .  2  .  .  ~  ~
      ~  ~  ~  .  .  .  ~  ~  ~
      """,
  },
  Level {
    name: "Elbow Room",
    hint: "You can only shove one neighbor at a time. Swim around to pick your landing, "
      + "since there's no going back in.",
    grip: 40,
    par: 10,
    picture: """
      c~ M~ ~  2  .  6  ~  ~  ~
      ~  ~  .  .  3  .  .  ~  ~
      ~  ~  .  9  3  .  .  ~  ~
      ~  ~  .  .  3  4  .  ~  ~
      ~  ~  ~  .  4  .  ~  ~  ~
      """,
  },
  Level {
    name: "Let Sleeping Bulls Slide",
    hint: "That bull is too heavy to shove. Lean the floe until the gauge leaves its box, "
      + "and he'll go by himself.",
    grip: 16,
    par: 7,
    picture: """
      ~  ~  .  .  2  3  #  ~  ~
      ~  ~  .  .  .  .  #  ~  ~
      ~  ~  .  .  7  .  .  ~  ~
      ~  ~  .  .  .  3  .  M~ c~
      ~  ~  .  2  2  #  .  ~  ~
      """,
  },
  Level {
    name: "Tread Lightly",
    hint: "Sometimes a slide is the last thing you want. The gauge shows what each step "
      + "would do.",
    grip: 15,
    par: 12,
    picture: """
      ~  ~  ~  ~  ~
      .  .  6  #  4
      .  4  .  .  .
      .  8  .  #  .
      .  .  7  9  .
      .  .  2  .  2
      ~  c~ M~ ~  ~
      """,
  },
  Level {
    name: "The Long Slab",
    hint: "Hummocks stop a slide, and so does any walrus. That includes you and your calf.",
    grip: 14,
    par: 10,
    picture: """
      ~  ~  ~  ~  ~  ~  ~
      #  .  7  .  .  3  .
      #  4  .  9  .  #  .
      .  #  6  .  .  .  4
      ~  ~  ~  ~  ~  c~ M~
      """,
  },
  Level {
    name: "Splash",
    hint: "A swimmer's weight leaves the floe, and comes back at the lowest edge. A dunked "
      + "walrus stays awake, and won't slide again.",
    grip: 15,
    par: 9,
    picture: """
      ~  ~  ~  #  .  2  ~  ~  ~
      c~ M~ .  .  2  .  .  ~  ~
      ~  ~  .  3  6  .  9  ~  ~
      ~  ~  6  4  .  .  .  ~  ~
      ~  ~  ~  .  #  #  ~  ~  ~
      """,
  },
  Level {
    name: "To and Fro",
    hint: "Turn back to change places with your calf. A step in the wrong direction can "
      + "still tip the floe the right way.",
    grip: 15,
    par: 13,
    picture: """
      ~  ~  ~  ~  ~  ~  ~
      ~  .  #  .  .  4  ~
      .  .  6  2  .  9  .
      #  .  6  7  .  #  .
      #  3  7  .  .  #  3
      ~  .  .  2  .  .  ~
      ~  ~  ~  ~  M~ c~ ~
      """,
  },
  Level {
    name: "Counterweight",
    hint: "The farther out a walrus lies, the more it counts, and the more the floe "
      + "lurches when it goes in.",
    grip: 16,
    par: 14,
    picture: """
      ~  ~  ~  ~  .  ~  ~  ~  ~
      ~  ~  ~  #  3  2  ~  M~ c~
      ~  ~  #  #  3  .  .  ~  ~
      ~  #  3  8  3  .  .  .  ~
      ~  ~  .  2  .  .  3  ~  ~
      ~  ~  ~  #  7  .  ~  ~  ~
      ~  ~  ~  ~  .  ~  ~  ~  ~
      """,
  },
  Level {
    name: "Tiptoe",
    hint: "Nobody needs to get wet. Shove for balance as well as for room.",
    grip: 20,
    par: 16,
    picture: """
      ~  ~  ~  .  .  .  ~  ~  ~
      c~ M~ .  2  .  .  9  ~  ~
      ~  .  #  6  .  .  #  3  ~
      ~  .  .  9  4  .  .  #  ~
      ~  3  3  .  2  3  .  #  ~
      ~  ~  .  #  .  2  .  ~  ~
      ~  ~  ~  4  #  4  ~  ~  ~
      """,
  },
  Level {
    name: "Light Sleepers",
    hint: "Two of these are awake already. They won't slide, however steep it gets.",
    grip: 20,
    par: 16,
    picture: """
      ~  ~  ~  #  #  #  ~  ~  ~
      ~  ~  .  4  3  6  .  ~  ~
      ~  ~  .  .  6  .  #  ~  ~
      ~  ~  2  .  7  8! 4! M~ c~
      ~  ~  9  .  .  .  3  ~  ~
      ~  ~  .  4  .  .  .  ~  ~
      ~  ~  ~  .  .  .  ~  ~  ~
      """,
  },
  Level {
    name: "Bull Run",
    hint: "Three bulls stand in a line. The small fry to the west are all the ballast you have.",
    grip: 18,
    par: 20,
    picture: """
      ~  ~  ~  .  .  .  ~  ~  ~
      c~ ~  .  3  9  #  #  ~  ~
      M~ .  #  2  8  #  .  #  ~
      ~  .  .  3  9  .  7  #  ~
      ~  2  .  2  .  9  7! .  ~
      ~  ~  2  .  .  .  #  ~  ~
      ~  ~  ~  2  3  #  ~  ~  ~
      """,
  },
  Level {
    name: "The Whole Colony",
    hint: "Everyone has come for the sun. Take your time.",
    grip: 20,
    par: 24,
    detours: [
      "aaaasssdddwwadddaaassasssddddwsaaaawwwddwsaasssswddswaawwwdw"
        + "wadsdwassasssddswdswaaawwwawsdsdds",
      "aaaasssdddwwadddaaassasssdddswaaawwwdwwdddaaassasssddddwsaaa"
        + "awwwddwsaasssswddswaawwwdwwadsdwassasssddswdswaaawwwawsdsdds",
      "aaaasssdddwwadddaaassasssswddddwsaaaawwwddwwaadssasssddswaaw"
        + "wwdwdwassasssddswdswaaawwwawsdsdds",
    ],
    picture: """
      ~  ~  ~  ~  M~ c~ ~
      ~  .  4  3  .  .  ~
      .  #  3  .  #  9  #
      .  .  .  3  .  #  .
      #  4  .  8  9  3  2!
      .  2  6  .  3! .  #
      #  9  .  .  .  3  .
      ~  2  #  .  4  #  ~
      ~  ~  ~  ~  ~  ~  ~
      """,
  },
]
