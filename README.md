# Room on the Floe

A pushing puzzle for the terminal, on a slab of ice that tilts under every walrus you shove aside.
You are a mother walrus. Bring your calf from the water to the sunny middle of twelve crowded floes.

    stet build
    tmp/main

It needs a window of at least 80 by 24, and respects `NO_COLOR`. It saves nothing.

| Key | What it does |
|-|-|
| arrows, WASD or HJKL | Move or shove |
| u, z or Backspace | Undo, as far back as you like |
| r | Start the floe again, which can be undone too |
| Space | Watch the last slides again |
| n, p | Go to the next or previous floe |
| Enter | After a win, go to the next unsolved floe |
| ? | Show the rules |
| q | Quit |

## The rules
- **Moving.** Your calf follows into each square that you leave, so turning back swaps the two of
  you. Swim around to choose a landing, because once you're on the ice you stay on it. Nobody can
  cross a hummock.
- **Shoving.** A walrus's weight is between its tusks. You weigh 5, and your calf weighs 1. You can
  shove one lighter neighbor one square, onto free ice or into the sea.
- **Tilt.** Each animal on the ice adds its weight times its distance from the center, once for east
  and west and once for north and south. Swimmers add nothing.
- **Sliding.** When either sum reaches the floe's limit, sleepers slide down the steeper axis, or
  east or west in a tie. Of those who can, the one farthest downhill goes first, with ties in reading
  order. It slides until it's blocked or falls in, and then the tilt is taken again. You and your
  calf never slide.
- **Dunking.** When nobody can slide, the heaviest swimmer hauls out at the lowest free edge, with
  ties in reading order. That may start more slides. It stays awake, and never slides again.

The gauge shows the tilt now (●), the tilt right after each of your four moves, what would follow,
and where the tilt would end up. Sleepers stay put while ● is inside the box.

## What's proved
For any floe, and not only these twelve:
- Two walruses never occupy the same ice, and a turn never loses one or changes its weight.
- The tilt is the exact sum of weight times distance.
- Every turn comes to an end, without a crash. By then nobody is left who can slide, and nobody is
  left swimming while an edge is free.
- The next to slide is the sleeper farthest downhill, with ties in reading order. The next to haul
  out is the heaviest swimmer, and no free edge is lower than the one that it takes.
- The mother's own move shifts nobody but her calf and a lighter neighbor in her way. She can always
  shove such a neighbor if there's room behind it, and a refused move changes nothing.
- Undo brings back exactly the position before the last move or restart.

## What's only tested
- The meanings of "room", "edge" and "lower" that those proofs use, the ties between edges, waking
  after a dunking, and where the mother can't go. All the rules are compared with a second, plain
  version of them on random floes.
- That every floe can be solved, and that its par is the fewest moves. A search checks both.
- The keys, the screen, the animation and the gauge, which gets its forecast by playing the turn on
  a copy.
