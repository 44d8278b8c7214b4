# Room on the Floe

Room on the Floe is a pushing puzzle for the terminal, on a slab of ice that tilts under every walrus
you shove aside. You are a mother walrus, and you have to bring your calf from the water to the sunny
middle of twelve crowded floes. If a floe tilts too far, the sleepers on it slide downhill, which may
clear your way or block it.

## Building and playing
The game is written in Stet. Build it and start it from this folder:

    stet build
    tmp/main

It needs a window of at least 80 columns by 24 rows. It saves nothing, so each run is a new game.

To win the first floe, type `dddws`. That takes you three squares east, one north and one back south,
and your calf follows you onto the sun. The top row then says:

    1. Hauling Out                   *···········                     moves 5  par 5

The `*` marks the first of the twelve floes as solved in par, which is the fewest moves possible.
Below the board, the screen says:

    Your calf is in the sun! It can't be done in fewer moves.
    Press Enter for the next floe.

| Key | What it does |
|-|-|
| arrows, WASD or HJKL | Move or shove |
| u, z or Backspace | Undo, as far back as you like |
| y | Redo what you undid, one step at a time |
| r | Start the floe again, which can be undone too |
| t | Get a tip, which makes this try a helped one |
| b | If the floe can't be won, go back to where it could |
| Space | Watch the last slides again |
| n, p | Go to the next or previous floe |
| Enter | After a win, go to the next unsolved floe |
| ? | Show the rules |
| q | Quit, after asking if there's anything to lose |

When any floe has a mark, or anything to undo or redo, q asks first, in the bottom row. Press y to
quit, or n or Esc to play on. Until then slides wait, and the game's other keys do nothing, q among
them. Ctrl-C never asks.

## The rules
- **Winning.** A floe is won when your calf is on the sun. From then on it counts as solved, even if
  you undo the win.
- **Moving.** You are `|M|`, and your calf is `°m°`. It follows into each square that you leave, so
  turning back swaps the two of you. Swim around to choose a landing, because once you're on the ice
  you stay on it. Nobody can cross a hummock.
- **Shoving.** A walrus's weight is between its tusks. You weigh 5, and your calf weighs 1. You can
  shove one lighter neighbor one square, onto free ice or into the sea.
- **Tilt.** Each animal on the ice adds its weight times its distance from the center, once for east
  and west and once for north and south. Swimmers add nothing.
- **Sliding.** When either sum reaches the floe's limit, sleepers slide down the steeper axis, or
  east or west in a tie. Of those who can, the one farthest downhill goes first, with ties in reading
  order. It slides until it's blocked or falls in, and then the tilt is taken again. You and your
  calf never slide.
- **Dunking.** When nobody can slide, the heaviest swimmer hauls out at the lowest free edge, with
  ties in reading order. That may start more slides. It stays awake, and never slides again.
  Swimmers can share a square, where `+1` means that one more is behind the one that you see.

The gauge shows the tilt now (●), the tilt right after each of your four moves, what would follow,
and where the tilt would end up. Sleepers stay put while ● is inside the box.

## If you're stuck
- **The warning.** When no series of moves can win the floe, the game says so, and how many moves b
  will take back. You can still move. Neither the warning nor b counts as help.
- **Redo.** y steps forward again through what u or b took back, restarts included, and shows each
  move's slides. Each floe keeps its own moves to redo, until you make a move or press r there.
- **Tips.** t gives the first move of a shortest solution and its length, and marks that move's row
  in the gauge with `>`. Ties go north, south, west, east.
- **Marks.** A try is your play on a floe since you last started it. A tip makes that try "helped"
  until you press r, whatever you undo or redo. A helped win marks the floe `+`. A win without help
  replaces that with `o`, or with `*` if it's in par.

## What's proved, and what's only tested
A proof covers every case, while a test covers just the cases that it tries. In short, the proofs are
about the rules, the solver's answers and the actions that the keys call. The drawing, the timing and
nearly everything about the keys themselves are only tested. It's proved that working out a turn
never crashes. Elsewhere the proofs don't rule out a crash, and indexes and arithmetic are checked as
the game runs.

Each subject below begins with a list of what's proved, and then says what's only tested.
These two commands check the proofs and run the tests:

    stet prove --thorough
    stet test --thorough --scripts

### The rules
src/rulebook.stet states the rules a second time, and the code is proved to follow it on any floe,
not only these twelve. The two share only the lookup of whether a square is ice, water or hummock,
which is proved too.
- Two walruses never occupy the same ice, and a turn never loses one or changes its weight.
- The tilt is the exact sum of weight times distance.
- A move is refused just when the rules forbid it, and then the position doesn't change.
- Any other move begins a turn, which has just the shove, slides and haul-outs that the rules call
  for, in their order. Every turn ends, and by then nobody can slide or haul out.

It's **only tested** that the rulebook says what this page does. The game is compared with examples,
and on random floes with another, plain version of the rules. It's also only tested that the twelve
floes are read rightly from their pictures, that each can be won, and that its par is the fewest
moves.

### Warnings and tips
- After any move, a position counts as lost just when no series of moves, however long, wins from
  it. That includes the answers that the solver remembers. A floe's first position never counts as
  lost.
- The warning's number is the fewest undos to a position that isn't lost. Going back makes just
  those undos, and does nothing if the position isn't lost.
- Asking gives a tip wherever the floe can be won and isn't yet. It skips to the end of the slides,
  makes no move, and makes the try helped.
- A tip is always for the position being played, and no way is shorter. Ties go in a fixed order.
  Following a tip leads to a tip of one move fewer, or to the win if it said one move.

So any answer that the solver gives is right. That it always gives one is **only tested**: it isn't
proved that a search ends with an answer, or how much time and memory it needs. It's also only tested
that ties go north, south, west, east, and that 10,000 moves, undos and redos stay quick in the
hardest position and in a lost one. Timed by hand, the slowest tip takes about 0.25 s, and the
slowest move, which brings a warning, takes under 0.1 s.

### Moving, undo and redo
- A move plays exactly its turn, even during a slide. A won floe takes no move.
- Undo brings back exactly the position before the last move or restart, and restart brings back the
  floe's first position.
- Any number of undos that each take something back, and then as many redos, bring back the same
  position and move count, helped or not as before. Going back counts as that many undos.
- A redo only goes where one move or a restart would. It clears a refusal and a tip, and shows a
  move's slides from the start. With nothing to redo, nothing changes.
- A move or a restart leaves nothing to redo on its floe, and no other action forgets any of it.
- Play on one floe leaves the others' positions, histories and best scores as they were. Changing
  floes or watching a slide changes none of those on any floe.

Which action each key calls is **only tested**, and so is which unsolved floe Enter picks.

### Help and marks
- Making, undoing and redoing a move keep a try helped or not as it was. A restart begins an unhelped
  try. Undoing it brings back the earlier one, and redoing it brings back the later one as it was left.
- Any winning move counts the floe as solved, for good. Only a win without help sets its best score,
  which is never lost or made worse. A redo changes neither.

It's **only tested** that the right mark is drawn from those, and that a redone win already has its
mark.

### Quitting, and a small window
- While the window is measured as under 80 columns or 24 rows, no key or timer changes anything in
  the game, though you can quit.
- In a window that's large enough, while any floe has a mark or anything to undo or redo, none of
  the game's keys quits but a y that answers the question. Ctrl-C isn't one of the game's keys.
- In such a window, q changes nothing but whether the question is open, and nor does any key while it
  is open. n or Esc takes it away, and no other key does.

It's **only tested** that q does ask or quit, that y does quit, that the question is drawn and that
slides wait behind it. The same goes for measuring the window, playing on once it's enlarged, and
putting the terminal back.

### The screen and the keyboard
- The screen is given a turn's slides and haul-outs one step at a time, in order, and ending on the
  position that's being played. Watching again starts the same steps over.
- The place that's worked out for a tilt on the gauge's dial is never on the floe's high side, and
  is inside the box just when the tilt is too slight for a slide.

All the rest is **only tested**, including drawing the mark at that place.
- Tests read the board, the dial and the gauge's forecast back from what's drawn, and compare them
  with the position, on random floes and all through these twelve. They also check that the sun's
  square, and no other, can be told as the sun by its characters alone.
- After every key of a random run, they compare the title row, the story, the messages and the tip's
  row in the gauge with a plain version of the whole game.
- With 16 colors, they read every square's ground and hide back, and check that no character has its
  background's color. With more, they only check the hides, the sea, the ice's shading and the stars.
- They try the pace of the slides, typing ahead, the rules page, and the keys in the next section.

## Terminals
**Size.** In a window that's smaller than 80 by 24, the game waits, and you can only quit. There q
quits at once, without asking.

**Colors.** With 256 colors or more, you and your calf are pink, lighter walruses are brown, and the
rest are dark. With only 16, the two of you are magenta, lighter walruses are green, and the rest are
black. The sea is then blue, the sun's square is yellow and other ice is white, however far it dips.
The game respects `NO_COLOR`. On every terminal, whoever is on the sun has a `*` in each bottom
corner of the square, as in `*|3|*`.

**Keys.** A capital does the same as its small letter, and Ctrl-H does the same as Backspace. Alt and
a key is read as Esc and then that key, so Alt and an arrow does just what Alt and that direction's
letter does. An arrow with Shift or Ctrl does nothing.

**rxvt.** Its Shift-F11 (`ESC [ 2 3 $`), Shift-F12 (`ESC [ 2 4 $`) and Shift-Find (`ESC [ 1 $`) could
also begin a terminal's reply. Each is a whole key that does nothing, but only when it arrives in one
piece. If it's split on the way, as by a slow link or behind thousands of keys that were typed
ahead, the next key may be lost.
