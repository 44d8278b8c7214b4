# Room on the Floe

A pushing puzzle for the terminal, on a slab of ice that tilts under every walrus you shove aside.
You are a mother walrus. Bring your calf from the water to the sunny middle of twelve crowded floes.

    stet build
    tmp/main

It needs a window of at least 80 by 24. In a smaller one the game waits, and you can only quit.
It respects `NO_COLOR`, and saves nothing.

With only 16 colors, the sea is blue, the sun's square is yellow and other ice is white, however far
it dips. You and your calf are magenta, lighter walruses are green, and the rest are black.
With 256 colors or more, the two of you are pink, lighter walruses are brown, and the rest are dark.
On every terminal, whoever is on the sun has a `*` in each bottom corner of the square: `*|3|*`.

| Key | What it does |
|-|-|
| arrows, WASD or HJKL | Move or shove |
| u, z or Backspace | Undo, as far back as you like |
| y | Redo what you undid, one step at a time |
| r | Start the floe again, which can be undone too |
| t | Get a tip, which makes this try a helped one |
| b | If the floe can't be won, go back to where it could |
| Space | Watch the last slides again |
| n, p | Go to the next or previous floe |
| Enter | After a win, go to the next unsolved floe |
| ? | Show the rules |
| q | Quit, after asking if there's anything to lose |

A capital does the same as its small letter, and Ctrl-H does the same as Backspace. Alt and a key is
read as Esc and then that key, so Alt and an arrow does just what Alt and that direction's letter
does. An arrow with Shift or Ctrl does nothing.

rxvt's Shift-F11 (`ESC [ 2 3 $`), Shift-F12 (`ESC [ 2 4 $`) and Shift-Find (`ESC [ 1 $`) could also
begin a terminal's reply. Each is a whole key that does nothing, but only when it arrives in one
piece. If it's split on the way, as by a slow link or behind thousands of keys that were typed
ahead, the next key may be lost.

When any floe has a mark, or anything to undo or redo, q asks first, in the bottom row. Press y to
quit, or n or Esc to play on. Until then slides wait, and the game's other keys do nothing, q among
them. In a window that's too small q quits at once, and Ctrl-C never asks.

## The rules
- **Moving.** Your calf follows into each square that you leave, so turning back swaps the two of
  you. Swim around to choose a landing, because once you're on the ice you stay on it. Nobody can
  cross a hummock.
- **Shoving.** A walrus's weight is between its tusks. You weigh 5, and your calf weighs 1. You can
  shove one lighter neighbor one square, onto free ice or into the sea.
- **Tilt.** Each animal on the ice adds its weight times its distance from the center, once for east
  and west and once for north and south. Swimmers add nothing.
- **Sliding.** When either sum reaches the floe's limit, sleepers slide down the steeper axis, or
  east or west in a tie. Of those who can, the one farthest downhill goes first, with ties in reading
  order. It slides until it's blocked or falls in, and then the tilt is taken again. You and your
  calf never slide.
- **Dunking.** When nobody can slide, the heaviest swimmer hauls out at the lowest free edge, with
  ties in reading order. That may start more slides. It stays awake, and never slides again.
  Swimmers can share a square, where `+1` means that one more is behind the one that you see.

The gauge shows the tilt now (●), the tilt right after each of your four moves, what would follow,
and where the tilt would end up. Sleepers stay put while ● is inside the box.

## If you're stuck
- **The warning.** When no series of moves can win the floe, the game says so, and how many moves b
  will take back. You can still move. Neither the warning nor b counts as help.
- **Redo.** y steps forward again through what u or b took back, restarts included, and shows each
  move's slides. Each floe keeps its own moves to redo, until you make a move or press r there.
- **Tips.** t gives the first move of a shortest solution and its length, and marks that move's row
  in the gauge with `>`. Ties go north, south, west, east.
- **Marks.** A tip makes your try "helped" until you press r, whatever you undo or redo. A helped win
  marks the floe `+`. A win without help replaces that with `o`, or with `*` if it's in par.

## What's proved
src/rulebook.stet states the rules above a second time, apart from the code, and the code is proved
to follow it. The two share only the lookup of whether a square is ice, water or hummock, which is
proved too.

For any floe, and not only these twelve:
- Two walruses never occupy the same ice, and a turn never loses one or changes its weight.
- The tilt is the exact sum of weight times distance.
- A move is refused just when the rules forbid it, and then the position doesn't change. Otherwise
  it shifts only the mother, her calf and a lighter neighbor in her way, each by one square.
- After the move come just the slides and haul-outs that the rules call for, in their order, with
  ties settled as above. Nothing else happens. The move and all that follows it are one turn.
- A slide goes on until the sleeper is blocked or falls in. A walrus who hauls out is awake for good.
- Every turn comes to an end, without a crash. By then nobody is left who can slide, and nobody is
  left swimming while an edge is free.

For the solver, on any floe:
- It says that a position can be won just when some series of those turns, however long, solves it.
  That includes the answers that it remembers.
- It has a tip just when the floe is unsolved and can be won. No way is shorter than the tip's, and
  ties go in a fixed order. That this order is north, south, west, east is only tested.
- Following a tip leads to a tip of one move fewer, or to the win if it said one move.

So any answer that the solver gives is right. That it always gives one is only tested: it isn't
proved that a search ends, or how much time and memory it needs.

For the actions that the keys call, in src/app.stet:
- A move plays exactly that turn, even during a slide. A solved floe takes no move.
- Undo brings back exactly the position before the last move or restart, and restart brings back the
  floe's first position.
- Any number of undos that each take something back, and then as many redos, bring back the same
  position and move count, helped or not as before. Going back (b) counts as that many undos.
- A move or a restart leaves nothing to redo on its floe, and no other action forgets any of it.
- A redo only goes where one move or a restart would, and clears a refusal and a tip. A redone move
  shows its slides from the start. With nothing to redo, nothing changes.
- After any move, a position counts as lost just when it can't be won, and the warning's number is
  the fewest undos to one that isn't lost. Going back makes just those undos, and does nothing if
  the position isn't lost. A floe's first position never counts as lost. That it can be won is only
  tested.
- Wherever there's a tip, asking gives it, skips to the end of the slides, and makes no move. A tip
  is always right for the position being played, and the try is then helped.
- Making, undoing and redoing a move keep a try helped or not as it was. A restart begins an unhelped
  try. Undoing it brings back the earlier one, and redoing it the later one as it was left.
- Play on one floe leaves the others' positions, histories and best scores as they were. Changing
  floes or watching a slide changes none of those on any floe.
- Only a win without help sets a floe's best score, from which `o` and `*` are drawn. That score is
  never lost or made worse. Any winning move counts the floe as solved, for good. A redo changes
  neither. That a redone win already has its mark is only tested.
- The screen is given a turn's slides and haul-outs one step at a time, in order, and ending on the
  position that's being played. Watching again starts the same steps over.

On the gauge's dial, the place that's worked out for a tilt is never on the floe's high side, and is
inside the box just when the tilt is too slight for a slide. Drawing the mark there is only tested.

While the window is measured as under 80 columns or 24 rows, no key or timer changes anything in the
game, though you can quit. That it's measured rightly, and that play goes on afterward, is only
tested.

For quitting, in a window that's measured as large enough:
- While any floe has a mark, or anything to undo or redo, none of the game's keys quits but a y that
  answers the question. Ctrl-C isn't one of the game's keys.
- Pressing q changes nothing but whether the question is open, and nor does any key while it is open.
  n or Esc takes it away, and no other key does.

That q does ask or quit, that y does quit, that the question is drawn and that slides wait behind it
are only tested.

Otherwise the proofs stop at those actions, and don't cover the keys or the drawing. Outside a turn,
they don't rule out a crash. Indexes and arithmetic there are checked at run time.

## What's only tested
- The screen. Tests read every square of the board, the dial and the gauge's table back from what's
  drawn, and compare them with the position, on random floes and all through these twelve. That
  includes the forecast, which the gauge gets by playing the turn on a copy. They also check that the
  sun's square, and no other, can be told as the sun by its characters alone.
- The colors. With 16, tests read every square's ground and hide back, and check that no character
  has its background's color. With more, they only check the hides, the sea, the ice's shading and
  the stars.
- Which action each key calls, which unsolved floe Enter picks, the title row, the story and the
  messages. That includes the marks, when a warning or tip shows, and which row of the gauge is
  marked. These are compared with a plain version of a sitting, after every key of a random run.
- Reading keys from the terminal's bytes: that each capital does what its small letter does, Ctrl-H
  what Backspace does, and Alt what Esc does, and that rxvt's special keys don't cost the next one.
- The pace of the slides, typing ahead, the rules page, resizing, and putting the terminal back.
- That 10,000 moves, undos and redos stay quick in the hardest position, and in a lost one. Timed by
  hand, the slowest tip takes about 0.25 s, and the slowest move, which brings a warning, under 0.1 s.
- Reading a floe from its picture, that every floe can be solved, and that its par is the fewest
  moves. A search checks the last two.
- That the rulebook says what this page does. The game is compared with examples, and on random
  floes with another, plain version of the rules.
