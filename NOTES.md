# Notes

## Open questions about the spec
None.

## Rules that must always hold
1. Two walruses never occupy the same ice, and no walrus is ever lost.
2. The tilt is the exact sum of each animal's weight times its distance from the center.
3. Slides happen one at a time, farthest downhill first, and always come to an end.
4. The mother only shoves a neighbor who is lighter than she is.
5. Anyone dunked hauls out at the lowest free edge.
6. What the gauge says a move will do is what the move does.
7. Every floe can be solved.
8. The screen shows the position as it is, with north at the top and east on the right. Every
   animal is either drawn or counted.
9. The player can always tell which square is the sun, with or without color. With 16 colors, the
   sea, the ice and the three hides can always be told apart, and nothing but a blank is drawn in
   the color of its own background.
10. Each floe keeps its position, its history and its mark while another is played.
11. While the window is too small to show the game, nothing in the game changes, and no key is kept
    for later. What counts is the window's size when the key is read.
12. A capital does just what its small letter does.
13. The game calls a position lost just when no series of moves, however long, wins from it. The
    warning's number is the fewest undos to a position that isn't lost, and b does just those.
14. Following the tips wins in exactly the number of moves given, and no way is shorter. Ties go
    north, south, west, east.
15. Undo takes back exactly one move or restart, however many there have been. Some undos and then
    as many redos bring back the same position and move count. b counts as its undos, and a u with
    nothing to undo doesn't count. y never brings back a position from a line of play that was left
    by a move or r.
16. A tip makes a try helped until r. Undoing or redoing a move keeps the try helped or not as it is
    now, so a win that's redone after a tip is a helped one. Undoing or redoing a restart goes to
    the other try, helped or not as it was left.
17. Only a winning move changes a floe's mark, so neither an undo nor a redo does. A helped try never
    earns `o` or `*`, and never costs the player one.
18. While the game can be seen, q alone never throws away a mark or a move, however often it's
    pressed. Being asked whether to quit, and saying no, leaves every floe just as it was. A tip
    alone is nothing to lose, so q doesn't ask because of one.

## Other rules that a player would notice
Moving and hauling out:
- The mother can swim up to four squares from the center along each axis.
- A won floe takes no more moves, until an undo or a restart. A move key there makes no move, so
  an undone restart can still be redone after it.
- Ice is an edge only if there's water directly north, south, east or west of it.
- A swimmer waits in the water, from turn to turn, while no edge is free. It blocks nobody there.
- Swimmers of equal weight haul out in the reading order of where they lay when the floe began.

Watching slides:
- A key that's pressed during a slide acts at once, as it would have after the slide. Where t or b
  does nothing, it doesn't skip the slides either.
- A slide waits behind the rules page, as it does behind the question about quitting. After either,
  or after a window that was too small, the next shift gets its full delay.
- Space has nothing to show again after an undo, a restart or a change of floe.
- A story that's too long for its two rows drops its first events, and begins with `…`.

The screen:
- A tip goes away at an undo or a redo, even of a restart, but stays if there was nothing to undo or
  redo. Asking for one leaves a refusal on the screen, with the tip below it.
- The warning's number has no commas, however large it is.
- The gauge says "all hold" when a tilt would be steep, but every sleeper is blocked.
- Marks that fall on one place of the dial hide each other, with ● in front. The table has them all.
- In a shared square of water, the mother or her calf is the one who's drawn in front. Those
  behind are counted, and their weights aren't given.
- The characters are the same on every terminal. With 16 colors, hummocks and ripples are cyan, and
  sunbeams are red. With 256, the mother and her calf are color 162, lighter walruses are 130, and
  the rest of the board is the nearest to its full color. The stars beside whoever is on the sun
  have the sunbeams' color.

Rare keys:
- Since Alt is read as Esc, it first takes away the question about quitting, or else closes the
  rules page. An arrow with Alt and also Shift or Ctrl does nothing.
- rxvt's Shift-F11, Shift-F12 and Shift-Find are whole keys whatever TERM says, so what follows one
  is read as typing. A reply that only looks like them, such as `ESC [ 4 ; 2 $ y`, does nothing.
