# Notes

## Open questions about the spec
None.

## Rules that must always hold
1. Two walruses never occupy the same ice, and no walrus is ever lost.
2. The tilt is the exact sum of each animal's weight times its distance from the center.
3. Slides happen one at a time, farthest downhill first, and always come to an end.
4. The mother only shoves a neighbor who is lighter than she is.
5. Anyone dunked hauls out at the lowest free edge.
6. What the gauge says a move will do is what the move does, and undo takes back exactly one move,
   however many have been made.
7. Every floe can be solved.
8. The screen shows the position as it is, with north at the top and east on the right. Every
   animal is either drawn or counted.
9. Play on one floe leaves the others as they were.
10. While the window is too small to show the game, nothing in the game changes.
11. A capital does just what its small letter does.
12. With 16 colors, the sea, the ice and the three hides can always be told apart.
13. The game calls a position lost just when no series of moves, however long, wins from it. The
    warning's number is the fewest undos to a position that isn't lost, and b does just those.
14. Following the tips wins in exactly the number of moves given, and no way is shorter. Ties go
    north, south, west, east.
15. A helped try never earns `o` or `*`, and never costs the player one. A tip makes a try helped
    until r, whatever is undone, and undoing a restart returns to the earlier try as it was.
16. Some undos and then as many redos bring back the same position and move count. b counts as its
    undos, and a u with nothing to undo doesn't count.
17. y never brings back a position from a line of play that was left by a move or r.
18. While the game can be seen, q alone never throws away a mark or a move, however often it's
    pressed.
19. Being asked whether to quit, and saying no, leaves every floe just as it was.
20. The player can always tell which square is the sun, with or without color.

## Other rules that a player would notice
- A key that's pressed during a slide acts at once, as it would have after the slide.
- Alt and a key is read as Esc and then that key. So it first takes away the question about
  quitting, or else closes the rules page. An arrow with Alt and also Shift or Ctrl does nothing.
- rxvt's Shift-F11, Shift-F12 and Shift-Find are whole keys whatever TERM says, so what follows one
  is read as typing. A reply that only looks like them, such as `ESC [ 4 ; 2 $ y`, does nothing.
- A solved floe takes no more moves, until an undo or a restart.
- Each floe keeps its position and its undo history while another is played.
- Space has nothing to show again after an undo, a restart or a change of floe.
- Redoing a move keeps the try helped or not as it is now, so a win that's redone after a tip is a
  helped one. Redoing a restart returns to the later try, helped or not as it was left.
- A redo never changes a floe's mark, since the win was marked when it was first played.
- A redo takes a tip away.
- A move key on a solved floe makes no move, so an undone restart can still be redone after it.
- A slide waits while the rules page or the question about quitting is open. After either, or after
  a window that was too small, the next shift gets its full delay.
- A tip alone is nothing to lose, so q doesn't ask because of one.
- A key that's pressed in a window that's too small isn't kept for later. What counts is the
  window's size when the key is read.
- A story that's too long for its two rows drops its first events, and begins with `…`.
- The title row marks a floe that was solved without help with `o`, or `*` if that was in par. One
  that was only solved with help has `+`. Undo doesn't take a mark away.
- An undo with nothing to undo leaves a tip where it is. Undoing a restart takes it away.
- Asking for a tip leaves a refusal on the screen, with the tip below it.
- The warning writes a large number as the title row does, with no commas.
- Where t or b does nothing, it doesn't skip the slides either.
- The gauge says "all hold" when a tilt would be steep, but every sleeper is blocked.
- Marks that fall on one place of the dial hide each other, with ● in front. The table has them all.
- A swimmer waits in the water, from turn to turn, while no edge is free. It blocks nobody there.
- Swimmers of equal weight haul out in the reading order of where they lay when the floe began.
- In a shared square of water, the mother or her calf is the one who's drawn in front. Those
  behind are counted, and their weights aren't given.
- Ice is an edge only if there's water directly north, south, east or west of it.
- The mother can swim up to four squares from the center along each axis.
- With 16 colors, nothing but a blank is drawn in the color of its own background. Hummocks and
  ripples are cyan, and sunbeams are red. The characters are the same as on any other terminal.
- With 256 colors, the mother and her calf are color 162, and lighter walruses are 130. Everything
  else on the board is the nearest to its full color.
- The stars beside whoever is on the sun have the sunbeams' color.
