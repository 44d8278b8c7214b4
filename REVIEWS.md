# Reviews

## 2027-01-06, at a5afd78 (after redo)
**No bug was found in the program.** README.md called it proved that a search always ends, but no
claim says so. Every search that was tried did end.

### What was tried
The built program was played on a pseudo-terminal.
- About 115,000 random keys across the twelve floes, with 1,900 wins and 2,000 redos, in four color
  modes. After each key the screen was compared with a separate model of the game: always the
  title and marks, and mostly the animals on the ice, gauge, story, tips and warnings too. They never
  differed. The colors themselves weren't compared.
- Redo after b, restarts, tips, wins and too many undos, and around the rules page, a change of floe,
  a replay and a small window.
- The hardest positions for the solver. A separate search listed every position of ten floes, and
  the nearest 100 million of floes 3 and 9, where it also took random walks. Every par is right. On
  the worst positions that it found, a tip took 0.24 s, and the move into them under 0.01 s.
- 50,000 moves, undos and redos on floe 12, which took 0.2 ms a key and 39 MB. Also b over 10,001
  lost moves, and then redoing them all.
- Every edge taken, with two swimmers waiting (floe 9, `dddsdwssdssaswwwwawwdsawd`).
- Escape sequences that are split or unknown, bad UTF-8, Ctrl keys, a paste, windows from 0 by 0 to
  1000 by 500, signals, a closed terminal and no terminal.

### For the owner to decide
None of these breaks a stated rule.
- **Should q ask first?** It's next to w and a, and it quits at once. Nothing is saved, as you chose,
  so one slip loses every mark and position: after `dddwsq`, floe 1's `*` is gone for good.
- **Should a tip count against the try before a restart?** On floe 1, `drdtuuddws` gets a tip for the
  position after `d`, undoes back to that same position in the earlier try, and earns `*`.
- **Should a slip onto t be forgiven?** It's next to y, and can't be undone. On floe 1,
  `ddduutyyws` earns only `+`. To shed the help takes r, which also forgets the moves to redo.
- **Should pasted moves be played?** Where the terminal marks a paste as one, pasting `ddd` does
  nothing, and no message says why.

## 2027-01-06, at 25a9b15 (where the review above didn't look)
**Two slight bugs were found, both in reading rare keys.** Neither costs a position or a mark.

### Bug 1: on rxvt, the key after Shift-F11 is lost
- **Input:** in a new game with TERM=rxvt, send `ESC [ 2 3 $`, which is rxvt's Shift-F11, and 0.7 s
  later press d. The bytes were sent on a pseudo-terminal, and not by rxvt itself.
- **The right answer:** "moves 1", since the game has no use for Shift-F11, and d moves east.
- **What the program did:** it stayed at "moves 0". Shift-F12 (`ESC [ 2 4 $`) and Shift-Find
  (`ESC [ 1 $`) lose the next key too. After a wait of 2 s, d works.

### Bug 2: Alt and an arrow does nothing
- **Input:** in a new game under tmux, press Alt and →. That sends `ESC [ 1 ; 3 C`, as xterm does.
- **The right answer:** the mother moves east, and the title says "moves 1". NOTES.md says "Alt and a
  key is read as Esc and then that key."
- **What the program did:** nothing, so the title still said "moves 0". Alt and d does move her, and
  so does Alt and → when it's sent as `ESC ESC [ C`.

The owner only allowed Alt to act that way, and never asked for it, so the note may promise too much.

### What was tried
The built program was played on a pseudo-terminal, and in tmux. Nothing else went wrong.
- Every frame of 242 turns with slides or haul-outs, on all twelve floes, as played, redone or
  replayed. A separate model agreed on the animals, hides, tilt and story in all 1,844 frames. No
  warning, win or forecast showed early.
- The colors of those frames, with 16, 256 and 24-bit color. Nothing on the board had its own
  background's color. Also starting under 26 settings of TERM, NO_COLOR and the like.
- The pace. Each shift came within 10 ms of its time. It got its full delay after a redo, the rules
  page or a small window, and holding y or b where they do nothing didn't hold it up.
- Ctrl-Z in mid-slide, on the rules page, with moves to redo, and with no shell behind the game.
  While it was suspended: resizing, `bg` and `kill`. Also starting in the background or in a pipe.
- 150 rounds of resizing and random keys in tmux. Each left the same screen as a full redraw.
- The special keys that terminfo lists for seven terminals, of which only the arrows made a move.
  Also Alt with capitals, and keys typed right behind Esc.

### For the owner to decide
Neither breaks a stated rule. You asked for these two screens to stay as they are when 16 colors
were mended.
- **With 256 colors, should the mother stand out more?** Under TERM=xterm-256color with no COLORTERM,
  she and her calf are `#d75f5f`, and the walruses that she can shove are `#af5f5f`. Those are two
  close reds, where 16 colors give magenta and green.
- **With NO_COLOR, should the sun show under a walrus?** On every floe but 1 and 4, one lies on it at
  the start, so nothing marks the goal. With color, its square still shows yellow.
