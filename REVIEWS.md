# Reviews

## 2027-01-06, at a5afd78 (after redo)
**No bug was found in the program.** README.md called it proved that a search always ends, but no
claim says so. Every search that was tried did end.

### What was tried
The built program was played on a pseudo-terminal.
- About 115,000 random keys across the twelve floes, with 1,900 wins and 2,000 redos, in four color
  modes. After each key the screen was compared with a separate model of the game: always the
  title and marks, and mostly the animals on the ice, gauge, story, tips and warnings too. They never
  differed. The colors themselves weren't compared.
- Redo after b, restarts, tips, wins and too many undos, and around the rules page, a change of floe,
  a replay and a small window.
- The hardest positions for the solver. A separate search listed every position of ten floes, and
  the nearest 100 million of floes 3 and 9, where it also took random walks. Every par is right. On
  the worst positions that it found, a tip took 0.24 s, and the move into them under 0.01 s.
- 50,000 moves, undos and redos on floe 12, which took 0.2 ms a key and 39 MB. Also b over 10,001
  lost moves, and then redoing them all.
- Every edge taken, with two swimmers waiting (floe 9, `dddsdwssdssaswwwwawwdsawd`).
- Escape sequences that are split or unknown, bad UTF-8, Ctrl keys, a paste, windows from 0 by 0 to
  1000 by 500, signals, a closed terminal and no terminal.

### For the owner to decide
None of these breaks a stated rule.
- **Should q ask first?** It's next to w and a, and it quits at once. Nothing is saved, as you chose,
  so one slip loses every mark and position: after `dddwsq`, floe 1's `*` is gone for good.
- **Should a tip count against the try before a restart?** On floe 1, `drdtuuddws` gets a tip for the
  position after `d`, undoes back to that same position in the earlier try, and earns `*`.
- **Should a slip onto t be forgiven?** It's next to y, and can't be undone. On floe 1,
  `ddduutyyws` earns only `+`. To shed the help takes r, which also forgets the moves to redo.
- **Should pasted moves be played?** Where the terminal marks a paste as one, pasting `ddd` does
  nothing, and no message says why.
