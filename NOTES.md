# Notes

## Open questions
- **Do pixels that touch only at a corner count as connected?** We say no, so that a thin diagonal
  line holds a fill. The price is that an erasing fill doesn't follow such a line either.
- **Is a command that changes no pixel a step to undo?** We say no, so `undo` always changes
  something. A script that counts its steps should look at the number of pixels that is printed.
- **Should old steps ever be dropped?** The spec gives no limit, so all are kept, and the history
  only shrinks by `undo`. There is no redo.

## Rules that must always hold
1. A fill changes exactly the pixels that are connected to the one I picked, wherever the tile
   borders lie.
2. Undo gives me back every pixel as it was before the step.
3. A command happens completely or not at all. If it is killed, or the power or the disk fails, the
   next command finds the page whole, and a command that reported success is never lost.
4. Nothing is overwritten until the difference that reverses it is safely on disk.
5. Each changed tile is saved in its smallest form: blank, solid, run-length coded or raw.
6. A larger page or a larger fill doesn't need more memory.
7. A damaged file is reported, and never shown to me as my drawing.
