# Notes

## Rules that must always hold
1. A fill's area is exactly the pixels that are connected to the one I picked. It paints those that
   its tone marks, or all of them if it has no tone, wherever the tile borders lie and whatever the
   painted layer held. No other pixel of any layer changes.
2. Undo gives me back every pixel of every layer, and all that `info` prints, as it was before the
   oldest of the steps that it takes back. The steps that are left can still be undone, one at a
   time or several together.
3. A command happens completely or not at all. If it is killed, or the power or the disk fails, the
   next command finds the page whole, and a command that reported success is never lost.
4. Nothing is overwritten until the difference that reverses it is safely on disk.
5. Each changed tile is saved in its smallest form: blank, solid, run-length coded or raw.
6. Every fill ends, even one that changes nothing, and a larger page or area needs no more memory.
7. A damaged file is reported, and never shown to me as my drawing.
8. Within the limits that README.md gives, a file put back from another moment or page never shows
   me a wrong drawing, and no command on such a page destroys the work in its other files.
9. Telling whether the files belong together takes no more time or memory on a larger page, or on
   one with more steps.
10. No option that I give is silently dropped for another.
11. Within the limits that README.md gives, restoring a whole backup while a command waits spoils
    neither copy, and an export that succeeds shows one drawing.
12. Within the limits that README.md gives, commands on one page never wait for each other for good,
    and a stream of short exports can't hold off a change.

## Other rules

### Drawing and filling
- A shape, a fill's pixel or an export that goes outside the page is refused, and not clipped.
- Pixels that touch only at a corner aren't connected.
- A line has the same pixels whichever end it's drawn from. Where it passes midway between two
  pixels, it takes the one that is farther from its upper end.

### Grids and tones
- A grid's rows may differ in length, and a `.` leaves its pixel alone. Its lines end with LF or
  CR LF, and it may begin with a byte-order mark.
- An empty line in a tone, even at its end, is a row of no pixels, so the tone is refused.
- A grid or a tone that is missing, or isn't an ordinary file, is refused with exit 3, since a pipe
  from an export of the same page could hang. That, and any other fault in a tone, is reported at
  once, even if the page is busy or at fault too.

### Tiles and disk space
- A tile at the page's edge is solid once its part of the page is all ink. Otherwise it's coded as a
  whole tile, with paper beyond the edge. If its runs take as many bytes as its pixels, it's raw.
- A saved tile with ink beyond the page's edge is reported as damaged.
- A slot that a tile leaves is reused for another of about its size. Only undo shrinks the files.
- Undo and recovery need no free space, unless the file system itself copies on write.

### Undo and recovery
- Every step is kept until it's undone, and there is no redo.
- An export needs no permission to write, unless a change or an undo was cut short.
- A command that is killed or fails in its last moments may still have happened, and an undo that
  has begun is finished by the next command. `info` shows the number of steps, so look there before
  repeating an undo.
- A disk that garbles a sector in a power cut may leave the page reported as damaged.

### Files that are damaged, lost or put back
- History that is damaged or cut short, in any of an undo's steps, stops it before it changes
  anything. The drawing can still be used, and newer steps undone, unless the damage is in a step
  that has to be reversed.
- History past the head's last step, as in one that was put back from a later moment, is kept until
  the next step or undo, and then dropped.
- A step that is undone and then made again is another moment, even with the same pixels, and two
  blank pages are different pages. A copy from before a step fits again once that step is undone.
- If canvas.tiles has no label where the head expects one, as when it's empty, the refusal says that
  the two don't belong together or that the tiles are damaged.
- A page that has lost a file is refused by every command. If that's the history, an empty
  canvas.history in its place makes the drawing usable again.
