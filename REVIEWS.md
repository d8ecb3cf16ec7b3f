# Reviews

## 2027-01-08, of c3dca43

Two bugs were found. Both involve a command that is waiting for an export of the same page.

### Bug 1: restoring a backup while a change waits spoils both the backup and the page

    canvas page new 2000 2000
    canvas page draw rect 0 0 3 1
    cp -r page page.bak
    canvas page export 0 0 2000 2000 | (sleep 2; cat > /dev/null) &
    sleep 0.3; canvas page draw rect 5 0 2 1 &    # waits for the export
    sleep 0.3; mv page page.old; mv page.bak page
    wait; canvas page info; canvas page.old info

**The right answer:** the draw is made whole in one of the two folders, or is refused, and both
still open. The backup was taken with no command running, and each folder was moved as a whole,
which README.md says works. Rule 3 in NOTES.md says that a command that reported success is never
lost, and that the next one finds the page whole.

**What it did,** 3 times out of 3: the draw printed `2 pixels changed`. Then `info` refused both
`page` and `page.old` with exit 3, saying that canvas.head and canvas.tiles don't belong together.
No folder that opens is left. The same happens, and the draw exits with 0, if the three files are
replaced in place of the folder, or after `mv page page.old; cp -r page.old page`. Copying
page.old's canvas.head into `page` brought the drawing back, but nothing tells a user that. With a
backup from an earlier step, the draw is refused and no harm is done.

### Bug 2: piping an export into `draw grid` on the same page hangs for good

    canvas page new 2000 2000 --layers 2
    canvas page export 0 0 500 500 | canvas page draw grid 0 0 /dev/stdin --layer 2

**The right answer:** the pipe is refused at once with exit 3, as it is for `--tone`. NOTES.md says
that a grid has to be an ordinary file just so that this pipeline can't hang.

**What it did:** in 16 runs out of 20, both commands hung until they were killed. The other runs
didn't hang. With `(sleep 0.2; canvas page draw grid …)` as the second half, it was still hanging
when the export was killed after 30 seconds, and only then refused the pipe. Meanwhile, other `draw`
and `undo` commands on the page waited too. `draw grid 0 0 <(canvas page export 0 0 2000 2000)`
hangs as well. No data is lost.

### Gaps for the owner to decide

Each was seen. All but the first follow from what README.md or NOTES.md says.

- **A backup that is copied over a page during an export gives a mixed picture.** On a blank page of
  2,000 by 8,000, `cp backup/* page/` of an all-ink backup, while the export's reader was slow, gave
  3,584 rows of paper and 4,416 of ink, with exit 0. README.md doesn't say to stop commands before
  restoring.
- **A head that was copied during a command can silently take back finished work.** It was copied in
  the middle of a `draw rect`, and put back after that had succeeded. The next `export` reversed the
  step, with no warning. Copies from between a kill and its recovery were all refused or right.
- **A first-release page can show a wrong drawing.** On src/old_pages/drawn, after `undo`, putting
  back the earlier canvas.tiles shows both rectangles while `info` says 1 step.
- **Repeating a killed `undo --steps N` can take back twice as many, and there is no redo.** With 6
  steps, `undo --steps 3` was killed before it printed anything. Running it again printed
  `undone, 0 steps left`. An undo that can't print has also happened, though it exits with 101.
- **One bad byte in the label locks the whole drawing away.** With byte 100 of canvas.tiles changed,
  `export` and `undo` report damage, though the label's other half and every tile are whole.

### What else was tried, and was right

- 11,100 random rectangles, lines, grids, fills with lines and tones, and undos of up to 9 steps, at
  five sizes of `--memory`, against a separate model of the pixels, the counts and both export
  formats. About 2,400 of them were killed or given a disk error, as were some of their recoveries.
- `undo --steps` of 1 to 6 on a page with steps of the first release and of this one, killed at
  every write, cut and sync. 1,500 flipped bits, zeroed sectors and files cut short on that page
  never gave a wrong drawing.
- Odd values for `--steps`, odd folder names, a page inside another, links and a full output.
- Fills through speckles, and through a winding path one pixel wide, on 12,142 by 17,197 took at
  most 4 seconds and 71 MB. On a page 2,147,483,647 wide, a fill took 6 seconds and a line 59. An
  export just wider than the cache took 5.5 seconds against 0.3, as README.md warns.

Real power cuts, and a user who may not write to the page, weren't tried.
