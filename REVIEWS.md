# Reviews

Bugs 1 to 3, the mixed export and the repeated option have since been fixed. The owner accepted the
other findings as limits, which README.md and NOTES.md give.

## 2027-01-08, of c3dca43

Two bugs were found. Both involve a command that is waiting for an export of the same page.

### Bug 1: restoring a backup while a change waits spoils both the backup and the page

    canvas page new 2000 2000
    canvas page draw rect 0 0 3 1
    cp -r page page.bak
    canvas page export 0 0 2000 2000 | (sleep 2; cat > /dev/null) &
    sleep 0.3; canvas page draw rect 5 0 2 1 &    # waits for the export
    sleep 0.3; mv page page.old; mv page.bak page
    wait; canvas page info; canvas page.old info

**The right answer:** the draw is made whole in one of the two folders, or is refused, and both
still open. The backup was taken with no command running, and each folder was moved as a whole,
which README.md says works. Rule 3 in NOTES.md says that a command that reported success is never
lost, and that the next one finds the page whole.

**What it did,** 3 times out of 3: the draw printed `2 pixels changed`. Then `info` refused both
`page` and `page.old` with exit 3, saying that canvas.head and canvas.tiles don't belong together.
No folder that opens is left. The same happens, and the draw exits with 0, if the three files are
replaced in place of the folder, or after `mv page page.old; cp -r page.old page`. Copying
page.old's canvas.head into `page` brought the drawing back, but nothing tells a user that. With a
backup from an earlier step, the draw is refused and no harm is done.

### Bug 2: piping an export into `draw grid` on the same page hangs for good

    canvas page new 2000 2000 --layers 2
    canvas page export 0 0 500 500 | canvas page draw grid 0 0 /dev/stdin --layer 2

**The right answer:** the pipe is refused at once with exit 3, as it is for `--tone`. NOTES.md says
that a grid has to be an ordinary file just so that this pipeline can't hang.

**What it did:** in 16 runs out of 20, both commands hung until they were killed. The other runs
didn't hang. With `(sleep 0.2; canvas page draw grid …)` as the second half, it was still hanging
when the export was killed after 30 seconds, and only then refused the pipe. Meanwhile, other `draw`
and `undo` commands on the page waited too. `draw grid 0 0 <(canvas page export 0 0 2000 2000)`
hangs as well. No data is lost.

### Gaps for the owner to decide

Each was seen. All but the first follow from what README.md or NOTES.md says.

- **A backup that is copied over a page during an export gives a mixed picture.** On a blank page of
  2,000 by 8,000, `cp backup/* page/` of an all-ink backup, while the export's reader was slow, gave
  3,584 rows of paper and 4,416 of ink, with exit 0. README.md doesn't say to stop commands before
  restoring.
- **A head that was copied during a command can silently take back finished work.** It was copied in
  the middle of a `draw rect`, and put back after that had succeeded. The next `export` reversed the
  step, with no warning. Copies from between a kill and its recovery were all refused or right.
- **A first-release page can show a wrong drawing.** On src/old_pages/drawn, after `undo`, putting
  back the earlier canvas.tiles shows both rectangles while `info` says 1 step.
- **Repeating a killed `undo --steps N` can take back twice as many, and there is no redo.** With 6
  steps, `undo --steps 3` was killed before it printed anything. Running it again printed
  `undone, 0 steps left`. An undo that can't print has also happened, though it exits with 101.
- **One bad byte in the label locks the whole drawing away.** With byte 100 of canvas.tiles changed,
  `export` and `undo` report damage, though the label's other half and every tile are whole.

### What else was tried, and was right

- 11,100 random rectangles, lines, grids, fills with lines and tones, and undos of up to 9 steps, at
  five sizes of `--memory`, against a separate model of the pixels, the counts and both export
  formats. About 2,400 of them were killed or given a disk error, as were some of their recoveries.
- `undo --steps` of 1 to 6 on a page with steps of the first release and of this one, killed at
  every write, cut and sync. 1,500 flipped bits, zeroed sectors and files cut short on that page
  never gave a wrong drawing.
- Odd values for `--steps`, odd folder names, a page inside another, links and a full output.
- Fills through speckles, and through a winding path one pixel wide, on 12,142 by 17,197 took at
  most 4 seconds and 71 MB. On a page 2,147,483,647 wide, a fill took 6 seconds and a line 59. An
  export just wider than the cache took 5.5 seconds against 0.3, as README.md warns.

Real power cuts, and a user who may not write to the page, weren't tried.

## 2027-01-08, a second review, of 1597314

This one looked where the first didn't. It found two lesser bugs, and neither loses data. The code
hasn't changed since the first review, so its bugs and gaps are still open.

### Bug 3: exports that keep overlapping hold off a change for as long as they go on

    canvas page new 12142 17197
    for viewer in 1 2 3; do
      sleep 0.05
      timeout 120 sh -c 'while :; do
        canvas page export 0 0 12142 17197 --format pbm | gzip > /dev/null; done' &
    done
    sleep 1; time canvas page draw rect 0 0 2 1

**The right answer:** the draw takes under a second. It should wait for the exports that are
running, and later ones should wait for it. NOTES.md says "A change waits for all other commands on
the page, and they wait for it". Alone, one export takes 0.15 seconds, and the draw 0.002.

**What it did:** the draw took 119 seconds, and was only made when the loops ended. Exports that
began after it kept going first. With three loops, that happened in 3 runs out of 3 (the other two
were 40 seconds long). With two loops of 20 seconds, it took 19, 1.8 and 1.3 seconds. After a while
it prints a message that says to end the run that has the lock, and speaks of WASI.

### Bug 4: a tone or a grid is refused if it's reached through a link in the page's folder

    canvas page new 10 2
    mkdir tones; printf '#.\n.#\n' > tones/dots.txt
    ln -s ../tones page/tones
    canvas page fill 0 0 --tone page/tones/dots.txt

**The right answer:** `10 pixels changed`, as it prints when the link is outside the page's folder.
The tone is an ordinary file that the user named and may read, and no rule forbids the link.

**What it did:** it exited with 3, saying `access is denied`, and told the user to edit
package.stet. So did `draw grid`, and `canvas . fill 0 0 --tone tones/dots.txt` from inside the
page. A link to the file itself is refused too. Naming the file by its real path works.

### More gaps for the owner to decide

Each was seen. Bad sectors were imitated by making every read of one block fail.

- **An undo that meets a bad sector in canvas.tiles locks the whole drawing away.** Before it,
  `info` worked, as did exports of other tiles and layers. The undo exited with 3, and then so did
  `info` and those exports, for as long as the block couldn't be read. Writing zeros over the block
  brought the rest back, but nothing tells a user that.
- **A bad sector under the head's first copy does too,** though the second is whole. A bad sector
  under the second copy does no harm, and nor do zeros in the first.
- **A repeated option silently drops the earlier one.** `fill --lines 1 --lines 3` ran through layer
  1's line art, and painted 10 pixels where `--lines 1,3` paints 4. `export --layer 1 --layer 2`
  leaves out layer 1. Both exit with 0.
- **A fill deletes any file named canvas.work in the page's folder,** even if it changes no pixel.
  Where that was a hard link, the other file was written over. README.md doesn't reserve the name.
- **One step made with the wrong history costs the undo of older steps.** A page of 3 steps was
  given its history from step 1, and a draw succeeded with no warning. With the right history back,
  `undo` reports damage, so it can reach none of the 4 steps.
- **The release before this one can call a sound page damaged.** After `undo --steps 3` was killed
  near its end, its `info` said that canvas.tiles is damaged, at 3 of the 9 syncs tried. This
  release then recovered the page exactly, so it only matters where both are in use.
- **A page can't be opened if canvas.tiles is a link out of its folder,** as to a larger disk. The
  message is that of bug 4. A link to the whole folder works.

### What else was tried, and was right

- 31,800 random commands on 1,800 pages, each page shared between this release and up to four
  earlier ones, built from the history. Their writes were recorded, and replayed up to a kill (6,300
  times) or a power cut that kept random unsynced sectors (9,500). Recoveries were stopped the same
  way (15,700). This release always found the drawing from just before or after the command, and
  every undo gave the export and `info` that had been seen at that step.
- Toned fills inside 2, 8 and 20 layers of lines on 12,142 by 17,197, through a maze, a spiral and
  noise that is only just connected. The counts matched a separate flood fill, in at most 8 seconds
  and 44 MB.
- Drawing, filling, exporting and undoing in the last corner of the last layer of the largest page.
- Closed standard streams, an output that doesn't block, a limit on file size, four signals during a
  fill, 64 exports at once after a kill, named pipes as grids, and names that aren't UTF-8.

Real power cuts, and a user who may not write to the page, still weren't tried. A trace shows that
`export` opens nothing for writing.
