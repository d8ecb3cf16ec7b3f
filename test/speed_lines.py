#!/usr/bin/env python3
# One undo takes back a burst of 200 lines sooner than 200 undos do, and is finished after a kill.
import os
import signal
import subprocess

from harness import Page, seconds_used

WIDTH, HEIGHT, LINES = 12_142, 17_197, 200

page = Page("page")
page.run("new", WIDTH, HEIGHT, "--layers", 2)
page.run("draw", "rect", 1000, 1000, 6000, 7000)
before = page.copy_to("before")
for line in range(LINES):
    x = line * 60
    page.run("draw", "line", x, 0, WIDTH - 1 - x, HEIGHT - 1, "--layer", 1 + line % 2)
singly = page.copy_to("singly")
killed = page.copy_to("killed")

start = seconds_used()
assert page.run("undo", "--steps", LINES) == "undone, 1 step left\n"
for_one = seconds_used() - start
for _ in range(LINES):
    singly.run("undo")
for_many = seconds_used() - start - for_one
assert for_one < for_many, f"one undo took {for_one} s, and {LINES} took {for_many} s"
assert page.digests() == singly.digests() == before.digests()

# The undo is killed as soon as it has written to the tiles, unless a busy machine lets it finish.
os.utime(killed.tiles, (0, 0))
undo = killed.start("undo", "--steps", LINES, stdout=subprocess.DEVNULL)
while undo.poll() is None and os.path.getmtime(killed.tiles) == 0:
    pass
undo.kill()
assert undo.wait() in (0, -signal.SIGKILL)
assert killed.run("info") == before.run("info")
assert killed.digests() == before.digests()
