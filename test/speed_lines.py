#!/usr/bin/env python3
# One undo takes back a burst of 200 lines sooner than 200 undos do, and is finished after a kill.
import filecmp
import os
import resource
import shutil
import signal
import subprocess

WIDTH, HEIGHT, LINES = 12_142, 17_197, 200


def command(*arguments):
    return [os.environ["PROGRAM"], *map(str, arguments)]


def run(*arguments):
    return subprocess.run(command(*arguments), check=True, stdout=subprocess.PIPE, text=True).stdout


# A busy machine changes processor time less than it does the clock's.
def seconds_used():
    usage = resource.getrusage(resource.RUSAGE_CHILDREN)
    return usage.ru_utime + usage.ru_stime


def is_as_before(page):
    return all(
        filecmp.cmp(f"before/{name}", f"{page}/{name}", shallow=False) for name in os.listdir(page)
    )


run("page", "new", WIDTH, HEIGHT, "--layers", 2)
run("page", "draw", "rect", 1000, 1000, 6000, 7000)
shutil.copytree("page", "before")
for line in range(LINES):
    x = line * 60
    run("page", "draw", "line", x, 0, WIDTH - 1 - x, HEIGHT - 1, "--layer", 1 + line % 2)
shutil.copytree("page", "singly")
shutil.copytree("page", "killed")

start = seconds_used()
assert run("page", "undo", "--steps", LINES) == "undone, 1 step left\n"
together = seconds_used() - start
for _ in range(LINES):
    run("singly", "undo")
singly = seconds_used() - start - together
assert together < singly, f"one undo took {together} s, and {LINES} took {singly} s"
assert is_as_before("page") and is_as_before("singly")

# The undo is killed as soon as it has written to the tiles, unless a busy machine lets it finish.
os.utime("killed/canvas.tiles", (0, 0))
undo = subprocess.Popen(command("killed", "undo", "--steps", LINES), stdout=subprocess.DEVNULL)
while undo.poll() is None and os.path.getmtime("killed/canvas.tiles") == 0:
    pass
undo.kill()
assert undo.wait() in (0, -signal.SIGKILL)
assert run("killed", "info") == run("before", "info")
assert is_as_before("killed")
