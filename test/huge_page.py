#!/usr/bin/env python3
# Fills a page whose pixels would take 31 GB, kills a fill partway, and undoes the rest.
import hashlib
import os
import resource
import signal
import subprocess
import time

SIDE = 500_000
MAX_MEGABYTES = 128


def command(*arguments):
    return [os.environ["PROGRAM"], "page", *map(str, arguments)]


def run(*arguments):
    return subprocess.run(command(*arguments), check=True, stdout=subprocess.PIPE, text=True).stdout


def digests():
    found = {}
    for name in os.listdir("page"):
        digest = hashlib.sha256()
        with open(f"page/{name}", "rb") as file:
            while chunk := file.read(1 << 20):
                digest.update(chunk)
        found[name] = digest.digest()
    return found


run("new", SIDE, SIDE)
run("draw", "line", 0, 0, SIDE - 1, SIDE - 1)
before = digests()

# The fill is killed once it has overwritten blocks, which it does before it adds any.
tiles_size = os.path.getsize("page/canvas.tiles")
fill = subprocess.Popen(command("--memory", 1024, "fill", 1, 0), stdout=subprocess.DEVNULL)
while fill.poll() is None and os.path.getsize("page/canvas.tiles") < tiles_size + 1_000_000:
    time.sleep(0.001)
fill.kill()
assert fill.wait() == -signal.SIGKILL, "the fill ended before it could be killed"
assert digests()["canvas.tiles"] != before["canvas.tiles"]
assert run("export", 0, 0, 3, 2) == "#..\n.#.\n"
assert digests() == before

triangle = SIDE * (SIDE - 1) // 2
assert run("fill", 1, 0) == f"{triangle} pixels changed\n"
assert run("export", SIDE - 3, SIDE - 3, 3, 3) == "###\n.##\n..#\n"
assert run("fill", 0, 1) == f"{triangle} pixels changed\n"
assert f"0 blank, {(-(-SIDE // 256)) ** 2} solid, 0 run-length, 0 raw" in run("info")
run("undo")
run("undo")
assert digests() == before

megabytes = resource.getrusage(resource.RUSAGE_CHILDREN).ru_maxrss // 1024
assert megabytes < MAX_MEGABYTES, f"a command took {megabytes} MB"
