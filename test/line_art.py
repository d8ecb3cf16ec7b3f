#!/usr/bin/env python3
# Fills with --lines and --tone are quick on real pages, take little memory, and survive a kill.
import os
import resource
import signal
import subprocess
import time
import zlib

MAX_MEGABYTES = 96


def command(*arguments):
    return [os.environ["PROGRAM"], *map(str, arguments)]


# The limit is on processor time, which a busy machine changes less than it does the clock's.
def run(*arguments, max_seconds=60):
    before = resource.getrusage(resource.RUSAGE_CHILDREN)
    result = subprocess.run(command(*arguments), check=True, stdout=subprocess.PIPE, text=True)
    after = resource.getrusage(resource.RUSAGE_CHILDREN)
    seconds = after.ru_utime + after.ru_stime - before.ru_utime - before.ru_stime
    assert seconds < max_seconds, f"{arguments} took {seconds} s"
    assert after.ru_maxrss // 1024 < MAX_MEGABYTES, f"{arguments} took {after.ru_maxrss} KB"
    return result.stdout


def checksums(page):
    found = dict.fromkeys(os.listdir(page), 0)
    for name in found:
        with open(f"{page}/{name}", "rb") as file:
            while chunk := file.read(1 << 20):
                found[name] = zlib.crc32(chunk, found[name])
    return found


with open("checks", "w") as tone:
    tone.write("#.\n.#\n")
inside_lines = ("--layer", 2, "--lines", 1)
toned = (*inside_lines, "--tone", "checks")

run("manga", "new", 12_142, 17_197, "--layers", 2)
run("manga", "draw", "rect", 990, 990, 6020, 7020)
run("manga", "draw", "rect", 1000, 1000, 6000, 7000, "--erase")
assert run("manga", "fill", 2000, 2001, *toned, max_seconds=1) == "21000000 pixels changed\n"
assert run("manga", "fill", 2000, 2001, *toned, max_seconds=1) == "0 pixels changed\n"
assert run("manga", "export", 998, 999, 6, 2, "--layer", "1,2") == "######\n###.#.\n"

# A wall runs through each tile, so the bitmaps of this area alone would take 192 MiB.
HEIGHT = 24_576 * 256
run("tall", "new", 256, HEIGHT, "--layers", 2)
run("tall", "draw", "rect", 100, 0, 1, HEIGHT)
before = checksums("tall")
tiles_size = os.path.getsize("tall/canvas.tiles")
fill = subprocess.Popen(command("tall", "--memory", 1024, "fill", 0, 0, *toned))
while fill.poll() is None and os.path.getsize("tall/canvas.tiles") < tiles_size + 1_000_000:
    time.sleep(0.001)
fill.kill()
assert fill.wait() == -signal.SIGKILL, "the fill ended before it could be killed"
assert run("tall", "export", 0, 0, 2, 1, "--layer", 2) == "..\n"
assert checksums("tall") == before
assert run("tall", "fill", 0, 0, *toned) == f"{50 * HEIGHT} pixels changed\n"
run("tall", "undo")
assert checksums("tall") == before

SIDE = 1_000_000
run("huge", "new", SIDE, SIDE, "--layers", 2)
assert run("huge", "fill", 0, 0, *inside_lines) == f"{SIDE * SIDE} pixels changed\n"
