#!/usr/bin/env python3
# Restores a backup with the shell's own tools, while commands are using the page.
import pathlib
import subprocess
import time

from harness import Page

page, backup, aside = Page("page"), Page("backup"), Page("aside")


def shell(line):
    subprocess.run(line, shell=True, check=True)


# A command only sleeps when it's waiting for the page.
def wait_until_asleep(process):
    while pathlib.Path(f"/proc/{process.pid}/stat").read_text().rpartition(") ")[2][0] != "S":
        assert process.poll() is None, "it didn't wait"
        time.sleep(0.001)


for restore in [
    "mv page aside; mv backup page",
    "mkdir aside; mv page/* aside; mv backup/* page",
    "cp -r page aside; rm -r page; cp -r backup page",
]:
    for arguments in ["draw rect 5 0 2 1", "fill 9 9", "undo"]:
        shell("rm -rf page backup aside")
        page.run("new", 2000, 2000)
        page.run("draw", "rect", 0, 0, 3, 1)
        shell("cp -r page backup")
        before = page.digests()

        export = page.start("export", 0, 0, 2000, 2000)
        export.stdout.read(1)
        change = page.start(*arguments.split(), stderr=subprocess.PIPE)
        wait_until_asleep(change)
        shell(restore)
        export.communicate()
        output, message = change.communicate()

        assert (change.returncode, output) == (3, b""), (restore, arguments, output)
        assert message.count(b"\n") == 1 and b"replaced" in message, message
        assert export.returncode == 0 and page.digests() == aside.digests() == before

# The two pages' tiles have one size and one time, so after `cp -p` only their contents differ.
for restore in ["cp backup/* page/", "cp -p backup/* page/"]:
    shell("rm -rf page backup")
    for each in [page, backup]:
        each.run("new", 2000, 8000)
        each.run("fill", 0, 0)
    page.run("fill", 0, 0, "--erase")
    shell("touch -r page/canvas.tiles backup/canvas.tiles")

    export = page.start("export", 0, 0, 2000, 8000, stderr=subprocess.PIPE)
    export.stdout.read(1)
    shell(restore)
    output, message = export.communicate()
    assert b"#" not in output, "the export shows two drawings"
    assert export.returncode == 3 and b"written over" in message, message
    assert page.digests() == backup.digests()
