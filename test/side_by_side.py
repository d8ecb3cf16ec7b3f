#!/usr/bin/env python3
# Exports never wait for one another's output to be read, whichever of them reverses a killed fill.
from harness import Page, output_of, prints_within

SIDE = 1000  # An export of this size doesn't fit in a pipe.

killed = Page("killed")
killed.run("new", 1_000_000, 1_000_000)
before = killed.digests()
killed.kill_fill(0, 0)

for attempt in range(20):
    page = killed.copy_to(f"page{attempt}")
    exports = [page.start("export", 0, 0, SIDE, SIDE) for _ in range(4)]
    try:
        for export in exports:
            assert prints_within(export, 30), "an export waited for another"
        for export in exports:
            assert output_of(export) == ("." * SIDE + "\n") * SIDE
    finally:
        for export in exports:
            export.kill()
    assert page.digests() == before, "no export reversed the fill"
