#!/usr/bin/env python3
# Runs the README's demo over a real socket, twice. The second run gets no page again.
import os
import pathlib
import shutil

from local_site import LocalSite

demo = pathlib.Path(__file__).resolve().parent.parent / "demo"
expected = (demo / "expected.txt").read_text(encoding="utf-8")

# The files are dated long ago, since the date of a page that was just edited isn't trusted.
shutil.copytree(demo / "site", "site")
for page in pathlib.Path("site").rglob("*.html"):
    os.utime(page, (1e9, 1e9))

site = LocalSite("site")
for status in [200, 304]:
    run = site.check(demo / "catalog.json")
    assert (run.returncode, run.stdout, run.stderr) == (3, expected, ""), run
    assert sorted(site.statuses) == [status] * 6 + [404], site.statuses
    assert len(site.heads) == (6 if status == 304 else 0), site.heads
