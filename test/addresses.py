#!/usr/bin/env python3
# Checks where links lead, on a real server. The fake site in src/ can't tell /a from /a/.
import json
import pathlib

from local_site import LocalSite

site = LocalSite("site")


def publish(path, html):
    file = pathlib.Path(f"site{path}index.html" if path.endswith("/") else f"site{path}")
    file.parent.mkdir(parents=True, exist_ok=True)
    file.write_text(f"<meta name=revision content=1>{html}", encoding="utf-8")


def check(original):
    translation = {"language": "cy", "page": "/cy", "original": original, "revision": "1"}
    catalog = {"revision_address": "/history/{revision}{page}", "translations": [translation]}
    pathlib.Path("catalog.json").write_text(json.dumps(catalog))
    run = site.check("catalog.json", "--json")
    assert run.returncode in (0, 1), run
    return json.loads(run.stdout)[0]["work"]


# The server adds a slash to a folder's name, for the page and for its revision.
for path in ["/guide/", "/history/1/guide/"]:
    publish(path, "<a href=form>Apply</a>")
work = check("/guide")
assert work == [], work
