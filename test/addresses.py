#!/usr/bin/env python3
# Checks where links lead, on a real server. The fake site in src/ can't tell /a from /a/.
import itertools
import json
import pathlib
from urllib.parse import urljoin

from local_site import LocalSite

site = LocalSite("site")


def publish(path, html):
    file = pathlib.Path(f"site{path}index.html" if path.endswith("/") else f"site{path}")
    file.parent.mkdir(parents=True, exist_ok=True)
    file.write_text(f"<meta name=revision content=1>{html}", encoding="utf-8")


def check(original):
    translation = {"language": "cy", "page": "/cy", "original": original, "revision": "1"}
    catalog = {"revision_address": "/history/{revision}{page}", "translations": [translation]}
    pathlib.Path("catalog.json").write_text(json.dumps(catalog))
    run = site.check("catalog.json", "--json")
    assert run.returncode in (0, 1), run
    return json.loads(run.stdout)[0]["work"]


# The server adds a slash to a folder's name, for the page and for its revision.
for path in ["/guide/", "/history/1/guide/"]:
    publish(path, "<a href=form>Apply</a>")
work = check("/guide")
assert work == [], work

# Each link leads where urljoin says, in both versions. A page may also give its own address as its
# base, which for a revision is in the archive.
links = ["form", "../form", "/form", "?step=2", "//other.example/form"]
bases = [None, "own", "sub/", "/2027/", "/2027/index", "https://other.example/x/"]
for number, (asked, slash, base) in enumerate(itertools.product(["", "/"], ["", "/"], bases)):
    if asked and not slash:
        continue

    page = f"/guides/{number}{slash}"
    for path, ending in [(f"/history/1{page}", "1"), (page, "2")]:
        head = "" if base is None else f'<base href="{path if base == "own" else base}">'
        publish(path, head + "<p>" + "".join(f'<a href="{link}{ending}">Go</a>' for link in links))

    start = urljoin(site.url + page, None if base == "own" else base)
    [task] = check(f"/guides/{number}{asked}")
    for side, ending in [("was", "1"), ("now", "2")]:
        expected = [urljoin(start, link + ending).removeprefix(site.url) for link in links]
        assert [figure[side][0] for figure in task["figures"]] == expected, (page, base, task)
