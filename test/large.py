#!/usr/bin/env python3
# Runs the built program on a large site, and on very long pages in which everything has changed.
import json
import os
import pathlib
import random
import time

from local_site import LocalSite

rng = random.Random(1)
words = ["".join(rng.choices("bcdfghjklmnpqrstvwxz", k=6)) for _ in range(3000)]
weights = [1 / rank for rank in range(1, len(words) + 1)]
site = LocalSite("site")


def sentence():
    return "You " + " ".join(rng.choices(words, weights, k=20)) + "."


def publish(name, before, after):
    for folder, paragraphs in [("site/1", before), ("site", after)]:
        path = pathlib.Path(folder, name)
        path.parent.mkdir(parents=True, exist_ok=True)
        html = "<meta name=revision content=1><main>" + "".join(f"<p>{p}</p>" for p in paragraphs)
        path.write_text(html, encoding="utf-8")
        os.utime(path, (1e9, 1e9))


# Returns the kinds of the tasks in each language's list.
def check(title, names, languages=("cy",)):
    translations = [
        {"language": language, "page": f"/{language}/{name}", "original": f"/{name}",
         "revision": "1", "notices": {"/notice": "1"}}
        for language in languages for name in names
    ]
    catalog = {"revision_address": "/{revision}{page}", "translations": translations}
    pathlib.Path("catalog.json").write_text(json.dumps(catalog))
    start = time.monotonic()
    run = site.check("catalog.json", "--json")
    print(f"{title}: {time.monotonic() - start:.1f} s")
    assert run.returncode in (0, 1) and run.stderr == "", (run.returncode, run.stderr)
    return [[task["kind"] for task in section["work"]] for section in json.loads(run.stdout)]


pages = [f"page{number}" for number in range(500)]
languages = [f"l{number}" for number in range(10)]
publish("notice", ["Get £5."], ["Get £6."])
for name in pages:
    text = [sentence() for _ in range(50)] + ['<span data-include="/notice"></span>']
    publish(name, text, rng.sample(text, len(text)))
for status in [200, 304]:
    assert check("5,000 translations", pages, languages) == [["amount"] * 500] * 10
    assert site.statuses == [status] * 1002

size = 10_000
text = [sentence() for _ in range(size)]
publish("reworded", text, [f"{p} Really." for p in rng.sample(text, size)])
assert check("all reworded", ["reworded"]) == [["wording"] * size]

publish("split", [f"{a} {b}" for a, b in zip(text[::2], text[1::2])], rng.sample(text, size))
assert check("all split and shuffled", ["split"]) == [[]]

publish("rates", [f"Get £{n}." for n in range(size)], [f"Get £{n}.50." for n in range(size)])
assert check("all rates raised", ["rates"]) == [["amount"] * size]
