# outdated

Finds the passages where a government's translated pages have fallen behind their originals. It
fetches the revision that each translation was made from and today's page, lines up their paragraphs
through moves, splits and shared notices, and prints a work list for each language. Changed amounts
come first, then deadlines, other numbers, links, and last of all wording.

## Try it
Build it, serve the demo site, and check the demo's three translations:

    stet release -o out/outdated
    timeout 60 python3 -m http.server 8000 --bind 127.0.0.1 --directory demo/site &
    sleep 1
    out/outdated http://127.0.0.1:8000 demo/catalog.json

It prints [demo/expected.txt](demo/expected.txt), which begins:

    cy: 1 outdated, 0 unverified, 0 up to date

      1. amount: /cy/budd-dal-plant (original /child-benefit.html)
         under    Child Benefit > What you'll get
         amount   £25.60 a week → £26.05 a week
         was      | Eldest child | £25.60 a week |
         now      | Eldest child | £26.05 a week |

## Use
    outdated SITE CATALOG [--language NAME] [--json] [--cache FOLDER]

`--language` checks only that language, and can be repeated. Pages are kept in `.outdated-cache`, or
the `--cache` folder, so the next run downloads only those that changed. It's safe to delete.

| Exit code | Meaning |
|-|-|
| 0 | Every translation is up to date |
| 1 | Some are outdated |
| 2 | The command line or the catalog is wrong, or the cache folder can't be made |
| 3 | Some are unverified, and others may be outdated |
| 4 | The output couldn't be written |

**The catalog** says where the site keeps revisions, and what each translation was made from.
`notices` has the revision of each page that the original took a notice from at the time, including
notices within notices.

```json
{
  "revision_address": "/history/{revision}{page}",
  "translations": [
    {
      "language": "cy",
      "page": "/cy/budd-dal-plant",
      "original": "/child-benefit.html",
      "revision": "41",
      "notices": {"/notices.html": "7"}
    }
  ]
}
```
A query works too, as in `{page}?revision={revision}`.

**The site** serves HTML in UTF-8.
- A revision names itself: `<meta name="revision" content="41">`.
- A page embeds another's content with `data-include="/notices.html"`, or one element of it with
  `data-include="/notices.html#changes"`. That can be a section, or one amount in a sentence. A
  notice that the server has already pasted in is compared like any other text.

## What's proved
These hold for any two lists of paragraphs, however they get lined up:
- A paragraph that only moved is never marked: that is, one that's on the page as many times as
  before. If another has the same wording with other figures, this covers only moves that keep it
  under the same headings.
- If an amount, a deadline, a number or a link is new to the page or gone from it, its paragraph is
  marked, and is ranked at least as high as that kind of figure.
- Every paragraph that didn't only move is in some passage, and a passage is marked if its text or
  its figures differ.

And of the rest:
- A translation is unverified unless its source revision is in the catalog and among the pages that
  were fetched.
- Amounts come first, then deadlines, other numbers, links and wording, and ranking drops no task.
- A saved page is used only when the site has just answered 304 for the same address.

## What's only tested
Reading HTML into paragraphs, recognizing figures, pairing paragraphs through splits and rewording,
catching amounts that trade headings, carrying a notice's change to every page, checking that the
site sent the right revision, and the printed lists. The tests run the whole command against a fake
site, with network and disk failures, and the built program against a real server: on 5,000
translations (about 2 s), and on a page of 10,000 reworded paragraphs (about 6 s).
