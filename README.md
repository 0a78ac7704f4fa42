# outdated

Finds the passages where a government's translated pages have fallen behind their originals. It
fetches the revision that each translation was made from and today's page, lines up their paragraphs
through moves, splits and shared notices, and prints a work list for each language. Changed amounts
come first, then deadlines, other numbers, links, and last of all wording.

## Try it
Build it, serve the demo site, and check the demo's three translations:

    stet release -o out/outdated
    timeout 60 python3 -m http.server 8000 --bind 127.0.0.1 --directory demo/site &
    sleep 1
    out/outdated http://127.0.0.1:8000 demo/catalog.json

It prints [demo/expected.txt](demo/expected.txt), which begins:

    cy: 1 outdated, 0 unverified, 0 up to date

      1. amount: /cy/budd-dal-plant (original /child-benefit.html)
         under    Child Benefit > What you'll get
         amount   £25.60 a week → £26.05 a week
         was      | Eldest child | £25.60 a week |
         now      | Eldest child | £26.05 a week |

## Use
    outdated SITE CATALOG [--language NAME] [--json] [--cache FOLDER]

`--language` checks only that language, and can be repeated. Pages are kept in `.outdated-cache`, or
the `--cache` folder, so the next run downloads only those that changed. It's safe to delete.

| Exit code | Meaning |
|-|-|
| 0 | Every translation is up to date |
| 1 | Some are outdated |
| 2 | The command line or the catalog is wrong, or the cache folder can't be made |
| 3 | Some are unverified, and others may be outdated |
| 4 | The output couldn't be written |

**The catalog** says where the site keeps revisions, and what each translation was made from.
`notices` has the revision of each page that the original took a notice from at the time, including
notices within notices.

```json
{
  "revision_address": "/history/{revision}{page}",
  "translations": [
    {
      "language": "cy",
      "page": "/cy/budd-dal-plant",
      "original": "/child-benefit.html",
      "revision": "41",
      "notices": {"/notices.html": "7"}
    }
  ]
}
```
A query works too, as in `{page}?revision={revision}`.

**The site** serves HTML in UTF-8.
- A revision names itself: `<meta name="revision" content="41">`.
- A page embeds another's content with `data-include="/notices.html"`, or one element of it with
  `data-include="/notices.html#changes"`. That can be a section, or one amount in a sentence. A
  notice that the server has already pasted in is compared like any other text.

## What's proved
The proofs are about runs that finish. One that hits a bug stops with exit code 101.

**Comparing.** These hold for any two lists of paragraphs, however they get lined up.
- A paragraph that only moved is never marked: that is, one that's on the page as many times as
  before. If another has the same wording with other figures, this covers only moves that keep it
  under the same headings.
- If an amount, a deadline, a number or a link is new to the page or gone from it, its paragraph is
  marked, and is ranked at least as high as that kind of figure.
- If the page gives a figure more or less often than it did, the changes account for the whole
  difference, and one of them is ranked at least that high. So a new value is marked even if it was
  already elsewhere on the page. This rests on no paragraph being lined up twice, which is checked
  on every call.
- Every paragraph that didn't only move is in some passage, and a passage is marked exactly when its
  text or its figures differ.

Nothing is proved about figures that trade places. Some such swaps are marked, which is only tested,
and others count as moves (NOTES.md, question 3).

**Notices and revisions.**
- A translation is compared only if its page and every notice within it, however deep, were fetched
  both as they are today and at the revisions that the catalog gives. Otherwise it's unverified.
- A revision is used only if it names itself, and no other revision, and it's a version of the page
  that was asked for. Telling which page a redirect led to is only tested.
- Each version of the page is put together with all the text and links of each of those notices,
  and the translation's changes are those between the two. So a notice's change reaches every page
  that includes it. Finding the notices in HTML, following their addresses, and cutting the result
  into paragraphs are only tested.

**The lists and the exit code.**
- Each language has one list. Each translation that you asked for is in its language's list once,
  as up to date, outdated or unverified, and there's one task for each of its changes.
- Amounts come first, then deadlines, other numbers, links and wording.
- The JSON has each task in that order, with its kind, page, old text and new text, and the pages
  that are outdated, unverified and up to date. The text has each task with its number and its old
  and new text, and each unverified translation. That report is what's printed.
- Apart from `--help`, exit code 0 means that every translation was compared and none had a change.
  1 means that all were compared and some had, and 3 that some weren't compared.

**Skipping unchanged pages.** A page is either one that the site has just sent with status 200, or
the saved copy, when the site has just answered 304 for the same address. If the copy has no etag,
the site has also just given the very date that it has. The request's headers are only tested. The
site is trusted to answer truly, and the cache folder to hold what was saved.

## What's only tested
- Reading HTML into paragraphs and headings, and recognizing figures. Generated markup loses no
  number or link, and reads the same without its optional end tags.
- Where links lead, which is compared with Python's `urljoin`.
- Pairing paragraphs through splits and rewording, and catching figures that trade places. Generated
  pages with only a few different values cover those. Pairing is a guess: if "Carer £2" goes while
  "Couple £2" comes, that's listed, but as a change in wording.
- That every page that's needed gets fetched and is filed under its own version, and that a
  translation is compared when they're all there. The whole command runs against a model of a site
  whose pages and notices are edited, backdated, retranslated and lost, with one cache throughout.
- Reading the catalog, redirects, the order of work of one kind, and the rest of the report: its
  layout, counts, headings, reasons and lines of figures.

The tests also run the command with network and disk failures, and the built program against a real
server: on 5,000 translations (about 4 s), and on a page of 10,000 reworded paragraphs (about 9 s).
