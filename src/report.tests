import ./catalog { Translation }
import ./fixtures { library }

fn lists_for(source: Str, current: Str) -> List<WorkList> {
  site = library([("/a@1", source), ("/a", current), ("/n", "Get £6 or £9.")])
  work.lists(work.findings(site, [
    Translation { language: "cy", page: "/cy/a", original: "/a", revision: "1" },
    Translation { language: "pl", page: "/pl/a", original: "/a" },
  ]))
}

test "the text says where each change is, and which figures differ" {
  lists = lists_for(
    `<h1>Rates</h1><p>Get £5 or £9.<p>See <a href="/old">this</a>.`,
    `<h1>Rates</h1><p>Be quick.<p data-include="/n">`,
  )
  expect as_text(lists) == """
    cy: 1 outdated, 0 unverified, 0 up to date

      1. amount: /cy/a (original /a)
         under    Rates
         notice   /n
         amount   £5 → £6
         was      Get £5 or £9.
         now      Get £6 or £9.

      2. link: /cy/a (original /a)
         under    Rates
         link     /old → (none)
         removed  See this.

      3. wording: /cy/a (original /a)
         under    Rates
         added    Be quick.

    pl: 0 outdated, 1 unverified, 0 up to date

      unverified: /pl/a (original /a)
         the catalog has no revision for /a

    """
}

test "the JSON has the same" {
  expect as_json(lists_for("Get £5.", "Get £6."))
    == `[{"language":"cy","work":[{"kind":"amount","page":"/cy/a","original":"/a","headings":[],`
      + `"notices":[],"figures":[{"kind":"amount","was":["£5"],"now":["£6"]}],"was":["Get £5."],`
      + `"now":["Get £6."]}],"unverified":[],"outdated":["/cy/a"],"up_to_date":[]},`
      + `{"language":"pl","work":[],"unverified":[{"page":"/pl/a","original":"/a",`
      + `"reason":"the catalog has no revision for /a"}],"outdated":[],"up_to_date":[]}]`
      + "\n"
}

test "a page can't send control codes to the terminal" {
  expect not as_text(lists_for("A", "A \u{1b}[2J")).contains("\u{1b}")
}
