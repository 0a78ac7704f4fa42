import ./assembly { Version }
import ./catalog { Name, PagePath }
import ./fixtures { library }
import ./paragraphs { Paragraph }

fn translation(language: Str, original: Str) -> Translation {
  notices: Map<PagePath, Name> = Map.of_pairs([("/n", "1")])
  Translation { language, page: "/{language}{original}", original, revision: "1", notices }
}

fn verdict_on(source: Str, current: Str) -> Verdict {
  verdict(library([("/a@1", source), ("/a", current)]), translation("cy", "/a"))
}

fn tasks_of(list: WorkList) -> List<Text> {
  list.tasks.map(task => "{task.change.kind.name} {task.translation.page}")
}

test "each language's work is ranked across its pages" {
  site = library([
    ("/a@1", `<p>Write to us.<p><a href="/old">Apply</a><p>Call 111.`),
    ("/a", `<p>Write to them.<p><a href="/new">Apply</a><p>Call 112.`),
    ("/b@1", "<p>Apply by 5 May.<p>Get £5."),
    ("/b", "<p>Apply by 6 May.<p>Get £6."),
  ])
  found = lists(findings(site, [
    translation("pl", "/b"),
    translation("cy", "/a"),
    translation("cy", "/b"),
  ]))
  expect found.map(list => list.language) == ["cy", "pl"]
  expect tasks_of(found[0])
    == ["amount /cy/b", "deadline /cy/b", "number /cy/a", "link /cy/a", "wording /cy/a"]
  expect tasks_of(found[1]) == ["amount /pl/b", "deadline /pl/b"]
}

test "work of one kind is in the order of the catalog, then of the page, with removals last" {
  pages = ["/b", "/a"]
  (was, now) = ("<p>Fee £9.<p>Get £1.<p>Pay £2.", "<p>Pay £4.<p>Get £3.")
  site = library([("/a@1", was), ("/a", now), ("/b@1", was), ("/b", now)])
  found = lists(findings(site, pages.map(page => translation("cy", page))))
  expect found[0].tasks.map(
    task => "{task.translation.page} {task.change.passage.before[0].content.text}"
  ) == pages.flat_map(page => ["Pay £2.", "Get £1.", "Fee £9."].map(text => "/cy{page} {text}"))
}

test "a changed notice reaches every page that includes it, however indirectly" {
  (direct, indirect) = (`A<p data-include="/n">`, `B<p data-include="/a">`)
  site = library([
    ("/n@1", "Get £5."),
    ("/n", "Get £6."),
    ("/a@1", direct),
    ("/a", direct),
    ("/b@1", indirect),
    ("/b", indirect),
    ("/c@1", "C"),
    ("/c", "C"),
  ])
  var b = translation("cy", "/b")
  b.notices["/a"] = "1"
  found = lists(findings(site, [translation("cy", "/a"), b, translation("cy", "/c")]))
  expect tasks_of(found[0]) == ["amount /cy/a", "amount /cy/b"]
  expect found[0].up_to_date == [translation("cy", "/c")]
}

test "text that moves into a notice has only moved" {
  site = library([("/a@1", "Get £5."), ("/a", `<p data-include="/n">`), ("/n", "Get £5.")])
  expect verdict(site, translation("cy", "/a")) == :compared([])
}

test "a translation without its source revision is unverified" {
  var site = library([("/a", "A")])
  site.add(Version { page: "/a", revision: "1" }, :missing("status 404"))
  expect verdict(site, translation("cy", "/a"))
    == :unverified("can't get revision 1 of /a: status 404")
  expect verdict(site, Translation { ..translation("cy", "/a"), revision: none })
    == :unverified("the catalog has no revision for /a")
}

test "a revision that's still today's page may be found at the page's own address" {
  site = library([("/a@1", "A"), ("/a", "A")])
  expect verdict(site, translation("cy", "/a")) == :compared([])
}

test "a notice's revision doesn't stand in for a source revision that nobody recorded" {
  site = library([("/n@1", "A"), ("/n", "A")])
  expect verdict(site, Translation { ..translation("cy", "/n"), revision: none })
    == :unverified("the catalog has no revision for /n")
}

// ## Changed amounts

// With so few, a new amount is nearly always one that was already on the page.
type Pounds = Int where 1 <= it <= 3
type Layout = sentence | lead_in | heading | row | term
data Rate { layout: Layout, pounds: Pounds }

const claimants: [Str; 3] = ["Single", "Couple", "Carer"]

fn rates_page(rates: [Rate]) -> Text {
  var html = ""
  for at, rate in rates {
    (label, amount) = ("{claimants[at]}:", "£{rate.pounds}")
    html.add(match rate.layout {
      :sentence => "<section><p>{label} {amount}</section>"
      :lead_in => "<section><p>{label}<p>{amount}</section>"
      :heading => "<section><h2>{label}</h2>{amount}</section>"
      :row => "<table><tr><td>{label}<td>{amount}</table>"
      :term => "<dl><dt>{label}<dd>{amount}</dl>"
    })
  }

  html
}

fn is_amount_for(claimant: Str, paragraph: Paragraph) -> Bool {
  text = paragraph.content.text
  text.contains("£") and (text.contains(claimant) or paragraph.headings.has("{claimant}:"))
}

// One of the claimant's two amounts may be left out, if it's a paragraph that only moved.
test "a claimant's changed amount is listed, however the page is laid out again" (
  before: [Rate; 3],
  after: [Rate; 3],
) {
  site = library([("/a@1", rates_page(before)), ("/a", rates_page(after))])
  :compared(changes) = verdict(site, translation("cy", "/a")) else panic("both versions are there")

  // Going into or out of a table rewords a paragraph. One claimant's old row can then pass for
  // another's new one, which is listed as a change in wording.
  is_reworded = [0, 1, 2].any(at => (before[at].layout is :row) != (after[at].layout is :row))
  listed = changes
    .filter(change => change.kind is :amount or is_reworded)
    .flat_map(change => change.passage.before + change.passage.after)
  for at, claimant in claimants {
    if before[at].pounds != after[at].pounds {
      expect listed.any(paragraph => is_amount_for(claimant, paragraph))
    }
  }
}

// Returns the kinds of change when the claimants' amounts trade places. `block` is each one's part
// of the page, with WHO and AMOUNT to fill in.
fn kinds_after_trade(block: Str) -> List<Text> {
  (single, couple) = (block.replace("WHO", "Single"), block.replace("WHO", "Couple"))
  source = single.replace("AMOUNT", "£20") + couple.replace("AMOUNT", "£30")
  current = single.replace("AMOUNT", "£30") + couple.replace("AMOUNT", "£20")
  :compared(changes) = verdict_on(source, current) else panic("both versions are there")
  changes.map(change => change.kind.name)
}

test "a lead-in doesn't hide amounts that trade labels" {
  expect kinds_after_trade("<details><summary>WHO</summary><p>You get:<ul><li>AMOUNT</details>")
    == ["amount", "amount"]
}

table Labeled | start: Str                        | end: Str {
  summary     | "<details><summary>WHO</summary>" | "</details>"
  legend      | "<fieldset><legend>WHO</legend>"  | "</fieldset>"
  term        | "<dl><div><dt>WHO</dt><dd>"       | "</dd></div></dl>"
}

table Filler | html: Str {
  paragraph  | "<p>It depends.</p>"
  lead_in    | "<p>You get:</p>"
  heading    | "<h3>Rate</h3>"
  list       | "<ul><li>Rent<ul><li>Bills</ul></ul>"
  terms      | "<dl><dt>Paid<dd>By cheque</dl>"
  captioned  | "<table><caption>Rates</caption></table>"
}

test "amounts that trade labels are listed, whatever comes between a label and its amount" (
  outer: Labeled,
  inner: Labeled?,
  fillers: [Filler],
) {
  amount = if inner is some(block) {
    "{block.start.replace("WHO", "Weekly")}AMOUNT{block.end}"
  } else {
    "<p>AMOUNT</p>"
  }

  between = fillers.map(filler => filler.html).join("")
  expect kinds_after_trade("{outer.start}{between}{amount}{outer.end}") == ["amount", "amount"]
}

test "striking out another paragraph is a change" {
  (get, pay) = ("<p>Get £20.</p>", "<p>Pay £30.</p>")
  expect verdict_on("<del>{get}</del>{pay}", "{get}<del>{pay}</del>") is :compared([_, _])
}

// ## Lines

test "a phone number and its hours can be split into paragraphs" {
  lines = "<p>Telephone: 0300 200 3100<br>Monday to Friday"
  expect verdict_on(lines, lines.replace("<br>", "<p>")) == :compared([])
}

table Line | text: Str {
  phone    | "Call 0300 200 3100"
  hours    | "Monday to Friday, 8am to 6pm"
  rate     | "£20 a week"
  children | "2 children £30"
  date     | "5 April 2027"
  cut      | "-£5"
  prose    | "Ask us"
}

test "lines can become paragraphs, whatever figures they begin and end with" (lines: [Line]) {
  texts = ["Title"] + lines.map(line => line.text)
  expect verdict_on(texts.join("<br>"), texts.join("<p>")) == :compared([])
}

test "a line that's only wrapped isn't a change" {
  text = each("£20 a week", "within 28 days", "by 5 pm", "20 pounds", "£5 to £9")
  expect verdict_on(text, text.replace(" ", "<br>")) == :compared([])
}
