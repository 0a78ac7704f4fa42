// Writes the work lists, as text for editors or as JSON for their tools.
import json { Json }
import printf
import ./compare { Passage }
import ./figures { Kind }
import ./work { Task, WorkList }

data Section is Json {
  language: Text,
  work: List<Item>,
  unverified: List<Doubt>,
  outdated: List<Text>,
  up_to_date: List<Text>,
}

data Item {
  kind: Kind,
  page: Text,
  original: Text,
  headings: List<Text>,
  notices: List<Text>,
  figures: List<Difference>,
  was: List<Text>,
  now: List<Text>,
}

data Difference { kind: Kind, was: List<Text>, now: List<Text> }
data Doubt { page: Text, original: Text, reason: Text }

pub fn as_json(lists: [WorkList]) -> Text { json.encode(lists.map(list => section(list))) + "\n" }

pub fn as_text(lists: [WorkList]) -> Text {
  lists
    .map(
      list => section(list).lines().map(line => "{printf.replace_control_chars(line)}\n").join("")
    )
    .join("\n")
}

fn section(list: WorkList) -> Section {
  Section {
    language: list.language,
    work: list.tasks.map(task => item(task)),
    unverified: list.unverified.map(entry => Doubt {
      page: entry.translation.page,
      original: entry.translation.original,
      reason: entry.reason,
    }),
    outdated: list.outdated.map(translation => translation.page),
    up_to_date: list.up_to_date.map(translation => translation.page),
  }
}

fn item(task: Task) -> Item {
  passage = task.change.passage
  paragraphs = passage.after + passage.before
  Item {
    kind: task.change.kind,
    page: task.translation.page,
    original: task.translation.original,
    headings: paragraphs[0].headings,
    notices: Set.of(paragraphs.flat_map(paragraph => paragraph.notices)).keys(),
    figures: Kind.all.flat_map(kind => differences(passage, kind)),
    was: passage.before.map(paragraph => paragraph.content.text),
    now: passage.after.map(paragraph => paragraph.content.text),
  }
}

// Figures are paired off if there are as many as before. Otherwise there's no telling which became
// which, and both lists are given whole.
fn differences(passage: Passage, kind: Kind) -> List<Difference> {
  was = compare.figures_of(passage.before, kind).map(figure => figure.text)
  now = compare.figures_of(passage.after, kind).map(figure => figure.text)
  if was.size != now.size { return [Difference { kind, was, now }] }

  var found = List<Difference>()
  for at, figure in was {
    if figure != now[at] {
      found.push(Difference { kind, was: [figure], now: [now[at]] })
    }
  }

  found
}

fn Section.lines(self) -> List<Text> {
  var lines: List<Text> = [
    "{@language}: {@outdated.size} outdated, {@unverified.size} unverified, "
      + "{@up_to_date.size} up to date",
  ]
  for at, entry in @work {
    lines.push("")
    lines.push("  {at + 1}. {entry.kind.name}: {entry.page} (original {entry.original})")
    for (label, value) in entry.details() { lines.push("     {label.pad_end(9)}{value}") }
  }

  for doubt in @unverified {
    lines.push("")
    lines.push("  unverified: {doubt.page} (original {doubt.original})")
    lines.push("     {doubt.reason}")
  }

  lines
}

fn Item.details(self) -> List<(Text, Text)> {
  var details = List<(Text, Text)>()
  if not @headings.is_empty() { details.push(("under", @headings.join(" > "))) }
  for notice in @notices { details.push(("notice", notice)) }
  for figure in @figures {
    details.push((figure.kind.name, "{listed(figure.was)} → {listed(figure.now)}"))
  }

  for text in @was {
    details.push((if @now.is_empty() { "removed" } else { "was" }, text))
  }

  for text in @now {
    details.push((if @was.is_empty() { "added" } else { "now" }, text))
  }

  details
}

fn listed(figures: [Text]) -> Text {
  if figures.is_empty() { "(none)" } else { figures.join("; ") }
}
