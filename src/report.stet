// Writes the work lists, as text for editors or as JSON for their tools.
import json { Json }
import printf
import ./compare { Passage }
import ./figures { Kind }
import ./work { Task, WorkList }

data Section is Json {
  language: Text,
  work: List<Item>,
  unverified: List<Doubt>,
  outdated: List<Text>,
  up_to_date: List<Text>,
}

data Item {
  kind: Kind,
  page: Text,
  original: Text,
  headings: List<Text>,
  notices: List<Text>,
  figures: List<Difference>,
  was: List<Text>,
  now: List<Text>,
}

data Difference { kind: Kind, was: List<Text>, now: List<Text> }
data Doubt { page: Text, original: Text, reason: Text }

pub fn as_json(lists: [WorkList]) -> Text {
  claim any sections: List<Section> {
    json.means(result, sections)
      and sections.size == lists.size
      and every at, list in lists { sections[at].shows(list) }
  }

  json.encode(lists.map(list => section(list))) + "\n"
}

pub fn as_text(lists: [WorkList]) -> Text {
  claim every list in lists { result.contains(written(section(list).lines())) }

  lists.map(list => written(section(list).lines())).join("\n")
}

fn written(lines: [Text]) -> Text {
  claim every line in lines { result.contains(printf.replace_control_chars(line)) }

  lines.map(line => "{printf.replace_control_chars(line)}\n").join("")
}

// It has each task and each translation of the list, in the same order, and nothing else.
spec fn Section.shows(self, list: WorkList) -> Bool {
  @language == list.language
    and @work.size == list.tasks.size
    and (every at, task in list.tasks { @work[at].shows(task) })
    and @unverified.map(doubt => doubt.page) == list.unverified.map(entry => entry.translation.page)
    and @outdated == list.outdated.map(translation => translation.page)
    and @up_to_date == list.up_to_date.map(translation => translation.page)
}

spec fn Item.shows(self, task: Task) -> Bool {
  @kind == task.change.kind
    and @page == task.translation.page
    and @was == task.change.passage.before.map(paragraph => paragraph.content.text)
    and @now == task.change.passage.after.map(paragraph => paragraph.content.text)
}

fn section(list: WorkList) -> Section {
  claim result.shows(list)

  Section {
    language: list.language,
    work: list.tasks.map(task => item(task)),
    unverified: list.unverified.map(entry => Doubt {
      page: entry.translation.page,
      original: entry.translation.original,
      reason: entry.reason,
    }),
    outdated: list.outdated.map(translation => translation.page),
    up_to_date: list.up_to_date.map(translation => translation.page),
  }
}

fn item(task: Task) -> Item {
  claim result.shows(task)

  passage = task.change.passage
  paragraphs = passage.after + passage.before
  Item {
    kind: task.change.kind,
    page: task.translation.page,
    original: task.translation.original,
    headings: paragraphs[0].headings,
    notices: Set.of(paragraphs.flat_map(paragraph => paragraph.notices)).keys(),
    figures: Kind.all.flat_map(kind => differences(passage, kind)),
    was: passage.before.map(paragraph => paragraph.content.text),
    now: passage.after.map(paragraph => paragraph.content.text),
  }
}

// Figures are paired off if there are as many as before. Otherwise there's no telling which became
// which, and both lists are given whole.
fn differences(passage: Passage, kind: Kind) -> List<Difference> {
  was = compare.figures_of(passage.before, kind).map(figure => figure.text)
  now = compare.figures_of(passage.after, kind).map(figure => figure.text)
  if was.size != now.size { return [Difference { kind, was, now }] }

  var found = List<Difference>()
  for at, figure in was {
    if figure != now[at] {
      found.push(Difference { kind, was: [figure], now: [now[at]] })
    }
  }

  found
}

fn Section.lines(self) -> List<Text> {
  claim every at, entry in @work {
    result.has(entry.title(at))
      and every (label, value) in entry.details() { result.has(detail_line(label, value)) }
  }

  claim every doubt in @unverified { result.has(doubt.title()) }

  var lines: List<Text> = [
    "{@language}: {@outdated.size} outdated, {@unverified.size} unverified, "
      + "{@up_to_date.size} up to date",
  ]
  for at, entry in @work {
    lines.extend(["", entry.title(at)])
    for (label, value) in entry.details() { lines.push(detail_line(label, value)) }
  }

  for doubt in @unverified { lines.extend(["", doubt.title(), "     {doubt.reason}"]) }

  lines
}

fn Item.title(self, at: Size) -> Text { "  {at + 1}. {@kind.name}: {@page} (original {@original})" }
fn Doubt.title(self) -> Text { "  unverified: {@page} (original {@original})" }
fn detail_line(label: Str, value: Str) -> Text { "     {label.pad_end(9)}{value}" }

fn Item.details(self) -> List<(Text, Text)> {
  claim every text in @was { result.has(("was", text)) or result.has(("removed", text)) }
  claim every text in @now { result.has(("now", text)) or result.has(("added", text)) }

  var details = List<(Text, Text)>()
  if not @headings.is_empty() { details.push(("under", @headings.join(" > "))) }
  for notice in @notices { details.push(("notice", notice)) }
  for figure in @figures {
    details.push((figure.kind.name, "{listed(figure.was)} → {listed(figure.now)}"))
  }

  for text in @was {
    details.push((if @now.is_empty() { "removed" } else { "was" }, text))
  }

  for text in @now {
    details.push((if @was.is_empty() { "added" } else { "now" }, text))
  }

  details
}

fn listed(figures: [Text]) -> Text {
  if figures.is_empty() { "(none)" } else { figures.join("; ") }
}
