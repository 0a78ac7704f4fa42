// Cuts a page's text into paragraphs, and keeps track of the headings over each.
import unicode
import ./outline { Block }
import ./paragraphs { Paragraph }

// Lead-ins, such as "If you're single:", rank below h6.
const lead_in_level = 7

// A piece of a page whose notices are filled in and whose links are resolved. `notice` is the one
// that the text comes from, or none if it's the page's own.
pub type Part = text(Text, notice: Text?) | link(Text) | open(Block) | close

data Heading { level: Int, text: Text }

// A block that hasn't closed yet, and the headings that were in force when it opened. A list or a
// section may have a label, such as a term or a summary, which is at `label_at` among the headings.
data Scope { block: Block, headings: List<Heading>, label_at: Size? = none }

type Cutter {
  done: List<Paragraph> = [],
  scopes: List<Scope> = [],
  headings: List<Heading> = [],
  // The paragraph so far.
  text: Text = "",
  links: List<Text> = [],
  notices: List<Text> = [],
  ends_struck_out: Bool = false,
}

pub fn paragraphs(parts: [Part]) -> List<Paragraph> {
  var cutter = Cutter {}
  for part in parts {
    match part {
      :text(text, notice) => cutter.add_text(text, notice)
      :link(target) => cutter.links.push(target)
      :open(block) => cutter.open(block)
      :close => cutter.close()
    }
  }

  cutter.cut(:plain)
  take cutter.done
}

fn Cutter.add_text(edit self, text: Str, notice: Str?) {
  if not unicode.trim(text).is_empty() {
    @set_struck_out(@scopes.any(scope => scope.block is :struck))
    if notice is some(name) { @notices.push_unique(name) }
  }

  @text.add(text)
}

fn Cutter.set_struck_out(edit self, is_struck: Bool) {
  if is_struck != @ends_struck_out {
    @text.add(if is_struck { "[struck out: " } else { "]" })
  }

  @ends_struck_out = is_struck
}

fn Cutter.open(edit self, block: Block) {
  if block is :struck { return @scopes.push(Scope { block, headings: @headings }) }

  if @is_in_one_line() {
    @text.add(" ")
  } else if not unicode.trim(@text).is_empty() {
    // A list item's text introduces a list inside it.
    @cut(:plain, is_lead_in: block is :list and @list_depth() > 0)
  }

  if block is :row { @text.add("| ") }
  @scopes.push(Scope { block, headings: @headings })
}

fn Cutter.close(edit self) {
  scope = @scopes.pop() else panic("an outline's blocks are balanced")
  @set_struck_out(false)
  if scope.block is :struck { return }
  if scope.block is :cell { @text.add(" |") }
  if @is_in_one_line() { return @text.add(" ") }

  @cut(scope.block)
  if scope.label_at is some(at) { @headings.truncate(at) }
  if scope.block is :section { @headings = scope.headings }
  if scope.block is :list { @end_headings_from(lead_in_level + @list_depth()) }
}

// A row is one paragraph whatever its cells hold, or cells that traded figures would look moved.
fn Cutter.is_in_one_line(self) -> Bool {
  @scopes.any(scope => scope.block is :row | :heading(_) | :label)
}

fn Cutter.list_depth(self) -> Int { @scopes.count(scope => scope.block is :list) }

// Nothing that comes under a label ends it, or the headings above it.
fn Cutter.end_headings_from(edit self, level: Int) {
  kept = @scopes.filter_map(scope => scope.label_at).max().map(at => at + 1) else 0
  while @headings.size > kept and @headings[@headings.size - 1].level >= level {
    _ = @headings.pop()
  }
}

// A label lasts until its list or section has another, or ends.
fn Cutter.make_way_for_label(edit self, level: Int) {
  edit holder = @scopes.last_where(scope => scope.block is :list | :section)
    else return @end_headings_from(level)
  if holder.label_at is some(at) { @headings.truncate(at) }
  holder.label_at = @headings.size
}

fn Cutter.cut(edit self, block: Block, is_lead_in: Bool = false) {
  @set_struck_out(false)
  var text = tidied(replace(edit @text, ""))
  if text.is_empty() and @links.is_empty() { return }
  if text.is_empty() { text = "[link]" }

  level: Int? = if block is :heading(rank) {
    rank
  } else if block is :label or is_lead_in or text.ends_with(":") {
    lead_in_level + @list_depth()
  } else {
    none
  }

  if level is some(rank) {
    if block is :label { @make_way_for_label(rank) } else { @end_headings_from(rank) }
  }

  headings = @headings.map(heading => heading.text)
  paragraph = Paragraph(text, headings, replace(edit @links, []), replace(edit @notices, []))
  if level is some(rank) {
    @headings.push(Heading { level: rank, text: paragraph.content.text })
  }

  @done.push(paragraph)
}

// Leaves one space between words, and one newline between lines.
fn tidied(text: Str) -> Text {
  lines = text.split_text(outline.line_break).map(line => unicode.words(line).join(" "))
  unicode.nfc(lines.filter(line => not line.is_empty()).join("\n"))
}
