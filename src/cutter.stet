// Cuts a page's text into paragraphs, and keeps track of the headings over each.
import unicode
import ./outline { Block }
import ./paragraphs { Paragraph }

// Labels and lead-ins, such as "If you're single:", rank below h6.
const label_level = 7

// A piece of a page whose notices are filled in and whose links are resolved. `notice` is the one
// that the text comes from, or none if it's the page's own.
pub type Part = text(Text, notice: Text?) | link(Text) | open(Block) | close

data Heading { level: Int, text: Text }

// A block that hasn't closed yet, and the headings that were in force when it opened.
data Scope { block: Block, headings: List<Heading> }

type Cutter {
  done: List<Paragraph> = [],
  scopes: List<Scope> = [],
  headings: List<Heading> = [],
  // The paragraph so far.
  text: Text = "",
  links: List<Text> = [],
  notices: List<Text> = [],
}

pub fn paragraphs(parts: [Part]) -> List<Paragraph> {
  var cutter = Cutter {}
  for part in parts {
    match part {
      :text(text, notice) => cutter.add_text(text, notice)
      :link(target) => cutter.links.push(target)
      :open(block) => cutter.open(block)
      :close => cutter.close()
    }
  }

  cutter.cut(:plain)
  take cutter.done
}

fn Cutter.add_text(edit self, text: Str, notice: Str?) {
  @text.add(text)
  if notice is some(name) and not unicode.trim(text).is_empty() { @notices.push_unique(name) }
}

fn Cutter.open(edit self, block: Block) {
  if @is_in_one_line() {
    @text.add(" ")
  } else if not unicode.trim(@text).is_empty() {
    // A list item's text introduces a list inside it.
    @cut(if block is :list and @list_depth() > 0 { :label } else { :plain })
  }

  if block is :row { @text.add("| ") }
  @scopes.push(Scope { block, headings: @headings })
}

fn Cutter.close(edit self) {
  scope = @scopes.pop() else panic("an outline's blocks are balanced")
  if scope.block is :cell { @text.add(" |") }
  if @is_in_one_line() { return @text.add(" ") }

  @cut(scope.block)
  if scope.block is :section { @headings = scope.headings }
  if scope.block is :list { @end_headings_from(label_level + @list_depth()) }
}

// A row is one paragraph whatever its cells hold, or cells that traded figures would look moved.
fn Cutter.is_in_one_line(self) -> Bool {
  @scopes.any(scope => scope.block is :row | :heading(_) | :label)
}

fn Cutter.list_depth(self) -> Int { @scopes.count(scope => scope.block is :list) }

fn Cutter.end_headings_from(edit self, level: Int) {
  @headings.retain(heading => heading.level < level)
}

fn Cutter.cut(edit self, block: Block) {
  var text = unicode.nfc(unicode.words(replace(edit @text, "")).join(" "))
  if text.is_empty() and @links.is_empty() { return }
  if text.is_empty() { text = "[link]" }

  level: Int? = if block is :heading(rank) {
    rank
  } else if block is :label or text.ends_with(":") {
    label_level + @list_depth()
  } else {
    none
  }

  if level is some(rank) { @end_headings_from(rank) }

  headings = @headings.map(heading => heading.text)
  @done.push(Paragraph(text, headings, replace(edit @links, []), replace(edit @notices, [])))
  if level is some(rank) { @headings.push(Heading { level: rank, text }) }
}
