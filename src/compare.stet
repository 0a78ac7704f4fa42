// Decides which passages have to be translated again, and how urgently.
import ./align { Group }
import ./figures { Figure, Kind }
import ./moves
import ./paragraphs { Paragraph }

// `before` is empty for new text, and `after` for text that was removed.
pub data Passage { before: List<Paragraph>, after: List<Paragraph> }
pub data Change { kind: Kind, passage: Passage }

// Returns the changes in the order of the current page, and then the removals.
pub fn changes(source: [Paragraph], current: [Paragraph]) -> List<Change> {
  var found = List<Change>()
  for passage in line_up(source, current) {
    if judge(passage) is some(kind) { found.push(Change { kind, passage }) }
  }

  found
}

fn line_up(source: [Paragraph], current: [Paragraph]) -> List<Passage> {
  rest = moves.unsettled(source, current)
  var groups = align.groups(rest.before, rest.after)
  removed = left_out(groups.flat_map(group => group.before), rest.before.size)
  added = left_out(groups.flat_map(group => group.after), rest.after.size)
  for at in removed { groups.push(Group { before: [at], after: [] }) }
  for at in added { groups.push(Group { before: [], after: [at] }) }

  groups.sort_by_int(group => group.after.min() else rest.after.size)
  groups.map(group => Passage {
    before: group.before.map(at => rest.before[at]),
    after: group.after.map(at => rest.after[at]),
  })
}

// Returns the positions below `size` that aren't in `grouped`.
fn left_out(grouped: [Size], size: Size) -> List<Size> {
  taken = Set.of(grouped)
  var positions = List<Size>()
  for at in 0..size {
    if not taken.has(at) { positions.push(at) }
  }

  positions
}

// Returns the most urgent thing that differs, or none if the passage reads as it did. The order of
// figures counts, since "£20 or £30" isn't "£30 or £20".
fn judge(passage: Passage) -> Kind? {
  for kind in Kind.all {
    if figures_of(passage.before, kind) != figures_of(passage.after, kind) { return kind }
  }

  if text_of(passage.before) != text_of(passage.after) { :wording } else { none }
}

pub fn figures_of(paragraphs: [Paragraph], kind: Kind) -> List<Figure> {
  paragraphs.flat_map(paragraph => paragraph.figures).filter(figure => figure.kind == kind)
}

fn text_of(paragraphs: [Paragraph]) -> Text {
  paragraphs.map(paragraph => paragraph.content.text).join(" ")
}
