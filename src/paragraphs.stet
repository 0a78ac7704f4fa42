// The unit that gets translated, and compared: a paragraph, a heading, a list item or a table row.
import ./figures { Figure }

// All that a reader gets from a paragraph. Its figures are in the order of the text, and then come
// its links.
pub data Content {
  text: Text,
  figures: List<Figure>,
  // Its wording without the figures. Paragraphs that differ but share a pattern are called twins.
  pattern: Text,
}

pub data Paragraph {
  content: Content,
  // The headings that it stands under, outermost first.
  headings: List<Text>,
  // The shared notices that its text comes from.
  notices: List<Text>,
}

// A newline in `lines` keeps figures apart, and is otherwise a space.
pub fn Paragraph.new(
  lines: Str,
  take headings: List<Text> = [],
  links: [Text] = [],
  take notices: List<Text> = [],
) -> Paragraph {
  reading = figures.read(lines)
  all_figures = reading.figures + links.map(link => Figure { kind: :link, text: link })
  content = Content {
    text: lines.replace("\n", " "),
    figures: all_figures,
    pattern: reading.pattern,
  }

  Paragraph { content, headings, notices }
}

pub spec fn times_given(paragraphs: [Paragraph], figure: Figure) -> Int {
  paragraphs.sum(p => p.content.figures.count_of(figure))
}

// How many more times `after` gives the figure than `before` does.
pub spec fn gain(before: [Paragraph], after: [Paragraph], figure: Figure) -> Int {
  times_given(after, figure) - times_given(before, figure)
}
