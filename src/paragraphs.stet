// The unit that gets translated, and compared: a paragraph, a heading, a list item or a table row.
import ./figures { Figure }

// All that a reader gets from a paragraph.
pub data Content { text: Text, links: List<Text> = [] }

pub data Paragraph {
  content: Content,
  // The headings that it stands under, outermost first.
  headings: List<Text>,
  // The shared notices that its text comes from.
  notices: List<Text>,
  // Its figures in the order of the text, and then its links.
  figures: List<Figure>,
  // Its wording without the figures. Paragraphs that differ but share a pattern are called twins.
  pattern: Text,
}

pub fn Paragraph.new(
  take content: Content,
  take headings: List<Text>,
  take notices: List<Text> = [],
) -> Paragraph {
  reading = figures.read(content.text)
  links = content.links.map(link => Figure { kind: :link, text: link })
  Paragraph {
    content,
    headings,
    notices,
    figures: reading.figures + links,
    pattern: reading.pattern,
  }
}
