// Reads HTML into a flat list of what matters to a translator. Notices are spliced into that list
// before it's cut into paragraphs, so a notice can be a whole section or one amount in a sentence.
import html

// Stands for <br>. A newline in the HTML itself is only spacing.
pub const line_break = "\u{2028}"

pub type Piece =
  | text(Text)
  | link(Text)   // as it's written in the page
  | embed(Text)  // likewise
  | open(Block)
  | close(Block)

// `struck` isn't a paragraph's edge. It can hold a few words, or many paragraphs.
pub type Block = plain | section | list | heading(Int) | label | row | cell | struck

// In every span, each `open` has its `close`.
data Span { start: Size, end: Size }

pub type Outline {
  pieces: List<Piece> = [],
  by_id: Map<Text, Span> = Map(),
  mains: List<Span> = [],
  // The revisions that the page says it is, without repeats.
  pub readonly revisions: List<Text> = [],
  // The address in its first <base>, as it's written.
  pub readonly base: Text? = none,
}

// Leaves out the site's menus and footers, if the page marks its main content. A notice is kept
// wherever it is, since a banner often comes before the main content.
pub fn Outline.content(self) -> List<Piece> {
  claim every piece in @pieces {
    if piece is :embed(_) { result.has(piece) }
  }

  claim every at, piece in @pieces {
    if @mains.is_empty() or @mains.any(span => span.start <= at < span.end) { result.has(piece) }
  }

  if @mains.is_empty() { return @pieces }

  var kept = List<Piece>(), done = 0
  for span in @mains {
    kept.append(notices_in(@pieces[done..span.start]))
    kept.extend(@pieces[span.start..span.end])
    done = span.end
  }

  kept + notices_in(@pieces[done..])
}

fn notices_in(pieces: [Piece]) -> List<Piece> {
  claim every piece in pieces {
    if piece is :embed(_) { result.has(piece) }
  }

  var notices = List<Piece>()
  for piece in pieces {
    if piece is :embed(_) { notices.extend([:open(:section), piece, :close(:section)]) }
  }

  notices
}

pub fn Outline.element(self, id: Str) -> List<Piece>? {
  span = try @by_id.get(id)
  copy @pieces[span.start..span.end]
}

pub fn read(source: Str) -> Outline {
  var reader = Reader {}
  for token in html.tokenizer(source) {
    match token {
      :start(tag) => reader.start(tag)
      :end(name) => reader.end(name)
      :text(text) => reader.emit(:text(text))
      :comment(_) => {}
    }
  }

  reader.close_down_to(0)
  take reader.outline
}

// An element whose end hasn't come yet.
data Element { name: Text, id: Text?, start: Size, closing: Piece?, hides_contents: Bool }

type Reader { outline: Outline = Outline {}, open: List<Element> = [] }

fn Reader.is_hiding(self) -> Bool { @open.last() is some(element) and element.hides_contents }

fn Reader.emit(edit self, take piece: Piece) {
  if not @is_hiding() { @outline.pieces.push(piece) }
}

fn Reader.start(edit self, tag: html.Tag) {
  if tag.name == "meta" and tag.get("name") == "revision" and tag.get("content") is some(named) {
    @outline.revisions.push_unique(named.trim())
  }

  if tag.name == "base" and @outline.base is none and not @is_hiding() {
    @outline.base = tag.get("href")
  }

  @close_down_to(@depth_for(tag.name))
  start = @outline.pieces.size
  (opening, closing) = marks(tag.name)
  if opening is some(piece) { @emit(piece) }
  if tag.get(if tag.name == "iframe" { "src" } else { "href" }) is some(target)
      and tag.name is "a" | "area" | "iframe" {
    @emit(:link(target))
  }

  if tag.get("alt") is some(description) { @emit(:text(" {description} ")) }

  // What an embedding element holds is only a stand-in for the notice.
  notice = tag.get("data-include")
  if notice is some(target) { @emit(:embed(target)) }
  hides_contents =
    @is_hiding() or notice is not none or tag.name is "script" | "style" | "template" | "title"

  id = if @is_hiding() { none } else { tag.get("id") }
  @open.push(Element { name: tag.name, id, start, closing, hides_contents })
  if html.is_void(tag.name) or tag.is_self_closing { @close_down_to(@open.size - 1) }
}

// Returns how many elements stay open around one that's starting. A tag that was left open in a
// notice's stand-in doesn't keep the notice open, or the text after it would go unchecked.
fn Reader.depth_for(self, starting: Str) -> Size {
  var depth = @open.size
  for at, element in reverse @open {
    if is_ended_by(element.name, starting) {
      depth = at
    } else if not element.hides_contents or can_enclose(element.name, starting) {
      break
    }
  }

  depth
}

// A stray end tag is ignored. It can't end the main content either, or the text after it would go
// unchecked.
fn Reader.end(edit self, name: Str) {
  for depth, element in reverse @open {
    if element.name == name or (is_heading(element.name) and is_heading(name)) {
      return @close_down_to(depth)
    }

    if element.name == "main" { return }
  }
}

fn Reader.close_down_to(edit self, depth: Size) {
  while @open.size > depth and @open.pop() is some(element) {
    if element.closing is some(piece) { @emit(piece) }
    span = Span { start: element.start, end: @outline.pieces.size }
    if element.id is some(id) and not @outline.by_id.has(id) { @outline.by_id[id] = span }
    if element.name == "main" and not @is_hiding() and @open.all(outer => outer.name != "main") {
      @outline.mains.push(span)
    }
  }
}

// HTML lets a page leave out these end tags.
fn is_ended_by(open: Str, starting: Str) -> Bool {
  match open {
    "p" => block_of(starting) is not none or is_table_part(starting)
    "li" => starting == "li"
    "dt" | "dd" => starting is "dt" | "dd"
    "option" => starting is "option" | "optgroup"
    "optgroup" => starting == "optgroup"
    "caption" | "colgroup" | "td" | "th" => is_table_part(starting)
    "tr" => is_table_part(starting) and starting is not "td" | "th"
    "thead" | "tbody" | "tfoot" => is_table_part(starting) and starting is not "tr" | "td" | "th"
    else => false
  }
}

// Whether `starting` goes inside `open`, and so ends nothing that's further out.
fn can_enclose(open: Str, starting: Str) -> Bool {
  if is_table_part(starting) { return open is "table" | "template" }
  open is "button" | "select" | "template" or (block_of(open) is not none and open != "div")
}

fn is_table_part(name: Str) -> Bool {
  name is "caption" | "colgroup" | "thead" | "tbody" | "tfoot" | "tr" | "td" | "th"
}

// Returns what stands for an element's start and its end. Striking out "£20" changes what it
// means, and so does raising the 2 of "102".
fn marks(name: Str) -> (Piece?, Piece?) {
  if block_of(name) is some(block) { return (:open(block), :close(block)) }
  match name {
    "br" => (:text(line_break), none)
    "del" | "s" | "strike" => (:open(:struck), :close(:struck))
    "sup" => (:text("^"), none)
    else => (none, none)
  }
}

fn is_heading(name: Str) -> Bool { block_of(name) is some(:heading(_)) }

fn block_of(name: Str) -> Block? {
  match name {
    "h1" | "h2" | "h3" | "h4" | "h5" | "h6" => :heading(Int(name[1] - '0'))
    "article" | "aside" | "details" | "fieldset" | "nav" | "section" => :section
    "dl" | "menu" | "ol" | "table" | "ul" => :list
    "caption" | "dt" | "legend" | "summary" => :label
    "tr" => :row
    "td" | "th" => :cell
    "address" | "blockquote" | "dd" | "div" | "figcaption" | "figure" | "footer" | "form" => :plain
    "dialog" | "header" | "hgroup" | "hr" | "li" | "main" | "option" | "p" | "pre" => :plain
    "search" => :plain
    else => none
  }
}
