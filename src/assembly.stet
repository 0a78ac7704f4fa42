// Puts a page together as its readers see it, with every shared notice in its place.
import ./address { Origin }
import ./cutter { Cutter }
import ./outline { Outline, Piece }
import ./paragraphs { Paragraph }

// Stops a site that answers every address with one more notice.
pub const max_notice_depth = 10

// A page as it is today, or one of its revisions.
pub data Version { page: Text, revision: Text? = none }

Version is Shown {
  fn text(self) -> Text {
    if @revision is some(revision) { "revision {revision} of {@page}" } else { @page }
  }
}

// Today's site, or the site as a translator saw it, with the revision of each page.
pub type Edition = current | source(Map<Text, Text>)

pub fn Edition.version_of(self, page: Str) -> Version? {
  match self {
    :current => Version { page }
    :source(revisions) => Version { page, revision: try revisions.get(page) }
  }
}

// `path` is what its relative links start from.
pub data Document { outline: Outline, path: Text }
pub type Fetched = found(Document) | missing(Text)

// All that was fetched. Each version is here once, so every page sees the same copy of a notice.
pub data Library { origin: Origin, versions: Map<Version, Fetched> = Map() }

pub data Unavailable { reason: Text }

// A page, or with an `id`, one element of it.
pub data Target { page: Text, id: Text? = none }

Target is Shown {
  fn text(self) -> Text {
    if @id is some(id) { "{@page}#{id}" } else { @page }
  }
}

// Fails unless the page and all of its notices are there, since a gap could hide a change.
pub fn Library.assemble(self, edition: Edition, page: Str) -> List<Paragraph> {
  var cutter = Cutter(), trail = List<Target>()
  @splice(edition, Target { page }, edit trail, edit cutter)
  found = cutter.finish()
  if found.is_empty() { fail Unavailable { reason: "{page} has no text" } }
  found
}

// `trail` leads from the page to the notice that embeds `target`.
fn Library.splice(
  self,
  edition: Edition,
  target: Target,
  edit trail: List<Target>,
  edit cutter: Cutter,
) {
  if trail.has(target) { fail Unavailable { reason: "{target} includes itself" } }
  if trail.size > max_notice_depth {
    fail Unavailable { reason: "{target} is more than {max_notice_depth} notices deep" }
  }

  (base, pieces) = @look_up(edition, target)
  notice: Text? = if trail.is_empty() { none } else { "{target}" }
  trail.push(target)
  for piece in pieces {
    match piece {
      :text(text) => cutter.add_text(text, notice)
      // A link within the page stays the same if the page gets a new address.
      :link(link) if link.starts_with("#") => cutter.add_link(link)
      :link(link) => cutter.add_link(@origin.resolve(base, link))
      :open(block) => cutter.open(block)
      :close(_) => cutter.close()
      :embed(reference) => @splice(edition, @target_of(base, reference), edit trail, edit cutter)
    }
  }

  _ = trail.pop()
}

// Returns the target's pieces, and the path that their addresses start from.
fn Library.look_up(self, edition: Edition, target: Target) -> (Text, List<Piece>) {
  if not target.page.starts_with("/") { fail Unavailable { reason: "{target} isn't on the site" } }
  version = edition.version_of(target.page)
    else fail Unavailable { reason: "the catalog has no revision for {target.page}" }
  document = match @versions.get(version) else panic("notices are fetched before they're used") {
    :found(document) => document
    :missing(why) => fail Unavailable { reason: "can't get {version}: {why}" }
  }

  id = target.id else return (document.path, document.outline.content())
  pieces = document.outline.element(id)
    else fail Unavailable { reason: "{version} has no element with the id {id}" }
  (document.path, pieces)
}

fn Library.target_of(self, base: Str, reference: Str) -> Target {
  address = @origin.resolve(base, reference)
  (page, fragment) = address.cut('#')
  id = fragment else return Target { page }
  Target { page, id: id.percent_decode() else id }
}
