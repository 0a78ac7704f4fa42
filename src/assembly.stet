// Puts a page together as its readers see it, with every shared notice in its place.
part proofs/assembly

import ./address { Origin }
import ./cutter { Part }
import ./outline { Outline, Piece }
import ./paragraphs { Paragraph }

// Stops a site that answers every address with one more notice.
const max_notice_depth = 10

// A page as it is today, or one of its revisions.
pub data Version { page: Text, revision: Text? = none }

Version is Shown {
  fn text(self) -> Text {
    if @revision is some(revision) { "revision {revision} of {@page}" } else { @page }
  }
}

// Today's site, or the site as a translator saw it, with the revision of each page.
pub type Edition = current | source(Map<Text, Text>)

pub data Document {
  outline: Outline,
  // The page that it's a version of, going by where it was found after any redirects.
  path: Text,
  // Where its relative addresses start from.
  base: Text,
}

pub type Fetched = found(Document) | missing(Text)

// All that was fetched. Each version is here once, so every page sees the same copy of a notice.
pub type Library {
  pub readonly origin: Origin,
  pub readonly versions: Map<Version, Fetched> = Map(),
}
  claim every version, fetched in @versions {
    if fetched is :found(document) { is_genuine(document, version) }
  }

// A revision is one of the page that was asked for. It names itself, and no other.
pub spec fn is_genuine(document: Document, version: Version) -> Bool {
  if version.revision is some(revision) {
    address.spellings(version.page).has(document.path) and document.outline.revisions == [revision]
  } else {
    true
  }
}

pub fn Library.new(take origin: Origin) -> Library { Library { origin } }

// A site that doesn't have a revision may send today's page, or redirect to another. Either could
// match itself.
pub fn Library.add(edit self, version: Version, take fetched: Fetched) {
  claim @versions.has(version) and @origin == old @origin
  claim if old fetched is :found(document) and is_genuine(document, version) {
    @versions.get(version) == :found(document)
  }

  claim if @versions.get(version) is some(:found(document)) { old fetched == :found(document) }
  claim every other: Version {
    other == version or @versions.get(other) == (old @versions).get(other)
  }

  if fetched is :found(document) and version.revision is some(revision) {
    named = document.outline.revisions
    if not address.spellings(version.page).has(document.path) {
      fetched = :missing("it leads to {document.path}")
    } else if named.is_empty() {
      fetched = :missing("the page doesn't say which revision it is")
    } else if named != [revision] {
      fetched = :missing("the site sent revision {named.join(" and ")}")
    }
  }

  @versions[version] = fetched
}

pub data Unavailable { reason: Text }

// A page, or with an `id`, one element of it.
data Target { page: Text, id: Text? = none }

Target is Shown {
  fn text(self) -> Text {
    if @id is some(id) { "{@page}#{id}" } else { @page }
  }
}

// Returns the versions that `assemble` needs and that haven't been fetched, as far as is known yet.
pub fn Library.lacking(self, edition: Edition, page: Str) -> List<Version> {
  var lacking = List<Version>(), seen = Set<Target>(), level: List<Target> = [Target { page }]
  for _ in 0..=max_notice_depth {
    for target in replace(edit level, []) {
      if not seen.add(target) { continue }

      // `assemble` reports what's wrong with the targets that are skipped here.
      version = target.version_in(edition) catch _ { continue }
      if not @versions.has(version) {
        lacking.push(version)
        continue
      }

      (base, pieces) = @look_up(version, target.id) catch _ { continue }
      for piece in pieces {
        if piece is :embed(reference) { level.push(@target_of(target, base, reference)) }
      }
    }
  }

  lacking
}

// Fails unless the page and all of its notices are there, since a gap could hide a change.
pub fn Library.assemble(self, edition: Edition, page: Str) -> List<Paragraph> {
  claim if succeeds { @document(edition, page) is not none }
  claim if succeeds { @is_whole(edition, Target { page }, 0) }
  claim if succeeds {
    any parts: List<Part> {
      parts == @spliced(edition, Target { page }, 0) and result == cutter.paragraphs(parts)
    }
  }

  var trail = List<Target>()
  found = cutter.paragraphs(@splice(edition, Target { page }, edit trail))
  if found.is_empty() { fail Unavailable { reason: "{page} has no text" } }
  found
}

// The page as it is today, or in the revision that the translator saw.
pub spec fn Library.document(self, edition: Edition, page: Str) -> Document? {
  version = match edition {
    :current => Version { page }
    :source(revisions) => Version { page, revision: try revisions.get(page) }
  }

  if @versions.get(version) is some(:found(document)) { document } else { none }
}

// The target is there, and so is every notice within it, however deep.
spec fn Library.is_whole(self, edition: Edition, target: Target, depth: Int) -> Bool {
  decreases max_notice_depth + 1 - depth

  depth <= max_notice_depth
    and @document(edition, target.page) is not none
    and @entries(edition, target, depth > 0) returns entries
    and every entry in entries {
      if entry is :notice(inner) { @is_whole(edition, inner, depth + 1) }
    }
}

// The target's parts, with those of each notice in its place.
spec fn Library.spliced(self, edition: Edition, target: Target, depth: Int) -> [Part] {
  decreases max_notice_depth + 1 - depth

  if depth <= max_notice_depth and @entries(edition, target, depth > 0) returns entries {
    entries.flat_map(entry => match entry {
      :part(part) => [part]
      :notice(inner) => @spliced(edition, inner, depth + 1)
    })
  } else {
    []
  }
}

// `trail` leads from the page to the notice that embeds `target`.
fn Library.splice(self, edition: Edition, target: Target, edit trail: List<Target>) -> List<Part> {
  claim if succeeds { trail.size == old trail.size }
  claim if succeeds { @is_whole(edition, target, old trail.size) }
  claim if succeeds { result == @spliced(edition, target, old trail.size) }

  if trail.has(target) { fail Unavailable { reason: "{target} includes itself" } }
  if trail.size > max_notice_depth {
    fail Unavailable { reason: "{target} is more than {max_notice_depth} notices deep" }
  }

  entries = @entries(edition, target, not trail.is_empty())
  trail.push(target)
  var parts = List<Part>()
  for entry in entries {
    match entry {
      :part(part) => parts.push(part)
      :notice(inner) => parts.append(@splice(edition, inner, edit trail))
    }
  }

  _ = trail.pop()
  parts
}

// What a target holds, before its notices are filled in.
type Entry = part(Part) | notice(Target)

fn Library.entries(self, edition: Edition, target: Target, is_notice: Bool) -> List<Entry> {
  // Nothing is left out, and it's all from this edition.
  claim if succeeds {
    @document(edition, target.page) is some(document)
      and (if target.id is some(id) {
        document.outline.element(id)
      } else {
        document.outline.content()
      }) is some(pieces)
      and result.size == pieces.size
      and every at, piece in pieces {
        base = document.base
        match piece {
          :text(text) => result[at] is :part(:text(same, _)) and same == text
          :link(link) => result[at] is :part(:link(address))
            and address == if link.starts_with("#") { link } else { @origin.resolve(base, link) }
          :open(block) => result[at] == :part(:open(block))
          :close(_) => result[at] == :part(:close)
          :embed(reference) => result[at] == :notice(@target_of(target, base, reference))
        }
      }
  }

  (base, pieces) = @look_up(target.version_in(edition), target.id)
  notice: Text? = if is_notice { "{target}" } else { none }
  pieces.map(piece => match piece {
    :text(text) => :part(:text(text, notice))
    // A link within the page stays the same if the page gets a new address.
    :link(link) if link.starts_with("#") => :part(:link(link))
    :link(link) => :part(:link(@origin.resolve(base, link)))
    :open(block) => :part(:open(block))
    :close(_) => :part(:close)
    :embed(reference) => :notice(@target_of(target, base, reference))
  })
}

fn Target.version_in(self, edition: Edition) -> Version {
  if not @page.starts_with("/") { fail Unavailable { reason: "{self} isn't on the site" } }
  revision: Text? = match edition {
    :current => none
    :source(revisions) => revisions.get(@page)
      else fail Unavailable { reason: "the catalog has no revision for {@page}" }
  }

  Version { page: @page, revision }
}

// Returns the base that addresses start from, and the pieces of the content or of one element.
fn Library.look_up(self, version: Version, element_id: Str?) -> (Text, List<Piece>) {
  document = match @versions.get(version) else panic("notices are fetched before they're used") {
    :found(document) => document
    :missing(why) => fail Unavailable { reason: "can't get {version}: {why}" }
  }

  id = element_id else return (document.base, document.outline.content())
  pieces = document.outline.element(id)
    else fail Unavailable { reason: "{version} has no element with the id {id}" }
  (document.base, pieces)
}

// Returns what `holder` embeds. An id alone is one of its own page's, whatever the base.
fn Library.target_of(self, holder: Target, base: Str, reference: Str) -> Target {
  whole =
    @origin.resolve(if reference.starts_with("#") { holder.page[..] } else { base }, reference)
  (page, fragment) = whole.cut('#')
  id = fragment else return Target { page }
  Target { page, id: id.percent_decode() else id }
}
