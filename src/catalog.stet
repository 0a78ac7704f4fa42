// The editors' record of which revision each translation was made from.
import json { Json }
import url
import ./address { Origin }
import ./assembly { Edition, Version }

pub type Name = Text where not it.is_blank(), "can't be blank"
pub type PagePath = Text where is_page_path(it), "must be a path on the site, such as /pensions"
pub type Template = Text where is_template(it), "must be a path with \{page} and \{revision} in it"

pub data Translation is Json {
  language: Name,
  // Where the translation is published. It's only shown, and never fetched.
  page: Name,
  original: PagePath,
  revision: Name? = none,
  // The revision of each page that the source revision takes a notice from.
  notices: Map<PagePath, Name> = Map(),
}

pub data Catalog is Json { revision_address: Template, translations: List<Translation> }

// A misspelled field is refused, since it would look like a revision that nobody recorded.
pub fn parse(contents: [u8]) -> Catalog { json.decode_strict<Catalog>(contents) }

fn is_page_path(text: Str) -> Bool {
  text.starts_with("/") and not text.starts_with("//") and not text.has('#')
}

fn is_template(text: Str) -> Bool {
  text.contains(`{page}`)
    and text.contains(`{revision}`)
    and is_page_path(text.replace(`{page}`, "/page"))
}

// Returns the path at which the site serves `version`.
pub fn Catalog.path_of(self, version: Version) -> Text {
  revision = version.revision else return version.page

  // The template's parameters join the page's own, if it has any.
  var template = @revision_address.replace(`{revision}`, revision.percent_encode())
  if version.page.has('?') { template = template.replace(`{page}?`, `{page}&`) }
  path = template.replace(`{page}`, version.page)
  url.repair(path) else path
}

// Returns the page that's served at `found`, which is where a request for `version` ended up.
pub fn Catalog.page_at(self, found: Str, version: Version) -> Text {
  for page in address.spellings(version.page) {
    if found == @path_of(Version { ..version, page }) { return page }
  }

  found
}

// The original's path, spelled as a link to it would be once it's resolved.
pub fn Translation.original_path(self, origin: Origin) -> Text { origin.resolve("/", @original) }

pub fn Translation.source(self, origin: Origin) -> Edition {
  claim result is :source(revisions) and revisions.get(@original_path(origin)) == @revision

  // Each notice has the revision that the catalog gives it, and none is made up.
  claim result is :source(revisions) and every page, _ in @notices {
    origin.resolve("/", page) == @original_path(origin) or revisions.has(origin.resolve("/", page))
  }

  claim result is :source(revisions) and every path, revision in revisions {
    path == @original_path(origin)
      or any page, listed in @notices { origin.resolve("/", page) == path and listed == revision }
  }

  var revisions = Map<Text, Text>()
  for page, revision in @notices {
    invariant every done, _ in @notices {
      _rest.has(done) or revisions.has(origin.resolve("/", done))
    }

    invariant every path, given in revisions {
      any done, listed in @notices { origin.resolve("/", done) == path and listed == given }
    }

    revisions[origin.resolve("/", page)] = revision
  }

  // Only `revision` speaks for the original, even if it's listed as a notice too.
  original = @original_path(origin)
  if @revision is some(revision) {
    revisions[original] = revision
  } else {
    _ = revisions.swap_remove(original)
  }

  :source(revisions)
}
