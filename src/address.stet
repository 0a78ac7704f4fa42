// Addresses as the catalog and the work list give them: a page on the site is its path, such as
// /child-benefit, and anything else is a whole URL.
import url

// The site's scheme, host and port, as in https://benefits.example.
pub data Origin { text: Text }

pub fn Origin.of(site: Str) -> Origin? {
  root = try url.resolve(site, "/")
  Origin { text: root.trim_suffix("/") }
}

// Returns where `reference` leads from the address `page`. One that isn't a valid URL is kept as
// it's written, so that a change to it is still seen.
pub fn Origin.resolve(self, page: Str, reference: Str) -> Text {
  written = reference.trim()
  base = url.repair(if page.starts_with("/") { "{@text}{page}" } else { page }) else return written
  whole = url.resolve(base, url.repair(written) else return written) else return written
  @path_of(whole) else whole
}

pub fn Origin.path_of(self, whole: Str) -> Text? {
  path = try whole.strip_prefix(@text)
  if path.starts_with("/") { path } else { none }
}

// Returns the paths that name the same page as `path`. Many sites add or drop a final slash.
pub fn spellings(path: Str) -> List<Text> {
  bare = path.cut('?').0
  other = if bare.ends_with("/") { "{bare.trim_suffix("/")}" } else { "{bare}/" }
  [path, "{other}{path[bare.size..]}"]
}

expect spellings("/a") == ["/a", "/a/"]
expect spellings("/a/?b=/") == ["/a/?b=/", "/a?b=/"]

test "every way of writing a page on the site gives its path" {
  origin = Origin.of("https://gov.example/guides") else panic("it's a URL")
  expect origin.resolve("/a/b", each("c", " /a/c", "../a/c", "https://gov.example/a/c")) == "/a/c"
  expect origin.resolve("/a/b", "tŷ?x=1#y") == "/a/t%C5%B7?x=1#y"
  expect origin.resolve("/a", "https://gov.example.net/c") == "https://gov.example.net/c"
  expect origin.resolve("/a", "http://not a host/") == "http://not a host/"
}
