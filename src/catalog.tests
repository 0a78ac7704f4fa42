import url

fn catalog_with(template: Str, fields: Str) -> Catalog {
  parse(
    `{"revision_address": "TEMPLATE", "translations": [{"language": "cy", "page": "/cy", FIELDS}]}`
      .replace("TEMPLATE", template)
      .replace("FIELDS", fields)
  )
}

test "a revision's address comes from the template" {
  catalog = catalog_with(`{page}?at={revision}`, `"original": "/a"`)
  expect catalog.path_of(Version { page: "/a" }) == "/a"
  expect catalog.path_of(Version { page: "/a", revision: "1&2" }) == "/a?at=1%262"
}

test "a revision's address is a URL with the page's own parameters, and its revision" {
  template = each(`{page}?at={revision}`, `/hanes-tŷ{page}?x=1&at={revision}`)
  page = each("/a", "/a?id=5", "/a?id=5&part=2")
  path = catalog_with(template, `"original": "/a"`).path_of(Version { page, revision: "7" })
  query = url.parse(path)?.query else ""
  expect url.find_param(query, "at") == "7"
  expect url.parse_query(page.cut('?').1 else "").all(own => url.parse_query(query).has(own))
}

test "a revision belongs to its page at its own address, with or without a final slash" {
  catalog = catalog_with(`/history/{revision}{page}`, `"original": "/a"`)
  version = Version { page: "/a", revision: "1" }
  expect catalog.page_at(each("/history/1/a", "/a"), version) == "/a"
  expect catalog.page_at(each("/history/1/a/", "/a/"), version) == "/a/"
  expect catalog.page_at("/history/1/b", version) == "/history/1/b"
}

test "a translation's source has the revision of its original and of each notice" {
  fields = `"original": "/tŷ", "revision": "4", "notices": {"/a/../n": "7"}`
  [translation] = catalog_with(`/{revision}{page}`, fields).translations else panic("there's one")
  expect translation.source(Origin { text: "https://gov.example" })
    == :source(Map.of_pairs([("/t%C5%B7", "4"), ("/n", "7")]))
}

test "mistakes are refused" {
  template = each(`{page}`, `/{revision}`, `https://other.example/{revision}{page}`)
  expect catalog_with(template, `"original": "/a"`) fails json.Error {
    path: "revision_address",
    ..,
  }
}

test "a translation with a mistake is refused" {
  fields = each(
    `"original": "a"`,
    `"original": "//other.example/a"`,
    `"original": "/a", "revison": "4"`,
    `"original": "/a", "revision": ""`,
    `"original": "/a", "notices": {"/n#rate": "7"}`,
  )
  expect catalog_with(`/{revision}{page}`, fields) fails json.Error { .. }
}
