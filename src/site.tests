test "a page that may be incomplete, or that can't be read as text, is unavailable" {
  expect page_in(web.Response {
    status: 200,
    body: concat(["<p>A"]),
    maybe_truncated: true,
  }) fails FetchFailure { reason: "the page may have been cut short" }

  expect page_in(web.Response { status: 200, body: [0xa3, '5'] }) fails FetchFailure { .. }
  expect page_in(web.Response { status: 206 }) fails FetchFailure { reason: "status 206" }
  expect page_in(web.Response { status: 304 }) fails FetchFailure { reason: "status 304" }
}

test "a page with no length is whole if it has its last tag" {
  body = concat(["<p>A</HTML>\n"])
  expect page_in(web.Response { status: 200, body, maybe_truncated: true }).html == "<p>A</HTML>\n"
}

test "a page outside the site's folder isn't asked for" {
  expect at("https://gov.example/guides")
    .fetch(each("/other", "/guides/../other"), none) fails FetchFailure { .. }
  expect web.Http.send never called
}
