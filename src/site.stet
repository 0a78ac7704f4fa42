// The government's web site.
import error
import json { Json }
import web
import ./address { Origin }

pub type Site { api: web.Client, pub readonly origin: Origin }

// `address` is where the page was found, after any redirects.
pub data Page { address: Text, html: Text, etag: Text? = none, last_modified: Text? = none }

Page is Json

pub data FetchFailure { reason: Text }

pub fn at(url: Url) -> Site {
  site = web.site(url)
  origin = Origin.of(site.address_of("/") else "") else fail error.other("it isn't a site's URL")
  Site { api: web.Client { site, timeout: 30s, retry: web.Retry { max_attempts: 3 } }, origin }
}

pub type Answer = unchanged | fresh(Page)

// Asks for the page only if it differs from `saved`.
pub fn Site.fetch(self, path: Str, saved: Page?) -> Answer {
  claim if succeeds and result is :unchanged {
    saved is some(page)
      and every Site.get(_, _, _) returned response {
        response.status == 304 and response.url == page.address
      }
  }

  // Without an etag, the site has just given the very date that the saved copy has.
  claim if succeeds and result is :unchanged {
    saved is some(page)
      and (page.etag is not none or any web.Client.send(_, _, _) returned :response(response) {
        page.last_modified is some(date) and response.header("last-modified") == date
      })
  }

  claim if succeeds { Site.get returned _ }

  // Any other page is one that the site has just sent.
  claim if succeeds and result is :fresh(page) {
    last Site.get returned response and response.status == 200 and page.html == response.body
  }

  // It asks about this path, and about no other copy than the saved one.
  claim before Site.get(_, asked, conditions) {
    asked == path and every (header, value) in conditions {
      saved is some(page)
        and ((header == "if-none-match" and value == page.etag)
          or (header == "if-modified-since" and value == page.last_modified))
    }
  }

  if saved is some(page) and page.condition() is some(condition) {
    response = @get(path, [condition])
    if response.status != 304 { return :fresh(page_in(response)) }

    // After a new redirect, the 304 is about another page than the one that was saved.
    if response.url == page.address and (page.etag is not none or @has_date(path, page, response)) {
      return :unchanged
    }
  }

  :fresh(page_in(@get(path, [])))
}

fn Page.condition(self) -> (Str, Str)? {
  if @etag is some(tag) { return ("if-none-match", tag) }
  ("if-modified-since", try @last_modified)
}

// A 304 only says that the page is no newer, and one that was restored from a backup is older. So
// the dates have to be equal. If the 304 leaves the date out, this asks for the headers alone.
fn Site.has_date(self, path: Str, saved: Page, not_modified: web.Response) -> Bool {
  date = saved.last_modified else return false
  if not_modified.header("last-modified") is some(given) { return given == date }

  response = @send("HEAD", path, []) catch _ { return false }
  response.status == 200
    and response.url == saved.address
    and response.header("last-modified") == date
}

fn Site.get(self, path: Str, conditions: [(Str, Str)]) -> web.Response {
  claim if succeeds {
    last web.Client.send returned :response(sent) and identical(result, sent)
  }

  @send("GET", path, conditions)
}

fn Site.send(self, method: Str, path: Str, conditions: [(Str, Str)]) -> web.Response {
  url = @api.site.path_to("{@origin.text}{path}")
    else fail FetchFailure { reason: "it's outside the site" }

  // no-cache makes a CDN check its copy too.
  var headers: List<(Str, Str)> = [("accept", "text/html"), ("cache-control", "no-cache")]
  headers.extend(conditions)
  request = web.Request { method, headers, max_redirects: 10, decompress: true }
  match take @api.send(url, request) {
    :response(response) => response
    failed => fail FetchFailure { reason: failed.describe() }
  }
}

// Part of a page is as bad as none, since a change could be in the rest.
fn page_in(response: web.Response) -> Page {
  if response.status != 200 { fail FetchFailure { reason: "status {response.status}" } }
  html = response.text() catch e { fail FetchFailure { reason: e.operator_message() } }
  if response.maybe_truncated and not html.trim().lower_ascii().ends_with("</html>") {
    fail FetchFailure { reason: "the page may have been cut short" }
  }

  // A date is only good to the second, so a page that was edited just now could be edited again
  // and keep it.
  modified = response.header("last-modified")
  last_modified = if modified == response.header("date") { none } else { modified }
  Page { address: response.url, html, etag: response.header("etag"), last_modified }
}
