// The government's web site.
import error
import web
import ./address { Origin }

pub type Site { api: web.Client, pub readonly origin: Origin }

// `address` is where the page was found, after any redirects.
pub data Page { address: Text, html: Text }

pub data FetchFailure { reason: Text }

pub fn at(url: Url) -> Site {
  site = web.site(url)
  origin = Origin.of(site.address_of("/") else "") else fail error.other("it isn't a site's URL")
  Site { api: web.Client { site, timeout: 30s, retry: web.Retry { max_attempts: 3 } }, origin }
}

pub fn Site.fetch(self, path: Str) -> Page { page_in(@get(path)) }

fn Site.get(self, path: Str) -> web.Response {
  url = @api.site.path_to("{@origin.text}{path}")
    else fail FetchFailure { reason: "it's outside the site" }

  // no-cache makes a CDN check its copy too.
  headers: List<(Str, Str)> = [("accept", "text/html"), ("cache-control", "no-cache")]
  match take @api.send(url, web.Request { headers, max_redirects: 10, decompress: true }) {
    :response(response) => response
    failed => fail FetchFailure { reason: failed.describe() }
  }
}

// Part of a page is as bad as none, since a change could be in the rest.
fn page_in(response: web.Response) -> Page {
  if response.status != 200 { fail FetchFailure { reason: "status {response.status}" } }
  html = response.text() catch e { fail FetchFailure { reason: e.operator_message() } }
  if response.maybe_truncated and not html.trim().lower_ascii().ends_with("</html>") {
    fail FetchFailure { reason: "the page may have been cut short" }
  }

  Page { address: response.url, html }
}
