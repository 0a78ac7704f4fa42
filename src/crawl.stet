// Fetches the pages that the translations were made from, and the notices that those embed.
import tasks
import ./assembly { Document, Fetched, Library, Version }
import ./cache { Cache }
import ./catalog { Catalog }
import ./outline
import ./site { Page, Site }

const parallel_requests = 6

// Each round fetches what the last one's pages embed. No version is asked for twice.
pub fn gather(site: Site, cache: Cache, catalog: Catalog) -> Library {
  var library = Library(site.origin)
  loop {
    var lacking = Set<Version>()
    for translation in catalog.translations {
      page = translation.original_path(site.origin)
      lacking.extend(library.lacking(translation.source(site.origin), page))
      lacking.extend(library.lacking(:current, page))
    }

    if lacking.is_empty() { return library }

    versions = lacking.keys()
    fetched = tasks.map(
      versions,
      max_tasks: parallel_requests,
      version => fetch(site, cache, catalog, version),
    )
    for at, result in take fetched { library.add(versions[at], result) }
  }
}

fn fetch(site: Site, cache: Cache, catalog: Catalog, version: Version) -> Fetched {
  // A document is read from what the site has at this version's address.
  claim if result is :found(document) {
    any up_to_date_page(_, _, asked) returned page {
      asked == catalog.path_of(version) and document.outline == outline.read(page.html)
    }
  }

  page = up_to_date_page(site, cache, catalog.path_of(version)) catch e {
    return :missing(e.reason)
  }

  found = site.origin.path_of(page.address) else return :missing("it has left the site")
  contents = outline.read(page.html)

  // A revision's links were written for the page's own address, and not for the archive's.
  path = catalog.page_at(found, version)
  base = catalog.page_at(site.origin.resolve(path, contents.base else ""), version)
  :found(Document { outline: contents, path, base })
}

// The saved copy is never a fallback. If the site can't confirm it, the page is unavailable.
fn up_to_date_page(site: Site, cache: Cache, path: Str) -> Page {
  claim before Site.fetch(_, asked, _) { asked == path }
  claim if succeeds { Site.fetch returned _ }
  claim if succeeds {
    every Site.fetch(_, _, asked_about) returned answer {
      answer == :fresh(result) or (answer is :unchanged and asked_about == result)
    }
  }

  address = "{site.origin.text}{path}"
  saved = cache.load(address)
  :fresh(page) = site.fetch(path, saved) else {
    return saved else panic("only a saved page can be unchanged")
  }

  if page != saved {
    cache.save(address, page) catch e { Log.line("outdated: can't cache {path}: {e}") }
  }

  page
}
