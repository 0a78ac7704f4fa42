import ./address { Origin }
import ./assembly { Document, Library, Version }
import ./outline

// Each page is its path, with @ and a number if it's a revision, and its HTML.
pub fn library(pages: [(Str, Str)]) -> Library {
  var made = Library { origin: Origin { text: "https://gov.example" } }
  made.versions[Version { page: "/gone" }] = :missing("status 404")
  for (name, source) in pages {
    (page, revision) = name.cut('@')
    made.versions[Version { page, revision }] =
      :found(Document { outline: outline.read(source), path: page })
  }

  made
}
