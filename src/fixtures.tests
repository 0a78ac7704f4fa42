import ./address { Origin }
import ./assembly { Document, Library, Version }
import ./outline

// Each page is its path, with @ and a number if it's a revision, and its HTML.
pub fn library(pages: [(Str, Str)]) -> Library {
  var made = Library(Origin { text: "https://gov.example" })
  made.add(Version { page: "/gone" }, :missing("status 404"))
  for (name, source) in pages {
    (page, revision) = name.cut('@')
    meta = if revision is some(number) { "<meta name=revision content={number}>" } else { "" }
    document = Document { outline: outline.read("{meta}{source}"), path: page, base: page }
    made.add(Version { page, revision }, :found(document))
  }

  made
}
