part of assembly

// A page has each text and link of every notice that it includes, as they are in that edition.
// `chain` leads from the page to the notice, and each of its targets embeds the next.
pub proof fn notice_reaches_page(
  library: Library,
  edition: Edition,
  chain: [Target],
  depth: Int,
  part: Part,
) {
  require depth >= 0, chain.size > 0, library.is_whole(edition, chain[0], depth)
  require every i in 1..chain.size {
    library.holds(edition, chain[i - 1], depth + i - 1, :notice(chain[i]))
  }

  require library.holds(edition, chain[chain.size - 1], depth + chain.size - 1, :part(part))
  decreases chain.size
  claim library.spliced(edition, chain[0], depth).has(part)

  if chain.size > 1 {
    prove library.holds(edition, chain[0], depth, :notice(chain[1]))
    notice_reaches_page(library, edition, chain[1..], depth + 1, part)
  }
}

spec fn Library.holds(self, edition: Edition, target: Target, depth: Int, entry: Entry) -> Bool {
  @entries(edition, target, depth > 0) returns entries and entries.has(entry)
}
