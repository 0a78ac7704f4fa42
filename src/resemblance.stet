// Finds which reworded texts came from which, by the words that they share.
import unicode
import ./align { Group }

// A word that's in more texts than this says little about which of them belong together, and
// following it up would take quadratic time.
const common_word_texts = 100

// Each word of a text, with how often it's there.
type Bag = Map<Text, Int>

data Candidate { before: Size, after: Size, score: F64 }

// One text, and the words of it that no partner accounts for yet.
type Entry { spare: Bag, size: Int, group: Size? = none }

// Links the most alike first. A link needs half of the shorter text's words, and uses them up. So
// a paragraph that was split finds each of its pieces, and one that was copied finds only one.
pub fn groups(before: [Text], after: [Text]) -> List<Group> {
  var olds = before.map(text => Entry(text)), news = after.map(text => Entry(text))
  var found = List<Group>()
  for candidate in candidates(olds, news) {
    edit old_entry = olds[candidate.before]
    edit new_entry = news[candidate.after]
    if old_entry.group is not none and new_entry.group is not none { continue }

    // A few small words aren't enough to tie a third paragraph to a pair.
    shared = shared_count(old_entry.spare, new_entry.spare)
    group = old_entry.group else new_entry.group
    needed = if group is none {
      min(old_entry.size, new_entry.size)
    } else {
      if old_entry.group is none { old_entry.size } else { new_entry.size }
    }

    if shared * 2 < needed { continue }

    use_up_shared(edit old_entry.spare, edit new_entry.spare)
    number = group else found.size
    if group is none { found.push(Group {}) }
    if old_entry.group is none { found[number].before.push(candidate.before) }
    if new_entry.group is none { found[number].after.push(candidate.after) }
    old_entry.group = number
    new_entry.group = number
  }

  found.map(group => Group { before: group.before.sorted(), after: group.after.sorted() })
}

fn Entry.new(text: Str) -> Entry {
  var spare = Bag(), size = 0
  for word in unicode.words(text) {
    bare = unicode.trim_where(word, c => unicode.is_punctuation_or_symbol(c))
    if bare.is_empty() { continue }
    spare.increment(unicode.fold_simple(bare))
    size += 1
  }

  Entry { spare, size }
}

// Returns the pairs that share at least half of the shorter one's words, the most alike first.
fn candidates(olds: [Entry], news: [Entry]) -> List<Candidate> {
  var holders = Map<Text, List<Size>>()
  for at, entry in news {
    for word, _ in entry.spare { holders.get_or_insert(word, []).push(at) }
  }

  var found = List<Candidate>()
  for before, entry in olds {
    var near = Set<Size>()
    for word, _ in entry.spare {
      if holders.get(word) is some(texts) and texts.size <= common_word_texts { near.extend(texts) }
    }

    for after in near {
      shared = shared_count(entry.spare, news[after].spare)
      if shared * 2 < min(entry.size, news[after].size) { continue }
      score = F64(shared) / F64(entry.size + news[after].size)
      found.push(Candidate { before, after, score })
    }
  }

  found.sorted_by(candidate => (-candidate.score, candidate.before, candidate.after))
}

fn shared_count(a: Bag, b: Bag) -> Int {
  var shared = 0
  for word, count in a { shared += min(count, b.get(word) else 0) }
  shared
}

fn use_up_shared(edit a: Bag, edit b: Bag) {
  for word, edit count in a {
    edit other = b.get(word) else continue
    shared = min(count, other)
    count -= shared
    other -= shared
  }
}
