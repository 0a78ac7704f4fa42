// Finds texts that say exactly the same, but were split, merged or broken in other places.
import ./align { Group }

// One version's texts, with the positions of those that begin with each word.
type Pile { texts: [Text], by_first_word: Map<Text, List<Size>>, taken: Set<Size> = Set() }

// Which text to go on with, where several fit. Page order keeps twins apart, but may be led astray
// by a short text that happens to fit.
type Preference = next_on_page | longest

// In each group, the texts of one side, joined by spaces, equal those of the other.
pub fn groups(before: [Text], after: [Text]) -> List<Group> {
  var old_pile = Pile(before), new_pile = Pile(after), found = List<Group>()
  for start in 0..before.size {
    if old_pile.taken.has(start) { continue }
    group = follow(old_pile, new_pile, start, :next_on_page)
      else follow(old_pile, new_pile, start, :longest)
      else continue
    old_pile.taken.extend(group.before)
    new_pile.taken.extend(group.after)
    found.push(group)
  }

  found
}

fn Pile.new(texts: [Text]) -> Pile {
  var by_first_word = Map<Text, List<Size>>()
  for at, text in texts { by_first_word.get_or_insert(text.cut(' ').0, []).push(at) }
  Pile { texts, by_first_word }
}

// Adds a text to whichever side is behind, until both end at the same word.
fn follow(before: Pile, after: Pile, start: Size, preference: Preference) -> Group? {
  var group = Group { before: [start], after: [] }
  var unmatched: Str = before.texts[start], is_after_behind = true
  loop {
    pile = if is_after_behind { after } else { before }
    edit used = if is_after_behind { group.after } else { group.before }
    next = try pile.continuation(unmatched, used, preference)
    used.push(next)

    text = if is_after_behind { after.texts[next][..] } else { before.texts[next][..] }
    if text == unmatched { return group }
    if text.size < unmatched.size {
      unmatched = unmatched[text.size + 1..]
    } else {
      unmatched = text[unmatched.size + 1..]
      is_after_behind = not is_after_behind
    }
  }
}

fn Pile.continuation(self, unmatched: Str, used: [Size], preference: Preference) -> Size? {
  candidates = (try @by_first_word.get(unmatched.cut(' ').0)).filter(at => {
    (begins_with_words(unmatched, @texts[at]) or begins_with_words(@texts[at], unmatched))
      and not @taken.has(at)
      and not used.has(at)
  })

  candidates.min_by(at => {
    matched = if preference is :longest { min(@texts[at].size, unmatched.size) } else { 0 }
    is_behind = used.last() is some(last) and at < last
    (-matched, is_behind, at)
  })
}

fn begins_with_words(text: Str, words: Str) -> Bool {
  text.starts_with(words) and (text.size == words.size or text[words.size] == ' ')
}
