// Decides which passages have to be translated again, and how urgently.
part proofs/compare

import ./align { Group }
import ./figures { Figure, Kind, priority }
import ./moves { Unsettled, only_moved }
import ./paragraphs { Paragraph, gain, times_given }

// `before` is empty for new text, and `after` for text that was removed.
pub data Passage { before: List<Paragraph>, after: List<Paragraph> }
pub data Change { kind: Kind, passage: Passage }

// Returns the changes in the order of the current page, and then the removals.
pub fn changes(source: [Paragraph], current: [Paragraph]) -> List<Change> {
  claim result == marked(line_up(source, current))

  // A paragraph that only moved is never marked.
  claim every change in result {
    (every p in change.passage.before { not only_moved(p, source, current) })
      and (every p in change.passage.after { not only_moved(p, source, current) })
  }

  // However the paragraphs were lined up, readers are never left with a figure that the original
  // has dropped, or without one that it has gained. Nor is that ranked too low.
  claim every p in source {
    every figure in p.content.figures {
      says(current, figure) or any change in result {
        change.passage.before.has(p) and is_as_urgent(change.kind, figure)
      }
    }
  }

  claim every p in current {
    every figure in p.content.figures {
      says(source, figure) or any change in result {
        change.passage.after.has(p) and is_as_urgent(change.kind, figure)
      }
    }
  }

  // The changes account for each time that a figure was added or dropped, even if it's elsewhere
  // on the page too.
  claim every figure: Figure {
    reported_gain(result, figure) == gain(source, current, figure)
  }

  claim every figure: Figure {
    gain(source, current, figure) == 0 or any change in result {
      change.passage.gain_of(figure) != 0 and is_as_urgent(change.kind, figure)
    }
  }

  passages = line_up(source, current)
  found = marked(passages)
  prove every p in source {
    every figure in p.content.figures {
      says(current, figure) or any change in found {
        change.passage.before.has(p) and is_as_urgent(change.kind, figure)
      }
    }
  } by {
    // Had it only moved, the other version would have its figures.
    moves.is_in_both(p, source, current)
    prove says(current, figure) or every passage in passages { not says(passage.after, figure) }
  }

  prove every p in current {
    every figure in p.content.figures {
      says(source, figure) or any change in found {
        change.passage.after.has(p) and is_as_urgent(change.kind, figure)
      }
    }
  } by {
    // Had it only moved, the other version would have its figures.
    moves.is_in_both(p, source, current)
    prove says(source, figure) or every passage in passages { not says(passage.before, figure) }
  }

  found
}

fn marked(passages: [Passage]) -> List<Change> {
  // Every passage that differs is marked, and no other.
  claim every passage in passages {
    if judge(passage) is some(kind) { result.has(Change { kind, passage }) }
  }

  claim every change in result {
    passages.has(change.passage) and judge(change.passage) == change.kind
  }

  claim every passage in passages {
    every figure: Figure {
      says(passage.before, figure) == says(passage.after, figure) or any change in result {
        change.passage == passage and is_as_urgent(change.kind, figure)
      }
    }
  }

  claim every figure: Figure {
    reported_gain(result, figure) == passages.sum(passage => passage.gain_of(figure))
  }

  var found = List<Change>()
  for passage in passages {
    if judge(passage) is some(kind) { found.push(Change { kind, passage }) }
  }

  found
}

spec fn is_as_urgent(kind: Kind, figure: Figure) -> Bool { priority(kind) <= priority(figure.kind) }

spec fn says(paragraphs: [Paragraph], figure: Figure) -> Bool {
  any p in paragraphs { p.content.figures.has(figure) }
}

spec fn Passage.gain_of(self, figure: Figure) -> Int { gain(@before, @after, figure) }

spec fn reported_gain(found: [Change], figure: Figure) -> Int {
  found.sum(change => change.passage.gain_of(figure))
}

fn line_up(source: [Paragraph], current: [Paragraph]) -> List<Passage> {
  claim every passage in result {
    (every p in passage.before { source.has(p) and not only_moved(p, source, current) })
      and (every p in passage.after { current.has(p) and not only_moved(p, source, current) })
  }

  claim every p in source {
    only_moved(p, source, current) or any passage in result { passage.before.has(p) }
  }

  claim every p in current {
    only_moved(p, source, current) or any passage in result { passage.after.has(p) }
  }

  claim every figure: Figure {
    result.sum(passage => passage.gain_of(figure)) == gain(source, current, figure)
  }

  rest = moves.unsettled(source, current)
  groups = completed(align.groups(rest.before, rest.after), rest.before.size, rest.after.size)
  passages = passages_of(groups, rest)

  // The prover needs to be led from each paragraph's position to its group's passage.
  prove every at in 0..rest.before.size {
    any passage in passages { passage.before.has(rest.before[at]) }
  }

  prove every at in 0..rest.after.size {
    any passage in passages { passage.after.has(rest.after[at]) }
  }

  passages
}

fn passages_of(groups: [Group], rest: Unsettled) -> List<Passage> {
  claim every passage in result {
    (every p in passage.before { rest.before.has(p) })
      and (every p in passage.after { rest.after.has(p) })
  }

  claim every i, group in groups {
    every at in group.before { result[i].before.has(rest.before[at]) }
  }

  claim every i, group in groups {
    every at in group.after { result[i].after.has(rest.after[at]) }
  }

  claim if is_partition(groups, rest.before.size, rest.after.size) {
    every figure: Figure {
      result.sum(passage => passage.gain_of(figure)) == gain(rest.before, rest.after, figure)
    }
  }

  passages = groups.map(group => Passage {
    before: group.before.map(at => rest.before[at]),
    after: group.after.map(at => rest.after[at]),
  })

  prove every figure: Figure {
    if is_partition(groups, rest.before.size, rest.after.size) {
      passages.sum(passage => passage.gain_of(figure)) == gain(rest.before, rest.after, figure)
    }
  } by {
    gains_add_up(groups, rest, passages, figure)
  }

  passages
}

// Each paragraph is in just one group.
spec fn is_partition(groups: [Group], before_size: Int, after_size: Int) -> Bool {
  has_each_once(groups.flat_map(group => group.before), before_size)
    and has_each_once(groups.flat_map(group => group.after), after_size)
}

spec fn has_each_once(positions: [Size], size: Int) -> Bool {
  every at: Size { positions.count_of(at) == Int(at < size) }
}

// Gives each paragraph that has no partner a group of its own, and puts the groups in page order.
fn completed(take groups: List<Group>, before_size: Size, after_size: Size) -> List<Group> {
  claim every at in 0..before_size {
    any group in result { group.before.has(at) }
  }

  claim every at in 0..after_size {
    any group in result { group.after.has(at) }
  }

  claim is_partition(result, before_size, after_size)

  gone = left_out(groups.flat_map(group => group.before), before_size)
  come = left_out(groups.flat_map(group => group.after), after_size)
  all = groups + gone.map(at => Group { before: [at] }) + come.map(at => Group { after: [at] })
  prove every at in 0..before_size {
    any group in all { group.before.has(at) }
  }

  prove every at in 0..after_size {
    any group in all { group.after.has(at) }
  }

  ordered = all.sorted_by(group => group.after.min() else after_size)
  prove is_partition(ordered, before_size, after_size) by {
    completion_is_partition(old groups, gone, come, ordered, before_size, after_size)
  }

  ordered
}

// Returns the positions below `size` that aren't in `grouped`.
fn left_out(grouped: [Size], size: Size) -> List<Size> {
  claim every at in 0..size { grouped.has(at) or result.has(at) }
  claim has_each_once(grouped + result, size)

  var is_grouped = List.filled(size, false)
  for done, at in grouped {
    invariant every p: Size {
      grouped[..done].count_of(p) == Int(p < size and is_grouped[p])
    }

    if is_grouped[at] { panic("the aligner puts a paragraph in one group at most") }
    is_grouped[at] = true
  }

  var positions = List<Size>()
  for at in 0..size {
    invariant every p: Size { positions.count_of(p) == Int(p < at and not is_grouped[p]) }

    if not is_grouped[at] { positions.push(at) }
  }

  positions
}

// Returns the most urgent thing that differs, or none if the passage reads as it did. The order of
// figures counts, since "£20 or £30" isn't "£30 or £20".
fn judge(passage: Passage) -> Kind? {
  claim every kind: Kind {
    if figures_of(passage.before, kind) != figures_of(passage.after, kind) {
      result is some(found) and priority(found) <= priority(kind)
    }
  }

  claim if result is some(kind) and kind != :wording {
    figures_of(passage.before, kind) != figures_of(passage.after, kind)
  }

  claim every figure: Figure {
    if says(passage.before, figure) != says(passage.after, figure) {
      result is some(found) and is_as_urgent(found, figure)
    }
  }

  claim every figure: Figure {
    if passage.gain_of(figure) != 0 { result is some(found) and is_as_urgent(found, figure) }
  }

  claim (result is none)
    == (text_of(passage.before) == text_of(passage.after) and every kind: Kind {
      figures_of(passage.before, kind) == figures_of(passage.after, kind)
    })

  for kind in Kind.all {
    if figures_of(passage.before, kind) != figures_of(passage.after, kind) { return kind }
  }

  if text_of(passage.before) != text_of(passage.after) { :wording } else { none }
}

pub fn figures_of(paragraphs: [Paragraph], kind: Kind) -> List<Figure> {
  claim every figure: Figure {
    result.has(figure) == (figure.kind == kind and says(paragraphs, figure))
  }

  claim every figure: Figure {
    figure.kind != kind or result.count_of(figure) == times_given(paragraphs, figure)
  } by {
    count_in_pieces(paragraphs, p => p.content.figures, figure)
  }

  paragraphs.flat_map(paragraph => paragraph.content.figures).filter(figure => figure.kind == kind)
}

fn text_of(paragraphs: [Paragraph]) -> Text {
  paragraphs.map(paragraph => paragraph.content.text).join(" ")
}
