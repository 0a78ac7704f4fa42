// Sets aside the paragraphs that stayed or only moved, so that no later guess can mark one.
part proofs/moves

import ./figures { Figure }
import ./paragraphs { Content, Paragraph, gain, times_given }

// The paragraphs of each version that may have changed.
pub data Unsettled { before: List<Paragraph>, after: List<Paragraph> }

// It's in both versions equally often. If it has a twin, that's so under its own headings.
pub spec fn only_moved(p: Paragraph, source: [Paragraph], current: [Paragraph]) -> Bool {
  source.count(q => q.content == p.content and q.headings == p.headings)
      == current.count(q => q.content == p.content and q.headings == p.headings)
    or (source.count(q => q.content == p.content) == current.count(q => q.content == p.content)
      and every q in source + current {
        q.content.pattern != p.content.pattern or q.content == p.content
      })
}

pub proof fn is_in_both(p: Paragraph, source: [Paragraph], current: [Paragraph]) {
  claim if only_moved(p, source, current) and (source.has(p) or current.has(p)) {
    (any q in source { q.content == p.content }) and (any q in current { q.content == p.content })
  }
}

// Twins have to stay under their headings. If "You get £20" and "You get £30" trade headings, the
// readers of both are told a different amount.
pub fn unsettled(source: [Paragraph], current: [Paragraph]) -> Unsettled {
  claim every p in result.before { not only_moved(p, source, current) }
  claim every p in result.after { not only_moved(p, source, current) }
  claim every p in source { result.before.has(p) or only_moved(p, source, current) }
  claim every p in current { result.after.has(p) or only_moved(p, source, current) }
  claim every p in result.before { source.has(p) }
  claim every p in result.after { current.has(p) }

  // What's set aside gives each figure as often as it did.
  claim every figure: Figure {
    gain(result.before, result.after, figure) == gain(source, current, figure)
  } by {
    moves_cancel_out(source, current, figure)
  }

  census = Census(source, current)
  Unsettled {
    before: source.filter(paragraph => not census.is_settled(paragraph)),
    after: current.filter(paragraph => not census.is_settled(paragraph)),
  }
}

data Placed { headings: List<Text>, content: Content }

fn placed(paragraph: Paragraph) -> Placed {
  Placed { headings: paragraph.headings, content: paragraph.content }
}

type Census { anywhere: Map<Content, Int>, in_place: Map<Placed, Int>, twinned: Set<Text> }

fn Census.new(source: [Paragraph], current: [Paragraph]) -> Census {
  claim every p in source + current { result.is_settled(p) == only_moved(p, source, current) }

  anywhere = surplus(source.map(p => p.content), current.map(p => p.content))
  in_place = surplus(source.map(p => placed(p)), current.map(p => placed(p)))
  twinned = twinned_patterns(source + current)
  prove every p in source + current {
    anywhere.get(p.content)
      == current.count(q => q.content == p.content) - source.count(q => q.content == p.content)
  } by {
    mapped_counts(source, p)
    mapped_counts(current, p)
  }

  prove every p in source + current {
    in_place.get(placed(p))
      == current.count(q => q.content == p.content and q.headings == p.headings)
        - source.count(q => q.content == p.content and q.headings == p.headings)
  } by {
    mapped_counts(source, p)
    mapped_counts(current, p)
  }

  Census { anywhere, in_place, twinned }
}

proof fn mapped_counts(all: [Paragraph], p: Paragraph) {
  claim all.map(q => q.content).count(x => x == p.content) == all.count(q => q.content == p.content)
  claim all.map(q => placed(q)).count(x => x == placed(p))
    == all.count(q => q.content == p.content and q.headings == p.headings)
}

fn Census.is_settled(self, paragraph: Paragraph) -> Bool {
  @in_place.get(placed(paragraph)) == 0
    or (@anywhere.get(paragraph.content) == 0 and not @twinned.has(paragraph.content.pattern))
}

// Returns how many more times each item is in `after` than in `before`.
fn surplus<T: Key + Copy>(before: [T], after: [T]) -> Map<T, Int> {
  claim every item: T {
    (result.get(item) else 0) == after.count(x => x == item) - before.count(x => x == item)
  }

  claim every item in before + after { result.has(item) }

  var counts = Map<T, Int>()
  for item in before { counts.get_or_insert(item, 0) -= 1 }
  for item in after { counts.get_or_insert(item, 0) += 1 }
  counts
}

fn twinned_patterns(paragraphs: [Paragraph]) -> Set<Text> {
  claim every p in paragraphs {
    result.has(p.content.pattern) == any q in paragraphs {
      q.content.pattern == p.content.pattern and q.content != p.content
    }
  }

  var first_with = Map<Text, Content>(), twinned = Set<Text>()
  for at, paragraph in paragraphs {
    invariant every pattern, content in first_with {
      any q in paragraphs[..at] { q.content.pattern == pattern and q.content == content }
    }

    invariant every q in paragraphs[..at] {
      first_with.has(q.content.pattern)
        and (twinned.has(q.content.pattern) or first_with.get(q.content.pattern) == q.content)
    }

    invariant every pattern in twinned {
      first_with.has(pattern) and any q in paragraphs[..at] {
        q.content.pattern == pattern and first_with.get(pattern) != q.content
      }
    }

    if first_with.get_or_insert(paragraph.content.pattern, paragraph.content) != paragraph.content {
      twinned.add(paragraph.content.pattern)
    }
  }

  twinned
}
