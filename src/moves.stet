// Sets aside the paragraphs that stayed or only moved, so that no later guess can mark one.
import ./paragraphs { Content, Paragraph }

// The paragraphs of each version that may have changed.
pub data Unsettled { before: List<Paragraph>, after: List<Paragraph> }

// Twins have to stay under their headings. If "You get £20" and "You get £30" trade headings, the
// readers of both are told a different amount.
pub fn unsettled(source: [Paragraph], current: [Paragraph]) -> Unsettled {
  anywhere = surplus(source.map(p => p.content), current.map(p => p.content))
  in_place = surplus(source.map(p => placed(p)), current.map(p => placed(p)))
  twinned = twinned_patterns(source + current)
  census = Census { anywhere, in_place, twinned }
  Unsettled {
    before: source.filter(paragraph => not census.is_settled(paragraph)),
    after: current.filter(paragraph => not census.is_settled(paragraph)),
  }
}

data Placed { headings: List<Text>, content: Content }

fn placed(paragraph: Paragraph) -> Placed {
  Placed { headings: paragraph.headings, content: paragraph.content }
}

type Census { anywhere: Map<Content, Int>, in_place: Map<Placed, Int>, twinned: Set<Text> }

fn Census.is_settled(self, paragraph: Paragraph) -> Bool {
  @in_place.get(placed(paragraph)) == 0
    or (@anywhere.get(paragraph.content) == 0 and not @twinned.has(paragraph.pattern))
}

// Returns how many more times each item is in `after` than in `before`.
fn surplus<T: Key + Copy>(before: [T], after: [T]) -> Map<T, Int> {
  var counts = Map<T, Int>()
  for item in before { counts.get_or_insert(item, 0) -= 1 }
  for item in after { counts.get_or_insert(item, 0) += 1 }
  counts
}

fn twinned_patterns(paragraphs: [Paragraph]) -> Set<Text> {
  var first_with = Map<Text, Content>(), twinned = Set<Text>()
  for paragraph in paragraphs {
    if first_with.get_or_insert(paragraph.pattern, paragraph.content) != paragraph.content {
      twinned.add(paragraph.pattern)
    }
  }

  twinned
}
