// Works out which old paragraphs became which new ones. These are guesses: the compare module
// checks each group's text, and reports any paragraph that's left out of the groups.
import ./figures { Figure }
import ./paragraphs { Paragraph }

// Positions in each version, in the order in which their texts correspond.
pub data Group { before: List<Size>, after: List<Size> }

// One version's paragraphs, and which of them are in a group so far.
type Side { paragraphs: [Paragraph], is_taken: List<Bool> }

type Aligner { before: Side, after: Side, groups: List<Group> = [] }

// How near two paragraphs have to be.
type Reach = same_headings | same_nearest_heading | anywhere

// What two paragraphs have to share. A table's rows are often twins, which their first figures
// tell apart.
type Likeness = content | pattern_and_first_figure | pattern

data Signature { place: List<Text>, text: Text, figures: List<Figure> }

// The surest matches are made first. A twin in the same place comes before the same text in
// another place, since it's the twin that readers of that section now see.
pub fn groups(before: [Paragraph], after: [Paragraph]) -> List<Group> {
  var aligner = Aligner { before: Side(before), after: Side(after) }
  for reach in Reach.all {
    for likeness in Likeness.all { aligner.pair_equals(reach, likeness) }
  }

  take aligner.groups
}

fn Side.new(paragraphs: [Paragraph]) -> Side {
  Side { paragraphs, is_taken: List.filled(paragraphs.size, false) }
}

fn Side.free(self) -> List<Size> {
  var positions = List<Size>()
  for at, is_taken in @is_taken {
    if not is_taken { positions.push(at) }
  }

  positions
}

fn Aligner.add(edit self, take group: Group) {
  for at in group.before { @before.is_taken[at] = true }
  for at in group.after { @after.is_taken[at] = true }
  @groups.push(group)
}

// Where several paragraphs are alike, they're paired in page order.
fn Aligner.pair_equals(edit self, reach: Reach, likeness: Likeness) {
  var waiting = Map<Signature, Deque<Size>>()
  for at in @after.free() {
    waiting.get_or_insert(signature(@after.paragraphs[at], reach, likeness), Deque()).push_back(at)
  }

  for at in @before.free() {
    edit alike = waiting.get(signature(@before.paragraphs[at], reach, likeness)) else continue
    partner = alike.pop_front() else continue
    @add(Group { before: [at], after: [partner] })
  }
}

fn signature(paragraph: Paragraph, reach: Reach, likeness: Likeness) -> Signature {
  (text, figures) = match likeness {
    :content => (paragraph.content.text[..], paragraph.figures[..])
    :pattern_and_first_figure => (paragraph.pattern[..], paragraph.figures.first_items(1))
    :pattern => (paragraph.pattern[..], paragraph.figures[..0])
  }

  Signature { place: place(paragraph, reach), text, figures }
}

fn place(paragraph: Paragraph, reach: Reach) -> [Text] {
  match reach {
    :same_headings => paragraph.headings
    :same_nearest_heading => paragraph.headings.last_items(1)
    :anywhere => paragraph.headings[..0]
  }
}
