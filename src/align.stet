// Works out which old paragraphs became which new ones. These are guesses: the compare module
// checks each group's text, and reports any paragraph that's left out of the groups.
import ./figures { Figure }
import ./paragraphs { Paragraph }
import ./resemblance
import ./splits

// Positions in each version, in the order in which their texts correspond.
pub data Group { before: List<Size> = [], after: List<Size> = [] }

// One version's paragraphs, and which of them are in a group so far.
// `renamed` gives the current name of each of its headings that was reworded.
type Side { paragraphs: [Paragraph], is_taken: List<Bool>, renamed: Map<Text, Text> }

// `usurped` has the splits that were turned down.
type Aligner { before: Side, after: Side, groups: List<Group> = [], usurped: List<Group> = [] }

// How near two paragraphs have to be.
type Reach = same_headings | same_nearest_heading | anywhere

// What two paragraphs have to share. A table's rows are often twins, which their first figures
// tell apart.
type Likeness = content | pattern_and_first_figure | pattern

data Signature { place: List<Text>, text: Text, figures: List<Figure> }

// The surest matches are made first. A twin in the same place comes before the same text in
// another place, since it's the twin that readers of that section now see.
pub fn groups(before: [Paragraph], after: [Paragraph]) -> List<Group> {
  renamed = reworded_headings(before, after)
  var aligner = Aligner { before: Side(before, renamed), after: Side(after, Map()) }
  for reach in Reach.all {
    aligner.pair_equals(reach, :content)
    aligner.group_splits(reach, paragraph => paragraph.content.text)
    aligner.pair_equals(reach, :pattern_and_first_figure)
    aligner.group_splits(reach, paragraph => paragraph.content.pattern)
    aligner.pair_equals(reach, :pattern)
  }

  // Resemblance would put these back together. On their own, they're ranked by what they hold.
  for group in replace(edit aligner.usurped, []) { aligner.set_aside(group) }
  aligner.group_reworded()
  take aligner.groups
}

// A section is still the same place after its heading is reworded.
fn reworded_headings(before: [Paragraph], after: [Paragraph]) -> Map<Text, Text> {
  old_names = Set.of(before.flat_map(paragraph => paragraph.headings))
  new_names = Set.of(after.flat_map(paragraph => paragraph.headings))
  gone = old_names.difference(new_names).keys()
  come = new_names.difference(old_names).keys()

  var renamed = Map<Text, Text>()
  for group in resemblance.groups(gone, come) {
    if group.before is [from] and group.after is [to] { renamed[gone[from]] = come[to] }
  }

  renamed
}

fn Side.new(paragraphs: [Paragraph], take renamed: Map<Text, Text>) -> Side {
  Side { paragraphs, is_taken: List.filled(paragraphs.size, false), renamed }
}

fn Side.free(self) -> List<Size> {
  var positions = List<Size>()
  for at, is_taken in @is_taken {
    if not is_taken { positions.push(at) }
  }

  positions
}

fn Aligner.add(edit self, take group: Group) {
  @set_aside(group)
  @groups.push(group)
}

fn Aligner.set_aside(edit self, group: Group) {
  for at in group.before { @before.is_taken[at] = true }
  for at in group.after { @after.is_taken[at] = true }
}

// Where several paragraphs are alike, they're paired in page order.
fn Aligner.pair_equals(edit self, reach: Reach, likeness: Likeness) {
  var waiting = Map<Signature, Deque<Size>>()
  for at in @after.free() {
    waiting.get_or_insert(@after.signature(at, reach, likeness), Deque()).push_back(at)
  }

  for at in @before.free() {
    edit alike = waiting.get(@before.signature(at, reach, likeness)) else continue
    partner = alike.pop_front() else continue
    @add(Group { before: [at], after: [partner] })
  }
}

fn Aligner.group_splits(edit self, reach: Reach, text_of: fn(Paragraph) -> Text) {
  for _, pool in @pools(reach) {
    before = pool.before.map(at => text_of(@before.paragraphs[at]))
    after = pool.after.map(at => text_of(@after.paragraphs[at]))
    for found in splits.groups(before, after) {
      group = pool.select(found)
      if @before.has_usurper(group.before) or @after.has_usurper(group.after) {
        @usurped.push(group)
        continue
      }

      @add(Group { before: @before.untangled(group.before), after: @after.untangled(group.after) })
    }
  }
}

// A split's piece hasn't just moved if its twin is now in its place. "Single. Get £2." would
// otherwise match "Single." and a "Get £2." further down, while its readers are told "Get £3."
fn Side.has_usurper(self, positions: [Size]) -> Bool {
  for i in 1..positions.size {
    (first, second) = (positions[i - 1], positions[i])
    for (piece, place) in [(second, first + 1), (first, second - 1)] {
      if @is_twin_at(place, @paragraphs[piece]) and not positions.any(at => at == place) {
        return true
      }
    }
  }

  false
}

fn Side.is_twin_at(self, at: Int, paragraph: Paragraph) -> Bool {
  other = @paragraphs.get(at) else return false
  other.content.pattern == paragraph.content.pattern and other.content != paragraph.content
}

// The pieces of a split may move. But twins among them that changed order may have traded their
// figures, so then the pieces are compared in page order.
fn Side.untangled(self, positions: [Size]) -> List<Size> {
  var latest = Map<Text, Size>()
  for at in positions {
    pattern = @paragraphs[at].content.pattern
    if latest.get(pattern) is some(earlier) and earlier > at { return positions.sorted() }
    latest[pattern] = at
  }

  positions
}

// It takes rounds, since a word that was too common to follow may be rare among what's left.
fn Aligner.group_reworded(edit self) {
  loop {
    pool = Group { before: @before.free(), after: @after.free() }
    before = pool.before.map(at => @before.paragraphs[at].content.text)
    after = pool.after.map(at => @after.paragraphs[at].content.text)
    found = resemblance.groups(before, after)
    if found.is_empty() { return }
    for group in found { @add(pool.select(group)) }
  }
}

// Returns the free paragraphs of each place.
fn Aligner.pools(self, reach: Reach) -> Map<List<Text>, Group> {
  var pools = Map<List<Text>, Group>()
  for at in @before.free() {
    pools.get_or_insert(@before.place(at, reach), Group {}).before.push(at)
  }

  for at in @after.free() {
    pools.get_or_insert(@after.place(at, reach), Group {}).after.push(at)
  }

  pools
}

// Turns positions within this group into positions within the versions.
fn Group.select(self, inner: Group) -> Group {
  Group { before: inner.before.map(at => @before[at]), after: inner.after.map(at => @after[at]) }
}

fn Side.signature(self, at: Size, reach: Reach, likeness: Likeness) -> Signature {
  content = @paragraphs[at].content
  (text, figures) = match likeness {
    :content => (content.text[..], content.figures[..])
    :pattern_and_first_figure => (content.pattern[..], content.figures.first_items(1))
    :pattern => (content.pattern[..], content.figures[..0])
  }

  Signature { place: @place(at, reach), text, figures }
}

fn Side.place(self, at: Size, reach: Reach) -> List<Text> {
  headings = @paragraphs[at].headings
  depth = match reach {
    :same_headings => headings.size
    :same_nearest_heading => 1
    :anywhere => 0
  }

  headings.last_items(depth).map(heading => @renamed.get(heading) else heading)
}
