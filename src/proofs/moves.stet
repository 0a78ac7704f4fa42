// Shows that the paragraphs that only moved give each figure as often as they did.
part of moves

proof fn moves_cancel_out(source: [Paragraph], current: [Paragraph], figure: Figure) {
  claim gain(
    source.filter(p => not only_moved(p, source, current)),
    current.filter(p => not only_moved(p, source, current)),
    figure,
  ) == gain(source, current, figure)

  // Paragraphs without a twin cancel out by their content, and the others by their place too.
  equal_sums(
    source.map(p => p.content),
    current.map(p => p.content),
    content => lone_share(content, source, current, figure),
  )
  equal_sums(
    source.map(p => placed(p)),
    current.map(p => placed(p)),
    at => twin_share(at, source, current, figure),
  )
  shares_add_up(source, source, current, figure)
  shares_add_up(current, source, current, figure)
}

proof fn shares_add_up(
  all: [Paragraph],
  source: [Paragraph],
  current: [Paragraph],
  figure: Figure,
) {
  claim times_given(all, figure)
    == times_given(all.filter(p => not only_moved(p, source, current)), figure)
      + all.map(p => p.content).sum(content => lone_share(content, source, current, figure))
      + all.map(p => placed(p)).sum(at => twin_share(at, source, current, figure))
}

spec fn lone_share(
  content: Content,
  source: [Paragraph],
  current: [Paragraph],
  figure: Figure,
) -> Int {
  if moved_alone(content, source, current) { content.figures.count_of(figure) } else { 0 }
}

spec fn twin_share(at: Placed, source: [Paragraph], current: [Paragraph], figure: Figure) -> Int {
  stayed = source.count(q => q.content == at.content and q.headings == at.headings)
    == current.count(q => q.content == at.content and q.headings == at.headings)
  if stayed and not moved_alone(at.content, source, current) {
    at.content.figures.count_of(figure)
  } else {
    0
  }
}

spec fn moved_alone(content: Content, source: [Paragraph], current: [Paragraph]) -> Bool {
  source.count(q => q.content == content) == current.count(q => q.content == content)
    and every q in source + current { q.content.pattern != content.pattern or q.content == content }
}

proof fn equal_sums<T: Exact>(a: [T], b: [T], weight: fn(T) -> Int) {
  require every x in a + b { weight(x) == 0 or a.count_of(x) == b.count_of(x) }
  claim a.sum(weight) == b.sum(weight)

  prove is_permutation(a.filter(x => weight(x) != 0), b.filter(x => weight(x) != 0))

  permutation_sum(a.filter(x => weight(x) != 0), b.filter(x => weight(x) != 0), weight)
}
