// Shows that lining paragraphs up neither loses a figure nor counts one twice.
part of compare

proof fn gains_add_up(groups: [Group], rest: Unsettled, passages: [Passage], figure: Figure) {
  require is_partition(groups, rest.before.size, rest.after.size), passages.size == groups.size
  require every i, group in groups {
    are_at(passages[i].before, rest.before, group.before)
      and are_at(passages[i].after, rest.after, group.after)
  }

  claim passages.sum(passage => passage.gain_of(figure)) == gain(rest.before, rest.after, figure)

  flat_map_same(
    groups,
    group => group.before,
    groups.map(group => group.before),
    positions => positions,
  )
  flat_map_same(
    groups,
    group => group.after,
    groups.map(group => group.after),
    positions => positions,
  )
  side_adds_up(
    groups.map(group => group.before),
    passages.map(passage => passage.before),
    rest.before,
    figure,
  )
  side_adds_up(
    groups.map(group => group.after),
    passages.map(passage => passage.after),
    rest.after,
    figure,
  )
}

spec fn are_at(picked: [Paragraph], all: [Paragraph], positions: [Size]) -> Bool {
  picked.size == positions.size and every i, at in positions { all.get(at) == picked[i] }
}

// `picks` has the paragraphs at each group's `places`, on one side.
proof fn side_adds_up(
  places: [List<Size>],
  picks: [List<Paragraph>],
  all: [Paragraph],
  figure: Figure,
) {
  require has_each_once(places.flat_map(positions => positions), all.size),
    picks.size == places.size
  require all.size <= 1 << 56
  require every i, positions in places { are_at(picks[i], all, positions) }
  claim picks.sum(picked => times_given(picked, figure)) == times_given(all, figure)

  spec flat = places.flat_map(positions => positions)

  prove picks.sum(picked => times_given(picked, figure))
    == places.sum(positions => positions.sum(at => times_at(all, at, figure)))
  sum_by_pieces(flat, places, at => times_at(all, at, figure))
  each_once_adds_up(flat, all.size, at => times_at(all, at, figure))
}

proof fn each_once_adds_up(positions: [Size], size: Int, weight: fn(Int) -> Int) {
  require has_each_once(positions, size), 0 <= size <= 1 << 56
  claim positions.sum(at => weight(at)) == range_list(0, size).sum(weight)

  sum_below(positions, size, size, weight)
}

// By induction, over the positions below `end`.
proof fn sum_below(positions: [Size], size: Int, end: Int, weight: fn(Int) -> Int) {
  require has_each_once(positions, size), 0 <= end <= size <= 1 << 56
  decreases end
  claim positions.sum(at => if at < end { weight(at) } else { 0 }) == range_list(0, end).sum(weight)

  if end > 0 {
    sum_below(positions, size, end - 1, weight)
    one_more(positions, end - 1, weight)
  }
}

proof fn one_more(positions: [Size], end: Size, weight: fn(Int) -> Int) {
  claim positions.sum(at => if at < end + 1 { weight(at) } else { 0 })
    == positions.sum(at => if at < end { weight(at) } else { 0 })
      + positions.count_of(end) * weight(end)
}

spec fn times_at(all: [Paragraph], at: Int, figure: Figure) -> Int {
  if all.get(at) is some(p) { p.content.figures.count_of(figure) } else { 0 }
}

proof fn completion_is_partition(
  groups: [Group],
  gone: [Size],
  come: [Size],
  ordered: [Group],
  before_size: Int,
  after_size: Int,
) {
  require has_each_once(groups.flat_map(group => group.before) + gone, before_size)
  require has_each_once(groups.flat_map(group => group.after) + come, after_size)
  require is_permutation(
    ordered,
    groups + gone.map(at => Group { before: [at] }) + come.map(at => Group { after: [at] }),
  )
  claim is_partition(ordered, before_size, after_size)

  spec all = groups + gone.map(at => Group { before: [at] }) + come.map(at => Group { after: [at] })
  prove every at: Size {
    ordered.flat_map(group => group.before).count_of(at) == Int(at < before_size)
  } by {
    count_in_pieces(ordered, group => group.before, at)
    count_in_pieces(groups, group => group.before, at)
    permutation_sum(ordered, all, group => group.before.count_of(at))
  }

  prove every at: Size {
    ordered.flat_map(group => group.after).count_of(at) == Int(at < after_size)
  } by {
    count_in_pieces(ordered, group => group.after, at)
    count_in_pieces(groups, group => group.after, at)
    permutation_sum(ordered, all, group => group.after.count_of(at))
    prove gone.map(p => Group { before: [p] }).sum(group => group.after.count_of(at)) == 0
    prove come.map(p => Group { after: [p] }).sum(group => group.after.count_of(at))
      == come.count_of(at)
    count_of_concat(groups.flat_map(group => group.after), come, at)
  }
}

proof fn count_in_pieces<T: Exact, U: Exact>(all: [T], piece: fn(T) -> List<U>, item: U) {
  claim all.flat_map(piece).count_of(item) == all.sum(each => piece(each).count_of(item))
}
