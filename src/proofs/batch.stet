// The lemmas for proving that the batch is enough, and no more than enough.
part of batch

spec fn ascends(stops: [Size]) -> Bool {
  every j in 0..stops.size {
    every i in 0..j { stops[i] <= stops[j] }
  }
}

proof fn only_one_order(a: [Size], b: [Size]) {
  require is_permutation(a, b), ascends(a), ascends(b)
  claim a == b

  permutation_sorted(a, b, (x, y) => x < y)
}

proof fn at_gaps_of_stops(kept: [Letter?], letters: [Letter]) {
  claim at_gaps(kept, letters.map(letter => letter.stop))
    == at_gaps(kept, letters).map(letter => letter.stop)
}

proof fn at_gaps_ascend(kept: [Letter?], stops: [Size]) {
  require kept.size <= stops.size, ascends(stops)
  claim ascends(at_gaps(kept, stops))
  claim every stop in at_gaps(kept, stops) { kept.size > 0 and stop <= stops[kept.size - 1] }

  if kept.size > 0 { at_gaps_ascend(kept[..kept.size - 1], stops) }
}

// If two lists agree outside the gaps, whatever one has more of is in the gaps.
proof fn gaps_hold_the_difference(kept: [Letter?], a: [Size], b: [Size]) {
  require kept.size <= a.size, kept.size <= b.size
  require every place in 0..kept.size { kept[place] is none or a[place] == b[place] }
  claim every stop: Size {
    at_gaps(kept, a).count_of(stop) - at_gaps(kept, b).count_of(stop)
      == a[..kept.size].count_of(stop) - b[..kept.size].count_of(stop)
  }

  if kept.size > 0 { gaps_hold_the_difference(kept[..kept.size - 1], a, b) }
}

proof fn same_at_gaps(kept: [Letter?], a: [Size], b: [Size]) {
  require kept.size <= a.size, kept.size <= b.size, at_gaps(kept, a) == at_gaps(kept, b)
  claim every place in 0..kept.size { kept[place] is not none or a[place] == b[place] }

  if kept.size > 0 { same_at_gaps(kept[..kept.size - 1], a, b) }
}
