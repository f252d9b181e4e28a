// Lemmas about putting new leaves in place of some old ones.
part of block_map

// The whole list, with these extents in place of leaves first..end.
spec fn with_middle(leaves: [List<Extent>], first: Int, end: Int, middle: [Extent]) -> [Extent] {
  require 0 <= first <= end <= leaves.size

  flat(leaves[..first]) + middle + flat(leaves[end..])
}

proof fn middle_takes_next(leaves: [List<Extent>], first: Int, end: Int, middle: [Extent]) {
  require 0 <= first <= end < leaves.size
  claim with_middle(leaves, first, end, middle)
    == with_middle(leaves, first, end + 1, middle + leaves[end])
}

proof fn middle_takes_previous(leaves: [List<Extent>], first: Int, end: Int, middle: [Extent]) {
  require 0 < first <= end <= leaves.size
  claim with_middle(leaves, first, end, middle)
    == with_middle(leaves, first - 1, end, leaves[first - 1] + middle)
}

// Splicing just the extents around a span has the effect of splicing them all.
proof fn splice_in_middle(
  front: [Extent],
  middle: [Extent],
  back: [Extent],
  span: Span,
  inside: [Extent],
  now: [Extent],
) {
  require is_ordered(front + middle + back), span.can_hold(inside)
  require all_end_by(front, span.file, span.start), all_start_from(back, span.file, span.end)
  require is_splice(now, middle, span, inside)
  claim is_splice(front + now + back, front + middle + back, span, inside)

  prove every extent in now { all_end_by(front, extent.file, extent.start) } by {
    prove maps(now, Link { file: extent.file, at: extent.start, block: extent.block })
  }

  prove every extent in now {
    all_start_from(back, extent.file, extent.start + extent.count)
  } by {
    prove maps(now, Link {
      file: extent.file,
      at: extent.start + extent.count - 1,
      block: extent.block + extent.count - 1,
    })
  }
}

// The same goes for splicing just the leaves around it.
proof fn splice_in_leaves(
  leaves: [List<Extent>],
  first: Int,
  end: Int,
  span: Span,
  inside: [Extent],
  now: [Extent],
) {
  require are_ordered(leaves), are_around(leaves, first, end, span), span.can_hold(inside)
  require is_splice(now, flat(leaves[first..end]), span, inside)
  claim is_splice(with_middle(leaves, first, end, now), flat(leaves), span, inside)

  other_leaves_miss(leaves, first, end, span)
  splice_in_middle(
    flat(leaves[..first]),
    flat(leaves[first..end]),
    flat(leaves[end..]),
    span,
    inside,
    now,
  )
}

// Sharing extents evenly among as few leaves as possible leaves each at least half full.
proof fn share_is_even(size: Int, least: Int, count: Int, i: Int) {
  require least > 0, size > 0, count == size.ceil_div(2 * least), 0 <= i < count

  spec share = size * (i + 1) / count - size * i / count
  claim 0 < share <= 2 * least and (share >= least or (count == 1 and size < least))
  claim 0 <= size * i / count and size * (i + 1) / count <= size
}

// These are the leaves that the index has from `first` on.
spec fn BlockMap.are_leaves_from(self, first: Int, leaves: [Size]) -> Bool {
  0 <= first <= @index.entries().size - leaves.size
    and every i in 0..leaves.size { leaves[i] == @index.entries()[first + i].value }
}

proof fn joined_is_flat(map: BlockMap, first: Int, leaves: [Size]) {
  require map.are_leaves_from(first, leaves)
  claim leaves.map(leaf => map.extents_of(leaf)) == map.used()[first..first + leaves.size]
}

// A leaf that begins with this extent belongs at that place in the index.
spec fn is_place_for(leaves: [List<Extent>], at: Int, extent: Extent) -> Bool {
  0 <= at <= leaves.size
    and (every leaf in leaves { leaf.size > 0 })
    and (at == 0 or not leaves[at - 1][0].starts_from(extent.file, extent.start))
    and (at == leaves.size or leaves[at][0].starts_from(extent.file, extent.start + 1))
}

proof fn goes_between(front: [List<Extent>], back: [List<Extent>], middle: [Extent]) {
  require middle.size > 0, is_ordered(flat(front) + middle + flat(back))
  require every leaf in front + back { leaf.size > 0 }
  claim is_place_for(front + back, front.size, middle[0])
}
