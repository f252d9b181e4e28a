// Lemmas that count leaves, for the bounds on a transaction's pages and on the map's.
part of block_map

proof fn flat_size_bounds(leaves: [List<Extent>], least: Int, most: Int) {
  require every leaf in leaves { least <= leaf.size <= most }
  claim least * leaves.size <= flat(leaves).size <= most * leaves.size

  if leaves.size > 0 { flat_size_bounds(leaves[1..], least, most) }
}

// Of the leaves around a span, all but the first and the last are wholly inside it.
proof fn inner_leaves_overlap(leaves: [List<Extent>], first: Int, end: Int, span: Span) {
  require are_ordered(leaves), are_around(leaves, first, end, span), first + 2 < end
  claim flat(leaves[first + 1..end - 1]).size <= count_in(flat(leaves), span)

  spec inner = flat(leaves[first + 1..end - 1])
  key_divides(leaves, first + 1)
  key_divides(leaves, end - 1)
  prove every extent in inner { extent.overlaps(span) }
  prove count_in(inner, span) == inner.size
}

// Each inner leaf is at least half full, so there can't be many around a span with few extents.
proof fn few_leaves_around(
  leaves: [List<Extent>],
  first: Int,
  end: Int,
  span: Span,
  layout: Layout,
) {
  require are_ordered(leaves), are_around(leaves, first, end, span), are_full_enough(leaves, layout)

  spec count = count_in(flat(leaves), span)
  spec size = flat(leaves[first..end]).size
  spec most = layout.max_leaf_extents()
  claim if count <= most { end - first <= 4 and size <= 4 * most }
  claim if count < layout.min_leaf_extents() { end - first <= 2 and size <= 2 * most }

  flat_size_bounds(leaves[first..end], 0, most)
  if first + 2 < end {
    inner_leaves_overlap(leaves, first, end, span)
    flat_size_bounds(leaves[first + 1..end - 1], layout.min_leaf_extents(), most)
  }
}

proof fn few_new_leaves(size: Int, most: Int) {
  require size >= 0, most > 0
  claim if size <= short_replace_pages * most { size.ceil_div(most) <= short_replace_pages }
  claim if size <= long_replace_pages * most { size.ceil_div(most) <= long_replace_pages }
}

// The last `count` leaves to be vacated are among the pages that have changed.
spec fn BlockMap.has_fresh_vacancies(self, count: Int) -> Bool {
  count <= @vacant.size
    and every i in @vacant.size - count..@vacant.size { @changed.has(@vacant[i]) }
}

// A map of several leaves has at least half a leaf's worth of extents for each.
proof fn leaves_need_extents(map: BlockMap) {
  require map.is_valid()
  claim map.index.size <= 1 or map.index.size * map.layout.min_leaf_extents() <= map.all().size

  if map.index.size > 1 {
    flat_size_bounds(map.used(), map.layout.min_leaf_extents(), map.layout.max_leaf_extents())
  }
}
