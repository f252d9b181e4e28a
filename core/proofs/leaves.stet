// Lemmas about a list of extents that's split into leaves, and about finding a span in it.
part of block_map

// The leaves' extents, as one list.
spec fn flat(leaves: [List<Extent>]) -> [Extent] { leaves.flat_map(leaf => leaf) }

spec fn are_ordered(leaves: [List<Extent>]) -> Bool {
  is_ordered(flat(leaves)) and every leaf in leaves { leaf.size > 0 }
}

proof fn flat_in_three(leaves: [List<Extent>], first: Int, end: Int) {
  require 0 <= first <= end <= leaves.size
  claim flat(leaves) == flat(leaves[..first]) + flat(leaves[first..end]) + flat(leaves[end..])
  claim flat(leaves[..end]) == flat(leaves[..first]) + flat(leaves[first..end])
}

// Where one leaf's extents are in the whole list.
proof fn leaf_in_flat(leaves: [List<Extent>], at: Int) {
  require 0 <= at < leaves.size

  spec offset = flat(leaves[..at]).size
  claim flat(leaves[..at + 1]).size == offset + leaves[at].size <= flat(leaves).size
  claim every i in 0..leaves[at].size { flat(leaves)[offset + i] == leaves[at][i] }
}

// A leaf's first extent divides those of the earlier leaves from the rest.
proof fn key_divides(leaves: [List<Extent>], at: Int) {
  require are_ordered(leaves), 0 <= at < leaves.size
  claim all_end_by(flat(leaves[..at]), leaves[at][0].file, leaves[at][0].start)
  claim all_start_from(flat(leaves[at..]), leaves[at][0].file, leaves[at][0].start)
}

// Leaves first..end are the last that starts before the span, and those that start in it or at its
// end. If none starts before it, they begin with the map's first leaf.
spec fn are_around(leaves: [List<Extent>], first: Int, end: Int, span: Span) -> Bool {
  0 <= first <= end <= leaves.size
    and (first < end or leaves.size == 0)
    and (every leaf in leaves { leaf.size > 0 })
    and (first == 0 or not leaves[first][0].starts_from(span.file, span.start))
    and (end == leaves.size or leaves[end][0].starts_from(span.file, span.end))
    and every i in first + 1..end {
      leaves[i][0].starts_from(span.file, span.start)
        and not leaves[i][0].starts_from(span.file, span.end + 1)
    }
}

proof fn other_leaves_miss(leaves: [List<Extent>], first: Int, end: Int, span: Span) {
  require are_ordered(leaves), are_around(leaves, first, end, span)
  claim all_end_by(flat(leaves[..first]), span.file, span.start)
  claim all_start_from(flat(leaves[end..]), span.file, span.end)

  if end < leaves.size { key_divides(leaves, end) }
}

// `found` is what the first `seen` extents have in the span.
spec fn has_found(found: [Extent], all: [Extent], seen: Int, span: Span) -> Bool {
  opaque
  0 <= seen <= all.size
    and span.can_hold(found)
    and found.size == count_in(all[..seen], span)
    and (every link: Link {
      maps(found, link) == (maps(all[..seen], link) and span.has(link))
    })
    and (every i in seen..all.size { all_end_by(found, all[i].file, all[i].start) })
    and (found.last() is not some(last)
      or count_in(all, Span { ..span, end: last.start }) < found.size)
}

proof fn skip_misses(found: [Extent], all: [Extent], seen: Int, next: Int, span: Span) {
  require has_found(found, all, seen, span), 0 <= seen <= next <= all.size
  require every i in seen..next { not all[i].overlaps(span) }
  claim has_found(found, all, next, span)
}

proof fn add_part(found: [Extent], all: [Extent], seen: Int, span: Span, part: Extent) {
  require is_ordered(all), has_found(found, all, seen, span), 0 <= seen < all.size
  require part.is_part_of(all[seen], span)
  claim has_found(found + [part], all, seen + 1, span)

  spec front = Span { ..span, end: part.start }
  prove count_in(all[seen..], front) == 0
}

// What a search has found when it stops.
proof fn found_so_far(found: [Extent], all: [Extent], seen: Int, span: Span) {
  require has_found(found, all, seen, span)
  claim span.can_hold(found) and found.size <= count_in(all, span)
  claim if found.last() is some(last) {
    count_in(all, Span { ..span, end: last.start }) < found.size
  }

  claim if seen == all.size {
    span.is_filled_by(found, all) and found.size == count_in(all, span)
  }
}

proof fn counts_divide(entries: [sorted.Entry<Position, Size>], key: Position) {
  require sorted.is_ascending(entries)
  claim every i in 0..entries.size {
    (i < sorted.count_below(entries, key)) == (entries[i].key < key)
  }

  claim every i in 0..entries.size {
    (i < sorted.count_up_to(entries, key)) == (entries[i].key <= key)
  }

  if entries.size > 0 { counts_divide(entries[1..], key) }
}

// A new key that comes between two neighbors takes its place between them.
proof fn key_goes_at(entries: [sorted.Entry<Position, Size>], key: Position, at: Int) {
  require sorted.is_ascending(entries), 0 <= at <= entries.size
  require at == 0 or entries[at - 1].key < key, at == entries.size or key < entries[at].key
  claim sorted.count_below(entries, key) == at and sorted.count_up_to(entries, key) == at
}

proof fn keys_are_around(map: BlockMap, span: Span) {
  require map.is_indexed(), span.start <= span.end
  claim are_around(map.used(), map.first_around(span), map.end_around(span), span)

  counts_divide(map.index.entries(), (span.file, span.start))
  counts_divide(map.index.entries(), (span.file, span.end))
}

// The range of keys that `leaves_around` asks the index for.
proof fn range_is_around(map: BlockMap, span: Span, first: Position) {
  spec entries = map.index.entries()

  require map.is_indexed(), span.start <= span.end, entries.size > 0
  require first == entries[map.first_around(span)].key

  claim sorted.entries_up_to(sorted.entries_from(entries, first), max(first, (span.file, span.end)))
    == entries[map.first_around(span)..map.end_around(span)]

  spec rest = entries[map.first_around(span)..]
  counts_divide(entries, (span.file, span.start))
  counts_divide(entries, (span.file, span.end))
  counts_divide(entries, first)
  counts_divide(rest, max(first, (span.file, span.end)))
}

spec fn BlockMap.first_around(self, span: Span) -> Int {
  max(sorted.count_below(@index.entries(), (span.file, span.start)) - 1, 0)
}

spec fn BlockMap.end_around(self, span: Span) -> Int {
  max(sorted.count_up_to(@index.entries(), (span.file, span.end)), min(@index.entries().size, 1))
}
