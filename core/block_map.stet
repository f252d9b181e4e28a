// The block maps of all the files: one list of extents, in order of file and start.
//
// The list is split into leaves of one page each. Pages are in no order on the device, and the
// index that orders them is only in memory. So a change rewrites a few leaves, and nothing above
// them.
part proofs/counts, proofs/leaves, proofs/replace

import sorted { SortedMap }
import ./budget { is_short, long_replace_pages, replace_pages, short_replace_pages }
import ./error { VolumeError }
import ./extent {
  Extent, FileId, Link, Span, all_end_by, all_start_from, count_in, count_is_at_most_blocks,
  is_ordered, is_splice, maps, spliced,
}
import ./layout { Layout, extent_size, page_head_size }
import ./page { Page, are_pages_of }

const count_at = 4

type Position = (FileId, Size)

pub type BlockMap {
  pub readonly layout: Layout,
  // A leaf's place in this list is its page's place on the device. Vacant leaves are empty.
  leaves: List<List<Extent>> = [],
  vacant: List<Size> = [],
  // Finds a leaf by the position of its first extent.
  index: SortedMap<Position, Size> = SortedMap.new(),
  changed: List<Size> = [],
}

pub fn BlockMap.new(layout: Layout) -> BlockMap {
  claim result.is_valid()
    and result.has_page_for_each_leaf()
    and result.all().size == 0
    and result.changed_pages() == 0

  BlockMap { layout }
}

// How many of the device's leaf pages have ever been used.
pub fn BlockMap.leaf_count(self) -> Size { @leaves.size }

// Returns the parts of extents that are in the span, in order.
pub fn BlockMap.extents(self, span: Span) -> List<Extent> {
  proved require @is_valid(), span.start <= span.end
  claim span.is_filled_by(result, @all())
  claim span.can_hold(result) and result.size == count_in(@all(), span)

  @first_extents(span, Int.max_value())
}

pub fn BlockMap.all_extents(self) -> List<Extent> {
  proved require @is_valid()
  claim result == @all()

  @joined(@index.values())
}

// Returns how far a `replace` can reach from the start of the span, which may be all of it.
pub fn BlockMap.reach(self, span: Span) -> Size {
  proved require @is_valid(), span.start < span.end
  claim 0 < result <= span.end - span.start
  claim count_in(@all(), Span { ..span, end: span.start + result }) <= @layout.max_leaf_extents()

  most = @layout.max_leaf_extents()
  excess = @first_extents(span, most + 1).get(most)
  (excess?.start else span.end) - span.start
}

// Puts `inside` in place of the span's extents. Neither may be more than a full leaf's worth.
pub fn BlockMap.replace(edit self, span: Span, inside: [Extent]) {
  proved require @is_valid(), span.can_hold(inside)
  proved require span.end - span.start <= @layout.max_leaf_extents()
    or max(count_in(@all(), span), inside.size) <= @layout.max_leaf_extents()
  claim @is_valid() and is_splice(@all(), (old self).all(), span, inside)

  spec most = (old @layout).max_leaf_extents()
  spec pages = replace_pages(span, old @layout)
  claim @changed_pages() <= (old self).changed_pages() + pages

  // The layout's pages are enough for an extent on every block, and a leaf's worth more.
  claim if (old self).has_page_for_each_leaf() and @all().size <= @layout.blocks + most {
    @has_page_for_each_leaf()
  } by {
    leaves_need_extents(self)
  }

  spec used = @used()
  spec var first = @first_around(span)
  spec end = @end_around(span)
  proof keys_are_around(self, span)
  proof few_leaves_around(used, first, end, span, @layout)
  proof count_is_at_most_blocks(@all(), span)
  proof count_is_at_most_blocks(inside, span)
  var leaves = @leaves_around(span).map((_, leaf) => leaf)
  prove @are_leaves_from(first, leaves) and leaves.size == end - first
  if leaves is [leaf] and @replace_in_leaf(leaf, span, inside, proof_only(first)) { return }

  var extents = spliced(@joined(leaves), span, inside)
  spec all = with_middle(used, first, end, extents)
  prove is_splice(all, @all(), span, inside) by {
    joined_is_flat(self, first, leaves)
    splice_in_leaves(used, first, end, span, inside, extents)
  }

  // What's left is too little for a leaf, so it shares with a neighbor.
  if extents.size < @layout.min_leaf_extents() and not leaves.is_empty() {
    if @leaf_after(leaves[leaves.size - 1]) is some(next) {
      prove end < used.size and @leaves[next] == used[end]
      proof middle_takes_next(used, first, end, extents)
      extents.extend(@leaves[next])
      leaves.push(next)
    } else if @leaf_before(leaves[0]) is some(previous) {
      prove first > 0 and @leaves[previous] == used[first - 1]
      proof middle_takes_previous(used, first, end, extents)
      extents = @leaves[previous] + extents
      leaves.insert(0, previous)
      spec first -= 1
    }
  }

  prove @are_leaves_from(first, leaves)
  prove all == with_middle(used, first, first + leaves.size, extents)
  prove leaves.size <= long_replace_pages and extents.size <= long_replace_pages * most
  prove if is_short(span, @layout) {
    leaves.size <= short_replace_pages and extents.size <= short_replace_pages * most
  }

  proof few_new_leaves(extents.size, most)
  @refill(leaves, extents, proof_only(first))
}

// Does a `replace` that only this leaf is around, unless that would leave it too full or too empty.
// With large blocks a leaf has thousands of extents, so this splices just those that touch the
// span.
fn BlockMap.replace_in_leaf(
  edit self,
  leaf: Size,
  span: Span,
  inside: [Extent],
  at: ProofOnly<Int>,
) -> Bool {
  proved require @is_valid(), span.can_hold(inside), @are_leaves_from(at, [leaf])
  proved require are_around(@used(), at, at + 1, span)
  claim result or identical(self, old self)
  claim if result {
    @is_valid() and is_splice(@all(), (old self).all(), span, inside)
  }

  claim @changed.size <= (old @changed).size + 1 and @leaves.size == (old @leaves).size

  spec used = @used()
  spec held = @leaves[leaf]
  prove held == used[at] and flat(used[at..at + 1]) == held
  prove is_ordered(held) by { flat_in_three(used, at, at + 1) }

  (first, end) = touching(@leaves[leaf], span)
  middle = spliced(@leaves[leaf][first..end], span, inside)
  size = @leaves[leaf].size - (end - first) + middle.size
  least = if @index.size == 1 { 1 } else { @layout.min_leaf_extents() }
  if not least <= size <= @layout.max_leaf_extents() { return false }

  spec now = held[..first] + middle + held[end..]
  prove is_splice(now, held, span, inside) by {
    splice_in_middle(held[..first], held[first..end], held[end..], span, inside, middle)
  }

  proof splice_in_leaves(used, at, at + 1, span, inside, now)
  proof goes_between(used[..at], used[at + 1..], now)
  @edit_leaf(leaf, first, end, middle, at)
  prove @used() == used[..at] + [now] + used[at + 1..]
  prove @all() == with_middle(used, at, at + 1, now)
  true
}

// Returns where the extents that are in the span, or next to it, start and end.
fn touching(extents: [Extent], span: Span) -> (Size, Size) {
  proved require is_ordered(extents), span.start <= span.end
  claim result.0 <= result.1 <= extents.size
  claim all_end_by(extents[..result.0], span.file, span.start)
  claim all_start_from(extents[result.1..], span.file, span.end)

  first = extents.partition_point(each => (each.file, each.end()) < (span.file, span.start))
  end = extents.partition_point(each => (each.file, each.start) <= (span.file, span.end))
  (first, end)
}

// Vacates some neighboring leaves, which start at `first` in the index, and shares the extents
// evenly among as few new ones as possible.
fn BlockMap.refill(edit self, leaves: [Size], extents: [Extent], first: ProofOnly<Int>) {
  proved require @is_valid(), @are_leaves_from(first, leaves)
  proved require extents.size <= long_replace_pages * @layout.max_leaf_extents()
  spec used = (old self).used()
  spec end = first + leaves.size
  proved require is_ordered(with_middle(@used(), first, first + leaves.size, extents))
  proved require leaves.size == @used().size
    or (leaves.size > 0 and extents.size >= @layout.min_leaf_extents())
  claim @is_valid() and @all() == with_middle(used, first, end, extents)
  claim @changed.size
    <= (old @changed).size + max(leaves.size, extents.size.ceil_div(@layout.max_leaf_extents()))
  claim @leaves.size <= max((old @leaves).size, @index.size)

  for left, leaf in reverse leaves {
    invariant @is_indexed() and @used() == used[..first + left] + used[end..]
    invariant @are_leaves_from(first, leaves[..left])
    invariant @has_fresh_vacancies(leaves.size - left)

    @vacate(leaf, proof_only(first + left))
  }

  count = extents.size.ceil_div(@layout.max_leaf_extents())
  spec var added: [List<Extent>] = []
  for i in 0..count {
    invariant @is_indexed() and @used() == used[..first] + added + used[end..] and added.size == i
    invariant @changed.size <= (old @changed).size + max(leaves.size, i)
    invariant @has_fresh_vacancies(leaves.size - i)
    invariant flat(added).is_prefix_of(extents)
    invariant flat(added).size == if i == 0 { 0 } else { extents.size * i / max(count, 1) }
    invariant every leaf in added {
      0 < leaf.size <= @layout.max_leaf_extents()
        and (leaf.size >= @layout.min_leaf_extents() or (count == 1 and leaves.size == used.size))
    }

    proof share_is_even(extents.size, @layout.min_leaf_extents(), count, i)
    share = extents[extents.size * i / count..extents.size * (i + 1) / count]
    proof goes_between(used[..first] + added, used[end..], extents[extents.size * i / count..])
    @add_leaf(share, proof_only(first + i))
    spec added += [share]
  }

  prove flat(added) == extents
}

pub fn BlockMap.has_page_for_each_leaf(self) -> Bool { @leaves.size <= @layout.leaf_pages() }

pub fn BlockMap.changed_pages(self) -> Size { @changed.size }

// Returns the pages that have changed since the last call.
pub fn BlockMap.take_changes(edit self) -> List<Page> {
  // One leaf too many would be written over a file's data.
  require @has_page_for_each_leaf()
  proved require @has_page_for_each_leaf(), @is_valid(), @layout.has_data_blocks()
  claim are_pages_of(result, @layout)
  claim result.size == (old self).changed_pages() and @changed_pages() == 0

  replace(edit @changed, []).map(leaf => @encode(leaf))
}

fn BlockMap.first_extents(self, span: Span, limit: Int) -> List<Extent> {
  spec all = @all()
  proved require @is_valid(), span.start <= span.end, limit >= 0
  claim span.can_hold(result) and result.size == min(limit, count_in(all, span))
  claim if result.size < limit { span.is_filled_by(result, all) }
  claim if result.last() is some(last) {
    count_in(all, Span { ..span, end: last.start }) < result.size
  }

  spec used = @used()
  spec first_leaf = @first_around(span)
  spec end_leaf = @end_around(span)
  var found = List<Extent>()
  around = @leaves_around(span)
  proof {
    keys_are_around(self, span)
    other_leaves_miss(used, first_leaf, end_leaf, span)
    flat_in_three(used, first_leaf, end_leaf)
    skip_misses([], all, 0, flat(used[..first_leaf]).size, span)
  }

  for done, entry in around {
    invariant found.size <= limit
      and first_leaf + done <= end_leaf
      and _rest.is_valid()
      and _rest.remaining() == @index.entries()[first_leaf + done..end_leaf]

    invariant has_found(found, all, flat(used[..first_leaf + done]).size, span)

    leaf = @leaves[entry.value]
    first = leaf.partition_point(each => (each.file, each.end()) <= (span.file, span.start))
    spec offset = flat(used[..first_leaf + done]).size
    proof {
      prove leaf == used[first_leaf + done]
      leaf_in_flat(used, first_leaf + done)
      prove every i in offset..offset + leaf.size { all[i] == leaf[i - offset] }
      skip_misses(found, all, offset, offset + first, span)
    }

    for i, extent in leaf[first..] {
      invariant found.size <= limit and has_found(found, all, offset + first + i, span)

      spec seen = offset + first + i
      prove extent == all[seen] and not extent.ends_by(span.file, span.start)

      proof found_so_far(found, all, seen, span)
      if found.size == limit { return found }
      part = extent.within(span) else {
        proof {
          skip_misses(found, all, seen, all.size, span)
          found_so_far(found, all, all.size, span)
        }

        return found
      }

      proof add_part(found, all, seen, span, part)
      found.push(part)
    }
  }

  proof {
    skip_misses(found, all, flat(used[..end_leaf]).size, all.size, span)
    found_so_far(found, all, all.size, span)
  }

  found
}

// Returns the leaves that hold the span's extents, and any that touch its ends. There's always at
// least one, unless the map is empty.
fn BlockMap.leaves_around(self, span: Span) -> sorted.Iter<Position, Size> {
  proved require @is_indexed(), span.start <= span.end
  claim result.is_valid() and not result.is_reversed()
  claim result.entries() == @index.entries()[@first_around(span)..@end_around(span)]

  before = @index.iter().less_than((span.file, span.start)).descending().first()
  first = before?.key else @index.first()?.key else return @index.iter()
  proof range_is_around(self, span, first)
  @index.iter().at_least(first).at_most(max(first, (span.file, span.end)))
}

fn BlockMap.leaf_after(self, leaf: Size) -> Size? {
  proved require @is_indexed(), @extents_of(leaf).size > 0
  spec entries = @index.entries()
  claim every i in 0..entries.size {
    if entries[i].value == leaf { result == entries.get(i + 1)?.value }
  }

  @index.iter().greater_than(@key(leaf)).first()?.value
}

fn BlockMap.leaf_before(self, leaf: Size) -> Size? {
  proved require @is_indexed(), @extents_of(leaf).size > 0
  spec entries = @index.entries()
  claim every i in 0..entries.size {
    if entries[i].value == leaf { result == entries.get(i - 1)?.value }
  }

  @index.iter().less_than(@key(leaf)).descending().first()?.value
}

fn BlockMap.joined(self, leaves: [Size]) -> List<Extent> {
  proved require every leaf in leaves { leaf < @leaves.size }
  claim result == flat(leaves.map(leaf => @extents_of(leaf)))

  var extents = List<Extent>()
  for leaf in leaves { extents.extend(@leaves[leaf]) }
  extents
}

fn BlockMap.key(self, leaf: Size) -> Position {
  proved require @extents_of(leaf).size > 0

  (@leaves[leaf][0].file, @leaves[leaf][0].start)
}

// `at` is the leaf's place in the index.
fn BlockMap.vacate(edit self, leaf: Size, at: ProofOnly<Int>) {
  proved require @is_indexed(), @are_leaves_from(at, [leaf])
  claim @is_indexed() and @used() == (old self).used().without(at)
  claim @index.entries() == (old @index).entries().without(at)
  claim @leaves.size == (old @leaves).size and @vacant == old @vacant + [leaf]
  claim @changed == if (old @changed).has(leaf) { old @changed } else { old @changed + [leaf] }

  _ = @index.remove(@key(leaf))
  @leaves[leaf].clear()
  @vacant.push(leaf)
  _ = @changed.push_unique(leaf)
}

// The leaf that was vacated last is used first, since its page has to be written anyway.
fn BlockMap.add_leaf(edit self, extents: [Extent], at: ProofOnly<Int>) {
  proved require @is_indexed(),
    0 < extents.size <= @layout.max_leaf_extents(),
    is_place_for(@used(), at, extents[0])
  claim @is_indexed() and @used() == (old self).used()[..at] + [extents] + (old self).used()[at..]
  claim @vacant == (old @vacant)[..max((old @vacant).size - 1, 0)]
  claim @leaves.size == max((old @leaves).size, @index.size)
  claim @changed.size <= (old @changed).size + 1
  claim if (old @vacant).last() is some(last) and (old @changed).has(last) {
    @changed == old @changed
  }

  proof key_goes_at(@index.entries(), (extents[0].file, extents[0].start), at)
  leaf = @vacant.pop() else @new_leaf()
  @leaves[leaf].extend(extents)
  @put_in_index(leaf)
}

// Puts `middle` in place of the leaf's extents from `first` to `end`.
//
// It edits the list where it is. Going through `vacate` and `add_leaf` would either copy the whole
// leaf, or move its list out and back. Vacant leaves would then give up their memory, which made an
// exchange of a million extents about 15% slower.
fn BlockMap.edit_leaf(
  edit self,
  leaf: Size,
  first: Size,
  end: Size,
  take middle: List<Extent>,
  at: ProofOnly<Int>,
) {
  proved require @is_indexed(), @are_leaves_from(at, [leaf]), first <= end <= @extents_of(leaf).size
  spec used = (old self).used()
  spec now = used[at][..first] + old middle + used[at][end..]
  proved require 0 < now.size <= @layout.max_leaf_extents(),
    is_place_for(used.without(at), at, now[0])
  claim @is_indexed() and @used() == used[..at] + [now] + used[at + 1..]
  claim @changed.size <= (old @changed).size + 1 and @leaves.size == (old @leaves).size

  _ = @index.remove(@key(leaf))
  prove @index.entries() == (old @index).entries().without(at)
  prove @used() == used.without(at)
  proof key_goes_at(@index.entries(), (now[0].file, now[0].start), at)
  @leaves[leaf].replace_range(first, end, middle)
  prove @leaves[leaf] == now
  @put_in_index(leaf)

  // Only the leaf's own entry has changed.
  spec entries = (old @index).entries()
  spec entry = sorted.Entry { key: (now[0].file, now[0].start), value: leaf }
  prove @index.entries() == entries[..at] + [entry] + entries[at + 1..]
  prove every i in 0..entries.size { i == at or entries[i].value != leaf }
}

// Indexes a leaf that has new extents, and has the next transaction log its page.
fn BlockMap.put_in_index(edit self, leaf: Size) {
  proved require @extents_of(leaf).size > 0

  _ = @index.put(@key(leaf), leaf)
  _ = @changed.push_unique(leaf)
}

fn BlockMap.new_leaf(edit self) -> Size {
  @leaves.push([])
  @leaves.size - 1
}

fn BlockMap.encode(self, leaf: Size) -> Page {
  proved require leaf < @leaves.size, @leaves[leaf].size <= @layout.max_leaf_extents()
  proved require @layout.has_data_blocks(), @has_page_for_each_leaf()
  claim result.home < @layout.first_data_block() and result.bytes.size == @layout.block_size

  var page = Page.blank(@layout.first_leaf_page() + leaf, @layout.block_size)
  page.bytes.store_le32(count_at, u32(@leaves[leaf].size))
  for i, extent in @leaves[leaf] {
    at = page_head_size + i * extent_size
    page.bytes.store_le32(at, extent.file)
    page.put(at + 4, extent.start)
    page.put(at + 12, extent.block)
    page.put(at + 20, extent.count)
  }

  page
}

// Reads the first `leaf_count` leaves from the device.
pub fn BlockMap.load(layout: Layout, leaf_count: Size) -> BlockMap {
  claim if succeeds {
    result.is_valid()
      and result.layout == layout
      and result.changed_pages() == 0
      and result.has_page_for_each_leaf()
  }

  if leaf_count > layout.leaf_pages() { fail damaged() }
  var map = BlockMap { layout }
  for leaf in 0..leaf_count {
    invariant map.is_indexed() and map.leaves.size == leaf

    map.leaves.push(decode(layout, Page.load(layout.first_leaf_page() + leaf, layout.block_size)))
    if map.leaves[leaf].is_empty() {
      map.vacant.push(leaf)
    } else if map.index.put(map.key(leaf), leaf) is not none {
      fail damaged()
    }
  }

  if not map.is_well_formed() { fail damaged() }
  map
}

fn decode(layout: Layout, page: Page) -> List<Extent> fails VolumeError {
  claim if succeeds { result.size <= layout.max_leaf_extents() }

  count = Int(page.bytes.load_le32(count_at))
  if count > layout.max_leaf_extents() { fail damaged() }
  List.filled_by(count, i => {
    at = page_head_size + i * extent_size
    Extent {
      file: page.bytes.load_le32(at),
      start: page.get(at + 4),
      block: page.get(at + 12),
      count: page.get(at + 20),
    }
  })
}

// Whether the extents are in order with no overlap, and the leaves are full enough.
fn BlockMap.is_well_formed(self) -> Bool {
  proved require @is_indexed()
  spec used = @used()
  claim if result { is_ordered(@all()) }
  claim if result and used.size > 1 {
    every leaf in used { leaf.size >= @layout.min_leaf_extents() }
  }

  var end: (FileId, Int) = (0, 0)
  for done, entry in @index.iter() {
    invariant done <= used.size
      and _rest.is_valid()
      and _rest.remaining() == @index.entries()[done..]
    invariant is_ordered(flat(used[..done])) and all_end_by(flat(used[..done]), end.0, end.1)
    invariant used.size <= 1
      or every leaf in used[..done] { leaf.size >= @layout.min_leaf_extents() }

    leaf = @leaves[entry.value]
    if leaf.size < @layout.min_leaf_extents() and @index.size > 1 { return false }
    for i, extent in leaf {
      invariant is_ordered(flat(used[..done]) + leaf[..i])
        and all_end_by(flat(used[..done]) + leaf[..i], end.0, end.1)

      if not extent.is_sane() or (extent.file, Int(extent.start)) < end { return false }
      end = (extent.file, extent.end())
    }
  }

  true
}

fn damaged() -> VolumeError { :damaged("the block map") }

// Every file's extents.
pub spec fn BlockMap.all(self) -> [Extent] { flat(@used()) }

// The leaves that are in use, in the index's order.
spec fn BlockMap.used(self) -> [List<Extent>] {
  @index.entries().map(entry => @extents_of(entry.value))
}

spec fn BlockMap.extents_of(self, leaf: Size) -> List<Extent> { @leaves.get(leaf) else [] }

pub spec fn BlockMap.is_valid(self) -> Bool {
  @is_indexed() and is_ordered(@all()) and are_full_enough(@used(), @layout)
}

// Each leaf is either vacant, or in the index under its first extent.
spec fn BlockMap.is_indexed(self) -> Bool {
  @index.is_valid()
    and (every entry in @index.entries() {
      entry.value < @leaves.size
        and @leaves[entry.value].size > 0
        and entry.key == (@leaves[entry.value][0].file, @leaves[entry.value][0].start)
    })
    and (every leaf in @vacant { leaf < @leaves.size and @leaves[leaf].size == 0 })
    and (every leaf in @leaves { leaf.size <= @layout.max_leaf_extents() })
    and (every leaf in @changed { leaf < @leaves.size })
    and @vacant.all_distinct(leaf => leaf)
    and @index.size + @vacant.size == @leaves.size
}

spec fn are_full_enough(leaves: [List<Extent>], layout: Layout) -> Bool {
  every leaf in leaves {
    0 < leaf.size <= layout.max_leaf_extents()
      and (leaves.size == 1 or leaf.size >= layout.min_leaf_extents())
  }
}
