// The whole blocks that an exchange has yet to trade.
//
// The root page holds this from an exchange's first transaction to its last. Each one trades the
// front of both spans and saves what's left, so after a crash no block is missed or traded twice.
import ./block_map { BlockMap }
import ./budget { replace_pages }
import ./extent { Extent, Link, Span, maps, moved, narrower_has_fewer, spliced }
import ./layout { Layout }
import ./ownership { fewer_extents_than_blocks, fits_device, has_same_blocks, swap_keeps_blocks }

pub data Trade { first: Span, second: Span }
  where first.file != second.file, first.end - first.start == second.end - second.start > 0

// Trades as many extents as one transaction can hold, and returns what's left. Where the stretch
// ends inside an extent of either file, that extent is split. A hole is traded by having no extent,
// so it costs nothing, however long it is.
pub fn Trade.advance(self, edit map: BlockMap) -> Trade? {
  proved require map.is_valid(), map.has_page_for_each_leaf(), fits_device(map.all(), map.layout)
  spec before = (old map).all()
  spec traded = @blocks() - (result?.blocks() else 0)
  claim map.is_valid() and map.layout == old map.layout

  // It fits in one transaction, and in the pages that are set aside for the map.
  claim map.has_page_for_each_leaf()
  claim map.changed_pages() <= (old map).changed_pages() + @most_pages(map.layout)

  // It trades at least one block from the front of the spans, and what's left is the rest of them.
  claim 0 < traded <= @blocks()
  claim if result is some(rest) {
    rest.first.end == @first.end and rest.second.end == @second.end
  }

  // Those blocks change places, and every other block of every file stays where it was.
  claim every link: Link {
    maps(map.all(), link) == maps(before, link.swapped(@first, @second, traded))
  }

  claim has_same_blocks(map.all(), before)

  // Readers can't tell that it has happened.
  claim every link: Link { shows(map.all(), result, link) == shows(before, self, link) }

  (first_reach, second_reach) = (map.reach(@first), map.reach(@second))
  count = min(first_reach, second_reach)
  first = Span { ..@first, end: @first.start + count }
  second = Span { ..@second, end: @second.start + count }
  proof narrower_has_fewer(before, first, Span { ..first, end: first.start + first_reach })
  proof narrower_has_fewer(before, second, Span { ..second, end: second.start + second_reach })

  into_first = moved(map.extents(second), second, first)
  into_second = moved(map.extents(first), first, second)

  // Between these two, the second span's extents are in both files.
  proof fewer_extents_than_blocks(before, map.layout)
  map.replace(first, into_first)
  map.replace(second, into_second)
  proof swap_keeps_blocks(map.all(), before, @first, @second, count)
  proof fewer_extents_than_blocks(map.all(), map.layout)

  if first.end == @first.end { return none }
  Trade {
    first: Span { ..@first, start: first.end },
    second: Span { ..@second, start: second.end },
  }
}

// Returns how many pages one step can change. It replaces some of both spans, which are as long as
// each other.
pub fn Trade.most_pages(self, layout: Layout) -> Size { 2 * replace_pages(@first, layout) }

// Returns the extents that the span will have when the trade is done. Readers go by these, so to
// them the exchange is whole from its first transaction.
pub fn Trade.extents_when_done(self, map: BlockMap, span: Span) -> List<Extent> {
  proved require map.is_valid(), span.start <= span.end
  claim span.can_hold(result)
  claim every link: Link {
    maps(result, link) == (span.has(link) and shows(map.all(), self, link))
  }

  (own, other) = if span.file == @first.file { (@first, @second) } else { (@second, @first) }
  here = Span { ..own, start: max(span.start, own.start), end: min(span.end, own.end) }
  if span.file != own.file or here.start >= here.end { return map.extents(span) }

  shift = other.start - own.start
  there = Span { ..other, start: here.start + shift, end: here.end + shift }
  spliced(map.extents(span), here, moved(map.extents(there), there, here))
}

pub spec fn Trade.has(self, link: Link) -> Bool { @first.has(link) or @second.has(link) }

pub spec fn Trade.blocks(self) -> Int { @first.end - @first.start }

// Whether readers see this link, when the map has these extents and this trade is still to do.
pub spec fn shows(extents: [Extent], trade: Trade?, link: Link) -> Bool {
  maps(extents, origin(trade, link))
}

// Where a link that will be here when the trade is done is now.
pub spec fn origin(trade: Trade?, link: Link) -> Link {
  if trade is some(left) { link.swapped(left.first, left.second, left.blocks()) } else { link }
}
