// The trades that an exchange has yet to do, and the block map as readers see it through them.
import ./block_map { BlockMap }
import ./budget { max_changed_pages }
import ./extent { Extent, FileId, Link, Span, all_end_by, is_ordered, maps, push_joined }
import ./ownership { fits_device, has_same_blocks }
import ./trade { Trade, origin, shows }

// A step usually changes one leaf of each file.
const usual_step_pages = 2

// One of the two spans that a trade had at first, and that trade's place in the backlog.
data Side { span: Span, trade: Size }

// The last trade is done first. The sides are in order, so that a reader can search them.
pub type Backlog { pub readonly trades: List<Trade> = [], sides: List<Side> = [] }
  claim are_in_order(@sides) and are_sides_of(@sides, @trades)

pub fn Backlog.new(trade: Trade? = none) -> Backlog {
  claim every link: Link { result.origin(link) == origin(trade, link) }
  claim every link: Link { result.has(link) == (trade is some(only) and only.has(link)) }
  claim result.trades.size <= 1 and result.trades.last() == trade

  only = trade else return Backlog {}
  var sides: List<Side> = [
    Side { span: only.first, trade: 0 },
    Side { span: only.second, trade: 0 },
  ]
  if only.second.file < only.first.file { sides.swap(0, 1) }
  Backlog { trades: [only], sides }
}

// Returns none if two of the trades share a block.
pub fn Backlog.of(take trades: List<Trade>) -> Backlog? {
  claim if result is some(backlog) { backlog.trades == old trades }

  var sides = List<Side>()
  for i, trade in trades {
    invariant are_sides_of(sides, trades[..i])
    invariant every side in sides { side.span.start < side.span.end }

    sides.push(Side { span: trade.first, trade: i })
    sides.push(Side { span: trade.second, trade: i })
  }

  sides.sort_by(side => (side.span.file, side.span.start))
  for i in 1..sides.size {
    if not sides[i - 1].span.ends_by(sides[i].span.file, sides[i].span.start) { return none }
  }

  Backlog { trades, sides }
}

pub fn Backlog.is_empty(self) -> Bool { @trades.is_empty() }

// Does as much as one transaction can hold, which is a long trade's next step, or up to a leaf's
// worth of short trades. `room` is how many leaf pages fit in what's left of the journal.
pub fn Backlog.advance(edit self, edit map: BlockMap, room: Int = max_changed_pages) {
  proved require map.is_valid(), map.has_page_for_each_leaf(), fits_device(map.all(), map.layout)
  proved require not @is_empty(), map.changed_pages() == 0
  claim map.changed_pages() <= max_changed_pages
  claim @blocks() < (old self).blocks()
  claim @has_kept(map, old self, old map)

  for done in 0..map.layout.max_leaf_extents() {
    // This is why the transaction never has too many pages.
    invariant @has_room_for_step(map)
    invariant @blocks() <= (old self).blocks() - done

    has_finished_one = @step(edit map)
    if not has_finished_one or not @has_room_for_step(map) { return }

    // If the next step is unlikely to fit, going on would leave the journal's end unused.
    if map.changed_pages() <= room < map.changed_pages() + usual_step_pages { return }
  }
}

// Whether there's another step, and the transaction has room for it.
fn Backlog.has_room_for_step(self, map: BlockMap) -> Bool {
  @trades.last() is some(next)
    and map.changed_pages() + next.most_pages(map.layout) <= max_changed_pages
}

// Does one step of the last trade, and returns whether that has finished it.
fn Backlog.step(edit self, edit map: BlockMap) -> Bool {
  proved require map.is_valid(), map.has_page_for_each_leaf(), fits_device(map.all(), map.layout)
  proved require not @is_empty()
  spec trade = (old @trades)[(old @trades).size - 1]
  claim map.changed_pages() <= (old map).changed_pages() + trade.most_pages(map.layout)
  claim @blocks() < (old self).blocks()
  claim @has_kept(map, old self, old map)

  last = @trades.size - 1
  if @trades[last].advance(edit map) is some(rest) {
    @trades[last] = rest
    return false
  }

  @trades.truncate(last)
  if last == 0 { @sides = [] }
  true
}

// Returns the extents that the span will have when every trade is done.
pub fn Backlog.extents_when_done(self, map: BlockMap, span: Span) -> List<Extent> {
  proved require map.is_valid(), span.start <= span.end
  claim every link: Link {
    maps(result, link) == (span.has(link) and maps(map.all(), @origin(link)))
  }

  if @is_empty() { return map.extents(span) }
  var extents = List<Extent>(), at = span.start
  while at < span.end {
    invariant span.start <= at <= span.end
    invariant is_ordered(extents) and all_end_by(extents, span.file, at)
    invariant every link: Link {
      maps(extents, link) == (Span { ..span, end: at }.has(link) and maps(map.all(), @origin(link)))
    }

    (part, trade) = @first_stretch(Span { ..span, start: at })
    found = if trade is some(left) { left.extents_when_done(map, part) } else { map.extents(part) }
    spec earlier = extents
    for done, extent in found {
      invariant every link: Link {
        maps(extents, link) == (maps(earlier, link) or maps(found[..done], link))
      }

      push_joined(edit extents, extent)
    }

    at = part.end
  }

  extents
}

// Returns the front of the span, as far as no more than one trade has any of it, and that trade.
fn Backlog.first_stretch(self, span: Span) -> (Span, Trade?) {
  proved require span.start < span.end
  claim result.0 == Span { ..span, end: result.0.end } and span.start < result.0.end <= span.end
  claim every link: Link {
    if result.0.has(link) { @origin(link) == origin(result.1, link) }
  }

  next = @sides.partition_point(side => side.span.ends_by(span.file, span.start))
  side = @sides.get(next) else return (span, none)
  if side.span.file != span.file { return (span, none) }
  if side.span.start > span.start {
    return (Span { ..span, end: min(span.end, side.span.start) }, none)
  }

  (Span { ..span, end: min(span.end, side.span.end) }, @trades.get(side.trade))
}

pub spec fn Backlog.has(self, link: Link) -> Bool {
  any trade in @trades { trade.has(link) }
}

// Where a link that will be here when every trade is done is now.
pub spec fn Backlog.origin(self, link: Link) -> Link {
  claim result.block == link.block
  claim if @has(link) { @has(result) } else { result == link }
  claim every trade in @trades {
    if trade.has(link) { result == origin(trade, link) }
  }

  origin(@trades.first_where(trade => trade.has(link)), link)
}

pub spec fn Backlog.blocks(self) -> Int {
  claim result >= 0 and (result == 0) == (@trades.size == 0)

  @trades.sum(trade => trade.blocks())
}

// Since that earlier time, the map has kept its blocks, and readers can't tell that it has changed.
pub spec fn Backlog.has_kept(self, map: BlockMap, before: Backlog, map_before: BlockMap) -> Bool {
  map.is_valid()
    and map.has_page_for_each_leaf()
    and map.layout == map_before.layout
    and has_same_blocks(map.all(), map_before.all())
    and every link: Link {
      maps(map.all(), @origin(link)) == maps(map_before.all(), before.origin(link))
    }
}

spec fn are_in_order(sides: [Side]) -> Bool {
  every j in 0..sides.size {
    sides[j].span.start < sides[j].span.end and every i in 0..j {
      sides[i].span.ends_by(sides[j].span.file, sides[j].span.start)
    }
  }
}

// Each block of a trade is in a side that names it.
spec fn are_sides_of(sides: [Side], trades: [Trade]) -> Bool {
  every link: Link {
    every i in 0..trades.size {
      if trades[i].has(link) {
        any side in sides { side.trade == i and side.span.has(link) }
      }
    }
  }
}
