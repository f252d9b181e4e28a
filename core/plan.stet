// How a list of ranges is carried out. Its edges are rebuilt in the staging area, and after that
// all of it is trades: each range's whole blocks with its partner's, and each edge with its new
// block.
import ../device { BlockSize }
import ./extent { FileId, Link, Span }
import ./range { Range, Role, whole_blocks }
import ./staging { encode_trades, is_staging_area, staging_area, trade_pages }
import ./trade { Trade }

// The staging area's size follows from where the ranges are, and not from what's in them. That's
// why there's room to undo a list.
pub type Plan {
  files: [FileId; 2],
  ranges: List<Range>,
  block_size: BlockSize,
  // The blocks that some range covers in part, in order.
  edges: List<(FileId, Size)>,
  pub readonly staging: Span,
  pub readonly trades: List<Trade>,
}

// The ranges have to have passed `Bounds.check`, and each has to have bytes.
pub fn Plan.new(files: [FileId; 2], take ranges: List<Range>, block_size: BlockSize) -> Plan {
  proved require files[0] != files[1], ranges.size > 0
  proved require every range in ranges { range.size > 0 and range.lines_up(block_size) }

  // Trades that are in order change the same leaves, so more of them fit in a transaction.
  var trades = ranges.filter_map(range => whole_blocks(range, files, block_size))
  trades.sort_by_int(trade => trade.first.start)

  edges = find_edges(files, ranges, block_size)
  pages = trade_pages(trades.size + edges.size, block_size)
  staging = staging_area(files, pages + edges.size)
  for i, (file, start) in edges {
    staged = staging.start + pages + i
    trades.push(Trade {
      first: Span { file, start, end: start + 1 },
      second: Span { ..staging, start: staged, end: staged + 1 },
    })
  }

  Plan { files, ranges, block_size, edges, staging, trades }
}

fn find_edges(files: [FileId; 2], ranges: [Range], block_size: BlockSize) -> List<(FileId, Size)> {
  var edges = List<(FileId, Size)>()
  for range in ranges {
    for role in Role.all {
      for end in [range.at(role), range.at(role) + range.size] {
        if end % block_size != 0 { edges.push((files[Int(role)], end / block_size)) }
      }
    }
  }

  edges.sort()
  edges.dedup()
  edges
}

// Returns what goes in the staging area. It calls `read` once for each edge, to put the edge's
// bytes over a block of zeros.
pub fn Plan.staged_bytes<E>(self, read: fn(Span, edit [u8]) fails E) -> List<u8> fails E {
  var bytes = encode_trades(@trades, @block_size)
  first = bytes.size
  bytes.grow_by(@edges.size * @block_size, 0)
  for i, (file, start) in @edges {
    at = first + i * @block_size
    read(Span { file, start, end: start + 1 }, edit bytes[at..at + @block_size])
  }

  for range in @ranges { @swap_ends(range, edit bytes[first..]) }
  bytes
}

// Exchanges the bytes that the range has in edges. `blocks` has each edge, in order.
fn Plan.swap_ends(self, range: Range, edit blocks: [u8]) {
  cut = range.cut(@block_size) else panic("the ranges have been checked")
  for (offset, size) in [(0, cut.head), (range.size - cut.tail, cut.tail)] {
    if size == 0 { continue }

    // An end may run on into the file's next block, which is then the next edge.
    in_target = @offset_in_edges(@files[0], range.target_at + offset)
    in_source = @offset_in_edges(@files[1], range.source_at + offset)
    for i in 0..size { blocks.swap(in_target + i, in_source + i) }
  }
}

fn Plan.offset_in_edges(self, file: FileId, at: Size) -> Size {
  @edges.partition_point(edge => edge < (file, at / @block_size)) * @block_size + at % @block_size
}
