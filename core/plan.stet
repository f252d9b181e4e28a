// How a list of ranges is carried out. Its edges are rebuilt in the staging area, and after that
// all of it is trades: each range's whole blocks with its partner's, and each edge with its new
// block.
import ../device { BlockSize }
import ./extent { FileId, Link, Span }
import ./layout { extents_in_half_a_page }
import ./range { Range, is_edge, is_partial, pairs, ragged_ends, touches, whole_blocks }
import ./staging { is_staging_area, few_trade_pages, staging_area, trade_pages }
import ./trade { Trade, origin }

// The staging area's size follows from where the ranges are, and not from what's in them. That's
// why there's room to undo a list.
pub type Plan {
  files: [FileId; 2],
  ranges: List<Range>,
  block_size: BlockSize,
  // The blocks that some range covers in part, in order.
  pub readonly edges: List<(FileId, Size)>,
  pub readonly staging: Span,
  pub readonly trades: List<Trade>,
}

// The ranges have to have passed `Bounds.check`, and some have to have bytes.
pub fn Plan.new(files: [FileId; 2], ranges: [Range], block_size: BlockSize) -> Plan {
  proved require files[0] != files[1]
  proved require every range in ranges { range.lines_up(block_size) }
  claim is_staging_area(result.staging)
  claim every free: Size {
    if is_enough(free, files, ranges, block_size) {
      result.staging.end - result.staging.start <= free
    }
  }

  claim moves_whole_blocks(result.trades, files, ranges, block_size)
  claim every trade in result.trades {
    every link: Link {
      if trade.has(link) {
        result.staging.has(link) or any_touches(ranges, files, link, block_size)
      }
    }
  }

  var trades = ranges.filter_map(range => whole_blocks(range, files, block_size))
  prove every trade in trades {
    every link: Link {
      if trade.has(link) { any_touches(ranges, files, link, block_size) }
    }
  }

  // Trades that change the same leaves share a transaction. A stretch of the target that's this
  // long is in a leaf or two, so the trades go a stretch at a time, and then in the source's order.
  stretch = extents_in_half_a_page(block_size)
  trades.sort_by_int(trade => trade.second.start)
  trades.sort_by_int(trade => trade.first.start / stretch)

  edges = find_edges(files, ranges, block_size)
  pages = trade_pages(trades.size + edges.size, block_size)
  staging = staging_area(files, pages + edges.size)
  proof few_trade_pages(trades.size + edges.size, ranges.size, block_size)
  proof edges_are_counted(edges, files, ranges, block_size)
  prove moves_whole_blocks(trades, files, ranges, block_size)
  for i, (file, start) in edges {
    staged = staging.start + pages + i
    trades.push(Trade {
      first: Span { file, start, end: start + 1 },
      second: Span { ..staging, start: staged, end: staged + 1 },
    })
  }

  Plan { files, ranges, block_size, edges, staging, trades }
}

fn find_edges(files: [FileId; 2], ranges: [Range], block_size: BlockSize) -> List<(FileId, Size)> {
  claim result.all_distinct(edge => edge) and result.size <= 4 * ranges.size
  claim every edge in result { is_edge(edge.0, edge.1, files, ranges, block_size) }

  var edges = List<(FileId, Size)>()
  for done, range in ranges {
    // A range adds at most two edges in each file.
    invariant edges.size <= 4 * done
    invariant every edge in edges { is_edge(edge.0, edge.1, files, ranges, block_size) }

    add_edges(edit edges, files[0], range.target_at, range.size, block_size)
    add_edges(edit edges, files[1], range.source_at, range.size, block_size)
  }

  edges.sort()
  edges.dedup()
  edges
}

fn add_edges(
  edit edges: List<(FileId, Size)>,
  file: FileId,
  at: Size,
  size: Size,
  block_size: BlockSize,
) {
  claim edges.size <= (old edges).size + 2
  claim every edge in edges {
    (old edges).has(edge) or (edge.0 == file and is_partial(edge.1, at, size, block_size))
  }

  if size == 0 { return }
  for end in [at, at + size] {
    if end % block_size != 0 { edges.push((file, end / block_size)) }
  }
}

// Exchanges the bytes that the ranges have in edges. `blocks` has each edge, in order.
pub fn Plan.rebuild_edges(self, edit blocks: [u8]) {
  for range in @ranges {
    for end in ragged_ends(range, @block_size) { @swap_end(end, edit blocks) }
  }
}

fn Plan.swap_end(self, end: Range, edit blocks: [u8]) {
  if end.size == 0 { return }

  // An end may run on into the file's next block, which is then the next edge.
  in_target = @offset_in_edges(@files[0], end.target_at)
  in_source = @offset_in_edges(@files[1], end.source_at)
  for i in 0..end.size { blocks.swap(in_target + i, in_source + i) }
}

fn Plan.offset_in_edges(self, file: FileId, at: Size) -> Size {
  @edges.partition_point(edge => edge < (file, at / @block_size)) * @block_size + at % @block_size
}

// That many free blocks are one for each edge, 256 bytes for each range, and four more.
pub spec fn is_enough(
  free: Int,
  files: [FileId; 2],
  ranges: [Range],
  block_size: BlockSize,
) -> Bool {
  any blocks: List<(FileId, Size)> {
    has_every_edge(blocks, files, ranges, block_size)
      and free >= blocks.size + (256 * ranges.size).ceil_div(block_size) + 4
  }
}

spec fn has_every_edge(
  blocks: [(FileId, Size)],
  files: [FileId; 2],
  ranges: [Range],
  block_size: Int,
) -> Bool {
  every block: (FileId, Size) {
    if is_edge(block.0, block.1, files, ranges, block_size) { blocks.has(block) }
  }
}

proof fn edges_are_counted(
  edges: [(FileId, Size)],
  files: [FileId; 2],
  ranges: [Range],
  block_size: BlockSize,
) {
  require edges.all_distinct(edge => edge),
    every edge in edges { is_edge(edge.0, edge.1, files, ranges, block_size) }
  claim every blocks: List<(FileId, Size)> {
    if has_every_edge(blocks, files, ranges, block_size) { edges.size <= blocks.size }
  } by {
    pigeonhole(edges, edge => edge, blocks)
  }
}

pub spec fn any_touches(ranges: [Range], files: [FileId; 2], link: Link, block_size: Int) -> Bool {
  any range in ranges { touches(range, files, link, block_size) }
}

// Each whole block of each range changes places with its partner, in one of the trades.
pub spec fn moves_whole_blocks(
  trades: [Trade],
  files: [FileId; 2],
  ranges: [Range],
  block_size: Int,
) -> Bool {
  every range in ranges {
    every here: Link {
      every there: Link {
        if pairs(range, files, here, there, block_size) {
          any trade in trades {
            origin(trade, here) == there and origin(trade, there) == here
          }
        }
      }
    }
  }
}
