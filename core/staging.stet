// The staging area, where a list keeps the blocks that are in neither of its files. First come
// pages with its trades, so that a mount can finish them, and then a block for each edge.
//
// It's a span of the block map that's past the end of the largest file. So its blocks are owned,
// traded and released as a file's are, and no call can reach them.
import ../device { BlockSize, Device }
import ./block_map { BlockMap }
import ./error { VolumeError }
import ./extent { FileId, Link, Span }
import ./layout { page_head_size }
import ./page { Page, is_sealed }
import ./root { decode_trade, encode_trade, trade_size }
import ./trade { Trade }

// The largest file, in the smallest blocks, has this many.
pub const staging_start = 1 << 48

// A trade's spans can't have the same file number, so the area goes by one that neither file has.
pub fn staging_area(files: [FileId; 2], blocks: Size) -> Span {
  require blocks > 0
  claim not files.has(result.file)
  claim result.start == staging_start and result.end == staging_start + blocks

  file: FileId = if not files.has(0) { 0 } else if not files.has(1) { 1 } else { 2 }
  Span { file, start: staging_start, end: staging_start + blocks }
}

pub fn is_staging_area(span: Span) -> Bool { staging_start <= span.start < span.end }

pub spec fn is_staged(link: Link) -> Bool { link.at >= staging_start }

fn trades_per_page(block_size: BlockSize) -> Size { (block_size - page_head_size) / trade_size }

pub fn trade_pages(trades: Size, block_size: BlockSize) -> Size {
  trades.ceil_div(trades_per_page(block_size))
}

// A range has at most five trades: one of whole blocks, and one for each of its four edges.
pub proof fn few_trade_pages(trades: Size, ranges: Size, block_size: BlockSize) {
  require trades <= 5 * ranges
  claim trade_pages(trades, block_size) <= (256 * ranges).ceil_div(block_size)
}

// Returns the bytes of the area's first blocks. A page's home is its place among those.
pub fn encode_trades(trades: [Trade], block_size: BlockSize) -> List<u8> {
  var bytes = List<u8>()
  for home, part in trades.chunks(trades_per_page(block_size)) {
    var page = Page.blank(home, block_size)
    for i, trade in part {
      encode_trade(edit page, page_head_size + i * trade_size, trade)
    }

    page.seal()
    bytes.extend(page.bytes)
  }

  bytes
}

// Reads the first `count` trades from the area.
pub fn load_trades(map: BlockMap, area: Span, count: Size) -> List<Trade> {
  proved require map.is_valid()

  block_size = map.layout.block_size
  pages = trade_pages(count, block_size)
  if pages > area.end - area.start { fail damaged() }

  var trades = List<Trade>()
  for home in 0..pages {
    start = area.start + home
    [extent] = map.extents(Span { ..area, start, end: start + 1 }) else fail damaged()
    var page = Page.blank(home, block_size)
    Device.read(extent.block, edit page.bytes)
    if not is_sealed(page.bytes, home) { fail damaged() }
    for i in 0..min(trades_per_page(block_size), count - trades.size) {
      trade = decode_trade(page, page_head_size + i * trade_size) catch _ { none }
      trades.push(trade else fail damaged())
    }
  }

  trades
}

fn damaged() -> VolumeError { :damaged("the list of trades") }
