// The root page, which holds what's true of the volume as a whole.
import ./error { VolumeError }
import ./extent { FileId, Span }
import ./layout { Layout }
import ./page { Page }
import ./trade { Trade }

const leaf_count_at = 8
const trade_at = 16

// These are zeros unless a list is unfinished, as they are on a volume from before there were
// lists.
const waiting_at = 56
const staging_blocks_at = 64
const staging_at = 72

// This is one more than the number of a file that's being cut short, or zero if there's none.
const truncated_at = 88

// A trade is saved as its count of blocks, which is 0 if there's no trade, and then its two spans.
pub const trade_size = 40

// `trade` is what's left of the one that's under way. The first `waiting` of the trades that are
// saved in the staging area have yet to begin. `truncated` is a file that has been cut short, and
// may still have blocks past its end.
pub data Root {
  leaf_count: Size = 0,
  trade: Trade? = none,
  waiting: Size = 0,
  staging: Span? = none,
  truncated: FileId? = none,
}

pub fn Root.encode(self, layout: Layout) -> Page {
  proved require layout.has_data_blocks()
  proved require @staging is not some(span) or span.start < span.end

  var page = Page.blank(layout.root_page(), layout.block_size)
  page.put(leaf_count_at, @leaf_count)
  if @trade is some(trade) { encode_trade(edit page, trade_at, trade) }
  page.put(waiting_at, @waiting)
  if @staging is some(span) {
    page.put(staging_blocks_at, span.end - span.start)
    encode_span(edit page, staging_at, span)
  }

  if @truncated is some(file) { page.put(truncated_at, Int(file) + 1) }
  page
}

pub fn Root.load(layout: Layout) -> Root {
  page = Page.load(layout.root_page(), layout.block_size)
  staging_blocks = page.get(staging_blocks_at)
  truncated = page.get(truncated_at)
  Root {
    leaf_count: page.get(leaf_count_at),
    trade: decode_trade(page, trade_at),
    waiting: page.get(waiting_at),
    staging: if staging_blocks == 0 { none } else { decode_span(page, staging_at, staging_blocks) },
    truncated: if truncated == 0 { none } else { FileId.of(truncated - 1) else fail damaged() },
  }
}

pub fn encode_trade(edit page: Page, at: Size, trade: Trade) {
  proved require at + trade_size <= page.bytes.size

  page.put(at, trade.first.end - trade.first.start)
  encode_span(edit page, at + 8, trade.first)
  encode_span(edit page, at + 24, trade.second)
}

pub fn decode_trade(page: Page, at: Size) -> Trade? fails VolumeError {
  blocks = page.get(at)
  if blocks == 0 { return none }

  first = decode_span(page, at + 8, blocks)
  second = decode_span(page, at + 24, blocks)
  if first.file == second.file { fail damaged() }
  Trade { first, second }
}

fn encode_span(edit page: Page, at: Size, span: Span) {
  proved require at + 16 <= page.bytes.size

  page.put(at, span.file)
  page.put(at + 8, span.start)
}

fn decode_span(page: Page, at: Size, blocks: Size) -> Span fails VolumeError {
  file = FileId.of(page.get(at)) else fail damaged()
  start = page.get(at + 8)
  end = Size.of(start + blocks) else fail damaged()
  Span { file, start, end }
}

fn damaged() -> VolumeError { :damaged("the root page") }
