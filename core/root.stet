// The root page, which holds what's true of the volume as a whole.
import ./error { VolumeError }
import ./extent { FileId, Span }
import ./layout { Layout }
import ./page { Page }
import ./trade { Trade }

const leaf_count_at = 8

// This is 0 if there's no trade. Otherwise each span's file and start follow it.
const trade_blocks_at = 16
const first_span_at = 24
const second_span_at = 40

pub data Root { leaf_count: Size = 0, trade: Trade? = none }

pub fn Root.encode(self, layout: Layout) -> Page {
  proved require layout.has_data_blocks()

  var page = Page.blank(layout.root_page(), layout.block_size)
  page.put(leaf_count_at, @leaf_count)
  if @trade is some(trade) {
    page.put(trade_blocks_at, trade.first.end - trade.first.start)
    encode_span(edit page, first_span_at, trade.first)
    encode_span(edit page, second_span_at, trade.second)
  }

  page
}

pub fn Root.load(layout: Layout) -> Root {
  page = Page.load(layout.root_page(), layout.block_size)
  leaf_count = page.get(leaf_count_at)
  blocks = page.get(trade_blocks_at)
  if blocks == 0 { return Root { leaf_count } }

  first = decode_span(page, first_span_at, blocks)
  second = decode_span(page, second_span_at, blocks)
  if first.file == second.file { fail damaged() }
  Root { leaf_count, trade: Trade { first, second } }
}

fn encode_span(edit page: Page, at: Size, span: Span) {
  proved require at + 16 <= page.bytes.size

  page.put(at, span.file)
  page.put(at + 8, span.start)
}

fn decode_span(page: Page, at: Size, blocks: Size) -> Span fails VolumeError {
  file = FileId.of(page.get(at)) else fail damaged()
  start = page.get(at + 8)
  end = Size.of(start + blocks) else fail damaged()
  Span { file, start, end }
}

fn damaged() -> VolumeError { :damaged("the root page") }
