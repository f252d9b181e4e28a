import random { Rng }
import ./layout { Layout, max_transaction_pages }

// A leaf holds from four to eight extents.
const small = Layout { block_size: 256, blocks: 400, journal_blocks: 16, max_files: 3 }
const file_blocks = 80

fn span(file: Int, start: Size, count: Size) -> Span {
  Span { file: FileId(file), start, end: start + count }
}

// Returns the device block of each of the span's blocks, with 0 for a hole.
fn blocks_of(extents: [Extent], part: Span) -> List<Int> {
  var blocks = List.filled(part.end - part.start, 0)
  for extent in extents {
    for i in 0..extent.count { blocks[extent.start - part.start + i] = extent.block + i }
  }

  blocks
}

// Returns trades among three files, no two of which share a block.
fn random_trades(edit rng: Rng) -> List<Trade> {
  var trades = List<Trade>(), taken = Set<(FileId, Int)>()
  longest = [1, 4, 30][rng.below(3)]
  for _ in 0..rng.below(100) {
    (file, count) = (rng.below(3), 1 + rng.below(longest))
    first = span(file, rng.below(file_blocks - count + 1), count)
    second = span((file + 1 + rng.below(2)) % 3, rng.below(file_blocks - count + 1), count)
    places =
      [first, second].flat_map(side => List.filled_by(count, i => (side.file, side.start + i)))
    if places.any(place => taken.has(place)) { continue }
    taken.extend(places)
    trades.push(Trade { first, second })
  }

  trades
}

test "readers see every trade done, before and after each transaction" (seed: u64) {
  var rng = random.new(seed), map = BlockMap.new(small)
  var model = List.filled(3, List.filled(file_blocks, 0))
  for file in 0..3 {
    for start in 0..file_blocks {
      if rng.below(4) == 0 { continue }
      model[file][start] = 1000 * (2 * file + 1 + rng.below(2)) + start
      extent = Extent { file: FileId(file), start, block: model[file][start], count: 1 }
      map.replace(span(file, start, 1), [extent])
    }
  }

  trades = random_trades(edit rng)
  before = copy model
  for Trade { first, second } in trades {
    for i in 0..first.end - first.start {
      model[first.file][first.start + i] = before[second.file][second.start + i]
      model[second.file][second.start + i] = before[first.file][first.start + i]
    }
  }

  var backlog = Backlog.of(trades) else panic("the trades share no block")
  _ = map.take_changes()
  loop {
    for file in 0..3 {
      start = rng.below(file_blocks)
      for part in [span(file, 0, file_blocks), span(file, start, rng.below(file_blocks - start))] {
        found = backlog.extents_when_done(map, part)
        expect blocks_of(found, part) == model[file][part.start..part.end]
      }
    }

    if backlog.is_empty() { break }
    backlog.advance(edit map)
    expect map.take_changes().size < max_transaction_pages
  }
}

test "trades that share a block aren't a backlog" {
  trade = Trade { first: span(0, 5, 3), second: span(1, 5, 3) }
  start = each(0..12)
  other = Trade { first: span(2, 0, 2), second: span(each(0, 1), start, 2) }
  expect (Backlog.of([trade, other]) is none) == (4 <= start < 8)
}
