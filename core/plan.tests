const block = 256

fn plan_of(ranges: [(Size, Size, Size)]) -> Plan {
  Plan(
    [1, 0],
    ranges.map(((target_at, source_at, size)) => Range { target_at, source_at, size }),
    block,
  )
}

test "a block that ranges share is one edge, even if they cover all of it" {
  plan = plan_of([(10, 522, 512), (522, 10, 502)])
  expect plan.edges == [(0, 0), (0, 2), (0, 4), (1, 0), (1, 2)]
  expect plan.trades[..2].map(trade => (trade.first.start, trade.second.start)) == [(3, 1), (1, 3)]
  expect plan.trades[2..].map(trade => (trade.first.file, trade.first.start)) == plan.edges

  // Seven trades take two pages.
  expect plan.staging.file == 2 and plan.staging.end - plan.staging.start == 2 + 5
}

test "trades go a stretch of the target at a time, and then in the source's order" {
  // A stretch is four of these blocks.
  pairs = [(5, 0), (0, 3), (4, 1), (3, 2)]
  plan = plan_of(
    pairs.map(((target, source)) => (Size(target * block), Size(source * block), Size(block)))
  )
  found = plan.trades.map(trade => (trade.first.start, trade.second.start))
  expect found == [(3, 2), (0, 3), (5, 0), (4, 1)]
}

test "each edge gets its partners' bytes" {
  plan = plan_of([(250, 0, 10), (3, 10, 2)])
  var bytes = concat(["s".repeat(block), "p".repeat(block), "q".repeat(block)])
  plan.rebuild_edges(edit bytes)

  in_source = "p".repeat(6) + "q".repeat(4) + "p".repeat(2) + "s".repeat(244)
  in_target = "pppss" + "p".repeat(245) + "s".repeat(10) + "q".repeat(252)
  expect plan.edges == [(0, 0), (1, 0), (1, 1)] and bytes == (in_source + in_target).bytes
}

type Count = Int where 1 <= it <= 300

test "the trades take no more than 256 bytes for each range, and four blocks" (
  count: Count,
  block_size: BlockSize,
) {
  // Each range has a whole block and four edges of its own, which is the most trades that it can.
  ranges = List.filled_by(count, i => {
    at = 3 * i * block_size + 1
    Range { target_at: at, source_at: at, size: 2 * block_size }
  })

  plan = Plan([0, 1], ranges, block_size)
  expect plan.trades.size == 5 * count
  expect plan.staging.end - plan.staging.start <= 4 * count + (256 * count).ceil_div(block_size) + 4
}
