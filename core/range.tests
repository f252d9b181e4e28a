import random

const bounds = Bounds { target_size: 2000, source_size: 1500, block_size: 256 }

fn refusal(ranges: [(Size, Size, Size)]) -> VolumeError? {
  bounds.check(ranges.map(((target_at, source_at, size)) => Range {
    target_at,
    source_at,
    size,
  })) catch reason {
    return reason
  }

  none
}

test refusal {
  []                                    => none
  [(0, 0, 10), (10, 10, 5), (3, 3, 0), (2000, 1500, 0)] => none
  [(0, 0, 10), (2001, 0, 0)]            => :out_of_range_at(1)
  [(0, 1491, 10)]                       => :out_of_range_at(0)
  [(1 << 56, 1 << 56, 1 << 56)]         => :out_of_range_at(0)
  [(0, 0, 10), (1900, 1, 512)]          => :out_of_range_at(1)
  [(0, 0, 10), (0, 0, 10), (256, 1, 256), (2000, 0, 1)] => :misaligned_at(2)
  [(50, 50, 1), (9, 20, 5), (0, 0, 10)] => :overlap(1, 2)
  [(0, 0, 10), (5, 5, 0), (20, 9, 5)]   => :overlap(0, 2)
}

fn share_a_byte(one: (Size, Size, Size), other: (Size, Size, Size)) -> Bool {
  for i in 0..one.2 {
    for j in 0..other.2 {
      if one.0 + i == other.0 + j or one.1 + i == other.1 + j { return true }
    }
  }

  false
}

test "an overlap is reported just when two ranges share a byte, and names two that do" (seed: u64) {
  var rng = random.new(seed)
  ranges = List<(Size, Size, Size)>.filled_by(
    rng.below(7),
    _ => (rng.below(30), rng.below(30), rng.below(6)),
  )
  if refusal(ranges) is some(reason) {
    expect reason is :overlap(i, j) and i < j and share_a_byte(ranges[i], ranges[j])
    return
  }

  for j, later in ranges {
    expect not ranges[..j].any(earlier => share_a_byte(earlier, later))
  }
}
