// Random lists of ranges, and the rules for a list, worked out a byte or a block at a time.
import random { Rng }
import rangeswap { Range, VolumeError }

pub data Sizes { target: Size, source: Size, block: Size }

// Returns a list that's allowed. Its ranges often touch, share a block, or end with a file.
pub fn Sizes.random_ranges(self, edit rng: Rng) -> List<Range> {
  var ranges = List<Range>()
  for _ in 0..rng.below([4, 30][rng.below(2)]) {
    ranges.push(@random_range(ranges, edit rng))
    if not @reasons_to_refuse(ranges).is_empty() { _ = ranges.pop() }
  }

  ranges
}

// Returns a range that may break any rule.
pub fn Sizes.random_range(self, earlier: [Range], edit rng: Rng) -> Range {
  var size = rng.below([2, 20, 2 * @block, 12 * @block][rng.below(4)])
  var target_at = rng.below(@target + 1), source_at = rng.below(@source + 1)
  match rng.below(6) {
    0 => target_at -= target_at % @block
    1 => target_at = max(@target - size, 0)
    2 | 3 => if rng.choice(earlier) is some(other) { target_at = other.target_at + other.size }
    else => {}
  }

  match rng.below(4) {
    0 => if rng.choice(earlier) is some(other) { source_at = other.source_at + other.size }
    1 => source_at = max(@source - size, 0)
    else => source_at += target_at % @block - source_at % @block
  }

  if rng.below(4) == 0 { size = (target_at + size).round_up(@block) - target_at }
  Range { target_at, source_at, size }
}

// Returns each reason that a refusal may give, which is none if the list is allowed.
pub fn Sizes.reasons_to_refuse(self, ranges: [Range]) -> List<VolumeError> {
  for place, Range { target_at, source_at, size } in ranges {
    if target_at + size > @target or source_at + size > @source { return [:out_of_range_at(place)] }
    needs_trade = @blocks_of(target_at, size).has(:whole) or @blocks_of(source_at, size).has(:whole)
    if needs_trade and (target_at - source_at) % @block != 0 { return [:misaligned_at(place)] }
  }

  var reasons = List<VolumeError>()
  for j, later in ranges {
    for i, earlier in ranges[..j] {
      is_shared = -later.size < later.target_at - earlier.target_at < earlier.size
        or -later.size < later.source_at - earlier.source_at < earlier.size
      if is_shared and earlier.size > 0 and later.size > 0 { reasons.push(:overlap(i, j)) }
    }
  }

  reasons
}

pub type Cover = untouched | edge | whole

// Says how the range covers each of a file's blocks, up to the last one that it reaches.
pub fn Sizes.blocks_of(self, at: Size, size: Size) -> List<Cover> {
  List.filled_by((at + size).ceil_div(@block), i => {
    bytes = min(at + size, (i + 1) * @block) - max(at, i * @block)
    if bytes <= 0 { Cover.untouched } else if bytes < @block { :edge } else { :whole }
  })
}

// Returns how many free blocks are always enough for the list.
pub fn Sizes.enough_for(self, ranges: [Range]) -> Size {
  var edges = Set<(Int, Int)>()
  for range in ranges {
    for file, at in [range.target_at, range.source_at] {
      for i, cover in @blocks_of(at, range.size) {
        if cover is :edge { edges.add((file, i)) }
      }
    }
  }

  edges.size + (256 * ranges.size).ceil_div(@block) + 4
}
