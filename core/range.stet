// The ranges of a list, and the rules that they have to follow.
part proofs/range

import ../device { BlockSize }
import ./division { Division, blocks_touched, divide, lines_up }
import ./error { VolumeError }
import ./extent { FileId, Link, Span }
import ./trade { Trade, origin }

// `size` bytes of the target, and as many of the source.
pub data Range { target_at: Size, source_at: Size, size: Size }

pub type Role = target | source

internal fn Range.at(self, role: Role) -> Size {
  match role {
    :target => @target_at
    :source => @source_at
  }
}

fn Range.divide(self, block_size: BlockSize) -> Division? {
  divide(@target_at, @source_at, @size, block_size)
}

// Returns the trade of the range's whole blocks, if it has any. `files` is the target and the
// source.
pub fn whole_blocks(range: Range, files: [FileId; 2], block_size: BlockSize) -> Trade? {
  proved require files[0] != files[1], range.lines_up(block_size)
  claim range.is_moved_by(result, files, block_size)

  division = range.divide(block_size) else panic("the range lines up")
  (first, second) =
    ((range.target_at + division.head) / block_size, (range.source_at + division.head) / block_size)
  trade: Trade? = if division.blocks == 0 {
    none
  } else {
    Trade {
      first: Span { file: files[0], start: first, end: first + division.blocks },
      second: Span { file: files[1], start: second, end: second + division.blocks },
    }
  }

  proof division_moves_whole_blocks(range, files, division, trade, block_size)
  trade
}

// Returns the range's head and tail, which are the bytes that have to be copied. Either may be
// empty.
pub fn ragged_ends(range: Range, block_size: BlockSize) -> [Range; 2] {
  claim every end in result { end.is_in_edges_of(range, block_size) }
  claim are_in_two_blocks(result, :target, block_size)
  claim are_in_two_blocks(result, :source, block_size)
  claim if is_whole_blocks(range, block_size) { result[0].size == 0 and result[1].size == 0 }

  division = range.divide(block_size) else panic("the range has been checked")
  proof edges_are_partial(range.target_at, range.size, division, block_size)
  proof edges_are_partial(range.source_at, range.size, division, block_size)
  [range.part(0, division.head), range.part(range.size - division.tail, division.tail)]
}

fn Range.part(self, offset: Size, size: Size) -> Range {
  Range { target_at: @target_at + offset, source_at: @source_at + offset, size }
}

// What the ranges have to fit.
pub data Bounds { target_size: Size, source_size: Size, block_size: BlockSize }

// Fails with the reason that this range can't be exchanged, if there is one.
pub fn Bounds.check_one(self, range: Range) fails VolumeError {
  claim succeeds == (@hold(range) and range.lines_up(@block_size))
  claim if fails VolumeError(reason) {
    if @hold(range) { reason is :misaligned } else { reason is :out_of_range }
  }

  if range.target_at + range.size > @target_size { fail :out_of_range }
  if range.source_at + range.size > @source_size { fail :out_of_range }
  if range.divide(@block_size) is none { fail :misaligned }
}

// Fails with the first range that can't be exchanged, or else with two that share a byte.
pub fn Bounds.check(self, ranges: [Range]) fails VolumeError {
  claim succeeds == @allow(ranges)
  claim if fails VolumeError(reason) { @is_reason(reason, ranges) }

  for place, range in ranges {
    @check_one(range) catch reason {
      if reason is :misaligned { fail :misaligned_at(place) }
      fail :out_of_range_at(place)
    }
  }

  if (find_overlap(ranges, :target) else find_overlap(ranges, :source)) is some((lower, higher)) {
    fail :overlap(lower, higher)
  }
}

// Returns the places of two ranges that share a byte of that file, with the lower first.
fn find_overlap(ranges: [Range], role: Role) -> (Size, Size)? {
  claim if result is some((lower, higher)) {
    lower < higher < ranges.size and ranges[lower].overlaps(ranges[higher], role)
  } else {
    are_apart(ranges, role)
  }

  // If any two overlap, then two that are neighbors in the file do.
  var previous: Size? = none
  order = ranges.sorted_indexes((one, other) => one.at(role) < other.at(role))

  for done, place in order {
    invariant previous is not some(last) or (order[..done].has(last) and ranges[last].size > 0)
    invariant every i in 0..done {
      ranges[order[i]].size == 0
        or (previous is some(last)
          and ranges[order[i]].at(role) + ranges[order[i]].size
            <= ranges[last].at(role) + ranges[last].size)
    }

    invariant every j in 0..done {
      every i in 0..j { not ranges[order[i]].overlaps(ranges[order[j]], role) }
    }

    if ranges[place].size == 0 { continue }
    if previous is some(last)
        and ranges[last].at(role) + ranges[last].size > ranges[place].at(role) {
      return (min(last, place), max(last, place))
    }

    previous = place
  }

  none
}

pub spec fn Bounds.allow(self, ranges: [Range]) -> Bool {
  @allow_each(ranges) and are_apart(ranges, :target) and are_apart(ranges, :source)
}

pub spec fn Bounds.allow_each(self, ranges: [Range]) -> Bool {
  every range in ranges { @hold(range) and range.lines_up(@block_size) }
}

// The reason is true of the ranges at its places, and no reason that comes before it is.
pub spec fn Bounds.is_reason(self, reason: VolumeError, ranges: [Range]) -> Bool {
  match reason {
    :out_of_range_at(place) =>
      place < ranges.size and @allow_each(ranges[..place]) and not @hold(ranges[place])
    :misaligned_at(place) => place < ranges.size
      and @allow_each(ranges[..place])
      and @hold(ranges[place])
      and not ranges[place].lines_up(@block_size)
    :overlap(lower, higher) => lower < higher < ranges.size
      and @allow_each(ranges)
      and (ranges[lower].overlaps(ranges[higher], :target)
        or ranges[lower].overlaps(ranges[higher], :source))
    else => false
  }
}

spec fn Bounds.hold(self, range: Range) -> Bool {
  range.target_at + range.size <= @target_size and range.source_at + range.size <= @source_size
}

internal spec fn Range.lines_up(self, block_size: BlockSize) -> Bool {
  lines_up(@target_at, @source_at, @size, block_size)
}

// The trade makes the range's whole blocks change places, and has no block that's outside the
// range.
internal spec fn Range.is_moved_by(
  self,
  trade: Trade?,
  files: [FileId; 2],
  block_size: Int,
) -> Bool {
  (every link: Link {
    if trade is some(whole) and whole.has(link) { touches(self, files, link, block_size) }
  })
    and every here: Link {
      every there: Link {
        if pairs(self, files, here, there, block_size) {
          origin(trade, here) == there and origin(trade, there) == here
        }
      }
    }
}

// The links put one device block wholly inside the target's range, and as far into the source's.
pub spec fn pairs(
  range: Range,
  files: [FileId; 2],
  here: Link,
  there: Link,
  block_size: Int,
) -> Bool {
  offset = here.at * block_size - range.target_at
  here.file == files[0]
    and there.file == files[1]
    and here.block == there.block
    and there.at * block_size - range.source_at == offset
    and 0 <= offset <= range.size - block_size
}

// The link's block of its file has some byte of the range.
pub spec fn touches(range: Range, files: [FileId; 2], link: Link, block_size: Int) -> Bool {
  (link.file == files[0] and has_any_of(link.at, range.target_at, range.size, block_size))
    or (link.file == files[1] and has_any_of(link.at, range.source_at, range.size, block_size))
}

spec fn has_any_of(index: Int, at: Int, size: Int, block_size: Int) -> Bool {
  max(index * block_size, at) < min(index * block_size + block_size, at + size)
}

// The block with this index has some of the range's bytes, and some others.
pub spec fn is_partial(index: Int, at: Int, size: Int, block_size: Int) -> Bool {
  has_any_of(index, at, size, block_size) and not at <= index * block_size <= at + size - block_size
}

// Some range covers that block of that file in part.
pub spec fn is_edge(
  file: FileId,
  index: Int,
  files: [FileId; 2],
  ranges: [Range],
  block_size: Int,
) -> Bool {
  any range in ranges {
    (file == files[0] and is_partial(index, range.target_at, range.size, block_size))
      or (file == files[1] and is_partial(index, range.source_at, range.size, block_size))
  }
}

// In both files, the range starts and ends between blocks.
pub spec fn is_whole_blocks(range: Range, block_size: BlockSize) -> Bool {
  range.target_at % block_size == 0
    and range.source_at % block_size == 0
    and range.size % block_size == 0
}

// In both files, the whole range covers each of this one's blocks only in part.
spec fn Range.is_in_edges_of(self, whole: Range, block_size: BlockSize) -> Bool {
  @size == 0
    or ((every index in @target_at / block_size..(@target_at + @size).ceil_div(block_size) {
      is_partial(index, whole.target_at, whole.size, block_size)
    })
      and every index in @source_at / block_size..(@source_at + @size).ceil_div(block_size) {
        is_partial(index, whole.source_at, whole.size, block_size)
      })
}

spec fn are_in_two_blocks(ends: [Range; 2], role: Role, block_size: BlockSize) -> Bool {
  blocks_touched(ends[0].at(role), ends[0].size, block_size)
      + blocks_touched(ends[1].at(role), ends[1].size, block_size)
    <= 2
}

// Some byte of that file is in both ranges.
spec fn Range.overlaps(self, other: Range, role: Role) -> Bool {
  max(@at(role), other.at(role)) < min(@at(role) + @size, other.at(role) + other.size)
}

spec fn are_apart(ranges: [Range], role: Role) -> Bool {
  every j in 0..ranges.size {
    every i in 0..j { not ranges[i].overlaps(ranges[j], role) }
  }
}
