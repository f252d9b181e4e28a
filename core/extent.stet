// Extents, and how to split and join them. Everything here is counted in blocks.
part proofs/extent

pub type FileId = u32

// Blocks start..start + count of the file are at block..block + count on the device. A part of a
// file that has no extent is a hole, and reads as zeros.
pub data Extent { file: FileId, start: Size, block: Size, count: Size }

// Blocks start..end of a file.
pub data Span { file: FileId, start: Size, end: Size }

pub fn Extent.end(self) -> Int { @start + @count }

// The span is all before block `at` of that file, with files in the order of their numbers.
pub fn Span.ends_by(self, file: FileId, at: Size) -> Bool {
  @file < file or (@file == file and @end <= at)
}

internal fn Extent.is_inside(self, span: Span) -> Bool {
  @file == span.file and span.start <= @start and @end() <= span.end
}

pub fn Span.contains(self, part: Span) -> Bool {
  part.file == @file and @start <= part.start and part.end <= @end
}

// It has some blocks, and all of their numbers are ones that a device could have.
internal fn Extent.is_sane(self) -> Bool { @count > 0 and @block + @count <= Size.largest() }

// Returns the part of the extent that's inside the span.
internal fn Extent.within(self, span: Span) -> Extent? {
  proved require @is_sane()
  claim every link: Link { is_in(link, result) == (@has(link) and span.has(link)) }
  claim if result is some(part) { part.is_part_of(self, span) } else { not @overlaps(span) }

  if @file == span.file { @between(span.start, span.end) } else { none }
}

fn Extent.between(self, start: Size, end: Int) -> Extent? {
  proved require @is_sane()

  first = max(@start, start)
  last = min(@end(), end)
  if first >= last { return none }
  Extent { file: @file, start: first, block: @block + (first - @start), count: last - first }
}

// Returns the same device blocks, as far into `to` as they are now into `from`.
pub fn moved(extents: [Extent], from: Span, to: Span) -> List<Extent> {
  proved require from.can_hold(extents), from.end - from.start == to.end - to.start
  claim to.can_hold(result) and result.size == extents.size
  claim every link: Link {
    maps(result, link) == (to.has(link) and maps(extents, link.moved(to, from)))
  }

  extents.map(extent => Extent {
    ..extent,
    file: to.file,
    start: to.start + (extent.start - from.start),
  })
}

// Returns the extents with `inside` in place of whatever they had in the span. Those that cross its
// ends are split, and neighbors that continue each other are joined. Both lists are in order of
// file and start, and so is the result.
pub fn spliced(extents: [Extent], span: Span, inside: [Extent]) -> List<Extent> {
  proved require is_ordered(extents), span.can_hold(inside)
  claim is_splice(result, extents, span, inside)

  var out = List<Extent>()
  out.reserve(extents.size + inside.size + 1)
  for done, extent in extents {
    invariant every link: Link {
      maps(out, link) == (maps(extents[..done], link) and span.is_after(link))
    }

    invariant is_front(out, extents, done, span)

    if extent.part_before(span) is some(part) { out.push(part) }
  }

  spec front = out
  for done, extent in inside {
    invariant every link: Link {
      maps(out, link) == (maps(front, link) or maps(inside[..done], link))
    }

    invariant has_middle(out, front, inside, done, span)

    push_joined(edit out, extent)
  }

  spec front_and_inside = out
  for done, extent in extents {
    invariant every link: Link {
      maps(out, link)
        == (maps(front_and_inside, link) or (maps(extents[..done], link) and span.is_before(link)))
    }

    invariant has_back(out, front, extents, done, span)
    invariant out.size <= front_and_inside.size + max(done + 1 - front.size, 0)

    if extent.part_after(span) is some(part) { push_joined(edit out, part) }
  }

  out
}

fn Extent.part_before(self, span: Span) -> Extent? {
  proved require @is_sane()

  if @file == span.file { @between(0, span.start) } else if @file < span.file { self } else { none }
}

fn Extent.part_after(self, span: Span) -> Extent? {
  proved require @is_sane()

  if @file == span.file {
    @between(span.end, @end())
  } else if @file > span.file {
    self
  } else {
    none
  }
}

// Adds an extent to the list, or lengthens the last one if it continues that.
pub fn push_joined(edit extents: List<Extent>, extent: Extent) {
  proved require is_ordered(extents),
    extent.is_sane(),
    all_end_by(extents, extent.file, extent.start)
  claim is_ordered(extents) and all_end_by(extents, extent.file, extent.start + extent.count)
  claim every link: Link {
    maps(extents, link) == (maps(old extents, link) or extent.has(link))
  }

  claim extents.size <= (old extents).size + 1
  claim every span: Span {
    count_in(extents, span)
      <= count_in(old extents, span) + if extent.overlaps(span) { 1 } else { 0 }
  }

  if extents.last() is some(last) and extent.continues(last) {
    extents[extents.size - 1].count += extent.count
  } else {
    extents.push(extent)
  }
}

fn Extent.continues(self, before: Extent) -> Bool {
  @file == before.file and @start == before.end() and @block == before.block + before.count
}

// Claims speak of links. Each says that block `at` of a file is that block of the device.
pub spec data Link { file: FileId, at: Int, block: Int }

// The same device block, as far into `to` as it is now into `from`.
pub spec fn Link.moved(self, from: Span, to: Span) -> Link {
  Link { file: to.file, at: @at - from.start + to.start, block: @block }
}

// Where the device block goes when the first `count` blocks of these spans change places.
pub spec fn Link.swapped(self, first: Span, second: Span, count: Int) -> Link {
  if @file == first.file and first.start <= @at < first.start + count {
    return @moved(first, second)
  }

  if @file == second.file and second.start <= @at < second.start + count {
    return @moved(second, first)
  }

  self
}

internal spec fn Extent.has(self, link: Link) -> Bool {
  link.file == @file
    and @start <= link.at < @start + @count
    and link.block - @block == link.at - @start
}

// The extent is all before block `at` of that file, with files in the order of their numbers.
internal spec fn Extent.ends_by(self, file: FileId, at: Int) -> Bool {
  @file < file or (@file == file and @start + @count <= at)
}

internal spec fn Extent.starts_from(self, file: FileId, at: Int) -> Bool {
  @file > file or (@file == file and @start >= at)
}

internal spec fn Extent.overlaps(self, span: Span) -> Bool {
  @file == span.file and max(@start, span.start) < min(@start + @count, span.end)
}

// This is all that the whole extent has in the span.
internal spec fn Extent.is_part_of(self, whole: Extent, span: Span) -> Bool {
  whole.overlaps(span)
    and @file == span.file
    and @start == max(whole.start, span.start)
    and @start + @count == min(whole.start + whole.count, span.end)
    and @block - whole.block == @start - whole.start
}

pub spec fn Span.has(self, link: Link) -> Bool { link.file == @file and @start <= link.at < @end }

spec fn Span.is_after(self, link: Link) -> Bool {
  link.file < @file or (link.file == @file and link.at < @start)
}

spec fn Span.is_before(self, link: Link) -> Bool {
  link.file > @file or (link.file == @file and link.at >= @end)
}

// The extents could be all that the span has.
pub spec fn Span.can_hold(self, extents: [Extent]) -> Bool {
  @start <= @end and is_ordered(extents) and every extent in extents {
    extent.starts_from(@file, @start) and extent.ends_by(@file, @end)
  }
}

// The parts map the span as the extents do, and map nothing else.
pub spec fn Span.is_filled_by(self, parts: [Extent], extents: [Extent]) -> Bool {
  every link: Link { maps(parts, link) == (maps(extents, link) and @has(link)) }
}

spec fn is_in(link: Link, part: Extent?) -> Bool { part is some(extent) and extent.has(link) }

pub spec fn maps(extents: [Extent], link: Link) -> Bool {
  any extent in extents { extent.has(link) }
}

// The extents are in order of file and start, and none overlaps another.
pub spec fn is_ordered(extents: [Extent]) -> Bool {
  (every extent in extents { extent.is_sane() }) and every j in 0..extents.size {
    every i in 0..j { extents[i].ends_by(extents[j].file, extents[j].start) }
  }
}

// `now` is `before` with `inside` in place of what it had in the span. At most one extent has been
// split in two, and no other file has gained any.
pub spec fn is_splice(now: [Extent], before: [Extent], span: Span, inside: [Extent]) -> Bool {
  is_ordered(now)
    and (every link: Link {
      maps(now, link) == (maps(inside, link) or (maps(before, link) and not span.has(link)))
    })
    and now.size <= before.size + inside.size + 1
    and every other: Span {
      other.file == span.file or count_in(now, other) <= count_in(before, other)
    }
}

pub spec fn count_in(extents: [Extent], span: Span) -> Int {
  extents.count(extent => extent.overlaps(span))
}

pub spec fn all_end_by(extents: [Extent], file: FileId, at: Int) -> Bool {
  every extent in extents { extent.ends_by(file, at) }
}

pub spec fn all_start_from(extents: [Extent], file: FileId, at: Int) -> Bool {
  every extent in extents { extent.starts_from(file, at) }
}
