// Reads files as readers see them, which is with any unfinished exchange done.
part of store

// Returns the file's blocks that have any of these bytes.
pub fn Store.span_of(self, file: FileId, at: Size, size: Size) -> Span {
  claim result.end - result.start == blocks_touched(at, size, @layout.block_size)

  start = at / @layout.block_size
  Span {
    file,
    start,
    end: if size == 0 { start } else { (at + size).ceil_div(@layout.block_size) },
  }
}

// Returns the span's extents as readers see them.
pub fn Store.extents(self, span: Span) -> List<Extent> {
  proved require span.start <= span.end
  claim every link: Link { maps(result, link) == (span.has(link) and @will_map(link)) }

  @backlog.extents_when_done(@map, span)
}

pub fn Store.read(self, file: FileId, at: Size, size: Size) -> List<u8> {
  claim if succeeds { result.size == size }

  if size == 0 { return [] }
  span = @span_of(file, at, size)
  var bytes = List.filled((span.end - span.start) * @layout.block_size, u8(0))
  @read_over_zeros(span, edit bytes)
  skipped = at % @layout.block_size
  bytes.truncate(skipped + size)
  bytes.remove_range(0, skipped)
  bytes
}

// Holes are skipped, so `into` has to start as zeros.
fn Store.read_over_zeros(self, span: Span, edit into: [u8]) {
  proved require span.start <= span.end

  for extent in @extents(span) {
    offset = (extent.start - span.start) * @layout.block_size
    Device.read(extent.block, edit into[offset..offset + extent.count * @layout.block_size])
  }
}
