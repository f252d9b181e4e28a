// New contents for some whole blocks of a file.
import ./extent { Link, Span }

pub data Patch { span: Span, bytes: List<u8> } where span.start < span.end

pub spec fn Patch.blocks(self) -> Int { @span.end - @span.start }

// Returns up to `most` of the patch's blocks, from the one at `start`.
pub fn Patch.part(self, start: Size, most: Size) -> Patch {
  proved require @span.start <= start < @span.end, most > 0
  claim result.span == Span { ..@span, start, end: min(start + most, @span.end) }

  block_size = @bytes.size / (@span.end - @span.start)
  Patch {
    span: Span { ..@span, start, end: min(start + most, @span.end) },
    bytes: @bytes[(start - @span.start) * block_size..].first_items(most * block_size),
  }
}

// Returns the runs of blocks that have to be stored. A block of zeros is always left as a hole, so
// a file's holes follow from its bytes, and restoring the bytes restores the holes.
pub fn Patch.stored_spans(self) -> List<Span> {
  claim result.sum(span => span.end - span.start) <= @blocks()
  claim are_parts_of(result, @span)

  block_size = @bytes.size / (@span.end - @span.start)
  var spans = List<Span>()
  for at in @span.start..@span.end {
    invariant spans.sum(span => span.end - span.start) <= at - @span.start
    invariant are_parts_of(spans, Span { ..@span, end: at })

    offset = (at - @span.start) * block_size
    if @bytes[offset..offset + block_size].all(byte => byte == 0) { continue }
    if spans.last() is some(last) and last.end == at {
      spans[spans.size - 1].end += 1
    } else {
      spans.push(Span { file: @span.file, start: at, end: at + 1 })
    }
  }

  spans
}

pub fn Patch.blocks_needed(self) -> Int {
  claim result <= @blocks()

  @stored_spans().sum(span => span.end - span.start)
}

pub spec fn is_patched(patches: [Patch], link: Link) -> Bool {
  any patch in patches { patch.span.has(link) }
}

// The parts are inside the whole, and in order.
pub spec fn are_parts_of(parts: [Span], whole: Span) -> Bool {
  (every part in parts {
    part.file == whole.file and whole.start <= part.start < part.end <= whole.end
  })
    and every j in 0..parts.size {
      every i in 0..j { parts[i].end <= parts[j].start }
    }
}
