// What each of a splice's three loops has built, when it has been through `done` extents.
part of extent

spec fn is_front(out: [Extent], extents: [Extent], done: Int, span: Span) -> Bool {
  0 <= done <= extents.size
    and out.size <= done
    and is_ordered(out)
    and all_end_by(out, span.file, span.start)
    and (every i in done..extents.size { all_end_by(out, extents[i].file, extents[i].start) })
    and (out.size == 0 or not extents[out.size - 1].starts_from(span.file, span.start))
    and every other: Span {
      other.file == span.file
        or count_in(out, other)
          <= if other.file < span.file { count_in(extents[..done], other) } else { 0 }
    }
}

spec fn has_middle(
  out: [Extent],
  front: [Extent],
  inside: [Extent],
  done: Int,
  span: Span,
) -> Bool {
  0 <= done
    and out.size <= front.size + done
    and is_ordered(out)
    and all_end_by(out, span.file, span.end)
    and (every i in done..inside.size { all_end_by(out, span.file, inside[i].start) })
    and every other: Span {
      other.file == span.file or count_in(out, other) <= count_in(front, other)
    }
}

spec fn has_back(out: [Extent], front: [Extent], extents: [Extent], done: Int, span: Span) -> Bool {
  0 <= done <= extents.size
    and is_ordered(out)
    and (every i in done..extents.size {
      every part in out {
        part.ends_by(span.file, span.end) or part.ends_by(extents[i].file, extents[i].start)
      }
    })
    and every other: Span {
      other.file == span.file
        or count_in(out, other)
          <= count_in(front, other)
            + if other.file > span.file { count_in(extents[..done], other) } else { 0 }
    }
}

pub proof fn narrower_has_fewer(extents: [Extent], narrow: Span, wide: Span) {
  require narrow.file == wide.file, wide.start <= narrow.start, narrow.end <= wide.end
  claim count_in(extents, narrow) <= count_in(extents, wide)
}

// Each extent in a span takes at least one of its blocks.
pub proof fn count_is_at_most_blocks(extents: [Extent], span: Span) {
  require is_ordered(extents), span.start <= span.end
  claim count_in(extents, span) <= span.end - span.start
  claim if span.can_hold(extents) { extents.size <= span.end - span.start }
  decreases extents.size

  last = extents.last() else return
  rest = extents[..extents.size - 1]
  front = if last.overlaps(span) { Span { ..span, end: max(last.start, span.start) } } else { span }
  count_is_at_most_blocks(rest, front)
}
