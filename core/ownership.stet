// Terms and lemmas for the rule that each device block has one owner. None of this is compiled.
import ./extent { Extent, Link, Span, is_ordered, is_splice, maps }
import ./layout { Layout }

// Some extent has this block of the device.
pub spec fn uses_block(extents: [Extent], block: Int) -> Bool {
  any extent in extents { extent.block <= block < extent.block + extent.count }
}

// No block of the device is in two files, or in two places in one.
pub spec fn is_exclusive(extents: [Extent]) -> Bool {
  every one: Link {
    every other: Link {
      if maps(extents, one) and maps(extents, other) and one.block == other.block { one == other }
    }
  }
}

// `now` uses each block that `before` does once, and no others.
pub spec fn has_same_blocks(now: [Extent], before: [Extent]) -> Bool {
  is_exclusive(now) and every block: Int { uses_block(now, block) == uses_block(before, block) }
}

pub proof fn links_use_blocks(extents: [Extent]) {
  claim every link: Link {
    if maps(extents, link) { uses_block(extents, link.block) }
  }
}

// A link to this block, if the extents use it.
spec fn link_to(extents: [Extent], block: Int) -> Link {
  claim if uses_block(extents, block) { maps(extents, result) and result.block == block }

  extent = extents.first_where(each => each.block <= block < each.block + each.count)
    else return Link { file: 0, at: 0, block }
  Link { file: extent.file, at: extent.start + block - extent.block, block }
}

pub proof fn extents_are_apart(extents: [Extent], at: Int) {
  require is_ordered(extents), is_exclusive(extents), 0 <= at < extents.size
  claim every block in extents[at].block..extents[at].block + extents[at].count {
    not uses_block(extents[..at], block)
  } by {
    prove maps(extents, link_to([extents[at]], block))
    prove if uses_block(extents[..at], block) { maps(extents, link_to(extents[..at], block)) }
  }
}

pub proof fn new_blocks_stay_exclusive(extents: [Extent], extent: Extent) {
  require is_exclusive(extents)
  require every block in extent.block..extent.block + extent.count {
    not uses_block(extents, block)
  }

  claim is_exclusive(extents + [extent])

  prove every link: Link {
    if maps(extents, link) { not extent.block <= link.block < extent.block + extent.count }
  } by {
    links_use_blocks(extents)
  }
}

pub proof fn parts_use_same_blocks(parts: [Extent], extents: [Extent], span: Span) {
  require is_exclusive(extents), span.is_filled_by(parts, extents)
  claim is_exclusive(parts)
  claim every block: Int {
    if uses_block(parts, block) { uses_block(extents, block) }
  } by {
    prove if uses_block(parts, block) { maps(extents, link_to(parts, block)) }
  }
}

// If `now` has only some of the links that `before` does, it doesn't use the others' blocks.
pub proof fn dropped_links_free_blocks(now: [Extent], before: [Extent]) {
  require is_exclusive(before)
  require every link: Link { maps(before, link) or not maps(now, link) }
  claim every link: Link {
    if maps(before, link) and not maps(now, link) {
      uses_block(before, link.block) and not uses_block(now, link.block)
    }
  } by {
    prove if uses_block(now, link.block) { maps(before, link_to(now, link.block)) }
  }
}

// A splice that brings in unused blocks gives up just those that the span had.
pub proof fn splice_trades_blocks(
  now: [Extent],
  before: [Extent],
  span: Span,
  inside: [Extent],
  removed: [Extent],
) {
  require is_splice(now, before, span, inside), span.is_filled_by(removed, before)
  require is_exclusive(before), is_exclusive(inside)
  require every block: Int {
    not (uses_block(inside, block) and uses_block(before, block))
  }

  claim is_exclusive(now) by { links_use_blocks(before) }

  claim every block: Int {
    uses_block(now, block)
      == (uses_block(inside, block)
        or (uses_block(before, block) and not uses_block(removed, block)))
  } by {
    prove if uses_block(now, block) { maps(now, link_to(now, block)) }
    prove if uses_block(inside, block) { maps(now, link_to(inside, block)) }
    prove if uses_block(before, block) {
      maps(now, link_to(before, block)) or maps(removed, link_to(before, block))
    }

    prove if uses_block(removed, block) { maps(before, link_to(removed, block)) }
  }
}

pub proof fn swap_keeps_blocks(
  now: [Extent],
  before: [Extent],
  first: Span,
  second: Span,
  count: Int,
) {
  require first.file != second.file, is_exclusive(before)
  require every link: Link {
    maps(now, link) == maps(before, link.swapped(first, second, count))
  }

  claim is_exclusive(now)
  claim every block: Int { uses_block(now, block) == uses_block(before, block) } by {
    prove if uses_block(now, block) {
      maps(before, link_to(now, block).swapped(first, second, count))
    }

    prove if uses_block(before, block) {
      maps(now, link_to(before, block).swapped(first, second, count))
    }
  }
}

// The extents use only data blocks, and none of them twice.
pub spec fn fits_device(extents: [Extent], layout: Layout) -> Bool {
  is_exclusive(extents) and every block: Int {
    if uses_block(extents, block) { layout.is_data_block(block) }
  }
}

// Each extent starts at a data block of its own.
pub proof fn fewer_extents_than_blocks(extents: [Extent], layout: Layout) {
  require is_ordered(extents), fits_device(extents, layout)
  claim extents.size <= max(layout.blocks - 1, 0)

  prove every extent in extents { uses_block(extents, extent.block) }
  prove every i in 0..extents.size { not uses_block(extents[..i], extents[i].block) } by {
    extents_are_apart(extents, i)
  }

  pigeonhole_in_range(extents, extent => extent.block, 1, max(layout.blocks, 1))
}
