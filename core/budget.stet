// The most pages that each kind of change can add to a transaction. Claims add these up, to show
// that every transaction fits in the smallest journal.
import ./extent { Span }
import ./layout { Layout, max_transaction_pages }

// Any transaction may have the root, which leaves this many pages for leaves and inodes.
pub const root_pages = 1
pub const max_changed_pages = max_transaction_pages - root_pages

pub const pages_per_inode = 1

// Replacing a span's extents changes the leaves that are around it, which is two for a short span
// and four for any other. It may also split those, or borrow from a neighbor.
pub const short_replace_pages = 3
pub const long_replace_pages = 6

// A short span has too few blocks to have a whole leaf inside it.
pub fn is_short(span: Span, layout: Layout) -> Bool {
  span.end - span.start < layout.min_leaf_extents()
}

pub fn replace_pages(span: Span, layout: Layout) -> Size {
  if is_short(span, layout) { short_replace_pages } else { long_replace_pages }
}

// One range has a head and a tail in each file. Each is a patch of so few blocks that it's short,
// whatever the block size.
pub const max_edge_patches = 4
pub const max_edge_patch_blocks = 2
