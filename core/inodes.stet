// Which files exist, and each one's size and version. A file's id is its place in this table.
import ./extent { FileId }
import ./layout { Layout, inode_size, page_head_size }
import ./page { Page, are_pages_of }

// The size is in bytes. The version is the number of the transaction that last changed the file, so
// it never comes back, even if the file is removed and created again.
pub data Inode { size: Size, version: Int } where version > 0

pub type Inodes { pub readonly layout: Layout, table: List<Inode?>, changed: List<Size> = [] }
  claim @table.size == @layout.max_files
    and every number in @changed { number < @layout.inode_pages() }

// Returns a table with no files, all of whose pages have yet to be written.
pub fn Inodes.new(layout: Layout) -> Inodes {
  Inodes {
    layout,
    table: List.filled(layout.max_files, none),
    changed: List.filled_by(layout.inode_pages(), number => number),
  }
}

pub fn Inodes.load(layout: Layout) -> Inodes {
  claim if succeeds { result.layout == layout and result.changed_pages() == 0 }

  var table = List<Inode?>()
  for number in 0..layout.inode_pages() {
    invariant table.size == min(number * layout.inodes_per_page(), layout.max_files)

    page = Page.load(layout.first_inode_page() + number, layout.block_size)
    for i in 0..min(layout.inodes_per_page(), layout.max_files - table.size) {
      at = page_head_size + i * inode_size
      version = page.get(at + 8)
      table.push(if version == 0 { none } else { Inode { size: page.get(at), version } })
    }
  }

  Inodes { layout, table }
}

pub fn Inodes.get(self, file: FileId) -> Inode? { try @table.get(file) }

pub fn Inodes.set(edit self, file: FileId, inode: Inode?) {
  @table[file] = inode
  _ = @changed.push_unique(file / @layout.inodes_per_page())
}

// Whether every file was last changed before the transaction with this number.
pub fn Inodes.are_older_than(self, sequence: Int) -> Bool {
  @table.all(slot => slot is not some(inode) or inode.version < sequence)
}

pub spec fn Inodes.are_no_newer_than(self, sequence: Int) -> Bool {
  every slot in @table { slot is not some(inode) or inode.version <= sequence }
}

pub fn Inodes.files(self) -> List<FileId> {
  var files = List<FileId>()
  for file, inode in @table {
    if inode is not none { files.push(FileId(file)) }
  }

  files
}

pub spec fn Inodes.changed_pages(self) -> Int { @changed.size }

// Returns the pages that have changed since the last call.
pub fn Inodes.take_changes(edit self) -> List<Page> {
  proved require @layout.has_data_blocks()
  claim are_pages_of(result, @layout)
  claim result.size == (old self).changed_pages() and @changed_pages() == 0

  replace(edit @changed, []).map(number => @encode(number))
}

fn Inodes.encode(self, number: Size) -> Page {
  proved require number < @layout.inode_pages(), @layout.has_data_blocks()

  var page = Page.blank(@layout.first_inode_page() + number, @layout.block_size)
  per_page = @layout.inodes_per_page()
  for i, slot in @table[number * per_page..].first_items(per_page) {
    inode = slot else continue
    page.put(page_head_size + i * inode_size, inode.size)
    page.put(page_head_size + i * inode_size + 8, inode.version)
  }

  page
}
