// A mounted volume's metadata. It's all in memory, and each change is then logged in the journal.
//
// Callers check their arguments first. If the device fails partway through a change, memory is
// ahead of the device, and the store mustn't be used again.
import ./block_map { BlockMap }
import ./extent { Extent, FileId, Span }
import ./free_space { FreeSpace }
import ./inodes { Inode, Inodes }
import ./journal { Journal }
import ./layout { Layout }
import ./root { Root }

pub type Store {
  pub readonly layout: Layout,
  pub readonly inodes: Inodes,
  pub readonly free: FreeSpace,
  map: BlockMap,
  journal: Journal,
  logged_root: Root,
}

pub fn Store.format(layout: Layout) -> Store {
  var inodes = Inodes.new(layout), pages = inodes.take_changes()
  pages.push(Root {}.encode(layout))
  journal = Journal.format(layout, pages)
  free = FreeSpace.around([], layout.first_data_block(), layout.blocks)
  Store { layout, inodes, free, map: BlockMap.new(layout), journal, logged_root: Root {} }
}

pub fn Store.mount() -> Store {
  journal = Journal.recover()
  layout = journal.layout()
  root = Root.load(layout)
  inodes = Inodes.load(layout)
  map = BlockMap.load(layout, root.leaf_count)
  free = FreeSpace.around(map.all_extents(), layout.first_data_block(), layout.blocks)
  Store { layout, inodes, free, map, journal, logged_root: root }
}

pub fn Store.create(edit self, file: FileId, size: Size) {
  @mark_changed(file, size)
  @commit()
}

// Gives the file a new version, as part of the next transaction.
fn Store.mark_changed(edit self, file: FileId, size: Size) {
  @inodes.set(file, Inode { size, version: @journal.sequence })
}

// Logs every change since the last call as one transaction, which a power cut may still lose.
fn Store.log(edit self) {
  var pages = @map.take_changes() + @inodes.take_changes()
  root = Root { leaf_count: @map.leaf_count() }
  if root != @logged_root { pages.push(root.encode(@layout)) }
  @logged_root = root
  @journal.append(pages)
}

fn Store.commit(edit self) {
  @log()
  @journal.flush()
}
