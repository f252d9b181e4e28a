// A small file system that exchanges byte ranges between two files by trading their block maps.
//
// A volume lives on the Device that's provided around its calls, which has to be the same one each
// time. What a call has done is safe from a power cut once it returns.

pub module

import ./core/error
import ./core/extent
import ./core/inodes { Inode }
import ./core/layout { Layout }
import ./core/store { Store }
import ./device { Device, DeviceError }

// Files have numbers and no names. The caller chooses one that's less than `max_files`.
pub type FileId = extent.FileId
pub type Extent = extent.Extent
pub type FileCount = layout.FileCount
pub type JournalBlocks = layout.JournalBlocks
pub type VolumeError = error.VolumeError

// The journal needs at least 16 blocks. A larger one takes fewer flushes, but its size doesn't
// limit what can be exchanged.
pub data Options { journal_blocks: JournalBlocks = 64, max_files: FileCount = 1024 }

// Stands for one state of one file. Every change gives the file a stamp that it has never had, so a
// stamp can be saved and used after a restart. It means nothing to any other volume.
pub data Stamp { file: FileId, version: Int }

// It's unique because a copy would go on using blocks that the original had given away.
pub unique type Volume { store: Store, needs_mount: Bool = false }

// Erases the device, and returns an empty volume that fills it.
pub fn Volume.format(options: Options = Options {}) -> Volume fails DeviceError | VolumeError
    uses Device {
  geometry = Device.geometry()
  layout = Layout {
    block_size: geometry.block_size,
    blocks: geometry.blocks,
    journal_blocks: options.journal_blocks,
    max_files: options.max_files,
  }

  if not layout.has_data_blocks() { fail VolumeError.too_small }
  Volume { store: Store.format(layout) }
}

// Opens the volume on the device, and finishes whatever a crash interrupted. Only the newest Volume
// of a device may be used.
pub fn Volume.mount() -> Volume fails DeviceError | VolumeError uses Device {
  Volume { store: Store.mount() }
}

// Creates a file of `size` bytes, all of which are a hole.
pub fn Volume.create(edit self, file: FileId, size: Size = 0) fails DeviceError | VolumeError
    uses Device {
  @check_mounted()
  if file >= @store.layout.max_files { fail VolumeError.file_id_too_large }
  if @store.inodes.get(file) is not none { fail VolumeError.file_exists }
  @change((edit store) => store.create(file, size))
}

pub fn Volume.remove(edit self, file: FileId) fails DeviceError | VolumeError uses Device {
  _ = @inode(file)
  @change((edit store) => store.remove(file))
}

// Writes the bytes at that offset, and makes the file longer if it has to. Blocks that are left
// with only zeros become holes.
//
// A long write takes many transactions, so a failure or a crash may leave just the first part of
// it. To change a range all at once, write to a scratch file and exchange it.
pub fn Volume.write(edit self, file: FileId, at: Size, bytes: [u8]) fails DeviceError | VolumeError
    uses Device {
  size = @size(file)
  if Size.of(at + bytes.size) is none { fail VolumeError.out_of_range }

  var done = 0
  while done < bytes.size {
    piece = bytes[done..].first_items(@store.max_patch_size(at + done))
    patch = @store.patch(file, at + done, piece)
    if not @store.has_room_for([patch]) { fail VolumeError.no_space }
    done += piece.size
    @change((edit store) => store.write(patch, max(size, at + done)))
  }
}

// Returns `size` bytes from that offset, or fewer if the file ends first.
pub fn Volume.read(self, file: FileId, at: Size, size: Size) -> List<u8>
    fails DeviceError | VolumeError uses Device {
  left = max(@size(file) - at, 0)
  @store.read(file, at, min(size, left))
}

// Returns the file's block map, in order. The gaps between extents are holes.
pub fn Volume.extents(self, file: FileId) -> List<Extent> fails VolumeError {
  @store.extents(@store.span_of(file, 0, @size(file)))
}

pub fn Volume.files(self) -> List<FileId> fails VolumeError {
  @check_mounted()
  @store.inodes.files()
}

pub fn Volume.size(self, file: FileId) -> Size fails VolumeError { @inode(file).size }

pub fn Volume.stamp(self, file: FileId) -> Stamp fails VolumeError {
  Stamp { file, version: @inode(file).version }
}

pub fn Volume.free_blocks(self) -> Size fails VolumeError {
  @check_mounted()
  @store.free.blocks
}

fn Volume.check_mounted(self) fails VolumeError {
  if @needs_mount { fail :needs_mount }
}

fn Volume.inode(self, file: FileId) -> Inode fails VolumeError {
  @check_mounted()
  @store.inodes.get(file) else fail :no_such_file
}

// If the device fails during a change, only a mount can tell how much of it was saved. Until then,
// the volume refuses every call, so that nobody reads what may not be there.
fn Volume.change<E>(edit self, action: fn(edit Store) fails E) fails E {
  @needs_mount = true
  action(edit @store)
  @needs_mount = false
}
