// The block device that a volume lives on. The caller provides it, and simulated.stet has one.

pub module

// The smallest block has room for a transaction's descriptor.
internal const min_block_size = 256
internal const max_block_size = 1 << 20

pub type BlockSize = Int where min_block_size <= it <= max_block_size

pub data Geometry { block_size: BlockSize, blocks: Size }

// The device couldn't do what it was asked. A write that fails may have been done in part.
pub data DeviceError { reason: Text }

pub DeviceError is Shown {
  fn text(self) -> Text { "the device failed: {@reason}" }
}

// Reads and writes cover one or more whole blocks, starting at `block`.
//
// A power cut may lose or tear any of the writes since the last flush, whatever their order. It
// must leave every other block as it was. If it comes during one of a Volume's calls, an operation
// of that call has to fail.
pub port Device {
  geometry() readonly -> Geometry
  read(block: Size, edit into: [u8]) fails DeviceError
  write(block: Size, bytes: [u8]) keeps fails DeviceError
  flush() keeps fails DeviceError
}
