import ../device { DeviceError }
import ../simulated { SimulatedDisk }

const small = Layout { block_size: 256, blocks: 100, journal_blocks: 16, max_files: 3 }
const page_count = 3

with Device = SimulatedDisk.new(100, 256)

// Each transaction writes one number all over each of three pages.
fn pages_of(number: Int) -> List<Page> {
  List.filled_by(page_count, i => {
    Page { home: small.root_page() + i, bytes: List.filled(256, u8(number)) }
  })
}

// Returns the number that the pages hold at their homes.
fn saved_number() -> Int {
  numbers = List.filled_by(page_count, i => Page.load(small.root_page() + i, 256).bytes[255])
  expect numbers.all(number => number == numbers[0])
  Int(numbers[0])
}

test "transactions go on when the journal is full" {
  var journal = Journal.format(small, pages_of(0))
  for number in 1..=50 { journal.append(pages_of(number)) }
  journal.flush()
  _ = Journal.recover()
  expect saved_number() == 50
}

test "a power cut leaves whole transactions, and all that were flushed" {
  calls = each(0..30)
  seed = u64(each(0..8) * 100 + calls)
  var journal = Journal.format(small, pages_of(0)), flushed = 0, begun = 0
  Device.fail_after(calls, ~seed)
  {
    for number in 1..=30 {
      begun = number
      journal.append(pages_of(number))
      if number % 3 == 0 {
        journal.flush()
        flushed = number
      }
    }
  } catch DeviceError(_) {}

  Device.power_cycle(seed)
  _ = Journal.recover()
  expect flushed <= saved_number() <= begun
}

test "a transaction after a lost one doesn't come back later" {
  var journal = Journal.format(small, pages_of(0))
  journal.append(pages_of(1))
  journal.append(pages_of(2))
  Device.write(header_count, List.filled(256, u8(0)))

  journal = Journal.recover()
  expect saved_number() == 0
  journal.append(pages_of(3))
  _ = Journal.recover()
  expect saved_number() == 3
}

test "a mount skips the number of every transaction that may still be in the journal" {
  var journal = Journal.format(small, pages_of(0))
  for _ in 0..each(2..=small.journal_blocks) { journal.append([]) }
  Device.write(header_count, List.filled(256, u8(0)))
  expect Journal.recover().sequence >= journal.sequence
}

test "an older copy of a page doesn't complete a transaction" {
  var journal = Journal.format(small, pages_of(0))
  for number in 1..=5 { journal.append(pages_of(number)) }

  // The fifth starts the journal again. Its first page is lost, which leaves the first one's.
  var stale = copy pages_of(1)[0]
  stale.seal()
  Device.write(header_count + 1, stale.bytes)
  _ = Journal.recover()
  expect saved_number() == 4
}

test "damage to a flushed transaction isn't taken for a crash" {
  var journal = Journal.format(small, pages_of(0))
  for number in 1..=2 {
    journal.append(pages_of(number))
    journal.flush()
  }

  Device.write(header_count + each(0..=page_count), List.filled(256, u8(7)))
  expect Journal.recover() fails VolumeError.damaged("the journal")
}

test "formatting forgets the journal of an earlier volume" {
  var journal = Journal.format(small, pages_of(0))
  journal.append(pages_of(1))
  journal = Journal.format(small, pages_of(9))
  _ = Journal.recover()
  expect saved_number() == 9
}

test "a sealed descriptor with too many pages, or with a home that isn't a page's, is damage" {
  var journal = Journal.format(small, pages_of(0))
  journal.append(pages_of(1))
  var descriptor = Page.load(header_count, 256)
  if each(true, false) {
    descriptor.bytes.store_le32(count_at, max_transaction_pages + 1)
    descriptor.bytes.store_le32(entries_at + 8, 0)
  } else {
    descriptor.put(entries_at, each(0, small.root_page() - 1, small.first_data_block()))
  }

  descriptor.seal()
  Device.write(header_count, descriptor.bytes)
  expect Journal.recover() fails VolumeError.damaged("the journal")
}

fn data_of(number: Int) -> Page {
  Page { home: small.blocks - 1, bytes: List.filled_by(256, i => u8.wrap(number + i)) }
}

fn saved_data() -> Page {
  var block = Page.blank(small.blocks - 1, 256)
  Device.read(block.home, edit block.bytes)
  block
}

test "a data block changes with its transaction's pages, wherever the power fails" {
  calls = each(0..30)
  seed = u64(each(0..8) * 100 + calls)
  var journal = Journal.format(small, pages_of(0)), done = 0
  journal.append_and_overwrite(pages_of(0), data_of(0))
  Device.fail_after(calls, ~seed)
  {
    for number in 1..=30 {
      journal.append_and_overwrite(pages_of(number), data_of(number))
      done = number
    }
  } catch DeviceError(_) {}

  Device.power_cycle(seed)
  _ = Journal.recover()
  expect done <= saved_number() <= done + 1 and saved_data() == data_of(saved_number())
}

test "a mount doesn't write over a data block that has been used again" {
  var journal = Journal.format(small, pages_of(0))
  journal.append_and_overwrite(pages_of(1), data_of(1))
  Device.write(data_of(2).home, data_of(2).bytes)
  _ = Journal.recover()
  expect saved_data() == data_of(2)
}

test "a data block that's left in the journal doesn't pass for a descriptor" {
  var forged = Page.blank(header_count + 1, 256)
  forged.put(flushed_before_at, 1000)
  forged.seal()

  var journal = Journal.format(small, pages_of(0))
  journal.append_and_overwrite([], Page { ..data_of(0), bytes: forged.bytes })
  _ = Journal.recover()
  expect saved_data().bytes == forged.bytes
}

test "a data block that's past the end of the device is damage" {
  var journal = Journal.format(small, pages_of(0))
  journal.write_transaction([], LoggedBlock.of(Page { ..data_of(1), home: small.blocks }, seed: 1))
  expect Journal.recover() fails VolumeError.damaged("the journal")
}
