// Makes a file's bytes look like noise while they're in the journal.
//
// A checksum notices a torn write unless the old and the new bytes were chosen to fool it, and a
// file's bytes can be. Once they're scrambled with a seed that their author can't know, they're no
// likelier to fool it than noise is.
import random
import siphash

// This is only ever in memory, so a copy of the device says nothing about later seeds.
pub type Secret { key: [u8; 16] }

pub fn Secret.new() -> Secret {
  var key: [u8; 16] = [0; 16]
  key.copy_from(Random.bytes(16))
  Secret { key }
}

pub fn Secret.seed_for(self, transaction: Int) -> u64 {
  siphash.siphash13(@key, u64.wrap(transaction), [])
}

// Doing it again with the same seed restores the bytes.
pub fn scramble(edit bytes: [u8], seed: u64) {
  var rng = random.new(seed)
  for i in 0..bytes.size / 8 { bytes.store_le64(8 * i, bytes.load_le64(8 * i) ^ rng.next()) }
  for i in bytes.size - bytes.size % 8..bytes.size { bytes[i] ^= u8.wrap(rng.next()) }
}
