test "scrambling twice restores the bytes" (bytes: List<u8>, seed: u64) {
  var scrambled = copy bytes
  scramble(edit scrambled, seed)
  scramble(edit scrambled, seed)
  expect scrambled == bytes
}

test "a seed always scrambles in the same way, since a later package may have to undo it" {
  var bytes = List.filled(11, u8(0))
  scramble(edit bytes, 1)
  expect bytes == [0xc5, 0x10, 0xc7, 0x0f, 0x6d, 0xaf, 0xf2, 0xb3, 0xea, 0x14, 0xa7]
}

test "each secret has its own seed for each transaction" {
  secrets = [Secret.new(), Secret.new()]
  seeds = secrets.flat_map(secret => List.filled_by(100, number => secret.seed_for(number)))
  expect Set.of(seeds).size == 200
}
