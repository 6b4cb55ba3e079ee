import codec
import random

expect codec.hex(hash_of("abc")) == "ba7816bf8f01cfea414140de5dae2223"

test "a file's hashes don't depend on how it was cut into chunks" {
  size = each(0, 1, block_size - 1, block_size, block_size + 1, 3 * block_size, 3 * block_size + 7)
  chunk_size = each(1, 1000, block_size - 1, block_size, block_size + 1, 4 * block_size)
  var rng = random.new(1), hasher = Hasher()
  file = List.filled_by(size, _ => u8(rng.below(256)))
  for chunk in file.chunks(chunk_size) {
    hasher.add(chunk)
    hasher.add([])
  }

  expect hasher.finish().value == file.chunks(block_size).map(hash_of)
}
