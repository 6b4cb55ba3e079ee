// A file is hashed in blocks of one size, whatever its layout, so that a read can be checked
// without reading the whole file.
import sha256

// A read hashes each block that it touches, and holds one in memory, so a larger size makes reads
// dearer. A smaller one makes the store hold more hashes. Saved hashes depend on it.
pub const block_size = 128 << 10

pub type Hash = [u8; 16]

// The hash of each of a file's blocks, of which the last may be short. Reads share one copy.
pub type Hashes = Frozen<List<Hash>>

pub fn hash_of(block: [u8]) -> Hash {
  claim result[..] == sha256.sha256(block)[..16]

  digest = sha256.sha256(block)
  var hash: Hash = [0; 16]
  for i in 0..hash.size { hash[i] = digest[i] }
  hash
}

// Hashes the blocks of a file that arrives in chunks of any size.
pub type Hasher { hashes: List<Hash> = [], unfinished: List<u8> = [] }

pub fn Hasher.new() -> Hasher { Hasher {} }

pub fn Hasher.add(edit self, chunk: [u8]) {
  var rest = chunk
  while not rest.is_empty() {
    part = rest.first_items(block_size - @unfinished.size)
    @unfinished.extend(part)
    rest = rest[part.size..]
    if @unfinished.size == block_size { @end_block() }
  }
}

pub fn Hasher.finish(take self) -> Hashes {
  if not @unfinished.is_empty() { @end_block() }
  Frozen.of(copy @hashes[..])  // The store keeps this, so it's copied to leave no spare room.
}

fn Hasher.end_block(edit self) {
  @hashes.push(hash_of(@unfinished))
  @unfinished.clear()
}
