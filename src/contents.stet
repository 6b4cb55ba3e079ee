// The bytes of uploaded files. Each upload is written once, to a file with a random name in
// DATA/contents, and is on the disk before any row refers to it.
import codec
import error
import file_changes
import io
import sha256
import server/http
import ./blocks { block_size, Hashes }
import ./digests
import ./layout { Offset }
import ./state { database, Content, FileKey }

const id_size = 16  // in bytes, before it's written in hex

pub fn folder_in(data: Path) -> Path { "{data}/contents" }

fn folder() -> Path { folder_in(database.upload_folder().path) }

fn path_of(id: Str) -> Path { "{folder()}/{id}" }

pub data Upload { content: Content, hashes: Hashes }

// Saves the request's body, unless one of `sha256s` isn't its hash. The route's `max_body` has to
// keep it within `max_file_size`.
pub fn receive(request: http.Request, edit stream: http.Stream, sha256s: [Text]) -> Upload {
  claim if succeeds { sha256s.all(sent => sent == result.content.sha256) }

  // It writes one file, under the id that it returns, and removes none.
  claim never uses files except [io.save_with]
  claim io.save_with.calls.size <= 1
  claim if succeeds {
    any io.save_with(path, _, _) returned _ { path_of(result.content.id) returned path }
  }

  id = codec.hex(Random.bytes(id_size))
  var hash = sha256.Sha256.new(), hasher = blocks.Hasher()
  var digest = ""
  io.save_with(path_of(id), add => {
    stream.each_chunk(request, chunk => {
      hash.add(chunk)
      hasher.add(chunk)
      add(chunk)
    })

    // Failing before the save ends leaves no file.
    digest = codec.hex(hash.digest())
    digests.refuse_mismatch(sha256s, digest)
  })

  content = Content { id, size: hash.size(), sha256: digest }
  Upload { content, hashes: hasher.finish() }
}

// Removes an upload that was never given a row. If that fails, each start logs it.
pub fn discard(content: Content) {
  claim never uses files except [io.remove]
  claim before io.remove(path, _) { path_of(content.id) returned path }

  as_cleanup(() => io.remove(path_of(content.id))) catch e {
    Log.line("couldn't remove an unused upload: {e}")
  }
}

// Puts a repeated upload in place of the stored copy, which may be damaged, or missing from a
// backup that was recovered.
pub fn renew(stored: Content, repeat: Content) {
  require repeat.sha256 == stored.sha256
  claim never uses files except [io.rename]
  claim before io.rename(from, to, _) {
    path_of(repeat.id) returned from and path_of(stored.id) returned to
  }

  io.rename(path_of(repeat.id), path_of(stored.id))
}

// Whether a data folder has the bytes of any upload that finished arriving. Only those are named
// by an id, unlike an unfinished one, or the lost+found of a disk that's mounted there.
pub fn has_any_in(data: Path) -> Bool {
  names = io.list_names(folder_in(data)) catch io.Error { reason: :missing, .. } { return false }
  names.any(name => codec.from_hex(name)?.size == id_size)
}

// Makes the folder, and removes the uploads that never finished arriving. A whole file is kept even
// if no row refers to it, since the store may be older than the folder.
pub fn prepare(known_ids: Set<Text>) {
  claim never uses files except [files.read, io.make_folders, file_changes.remove_temps]

  io.make_folders(folder())
  _ = file_changes.remove_temps(folder())
  for id in io.list_names(folder()) {
    if not known_ids.has(id) { Log.line("no row refers to {path_of(id)}, which is kept") }
  }
}

pub type Damage = wrong_size | wrong_block(start: Int)

// Opens a file's stored copy for a read that ends at `end`, and returns it with the hashes to check
// it by. `content` is that of the file with this key.
pub fn open(key: FileKey, content: Content, end: Offset) -> (io.File, Hashes?) {
  hashes = database.state().hashes_of(key)
  file = io.open(path_of(content.id))
  if needs_right_size(content, hashes, end) and file.size() != content.size {
    fail Damage.wrong_size
  }

  (file, hashes)
}

// A checked copy that's been cut or added to is still good away from its end.
fn needs_right_size(content: Content, hashes: Hashes?, read_end: Offset) -> Bool {
  hashes is none or content.size - read_end < block_size
}

// Adds `count` of a stored copy's bytes to the body, from `at` on.
pub fn add_stored(
  edit body: http.BodyWriter,
  file: io.File,
  hashes: Hashes?,
  at: Offset,
  count: Offset,
) {
  // A file that has no hashes is read as it is.
  claim never uses files except [io.File.read_with, read_block]
  claim io.File.read_with.calls.size <= 1
  claim before io.File.read_with(_, from, size, _) {
    hashes is none and from == at and size == count
  }

  // In any other, what's added is the wanted part of each block in turn, as it was when its hash
  // matched the one for that place in the file.
  claim before http.BodyWriter.add(_, bytes) {
    hashes is none
      or last read_block(_, _, _) returned block and {
        index = at / block_size + http.BodyWriter.add.calls.size
        (from, to) = (at - index * block_size, at + count - index * block_size)
        hashes?.get(index) == blocks.hash_of(block)
          and block.slice(max(from, 0), min(to, block_size)) == bytes
      }
  }

  claim if succeeds and hashes is not none {
    (at / block_size + http.BodyWriter.add.calls.size) * block_size >= at + count
  }

  expected = hashes else return file.read_with(at, count, chunk => body.add(chunk))
  for index in at / block_size..(at + count).ceil_div(block_size) {
    invariant index == at / block_size + http.BodyWriter.add.calls.size

    block = read_block(file, expected, index)
    block_start = index * block_size
    body.add(block[max(at - block_start, 0)..min(at + count - block_start, block_size)])
  }
}

fn read_block(file: io.File, hashes: Hashes, index: Size) -> List<u8> {
  claim if succeeds { blocks.hash_of(result) == hashes[index] }

  var block = List.filled(block_size, u8(0))
  size = file.read_at(index * block_size, edit block)
  block.truncate(size)
  if blocks.hash_of(block) != hashes[index] { fail Damage.wrong_block(index * block_size) }
  block
}

// The server logs only some of the failures that repeat, so each of these gets a line of its own.
pub fn logging_damage(
  key: FileKey,
  content: Content,
  read: fn() fails Damage | io.Error | error.Error,
) {
  read() catch e {
    match e {
      Damage(damage) => {
        Log.line(
          "the stored copy of {key.publisher}/{key.name} is damaged, at {path_of(content.id)}: {damage}"
        )
        fail error.other("a stored copy is damaged")
      }
      io.Error(failure) => {
        if failure.reason is not :canceled {
          Log.line("couldn't read {key.publisher}/{key.name}: {failure}")
        }

        fail failure
      }
      error.Error(failure) => fail failure
    }
  }
}
