// The bytes of uploaded files. Each upload is written once, to a file with a random name in
// DATA/contents, and is on the disk before any row refers to it.
import codec
import io
import sha256
import server/http
import ./state { database, Content }

fn folder() -> Path { "{database.upload_folder().path}/contents" }

fn path_of(id: Str) -> Path { "{folder()}/{id}" }

// Saves the request's body. The route's `max_body` has to keep it within `max_file_size`.
pub fn receive(request: http.Request, edit stream: http.Stream) -> Content {
  id = codec.hex(Random.bytes(16))
  var hash = sha256.Sha256.new()
  io.save_with(path_of(id), add => stream.each_chunk(request, chunk => {
    hash.add(chunk)
    add(chunk)
  }))

  Content { id, size: hash.size(), sha256: codec.hex(hash.digest()) }
}

// Removes an upload that no row refers to. If that fails, the next start removes it.
pub fn discard(content: Content) {
  as_cleanup(() => io.remove(path_of(content.id))) catch e {
    Log.line("couldn't remove an unused upload: {e}")
  }
}

// Makes the folder, and removes what interrupted uploads have left in it.
pub fn remove_all_except(kept_ids: Set<Text>) {
  io.make_folders(folder())
  for id in io.list_names(folder()) {
    if not kept_ids.has(id) { io.remove(path_of(id)) }
  }
}
