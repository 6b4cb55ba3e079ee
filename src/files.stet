// The routes for files.
import error
import format
import json { Json }
import server/http { Request, SignedIn }
import server/slots
import server/verbs { Verbs }
import ./access { Owner, Reader, ServiceOperator }
import ./contents { Upload }
import ./digests
import ./layout { max_file_size }
import ./state { database, Content, File, FileKey, State }

const max_files_per_publisher = 100_000
const max_bytes_per_publisher = 1 << 40

// An upload counts against the quota only once it has all arrived, so this limits the disk that one
// publisher's unfinished uploads can take.
const uploads_at_once = slots.Limit { name: "uploads", max_per_key: 8 }

pub fn add_routes(edit router: http.Router<Text>) {
  uploads = http.Options { max_body: max_file_size, stream_body: true, time_limit: 12h }
  router.with(uploads, group => group.write_stream("PUT /files/:publisher/:name", upload))
  router.read("GET /files", list)
  router.read("GET /ceiling/files", list_over_ceiling)
  router.read("GET /files/:publisher/:name", show)
  router.stream("GET /files/:publisher/:name/content", download)
}

data FileView is Json { publisher: Text, name: Text, size: Int, sha256: Text }

fn view(key: FileKey, content: Content) -> FileView {
  FileView { publisher: key.publisher, name: key.name, size: content.size, sha256: content.sha256 }
}

type PageSize = Int where 1 <= it <= 200
data Wanted is http.Query { from: Text = "", limit: PageSize = 50 }

data FilesView<Entry> { files: List<Entry>, next: Text? }
FilesView<Entry: Json> is Json { writes_null = true }

fn list(caller: SignedIn<Text>, request: Request, wanted: Wanted) -> FilesView<FileView> {
  database.read(request, state => {
    all_files = state.files.all_by(it => it.publisher)
    visible = if access.sees_every_file(caller) {
      all_files
    } else {
      all_files.from(caller.id).through(caller.id)
    }

    page = visible.page(wanted.from, wanted.limit, (key, file) => some(view(key, file.content)))
    FilesView { files: page.items, next: page.next }
  })
}

data OverCeiling is Json { file: format.Flat<FileView>, largest_segment: Int }

fn list_over_ceiling(
  _: ServiceOperator,
  request: Request,
  wanted: Wanted,
) -> FilesView<OverCeiling> {
  database.read(request, state => {
    ceiling = state.ceiling else return FilesView<OverCeiling> { files: [], next: none }
    page = state.files.all_by(it => it.publisher).page(wanted.from, wanted.limit, (key, file) => {
      largest_segment = file.history.current.layout.largest_segment()
      if largest_segment <= ceiling { return none }
      some(OverCeiling { file: format.Flat(view(key, file.content)), largest_segment })
    })

    FilesView { files: page.items, next: page.next }
  })
}

fn show(reader: Reader, request: Request) -> FileView {
  database.read(request, state => view(reader.key, state.file(reader.key).content))
}

fn download(reader: Reader, edit stream: http.Stream, request: Request) {
  claim before contents.send(_, _, sent, content, start, end) {
    sent == reader.key
      and start == 0
      and end == content.size
      and any State.file(_, key) returned file { key == reader.key and content == file.content }
  }

  content = database.read(request, state => state.file(reader.key).content)
  contents.send(request, edit stream, reader.key, content, 0, content.size)
}

fn upload(owner: Owner, edit stream: http.Stream, request: Request) {
  // It removes only the copy that it has just received, and only if no row was saved for that.
  claim before contents.discard(unused) {
    (any contents.receive(_, _, _) returned arrived { arrived.content == unused })
      and any save_row(_, _) failed e { e.had_no_effect() }
  }

  // It answers only once a row has been saved, in this owner's name, for what it received.
  claim before http.Stream.send(_, _) {
    any save_row(by, saved) returned _ { by.key == owner.key and contents.receive returned saved }
  }

  // It saves a row, or mends a copy, only with bytes that match every SHA-256 that it was sent.
  claim before save_row(_, saved) {
    any digests.sent_with(_) returned sent { sent.all(digest => digest == saved.content.sha256) }
  }

  claim before contents.renew(_, repeat) {
    any digests.sent_with(_) returned sent { sent.all(digest => digest == repeat.sha256) }
  }

  // The body is stored as it's sent, and served with no encoding.
  if request.header_bytes("content-encoding") is some(encoding)
      and not encoding.equals_no_case_ascii("identity") {
    fail error.new(
      415,
      "send the file as it is, with no Content-Encoding",
      code: "unsupported_encoding",
    )
  }

  // HTTP asks for this refusal (RFC 9110, 14.5), or a part would be stored as the whole.
  if request.header("content-range") is not none {
    fail error.bad_request("send the whole file, with no Content-Range", code: "partial_upload")
  }

  // HTTP/1 reads this as an empty body, but it's more likely a slip.
  if request.http_version() is :http_1_0 | :http_1_1
      and request.header("content-length") is none
      and not request.has_body() {
    fail error.new(411, "send a Content-Length, or the file in chunks", code: "length_required")
  }

  sha256s = digests.sent_with(request)
  received = slots.try_run(
    uploads_at_once,
    owner.by.id,
    () => contents.receive(request, edit stream, sha256s),
  )
  arrived = received
    else fail error.new(429, "you have too many uploads under way", code: "too_many_uploads")

  content = arrived.content
  stored = save_row(owner, arrived) catch e {
    if e.had_no_effect() { contents.discard(content) }
    fail e
  }

  is_new = stored.id == content.id
  if not is_new { contents.renew(stored, content) }
  stream.send(http.json_of(if is_new { 201 } else { 200 }, view(owner.key, content)))
}

// An idempotency key would be compared without the body. A repeat is told by its hash instead.
fn save_row(owner: Owner, arrived: Upload) -> Content {
  database.change(owner.by, (state, _) => add_file(edit state, owner.key, arrived))
}

// Returns what the name now refers to, which is an earlier upload if that had the same bytes.
fn add_file(edit state: State, key: FileKey, arrived: Upload) -> Content {
  claim if succeeds {
    state.files.row(key)?.content == result and result.sha256 == arrived.content.sha256
  }

  claim if succeeds and (old state).files.row(key) is none { result == arrived.content }

  // From now on the file is checked, against this upload if it wasn't already.
  claim if succeeds {
    state.hashes.row(key) == ((old state).hashes.row(key) else arrived.hashes)
  }

  content = arrived.content
  if state.files.get(key) is some(file) {
    if file.content.sha256 != content.sha256 {
      fail error.conflict(
        "that name has other bytes, and a file is never replaced",
        code: "name_taken",
      )
    }

    if not state.hashes.has(key) { state.hashes.insert(key, arrived.hashes) }
    return file.content
  }

  if state.files.count_by(it => it.publisher, key.publisher) >= max_files_per_publisher
      or state.files.sum_by(it => it.publisher, key.publisher)
        > max_bytes_per_publisher - content.size {
    fail error.forbidden("you have stored as much as a publisher may", code: "over_quota")
  }

  state.files.insert(key, File(content))
  state.hashes.insert(key, arrived.hashes)
  content
}
