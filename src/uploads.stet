// The route by which a publisher uploads a file.
import error
import server/http { Request }
import server/slots
import server/verbs { Verbs }
import ./access { Owner }
import ./contents { Upload }
import ./digests
import ./files
import ./layout { max_file_size }
import ./state { database, Content, File, FileKey, State }

const max_files_per_publisher = 100_000
const max_bytes_per_publisher = 1 << 40

// An upload counts against the quota only once it has all arrived, so this limits the disk that one
// publisher's unfinished uploads can take.
const uploads_at_once = slots.Limit { name: "uploads", max_per_key: 8 }

pub fn add_routes(edit router: http.Router<Text>) {
  options = http.Options { max_body: max_file_size, stream_body: true, time_limit: 12h }
  router.with(options, group => group.write_stream("PUT /files/:publisher/:name", upload))
}

fn upload(owner: Owner, edit stream: http.Stream, request: Request) {
  // It removes only the copy that it has just received, and only if no row was saved for that.
  claim before contents.discard(unused) {
    (any contents.receive(_, _, _) returned arrived { arrived.content == unused })
      and any save_row(_, _) failed e { e.had_no_effect() }
  }

  // It answers only once a row has been saved, in this owner's name, for what it received.
  claim before http.Stream.send(_, _) {
    any save_row(by, saved) returned _ { by.key == owner.key and contents.receive returned saved }
  }

  // It saves a row, or mends a copy, only with bytes that match every SHA-256 that it was sent.
  claim before save_row(_, saved) {
    any digests.sent_with(_) returned sent { sent.all(digest => digest == saved.content.sha256) }
  }

  claim before contents.renew(_, repeat) {
    any digests.sent_with(_) returned sent { sent.all(digest => digest == repeat.sha256) }
  }

  // Once `Owner` has let it in, an upload's refusals come in this order.
  refuse_encoded(request)                                  // unsupported_encoding
  refuse_partial(request)                                  // partial_upload
  refuse_without_length(request)                           // length_required
  sha256s = digests.sent_with(request)                     // bad_digest
  arrived = receive(owner, request, edit stream, sha256s)  // too_many_uploads, wrong_digest
  stored = save_or_discard(owner, arrived)                 // name_taken, over_quota

  // The same bytes again mend the stored copy.
  content = arrived.content
  is_new = stored.id == content.id
  if not is_new { contents.renew(stored, content) }
  stream.send(http.json_of(if is_new { 201 } else { 200 }, files.view(owner.key, content)))
}

// The body is stored as it's sent, and served with no encoding.
fn refuse_encoded(request: Request) {
  encoding = request.header_bytes("content-encoding") else return
  if not encoding.equals_no_case_ascii("identity") {
    fail error.new(
      415,
      "send the file as it is, with no Content-Encoding",
      code: "unsupported_encoding",
    )
  }
}

// HTTP asks for this refusal (RFC 9110, 14.5), or a part would be stored as the whole.
fn refuse_partial(request: Request) {
  if request.header("content-range") is not none {
    fail error.bad_request("send the whole file, with no Content-Range", code: "partial_upload")
  }
}

// HTTP/1 reads this as an empty body, but it's more likely a slip.
fn refuse_without_length(request: Request) {
  if request.http_version() is :http_1_0 | :http_1_1
      and request.header("content-length") is none
      and not request.has_body() {
    fail error.new(411, "send a Content-Length, or the file in chunks", code: "length_required")
  }
}

fn receive(owner: Owner, request: Request, edit stream: http.Stream, sha256s: [Text]) -> Upload {
  arrived = slots.try_run(
    uploads_at_once,
    owner.by.id,
    () => contents.receive(request, edit stream, sha256s),
  )

  arrived else fail error.new(429, "you have too many uploads under way", code: "too_many_uploads")
}

// If the row may have been saved despite a failure, the bytes have to stay.
fn save_or_discard(owner: Owner, arrived: Upload) -> Content {
  save_row(owner, arrived) catch e {
    if e.had_no_effect() { contents.discard(arrived.content) }
    fail e
  }
}

// An idempotency key would be compared without the body. A repeat is told by its hash instead.
fn save_row(owner: Owner, arrived: Upload) -> Content {
  database.change(owner.by, (state, _) => add_file(edit state, owner.key, arrived))
}

// Returns what the name now refers to, which is an earlier upload if that had the same bytes.
fn add_file(edit state: State, key: FileKey, arrived: Upload) -> Content {
  claim if succeeds {
    state.files.row(key)?.content == result and result.sha256 == arrived.content.sha256
  }

  claim if succeeds and (old state).files.row(key) is none { result == arrived.content }

  // From now on the file is checked, against this upload if it wasn't already.
  claim if succeeds {
    state.hashes.row(key) == ((old state).hashes.row(key) else arrived.hashes)
  }

  content = arrived.content
  if state.files.get(key) is some(file) {
    if file.content.sha256 != content.sha256 {
      fail error.conflict(
        "that name has other bytes, and a file is never replaced",
        code: "name_taken",
      )
    }

    if not state.hashes.has(key) { state.hashes.insert(key, arrived.hashes) }
    return file.content
  }

  if state.files.count_by(it => it.publisher, key.publisher) >= max_files_per_publisher
      or state.files.sum_by(it => it.publisher, key.publisher)
        > max_bytes_per_publisher - content.size {
    fail error.forbidden("you have stored as much as a publisher may", code: "over_quota")
  }

  state.files.insert(key, File(content))
  state.hashes.insert(key, arrived.hashes)
  content
}
