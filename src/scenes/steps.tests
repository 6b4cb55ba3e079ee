// The steps that scenes share. Each kind of request has one, which acts on Ann's film as the caller
// whose job that is, unless it's given another `file` or is sent `by` someone else.
import json
import random
import server/scenarios {
  Reply, TestClient, as_user, close, kill, program_is_running, read_file_bytes, remove_file, start,
  stored_rows, write_bytes, write_file,
}

// ## Callers

pub fn client(name: Str) -> TestClient {
  as_user(name).with_header("authorization", "Bearer {name}-0123456789abcdef")
}

// Ann and Bo are publishers, and Olga is an operator.
pub const ann = client("ann")
pub const bo = client("bo")
pub const edge = client("edge")
pub const olga = client("olga")

pub fn with_key(sender: TestClient, key: Int) -> TestClient {
  sender.with_header("idempotency-key", "key-{key}")
}

// ## Requests that are written out by hand

// `rest` has the headers that follow the token, the blank line and any body, just as they're sent.
// This leaves the connection open, and returns whatever has come back after a second.
pub fn begin_raw(name: Str, method_and_target: Str, rest: [u8], version: Str = "1.1") -> Text {
  head = "{method_and_target} HTTP/{version}\r\nhost: localhost\r\n"
  request = concat([head, "authorization: Bearer {name}-0123456789abcdef\r\n", rest])
  write_bytes(name, request, 1s).bytes().utf8_lossy()
}

pub fn send_raw(name: Str, method_and_target: Str, rest: [u8], version: Str = "1.1") -> Reply {
  text = begin_raw(name, method_and_target, rest, version)
  close(name)
  (head, body) = text.cut_text("\r\n\r\n")
  status = head.split(' ').get(1)?.to_int() else panic("no reply")
  Reply { end: :status(status), header_text: head, body: body else "" }
}

pub fn with_length(body: Str) -> Text { "content-length: {body.size}\r\n\r\n{body}" }

pub fn chunked(body: Str) -> Text {
  chunk = if body.is_empty() { "" } else { "{body.size.to_radix(16, 1)}\r\n{body}\r\n" }
  "transfer-encoding: chunked\r\n\r\n{chunk}0\r\n\r\n"
}

// ## Refusals

pub fn is_refused(reply: Reply, status: Int, code: Str) -> Bool {
  reply.status() == status and reply.text_at("error") == code
}

// ## Uploads

pub const film = "/files/ann/film"

pub const mib = 1 << 20

// No two stretches of these bytes are alike, so a segment from the wrong place is noticed.
pub fn sample_bytes(size: Size) -> List<u8> {
  var rng = random.new(1)
  List.filled_by(size, _ => u8(rng.below(256)))
}

pub fn upload(bytes: [u8], file: Str = film, by: TestClient = ann) -> Reply {
  by.call_with_bytes("PUT", file, bytes)
}

pub fn upload_with(header: Str, value: Str, bytes: [u8]) -> Reply {
  upload(bytes, by: ann.with_header(header, value))
}

// ## Layouts and downloads

pub fn current_layout() -> Reply { edge.get("{film}/layout") }

pub fn layout_numbered(number: Int) -> Reply { edge.get("{film}/layouts/{number}") }

// Fetches each segment that a layout lists, as an edge would, and joins them.
pub fn fetch_all(layout: Reply) -> List<u8> {
  var joined = List<u8>()
  for i in 0..layout.int_at("segments.size") {
    segment = edge.get(layout.text_at("segments.{i}.url"))
    expect segment.status() == 200
    joined.extend(segment.bytes())
  }

  joined
}

pub fn read_part(part: Str, range: Str = "", by: TestClient = edge) -> Reply {
  by.with_header("range", range).get("{film}/{part}")
}

pub fn has_all_of(reply: Reply, wanted: [u8]) -> Bool {
  reply.end is :status(200 | 206) and reply.bytes() == wanted
}

// ## Recorded requests

// Each range is a start, an end and a count.
pub fn report(ranges: [(Int, Int, Int)], file: Str = film, by: TestClient = edge) -> Reply {
  items =
    ranges.map(((start, end, count)) => "\{\"start\":{start},\"end\":{end},\"count\":{count}}")
  by.post("{file}/requests", "\{\"ranges\":[{items.join(",")}]}")
}

pub fn totals(file: Str = film, by: TestClient = olga) -> Reply { by.get("{file}/requests") }

pub fn recorded_requests(file: Str = film) -> Int { totals(file).int_at("requests") }

pub fn clear(file: Str = film, by: TestClient = olga) -> Reply { by.delete("{file}/requests") }

// ## Proposals, publications and restores

pub fn propose(
  max_segments: Int,
  fetch_charge: Int,
  max_segment_bytes: Int? = none,
  file: Str = film,
  by: TestClient = olga,
) -> Reply {
  var terms = json.object().put("max_segments", max_segments).put("fetch_charge", fetch_charge)
  if max_segment_bytes is some(bytes) { terms = terms.put("max_segment_bytes", bytes) }
  by.post("{file}/proposal", terms.finish())
}

pub fn shown_proposal(by: TestClient = olga) -> Reply { by.get("{film}/proposal") }

pub fn boundaries_of(proposal: Reply) -> List<Int> {
  json.decode<List<Int>>(proposal.json_at("boundaries"))
}

// `seconds` is the notice of the retirement, here and in `restore`.
pub fn publish(
  proposal: Reply,
  seconds: Int? = none,
  file: Str = film,
  by: TestClient = olga,
) -> Reply {
  var approval = json.object().put("proposal", proposal.text_at("id"))
  if seconds is some(notice) { approval = approval.put("retire_after_seconds", notice) }
  by.post("{file}/layouts", approval.finish())
}

pub fn restore(number: Int, charge: Int, seconds: Int? = none, by: TestClient = olga) -> Reply {
  var terms = json.object().put("fetch_charge", charge)
  if seconds is some(notice) { terms = terms.put("retire_after_seconds", notice) }
  by.post("{film}/layouts/{number}/restore", terms.finish())
}

// All that an operator can see of the film, to tell whether a request changed any of it.
pub fn file_state() -> List<Text> {
  ["requests", "proposal", "layout"].map(part => olga.get("{film}/{part}").body)
}

// ## The ceiling

pub fn set_ceiling(bytes: Int) -> Reply {
  olga.put("/ceiling", json.object().put("bytes", bytes).finish())
}

pub fn remove_ceiling() -> Reply { olga.delete("/ceiling") }

pub fn ceiling_now() -> Text { olga.get("/ceiling").json_at("bytes") }

// ## Films to start from

// A film of 1,000 bytes, whose header and index are read far more often than the whole of it.
pub fn upload_popular_film() {
  expect upload(sample_bytes(1000)).status() == 201
  expect report([(0, 100, 5), (900, 1000, 4), (0, 1000, 1)]).status() == 200
}

// A film of which only the first bytes are read, ten times.
pub fn upload_with_start_read(size: Size, bytes_read: Int) {
  expect upload(List.filled(size, u8(7))).status() == 201
  expect report([(0, bytes_read, 10)]).status() == 200
}

// A film that's just too large to be one segment under the lowest ceiling, and its proposal, which
// is to read its first byte apart from the rest.
pub fn propose_large_segment() -> Reply {
  upload_with_start_read(4 * mib + 2, 1)
  propose(2, 1)
}

// ## The data folder

// Where the only file's bytes are.
pub fn stored_path() -> Text {
  "data/contents/{json.parse(stored_rows("files")[0].value).at("content").at("id").text()}"
}

// The store's own files, each with its bytes.
pub fn back_up_store() -> List<(Text, List<u8>)> {
  ["0", "1", "end", "repeats", "room"].filter_map(suffix => {
    path = "data/state.{suffix}"
    some((path, try read_file_bytes(path)))
  })
}

// Stops the server, and starts it with just these as the store's own files.
pub fn recover_store(backup: [(Text, List<u8>)]) {
  if program_is_running() { kill() }
  for (path, _) in back_up_store() { remove_file(path) }
  for (path, bytes) in backup { write_file(path, bytes) }
  start([])
}

pub fn recover_embedded(store: [(Str, [u8])]) {
  recover_store(store.map(((name, bytes)) => ("data/{name}", copy bytes)))
}
