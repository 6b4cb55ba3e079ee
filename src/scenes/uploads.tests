// Uploading a file: its name, how its body is sent, and what can go wrong on the way.
import gzip
import tasks
import server/scenarios {
  Reply, anonymous, close, count_files_containing, kill, read_file, set_disk_fault, start,
  stored_rows, wait, write_file,
}
import ../main { with_server }
import ./steps {
  ann, begin_raw, chunked, client, current_layout, edge, fetch_all, film, has_all_of, is_refused,
  read_part, sample_bytes, send_raw, stored_path, upload, upload_with, with_length,
}

with scenarios

// ## Names

test "a name keeps its first bytes, even after a crash" {
  with_server(() => {
    first = upload("abc")
    expect first.status() == 201 and first.int_at("size") == 3
    expect first.text_at("sha256")
      == "ba7816bf8f01cfea414140de5dae2223b00361a396177a9cb410ff61f20015ad"

    kill()
    start([])
    expect upload("abc").status() == 200
    expect is_refused(upload("abd"), 409, "name_taken")
  })
}

test "when two uploads want one name, one gets it and the other leaves nothing behind" {
  with_server(() => {
    statuses = simulate(only: [], () => tasks.map_index(2, i => upload("version {i}").status()))
    expect statuses.sorted() == [201, 409]
    expect statuses.map(status => if status == 201 { 1 } else { 0 })
      == [count_files_containing("version 0"), count_files_containing("version 1")]
  })
}

fn is_bad_name(reply: Reply) -> Bool {
  is_refused(reply, 400, "bad_name")
    and reply.text_at("message")
      .contains("1 to 200 letters, digits, dots, dashes or underscores, and not begin with a dot")
}

test "a publisher who uploads under a bad name is told the rule" {
  with_server(() => {
    expect upload("abc", "/files/ann/{"a".repeat(200)}").status() == 201
    before = ann.get("/files").body
    for name in ["my%20film.mp4", ".x", "%C3%A9", "a".repeat(201)] {
      path = "/files/ann/{name}"
      expect is_bad_name(upload("abc", path)) and ann.get("/files").body == before
      expect ann.get(path).status() == 404 and edge.get("{path}/content").status() == 404
      expect upload("abc", path, anonymous()).status() == 401
      for other in ["bo", "edge"] { expect upload("abc", path, client(other)).status() == 404 }
    }
  })
}

test "whichever character is in a name, an upload is either taken or told what's wrong" {
  allowed = "abcdefghijklmnopqrstuvwxyzABCDEFGHIJKLMNOPQRSTUVWXYZ0123456789.-_"
  (prefix, suffix) = each(("", ""), ("", "x"), ("x", ""), (".", ""))
  with_server(() => {
    var taken = 0
    for byte in u8(0)..=u8(255) {
      name = "{prefix}{Char(byte)}{suffix}"
      reply = upload("abc", "/files/ann/{name.percent_encode()}")
      if byte < ' ' or byte is '/' | 0x7f or name is "." | ".." | ".;" | ".\\" {
        expect is_refused(reply, 400, "odd_path")
      } else if allowed.bytes.has(byte) and not name.starts_with(".") {
        expect reply.status() == 201
        taken += 1
      } else {
        expect is_bad_name(reply)
      }
    }

    expect stored_rows("files").size == taken
  })
}

// ## Parts of a file

// `curl -C 5 -T film` sends this, to resume an upload that broke off.
test "the rest of a file isn't taken for all of it" {
  with_server(() => {
    resumed = upload_with("content-range", "bytes 5-9/10", "56789")
    expect is_refused(resumed, 400, "partial_upload")
    expect upload("0123456789").status() == 201
  })
}

test "however a request shows that it has only part of a file, nothing of it is kept" {
  rest_of_request = each(
    "content-length: 12\r\n\r\nhalf a",
    "transfer-encoding: chunked\r\n\r\n6\r\nhalf a\r\n",
    "transfer-encoding: chunked\r\n\r\nc\r\nhalf a",
    "content-length: 6\r\ncontent-range: bytes 0-5/12\r\n\r\nhalf a",
    "content-length: 6\r\ncontent-range: bytes 0-5/*\r\n\r\nhalf a",
    "transfer-encoding: chunked\r\ncontent-range: bytes 6-11/12\r\n\r\n6\r\nhalf a\r\n0\r\n\r\n",
  )

  hangs_up = each(false, true)
  with_server(() => {
    _ = begin_raw("ann", "PUT {film}", rest_of_request)
    if hangs_up { close("ann") }
    wait(2m)
    expect ann.get(film).status() == 404 and count_files_containing("half a") == 0
  })
}

// ## Encodings

fn gzipped(bytes: [u8]) -> List<u8> { gzip.compress(bytes, :gzip) }

test "an encoded upload is refused" {
  with_server(() => {
    for encoding in ["gzip", "GZip", "br", "identity, gzip"] {
      refused = upload_with("content-encoding", encoding, gzipped("hello"))
      expect is_refused(refused, 415, "unsupported_encoding")
      expect ann.get(film).status() == 404
    }

    plain = upload_with("content-encoding", "Identity", "hello")
    expect plain.status() == 201 and plain.int_at("size") == 5
  })
}

// The body has the stored file's bytes, so that if it were taken it would replace the damaged copy.
test "however a request says that its body is encoded, nothing is stored or replaced" {
  codings: List<List<u8>> = [
    "x-gzip",
    "deflate",
    "ZSTD",
    "aws-chunked",
    "gzip, identity",
    "identity,br",
    "identityx",
    "identity;q=1",
    "gzip\r\nContent-Encoding: identity",
    "identity\r\nCONTENT-ENCODING: gzip",
    "gzip\r\ncontent-range: bytes 0-8/9",
    [0xff],
  ]

  rest_of_request = each(
    "content-length: 9\r\n\r\nsome film",
    "transfer-encoding: chunked\r\n\r\n9\r\nsome film\r\n0\r\n\r\n",
    "content-length: 0\r\n\r\n",
  )

  path = each(film, "{film}2")
  with_server(() => {
    _ = upload("some film")
    write_file(stored_path(), "some flim")
    for coding in codings {
      rest = concat(["content-encoding: ", coding, "\r\n{rest_of_request}"])
      expect is_refused(send_raw("ann", "PUT {path}", rest), 415, "unsupported_encoding")
    }

    expect stored_rows("files").size == 1 and read_file(stored_path()) == "some flim"
    expect count_files_containing("some film") == 0
  })
}

test "a gzip file that's sent with no encoding is an ordinary file" {
  with_server(() => {
    expect upload(gzipped("hello")).status() == 201
    expect has_all_of(read_part("content"), gzipped("hello"))
  })
}

// ## Lengths

test "an upload with no length is refused, and an empty file can be sent with one or in chunks" {
  (version, body) = (each("1.1", "1.0"), each("", "hello"))
  with_server(() => {
    refused = send_raw("ann", "PUT {film}", "\r\n{body}", version)
    expect is_refused(refused, 411, "length_required")
    expect ann.get(film).status() == 404 and upload("hello").status() == 201

    for i, empty in [with_length(""), chunked("")] {
      expect send_raw("ann", "PUT {film}{i}", empty).status() == 201
      expect ann.get("{film}{i}").int_at("size") == 0
    }
  })
}

test "however an upload is framed, its name gets just the bytes that were sent, or stays free" {
  version = each("1.1", "1.0")

  // Each has the headers that bear on the length, what follows them, and whether it has to be
  // taken.
  framings = [
    ("content-length: 5", "hello", true),
    ("Content-Length: 005", "hello", true),
    ("Transfer-Encoding: Chunked", "5\r\nhello\r\n0\r\n\r\n", version == "1.1"),
    ("transfer-encoding: identity", "hello", false),
    ("transfer-encoding:", "hello", false),
    ("content-length:", "hello", false),
    ("content-length: -5", "hello", false),
    ("content_length: 5", "hello", false),
    ("x-content-length: 5", "hello", false),
    ("connection: close", "hello", false),
    ("expect: 100-continue", "hello", false),
    ("content-type: text/plain", "5\r\nhello\r\n0\r\n\r\n", false),
  ]

  with_server(() => {
    for i, (header, body, is_taken) in framings {
      reply = send_raw("ann", "PUT {film}{i}", "{header}\r\n\r\n{body}", version)
      stored = ann.get("{film}{i}/content")
      if is_taken {
        expect reply.status() == 201 and stored.body == "hello"
      } else {
        expect reply.status() >= 400 and stored.status() == 404
      }
    }
  })
}

// ## The order of refusals

test "an upload's encoding is judged first, and then its range, its length and its digest" {
  encoding = "content-encoding: gzip\r\n"
  range = "content-range: bytes 0-4/10\r\n"
  digest = "content-digest: nonsense\r\n"
  with_server(() => {
    for (rest, status, code) in [
      ("{encoding}{range}{digest}\r\n", 415, "unsupported_encoding"),
      ("{range}{digest}\r\n", 400, "partial_upload"),
      ("{digest}\r\n", 411, "length_required"),
      ("{digest}{with_length("hello")}", 400, "bad_digest"),
    ] {
      expect is_refused(send_raw("ann", "PUT {film}", rest), status, code)
    }

    expect ann.get(film).status() == 404
  })
}

// ## Limits and faults

test "a publisher has at most eight uploads under way" {
  with_server(() => {
    slow = ann.with_slow_body(5s)
    statuses = tasks.map_index(9, i => upload("a".repeat(1000), "{film}-{i}", slow).status())
    expect statuses.count(status => status == 201) == 8 and statuses.has(429)
    expect upload("abc").status() == 201
  })
}

test "an upload to a full disk is refused, and works once there's room" {
  with_server(() => {
    set_disk_fault(:full)
    expect upload("abc").status() == 507
    set_disk_fault(:ok)
    expect upload("abc").status() == 201
  })
}

// This runs many times, with a crash, a power loss or a disk fault at each write and sync in turn.
test "whatever fails, a file is either whole or absent, and is there if it was acknowledged" {
  with_server(() => {
    bytes = sample_bytes(100_000)
    reply = simulate(() => upload(bytes))
    saved = read_part("content", by: ann)
    if reply.end is :status(201) or saved.status() != 404 { expect saved.bytes() == bytes }

    expect upload(bytes).status() == if saved.status() == 404 { 201 } else { 200 }
    expect fetch_all(current_layout()) == bytes
  })
}

test "whatever fails, uploading the same bytes again doesn't lose them" {
  with_server(() => {
    _ = upload("the whole film")
    _ = simulate(() => upload("the whole film"))
    expect fetch_all(current_layout()) == "the whole film".bytes
  })
}
