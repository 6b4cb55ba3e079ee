// The digests that a publisher sends with an upload.
import server/scenarios { count_files_containing, stored_rows, write_file }
import ../main { with_server }
import ./steps {
  ann, chunked, film, is_refused, read_part, send_raw, stored_path, upload, upload_with,
  with_length,
}

with scenarios

const hello_digest = "sha-256=:LPJNul+wow4m6DsqxbninhsWHlwfp0JecwQzYpOLmCQ=:"
const hellp_digest = "sha-256=:/ddYXgjE4q/XHcq9tGNsidVXo/QtueIEDIu9FwiqTOc=:"

test "an upload that doesn't match its digest takes no name, and mends nothing" {
  with_server(() => {
    for header in ["content-digest", "repr-digest"] {
      expect is_refused(upload_with(header, hello_digest, "hellp"), 400, "wrong_digest")
    }

    both = ann.with_header("content-digest", hellp_digest).with_header("repr-digest", hello_digest)
    expect is_refused(upload("hellp", by: both), 400, "wrong_digest")
    for bad in ["nonsense", "sha-256=:aGVsbG8=:", "md5=:XUFAKrxLKna5cZ2REBfFkg==:"] {
      expect is_refused(upload_with("content-digest", bad, "hello"), 400, "bad_digest")
    }

    expect ann.get(film).status() == 404
    expect count_files_containing("hello") == 0 and count_files_containing("hellp") == 0
    with_md5 = "md5=:AAAAAAAAAAAAAAAAAAAAAA==:, {hello_digest}"
    expect upload_with("content-digest", with_md5, "hello").status() == 201

    expect is_refused(upload_with("content-digest", hello_digest, "hellp"), 400, "wrong_digest")
    expect is_refused(upload_with("content-digest", hellp_digest, "hellp"), 409, "name_taken")
    write_file(stored_path(), "jello")
    expect is_refused(upload_with("content-digest", hellp_digest, "hello"), 400, "wrong_digest")
    expect read_part("segments/0/5").status() == 500

    in_chunks = "content-digest: {hello_digest}\r\n{chunked("hello")}"
    expect send_raw("ann", "PUT {film}", in_chunks).status() == 200
    expect read_part("segments/0/5").body == "hello"
  })
}

// Entries in a digest header of an upload of "hello".
table DigestEntry    | text: Str                       | is_malformed: Bool {
  right              | hello_digest                    | false
  wrong              | hellp_digest                    | false
  other_algorithm    | "sha-512=:AAAA:"                | false
  other_ending_alike | "id-{hellp_digest}"             | false
  blank              | ""                              | false
  too_short          | "sha-256=:aGVsbG8=:"            | true
  in_hex             | "sha-256=:2cf24dba5fb0a30e26e83b2ac5b9e29e1b161e5c1fa7425e73043362938b9824:" | true
  no_value           | "sha-256"                       | true
  no_colons          | "sha-256=LPJNul+wow4m6DsqxbninhsWHlwfp0JecwQzYpOLmCQ=" | true
  spaced             | "sha-256 = :/ddYXgjE4q/XHcq9tGNsidVXo/QtueIEDIu9FwiqTOc=:" | true
  in_capitals        | "SHA-256=:/ddYXgjE4q/XHcq9tGNsidVXo/QtueIEDIu9FwiqTOc=:" | true
  run_together       | "{hello_digest};{hellp_digest}" | true
}

// The refusal that an upload should get, if any, for the entries of each header it has.
fn digest_refusal(headers: [List<DigestEntry>]) -> Str? {
  for entries in headers {
    has_sha256 = entries.has(:right) or entries.has(:wrong)
    if not has_sha256 or entries.any(entry => entry.is_malformed) { return "bad_digest" }
  }

  if headers.any(entries => entries.has(:wrong)) { "wrong_digest" } else { none }
}

test "wherever a SHA-256 is among the digest headers, an upload is stored only if it matches" {
  set_time_limit(2m)
  (name, other_name) = each(("content-digest", "repr-digest"), ("Repr-Digest", "Content-Digest"))
  separator = each(",", " ,\t", "\r\n{name}: ")
  other_header = each(none, some(DigestEntry.right), some(DigestEntry.wrong))
  with_server(() => {
    var stored = 0
    for first in DigestEntry.all {
      for second in DigestEntry.all {
        var headers: List<List<DigestEntry>> = [[first, second]]
        var lines = "{name}: {first.text}{separator}{second.text}\r\n"
        if other_header is some(entry) {
          headers.push([entry])
          lines += "{other_name}: {entry.text}\r\n"
        }

        reply = send_raw("ann", "PUT {film}{stored}", lines + with_length("hello"))
        if digest_refusal(headers) is some(code) {
          expect is_refused(reply, 400, code)
        } else {
          expect reply.status() == 201
          stored += 1
        }
      }
    }

    expect stored_rows("files").size == stored and count_files_containing("hello") == stored
  })
}

test "an upload whose digest can't be read is refused" {
  rest: List<u8> = each(
    concat(["content-digest: ", [0xff], "\r\n", with_length("hellp")]),
    concat([
      "trailer: Expires, Content-Digest\r\ntransfer-encoding: chunked\r\n\r\n",
      "5\r\nhellp\r\n0\r\ncontent-digest: {hello_digest}\r\n\r\n",
    ]),
  )

  with_server(() => {
    reply = send_raw("ann", "PUT {film}", rest)
    expect is_refused(reply, 400, "bad_digest")
    expect ann.get(film).status() == 404
  })
}

// "hello" in chunks, with this line as its trailer.
fn hello_with_trailer(trailer: Str) -> Text {
  "{chunked("hello").trim_suffix("\r\n")}{trailer}\r\n\r\n"
}

test "a digest that's announced as a trailer is refused even if it's right" {
  with_server(() => {
    rest = "Trailer: Repr-Digest\r\n{hello_with_trailer("Repr-Digest: {hello_digest}")}"
    expect is_refused(send_raw("ann", "PUT {film}", rest), 400, "bad_digest")
    expect ann.get(film).status() == 404
  })
}

test "a digest in an unannounced trailer or an older header isn't seen, even if it's wrong" {
  older_headers = "Digest: sha-256=/ddYXgjE4q/XHcq9tGNsidVXo/QtueIEDIu9FwiqTOc=\r\n"
    + "Content-MD5: AAAAAAAAAAAAAAAAAAAAAA==\r\n"
  rest =
    each(hello_with_trailer("Repr-Digest: {hellp_digest}"), older_headers + with_length("hello"))
  with_server(() => { expect send_raw("ann", "PUT {film}", rest).status() == 201 })
}
