// The SHA-256 digests that a publisher sends with an upload (RFC 9530).
import codec
import error
import server/http { Request }

// Returns each of them in hex, from both headers. Since an upload has no encoding and is the whole
// file, the two mean the same.
pub fn sent_with(request: Request) -> List<Text> {
  // The server gives no way to read a trailer, so a digest that's promised there can't be checked.
  promised = (request.header_bytes("trailer") else []).lower_ascii()
  if promised.split(',')
      .any(name => name.trim() == "content-digest" or name.trim() == "repr-digest") {
    fail error.bad_request("send a digest as a header, and not a trailer", code: "bad_digest")
  }

  sha256s_in(request.header_bytes("content-digest"))
    + sha256s_in(request.header_bytes("repr-digest"))
}

// `sent` is what `sent_with` returned, and `actual` is the SHA-256 of the bytes that arrived.
pub fn refuse_mismatch(sent: [Text], actual: Str) {
  claim succeeds == sent.all(digest => digest == actual)

  if sent.any(digest => digest != actual) {
    fail error.bad_request("the bytes don't match the digest that was sent", code: "wrong_digest")
  }
}

fn sha256s_in(header: List<u8>?) -> List<Text> {
  entries = header else return []
  var digests = List<Text>()
  for entry in entries.split(',') {
    if is_for_sha256(entry.trim()) { digests.push(digest_of(entry.trim()) else fail bad_digest()) }
  }

  if digests.is_empty() { fail bad_digest() }
  digests
}

const after_algorithm = ascii_set("=;: \t")

// This is looser than `digest_of`, so that a misspelled entry is refused and not passed over.
fn is_for_sha256(entry: [u8]) -> Bool {
  entry[..entry.find_in(after_algorithm) else entry.size].equals_no_case_ascii("sha-256")
}

fn digest_of(entry: [u8]) -> Text? {
  encoded = try (try entry.strip_prefix("sha-256=:")).strip_suffix(":")
  digest = try codec.from_base64_exact(encoded, codec.Base64Options { url: false, padded: true })
  if digest.size == 32 { codec.hex(digest) } else { none }
}

fn bad_digest() -> error.Error {
  error.bad_request("a digest header needs sha-256=:BASE64:, of 32 bytes", code: "bad_digest")
}
