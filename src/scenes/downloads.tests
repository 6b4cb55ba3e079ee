// Fetching a file's bytes, or a segment's, whole or in part.
import server/scenarios
import ../main { with_server }
import ./steps {
  ann, clear, current_layout, edge, fetch_all, film, is_refused, propose, publish, read_part,
  report, restore, sample_bytes, upload, upload_popular_film,
}

with scenarios

test "a new file's segments join into the file" {
  (size, segment_count) = each((0, 0), (1, 1), ((4 << 20) + 5, 2))
  with_server(() => {
    bytes = sample_bytes(size)
    expect upload(bytes).status() == 201
    expect current_layout().int_at("segments.size") == segment_count
    expect fetch_all(current_layout()) == bytes
    expect read_part("content", by: ann).bytes() == bytes
  })
}

test "an empty file has no segment to fetch, report on or cut" {
  with_server(() => {
    _ = upload("")
    expect current_layout().body == `{"number":1,"retires_at":null,"retiring":[],"segments":[]}`
    expect read_part("segments/0/0").status() == 404
    expect is_refused(report([(0, 1, 1)]), 400, "outside_file")
    expect is_refused(propose(2, 0), 409, "no_requests")
    expect is_refused(restore(1, 0), 409, "unchanged")
    expect clear().status() == 204
  })
}

test "only whole segments have addresses" {
  with_server(() => {
    _ = upload("0123456789")
    for place in [
      "0/9", "1/10", "0/11", "10/11", "10/0", "0/0", "-1/10", "0/99999999999999999999",
    ] {
      expect read_part("segments/{place}").status() == 404
    }
  })
}

test "a segment can be revalidated, or fetched in part" {
  with_server(() => {
    _ = upload("0123456789")
    segment = "segments/0/10"
    whole = read_part(segment)
    expect whole.header("cache-control").contains("immutable")
    with_tag = edge.with_header("if-none-match", whole.header("etag"))
    expect read_part(segment, by: with_tag).status() == 304

    part = read_part(segment, "bytes=2-4")
    expect part.status() == 206 and part.body == "234"
    expect part.header("content-range") == "bytes 2-4/10"
    expect read_part(segment, "bytes=10-").status() == 416
  })
}

test "a segment's tag is its file's hash and its place, and conditions are judged by that" {
  tag = `"2cf24dba5fb0a30e26e83b2ac5b9e29e1b161e5c1fa7425e73043362938b9824-0-5"`
  segment = "segments/0/5"
  with_server(() => {
    _ = upload("hello")
    head = edge.call("HEAD", "{film}/{segment}", "")
    for reply in [read_part(segment), head] {
      expect reply.status() == 200 and reply.header("etag") == tag
      expect reply.header("cache-control") == "private, max-age=31536000, immutable"
    }

    expect head.header("content-length") == "5" and head.body.is_empty()

    for (condition, status, body) in [(tag, 206, "el"), (`"other"`, 200, "hello")] {
      reply = read_part(segment, "bytes=1-2", edge.with_header("if-range", condition))
      expect reply.status() == status and reply.body == body
    }

    expect read_part(segment, by: edge.with_header("if-match", `"other"`)).status() == 412
  })
}

test "a range inside a later segment counts from that segment's start" {
  with_server(() => {
    upload_popular_film()
    _ = publish(propose(3, 10))
    part = read_part("segments/100/900", "bytes=5-9")
    expect part.bytes() == sample_bytes(1000)[105..110]
    expect part.header("content-range") == "bytes 5-9/800"
  })
}

test "a range that's open or too long stops at its segment's end" {
  with_server(() => {
    upload_popular_film()
    _ = publish(propose(3, 10))
    segment = "segments/100/900"
    for (range, first) in [("795-", 795), ("-5", 795), ("799-5000", 799), ("-5000", 0)] {
      part = read_part(segment, "bytes={range}")
      expect part.bytes() == sample_bytes(1000)[100 + first..900]
      expect part.header("content-range") == "bytes {first}-799/800"
    }

    expect read_part(segment, "bytes=800-").status() == 416
  })
}
