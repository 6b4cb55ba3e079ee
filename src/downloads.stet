// The reply to a request for stored bytes, whether they're a whole file or a segment.
import io
import serving
import system
import server/http
import ./blocks { block_size }
import ./contents
import ./layout { Offset }
import ./state { Content, FileKey, State }

// Sends the bytes from `start` up to `end` as a resource of their own, in which the client may ask
// for a range. `content` is that of the file with this key.
pub fn send(
  request: http.Request,
  edit stream: http.Stream,
  key: FileKey,
  content: Content,
  start: Offset,
  end: Offset,
) {
  require start <= end <= content.size

  // It reads this content's own file, once, and checks it if the store has hashes for this key.
  claim never uses files except [io.open, io.File.size, contents.add_stored]
  claim never uses http.BodyWriter.add except [contents.add_stored]
  claim before io.open(path) { contents.path_of(content.id) returned path }
  claim contents.add_stored.calls.size <= 1
  claim before contents.add_stored(_, _, hashes, _, _) {
    any State.hashes_of(_, found) returned stored { found == key and hashes == stored }
  }

  // It reads a copy that has no hashes only if that has the right size.
  claim before contents.add_stored(_, _, hashes, _, _) {
    hashes is not none or io.File.size returned content.size
  }

  // It reads all of the span, or else the range that was asked for, counting from the span's start.
  claim before contents.add_stored(_, _, _, at, count) {
    last http.Request.check_preconditions returned wanted and match wanted {
      :full => at == start and count == end - start
      :partial(from, to) => at == start + from and count == to - from
      else => false
    }
  }

  // The headers describe what's read, which never runs past the span.
  claim before http.Request.check_preconditions(_, version) { version?.size == end - start }
  claim before contents.add_stored(_, _, _, at, count) {
    start <= at
      and at + count <= end
      and (http.BodyWriter.set_length(_, count) called
        or http.BodyWriter.set_range(_, at - start, at - start + count, end - start) called)
  }

  size = end - start
  version = http.Version { tag: "{content.sha256}-{start}-{end}", size }
  wanted = request.check_preconditions(version)
  (first, upto) = match wanted {
    :full => (0, size)
    :partial(from, to) => (from, to)
    :not_modified => return stream.send(cacheable(wanted.empty_response(version)))
    :precondition_failed | :unsatisfiable => return stream.send(wanted.empty_response(version))
  }

  if upto - first > block_size { let_waiting_requests_in() }
  contents.logging_damage(key, content, () => {
    (file, hashes) = contents.open(key, content, start + upto)
    stream.send_with(head_for(version), body => {
      if wanted is :full { body.set_length(size) } else { body.set_range(first, upto, size) }
      contents.add_stored(edit body, file, hashes, start + first, upto - first)
    })
  })
}

// Pauses this request while cheaper work runs, however many others have paused here. The server
// turns waiting requests away as memory fills, so the rest of a burst of downloads has to be let in
// before the first of them take their blocks.
fn let_waiting_requests_in() { serving.behind(limit: system.no_limit) }

fn head_for(version: http.Version) -> http.Response {
  head = http.bytes(200, "application/octet-stream", [])
  cacheable(head.header("etag", version.etag()).header("accept-ranges", "bytes"))
}

// An address never has other bytes. It's private because a cache that doesn't check tokens mustn't
// hand it on.
fn cacheable(take response: http.Response) -> http.Response {
  response.header("cache-control", "private, max-age=31536000, immutable")
}
