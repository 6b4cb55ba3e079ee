// The routes that edges fetch from: a file's layouts, and the segments that they list.
import error
import json { Json }
import server/http { Request }
import server/verbs { Verbs }
import ./access { Reader }
import ./downloads
import ./history { History }
import ./layout { joined, segments_join_into_the_file, Layout, Offset, Span }
import ./state { database, Content, FileKey, State }

pub fn add_routes(edit router: http.Router<Text>) {
  router.read("GET /files/:publisher/:name/layout", show_current)
  router.read("GET /files/:publisher/:name/layouts/:number", show)
  router.stream("GET /files/:publisher/:name/segments/:start/:end", send_segment)
}

data SegmentView is Json { start: Offset, end: Offset, url: Text } where start < end
data RetiringView is Json { number: Int, retires_at: Moment }

// `retiring` has every older layout that's still served, so an edge only has to watch the current
// one.
data LayoutView {
  number: Int,
  retires_at: Moment?,
  retiring: List<RetiringView>,
  segments: List<SegmentView>,
}

LayoutView is Json { writes_null = true }

spec fn spans_of(listed: [SegmentView]) -> [Span] {
  listed.map(segment => Span { start: segment.start, end: segment.end })
}

// Whether these are just the layout's segments, in order and at their own addresses.
spec fn lists(listed: [SegmentView], key: FileKey, layout: Layout) -> Bool {
  spans_of(listed) == layout.segments()
    and every segment in listed { segment.url == address(key, segment.start, segment.end) }
}

fn view(key: FileKey, history: History, number: Int, now: Moment) -> LayoutView {
  // The current layout is shown, and so is each older one until it retires, but no other.
  claim succeeds
    == (number == history.current.number
      or history.retiring.any(older => older.edition.number == number and now < older.retires_at))

  claim if succeeds and number == history.current.number {
    lists(result.segments, key, history.current.layout) and result.retires_at is none
  }

  claim every older in history.retiring {
    if succeeds and older.edition.number == number {
      lists(result.segments, key, older.edition.layout) and result.retires_at == older.retires_at
    }
  }

  // The retirements that it announces are the stored ones.
  claim if succeeds {
    result.number == number
      and result.retiring
        == history.retiring
          .filter(older => now < older.retires_at)
          .map(older => RetiringView { number: older.edition.number, retires_at: older.retires_at })
  }

  // An edge that fetches what's listed is refused none of it, and ends up with exactly the file.
  claim if succeeds {
    every span in spans_of(result.segments) { history.serves(span, now) }
  }

  claim every file: List<u8> {
    if succeeds and file.size == history.current.layout.file_size() {
      joined(file, spans_of(result.segments)) == file
    }
  }

  retiring = history.retiring_after(now)
    .map(older => RetiringView { number: older.edition.number, retires_at: older.retires_at })

  wanted = history.numbered(number, now)
  segments = segment_views(key, wanted.layout)
  LayoutView { number, retires_at: wanted.retires_at, retiring, segments }
}

fn segment_views(key: FileKey, layout: Layout) -> List<SegmentView> {
  claim lists(result, key, layout)
  claim every file: List<u8> {
    if file.size == layout.file_size() { joined(file, spans_of(result)) == file }
  } by {
    if file.size == layout.file_size() { segments_join_into_the_file(layout, file) }
  }

  layout.segments().map(span => SegmentView {
    start: span.start,
    end: span.end,
    url: address(key, span.start, span.end),
  })
}

// A segment's address is its place in the file. So it can only ever have the same bytes, and an
// edge keeps its copy of a segment that two layouts share.
fn address(key: FileKey, start: Offset, end: Offset) -> Text {
  "/files/{key.publisher}/{key.name}/segments/{start}/{end}"
}

fn show_current(reader: Reader, request: Request) -> LayoutView {
  claim before view(key, history, number, at) {
    key == reader.key
      and Clock.now returned at
      and number == history.current.number
      and any State.file(_, found) returned file { found == key and history == file.history }
  }

  now = Clock.now()
  database.read(request, state => {
    file = state.file(reader.key)
    view(reader.key, file.history, file.history.current.number, now)
  })
}

fn show(reader: Reader, request: Request, number: Int) -> LayoutView {
  claim before view(key, history, shown, at) {
    key == reader.key
      and Clock.now returned at
      and shown == number
      and any State.file(_, found) returned file { found == key and history == file.history }
  }

  now = Clock.now()
  database.read(request, state => view(reader.key, state.file(reader.key).history, number, now))
}

fn send_segment(
  reader: Reader,
  edit stream: http.Stream,
  request: Request,
  start: Offset,
  end: Offset,
) {
  // It sends the span in the address, out of the content that was found for that address.
  claim before find_segment(_, key, span, at) {
    key == reader.key and span.start == start and span.end == end and Clock.now returned at
  }

  claim before downloads.send(_, _, key, content, from, to) {
    key == reader.key and from == start and to == end and find_segment returned content
  }

  if start >= end { fail error.not_found() }
  now = Clock.now()
  content =
    database.read(request, state => find_segment(state, reader.key, Span { start, end }, now))
  downloads.send(request, edit stream, reader.key, content, start, end)
}

// Returns the content that a segment is a part of.
fn find_segment(state: State, key: FileKey, segment: Span, now: Moment) -> Content {
  claim succeeds == (state.files.row(key) is some(file) and file.history.serves(segment, now))
  claim if succeeds {
    state.files.row(key)?.content == result and segment.end <= result.size
  }

  // This is the busiest route, so it reads the row in place, without copying its layouts.
  content = state.files.read(key, file => {
    if not file.history.serves(segment, now) {
      fail error.not_found("no layout that's still served has that segment")
    }

    file.content
  })

  error.found(content)
}
