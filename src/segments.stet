// The routes that edges fetch from: a file's layouts, and the segments that they list.
import error
import json { Json }
import server/http { Request }
import server/verbs { Verbs }
import ./access { Reader }
import ./contents
import ./history { Edition, History }
import ./layout { Offset, Span }
import ./state { database, FileKey }

pub fn add_routes(edit router: http.Router<Text>) {
  router.read("GET /files/:publisher/:name/layout", show_current)
  router.read("GET /files/:publisher/:name/layouts/:number", show)
  router.stream("GET /files/:publisher/:name/segments/:start/:end", send_segment)
}

data SegmentView is Json { start: Int, end: Int, url: Text }
data RetiringView is Json { number: Int, retires_at: Moment }

// `retiring` has every older layout that's still served, so an edge only has to watch the current
// one.
data LayoutView {
  number: Int,
  retires_at: Moment?,
  retiring: List<RetiringView>,
  segments: List<SegmentView>,
}

LayoutView is Json { writes_null = true }

fn view(key: FileKey, history: History, number: Int, now: Moment) -> LayoutView {
  still_served = history.retiring_after(now)
  retiring = still_served.map(older => RetiringView {
    number: older.edition.number,
    retires_at: older.retires_at,
  })

  if number == history.current.number {
    return LayoutView {
      number,
      retires_at: none,
      retiring,
      segments: segment_views(key, history.current),
    }
  }

  if not 1 <= number < history.current.number { fail error.not_found() }
  wanted = still_served.first_where(older => older.edition.number == number)
    else fail error.new(410, "that layout has retired", code: "retired")

  LayoutView {
    number,
    retires_at: wanted.retires_at,
    retiring,
    segments: segment_views(key, wanted.edition),
  }
}

// A segment's address is its place in the file. So it can only ever have the same bytes, and an
// edge keeps its copy of a segment that two layouts share.
fn segment_views(key: FileKey, edition: Edition) -> List<SegmentView> {
  edition.layout.segments().map(span => SegmentView {
    start: span.start,
    end: span.end,
    url: "/files/{key.publisher}/{key.name}/segments/{span.start}/{span.end}",
  })
}

fn show_current(reader: Reader, request: Request) -> LayoutView {
  now = Clock.now()
  database.read(request, state => {
    file = state.file(reader.key)
    view(reader.key, file.history, file.history.current.number, now)
  })
}

fn show(reader: Reader, request: Request, number: Int) -> LayoutView {
  now = Clock.now()
  database.read(request, state => view(reader.key, state.file(reader.key).history, number, now))
}

fn send_segment(
  reader: Reader,
  edit stream: http.Stream,
  request: Request,
  start: Offset,
  end: Offset,
) {
  if start >= end { fail error.not_found() }
  now = Clock.now()

  // This is the busiest route, so it reads the row in place, without copying its layouts.
  content = database.read(request, state => state.files.read(reader.key, file => {
    if not file.history.serves(Span { start, end }, now) {
      fail error.not_found("no layout that's still served has that segment")
    }

    file.content
  }))

  contents.send(request, edit stream, error.found(content), start, end)
}
