// The routes that edges fetch from: a file's layout, and the segments that it lists.
import error
import json { Json }
import server/http { Request }
import server/verbs { Verbs }
import ./access { Reader }
import ./contents
import ./layout { Layout, Offset, Span }
import ./state { database, FileKey }

pub fn add_routes(edit router: http.Router<Text>) {
  router.read("GET /files/:publisher/:name/layout", show_current)
  router.stream("GET /files/:publisher/:name/segments/:start/:end", send_segment)
}

data SegmentView is Json { start: Int, end: Int, url: Text }
data LayoutView is Json { segments: List<SegmentView> }

// A segment's address is its place in the file. So it can only ever have the same bytes, and an
// edge keeps its copy of a segment that two layouts share.
fn view(key: FileKey, layout: Layout) -> LayoutView {
  segments = layout.segments().map(span => SegmentView {
    start: span.start,
    end: span.end,
    url: "/files/{key.publisher}/{key.name}/segments/{span.start}/{span.end}",
  })

  LayoutView { segments }
}

fn show_current(reader: Reader, request: Request) -> LayoutView {
  database.read(request, state => view(reader.key, state.file(reader.key).layout))
}

fn send_segment(
  reader: Reader,
  edit stream: http.Stream,
  request: Request,
  start: Offset,
  end: Offset,
) {
  if start >= end { fail error.not_found() }
  content = database.read(request, state => {
    file = state.file(reader.key)
    if not file.layout.has(Span { start, end }) {
      fail error.not_found("no layout has that segment")
    }

    file.content
  })

  contents.send(request, edit stream, content, start, end)
}
