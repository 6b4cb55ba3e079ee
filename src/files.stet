// The routes that list files, and show or send one.
import format
import json { Json }
import server/http { Request, SignedIn }
import server/verbs { Verbs }
import ./access { Reader, ServiceOperator }
import ./downloads
import ./state { database, Content, FileKey, State }

pub fn add_routes(edit router: http.Router<Text>) {
  router.read("GET /files", list)
  router.read("GET /ceiling/files", list_over_ceiling)
  router.read("GET /files/:publisher/:name", show)
  router.stream("GET /files/:publisher/:name/content", download)
}

pub data FileView is Json { publisher: Text, name: Text, size: Int, sha256: Text }

pub fn view(key: FileKey, content: Content) -> FileView {
  FileView { publisher: key.publisher, name: key.name, size: content.size, sha256: content.sha256 }
}

type PageSize = Int where 1 <= it <= 200
data Wanted is http.Query { from: Text = "", limit: PageSize = 50 }

data FilesView<Entry> { files: List<Entry>, next: Text? }
FilesView<Entry: Json> is Json { writes_null = true }

fn list(caller: SignedIn<Text>, request: Request, wanted: Wanted) -> FilesView<FileView> {
  database.read(request, state => {
    all_files = state.files.all_by(it => it.publisher)
    visible = if access.sees_every_file(caller) {
      all_files
    } else {
      all_files.from(caller.id).through(caller.id)
    }

    page = visible.page(wanted.from, wanted.limit, (key, file) => some(view(key, file.content)))
    FilesView { files: page.items, next: page.next }
  })
}

data OverCeiling is Json { file: format.Flat<FileView>, largest_segment: Int }

fn list_over_ceiling(
  _: ServiceOperator,
  request: Request,
  wanted: Wanted,
) -> FilesView<OverCeiling> {
  database.read(request, state => {
    ceiling = state.ceiling else return FilesView<OverCeiling> { files: [], next: none }
    page = state.files.all_by(it => it.publisher).page(wanted.from, wanted.limit, (key, file) => {
      largest_segment = file.history.current.layout.largest_segment()
      if largest_segment <= ceiling { return none }
      some(OverCeiling { file: format.Flat(view(key, file.content)), largest_segment })
    })

    FilesView { files: page.items, next: page.next }
  })
}

fn show(reader: Reader, request: Request) -> FileView {
  database.read(request, state => view(reader.key, state.file(reader.key).content))
}

fn download(reader: Reader, edit stream: http.Stream, request: Request) {
  claim before downloads.send(_, _, sent, content, start, end) {
    sent == reader.key
      and start == 0
      and end == content.size
      and any State.file(_, key) returned file { key == reader.key and content == file.content }
  }

  content = database.read(request, state => state.file(reader.key).content)
  downloads.send(request, edit stream, reader.key, content, 0, content.size)
}
