// An origin store that cuts each file into segments where people read it. NOTES.md lists the rules
// that must always hold, and README.md says what checks each of them.

import cores
import error
import settings
import system
import server/config
import server/http
import server/saved_state
import ./access
import ./blocks
import ./ceiling
import ./contents
import ./deletes
import ./files
import ./journals
import ./proposals
import ./publications
import ./reports
import ./segments
import ./state { database }
import ./uploads

// Only these change the files on disk, and only an upload removes or renews one.
claim never uses files except [
  files.read,
  saved_state.Database.open_in,
  saved_state.Database.attend,
  saved_state.Store,
  contents.prepare,
  contents.receive,
  contents.discard,
  contents.renew,
]

claim never uses contents.discard except [uploads.upload]
claim never uses contents.renew except [uploads.upload]

fn add_routes(edit router: http.Router<Text>) {
  uploads.add_routes(edit router)
  files.add_routes(edit router)
  segments.add_routes(edit router)
  reports.add_routes(edit router)
  proposals.add_routes(edit router)
  publications.add_routes(edit router)
  ceiling.add_routes(edit router)
  router.health("/healthz", () => true)
}

// Makes the reply for every failure, whether it's a route's or the server's own.
fn error_reply(request: http.Request, failure: error.Error) -> http.Response {
  shown = if deletes.has_large_body(request, failure) { deletes.takes_nothing() } else { failure }
  http.coded_errors(request, shown)
}

// An empty store would give the files' names to other bytes, under addresses that edges have
// cached.
fn refuse_lost_store(data: Path) {
  claim never uses files except [files.read]
  claim if succeeds {
    contents.has_any_in(data) returned false or journals.has_store_in(data) returned true
  }

  if contents.has_any_in(data) and not journals.has_store_in(data) {
    fail error.other(
      "{data} has uploaded files but no store. Restore the store, or move {contents.folder_in(data)} aside to start afresh"
    )
  }
}

fn main() {
  claim before saved_state.Database.open_in(_, folder, _) { refuse_lost_store(folder) returned _ }

  system.private_file_modes()  // so that this machine's other users can't read what it saves
  host = settings.host("HOST") else "127.0.0.1"
  port = settings.port("PORT") else 8080
  http_config = http.Config {
    max_body: 65_536,
    logged_params: ["publisher", "name"],
    // A slow download holds the block that it has checked, as well as what's waiting to be sent.
    expected_memory_per_long_call: blocks.block_size + 65_536,
  }

  // Check the settings first, since opening the data may upgrade it, and that can't be undone.
  http_config.validate(host)
  tokens = access.tokens_from_env()
  data = settings.path("DATA") else "data"
  refuse_lost_store(data)
  with saved_state.Store = database.open_in(data) {
    // No upload is under way yet, and the open store keeps other processes out.
    contents.prepare(Set.of(database.state().files.all().map(row => row.value().content.id)))

    cores.each(config.core_count(port), _ => {
      http.serve(
        host,
        port,
        http_config,
        request => access.sign_in(request, tokens),
        error_reply,
        add_routes,
        store: database.upkeep(),
      )
    })
  }
}
