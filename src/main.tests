// These tests run the real server on a simulated network, disk and clock. Those here are about
// how it starts. scenes/ has a file for each other subject, and the steps that they all share.
import tasks
import server/access_test
import server/scenarios {
  checkpoint, count_files_containing, kill, program_is_running, remove_file, start, wait,
  write_file,
}
import ./scenes/steps {
  ann, back_up_store, bo, current_layout, fetch_all, film, has_all_of, is_refused, read_part,
  recover_store, stored_path, upload,
}

with scenarios

pub fn with_server(scene: fn()) {
  publishers = ["ann", "bo", access_test.names[0], access_test.names[1]]
  tokens = [
    "PUBLISHER_TOKENS={publishers.map(name => "{name}:{name}-0123456789abcdef").join(",")}",
    "EDGE_TOKENS=edge:edge-0123456789abcdef",
    "OPERATOR_TOKENS=olga:olga-0123456789abcdef",
  ]

  scenarios.run(main, settings: tokens, scene)
}

// ## Settings

test "the server won't start if a token or a name has two roles" {
  with_server(() => {
    kill()
    since = checkpoint()
    start([
      each("EDGE_TOKENS=other:[REDACTED]", "OPERATOR_TOKENS=ann:other-0123456789abcdef"),
    ])
    expect since.exit_codes() == [2]
  })
}

// ## What an upload left behind

fn kill_during_upload() {
  slow = ann.with_slow_body(10s)
  _ = tasks.all(
    () => upload("half a film".repeat(100_000), "{film}2", slow),
    () => {
      wait(5s)
      kill()
    },
  )

  expect count_files_containing("half a film") == 1
}

test "a start removes what an interrupted upload left" {
  with_server(() => {
    _ = upload("the whole film")
    kill_during_upload()
    start([])
    expect count_files_containing("half a film") == 0
    expect count_files_containing("the whole film") == 1
  })
}

test "whatever fails, an upload's copy that's left without a row is logged at the next start" {
  with_server(() => {
    _ = simulate(() => upload("the whole film"))
    kill()
    since = checkpoint()
    start([])

    // The retry syncs the folder, or the count would include unfinished saves that were removed.
    expect upload("the whole film").status() is 200 | 201
    unused = count_files_containing("the whole film") - 1
    expect unused == if since.was_logged("no row refers to") { 1 } else { 0 }
  })
}

// ## A store that's lost, or recovered from a backup

test "a start with the files' bytes but no store is refused, until it's recovered or they're moved" {
  with_server(() => {
    expect upload("hello").status() == 201
    (backup, path) = (back_up_store(), stored_path())
    since = checkpoint()
    recover_store([])
    start([each("DATA_THERE=0", "DATA_THERE=1")])
    expect since.exit_codes() == [1, 1] and not since.output().contains("ready")
    expect since.was_logged("Restore the store") and since.was_logged("aside to start afresh")
    expect back_up_store().is_empty()

    recover_store(backup)
    expect read_part("segments/0/5").body == "hello"
    expect is_refused(upload("world"), 409, "name_taken")

    start(["DATA_THERE=0"])
    remove_file(path)
    recover_store([])
    expect upload("world").status() == 201
  })
}

test "with no store and no finished upload, the server starts empty" {
  with_server(() => {
    kill_during_upload()
    write_file("data/contents/lost+found/note", "not an upload")
    recover_store([])
    expect upload("hello").status() == 201 and count_files_containing("half a film") == 0
  })
}

type Fate = kept | removed | emptied | cut_to_a_byte | zeroed

test "however the store's files are lost, and however often it's started, no name is freed" {
  set_time_limit(2m)
  (first_journal, second_journal) = (each(Fate.all), each(Fate.all))
  (others, bytes) = each((Fate.kept, "hello"), (Fate.removed, "hello"), (Fate.removed, ""))
  setting = each("DATA_THERE=0", "DATA_THERE=1")
  with_server(() => {
    expect upload(bytes).status() == 201
    kill()
    backup = back_up_store()
    for (path, saved) in backup {
      fate = match path {
        "data/state.0" => first_journal
        "data/state.1" => second_journal
        else => others
      }

      match fate {
        :kept => {}
        :removed => remove_file(path)
        :emptied => write_file(path, [])
        :cut_to_a_byte => write_file(path, saved[..1])
        :zeroed => write_file(path, List.filled(saved.size, u8(0)))
      }
    }

    for args in [setting, "DATA_THERE=0"] {
      since = checkpoint()
      start([args])
      if program_is_running() {
        expect is_refused(upload("world"), 409, "name_taken")
      } else {
        expect since.exit_codes() is [code] and code != 0
      }
    }

    recover_store(backup)
    expect has_all_of(read_part("content"), bytes)
  })
}

test "a start with an older store keeps the bytes of every acknowledged upload" {
  with_server(() => {
    expect upload("la", "/files/bo/song", bo).status() == 201
    older = back_up_store()
    expect upload("the whole film").status() == 201
    latest = back_up_store()

    since = checkpoint()
    recover_store(older)
    expect ann.get(film).status() == 404
    expect count_files_containing("the whole film") == 1
    expect since.was_logged("no row refers to")

    recover_store(latest)
    expect fetch_all(current_layout()) == "the whole film".bytes
  })
}
