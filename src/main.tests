// These tests run the real server on a simulated network, disk and clock.
import json
import tasks
import server/access_test { Customer }
import server/request_search
import server/scenarios {
  Reply, anonymous, checkpoint, count_files_containing, kill, power_loss, program_is_running,
  remove_file, set_disk_fault, start, wait, write_file,
}
import server/two_worlds
import ./scenes/steps {
  ann, back_up_store, bo, boundaries_of, clear, client, current_layout, edge, fetch_all, file_state,
  film, has_all_of, is_refused, layout_numbered, mib, olga, propose, propose_large_segment, publish,
  read_part, remove_ceiling, report, restore, restore_store, sample_bytes, set_ceiling,
  shown_proposal, stored_path, totals, upload, with_key,
}

with scenarios

pub fn with_server(scene: fn()) {
  publishers = ["ann", "bo", access_test.names[0], access_test.names[1]]
  tokens = [
    "PUBLISHER_TOKENS={publishers.map(name => "{name}:{name}-0123456789abcdef").join(",")}",
    "EDGE_TOKENS=edge:edge-0123456789abcdef",
    "OPERATOR_TOKENS=olga:olga-0123456789abcdef",
  ]

  scenarios.run(main, settings: tokens, scene)
}

test "only its publisher uploads a file" {
  with_server(() => {
    expect upload("abc", by: anonymous()).status() == 401
    expect upload("abc", by: client("mallory")).status() == 401
    expect upload("abc", by: client(each("bo", "edge", "olga"))).status() == 403
    expect upload("abc", "/files/edge/film", edge).status() == 403
  })
}

fn kill_during_upload() {
  slow = ann.with_slow_body(10s)
  _ = tasks.all(
    () => upload("half a film".repeat(100_000), "{film}2", slow),
    () => {
      wait(5s)
      kill()
    },
  )

  expect count_files_containing("half a film") == 1
}

test "a start removes what an interrupted upload left" {
  with_server(() => {
    _ = upload("the whole film")
    kill_during_upload()
    start([])
    expect count_files_containing("half a film") == 0
    expect count_files_containing("the whole film") == 1
  })
}

test "a start with the files' bytes but no store is refused, until one is restored or they're moved" {
  with_server(() => {
    expect upload("hello").status() == 201
    (backup, path) = (back_up_store(), stored_path())
    since = checkpoint()
    restore_store([])
    start([each("DATA_THERE=0", "DATA_THERE=1")])
    expect since.exit_codes() == [1, 1] and not since.output().contains("ready")
    expect since.was_logged("Restore the store") and since.was_logged("aside to start afresh")
    expect back_up_store().is_empty()

    restore_store(backup)
    expect read_part("segments/0/5").body == "hello"
    expect is_refused(upload("world"), 409, "name_taken")

    start(["DATA_THERE=0"])
    remove_file(path)
    restore_store([])
    expect upload("world").status() == 201
  })
}

test "with no store and no finished upload, the server starts empty" {
  with_server(() => {
    kill_during_upload()
    write_file("data/contents/lost+found/note", "not an upload")
    restore_store([])
    expect upload("hello").status() == 201 and count_files_containing("half a film") == 0
  })
}

type Fate = kept | removed | emptied | cut_to_a_byte | zeroed

test "however the store's files are lost, and however often it's started, no name is freed" {
  set_time_limit(2m)
  (first_journal, second_journal) = (each(Fate.all), each(Fate.all))
  (others, bytes) = each((Fate.kept, "hello"), (Fate.removed, "hello"), (Fate.removed, ""))
  setting = each("DATA_THERE=0", "DATA_THERE=1")
  with_server(() => {
    expect upload(bytes).status() == 201
    kill()
    backup = back_up_store()
    for (path, saved) in backup {
      fate = match path {
        "data/state.0" => first_journal
        "data/state.1" => second_journal
        else => others
      }

      match fate {
        :kept => {}
        :removed => remove_file(path)
        :emptied => write_file(path, [])
        :cut_to_a_byte => write_file(path, saved[..1])
        :zeroed => write_file(path, List.filled(saved.size, u8(0)))
      }
    }

    for args in [setting, "DATA_THERE=0"] {
      since = checkpoint()
      start([args])
      if program_is_running() {
        expect is_refused(upload("world"), 409, "name_taken")
      } else {
        expect since.exit_codes() is [code] and code != 0
      }
    }

    restore_store(backup)
    expect has_all_of(read_part("content"), bytes)
  })
}

test "a start with an older store keeps the bytes of every acknowledged upload" {
  with_server(() => {
    expect upload("la", "/files/bo/song", bo).status() == 201
    older = back_up_store()
    expect upload("the whole film").status() == 201
    latest = back_up_store()

    since = checkpoint()
    restore_store(older)
    expect ann.get(film).status() == 404
    expect count_files_containing("the whole film") == 1
    expect since.was_logged("no row refers to")

    restore_store(latest)
    expect fetch_all(current_layout()) == "the whole film".bytes
  })
}

test "whatever fails, an upload's copy that's left without a row is logged at the next start" {
  with_server(() => {
    _ = simulate(() => upload("the whole film"))
    kill()
    since = checkpoint()
    start([])

    // The retry syncs the folder, or the count would include unfinished saves that were removed.
    expect upload("the whole film").status() is 200 | 201
    unused = count_files_containing("the whole film") - 1
    expect unused == if since.was_logged("no row refers to") { 1 } else { 0 }
  })
}

test "a publisher sees only their own files" {
  with_server(() => {
    _ = upload("0123456789")
    expect upload("la", "/files/bo/song", bo).status() == 201
    for path in [film, "{film}/content", "{film}/layout", "{film}/segments/0/10"] {
      for name in ["ann", "edge", "olga"] { expect client(name).get(path).status() == 200 }
      expect bo.get(path).status() == 404 and anonymous().get(path).status() == 401
    }

    own = bo.get("/files")
    expect own.int_at("files.size") == 1 and own.text_at("files.0.name") == "song"

    first = olga.get("/files?limit=1")
    second = olga.get("/files?limit=1&from={first.text_at("next")}")
    expect first.text_at("files.0.name") == "film" and second.text_at("files.0.name") == "song"
  })
}

test "only edges report, and only operators see or clear the record" {
  with_server(() => {
    _ = upload("0123456789")
    for name in ["ann", "olga"] { expect report([(0, 1, 1)], by: client(name)).status() == 403 }
    for name in ["ann", "edge"] {
      expect totals(by: client(name)).status() == 403
      expect clear(by: client(name)).status() == 403
    }
  })
}

// Layout 2 sets a film's first 100 bytes apart, and then people take to reading the whole of it.
// Layout 1 is cheaper again at a charge of 5, but not at 4.
fn publish_and_regret(seconds: Int = 3600) -> Reply {
  _ = upload(sample_bytes(1000))
  _ = report([(0, 100, 10)])
  published = publish(propose(2, 0), seconds)
  expect published.int_at("number") == 2 and report([(0, 1000, 2000)]).status() == 200
  published
}

fn ends_of(layout: Reply) -> List<Int> {
  json.parse(layout.body).at("segments").items().map(segment => segment.at("end").int())
}

test "an earlier layout comes back under the next number, and stays through a crash" {
  with_server(() => {
    published = publish_and_regret()
    restored = restore(1, 5)
    expect restored.status() == 201 and restored.int_at("number") == 3
    expect restored.is_time_near("previous_retires_at", 24h)
    for (side, total, largest) in [("current", 20_050, 900), ("proposed", 19_050, 1000)] {
      expect restored.int_at("comparison.{side}.total") == total
      expect restored.int_at("comparison.{side}.largest_segment") == largest
    }

    expect restored.int_at("comparison.savings") == 1000
    expect restored.int_at("comparison.refill_bytes") == 1000

    kill()
    start([])
    current = current_layout()
    expect current.int_at("number") == 3 and ends_of(current) == [1000]
    expect current.int_at("retiring.size") == 2
    for i, reply in [published, restored] {
      expect current.int_at("retiring.{i}.number") == i + 1
      expect current.text_at("retiring.{i}.retires_at") == reply.text_at("previous_retires_at")
    }

    expect has_all_of(read_part("segments/0/100"), sample_bytes(1000)[..100])
    expect totals().body == `{"requests":2010,"distinct_ranges":2}`

    for number in [3, 1] { expect is_refused(restore(number, 5), 409, "unchanged") }
    for number in [0, 4, -1] { expect restore(number, 5).status() == 404 }
    again = restore(2, 0)
    expect again.status() == 201 and again.int_at("number") == 4
    expect again.int_at("comparison.savings") == 9000 and ends_of(current_layout()) == [100, 1000]
  })
}

test "a restored layout's segments outlast its old number" {
  with_server(() => {
    _ = publish_and_regret(60)
    expect restore(1, 5).status() == 201
    wait(61s)
    for reply in [layout_numbered(1), restore(1, 5)] { expect is_refused(reply, 410, "retired") }

    expect has_all_of(read_part("segments/0/1000"), sample_bytes(1000))
  })
}

test "a restore leaves the file's proposal" {
  with_server(() => {
    _ = publish_and_regret()
    proposal = propose(8, 0)
    expect boundaries_of(proposal) == [0, 100, 1000] and proposal.int_at("comparison.savings") == 0
    expect restore(1, 5).status() == 201

    shown = shown_proposal()
    expect shown.text_at("id") == proposal.text_at("id") and boundaries_of(shown) == [0, 100, 1000]
    expect shown.int_at("comparison.savings") == 9000
    published = publish(proposal)
    expect published.status() == 201 and published.int_at("number") == 4
  })
}

test "a restore needs a file, an operator and terms in range, and a repeat gets the first reply" {
  with_server(() => {
    expect restore(1, 5).status() == 404
    _ = publish_and_regret()
    for (caller, status) in [(ann, 403), (edge, 403), (anonymous(), 401)] {
      expect restore(1, 5, by: caller).status() == status
    }

    expect olga.post("{film}/layouts/1/restore", `{}`).status() == 400
    for charge in [-1, 16_777_217] { expect restore(1, charge).status() == 400 }
    for seconds in [59, 31_536_001] { expect restore(1, 5, seconds).status() == 400 }
    expect current_layout().int_at("number") == 2

    sender = with_key(olga, 0)
    (first, repeat) = (restore(1, 5, by: sender), restore(1, 5, by: sender))
    expect first.status() == 201 and repeat.status() == 201 and repeat.body == first.body
    expect current_layout().int_at("number") == 3
  })
}

test "a restored layout has the addresses that it had before" {
  set_time_limit(2m)
  with_server(() => {
    bytes = sample_bytes(20 * mib)
    _ = upload(bytes)
    first = current_layout().json_at("segments")
    _ = report([(0, mib, 10)])
    expect publish(propose(2, 0)).status() == 201 and ends_of(current_layout()) == [mib, 20 * mib]
    _ = report([(10 * mib, 11 * mib, 10)])

    restored = restore(1, 0)
    expect restored.status() == 201
    expect restored.int_at("comparison.current.total") == 188_743_680
    expect restored.int_at("comparison.proposed.total") == 62_914_560
    expect restored.int_at("comparison.savings") == 125_829_120
    expect restored.int_at("comparison.refill_bytes") == 20_971_520

    third = layout_numbered(3)
    expect third.int_at("segments.size") == 5 and third.json_at("segments") == first
    expect fetch_all(third) == bytes
  })
}

// Whether a restore gets this 409, and leaves the file's layouts, record and proposal alone.
fn is_restore_refused(number: Int, charge: Int, code: Str) -> Bool {
  before = file_state()
  is_refused(restore(number, charge), 409, code) and file_state() == before
}

test "a layout isn't restored while it's dearer at the charge that's given, but may tie" {
  with_server(() => {
    _ = publish_and_regret()
    _ = propose(8, 0)
    expect is_restore_refused(1, 4, "costs_more")

    _ = report([(0, 1000, 249)])
    expect is_restore_refused(1, 4, "costs_more")
    _ = report([(0, 1000, 1)])
    expect restore(1, 4).int_at("comparison.savings") == 0
  })
}

test "a layout isn't restored on an empty record, where any would tie" {
  with_server(() => {
    _ = publish_and_regret()
    _ = clear()
    expect is_restore_refused(1, 5, "no_requests") and is_restore_refused(2, 5, "unchanged")

    _ = report([(0, 1000, 1)])
    expect restore(1, 5).status() == 201
  })
}

test "a layout isn't restored while it has a segment over the ceiling" {
  with_server(() => {
    _ = publish(propose_large_segment())
    _ = set_ceiling(4 * mib)
    expect is_restore_refused(2, 1, "unchanged")
    expect publish(propose(8, 0)).int_at("number") == 3

    // Layout 2 would tie at first, and then be dearer.
    expect is_restore_refused(2, 0, "over_ceiling")
    _ = report([(5, 6, 1)])
    expect is_restore_refused(2, 0, "over_ceiling")

    _ = report([(1, 4 * mib + 2, 10)])
    _ = set_ceiling(4 * mib + 1)
    expect restore(2, 1).int_at("comparison.proposed.largest_segment") == 4 * mib + 1
  })
}

test "a restore counts toward the limit on retiring layouts" {
  with_server(() => {
    _ = publish_and_regret(60)
    for number in 1..100 {
      expect restore(number, if number % 2 == 1 { 5 } else { 0 }, 3600).status() == 201
    }

    expect current_layout().int_at("retiring.size") == 100
    for charge in [0, 5] { expect is_restore_refused(100, charge, "too_many_retiring") }
    expect is_restore_refused(99, 0, "unchanged")

    wait(61s)
    restored = restore(100, 0, 7200)
    expect restored.int_at("number") == 102 and restored.is_time_near("previous_retires_at", 2h)
  })
}

test "whatever fails, a restore happens once, and is kept if it was acknowledged" {
  with_server(() => {
    _ = publish_and_regret(86_400)
    (before, sender) = (file_state(), with_key(olga, 0))
    reply = simulate(() => restore(1, 5, by: sender))
    power_loss()
    start([])
    expect current_layout().int_at("number") == 3
      or (reply.end is not :status(201) and file_state() == before)

    retried = restore(1, 5, by: sender)
    if reply.end is :status(201) { expect retried.body == reply.body }
    expect retried.int_at("number") == 3 and current_layout().int_at("number") == 3
    for number in 1..=3 {
      expect fetch_all(layout_numbered(number)) == sample_bytes(1000)
    }
  })
}

// The report makes layout 1 the dearer one again.
test "when two operators restore while an edge reports, at most one does, and at no loss" {
  with_server(() => {
    _ = publish_and_regret()
    replies = simulate(only: [], () => tasks.map_index(3, i => {
      if i == 0 { report([(0, 100, 2)]) } else { restore(1, 5) }
    }))

    outcomes = replies[1..].map(reply => {
      if reply.status() == 201 {
        "saved {reply.int_at("comparison.savings")}"
      } else {
        reply.text_at("error")
      }
    })

    expect (outcomes.sorted().join(", "), current_layout().int_at("number")) is (
      "saved 1000, unchanged",
      3,
    ) | ("costs_more, costs_more", 2)
  })
}

test "a restore that the ceiling overtakes is refused" {
  with_server(() => {
    _ = publish(propose_large_segment())
    expect publish(propose(8, 0, 4 * mib)).int_at("number") == 3
    set_disk_fault(:slow(2s))
    (_, overtaken) = tasks.all(
      () => set_ceiling(4 * mib),
      () => {
        wait(1s)
        restore(2, 0)
      },
    )

    expect is_refused(overtaken, 409, "over_ceiling")
    _ = remove_ceiling()
    expect restore(2, 0).int_at("number") == 4
  })
}

test "the server won't start if a token or a name has two roles" {
  with_server(() => {
    kill()
    since = checkpoint()
    start([
      each("EDGE_TOKENS=other:[REDACTED]", "OPERATOR_TOKENS=ann:other-0123456789abcdef"),
    ])
    expect since.exit_codes() == [2]
  })
}

// Takes a file through every state, for the search to replay in other orders and with other values.
// The requests are written out, since the search varies just the fields that they have.
fn set_up_publisher(name: Str) -> Customer {
  publisher = client(name)
  file = "/files/{name}/film"
  _ = publisher.put(file, "0123456789", :text)
  _ = olga.delete("{file}/requests")
  _ = olga.delete("/ceiling")
  _ = edge.post(
    "{file}/requests",
    `{"ranges":[{"start":0,"end":2,"count":2},{"start":8,"end":10}]}`,
  )
  proposal = olga.post("{file}/proposal", `{"max_segments":2,"fetch_charge":1}`)
  approval = json.object().put("proposal", proposal.text_at("id")).put("retire_after_seconds", 60)
  _ = olga.post("{file}/layouts", approval.finish())
  _ = olga.post("{file}/proposal", `{"max_segments":4,"fetch_charge":1,"max_segment_bytes":6}`)
  _ = edge.get("{file}/segments/0/2")
  _ = olga.get("{file}/proposal")
  _ = olga.get("{file}/requests")
  _ = olga.put("/ceiling", `{"bytes":4194304}`)
  _ = edge.post("{file}/requests", `{"ranges":[{"start":0,"end":10}]}`)
  _ = olga.post("{file}/layouts/1/restore", `{"fetch_charge":100,"retire_after_seconds":60}`)
  staff_only: List<Text> = [
    "/ceiling",
    "/ceiling/files",
    "/files/:publisher/:name/requests",
    "/files/:publisher/:name/proposal",
    "POST /files/:publisher/:name/layouts",
    "POST /files/:publisher/:name/layouts/:number/restore",
  ]

  Customer { people: [publisher], staff: [edge, olga], staff_only }
}

// This sends thousands of generated requests, and fails if one breaks a rule in state.stet, causes
// a panic or gets a 500.
test "no sequence of requests breaks a rule" (seed: request_search.Seed) {
  request_search.run(with_server, seed, set_up_publisher)
}

test "each route keeps publishers apart" {
  set_time_limit(5m)
  access_test.run(with_server, set_up_publisher)
}

// A count, a cursor or a refusal could give a file away without showing it.
test "another publisher can't tell that a file exists" {
  set_time_limit(5m)
  two_worlds.run(with_server, worlds => {
    for name in ["song", "tune"] { _ = upload("la", "/files/bo/{name}", bo) }
    _ = worlds.secretly(owner: ann, outsiders: [bo, anonymous()], () => {
      uploaded = upload("la")
      _ = report([(0, 1, 5)])
      _ = publish(propose(2, 0))
      uploaded
    })

    for outsider in [bo, anonymous()] { _ = clear(by: outsider) }
    worlds.also_get([
      "/files?limit=1",
      film,
      "{film}/layouts/2",
      "{film}/segments/0/1",
      "{film}/segments/1/1",
    ])
  })
}

test "a cursor from another publisher's list shows none of their files" {
  with_server(() => {
    for name in ["ann", "bo"] {
      for i in 0..3 { _ = upload("la", "/files/{name}/{i}", client(name)) }
    }

    for (owner, other) in [("ann", "bo"), ("bo", "ann")] {
      cursor = client(owner).get("/files?limit=1").text_at("next")
      expect not client(other).get("/files?from={cursor}").body.contains("\"{owner}\"")
    }
  })
}
