// Who may do what, and what one publisher can learn of another.
import json
import server/access_test { Customer }
import server/request_search
import server/scenarios { anonymous }
import server/two_worlds
import ../main { with_server }
import ./steps {
  ann, bo, clear, client, edge, film, olga, propose, publish, report, totals, upload,
}

with scenarios

// ## Roles

test "only its publisher uploads a file" {
  with_server(() => {
    expect upload("abc", by: anonymous()).status() == 401
    expect upload("abc", by: client("mallory")).status() == 401
    expect upload("abc", by: client(each("bo", "edge", "olga"))).status() == 403
    expect upload("abc", "/files/edge/film", edge).status() == 403
  })
}

test "only edges report, and only operators see or clear the record" {
  with_server(() => {
    _ = upload("0123456789")
    for name in ["ann", "olga"] { expect report([(0, 1, 1)], by: client(name)).status() == 403 }
    for name in ["ann", "edge"] {
      expect totals(by: client(name)).status() == 403
      expect clear(by: client(name)).status() == 403
    }
  })
}

// ## Other publishers

test "a publisher sees only their own files" {
  with_server(() => {
    _ = upload("0123456789")
    expect upload("la", "/files/bo/song", bo).status() == 201
    for path in [film, "{film}/content", "{film}/layout", "{film}/segments/0/10"] {
      for name in ["ann", "edge", "olga"] { expect client(name).get(path).status() == 200 }
      expect bo.get(path).status() == 404 and anonymous().get(path).status() == 401
    }

    own = bo.get("/files")
    expect own.int_at("files.size") == 1 and own.text_at("files.0.name") == "song"

    first = olga.get("/files?limit=1")
    second = olga.get("/files?limit=1&from={first.text_at("next")}")
    expect first.text_at("files.0.name") == "film" and second.text_at("files.0.name") == "song"
  })
}

test "a cursor from another publisher's list shows none of their files" {
  with_server(() => {
    for name in ["ann", "bo"] {
      for i in 0..3 { _ = upload("la", "/files/{name}/{i}", client(name)) }
    }

    for (owner, other) in [("ann", "bo"), ("bo", "ann")] {
      cursor = client(owner).get("/files?limit=1").text_at("next")
      expect not client(other).get("/files?from={cursor}").body.contains("\"{owner}\"")
    }
  })
}

// A count, a cursor or a refusal could give a file away without showing it.
test "another publisher can't tell that a file exists" {
  set_time_limit(5m)
  two_worlds.run(with_server, worlds => {
    for name in ["song", "tune"] { _ = upload("la", "/files/bo/{name}", bo) }
    _ = worlds.secretly(owner: ann, outsiders: [bo, anonymous()], () => {
      uploaded = upload("la")
      _ = report([(0, 1, 5)])
      _ = publish(propose(2, 0))
      uploaded
    })

    for outsider in [bo, anonymous()] { _ = clear(by: outsider) }
    worlds.also_get([
      "/files?limit=1",
      film,
      "{film}/layouts/2",
      "{film}/segments/0/1",
      "{film}/segments/1/1",
    ])
  })
}

// ## Generated requests

// Takes a file through every state, for the search to replay in other orders and with other values.
// The requests are written out, since the search varies just the fields that they have.
fn set_up_publisher(name: Str) -> Customer {
  publisher = client(name)
  file = "/files/{name}/film"
  _ = publisher.put(file, "0123456789", :text)
  _ = olga.delete("{file}/requests")
  _ = olga.delete("/ceiling")
  _ = edge.post(
    "{file}/requests",
    `{"ranges":[{"start":0,"end":2,"count":2},{"start":8,"end":10}]}`,
  )
  proposal = olga.post("{file}/proposal", `{"max_segments":2,"fetch_charge":1}`)
  approval = json.object().put("proposal", proposal.text_at("id")).put("retire_after_seconds", 60)
  _ = olga.post("{file}/layouts", approval.finish())
  _ = olga.post("{file}/proposal", `{"max_segments":4,"fetch_charge":1,"max_segment_bytes":6}`)
  _ = edge.get("{file}/segments/0/2")
  _ = olga.get("{file}/proposal")
  _ = olga.get("{file}/requests")
  _ = olga.put("/ceiling", `{"bytes":4194304}`)
  _ = edge.post("{file}/requests", `{"ranges":[{"start":0,"end":10}]}`)
  _ = olga.post("{file}/layouts/1/restore", `{"fetch_charge":100,"retire_after_seconds":60}`)
  staff_only: List<Text> = [
    "/ceiling",
    "/ceiling/files",
    "/files/:publisher/:name/requests",
    "/files/:publisher/:name/proposal",
    "POST /files/:publisher/:name/layouts",
    "POST /files/:publisher/:name/layouts/:number/restore",
  ]

  Customer { people: [publisher], staff: [edge, olga], staff_only }
}

// This sends thousands of generated requests, and fails if one breaks a rule in state.stet, causes
// a panic or gets a 500.
test "no sequence of requests breaks a rule" (seed: request_search.Seed) {
  request_search.run(with_server, seed, set_up_publisher)
}

test "each route keeps publishers apart" {
  set_time_limit(5m)
  access_test.run(with_server, set_up_publisher)
}
