// Clearing a file's record, and the DELETEs that try to remove less than all.
import runtime
import tasks
import server/scenarios { kill, start, stored_rows, wait }
import ../main { with_server }
import ./steps {
  ceiling_now, chunked, clear, edge, file_state, film, is_refused, olga, propose, recorded_requests,
  report, sample_bytes, send_raw, set_ceiling, shown_proposal, totals, upload, upload_popular_film,
  with_key, with_length,
}

with scenarios

// Uploads a film, and reports each of its bytes as a range.
fn record_ranges(count: Int) {
  _ = upload(sample_bytes(count))
  for ranges in List.filled_by(count, i => (i, i + 1, 1)).chunks(1000) {
    expect report(ranges).status() == 200
  }
}

test "a record that's longer than any report is cleared at once" {
  set_time_limit(2m)
  with_server(() => {
    record_ranges(10_001)
    expect clear().status() == 204
    expect recorded_requests() == 0

    // Its rows are swept away, and those of the next record are left.
    expect report([(0, 1, 7)]).int_at("requests") == 7
    kill()
    start([])
    wait(1m)
    expect stored_rows("requests").size == 1 and recorded_requests() == 7
  })
}

test "whatever fails, a clear drops all of the record or none, and a report beside it is whole" {
  with_server(() => {
    upload_popular_film()
    (cleared, reported) =
      simulate(() => tasks.all(() => clear(), () => report([(0, 100, 100), (5, 6, 100)])))

    wait(2m)
    left = totals()
    expect left.int_at("requests") is 0 | 10 | 200 | 210
    if cleared.end is :status(204) { expect left.int_at("requests") is 0 | 200 }
    if reported.end is :status(200) { expect left.int_at("requests") != 10 }
    expect stored_rows("requests").size == left.int_at("distinct_ranges")
  })
}

// ## With memory full

test "with memory full, a record is cleared after a restart" {
  with_server(() => {
    upload_popular_film()
    runtime.simulate_memory_shortage(true)
    kill()
    start([])
    expect clear().status() == 204 and recorded_requests() == 0
  })
}

// The rows that a clear could add, with the library's own for idempotency keys.
fn rows_held() -> Int {
  ["records", "requests", "kit_keys_used"].sum(name => stored_rows(name).size)
}

test "with memory full, any clear works, takes no more of it, and gives its record's back" {
  set_time_limit(2m)
  (range_count, clears_before) = (each(0, 1, 2, 1001), each(0, 1))
  (has_key, restarts) = (each(false, true), each(false, true))
  with_server(() => {
    _ = upload(sample_bytes(2000))
    for _ in 0..clears_before {
      _ = report([(0, 1, 1)])
      _ = clear()
    }

    if range_count > 0 { _ = report(List.filled_by(range_count, i => (i, i + 1, 1))) }
    runtime.simulate_memory_shortage(true)
    if restarts {
      kill()
      start([])
    }

    for i in 0..3 {
      before = rows_held()
      sender = if has_key { with_key(olga, i) } else { olga }
      expect clear(by: sender).status() == 204 and recorded_requests() == 0
      expect rows_held() <= before
    }

    wait(1m)
    expect stored_rows("requests").is_empty()
  })
}

test "with memory full, a clear that was remembered isn't done again" {
  with_server(() => {
    upload_popular_film()
    expect clear(by: with_key(olga, 0)).status() == 204
    _ = report([(0, 1, 7)])
    runtime.simulate_memory_shortage(true)
    expect clear(by: with_key(olga, 0)).status() == 204 and recorded_requests() == 7
    expect clear("{film}2", with_key(olga, 1)).status() == 404
  })
}

test "with memory full, a clear's key isn't remembered, but can't be one that's in use" {
  with_server(() => {
    upload_popular_film()
    expect propose(8, 0, by: with_key(olga, 0)).status() == 201
    runtime.simulate_memory_shortage(true)
    expect is_refused(clear(by: with_key(olga, 0)), 409, "key_reused") and recorded_requests() == 10
    expect clear(by: with_key(olga, 1)).status() == 204

    runtime.simulate_memory_shortage(false)
    _ = report([(0, 1, 7)])
    expect clear(by: with_key(olga, 1)).status() == 204 and recorded_requests() == 0
  })
}

// The later of the two finds nothing to clear, but mustn't answer before the earlier one is saved.
test "whatever fails while memory is full, a clear that was acknowledged is kept" {
  with_server(() => {
    upload_popular_film()
    runtime.simulate_memory_shortage(true)
    replies = simulate(() => tasks.map_index(2, i => clear(by: with_key(olga, i))))
    expect recorded_requests() is 0 | 10
    if replies.any(reply => reply.end is :status(204)) { expect recorded_requests() == 0 }
    expect clear(by: with_key(olga, 0)).status() == 204 and recorded_requests() == 0
  })
}

// ## With a query or a body

test "a clear or a removal of the ceiling that's narrowed is refused" {
  with_server(() => {
    _ = upload(sample_bytes(1000))
    _ = report([(0, 100, 10), (200, 300, 5)])
    _ = set_ceiling(4_194_304)
    proposal = propose(8, 0)
    for (query, body) in [
      ("?before=2027-01-01", ""),
      ("", `{"ranges": [{"start": 0, "end": 100}]}`),
      ("", "\{}"),
    ] {
      path = "{film}/requests{query}"
      expect is_refused(olga.call_with_bytes("DELETE", path, body), 400, "takes_nothing")
      expect edge.call_with_bytes("DELETE", path, body).status() == 403
    }

    expect is_refused(olga.delete("/ceiling?file=film"), 400, "takes_nothing")
    expect totals().body == `{"requests":15,"distinct_ranges":2}`
    expect shown_proposal().body == proposal.body and ceiling_now() == "4194304"
    expect send_raw("olga", "DELETE {film}/requests", with_length("")).status() == 204
  })
}

test "however it's sent, a DELETE is carried out just if it says nothing more than its path" {
  set_time_limit(2m)
  path = each("{film}/requests", Text("/ceiling"))
  is_chunked = each(false, true)
  with_server(() => {
    upload_popular_film()
    _ = set_ceiling(4_194_304)
    _ = propose(8, 0)
    before = (file_state(), ceiling_now())
    for query in ["", "?", "?a", "?=", "?&", "??", "?before=", "?%20", "?a=1&a=2"] {
      for body in ["", " ", "\n", "null", "\u{0}", "a=1", "x".repeat(65_537)] {
        if query.size <= 1 and body.is_empty() { continue }
        rest = if is_chunked { chunked(body) } else { with_length(body) }
        reply = send_raw("olga", "DELETE {path}{query}", "idempotency-key: k\r\n{rest}")
        expect is_refused(reply, 400, "takes_nothing")
        expect send_raw("edge", "DELETE {path}{query}", rest).status() == 403
        expect send_raw("mallory", "DELETE {path}{query}", rest).status() == 401
      }
    }

    expect (file_state(), ceiling_now()) == before
    rest = if is_chunked { chunked("") } else { with_length("") }
    expect send_raw("olga", "DELETE {path}?", "idempotency-key: k\r\n{rest}").status() == 204
    expect (file_state(), ceiling_now()) != before
  })
}
