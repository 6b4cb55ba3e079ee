// Recording the ranges that edges report.
import runtime
import tasks
import server/scenarios { Reply, kill, move_clock, set_disk_fault, start }
import ../main { with_server }
import ./steps {
  ann, bo, clear, edge, film, is_refused, propose, recorded_requests, report, sample_bytes, totals,
  upload, upload_popular_film, with_key,
}

with scenarios

test "reports add up, until an operator clears them" {
  with_server(() => {
    expect report([(0, 1, 1)]).status() == 404
    _ = upload("0123456789")
    _ = report([(0, 4, 2), (9, 10, 1), (0, 4, 1)])
    reply = edge.post("{film}/requests", `{"ranges":[{"start":0,"end":4}]}`)
    expect reply.int_at("requests") == 5 and reply.int_at("distinct_ranges") == 2

    expect clear().status() == 204
    expect recorded_requests() == 0
  })
}

test "a report with a bad range records nothing" {
  with_server(() => {
    _ = upload("0123456789")
    for bad in [(0, 11, 1), (4, 4, 1), (5, 4, 1), (-1, 4, 1), (0, 4, 0), (0, 4, 100_000_001)] {
      expect report([(0, 1, 1), bad]).status() == 400
    }

    expect is_refused(report([(0, 1, 1), (0, 1, 100_000_000)]), 409, "record_full")
    expect recorded_requests() == 0
    expect report([(0, 1, 100_000_000)]).status() == 200
  })
}

test "a report lists 1 to 10,000 ranges, with no unknown field" {
  with_server(() => {
    _ = upload(sample_bytes(1000))
    for size in [0, 10_001] { expect report(List.filled(size, (0, 1, 1))).status() == 400 }
    misspelled = edge.post("{film}/requests", `{"ranges":[{"start":0,"end":1,"cuont":2}]}`)
    expect is_refused(misspelled, 400, "unknown_name")
    expect report(List.filled(10_000, (0, 1, 1))).body == `{"requests":10000,"distinct_ranges":1}`
  })
}

test "a record's requests count toward its limit after a restart, until it's cleared" {
  with_server(() => {
    _ = upload(sample_bytes(1000))
    _ = report([(0, 100, 60_000_000), (200, 300, 39_999_999)])
    kill()
    start([])
    expect is_refused(report([(0, 100, 2)]), 409, "record_full")
    expect totals().body == `{"requests":99999999,"distinct_ranges":2}`
    expect report([(500, 600, 1)]).body == `{"requests":100000000,"distinct_ranges":3}`

    _ = clear()
    kill()
    start([])
    expect report([(0, 100, 2)]).body == `{"requests":2,"distinct_ranges":1}`
  })
}

test "each file has its own record, even if one's name begins another's" {
  with_server(() => {
    upload_popular_film()
    for (other, owner) in [("/files/ann/film2", ann), ("/files/bo/film", bo)] {
      _ = upload("0123456789", other, owner)
      expect report([(3, 7, 1)], other).int_at("requests") == 1
    }

    expect propose(8, 0).json_at("boundaries") == "[0,100,900,1000]"
    _ = clear()
    expect recorded_requests("/files/ann/film2") == 1
  })
}

type RecordStep = report | refused_report | failed_report | clear | restart

test "whatever came before, the total that's shown is that of the reports since the last clear" {
  set_time_limit(2m)
  steps = [RecordStep.report, each(RecordStep.all), each(RecordStep.all), RecordStep.report]
  with_server(() => {
    _ = upload("0123456789")
    var total = 0
    for i, step in steps {
      match step {
        :report => {
          total += 11
          expect report([(0, 1, 10), (i, i + 1, 1)]).int_at("requests") == total
        }
        :refused_report => expect report([(0, 1, 1), (0, 11, 1)]).status() == 400
        :failed_report => {
          set_disk_fault(:full)
          expect report([(0, 1, 1), (9, 10, 1)]).status() == 507
          set_disk_fault(:ok)
        }
        :clear => {
          expect clear().status() == 204
          total = 0
        }
        :restart => {
          kill()
          start([])
        }
      }

      expect recorded_requests() == total
    }
  })
}

// ## Under idempotency keys

fn report_with_key(key: Int) -> Reply { report([(0, 4, 1)], by: with_key(edge, key)) }

test "whatever fails, reports that are sent together and retried each count once" {
  with_server(() => {
    _ = upload("0123456789")
    replies = simulate(() => tasks.map_index(3, report_with_key))
    expect recorded_requests() >= replies.count(reply => reply.end is :status(200))

    for i in 0..3 { expect report_with_key(i).status() == 200 }
    expect recorded_requests() == 3
  })
}

test "a report's idempotency key lasts for a day" {
  (later, count) = each((23h, 1), (25h, 2))
  with_server(() => {
    _ = upload("0123456789")
    _ = report_with_key(0)
    move_clock(later)
    expect report_with_key(0).status() == 200 and recorded_requests() == count
  })
}

test "with memory full, a report is refused just if it would take more, and records nothing" {
  with_server(() => {
    upload_popular_film()
    first = report_with_key(0)
    runtime.simulate_memory_shortage(true)
    for refused in [report([(0, 100, 1), (5, 6, 1)]), report_with_key(1)] {
      expect is_refused(refused, 507, "memory")
    }

    expect report_with_key(0).body == first.body and recorded_requests() == 11
    expect is_refused(report([(5, 1001, 1)]), 400, "outside_file")
    expect is_refused(report([(5, 6, 100_000_000)]), 409, "record_full")
    expect report([(0, 100, 1)]).int_at("requests") == 12

    runtime.simulate_memory_shortage(false)
    expect report_with_key(1).int_at("requests") == 13
  })
}
