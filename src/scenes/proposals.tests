// Asking for a layout, and comparing it with the current one.
import tasks
import server/scenarios { set_disk_fault, wait }
import ../main { with_server }
import ./steps {
  clear, client, current_layout, fetch_all, film, is_refused, olga, propose, publish,
  recorded_requests, report, sample_bytes, shown_proposal, upload, upload_popular_film,
  upload_with_start_read,
}

with scenarios

test "a proposal is compared with the current layout, which it leaves alone" {
  with_server(() => {
    upload_popular_film()
    proposal = propose(8, 10)
    expect proposal.status() == 201 and proposal.json_at("boundaries") == "[0,100,900,1000]"
    expect proposal.json_at("comparison.current")
      == `{"wasted_bytes":8100,"fetches":10,"total":8200,"largest_segment":1000}`
    expect proposal.json_at("comparison.proposed")
      == `{"wasted_bytes":0,"fetches":12,"total":120,"largest_segment":800}`
    expect proposal.int_at("comparison.savings") == 8080
    expect proposal.int_at("comparison.refill_bytes") == 1000

    expect shown_proposal().body == proposal.body
    expect current_layout().int_at("segments.size") == 1
    expect propose(2, 10).json_at("boundaries") == "[0,100,1000]"
  })
}

test "a proposal needs requests, terms in range and an operator" {
  with_server(() => {
    expect propose(8, 10).status() == 404
    _ = upload(sample_bytes(1000))
    expect is_refused(propose(8, 10), 409, "no_requests")

    _ = report([(0, 100, 5)])
    for (limit, charge) in [(0, 10), (4097, 10), (8, -1), (8, (16 << 20) + 1)] {
      expect propose(limit, charge).status() == 400
    }

    expect propose(4096, 16 << 20).status() == 201
    for name in ["ann", "edge"] {
      expect propose(8, 1, by: client(name)).status() == 403
      expect shown_proposal(by: client(name)).status() == 403
    }

    _ = clear()
    expect shown_proposal().status() == 404
  })
}

test "nothing is proposed if every layout within the limit costs more than the current one" {
  with_server(() => {
    _ = upload(List.filled((4 << 20) + 5, u8(0)))
    _ = report([(0, 4 << 20, 1)])
    expect is_refused(propose(1, 0), 409, "costs_more")
    expect shown_proposal().status() == 404
    expect propose(2, 0).int_at("comparison.savings") == 0
  })
}

test "a proposal isn't shown once later requests make it cost more" {
  with_server(() => {
    upload_popular_film()
    _ = propose(8, 10)

    // Each read of the whole film takes two more fetches than before.
    _ = report([(0, 1000, 404)])
    expect shown_proposal().int_at("comparison.savings") == 0
    _ = report([(0, 1000, 1)])
    expect is_refused(shown_proposal(), 409, "costs_more")
  })
}

// ## Beside a clear

// The slow disk holds the clear back until the planner has read the requests.
test "a clear that overtakes a proposal leaves none" {
  with_server(() => {
    upload_popular_film()
    set_disk_fault(:slow(2s))
    (cleared, _) = tasks.all(
      () => clear(),
      () => {
        wait(1s)
        propose(8, 10)
      },
    )

    expect cleared.status() == 204 and recorded_requests() == 0
    expect shown_proposal().status() == 404
  })
}

// Each call starts at its own time, and a slow disk makes those that are close overlap.
test "however calls overlap, a proposal is cut only where the recorded requests start or end" {
  starts = each([0, 1, 2], [0, 2, 1], [1, 0, 2], [1, 2, 0], [2, 0, 1], [2, 1, 0])
  gap = each(100ms, 700ms, 10s)
  with_server(() => {
    upload_popular_film()
    set_disk_fault(:slow(1s))
    replies = tasks.map_index(3, i => {
      wait(gap * starts[i])
      match i {
        0 => clear()
        1 => report([(300, 400, 1)])
        else => propose(8, 0)
      }
    })

    // The record is now empty, or has just the new report.
    expect replies[0].status() == 204 and replies[1].status() == 200
    left = shown_proposal()
    if left.status() != 404 {
      expect recorded_requests() == 1 and left.json_at("boundaries") == "[0,300,400,1000]"
    }

    expect replies[2].status() is 201 | 409
  })
}

// ## Under a size limit

test "a size limit splits what nobody has read, if there are enough segments" {
  with_server(() => {
    upload_with_start_read(1000, 100)
    roomy = propose(8, 5, 300)
    expect roomy.json_at("boundaries") == "[0,100,300,600,900,1000]"
    expect roomy.int_at("max_segment_bytes") == 300
    for (side, total, largest) in [("current", 9050, 1000), ("proposed", 50, 300)] {
      expect roomy.int_at("comparison.{side}.total") == total
      expect roomy.int_at("comparison.{side}.largest_segment") == largest
    }

    tight = propose(4, 5, 300)
    expect tight.json_at("boundaries") == "[0,300,600,900,1000]"
    expect tight.int_at("comparison.proposed.total") == 2050

    refused = propose(3, 5, 300)
    expect is_refused(refused, 409, "too_few_segments")
      and refused.text_at("message").contains(" 4 ")
    expect shown_proposal().body == tight.body

    unlimited = propose(3, 5)
    expect unlimited.json_at("boundaries") == "[0,100,1000]"
    expect unlimited.json_at("max_segment_bytes") == "null"
  })
}

test "under a size limit, the current layout is proposed if nothing is better" {
  with_server(() => {
    upload_with_start_read(1000, 100)
    _ = report([(100, 550, 1)])
    expect publish(propose(3, 0)).status() == 201
    _ = clear()
    expect is_refused(propose(2, 5, 450), 409, "no_requests")

    _ = report([(0, 100, 10)])
    same = propose(3, 5, 450)
    expect same.json_at("boundaries") == "[0,100,550,1000]"
    expect same.int_at("comparison.savings") == 0 and same.int_at("comparison.refill_bytes") == 0
    expect is_refused(publish(same), 409, "unchanged")
  })
}

test "a size limit doesn't excuse a dearer layout" {
  with_server(() => {
    _ = upload(sample_bytes(1000))
    _ = report([(0, 1000, 1)])
    expect is_refused(propose(8, 5, 500), 409, "costs_more")

    free = propose(8, 0, 500)
    expect free.json_at("boundaries") == "[0,500,1000]" and free.int_at("comparison.savings") == 0
    expect is_refused(propose(8, 5, 500), 409, "costs_more") and shown_proposal().body == free.body
    expect publish(free).int_at("comparison.proposed.largest_segment") == 500
    expect fetch_all(current_layout()) == sample_bytes(1000)
  })
}

test "a size limit is from 1 byte to 16 GiB, or null" {
  with_server(() => {
    upload_with_start_read(4096, 100)
    expect propose(4096, 0, 1).int_at("boundaries.size") == 4097
    expect propose(1, 0, 17_179_869_184).json_at("boundaries") == "[0,4096]"
    before = shown_proposal().body
    for bytes in [0, -1, 17_179_869_185] { expect propose(8, 0, bytes).status() == 400 }
    expect shown_proposal().body == before

    terms = `{"max_segments":8,"fetch_charge":0,"max_segment_bytes":null}`
    expect olga.post("{film}/proposal", terms).json_at("max_segment_bytes") == "null"
  })
}
