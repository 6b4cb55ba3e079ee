// Going back to an earlier layout.
import json
import tasks
import server/scenarios { Reply, anonymous, kill, power_loss, set_disk_fault, start, wait }
import ../main { with_server }
import ./steps {
  ann, boundaries_of, clear, current_layout, edge, fetch_all, file_state, film, has_all_of,
  is_refused, layout_numbered, mib, olga, propose, propose_large_segment, publish, read_part,
  remove_ceiling, report, restore, sample_bytes, set_ceiling, shown_proposal, totals, upload,
  with_key,
}

with scenarios

// Layout 2 sets a film's first 100 bytes apart, and then people take to reading the whole of it.
// Layout 1 is cheaper again at a charge of 5, but not at 4.
fn publish_and_regret(seconds: Int = 3600) -> Reply {
  _ = upload(sample_bytes(1000))
  _ = report([(0, 100, 10)])
  published = publish(propose(2, 0), seconds)
  expect published.int_at("number") == 2 and report([(0, 1000, 2000)]).status() == 200
  published
}

fn ends_of(layout: Reply) -> List<Int> {
  json.parse(layout.body).at("segments").items().map(segment => segment.at("end").int())
}

test "an earlier layout comes back under the next number, and stays through a crash" {
  with_server(() => {
    published = publish_and_regret()
    restored = restore(1, 5)
    expect restored.status() == 201 and restored.int_at("number") == 3
    expect restored.is_time_near("previous_retires_at", 24h)
    for (side, total, largest) in [("current", 20_050, 900), ("proposed", 19_050, 1000)] {
      expect restored.int_at("comparison.{side}.total") == total
      expect restored.int_at("comparison.{side}.largest_segment") == largest
    }

    expect restored.int_at("comparison.savings") == 1000
    expect restored.int_at("comparison.refill_bytes") == 1000

    kill()
    start([])
    current = current_layout()
    expect current.int_at("number") == 3 and ends_of(current) == [1000]
    expect current.int_at("retiring.size") == 2
    for i, reply in [published, restored] {
      expect current.int_at("retiring.{i}.number") == i + 1
      expect current.text_at("retiring.{i}.retires_at") == reply.text_at("previous_retires_at")
    }

    expect has_all_of(read_part("segments/0/100"), sample_bytes(1000)[..100])
    expect totals().body == `{"requests":2010,"distinct_ranges":2}`

    for number in [3, 1] { expect is_refused(restore(number, 5), 409, "unchanged") }
    for number in [0, 4, -1] { expect restore(number, 5).status() == 404 }
    again = restore(2, 0)
    expect again.status() == 201 and again.int_at("number") == 4
    expect again.int_at("comparison.savings") == 9000 and ends_of(current_layout()) == [100, 1000]
  })
}

test "a restored layout has the addresses that it had before" {
  set_time_limit(2m)
  with_server(() => {
    bytes = sample_bytes(20 * mib)
    _ = upload(bytes)
    first = current_layout().json_at("segments")
    _ = report([(0, mib, 10)])
    expect publish(propose(2, 0)).status() == 201 and ends_of(current_layout()) == [mib, 20 * mib]
    _ = report([(10 * mib, 11 * mib, 10)])

    restored = restore(1, 0)
    expect restored.status() == 201
    expect restored.int_at("comparison.current.total") == 188_743_680
    expect restored.int_at("comparison.proposed.total") == 62_914_560
    expect restored.int_at("comparison.savings") == 125_829_120
    expect restored.int_at("comparison.refill_bytes") == 20_971_520

    third = layout_numbered(3)
    expect third.int_at("segments.size") == 5 and third.json_at("segments") == first
    expect fetch_all(third) == bytes
  })
}

test "a restored layout's segments outlast its old number" {
  with_server(() => {
    _ = publish_and_regret(60)
    expect restore(1, 5).status() == 201
    wait(61s)
    for reply in [layout_numbered(1), restore(1, 5)] { expect is_refused(reply, 410, "retired") }

    expect has_all_of(read_part("segments/0/1000"), sample_bytes(1000))
  })
}

test "a restore leaves the file's proposal" {
  with_server(() => {
    _ = publish_and_regret()
    proposal = propose(8, 0)
    expect boundaries_of(proposal) == [0, 100, 1000] and proposal.int_at("comparison.savings") == 0
    expect restore(1, 5).status() == 201

    shown = shown_proposal()
    expect shown.text_at("id") == proposal.text_at("id") and boundaries_of(shown) == [0, 100, 1000]
    expect shown.int_at("comparison.savings") == 9000
    published = publish(proposal)
    expect published.status() == 201 and published.int_at("number") == 4
  })
}

// ## Refusals

test "a restore needs a file, an operator and terms in range, and a repeat gets the first reply" {
  with_server(() => {
    expect restore(1, 5).status() == 404
    _ = publish_and_regret()
    for (caller, status) in [(ann, 403), (edge, 403), (anonymous(), 401)] {
      expect restore(1, 5, by: caller).status() == status
    }

    expect olga.post("{film}/layouts/1/restore", `{}`).status() == 400
    for charge in [-1, 16_777_217] { expect restore(1, charge).status() == 400 }
    for seconds in [59, 31_536_001] { expect restore(1, 5, seconds).status() == 400 }
    expect current_layout().int_at("number") == 2

    sender = with_key(olga, 0)
    (first, repeat) = (restore(1, 5, by: sender), restore(1, 5, by: sender))
    expect first.status() == 201 and repeat.status() == 201 and repeat.body == first.body
    expect current_layout().int_at("number") == 3
  })
}

// Whether a restore gets this 409, and leaves the file's layouts, record and proposal alone.
fn is_restore_refused(number: Int, charge: Int, code: Str) -> Bool {
  before = file_state()
  is_refused(restore(number, charge), 409, code) and file_state() == before
}

test "a layout isn't restored while it's dearer at the charge that's given, but may tie" {
  with_server(() => {
    _ = publish_and_regret()
    _ = propose(8, 0)
    expect is_restore_refused(1, 4, "costs_more")

    _ = report([(0, 1000, 249)])
    expect is_restore_refused(1, 4, "costs_more")
    _ = report([(0, 1000, 1)])
    expect restore(1, 4).int_at("comparison.savings") == 0
  })
}

test "a layout isn't restored on an empty record, where any would tie" {
  with_server(() => {
    _ = publish_and_regret()
    _ = clear()
    expect is_restore_refused(1, 5, "no_requests") and is_restore_refused(2, 5, "unchanged")

    _ = report([(0, 1000, 1)])
    expect restore(1, 5).status() == 201
  })
}

test "a layout isn't restored while it has a segment over the ceiling" {
  with_server(() => {
    _ = publish(propose_large_segment())
    _ = set_ceiling(4 * mib)
    expect is_restore_refused(2, 1, "unchanged")
    expect publish(propose(8, 0)).int_at("number") == 3

    // Layout 2 would tie at first, and then be dearer.
    expect is_restore_refused(2, 0, "over_ceiling")
    _ = report([(5, 6, 1)])
    expect is_restore_refused(2, 0, "over_ceiling")

    _ = report([(1, 4 * mib + 2, 10)])
    _ = set_ceiling(4 * mib + 1)
    expect restore(2, 1).int_at("comparison.proposed.largest_segment") == 4 * mib + 1
  })
}

test "a restore counts toward the limit on retiring layouts" {
  with_server(() => {
    _ = publish_and_regret(60)
    for number in 1..100 {
      expect restore(number, if number % 2 == 1 { 5 } else { 0 }, 3600).status() == 201
    }

    expect current_layout().int_at("retiring.size") == 100
    for charge in [0, 5] { expect is_restore_refused(100, charge, "too_many_retiring") }
    expect is_restore_refused(99, 0, "unchanged")

    wait(61s)
    restored = restore(100, 0, 7200)
    expect restored.int_at("number") == 102 and restored.is_time_near("previous_retires_at", 2h)
  })
}

// ## Faults and races

test "whatever fails, a restore happens once, and is kept if it was acknowledged" {
  with_server(() => {
    _ = publish_and_regret(86_400)
    (before, sender) = (file_state(), with_key(olga, 0))
    reply = simulate(() => restore(1, 5, by: sender))
    power_loss()
    start([])
    expect current_layout().int_at("number") == 3
      or (reply.end is not :status(201) and file_state() == before)

    retried = restore(1, 5, by: sender)
    if reply.end is :status(201) { expect retried.body == reply.body }
    expect retried.int_at("number") == 3 and current_layout().int_at("number") == 3
    for number in 1..=3 {
      expect fetch_all(layout_numbered(number)) == sample_bytes(1000)
    }
  })
}

// The report makes layout 1 the dearer one again.
test "when two operators restore while an edge reports, at most one does, and at no loss" {
  with_server(() => {
    _ = publish_and_regret()
    replies = simulate(only: [], () => tasks.map_index(3, i => {
      if i == 0 { report([(0, 100, 2)]) } else { restore(1, 5) }
    }))

    outcomes = replies[1..].map(reply => {
      if reply.status() == 201 {
        "saved {reply.int_at("comparison.savings")}"
      } else {
        reply.text_at("error")
      }
    })

    expect (outcomes.sorted().join(", "), current_layout().int_at("number")) is (
      "saved 1000, unchanged",
      3,
    ) | ("costs_more, costs_more", 2)
  })
}

test "a restore that the ceiling overtakes is refused" {
  with_server(() => {
    _ = publish(propose_large_segment())
    expect publish(propose(8, 0, 4 * mib)).int_at("number") == 3
    set_disk_fault(:slow(2s))
    (_, overtaken) = tasks.all(
      () => set_ceiling(4 * mib),
      () => {
        wait(1s)
        restore(2, 0)
      },
    )

    expect is_refused(overtaken, 409, "over_ceiling")
    _ = remove_ceiling()
    expect restore(2, 0).int_at("number") == 4
  })
}
