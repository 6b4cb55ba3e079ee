import ./state { Content, File }

const key = FileKey { publisher: "ann", name: "film" }

test "a full record takes no new range, but still counts the ones that it has" {
  var state = State {}
  content = Content { id: "id", size: 1 << 20, sha256: "hash" }
  state.files.insert(key, File(content))
  add_report(
    edit state,
    key,
    List.filled_by(max_ranges, i => ReportedRange { start: i, end: i + 1 }),
    :for_anything,
  )

  room = each(Room.for_anything, Room.for_counts_only)
  add_report(edit state, key, [ReportedRange { start: 0, end: 1 }], room)
  expect totals(state, key) == Totals { requests: max_ranges + 1, distinct_ranges: max_ranges }
  expect add_report(edit state, key, [ReportedRange { start: 0, end: 2 }], room) fails error.Error {
    status: 409,
    ..,
  }
}

test "a range that's reported twice takes one place, even when there's no room for it" {
  var state = State {}
  state.files.insert(key, File(Content { id: "id", size: 1 << 20, sha256: "hash" }))
  all_but_one = List.filled_by(max_ranges - 1, i => ReportedRange { start: i, end: i + 1 })
  add_report(edit state, key, all_but_one, :for_anything)

  (new, known) = (ReportedRange { start: 0, end: 2 }, all_but_one[0])
  expect add_report(edit state, key, [new, known, new], :for_counts_only) fails error.Error {
    status: 507,
    ..,
  }
}

test "a clear that comes before the last one is swept leaves the sweep both, and not the latest" {
  var state = State {}, tx = saved_state.fake_tx("", Moment.epoch(), 0)
  state.files.insert(key, File(Content { id: "id", size: 1 << 20, sha256: "hash" }))
  for count in [each(1000, 1001, 2500), each(1, 1000, 2500)] {
    ranges = List.filled_by(count, i => ReportedRange { start: i, end: i + 1 })
    add_report(edit state, key, ranges, :for_anything)
    rows = state.requests.size()
    clear_record(edit state, key, Moment.epoch())
    expect state.requests.size() < rows and not state.has_requests(key)
  }

  add_report(edit state, key, [ReportedRange { start: 0, end: 1, count: 7 }], :for_anything)
  while state.records.get(key)?.sweep_at is some(due) {
    sweep(edit state, edit tx, key)
    expect state.records.get(key)?.sweep_at != due
  }

  expect state.requests.size() == 1 and totals(state, key).requests == 7
}
