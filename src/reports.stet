// The routes by which edges report the ranges that people asked for, and operators look at them.
import error
import json { Json }
import server/http { Request, Response }
import server/jobs
import server/rules
import server/saved_state { Tx }
import server/verbs { Verbs }
import ./access { Edge, Operator }
import ./cost { max_requests, RequestCount }
import ./deletes
import ./layout { Offset }
import ./memory { Room }
import ./state { database, max_ranges, max_ranges_at_once, FileKey, RangeKey, Records, State }

// Other writers wait while this many rows of a cleared record are removed.
const rows_per_sweep = 1000

pub fn add_routes(edit router: http.Router<Text>) {
  router.with(http.Options { max_body: 1 << 20 }, group => {
    group.write("POST /files/:publisher/:name/requests", report)
  })

  router.read("GET /files/:publisher/:name/requests", show)
  router.write("DELETE /files/:publisher/:name/requests", clear)
  router.background(
    () => jobs.when_due(database, state => state.records.times(it => it.sweeps), sweep)
  )
}

data ReportedRange is Json { start: Offset, end: Offset, count: RequestCount = 1 }
  where start < end, "must end after it starts"

type ReportedRanges = List<ReportedRange> where 1 <= it.size <= max_ranges_at_once
data Report is Json { ranges: ReportedRanges }

data Totals is Json { requests: Int, distinct_ranges: Int }

fn totals(state: State, key: FileKey) -> Totals {
  latest = (key, state.latest_record(key))
  Totals {
    requests: state.request_totals.get(key) else state.requests.all().under(latest).values().sum(),
    distinct_ranges: state.requests.count_under(latest),
  }
}

fn report(edge: Edge, request: Request, sent: Report) -> Response {
  claim before add_report(_, key, ranges, room) {
    key == edge.key and ranges == sent.ranges and memory.room_for_report returned room
  }

  memory.with_room_for_report(request, edge.key, sent.ranges.size, room => {
    // Refusals come inside the write, since a repeat has to get its first reply in place of them.
    database.write(request, edge.by, (state, _) => {
      add_report(edit state, edge.key, sent.ranges, room)
      http.json_of(200, totals(state, edge.key))
    })
  })
}

// How many requests for one range there are in a report.
spec fn reported(ranges: [ReportedRange], start: Offset, end: Offset) -> Int {
  ranges.sum(range => if range.start == start and range.end == end { range.count } else { 0 })
}

// Every refusal comes before any row is added, since even one that's never saved takes memory.
fn add_report(edit state: State, key: FileKey, ranges: [ReportedRange], room: Room) {
  // A report adds exactly its counts, and leaves every other range and file alone.
  claim if succeeds {
    every file: FileKey, start: Offset, end: Offset {
      state.recorded(file, start, end)
        == (old state).recorded(file, start, end)
          + if file == key { reported(ranges, start, end) } else { 0 }
    }
  }

  // It only raises counts, and only in a latest record, which is what the store's rules need.
  claim if succeeds {
    every place: RangeKey {
      state.requests.row(place) == (old state).requests.row(place)
        or (place.1 == state.latest_record(place.0)
          and ((old state).requests.row(place) else 0) < (state.requests.row(place) else 0))
    }
  }

  // When memory is short, it only counts the ranges that are already there.
  claim if succeeds and room is not :for_anything {
    every place: RangeKey {
      state.requests.row(place) is none or (old state).requests.row(place) is not none
    }
  }

  // A report that's inside its file is refused only as too much for the record, or for memory.
  claim if (old state).files.row(key) is some(file)
      and ranges.all(range => range.end <= file.content.size) {
    succeeds or full called or (room is not :for_anything and no_room called)
  }

  size = state.file(key).content.size
  if ranges.any(range => range.end > size) {
    fail error.bad_request("a range ends after the file does", code: "outside_file")
  }

  before = totals(state, key)
  total = before.requests + ranges.sum(range => range.count)
  if total > max_requests { fail full() }

  // Most reports would fit even if all their ranges were new, so they needn't be looked up.
  if fit_of(before, ranges.size, room) is not :fits {
    match fit_of(before, count_new(state, key, ranges), room) {
      :fits => {}
      :record_full => fail full()
      :memory_full => fail no_room()
    }
  }

  latest = state.latest_record(key)
  for range in ranges {
    place = (key, latest, range.start, range.end)
    state.requests.put(place, (state.requests.get(place) else 0) + range.count)
  }

  state.request_totals.put(key, total)
}

type Fit = fits | record_full | memory_full

// Whether a report fits, if it adds this many distinct ranges to a record.
fn fit_of(record: Totals, added: Size, room: Room) -> Fit {
  if record.distinct_ranges + added > max_ranges { return :record_full }
  if room.takes(has_new_ranges: added > 0) { :fits } else { :memory_full }
}

// How many distinct ranges a report would add. Memory may be short, and a Set would take much more.
fn count_new(state: State, key: FileKey, ranges: [ReportedRange]) -> Size {
  claim if result == 0 {
    ranges.all(
      range => state.requests.row((key, state.latest_record(key), range.start, range.end))
        is not none
    )
  }

  latest = state.latest_record(key)
  var new_ranges = List<(Offset, Offset)>()
  for range in ranges {
    if not state.requests.has((key, latest, range.start, range.end)) {
      new_ranges.push((range.start, range.end))
    }
  }

  new_ranges.sort()
  new_ranges.dedup()
  new_ranges.size
}

fn full() -> error.Error {
  error.conflict("this file's record is full until an operator clears it", code: "record_full")
}

fn no_room() -> error.Error {
  refusal = error.new(507, "reports have filled their share of memory", code: "memory")
  error.with_client_message(refusal, "there's no room to save it")
}

fn show(operator: Operator, request: Request) -> Totals {
  database.read(request, state => {
    _ = state.file(operator.key)
    totals(state, operator.key)
  })
}

fn clear(operator: Operator, request: Request, body: http.Body) -> Response {
  claim before clear_record(_, key, _) { key == operator.key }

  deletes.refuse_extras(request, body)

  // A key that there's no room for isn't saved, but one that was saved earlier still counts.
  var by = rules.caller(operator.by)
  if not memory.has_room_for_clear_key() {
    if earlier_reply(operator, request) is some(reply) { return reply }
    by = by.ignore_idempotency_key()
  }

  database.write(request, by, (state, tx) => {
    tx.allow_when_full()
    clear_record(edit state, operator.key, tx.now)
    http.empty(204)
  })
}

// Returns the reply that's saved under the request's idempotency key, if any. Only a write can look
// that up, and the request may make another only if this one is rolled back and refused.
fn earlier_reply(operator: Operator, request: Request) -> Response? {
  response = database.write(request, operator.by, (_, tx) => {
    tx.allow_when_full()
    tx.rollback()
    http.empty(404)
  })

  if response.is_repeat { response } else { none }
}

fn clear_record(edit state: State, key: FileKey, now: Moment) {
  // It clears all of this file's record, and none of another's.
  claim if succeeds and (old state).is_valid() {
    every file: FileKey, start: Offset, end: Offset {
      state.recorded(file, start, end)
        == if file == key { 0 } else { (old state).recorded(file, start, end) }
    }
  }

  _ = state.file(key)
  state.proposals.remove(key)  // With no requests, any layout would look as good.
  if not state.has_requests(key) { return }

  // A store that's full refuses to grow, so the sweep begins in this change, to make up for the row
  // that it may add to `records`.
  sweep_some(edit state, key, latest: state.latest_record(key) + 1, again_at: now)
  state.request_totals.remove(key)
}

// The job that removes the rest of a file's cleared rows.
fn sweep(edit state: State, edit tx: Tx, key: FileKey) {
  tx.allow_when_full()
  records = state.records.get(key) else panic("a row that's due is there")
  due = records.sweep_at else panic("a row that's due has a time")

  // `jobs.when_due` discards a step that leaves its row's time as it was. The least change to it
  // has the next step follow at once.
  sweep_some(edit state, key, records.latest, again_at: due + 1ms)
}

// Saves `latest` as the number of the file's latest record, and removes some rows of the earlier
// ones. If any are left, the sweep is due `again_at`.
fn sweep_some(edit state: State, key: FileKey, latest: Size, again_at: Moment) {
  claim state.latest_record(key) == latest
  claim state.records.differs_only_at((old state).records, key)
  claim every place: RangeKey {
    state.requests.row(place) == (old state).requests.row(place)
      or (state.requests.row(place) is none and place.0 == key and place.1 < latest)
  }

  if oldest_record_before(state, key, latest) is some(oldest) {
    _ = state.requests.remove_range(:under((key, oldest)), rows_per_sweep)
  }

  sweep_at = oldest_record_before(state, key, latest).map(_ => again_at)
  state.records.put(key, Records { latest, sweep_at })
}

// The number of the file's oldest record that still has rows, unless that's `latest`.
fn oldest_record_before(state: State, key: FileKey, latest: Size) -> Size? {
  first_rows = state.requests.all().under(key).limit(1).keys()
  (_, oldest, _, _) = try first_rows.first()
  if oldest < latest { oldest } else { none }
}
