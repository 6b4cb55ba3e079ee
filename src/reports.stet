// The routes by which edges report the ranges that people asked for, and operators look at them.
import error
import json { Json }
import server/http { Request, Response }
import server/verbs { Verbs }
import ./access { Edge, Operator }
import ./cost { max_requests, RequestCount }
import ./layout { Offset }
import ./state { database, max_ranges, max_ranges_at_once, FileKey, RangeKey, State }

pub fn add_routes(edit router: http.Router<Text>) {
  router.with(http.Options { max_body: 1 << 20 }, group => {
    group.write("POST /files/:publisher/:name/requests", report)
  })

  router.read("GET /files/:publisher/:name/requests", show)
  router.write("DELETE /files/:publisher/:name/requests", clear)
}

data ReportedRange is Json { start: Offset, end: Offset, count: RequestCount = 1 }
  where start < end, "must end after it starts"

type ReportedRanges = List<ReportedRange> where 1 <= it.size <= max_ranges_at_once
data Report is Json { ranges: ReportedRanges }

data Totals is Json { requests: Int, distinct_ranges: Int }

fn totals(state: State, key: FileKey) -> Totals {
  Totals {
    requests: state.requests.sum_by(it => it.file, key),
    distinct_ranges: state.requests.count_under(key),
  }
}

fn report(edge: Edge, request: Request, sent: Report) -> Response {
  claim before record(_, key, ranges) { key == edge.key and ranges == sent.ranges }

  database.write(request, edge.by, (state, _) => {
    record(edit state, edge.key, sent.ranges)
    http.json_of(200, totals(state, edge.key))
  })
}

spec fn recorded(state: State, place: RangeKey) -> Int { state.requests.row(place) else 0 }

// How many requests for one range of one file there are in a report about the file `key`.
spec fn reported(key: FileKey, ranges: [ReportedRange], place: RangeKey) -> Int {
  ranges.sum(range => if place == (key, range.start, range.end) { range.count } else { 0 })
}

// If this fails, the change has to be abandoned, since part of the report may have been added.
fn record(edit state: State, key: FileKey, ranges: [ReportedRange]) {
  // A report adds exactly its counts, and leaves every other range and file alone.
  claim if succeeds {
    every place: RangeKey {
      recorded(state, place) == recorded(old state, place) + reported(key, ranges, place)
    }
  }

  // A report that's inside its file is refused only as too much for the record.
  claim if (old state).files.row(key) is some(file)
      and ranges.all(range => range.end <= file.content.size) {
    succeeds or full called
  }

  size = state.file(key).content.size
  if ranges.any(range => range.end > size) {
    fail error.bad_request("a range ends after the file does", code: "outside_file")
  }

  if totals(state, key).requests + ranges.sum(range => range.count) > max_requests { fail full() }
  for range in ranges {
    place = (key, range.start, range.end)
    state.requests.put(place, (state.requests.get(place) else 0) + range.count)
  }

  if totals(state, key).distinct_ranges > max_ranges { fail full() }
}

fn full() -> error.Error {
  error.conflict("this file's record is full until an operator clears it", code: "record_full")
}

fn show(operator: Operator, request: Request) -> Totals {
  database.read(request, state => {
    _ = state.file(operator.key)
    totals(state, operator.key)
  })
}

fn clear(operator: Operator, request: Request) -> Response {
  claim before forget(_, key) { key == operator.key }

  database.write(request, operator.by, (state, _) => {
    forget(edit state, operator.key)
    http.empty(204)
  })
}

fn forget(edit state: State, key: FileKey) {
  // It clears all of this file's record, and none of another's.
  claim if succeeds {
    every place: RangeKey {
      recorded(state, place) == if place.0 == key { 0 } else { recorded(old state, place) }
    }
  }

  _ = state.file(key)
  _ = state.requests.remove_range(:under(key))
  state.proposals.remove(key)  // With no requests, any layout would look as good.
}
