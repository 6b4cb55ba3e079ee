// Finds the cheapest layout for a file's recorded requests.
//
// The only points worth cutting at are the requests' endpoints: between two of them the cost is
// linear in a boundary's position, so it can be moved to one of them at no loss. A layout is then a
// path through those points, and each step costs what its segment does.
//
// Two segments that cross never cost more than the nested pair with the same ends (the quadrangle
// inequality). So the cheapest path takes O(n log n) time to find, and the least cost is convex in
// the number of segments. That lets a penalty on each segment stand in for the limit, so the time
// doesn't grow with the limit.
part planner_proofs

import ./cost { Demand, FetchCharge }
import ./layout { max_segments, Layout, Offset }

pub type SegmentLimit = Int where 1 <= it <= max_segments

// Among the cheapest layouts within the limit, returns one with the fewest segments.
pub fn cheapest_layout(
  file_size: Offset,
  demands: [Demand],
  charge: FetchCharge,
  limit: SegmentLimit,
) -> Layout {
  require file_size > 0
  claim result.file_size() == file_size and result.segment_count() <= limit

  points = points_of(file_size, demands)
  boundaries = cheapest_route(points, charge, limit).map(index => points[index].offset)
  if layout.with_boundaries(boundaries) is some(found)
      and found.file_size() == file_size
      and found.segment_count() <= limit {
    return found
  }

  panic("a route rises from the first point to the last, within the limit")
}

// A place where the file may be cut, with how many requests start before it, and how many end at or
// before it.
data Point { offset: Offset, started: Int, ended: Int }

// The number of requests that start and end at an offset. Several events may share one.
data Event { offset: Offset, starting: Size, ending: Size }

fn events_of(file_size: Offset, demands: [Demand]) -> List<Event> {
  claim are_events_of(result, file_size, demands)

  var events: List<Event> = [Event { offset: file_size, starting: 0, ending: 0 }]
  for done, demand in demands {
    invariant are_events_of(events, file_size, demands[..done])

    spec before = events
    events.push(Event { offset: demand.span.start, starting: demand.count, ending: 0 })
    events.push(Event { offset: demand.span.end, starting: 0, ending: demand.count })
  }

  events
}

fn points_of(file_size: Offset, demands: [Demand]) -> List<Point> {
  claim are_points_of(result, file_size, demands)

  var events = events_of(file_size, demands)
  events.sort_by_int(event => event.offset)
  prove are_events_of(events, file_size, demands)
  tally(events)
}

fn tally(events: [Event]) -> List<Point> {
  proved require every j in 0..events.size {
    every i in 0..j { events[i].offset <= events[j].offset }
  }

  claim is_tally_of(result, events)

  var points = List<Point>(), latest = Point { offset: 0, started: 0, ended: 0 }, started = 0
  for done, event in events {
    invariant started == events[..done].sum(it => it.starting)
    invariant latest.started <= started
    invariant latest.ended == events[..done].sum(it => it.ending)
    invariant latest.offset == if done == 0 { 0 } else { events[done - 1].offset }
    invariant latest.started == starts_before(events, latest.offset)
    invariant if points.is_empty() { latest.offset == 0 } else { points[0].offset == 0 }
    invariant are_rising(points)
    invariant every point in points { point.offset < latest.offset and is_no_later(point, latest) }
    invariant every point in points { counts_events(point, events) }
    invariant every point in points {
      point.offset == 0 or events.any(it => it.offset == point.offset)
    }

    invariant every i in 0..done {
      events[i].offset == latest.offset or points.any(point => point.offset == events[i].offset)
    }

    if latest.offset < event.offset {
      proof split_events(events, done, latest.offset)
      proof split_events(events, done, event.offset - 1)
      points.push(latest)
      latest = Point { offset: event.offset, started, ended: latest.ended }
    }

    started += event.starting
    latest.ended += event.ending
  }

  proof split_events(events, events.size, latest.offset)
  points.push(latest)
  points
}

// This counts the bytes that were asked for too, since they're the same in every layout.
fn segment_cost(start: Point, end: Point, charge: FetchCharge) -> Int {
  (end.offset - start.offset + charge) * (end.started - start.ended)
}

// The indexes of the points that a layout is cut at, including the first and the last.
type Route = List<Int>

fn cheapest_route(points: [Point], charge: FetchCharge, limit: SegmentLimit) -> Route {
  proved require are_rising(points)

  var long = route_with_penalty(points, charge, 0)
  if long.size - 1 <= limit { return long }

  // `long` is the best route at the penalty `low`, and is over the limit. `short` is the best at
  // `high`, and is within it. No cut can save more than the whole cost of an uncut file.
  var short: Route = [0, points.size - 1]
  var low = 0, high = segment_cost(points[0], points[points.size - 1], charge)
  while high - low > 1 and short.size - 1 < limit {
    penalty = low + (high - low) / 2
    route = route_with_penalty(points, charge, penalty)
    if route.size - 1 <= limit {
      short = route
      high = penalty
    } else {
      long = route
      low = penalty
    }
  }

  if short.size - 1 == limit { short } else { splice(long, short, limit) }
}

// No penalty gives just `limit` segments if several cuts save the same amount. Costs are whole
// numbers, so both routes are then among the best at the higher penalty. By the quadrangle
// inequality, so is one that leaves `long` for `short` at a segment that lies inside one of
// `short`'s.
fn splice(long: Route, short: Route, limit: SegmentLimit) -> Route {
  require short.size - 1 < limit < long.size - 1

  extra = limit - (short.size - 1)
  var next = 1
  while long[next + extra] > short[next] { next += 1 }
  long[..next + extra] + short[next..]
}

// The best way that's known to reach a point, whose last segment starts at `previous`.
data Arrival { cost: Int, segments: Int, previous: Int }

type Search { points: [Point], charge: FetchCharge, penalty: Int, best: List<Arrival> }

// Returns the cheapest route of any length if each segment also costs `penalty`. Of several, it
// returns one with the fewest segments.
fn route_with_penalty(points: [Point], charge: FetchCharge, penalty: Int) -> Route {
  proved require are_rising(points)

  best = best_arrivals(points, charge, penalty)
  var at = points.size - 1
  var route: Route = [at]
  while at > 0 {
    at = best[at].previous
    route.push(at)
  }

  route.reversed()
}

fn best_arrivals(points: [Point], charge: FetchCharge, penalty: Int) -> List<Arrival> {
  require points.size >= 2
  proved require are_rising(points)
  claim has_no_shortcut(points, charge, penalty, result)

  at_start = Arrival { cost: 0, segments: 0, previous: 0 }
  var search = Search { points, charge, penalty, best: List.filled(points.size, at_start) }
  last = points.size - 1
  search.best[last] = search.arrival(0, last)
  search.settle(0, last)
  search.best
}

// Finds the best arrival at each point up to `right`. Those up to `left` have to be final, and
// `right` has to have tried each of them. A later point's last segment never starts earlier, so the
// middle point only has to try the starts between those of `left` and `right`.
fn Search.settle(edit self, left: Int, right: Int) {
  proved require are_rising(@points) and 0 <= left < right < @points.size == @best.size
  proved require if left == 0 { @best[0].previous == 0 } else { @is_best_of(left, left) }
  proved require @is_best_of(right, left + 1)
  claim @best.size == old @best.size
  claim every at in 0..@best.size {
    if left < at <= right { @is_best_of(at, at) } else { @best[at] == (old @best)[at] }
  }

  claim terminates
  decreases right - left

  if right - left < 2 { return }
  middle = (left + right) / 2
  (earliest, latest) = (@best[left].previous, @best[right].previous)
  spec before = self
  @best[middle] = @arrival(earliest, middle)
  @try_starts(earliest + 1, latest + 1, middle)
  prove @is_best_of(left, left) or left == 0
  prove @is_best_of(right, left + 1)
  proof only_starts_between_matter(self, left, middle, right)

  // allow(deep-input): each call has half as many points.
  @settle(left, middle)
  prove @is_best_of(right, left + 1)
  @try_starts(left + 1, middle + 1, right)
  prove @is_best_of(right, middle + 1)
  prove every at in left + 1..middle + 1 { @is_best_of(at, at) }
  @settle(middle, right)
}

// Keeps the best of the arrival at `end` and those whose last segment starts in `from..upto`.
fn Search.try_starts(edit self, from: Int, upto: Int, end: Int) {
  proved require 0 <= from and upto <= end < @points.size == @best.size
  claim @best.size == old @best.size
  claim every at in 0..@best.size { at == end or @best[at] == (old @best)[at] }
  claim @best[end].cost <= (old @best)[end].cost
  claim every start in from..upto { @best[end].cost <= @cost_by(start, end) }
  claim @best[end] == (old @best)[end]
    or (from <= @best[end].previous < upto
      and @best[end].cost == @cost_by(@best[end].previous, end))

  var kept = @best[end]
  for start in from..upto {
    tried = @arrival(start, end)
    if (tried.cost, tried.segments) < (kept.cost, kept.segments) { kept = tried }
  }

  @best[end] = kept
}

fn Search.arrival(self, start: Int, end: Int) -> Arrival {
  Arrival {
    cost: @best[start].cost + segment_cost(@points[start], @points[end], @charge) + @penalty,
    segments: @best[start].segments + 1,
    previous: start,
  }
}
