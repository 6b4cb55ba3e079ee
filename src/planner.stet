// Finds the cheapest layout for a file's recorded requests.
//
// With no size limit, the only points worth cutting at are the requests' endpoints: between two of
// them the cost is linear in a boundary's position, so it can be moved to one of them at no loss. A
// size limit adds its multiples and the current boundaries, so that an unread stretch can be split.
// A layout is then a path through those points, and each step costs what its segment does.
//
// Two segments that cross never cost more than the nested pair with the same ends (the quadrangle
// inequality). So the cheapest path takes O(n log n) time to find, and the least cost is convex in
// the number of segments. That lets a penalty on each segment stand in for the limit, so the time
// doesn't grow with the limit.
//
// The search is proved to give a lower bound on every layout's cost, and each answer is checked
// against that. So the choice of a penalty and `splice` need no proof.
part planner_proofs

import ./cost { ended_by, segment_load, started_before, total_cost, Demand, FetchCharge }
import ./layout { max_file_size, max_segments, Layout, Offset, SizeLimit, Span }

pub type SegmentLimit = Int where 1 <= it <= max_segments

// The fewest segments that can cover a file that isn't empty.
pub fn segments_needed(file_size: Offset, size_limit: SizeLimit?) -> Int {
  file_size.ceil_div(size_limit else max_file_size)
}

// The places where a proposal may be cut.
spec fn may_cut_at(cut: Int, current: Layout, demands: [Demand], size_limit: SizeLimit?) -> Bool {
  cut == 0
    or cut == current.file_size()
    or is_endpoint(cut, demands)
    or (size_limit is some(bytes) and (cut % bytes == 0 or current.boundaries.has(cut)))
}

// Whether a proposal has to be as cheap as `other`. With no size limit, that may be cut anywhere.
spec fn is_rival(
  other: Layout,
  current: Layout,
  demands: [Demand],
  limit: Int,
  size_limit: SizeLimit?,
) -> Bool {
  other.file_size() == current.file_size()
    and other.segment_count() <= limit
    and other.fits(size_limit)
    and (size_limit is none
      or every cut in other.boundaries { may_cut_at(cut, current, demands, size_limit) })
}

// Among the cheapest layouts within the limits, returns one with the fewest segments.
pub fn cheapest_layout(
  current: Layout,
  demands: [Demand],
  charge: FetchCharge,
  limit: SegmentLimit,
  size_limit: SizeLimit?,
) -> Layout {
  require current.file_size() > 0 and demands.all(demand => demand.span.end <= current.file_size())
  require segments_needed(current.file_size(), size_limit) <= limit
  claim result.file_size() == current.file_size()
  claim result.segment_count() <= limit and result.fits(size_limit)
  claim every cut in result.boundaries { may_cut_at(cut, current, demands, size_limit) }
  claim every other: Layout {
    if is_rival(other, current, demands, limit, size_limit) {
      total_cost(result, demands, charge) <= total_cost(other, demands, charge)
    }
  }

  // Under a size limit, edges aren't refilled for a layout that's no better than theirs.
  claim if size_limit is not none
      and current.fits(size_limit)
      and current.segment_count() == result.segment_count()
      and total_cost(current, demands, charge) == total_cost(result, demands, charge) {
    result == current
  }

  cuts = other_cuts(current, size_limit)
  points = points_of(cuts, demands)
  prices = Prices { charge, max_size: size_limit else max_file_size }
  found = cheapest_route(points, prices, limit)

  // The search's costs include the penalties, and the bytes that were asked for.
  lower_bound = found.best[points.size - 1].cost
    - i128(found.penalty) * limit
    - demands.sum(demand => demand.count * (demand.span.end - demand.span.start))
  prove every other: Layout {
    if is_rival(other, current, demands, limit, size_limit) {
      lower_bound <= total_cost(other, demands, charge)
    }
  } by {
    search = Search { points, prices, penalty: found.penalty, best: found.best }
    search_accounts_for_rival(search, other, current, cuts, demands, limit, size_limit)
    no_layout_beats(search, other, cuts, demands)
  }

  if layout.with_boundaries(found.route.map(index => points[index].offset)) is some(cheapest)
      and cheapest.file_size() == current.file_size()
      and cheapest.segment_count() <= limit
      and cheapest.fits(size_limit)
      and cost.cost_of(cheapest, demands, charge).total == lower_bound {
    keeps_current = size_limit is not none
      and current.fits(size_limit)
      and current.segment_count() == cheapest.segment_count()
      and cost.cost_of(current, demands, charge).total == lower_bound
    return if keeps_current { current } else { cheapest }
  }

  panic("a route rises from the first point to the last within the limits, and meets the bound")
}

// The places to cut at besides the endpoints, in no order. The file's end is always one.
fn other_cuts(current: Layout, size_limit: SizeLimit?) -> List<Offset> {
  claim are_other_cuts(result, current, size_limit)

  bytes = size_limit else return [current.file_size()]
  multiples_up_to(current.file_size(), bytes) + current.boundaries
}

fn multiples_up_to(end: Offset, step: SizeLimit) -> List<Offset> {
  claim every offset: Offset { result.has(offset) == (offset <= end and offset % step == 0) }

  multiples: List<Offset> = List.filled_by(end / step + 1, i => i * step)
  prove every offset: Offset {
    if offset <= end and offset % step == 0 {
      offset / step < multiples.size and multiples[offset / step] == offset
    }
  }

  multiples
}

// A place where the file may be cut, with how many requests start before it, and how many end at or
// before it.
data Point { offset: Offset, started: Int, ended: Int }

// The number of requests that start and end at an offset. Several events may share one.
data Event { offset: Offset, starting: Size, ending: Size }

fn events_of(cuts: [Offset], demands: [Demand]) -> List<Event> {
  claim are_events_of(result, cuts, demands)

  var events = cuts.map(offset => Event { offset, starting: 0, ending: 0 })
  for done, demand in demands {
    invariant are_events_of(events, cuts, demands[..done])

    events.push(Event { offset: demand.span.start, starting: demand.count, ending: 0 })
    events.push(Event { offset: demand.span.end, starting: 0, ending: demand.count })
  }

  events
}

fn points_of(cuts: [Offset], demands: [Demand]) -> List<Point> {
  claim are_points_of(result, cuts, demands)

  var events = events_of(cuts, demands)
  events.sort_by_int(event => event.offset)
  tally(events)
}

fn tally(events: [Event]) -> List<Point> {
  proved require every j in 0..events.size {
    every i in 0..j { events[i].offset <= events[j].offset }
  }

  claim is_tally_of(result, events)

  var points = List<Point>(), latest = Point { offset: 0, started: 0, ended: 0 }, started = 0
  for done, event in events {
    invariant started == events[..done].sum(it => it.starting)
    invariant latest.ended == events[..done].sum(it => it.ending)
    invariant latest.offset == if done == 0 { 0 } else { events[done - 1].offset }
    invariant latest.started == starts_before(events, latest.offset)
    invariant if points.is_empty() { latest.offset == 0 } else { points[0].offset == 0 }
    invariant are_rising(points)
    invariant every point in points { point.offset < latest.offset and is_no_later(point, latest) }
    invariant every point in points { counts_events(point, events) }

    if latest.offset < event.offset {
      proof split_events(events, done, latest.offset)
      points.push(latest)
      latest = Point { offset: event.offset, started, ended: latest.ended }
    }

    started += event.starting
    latest.ended += event.ending
  }

  points.push(latest)
  points
}

// The search pays `charge` for each fetch, and `fine_per_byte` for each byte of a segment that's
// past `max_size`.
data Prices { charge: FetchCharge, max_size: SizeLimit }

// This is more than any layout costs, even with its penalties, so no best route pays it. Unlike one
// price for every segment that's too large, a fine by the byte keeps the quadrangle inequality.
const fine_per_byte: i128 = 1 << 80

// This counts the bytes that were asked for too, since they're the same in every layout.
fn segment_cost(start: Point, end: Point, prices: Prices) -> i128 {
  size = end.offset - start.offset
  load: Int = (size + prices.charge) * (end.started - start.ended)
  excess: Int = max(size - prices.max_size, 0)
  load + fine_per_byte * excess
}

// The indexes of the points that a layout is cut at, including the first and the last.
type Route = List<Int>

// A route, and the search that shows it to be among the best if each segment also costs `penalty`.
data Found { route: Route, penalty: Int, best: List<Arrival> }

fn cheapest_route(points: [Point], prices: Prices, limit: SegmentLimit) -> Found {
  proved require are_rising(points)
  claim result.penalty >= 0 and has_no_shortcut(points, prices, result.penalty, result.best)

  var long = route_with_penalty(points, prices, 0)
  if long.route.size - 1 <= limit { return long }

  // `long` is over the limit, and `short` is within it.
  var short =
    route_with_penalty(points, prices, high_penalty(points[points.size - 1], prices, limit))
  while short.penalty - long.penalty > 1 and short.route.size - 1 < limit {
    found = route_with_penalty(points, prices, long.penalty + (short.penalty - long.penalty) / 2)
    if found.route.size - 1 <= limit { short = found } else { long = found }
  }

  if short.route.size - 1 < limit { short.route = splice(long.route, short.route, limit) }
  short
}

// A penalty at which the best route to the file's `end` is within the limit.
fn high_penalty(end: Point, prices: Prices, limit: SegmentLimit) -> Int {
  // All the cuts beyond those that are needed can't save more than the cost of an uncut file,
  // before its fine. That holds under a size limit too, since cutting at its multiples gives a
  // request at most one more fetch than any layout that fits.
  uncut = (end.offset + prices.charge) * end.started

  // No cut saves more than the one before it, so the last that's allowed saves at most its share.
  // Rounding to a power of two just skips the first rounds of a bisection that starts at `uncut`.
  spare_cuts = max(limit - segments_needed(end.offset, prices.max_size), 1)
  uncut >> (spare_cuts.bit_width() - 1)
}

// No penalty gives just `limit` segments if several cuts save the same amount. Costs are whole
// numbers, so both routes are then among the best at the higher penalty. By the quadrangle
// inequality, so is one that leaves `long` for `short` at a segment that lies inside one of
// `short`'s.
fn splice(long: Route, short: Route, limit: SegmentLimit) -> Route {
  require short.size - 1 < limit < long.size - 1

  extra = limit - (short.size - 1)
  var next = 1
  while long[next + extra] > short[next] { next += 1 }
  long[..next + extra] + short[next..]
}

// The best way that's known to reach a point, whose last segment starts at `previous`. A size limit
// can force thousands of segments at a high penalty, which an Int wouldn't hold.
data Arrival { cost: i128, segments: Int, previous: Int }

type Search { points: [Point], prices: Prices, penalty: Int, best: List<Arrival> }

// Returns the cheapest route of any length if each segment also costs `penalty`. Of several, it
// returns one with the fewest segments.
fn route_with_penalty(points: [Point], prices: Prices, penalty: Int) -> Found {
  require penalty >= 0
  proved require are_rising(points)
  claim result.penalty == penalty and has_no_shortcut(points, prices, penalty, result.best)

  best = best_arrivals(points, prices, penalty)
  var at = points.size - 1
  var route: Route = [at]
  while at > 0 {
    at = best[at].previous
    route.push(at)
  }

  Found { route: route.reversed(), penalty, best }
}

fn best_arrivals(points: [Point], prices: Prices, penalty: Int) -> List<Arrival> {
  require points.size >= 2
  proved require are_rising(points)
  claim has_no_shortcut(points, prices, penalty, result)

  at_start = Arrival { cost: 0, segments: 0, previous: 0 }
  var search = Search { points, prices, penalty, best: List.filled(points.size, at_start) }
  last = points.size - 1
  search.best[last] = search.arrival(0, last)
  search.settle(0, last)
  search.best
}

// Finds the best arrival at each point up to `right`. Those up to `left` have to be final, and
// `right` has to have tried each of them. A later point's last segment never starts earlier, so the
// middle point only has to try the starts between those of `left` and `right`.
fn Search.settle(edit self, left: Int, right: Int) {
  proved require are_rising(@points) and 0 <= left < right < @points.size == @best.size
  proved require if left == 0 { @best[0].previous == 0 } else { @is_best_of(left, left) }
  proved require @is_best_of(right, left + 1)
  claim @best.size == old @best.size
  claim every at in 0..@best.size {
    if left < at <= right { @is_best_of(at, at) } else { @best[at] == (old @best)[at] }
  }

  claim terminates
  decreases right - left

  if right - left < 2 { return }
  middle = (left + right) / 2
  (earliest, latest) = (@best[left].previous, @best[right].previous)
  @best[middle] = @arrival(earliest, middle)
  @try_starts(earliest + 1, latest + 1, middle)
  proof only_starts_between_matter(self, left, middle, right)

  // allow(deep-input): each call has half as many points.
  @settle(left, middle)
  @try_starts(left + 1, middle + 1, right)
  @settle(middle, right)
}

// Keeps the best of the arrival at `end` and those whose last segment starts in `from..upto`.
fn Search.try_starts(edit self, from: Int, upto: Int, end: Int) {
  proved require 0 <= from and upto <= end < @points.size == @best.size
  claim @best.size == old @best.size
  claim every at in 0..@best.size { at == end or @best[at] == (old @best)[at] }
  claim @best[end].cost <= (old @best)[end].cost
  claim every start in from..upto { @best[end].cost <= @cost_by(start, end) }
  claim @best[end] == (old @best)[end]
    or (from <= @best[end].previous < upto
      and @best[end].cost == @cost_by(@best[end].previous, end))

  var kept = @best[end]
  for start in from..upto {
    tried = @arrival(start, end)

    // Comparing the two as tuples would make the search take half as long again.
    if tried.cost > kept.cost { continue }
    if tried.cost < kept.cost or tried.segments < kept.segments { kept = tried }
  }

  @best[end] = kept
}

fn Search.arrival(self, start: Int, end: Int) -> Arrival {
  Arrival {
    cost: @best[start].cost + segment_cost(@points[start], @points[end], @prices) + @penalty,
    segments: @best[start].segments + 1,
    previous: start,
  }
}
