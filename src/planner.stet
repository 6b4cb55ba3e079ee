// Finds the cheapest layout for a file's recorded requests.
//
// The only points worth cutting at are the requests' endpoints: between two of them the cost is
// linear in a boundary's position, so it can be moved to one of them at no loss. A layout is then a
// path through those points, and each step costs what its segment does.
//
// Two segments that cross never cost more than the nested pair with the same ends (the quadrangle
// inequality). So the cheapest path takes O(n log n) time to find, and the least cost is convex in
// the number of segments. That lets a penalty on each segment stand in for the limit, so the time
// doesn't grow with the limit.
import ./cost { Demand, FetchCharge }
import ./layout { max_segments, Layout, Offset }

pub type SegmentLimit = Int where 1 <= it <= max_segments

// Among the cheapest layouts within the limit, returns one with the fewest segments.
pub fn cheapest_layout(
  file_size: Offset,
  demands: [Demand],
  charge: FetchCharge,
  limit: SegmentLimit,
) -> Layout {
  require file_size > 0
  claim result.file_size() == file_size and result.segment_count() <= limit

  points = points_of(file_size, demands)
  boundaries = cheapest_route(points, charge, limit).map(index => points[index].offset)
  if layout.with_boundaries(boundaries) is some(found)
      and found.file_size() == file_size
      and found.segment_count() <= limit {
    return found
  }

  panic("a route rises from the first point to the last, within the limit")
}

// A place where the file may be cut, with how many requests start before it, and how many end at or
// before it.
data Point { offset: Offset, started: Int, ended: Int }

fn points_of(file_size: Offset, demands: [Demand]) -> List<Point> {
  // Each is an offset, and the number of requests that start and end there.
  var events: List<(Offset, Int, Int)> = [(0, 0, 0), (file_size, 0, 0)]
  for demand in demands {
    events.push((demand.span.start, demand.count, 0))
    events.push((demand.span.end, 0, demand.count))
  }

  events.sort_by_int(event => event.0)
  var points = List<Point>(), started = 0, ended = 0
  for together in events.chunks_by(event => event.0) {
    ended += together.sum(event => event.2)
    points.push(Point { offset: together[0].0, started, ended })
    started += together.sum(event => event.1)
  }

  points
}

// This counts the bytes that were asked for too, since they're the same in every layout.
fn segment_cost(start: Point, end: Point, charge: FetchCharge) -> Int {
  (end.offset - start.offset + charge) * (end.started - start.ended)
}

// The indexes of the points that a layout is cut at, including the first and the last.
type Route = List<Int>

fn cheapest_route(points: [Point], charge: FetchCharge, limit: SegmentLimit) -> Route {
  var long = route_with_penalty(points, charge, 0)
  if long.size - 1 <= limit { return long }

  // `long` is the best route at the penalty `low`, and is over the limit. `short` is the best at
  // `high`, and is within it. No cut can save more than the whole cost of an uncut file.
  var short: Route = [0, points.size - 1]
  var low = 0, high = segment_cost(points[0], points[points.size - 1], charge)
  while high - low > 1 and short.size - 1 < limit {
    penalty = low + (high - low) / 2
    route = route_with_penalty(points, charge, penalty)
    if route.size - 1 <= limit {
      short = route
      high = penalty
    } else {
      long = route
      low = penalty
    }
  }

  if short.size - 1 == limit { short } else { splice(long, short, limit) }
}

// No penalty gives just `limit` segments if several cuts save the same amount. Costs are whole
// numbers, so both routes are then among the best at the higher penalty. By the quadrangle
// inequality, so is one that leaves `long` for `short` at a segment that lies inside one of
// `short`'s.
fn splice(long: Route, short: Route, limit: SegmentLimit) -> Route {
  require short.size - 1 < limit < long.size - 1

  extra = limit - (short.size - 1)
  var next = 1
  while long[next + extra] > short[next] { next += 1 }
  long[..next + extra] + short[next..]
}

// The best way that's known to reach a point, whose last segment starts at `previous`.
data Arrival { cost: Int, segments: Int, previous: Int }

type Search { points: [Point], charge: FetchCharge, penalty: Int, best: List<Arrival> }

// Returns the cheapest route of any length if each segment also costs `penalty`. Of several, it
// returns one with the fewest segments.
fn route_with_penalty(points: [Point], charge: FetchCharge, penalty: Int) -> Route {
  unreached = Arrival { cost: Int.max_value(), segments: 0, previous: 0 }
  var search = Search { points, charge, penalty, best: List.filled(points.size, unreached) }
  var at = points.size - 1
  search.best[0].cost = 0
  search.try_segment(0, at)
  search.settle(0, at)

  var route: Route = [at]
  while at > 0 {
    at = search.best[at].previous
    route.push(at)
  }

  route.reversed()
}

// Finds the best arrival at each point up to `right`. Those up to `left` have to be final, and
// `right` has to have tried each of them. A later point's last segment never starts earlier, so the
// middle point only has to try the starts between those of `left` and `right`.
fn Search.settle(edit self, left: Int, right: Int) {
  claim terminates
  decreases right - left

  if right - left < 2 { return }
  middle = (left + right) / 2
  for start in @best[left].previous..=@best[right].previous { @try_segment(start, middle) }

  // allow(deep-input): each call has half as many points.
  @settle(left, middle)
  for start in left + 1..=middle { @try_segment(start, right) }
  @settle(middle, right)
}

fn Search.try_segment(edit self, start: Int, end: Int) {
  cost = @best[start].cost + segment_cost(@points[start], @points[end], @charge) + @penalty
  segments = @best[start].segments + 1
  if (cost, segments) < (@best[end].cost, @best[end].segments) {
    @best[end] = Arrival { cost, segments, previous: start }
  }
}
