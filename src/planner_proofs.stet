// Why the planner's search misses no cheaper layout.
part of planner

spec fn step_cost(start: Point, end: Point, charge: Int) -> Int {
  (end.offset - start.offset + charge) * (end.started - start.ended)
}

spec fn is_no_later(a: Point, b: Point) -> Bool {
  a.offset <= b.offset and a.started <= b.started and a.ended <= b.ended
}

spec fn are_rising(points: [Point]) -> Bool {
  every j in 0..points.size {
    every i in 0..j {
      points[i].offset < points[j].offset and is_no_later(points[i], points[j])
    }
  }
}

spec fn started_before(demands: [Demand], offset: Int) -> Int {
  demands.sum(demand => if demand.span.start < offset { demand.count } else { 0 })
}

spec fn ended_by(demands: [Demand], offset: Int) -> Int {
  demands.sum(demand => if demand.span.end <= offset { demand.count } else { 0 })
}

spec fn starts_before(events: [Event], offset: Int) -> Int {
  events.sum(event => if event.offset < offset { event.starting } else { 0 })
}

spec fn ends_by(events: [Event], offset: Int) -> Int {
  events.sum(event => if event.offset <= offset { event.ending } else { 0 })
}

spec fn are_events_of(events: [Event], file_size: Int, demands: [Demand]) -> Bool {
  (every offset: Offset {
    starts_before(events, offset) == started_before(demands, offset)
  })
    and (every offset: Offset { ends_by(events, offset) == ended_by(demands, offset) })
    and every offset: Offset {
      events.any(event => event.offset == offset)
        == (offset == file_size or is_endpoint(offset, demands))
    }
}

spec fn is_endpoint(offset: Int, demands: [Demand]) -> Bool {
  demands.any(demand => demand.span.start == offset or demand.span.end == offset)
}

spec fn counts_events(point: Point, events: [Event]) -> Bool {
  point.started == starts_before(events, point.offset)
    and point.ended == ends_by(events, point.offset)
}

spec fn is_tally_of(points: [Point], events: [Event]) -> Bool {
  are_rising(points)
    and points.size > 0
    and points[0].offset == 0
    and (every point in points { counts_events(point, events) })
    and (every point in points {
      point.offset == 0 or events.any(it => it.offset == point.offset)
    })
    and every event in events { points.any(point => point.offset == event.offset) }
}

spec fn are_points_of(points: [Point], file_size: Int, demands: [Demand]) -> Bool {
  are_rising(points)
    and points.size > 0
    and points[0].offset == 0
    and (every point in points {
      point.started == started_before(demands, point.offset)
        and point.ended == ended_by(demands, point.offset)
    })
    and every offset: Offset {
      points.any(point => point.offset == offset)
        == (offset == 0 or offset == file_size or is_endpoint(offset, demands))
    }
}

proof fn split_events(events: [Event], count: Int, offset: Int) {
  require 0 <= count <= events.size
  require every i in 0..events.size { (events[i].offset <= offset) == (i < count) }
  claim starts_before(events, offset + 1) == events[..count].sum(it => it.starting)
  claim ends_by(events, offset) == events[..count].sum(it => it.ending)
}

// No point can be reached more cheaply than `best` says, by a segment from any earlier one.
spec fn has_no_shortcut(points: [Point], charge: Int, penalty: Int, best: [Arrival]) -> Bool {
  best.size == points.size >= 2 and best[0].cost == 0 and every end in 0..points.size {
    every start in 0..end {
      best[end].cost <= best[start].cost + step_cost(points[start], points[end], charge) + penalty
    }
  }
}

spec fn Search.cost_by(self, start: Int, end: Int) -> Int {
  require 0 <= start < @best.size and 0 <= end < @best.size and @best.size == @points.size

  @best[start].cost + step_cost(@points[start], @points[end], @charge) + @penalty
}

// The arrival at `end` is the cheapest whose last segment starts at one of the first `count`
// points.
spec fn Search.is_best_of(self, end: Int, count: Int) -> Bool {
  count <= end < @best.size == @points.size
    and 0 <= end
    and 0 <= @best[end].previous < count
    and @best[end].cost == @cost_by(@best[end].previous, end)
    and every start in 0..count { @best[end].cost <= @cost_by(start, end) }
}

proof fn quadrangle_inequality(a: Point, b: Point, c: Point, d: Point, charge: Int) {
  require is_no_later(a, b), is_no_later(c, d)
  claim step_cost(a, c, charge) + step_cost(b, d, charge)
    <= step_cost(a, d, charge) + step_cost(b, c, charge)

  prove (d.offset - c.offset) * (b.ended - a.ended) >= 0
  prove (b.offset - a.offset) * (d.started - c.started) >= 0
}

// An earlier start than `left`'s is no better for `middle` either, and nor is a later one than
// `right`'s.
proof fn only_starts_between_matter(search: Search, left: Int, middle: Int, right: Int) {
  require are_rising(search.points)
  require 0 <= left < middle < right < search.points.size == search.best.size
  require if left == 0 { search.best[0].previous == 0 } else { search.is_best_of(left, left) }
  require search.is_best_of(right, left + 1)
  require search.best[middle].cost <= search.cost_by(search.best[left].previous, middle)
  require every start in search.best[left].previous + 1..search.best[right].previous + 1 {
    search.best[middle].cost <= search.cost_by(start, middle)
  }

  claim every start in 0..left + 1 { search.best[middle].cost <= search.cost_by(start, middle) }

  (points, charge) = (search.points, search.charge)
  (earliest, latest) = (search.best[left].previous, search.best[right].previous)
  prove every start in 0..earliest {
    search.cost_by(earliest, middle) <= search.cost_by(start, middle)
  } by {
    quadrangle_inequality(points[start], points[earliest], points[left], points[middle], charge)
  }

  prove every start in latest + 1..left + 1 {
    search.cost_by(latest, middle) <= search.cost_by(start, middle)
  } by {
    quadrangle_inequality(points[latest], points[start], points[middle], points[right], charge)
  }
}
