// Why the planner's search misses no cheaper layout.
part of planner

spec fn step_cost(start: Point, end: Point, prices: Prices) -> Int {
  (end.offset - start.offset + prices.charge) * (end.started - start.ended)
    + fine(end.offset - start.offset, prices)
}

spec fn fine(size: Int, prices: Prices) -> Int { fine_per_byte * max(size - prices.max_size, 0) }

spec fn is_no_later(a: Point, b: Point) -> Bool {
  a.offset <= b.offset and a.started <= b.started and a.ended <= b.ended
}

spec fn are_rising(points: [Point]) -> Bool {
  every j in 0..points.size {
    every i in 0..j {
      points[i].offset < points[j].offset and is_no_later(points[i], points[j])
    }
  }
}

spec fn starts_before(events: [Event], offset: Int) -> Int {
  events.sum(event => if event.offset < offset { event.starting } else { 0 })
}

spec fn ends_by(events: [Event], offset: Int) -> Int {
  events.sum(event => if event.offset <= offset { event.ending } else { 0 })
}

spec fn are_events_of(events: [Event], cuts: [Offset], demands: [Demand]) -> Bool {
  (every offset: Offset {
    starts_before(events, offset) == started_before(demands, offset)
  })
    and (every offset: Offset { ends_by(events, offset) == ended_by(demands, offset) })
    and every offset: Offset {
      events.any(event => event.offset == offset)
        == (cuts.has(offset) or is_endpoint(offset, demands))
    }
}

spec fn is_endpoint(offset: Int, demands: [Demand]) -> Bool {
  demands.any(demand => demand.span.start == offset or demand.span.end == offset)
}

spec fn are_other_cuts(cuts: [Offset], current: Layout, size_limit: SizeLimit?) -> Bool {
  every cut: Offset {
    cuts.has(cut)
      == (cut == current.file_size()
        or (size_limit is some(bytes)
          and cut <= current.file_size()
          and (cut % bytes == 0 or current.boundaries.has(cut))))
  }
}

spec fn counts_events(point: Point, events: [Event]) -> Bool {
  point.started == starts_before(events, point.offset)
    and point.ended == ends_by(events, point.offset)
}

spec fn is_tally_of(points: [Point], events: [Event]) -> Bool {
  are_rising(points)
    and points.size > 0
    and points[0].offset == 0
    and (every point in points { counts_events(point, events) })
    and (every point in points {
      point.offset == 0 or events.any(it => it.offset == point.offset)
    })
    and every event in events { points.any(point => point.offset == event.offset) }
}

spec fn are_points_of(points: [Point], cuts: [Offset], demands: [Demand]) -> Bool {
  are_rising(points)
    and points.size > 0
    and points[0].offset == 0
    and (every point in points {
      point.started == started_before(demands, point.offset)
        and point.ended == ended_by(demands, point.offset)
    })
    and every offset: Offset {
      points.any(point => point.offset == offset)
        == (offset == 0 or cuts.has(offset) or is_endpoint(offset, demands))
    }
}

proof fn split_events(events: [Event], count: Int, offset: Int) {
  require 0 <= count <= events.size
  require every i in 0..events.size { (events[i].offset <= offset) == (i < count) }
  claim starts_before(events, offset + 1) == events[..count].sum(it => it.starting)
  claim ends_by(events, offset) == events[..count].sum(it => it.ending)
}

// No point can be reached more cheaply than `best` says, by a segment from any earlier one.
spec fn has_no_shortcut(points: [Point], prices: Prices, penalty: Int, best: [Arrival]) -> Bool {
  best.size == points.size >= 2 and best[0].cost == 0 and every end in 0..points.size {
    every start in 0..end {
      best[end].cost <= best[start].cost + step_cost(points[start], points[end], prices) + penalty
    }
  }
}

spec fn Search.cost_by(self, start: Int, end: Int) -> Int {
  require 0 <= start < @best.size and 0 <= end < @best.size and @best.size == @points.size

  @best[start].cost + step_cost(@points[start], @points[end], @prices) + @penalty
}

// The arrival at `end` is the cheapest whose last segment starts at one of the first `count`
// points.
spec fn Search.is_best_of(self, end: Int, count: Int) -> Bool {
  count <= end < @best.size == @points.size
    and 0 <= end
    and 0 <= @best[end].previous < count
    and @best[end].cost == @cost_by(@best[end].previous, end)
    and every start in 0..count { @best[end].cost <= @cost_by(start, end) }
}

proof fn quadrangle_inequality(a: Point, b: Point, c: Point, d: Point, prices: Prices) {
  require is_no_later(a, b), is_no_later(c, d)
  claim step_cost(a, c, prices) + step_cost(b, d, prices)
    <= step_cost(a, d, prices) + step_cost(b, c, prices)

  // Apart from the fines, the two sides differ by the sum of these.
  prove (d.offset - c.offset) * (b.ended - a.ended) >= 0
  prove (b.offset - a.offset) * (d.started - c.started) >= 0
}

// An earlier start than `left`'s is no better for `middle` either, and nor is a later one than
// `right`'s.
proof fn only_starts_between_matter(search: Search, left: Int, middle: Int, right: Int) {
  require are_rising(search.points)
  require 0 <= left < middle < right < search.points.size == search.best.size
  require if left == 0 { search.best[0].previous == 0 } else { search.is_best_of(left, left) }
  require search.is_best_of(right, left + 1)
  require search.best[middle].cost <= search.cost_by(search.best[left].previous, middle)
  require every start in search.best[left].previous + 1..search.best[right].previous + 1 {
    search.best[middle].cost <= search.cost_by(start, middle)
  }

  claim every start in 0..left + 1 { search.best[middle].cost <= search.cost_by(start, middle) }

  (points, prices) = (search.points, search.prices)
  (earliest, latest) = (search.best[left].previous, search.best[right].previous)
  prove every start in 0..earliest {
    search.cost_by(earliest, middle) <= search.cost_by(start, middle)
  } by {
    // `earliest` is no worse at `left`, and its lead can only grow.
    quadrangle_inequality(points[start], points[earliest], points[left], points[middle], prices)
  }

  prove every start in latest + 1..left + 1 {
    search.cost_by(latest, middle) <= search.cost_by(start, middle)
  } by {
    quadrangle_inequality(points[latest], points[start], points[middle], points[right], prices)
  }
}

spec fn Search.is_finished(self, file_size: Int, cuts: [Offset], demands: [Demand]) -> Bool {
  @penalty >= 0
    and are_points_of(@points, cuts, demands)
    and @points[@points.size - 1].offset == file_size
    and has_no_shortcut(@points, @prices, @penalty, @best)
}

// The cost of reaching `end`, which needn't be a point, by a segment that starts at one.
spec fn Search.cost_to(self, start: Int, end: Int, demands: [Demand]) -> Int {
  require 0 <= start < @points.size == @best.size

  @best[start].cost
    + segment_load(demands, @points[start].offset, end, @prices.charge)
    + fine(end - @points[start].offset, @prices)
    + @penalty
}

spec fn Search.is_bound_at(self, end: Int, bound: Int, demands: [Demand]) -> Bool {
  @best.size == @points.size and every start in 0..@points.size {
    if @points[start].offset < end { bound <= @cost_to(start, end, demands) }
  }
}

// The segment fits, and starts at a point. If no segment is too large, it may start anywhere.
spec fn Search.accounts_for(self, segment: Span, file_size: Int) -> Bool {
  segment.end - segment.start <= @prices.max_size
    and (file_size <= @prices.max_size or @points.any(point => point.offset == segment.start))
}

proof fn search_accounts_for_rival(
  search: Search,
  rival: Layout,
  current: Layout,
  cuts: [Offset],
  demands: [Demand],
  limit: Int,
  size_limit: SizeLimit?,
) {
  require is_rival(rival, current, demands, limit, size_limit)
  require are_other_cuts(cuts, current, size_limit), are_points_of(search.points, cuts, demands)
  require search.prices.max_size == (size_limit else max_file_size)
  require demands.all(demand => demand.span.end <= current.file_size())
  claim search.points[search.points.size - 1].offset == rival.file_size()
  claim every i in 0..rival.segment_count() {
    search.accounts_for(rival.segment(i), rival.file_size())
  }

  end = search.points[search.points.size - 1].offset
  prove cuts.has(current.file_size())
  prove search.points.any(point => point.offset == current.file_size())
  prove end == 0 or cuts.has(end) or is_endpoint(end, demands)
}

// With its penalties, every such layout costs at least as much as the search's arrival at the
// file's end.
proof fn no_layout_beats(search: Search, layout: Layout, cuts: [Offset], demands: [Demand]) {
  require layout.file_size() > 0 and demands.all(demand => demand.span.end <= layout.file_size())
  require search.is_finished(layout.file_size(), cuts, demands)
  require every i in 0..layout.segment_count() {
    search.accounts_for(layout.segment(i), layout.file_size())
  }

  claim search.best[search.best.size - 1].cost
      - demands.sum(demand => demand.count * (demand.span.end - demand.span.start))
    <= total_cost(layout, demands, search.prices.charge) + search.penalty * layout.segment_count()

  last = search.points.size - 1
  cost.cost_is_load_less_what_was_wanted(layout, demands, search.prices.charge)
  bounds_first_segments(
    search,
    layout,
    layout.segment_count(),
    search.best[last].cost,
    cuts,
    demands,
  )
}

proof fn bounds_first_segments(
  search: Search,
  layout: Layout,
  count: Int,
  bound: Int,
  cuts: [Offset],
  demands: [Demand],
) {
  require 1 <= count < layout.boundaries.size, search.is_finished(layout.file_size(), cuts, demands)
  require every i in 0..layout.segment_count() {
    search.accounts_for(layout.segment(i), layout.file_size())
  }

  require search.is_bound_at(layout.boundaries[count], bound, demands)
  claim bound
    <= cost.loads(layout.boundaries, count, demands, search.prices.charge) + search.penalty * count
  decreases count

  if count > 1 {
    last = layout.segment(count - 1)
    rest =
      bound - segment_load(demands, last.start, last.end, search.prices.charge) - search.penalty
    prove every from in 0..search.points.size {
      if search.points[from].offset < last.start {
        rest <= search.cost_to(from, last.start, demands)
      }
    } by {
      a_cut_moves_to_a_point(search, from, last, layout.file_size(), bound, cuts, demands)
    }

    bounds_first_segments(search, layout, count - 1, rest, cuts, demands)
  }
}

// The bound holds for a `last` segment that starts at any byte, and not just at a point.
proof fn a_cut_moves_to_a_point(
  search: Search,
  from: Int,
  last: Span,
  file_size: Offset,
  bound: Int,
  cuts: [Offset],
  demands: [Demand],
) {
  require 0 <= from < search.points.size and search.points[from].offset < last.start
  require last.end <= file_size, search.is_finished(file_size, cuts, demands)
  require search.accounts_for(last, file_size)
  require search.is_bound_at(last.end, bound, demands)
  claim bound
    <= search.cost_to(from, last.start, demands)
      + segment_load(demands, last.start, last.end, search.prices.charge)
      + search.penalty

  (points, cut, end) = (search.points, last.start, last.end)
  if points.find_where(point => point.offset >= cut) is some(next) {
    (start, low, high) = (points[from].offset, points[next - 1].offset, points[next].offset)
    prove from < next and start <= low < cut <= high
    prove search.best[next].cost <= search.cost_to(from, high, demands)
    prove from == next - 1 or search.best[next - 1].cost <= search.cost_to(from, low, demands)
    prove if high < end { bound <= search.cost_to(next, end, demands) }
    if cut < high {
      // The cut isn't at a point, so no segment is too large, and moving it can't bring a fine.
      prove file_size <= search.prices.max_size
      prove every demand in demands {
        not low < demand.span.start < high and not low < demand.span.end < high
      } by {
        prove is_endpoint(demand.span.start, demands) and is_endpoint(demand.span.end, demands)
      }

      one_side_is_no_worse(demands, start, low, cut, high, end, search.prices.charge)
    }
  }
}

// Between the neighboring points `low` and `high`, the cost is linear in the cut's position.
proof fn one_side_is_no_worse(
  demands: [Demand],
  start: Int,
  low: Int,
  cut: Int,
  high: Int,
  end: Int,
  charge: Int,
) {
  require start <= low < cut < high and cut < end and charge >= 0
  require every demand in demands {
    not low < demand.span.start < high and not low < demand.span.end < high
  }

  claim {
    load = segment_load(demands, start, cut, charge) + segment_load(demands, cut, end, charge)
    up_to_low = if start == low { 0 } else { segment_load(demands, start, low, charge) }
    up_to_low + segment_load(demands, low, end, charge) <= load
      or (high < end
        and segment_load(demands, start, high, charge) + segment_load(demands, high, end, charge)
          <= load)
  }

  // The numbers of requests that fetch the segments before and after the cut.
  before = started_before(demands, cut) - ended_by(demands, start)
  after = started_before(demands, end) - ended_by(demands, cut)
  prove started_before(demands, high) == started_before(demands, cut)
  prove ended_by(demands, low) == ended_by(demands, cut)
  prove ended_by(demands, start) <= ended_by(demands, cut) <= ended_by(demands, high)
  prove started_before(demands, low) <= started_before(demands, cut)
  if before >= after {
    // The cut moves down to `low`, which saves at least this.
    prove (cut - low) * (before - after) >= 0
    prove charge * before >= 0
  } else {
    // It moves up to `high`.
    prove (high - cut) * (after - before) >= 0
    prove (end - high + charge) * (ended_by(demands, high) - ended_by(demands, cut)) >= 0
  }
}
