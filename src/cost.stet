// What a layout costs on the requests that were recorded for its file. A request fetches every
// segment that it overlaps, whole. It pays for the bytes that it didn't ask for, and a charge for
// each fetch.
import json { Json }
import ./layout { Layout, Span }

// With the limits on a file's size and segments, these keep every cost in an Int.
pub const max_requests = 100_000_000
pub const max_fetch_charge = 16 << 20

pub type RequestCount = Int where 1 <= it <= max_requests

// The number of wasted bytes that are as bad as one fetch.
pub type FetchCharge = Int where 0 <= it <= max_fetch_charge

// A range that people asked for, and how many times they did.
pub data Demand { span: Span, count: RequestCount }

pub data Cost is Json { wasted_bytes: Int, fetches: Int, total: Int, largest_segment: Int }

// This is the definition of cost, which the claims use and the code doesn't.
pub spec fn total_cost(layout: Layout, demands: [Demand], charge: Int) -> Int {
  demands.sum(demand => demand.count * request_cost(layout.boundaries, demand.span, charge))
}

spec fn request_cost(boundaries: [Int], wanted: Span, charge: Int) -> Int {
  fetch_costs(boundaries, boundaries.size - 1, wanted, charge) - (wanted.end - wanted.start)
}

// The size and the charge of each of the first `count` segments that overlaps `wanted`.
spec fn fetch_costs(boundaries: [Int], count: Int, wanted: Span, charge: Int) -> Int {
  decreases count

  if not 0 < count < boundaries.size { return 0 }
  (start, end) = (boundaries[count - 1], boundaries[count])
  is_fetched = start < wanted.end and wanted.start < end
  fetch_costs(boundaries, count - 1, wanted, charge)
    + if is_fetched { end - start + charge } else { 0 }
}

spec fn total_fetches(layout: Layout, demands: [Demand]) -> Int {
  demands.sum(
    demand => demand.count * fetch_count(layout.boundaries, layout.segment_count(), demand.span)
  )
}

// How many of the first `count` segments overlap `wanted`.
spec fn fetch_count(boundaries: [Int], count: Int, wanted: Span) -> Int {
  decreases count

  if not 0 < count < boundaries.size { return 0 }
  is_fetched = boundaries[count - 1] < wanted.end and wanted.start < boundaries[count]
  fetch_count(boundaries, count - 1, wanted) + if is_fetched { 1 } else { 0 }
}

// With no charge, all of the cost is waste.
spec fn is_cost(shown: Cost, layout: Layout, demands: [Demand], charge: Int) -> Bool {
  shown.total == total_cost(layout, demands, charge)
    and shown.wasted_bytes == total_cost(layout, demands, 0)
    and shown.fetches == total_fetches(layout, demands)
    and shown.largest_segment == layout.largest_segment()
}

pub fn cost_of(layout: Layout, demands: [Demand], charge: FetchCharge) -> Cost {
  claim is_cost(result, layout, demands, charge)
  claim result.total == result.wasted_bytes + charge * result.fetches

  // No layout seems to serve a request for less than its bytes and one fetch.
  claim result.wasted_bytes >= 0 and result.fetches >= demands.sum(demand => demand.count)

  var wasted_bytes = 0, fetches = 0
  for demand in demands {
    (wasted_each, fetches_each) = waste_and_fetches(layout, demand.span)
    wasted_bytes += demand.count * wasted_each
    fetches += demand.count * fetches_each
  }

  total = wasted_bytes + charge * fetches
  Cost { wasted_bytes, fetches, total, largest_segment: layout.largest_segment() }
}

fn waste_and_fetches(layout: Layout, wanted: Span) -> (Int, Int) {
  require wanted.end <= layout.file_size()
  claim every charge: Int {
    result.0 + charge * result.1 == request_cost(layout.boundaries, wanted, charge)
  } by {
    only_a_run_is_fetched(
      layout,
      layout.segment_count(),
      wanted,
      charge,
      layout.index_at(wanted.start),
      layout.index_at(wanted.end - 1),
    )
  }

  claim result.1 == fetch_count(layout.boundaries, layout.segment_count(), wanted) by {
    only_a_run_is_fetched(
      layout,
      layout.segment_count(),
      wanted,
      0,
      layout.index_at(wanted.start),
      layout.index_at(wanted.end - 1),
    )
  }

  claim result.0 >= 0 and result.1 >= 1

  (first, last) = (layout.index_at(wanted.start), layout.index_at(wanted.end - 1))
  fetched_bytes = layout.boundaries[last + 1] - layout.boundaries[first]
  (fetched_bytes - (wanted.end - wanted.start), last + 1 - first)
}

// The segments that are fetched run from the one with the first byte to the one with the last.
proof fn only_a_run_is_fetched(
  layout: Layout,
  count: Int,
  wanted: Span,
  charge: Int,
  first: Int,
  last: Int,
) {
  require 0 <= count < layout.boundaries.size, 0 <= first <= last < layout.boundaries.size - 1
  require layout.boundaries[first] <= wanted.start < layout.boundaries[first + 1]
  require layout.boundaries[last] < wanted.end <= layout.boundaries[last + 1]
  claim {
    upto = max(first, min(count, last + 1))
    fetch_costs(layout.boundaries, count, wanted, charge)
        == layout.boundaries[upto] - layout.boundaries[first] + charge * (upto - first)
      and fetch_count(layout.boundaries, count, wanted) == upto - first
  }

  decreases count

  if count > 0 {
    only_a_run_is_fetched(layout, count - 1, wanted, charge, first, last)
  }
}

pub spec fn started_before(demands: [Demand], offset: Int) -> Int {
  demands.sum(demand => if demand.span.start < offset { demand.count } else { 0 })
}

pub spec fn ended_by(demands: [Demand], offset: Int) -> Int {
  demands.sum(demand => if demand.span.end <= offset { demand.count } else { 0 })
}

// The size and the charge of one segment, for each request that overlaps it.
pub spec fn segment_load(demands: [Demand], start: Int, end: Int, charge: Int) -> Int {
  (end - start + charge) * (started_before(demands, end) - ended_by(demands, start))
}

// The load of the first `count` segments.
pub spec fn loads(boundaries: [Int], count: Int, demands: [Demand], charge: Int) -> Int {
  decreases count

  if not 0 < count < boundaries.size { return 0 }
  loads(boundaries, count - 1, demands, charge)
    + segment_load(demands, boundaries[count - 1], boundaries[count], charge)
}

// A cost can be added up by segment, as the planner does, and not just by request.
pub proof fn cost_is_load_less_what_was_wanted(layout: Layout, demands: [Demand], charge: Int) {
  claim total_cost(layout, demands, charge)
    == loads(layout.boundaries, layout.segment_count(), demands, charge)
      - demands.sum(demand => demand.count * (demand.span.end - demand.span.start))
  decreases demands.size

  if not demands.is_empty() {
    cost_is_load_less_what_was_wanted(layout, demands[..demands.size - 1], charge)
    one_more_demand(layout, layout.segment_count(), demands, charge)
  }
}

proof fn one_more_demand(layout: Layout, count: Int, demands: [Demand], charge: Int) {
  require demands.size > 0, 0 <= count < layout.boundaries.size
  claim {
    last = demands[demands.size - 1]
    loads(layout.boundaries, count, demands, charge)
      == loads(layout.boundaries, count, demands[..demands.size - 1], charge)
        + last.count * fetch_costs(layout.boundaries, count, last.span, charge)
  }

  decreases count

  if count > 0 {
    one_more_demand(layout, count - 1, demands, charge)
    (start, end) = (layout.boundaries[count - 1], layout.boundaries[count])
    (earlier, last) = (demands[..demands.size - 1], demands[demands.size - 1])
    is_fetched = start < last.span.end and last.span.start < end
    prove started_before(demands, end) - ended_by(demands, start)
      == started_before(earlier, end)
        - ended_by(earlier, start)
        + if is_fetched { last.count } else { 0 }
  }
}

// What an operator weighs: `savings` on the recorded requests, against the `refill_bytes` that each
// edge has to fetch again.
pub data Comparison is Json { current: Cost, proposed: Cost, savings: Int, refill_bytes: Int }

// The size of the proposed segments that an edge with all of the current ones wouldn't have.
spec fn new_bytes(current: Layout, proposed: Layout) -> Int {
  proposed.segments()
    .sum(span => if current.segments().has(span) { 0 } else { span.end - span.start })
}

// Every number that an operator is shown has the value that's defined for it.
pub spec fn is_comparison(
  shown: Comparison,
  current: Layout,
  proposed: Layout,
  demands: [Demand],
  charge: Int,
) -> Bool {
  is_cost(shown.current, current, demands, charge)
    and is_cost(shown.proposed, proposed, demands, charge)
    and shown.savings == shown.current.total - shown.proposed.total
    and shown.refill_bytes == new_bytes(current, proposed)
}

// Returns none if the proposed layout costs more.
pub fn compare(
  current: Layout,
  proposed: Layout,
  demands: [Demand],
  charge: FetchCharge,
) -> Comparison? {
  claim (result is none)
    == (total_cost(proposed, demands, charge) > total_cost(current, demands, charge))
  claim if result is some(shown) { is_comparison(shown, current, proposed, demands, charge) }

  (before, after) = (cost_of(current, demands, charge), cost_of(proposed, demands, charge))
  if after.total > before.total { return none }
  refill_bytes =
    proposed.segments().sum(span => if current.has(span) { 0 } else { span.end - span.start })
  Comparison { current: before, proposed: after, savings: before.total - after.total, refill_bytes }
}

// Whether there's a charge at which the other layout costs no more than the current one.
pub fn is_ever_no_dearer(current: Layout, other: Layout, demands: [Demand]) -> Bool {
  claim result == any charge: FetchCharge {
    total_cost(other, demands, charge) <= total_cost(current, demands, charge)
  }

  // A total is linear in the charge, so only the lowest and the highest need trying.
  (before, after) =
    (cost_of(current, demands, max_fetch_charge), cost_of(other, demands, max_fetch_charge))
  prove every charge: FetchCharge {
    if after.wasted_bytes > before.wasted_bytes and after.total > before.total {
      total_cost(other, demands, charge) > total_cost(current, demands, charge)
    }
  } by {
    total_is_linear(current, demands, charge)
    total_is_linear(other, demands, charge)  // Two lines that are apart at both ends never cross.
  }

  after.wasted_bytes <= before.wasted_bytes or after.total <= before.total
}

proof fn total_is_linear(layout: Layout, demands: [Demand], charge: Int) {
  claim total_cost(layout, demands, charge)
    == total_cost(layout, demands, 0) + charge * total_fetches(layout, demands)
  decreases demands.size

  if demands.last() is some(last) {
    total_is_linear(layout, demands[..demands.size - 1], charge)
    fetch_costs_are_linear(layout.boundaries, layout.segment_count(), last.span, charge)
  }
}

proof fn fetch_costs_are_linear(boundaries: [Int], count: Int, wanted: Span, charge: Int) {
  claim fetch_costs(boundaries, count, wanted, charge)
    == fetch_costs(boundaries, count, wanted, 0) + charge * fetch_count(boundaries, count, wanted)
  decreases count

  if count > 0 {
    fetch_costs_are_linear(boundaries, count - 1, wanted, charge)
  }
}
