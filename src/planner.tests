import random
import ./cost { max_fetch_charge, max_requests }

// What a segment adds to a layout's cost, from the spec's words: each request that overlaps it pays
// the charge, and for the bytes of it that it didn't want.
fn plain_segment_cost(start: Int, end: Int, demands: [Demand], charge: Int) -> Int {
  demands.sum(demand => {
    wanted = min(end, demand.span.end) - max(start, demand.span.start)
    if wanted > 0 { demand.count * (end - start - wanted + charge) } else { 0 }
  })
}

fn plain_cost(boundaries: [Offset], demands: [Demand], charge: Int) -> Int {
  var total = 0
  for i in 1..boundaries.size {
    total += plain_segment_cost(boundaries[i - 1], boundaries[i], demands, charge)
  }

  total
}

const impossible = Int.max_value()

// Returns the least cost with 1 segment, with 2 and so on, by trying every last segment that fits.
fn plain_least_costs(
  offsets: [Int],
  demands: [Demand],
  charge: Int,
  max_size: Int = max_file_size,
) -> List<Int> {
  costs = offsets.map(start => offsets.map(end => {
    if end - start > max_size {
      impossible
    } else {
      plain_segment_cost(start, end, demands, charge)
    }
  }))

  var to_reach = copy costs[0], least = List<Int>()
  for count in 1..offsets.size {
    least.push(to_reach[offsets.size - 1])
    for end in reverse count + 1..offsets.size {
      to_reach[end] = impossible
      for start in count..end {
        if to_reach[start] == impossible or costs[start][end] == impossible { continue }
        to_reach[end] = min(to_reach[end], to_reach[start] + costs[start][end])
      }
    }
  }

  least
}

fn endpoints(size: Offset, demands: [Demand]) -> List<Int> {
  var offsets: List<Int> = [0, size]
  for demand in demands { offsets.extend([demand.span.start, demand.span.end]) }
  Set.of(offsets).keys().sorted()
}

// Compares the planner, at every limit, with the best layouts that are cut at any of `offsets`.
fn expect_cheapest(size: Offset, offsets: [Int], demands: [Demand], charge: FetchCharge) {
  least = plain_least_costs(offsets, demands, charge)
  observed = endpoints(size, demands)
  for limit in 1..=least.size {
    found = cheapest_layout(layout.evenly_cut(size), demands, charge, limit, none)
    total = plain_cost(found.boundaries, demands, charge)
    expect total == least[..limit].min()
    expect least.find(total) == found.segment_count() - 1
    expect found.boundaries.all(boundary => observed.has(boundary))
  }
}

fn demand(start: Int, end: Int, count: Int) -> Demand {
  Demand { span: Span { start, end }, count }
}

type Small = Int where 0 <= it < 16

test "no layout is cheaper, even one that's cut between the endpoints" (
  ranges: [(Small, Small, Small)],
  charge: Small,
) {
  demands = ranges.map(((a, b, count)) => demand(min(a, b), max(a, b) + 1, count + 1))
  expect_cheapest(16, List.filled_by(17, i => i), demands, charge)
}

// Equal counts and short ranges make many ties, which is where the limit is hardest to meet.
test "the planner matches a plain search on a hundred endpoints" {
  (size, longest, most) = each((120, 3, 1), (120, 40, 2), (1 << 30, 1 << 26, 1000))
  charge = each(0, 1, 7, 1 << 20)
  var rng = random.new(u64(each(0..8)))
  demands = List.filled_by(50, _ => {
    start = rng.below(size - longest)
    demand(start, start + 1 + rng.below(longest), 1 + rng.below(most))
  })

  expect_cheapest(size, endpoints(size, demands), demands, charge)
}

test "the limit is met when every cut saves the same" {
  demands = List.filled_by(20, i => demand(i * 10, i * 10 + 10, 1))
  expect_cheapest(200, endpoints(200, demands), demands, each(0, 3))
}

test "a popular header and index get segments of their own" {
  demands = [demand(0, 100, 50), demand(9_900, 10_000, 40), demand(0, 10_000, 1)]
  first = layout.evenly_cut(10_000)
  expect cheapest_layout(first, demands, 10, 8, none).boundaries == [0, 100, 9_900, 10_000]
  expect cheapest_layout(first, demands, 10, 2, none).boundaries == [0, 100, 10_000]
  expect cheapest_layout(first, demands, 1_000_000, 8, none).boundaries == [0, 10_000]
}

test "the largest file, counts and charge don't overflow" {
  size = max_file_size
  spans = [(0, 1), (1, size - 1), (size / 2, size), (size - 1, size)]
  demands = spans.map(((start, end)) => demand(start, end, max_requests / 4))
  expect_cheapest(size, endpoints(size, demands), demands, each(0, max_fetch_charge))
}

// The layout that's cut at these places, which may come in any order.
fn cut_at(size: Offset, cuts: [Int]) -> Layout {
  offsets: List<Int> = [0, size]
  layout.with_boundaries(Set.of(offsets + cuts).keys().sorted().map(cut => Offset(cut)))
    else panic("the cuts are inside the file")
}

// Compares the planner, at every segment limit, with the best layouts that fit and are cut at an
// endpoint, a multiple of the size limit or a current boundary.
fn expect_cheapest_within(
  max_size: SizeLimit,
  current: Layout,
  demands: [Demand],
  charge: FetchCharge,
) {
  size = current.file_size()
  var allowed = Set.of(endpoints(size, demands))
  for multiple in 0..size by max_size { allowed.add(multiple) }
  for boundary in current.boundaries { allowed.add(boundary) }

  least = plain_least_costs(allowed.keys().sorted(), demands, charge, max_size)
  for limit in 1..=least.size {
    is_possible = least[..limit].min() != impossible
    expect is_possible == (segments_needed(size, max_size) <= limit)
    if not is_possible { continue }

    found = cheapest_layout(current, demands, charge, limit, max_size)
    total = plain_cost(found.boundaries, demands, charge)
    expect total == least[..limit].min()
    expect least.find(total) == found.segment_count() - 1
    expect found.boundaries.all(boundary => allowed.has(boundary))
    expect found.segments().all(span => span.end - span.start <= max_size)
    if current.segments().all(span => span.end - span.start <= max_size)
        and current.segment_count() == found.segment_count()
        and plain_cost(current.boundaries, demands, charge) == total {
      expect found == current
    }
  }
}

test "under a size limit, no layout that's cut at the allowed places is cheaper" (
  ranges: [(Small, Small, Small)],
  cuts: [Small],
  charge: Small,
) {
  demands = ranges.map(((a, b, count)) => demand(min(a, b), max(a, b) + 1, count + 1))
  current = cut_at(16, cuts.map(cut => Int(cut)))
  for max_size in 1..=17 { expect_cheapest_within(max_size, current, demands, charge) }
}

test "under a size limit, the planner matches a plain search on a hundred places" {
  (size, longest, most) = each((120, 3, 1), (120, 40, 2), (1 << 30, 1 << 26, 1000))
  charge = each(0, 1, 1 << 20)
  var rng = random.new(u64(each(0..8)))

  // Reads that stop part of the way leave a stretch that only the other cuts can split.
  read_up_to = longest + 1 + rng.below(size - longest)
  demands = List.filled_by(40, _ => {
    start = rng.below(read_up_to - longest)
    demand(start, start + 1 + rng.below(longest), 1 + rng.below(most))
  })

  current = cut_at(size, List.filled_by(rng.below(20), _ => rng.below(size)))
  expect_cheapest_within(size / (2 + rng.below(30)), current, demands, charge)
}

test "both limits are met when every cut saves the same" {
  demands = List.filled_by(20, i => demand(i * 10, i * 10 + 10, 1))
  expect_cheapest_within(each(7, 10, 25, 40, 199), cut_at(200, []), demands, each(0, 3))
}

test "the current layout wins a tie, but only under a size limit that it fits" {
  demands = [demand(0, 100, 10)]
  current = cut_at(1000, [100, each(500, 550, 600)])
  expect cheapest_layout(current, demands, 5, 8, 500) == current
  expect cheapest_layout(current, demands, 5, 8, 900).boundaries == [0, 100, 1000]

  whole = [demand(0, 1000, 1), demand(0, 300, 1), demand(700, 1000, 1)]
  even = cut_at(1000, [500])
  expect cheapest_layout(even, whole, 0, 2, 1000) == even
  expect cheapest_layout(even, whole, 0, 2, none) != even
}

// A penalty for each of these segments adds up to more than an Int holds.
test "the largest file, counts and charge don't overflow under a size limit" {
  first = layout.evenly_cut(max_file_size)
  demands = [demand(1, each(2, max_file_size - 1), max_requests)]
  expect cheapest_layout(first, demands, each(0, max_fetch_charge), max_segments, 4 << 20) == first

  size = max_file_size
  spans = [(0, 1), (1, size - 1), (size / 2 - 1, size), (size - 1, size)]
  mixed = spans.map(((start, end)) => demand(start, end, max_requests / 4))
  expect_cheapest_within(size / 16, cut_at(size, []), mixed, max_fetch_charge)
}
