import random
import ./cost { max_fetch_charge, max_requests }
import ./layout { max_file_size }

// What a segment adds to a layout's cost, from the spec's words: each request that overlaps it pays
// the charge, and for the bytes of it that it didn't want.
fn plain_segment_cost(start: Int, end: Int, demands: [Demand], charge: Int) -> Int {
  demands.sum(demand => {
    wanted = min(end, demand.span.end) - max(start, demand.span.start)
    if wanted > 0 { demand.count * (end - start - wanted + charge) } else { 0 }
  })
}

fn plain_cost(boundaries: [Offset], demands: [Demand], charge: Int) -> Int {
  var total = 0
  for i in 1..boundaries.size {
    total += plain_segment_cost(boundaries[i - 1], boundaries[i], demands, charge)
  }

  total
}

// Returns the least cost with 1 segment, with 2 and so on, by trying every last segment.
fn plain_least_costs(offsets: [Int], demands: [Demand], charge: Int) -> List<Int> {
  costs = offsets.map(start => offsets.map(end => plain_segment_cost(start, end, demands, charge)))
  var to_reach = copy costs[0], least = List<Int>()
  for count in 1..offsets.size {
    least.push(to_reach[offsets.size - 1])
    for end in reverse count + 1..offsets.size {
      to_reach[end] = Int.max_value()
      for start in count..end {
        to_reach[end] = min(to_reach[end], to_reach[start] + costs[start][end])
      }
    }
  }

  least
}

fn endpoints(size: Offset, demands: [Demand]) -> List<Int> {
  var offsets: List<Int> = [0, size]
  for demand in demands { offsets.extend([demand.span.start, demand.span.end]) }
  Set.of(offsets).keys().sorted()
}

// Compares the planner, at every limit, with the best layouts that are cut at any of `offsets`.
fn expect_cheapest(size: Offset, offsets: [Int], demands: [Demand], charge: FetchCharge) {
  least = plain_least_costs(offsets, demands, charge)
  observed = endpoints(size, demands)
  for limit in 1..=least.size {
    found = cheapest_layout(size, demands, charge, limit)
    total = plain_cost(found.boundaries, demands, charge)
    expect total == least[..limit].min()
    expect least.find(total) == found.segment_count() - 1
    expect found.boundaries.all(boundary => observed.has(boundary))
  }
}

fn demand(start: Int, end: Int, count: Int) -> Demand {
  Demand { span: Span { start, end }, count }
}

type Small = Int where 0 <= it < 16

test "no layout is cheaper, even one that's cut between the endpoints" (
  ranges: [(Small, Small, Small)],
  charge: Small,
) {
  demands = ranges.map(((a, b, count)) => demand(min(a, b), max(a, b) + 1, count + 1))
  expect_cheapest(16, List.filled_by(17, i => i), demands, charge)
}

// Equal counts and short ranges make many ties, which is where the limit is hardest to meet.
test "the planner matches a plain search on a hundred endpoints" {
  (size, longest, most) = each((120, 3, 1), (120, 40, 2), (1 << 30, 1 << 26, 1000))
  charge = each(0, 1, 7, 1 << 20)
  var rng = random.new(u64(each(0..8)))
  demands = List.filled_by(50, _ => {
    start = rng.below(size - longest)
    demand(start, start + 1 + rng.below(longest), 1 + rng.below(most))
  })

  expect_cheapest(size, endpoints(size, demands), demands, charge)
}

test "the limit is met when every cut saves the same" {
  demands = List.filled_by(20, i => demand(i * 10, i * 10 + 10, 1))
  expect_cheapest(200, endpoints(200, demands), demands, each(0, 3))
}

test "a popular header and index get segments of their own" {
  demands = [demand(0, 100, 50), demand(9_900, 10_000, 40), demand(0, 10_000, 1)]
  expect cheapest_layout(10_000, demands, 10, 8).boundaries == [0, 100, 9_900, 10_000]
  expect cheapest_layout(10_000, demands, 10, 2).boundaries == [0, 100, 10_000]
  expect cheapest_layout(10_000, demands, 1_000_000, 8).boundaries == [0, 10_000]
}

test "the largest file, counts and charge don't overflow" {
  size = max_file_size
  spans = [(0, 1), (1, size - 1), (size / 2, size), (size - 1, size)]
  demands = spans.map(((start, end)) => demand(start, end, max_requests / 4))
  expect_cheapest(size, endpoints(size, demands), demands, each(0, max_fetch_charge))
}
