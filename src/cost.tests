import ./layout { max_file_size, max_segments, Offset }

fn cut_at(take boundaries: List<Offset>) -> Layout {
  layout.with_boundaries(boundaries) else panic("the boundaries rise from 0")
}

fn demand(start: Offset, end: Offset, count: RequestCount) -> Demand {
  Demand { span: Span { start, end }, count }
}

test "a request pays for each segment that it overlaps, and not for one that it only touches" {
  thirds = cut_at([0, 10, 20, 30])
  expect cost_of(thirds, [], 5)
    == Cost { wasted_bytes: 0, fetches: 0, total: 0, largest_segment: 10 }
  expect cost_of(thirds, [demand(10, 20, 1)], 5)
    == Cost { wasted_bytes: 0, fetches: 1, total: 5, largest_segment: 10 }
  expect cost_of(thirds, [demand(9, 21, 2)], 5)
    == Cost { wasted_bytes: 36, fetches: 6, total: 66, largest_segment: 10 }
}

test "the largest costs fit" {
  whole_file = [demand(0, max_file_size, max_requests)]
  expect cost_of(layout.evenly_cut(max_file_size), whole_file, max_fetch_charge).total
    == max_requests * max_segments * max_fetch_charge
  expect cost_of(cut_at([0, max_file_size]), [demand(0, 1, max_requests)], 0).total
    == max_requests * (max_file_size - 1)
}

test "only the segments that changed are refilled, and a dearer layout has no comparison" {
  (coarse, fine) = (cut_at([0, 10, 30]), cut_at([0, 10, 15, 30]))
  demands = [demand(10, 15, 2)]
  expect compare(coarse, fine, demands, 5) is some(Comparison { savings: 30, refill_bytes: 20, .. })
  expect compare(fine, fine, demands, 5) is some(Comparison { savings: 0, refill_bytes: 0, .. })
  expect compare(fine, coarse, demands, 5) is none
}

test "a layout with fewer fetches is no dearer only if the highest charge makes up for its waste" {
  extra = each(0, 1)
  size = max_fetch_charge + 2 + extra
  (fine, coarse) = (cut_at([0, 1, 2, size]), cut_at([0, size]))
  expect is_ever_no_dearer(fine, coarse, [demand(0, 2, 1)]) == (extra == 0)
  expect is_ever_no_dearer(coarse, fine, [demand(0, size, 1)])
}
