const mib = 1 << 20

expect evenly_cut(0).segments().is_empty()
expect evenly_cut(1).boundaries == [0, 1]
expect evenly_cut(8 * mib).boundaries == [0, 4 * mib, 8 * mib]
expect evenly_cut(8 * mib + 1).boundaries == [0, 4 * mib, 8 * mib, 8 * mib + 1]
expect evenly_cut(max_file_size).segment_count() == max_segments

expect evenly_cut(0).largest_segment() == 0

test "the largest segment is found wherever it is" {
  layout = with_boundaries(each([0, 7], [0, 7, 8, 10], [0, 1, 8, 10], [0, 1, 3, 10], [0, 7, 14]))
    else panic("they rise")
  expect layout.largest_segment() == 7
  expect layout.fits(none) and layout.fits(7) and not layout.fits(6)
}

test "boundaries have to rise from 0" {
  expect with_boundaries([0, 3, 10]) is not none
  expect with_boundaries(each([], [1, 3], [0, 3, 3], [0, 5, 3])) is none
  expect with_boundaries(List.filled_by(max_segments + 2, i => i)) is none
}

test "a layout has only its own segments" {
  layout = with_boundaries([0, 3, 10]) else panic("they rise")
  start = each(0..11)
  end = each(start + 1..12)
  expect layout.has(Span { start, end }) == ((start, end) is (0, 3) | (3, 10))
}
