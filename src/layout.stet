// How a file is cut into segments.
import json { Json }
import server/store

pub const max_file_size = 16 << 30
pub const max_segments = 4096

// The largest file is `max_segments` of these.
const first_segment_size = 4 << 20

// A position in a file, or a file's size.
pub type Offset = Int where 0 <= it <= max_file_size

// The most bytes that a segment may have.
pub type SizeLimit = Int where 1 <= it <= max_file_size

// A size limit for the whole service. It's never so low that a new file wouldn't fit.
pub type Ceiling = Int where first_segment_size <= it <= max_file_size

// The bytes from `start` up to, but not including, `end`.
pub data Span is Json { start: Offset, end: Offset } where start < end

// Each segment runs from one boundary to the next, so there can be no gap and no overlap. An empty
// file has the one boundary 0, and no segments.
pub type Layout { pub readonly boundaries: List<Offset> }
  claim are_boundaries(@boundaries)

pub Layout is store.Row
pub Layout is Equal

fn are_boundaries(offsets: [Offset]) -> Bool {
  1 <= offsets.size <= max_segments + 1
    and offsets[0] == 0
    and every i in 1..offsets.size { offsets[i - 1] < offsets[i] }
}

// Returns none unless the boundaries rise from 0.
pub fn with_boundaries(take boundaries: List<Offset>) -> Layout? {
  if are_boundaries(boundaries) { Layout { boundaries } } else { none }
}

// The layout of a file that has just been uploaded.
pub fn evenly_cut(file_size: Offset) -> Layout {
  claim result.file_size() == file_size and result.fits(first_segment_size)

  count = file_size.ceil_div(first_segment_size)
  Layout { boundaries: List.filled_by(count + 1, i => min(i * first_segment_size, file_size)) }
}

pub fn Layout.file_size(self) -> Offset { @boundaries[@boundaries.size - 1] }

pub fn Layout.segment_count(self) -> Int { @boundaries.size - 1 }

pub fn Layout.segment(self, index: Int) -> Span {
  require 0 <= index < @segment_count()

  Span { start: @boundaries[index], end: @boundaries[index + 1] }
}

pub fn Layout.segments(self) -> List<Span> {
  claim result.size == @segment_count()
  claim every i in 0..result.size { result[i] == @segment(i) }

  List.filled_by(@segment_count(), i => @segment(i))
}

// The size of the largest segment, or 0 for an empty file.
pub fn Layout.largest_segment(self) -> Offset {
  claim every i in 1..@boundaries.size { @boundaries[i] - @boundaries[i - 1] <= result }
  claim result == 0
    or any i in 1..@boundaries.size { @boundaries[i] - @boundaries[i - 1] == result }

  var largest = 0
  for i in 1..@boundaries.size { largest = max(largest, @boundaries[i] - @boundaries[i - 1]) }
  largest
}

pub fn Layout.fits(self, limit: SizeLimit?) -> Bool {
  claim result == every i in 1..@boundaries.size {
    if limit is some(bytes) { @boundaries[i] - @boundaries[i - 1] <= bytes }
  }

  bytes = limit else return true
  @largest_segment() <= bytes
}

// Returns the index of the segment that holds a byte.
pub fn Layout.index_at(self, offset: Offset) -> Int {
  require offset < @file_size()
  claim 0 <= result < @segment_count()
  claim @boundaries[result] <= offset < @boundaries[result + 1]

  @boundaries.partition_point(boundary => boundary <= offset) - 1
}

pub fn Layout.has(self, span: Span) -> Bool {
  claim result == any i in 0..@segment_count() { @segment(i) == span }

  span.start < @file_size() and @segment(@index_at(span.start)) == span
}

pub spec fn joined(file: [u8], segments: [Span]) -> [u8] {
  last = segments.last() else return []
  joined(file, segments[..segments.size - 1]) + (file.slice(last.start, last.end) else [])
}

// Every layout's segments join into exactly the original file.
pub proof fn segments_join_into_the_file(layout: Layout, file: [u8]) {
  require file.size == layout.file_size()
  claim joined(file, layout.segments()) == file

  first_segments_join(layout, file, layout.segments(), layout.segment_count())
}

proof fn first_segments_join(layout: Layout, file: [u8], segments: [Span], count: Int) {
  require file.size == layout.file_size(), 0 <= count <= segments.size == layout.segment_count()
  require every i in 0..segments.size { segments[i] == layout.segment(i) }
  claim joined(file, segments[..count]) == file[..layout.boundaries[count]]
  decreases count

  if count > 0 { first_segments_join(layout, file, segments, count - 1) }
}
