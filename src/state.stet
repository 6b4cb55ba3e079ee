// The stored data. The rules that every change to it follows are in state_rules.stet.
part state_rules

import error
import server/saved_state { Tx }
import server/store
import ./access
import ./blocks { Hashes }
import ./cost { cost_of, total_cost, Demand, FetchCharge, RequestCount }
import ./history { History }
import ./layout { Ceiling, Layout, Offset, SizeLimit, Span }

// A name goes into a URL's path as it is.
pub type Name = Text where is_name(it)

pub const name_rule: Literal =
  "must be 1 to 200 letters, digits, dots, dashes or underscores, and not begin with a dot"

fn is_name(text: Str) -> Bool {
  1 <= text.size <= 200
    and not text.starts_with(".")
    and text.bytes.all(byte => byte.is_letter() or byte.is_digit() or byte is '.' | '-' | '_')
}

pub data FileKey { publisher: Name, name: Name }
pub FileKey is Ordered

// `id` names the bytes in contents.stet.
pub data Content { id: Text, size: Offset, sha256: Text }

pub data File { content: Content, history: History }
  where history.current.layout.file_size() == content.size

pub fn File.new(content: Content) -> File {
  File { content, history: History(layout.evenly_cut(content.size)) }
}

pub data FileIndexes { publisher: store.Index<Text> }

pub FileIndexes is store.Indexes<FileKey, File> {
  fn add_keys(edit self, key: FileKey, file: File) {
    @publisher.add_amount(key.publisher, file.content.size)
  }
}

// The most distinct ranges that are recorded for one file.
pub const max_ranges = 100_000

// The most distinct ranges that one change adds or removes. Other writers wait for a change, and
// one that needs too much time or memory is refused however often it's tried.
pub const max_ranges_at_once = 10_000

// A file's records are numbered from 0, and only the latest counts. A clear starts the next one,
// and removes the first of the old rows. If that leaves any, a job removes them from `sweep_at` on.
pub data Records { latest: Size, sweep_at: Moment? }

pub data RecordIndexes { sweeps: store.Due }

pub RecordIndexes is store.Indexes<FileKey, Records> {
  fn add_keys(edit self, _key: FileKey, records: Records) { @sweeps.add(records.sweep_at) }
}

// A file, the number of one of its records, and the start and end of a range in it.
pub type RangeKey = (FileKey, Size, Offset, Offset)

// Upgrades a key that was saved before records were numbered. The store calls it as it opens such
// data, and all of a file's ranges then become its record 0.
fn in_first_record(key: (FileKey, Offset, Offset)) -> RangeKey? { (key.0, 0, key.1, key.2) }

// A file has at most one proposal. Its id tells it from the one that it replaced, and `size_limit`
// is the one that it was planned under.
pub data Proposal { id: Text, layout: Layout, charge: FetchCharge, size_limit: SizeLimit? = none }
  where layout.fits(size_limit)

pub type State {
  pub files: store.Table<FileKey, File, store.InMemory, FileIndexes> = store.Table(),
  // A file that was stored before hashes were kept has none, until it's uploaded again.
  pub hashes: store.Table<FileKey, Hashes> = store.Table(),
  pub records: store.Table<FileKey, Records, store.InMemory, RecordIndexes> = store.Table(),
  pub requests: store.Table<RangeKey, RequestCount> = store.Table(),
  // The total of each latest record that has had a report since the start. An index could keep
  // these, but would double the records' memory.
  pub request_totals: store.Table<FileKey, Int, store.Unsaved> = store.Table(),
  pub proposals: store.Table<FileKey, Proposal> = store.Table(),
  // Layouts and proposals from before it was set may be over it.
  pub ceiling: Ceiling? = none,
}

pub State is store.Tables { requests as store.key_version(2, by: in_first_record) }

pub const database = saved_state.Database<State>.new()

// Fails with 404 if there's no such file.
pub fn State.file(self, key: FileKey) -> File { error.found(@files.get(key)) }

pub fn State.hashes_of(self, key: FileKey) -> Hashes? {
  claim result == @hashes.row(key)

  @hashes.get(key)
}

// The number of the record that counts.
pub fn State.latest_record(self, key: FileKey) -> Size { @records.get(key)?.latest else 0 }

pub fn State.has_requests(self, key: FileKey) -> Bool {
  claim result == any start: Offset, end: Offset { @recorded(key, start, end) > 0 }

  @requests.count_under((key, @latest_record(key))) > 0
}

// How many requests are recorded for a range of a file.
pub spec fn State.recorded(self, key: FileKey, start: Offset, end: Offset) -> Int {
  @requests.row((key, @latest_record(key), start, end)) else 0
}

// No record has rows before it's started. `State.rules` keeps this true.
pub spec fn State.is_valid(self) -> Bool {
  every place: RangeKey {
    @requests.row(place) is none or place.1 <= @latest_record(place.0)
  }
}

pub proof fn new_state_is_valid() { claim State {}.is_valid() }

pub fn State.demands(self, key: FileKey) -> List<Demand> {
  // It has each range that's recorded for this file, once and with its count, and nothing else.
  claim every demand in result {
    @recorded(key, demand.span.start, demand.span.end) == demand.count
  }

  claim every start: Offset, end: Offset {
    if @recorded(key, start, end) > 0 {
      result.any(demand => demand.span.start == start and demand.span.end == end)
    }
  }

  claim every j in 0..result.size {
    every i in 0..j { result[i].span != result[j].span }
  }

  record_number = @latest_record(key)

  // A list of the rows themselves would have a copy of the file's name for each range.
  var found = List<Demand>()
  for row in @requests.all().under((key, record_number)) {
    invariant every place: RangeKey {
      _rest.rows_left().get(place) is none or (place.0 == key and place.1 == record_number)
    }

    // Each recorded range has been found, or is still to come, and none is both.
    invariant every demand in found {
      @recorded(key, demand.span.start, demand.span.end) == demand.count
        and _rest.rows_left().get((key, record_number, demand.span.start, demand.span.end)) is none
    }

    invariant every from: Offset, to: Offset {
      if @recorded(key, from, to) > 0 {
        _rest.rows_left().get((key, record_number, from, to)) is not none
          or found.any(demand => demand.span.start == from and demand.span.end == to)
      }
    }

    invariant every j in 0..found.size {
      every i in 0..j { found[i].span != found[j].span }
    }

    (_, _, start, end) = row.key()
    prove identical(row.key(), (key, record_number, start, end))
    found.push(Demand { span: Span { start, end }, count: row.value() })
  }

  found
}
