// These tests break each rule in `State.rules` on purpose, since the routes never do.

const key = FileKey { publisher: "ann", name: "film" }

fn file_with(id: Str) -> File { File(Content { id, size: 10, sha256: "hash" }) }

fn cut_at(offset: Offset) -> Layout {
  layout.with_boundaries([0, offset, 10]) else panic("the offset is inside the file")
}

fn proposal_for(layout: Layout) -> Proposal { Proposal { id: "id", layout, charge: 1 } }

// A State with one file, a read of its first half, and a proposal to cut it in half.
fn state_with(file: File = file_with("first")) -> State {
  var state = State {}
  state.files.insert(key, file)
  state.requests.insert((key, 0, 0, 5), 1)
  state.proposals.insert(key, proposal_for(cut_at(5)))
  state
}

// The numbers are those of the roles in access.stet.
table Caller | role: Int {
  ann        | 1
  bo         | 1
  edge       | 2
  olga       | 3
}

// Returns the first rule that this edit breaks, at the epoch.
fn broken_rule(
  make_edit: fn(edit State),
  before: State = state_with(),
  by: Caller = :olga,
) -> Text? {
  var after = copy before, tx = saved_state.fake_tx(by.name, Moment.epoch(), by.role)
  make_edit(edit after)
  saved_state.run_rules(before, after, edit tx)
  tx.broken_rule.map(broken => Text(broken.text()))
}

test "a file is never replaced or removed" {
  rule = "a file is never replaced or removed"
  expect broken_rule(state => state.files.put(key, file_with("second"))) == rule
  expect broken_rule(state => state.files.remove(key)) == rule
}

const other_key = FileKey { ..key, name: "other" }

fn hashes_for(block: Str) -> Hashes { Frozen.of([blocks.hash_of(block)]) }

fn add_other_file(edit state: State) {
  state.files.insert(other_key, file_with("new"))
  state.hashes.insert(other_key, hashes_for("0123456789"))
}

test "only its publisher adds a file" {
  by = each(Caller.all)
  rule = if by == :ann { none } else { some("only its publisher adds a file") }
  expect broken_rule(add_other_file, by: by) == rule
  expect broken_rule(state => state.hashes.insert(key, hashes_for("0123456789")), by: by) == rule
}

test "a new file has hashes, and hashes never change" {
  rule = "a new file has hashes, and hashes never change"
  expect broken_rule(state => state.files.insert(other_key, file_with("new")), by: :ann) == rule
  expect broken_rule(state => state.hashes.insert(other_key, hashes_for("a")), by: :ann) == rule

  var before = state_with()
  add_other_file(edit before)
  expect broken_rule(state => state.hashes.put(other_key, hashes_for("a")), before, :ann) == rule
  expect broken_rule(state => state.hashes.remove(other_key), before, :ann) == rule
}

// A file whose first layout was replaced a minute before the epoch, and retires `seconds` after it.
fn file_retiring_in(seconds: Int) -> File {
  var file = file_with("first")
  file.history.publish(cut_at(5), Moment.from_seconds(-60), Moment.from_seconds(seconds)) catch _ {
    panic("the layout is new")
  }

  file
}

const stays_until_retirement = "a layout stays until its announced retirement"

test "a layout that's replaced has to retire in the future" {
  expect broken_rule(state => state.files.put(key, file_retiring_in(1))) is none
  expect broken_rule(state => state.files.put(key, file_retiring_in(0))) == stays_until_retirement
}

test "an announced retirement never moves" {
  moved = file_retiring_in(each(59, 61))
  expect broken_rule(state => state.files.put(key, moved), state_with(file_retiring_in(60)))
    == stays_until_retirement
}

// Cutting in half saves 5 on a read of the first half, and costs 1 more on each read of the whole.
fn state_with_whole_reads(count: RequestCount) -> State {
  var state = state_with()
  state.requests.put((key, 0, 0, 10), count)
  state
}

fn propose_again(edit state: State) {
  state.proposals.put(key, Proposal { ..proposal_for(cut_at(5)), id: "another" })
}

fn publish(edit state: State) { state.files.put(key, file_retiring_in(1)) }

test "a proposal that's saved costs no more than the current layout" {
  expect broken_rule(propose_again, state_with_whole_reads(each(4, 5))) is none
  expect broken_rule(propose_again, state_with_whole_reads(6))
    == "a new proposal costs no more than the current layout"
}

const costs_no_more = "a new layout is proposed or restored, and costs no more"

test "a new layout costs no more than the one that it replaces" {
  expect broken_rule(publish, state_with_whole_reads(each(4, 5))) is none
  expect broken_rule(publish, state_with_whole_reads(6)) == costs_no_more
}

test "a layout that the file has never had has to be its proposal" {
  var before = state_with()
  before.proposals.put(key, proposal_for(cut_at(4)))
  expect broken_rule(publish, before) == costs_no_more

  before.proposals.remove(key)
  expect broken_rule(publish, before) == costs_no_more
}

// Makes the file's first layout, which is one segment, current again.
fn restore(edit state: State) {
  var file = state.files.get(key) else panic("the file is there")
  file.history.publish(layout.evenly_cut(10), Moment.epoch(), Moment.from_seconds(60)) catch _ {
    panic("the file has been cut in half")
  }

  state.files.put(key, file)
}

// At a high charge, a read of the whole makes up for what the first layout wastes.
fn state_worth_restoring(retires_in: Int = 1) -> State {
  var state = state_with(file_retiring_in(retires_in))
  state.requests.put((key, 0, 0, 10), 1)
  state
}

test "a layout comes back only until it retires" {
  expect broken_rule(restore, state_worth_restoring(retires_in: 1)) is none
  expect broken_rule(restore, state_worth_restoring(retires_in: 0)) == costs_no_more
}

test "a layout that's dearer at every charge doesn't come back" {
  expect broken_rule(restore, state_with(file_retiring_in(1))) == costs_no_more
}

test "a proposal for a retiring layout is still held to its own charge" {
  var before = state_worth_restoring()
  before.proposals.put(key, proposal_for(layout.evenly_cut(10)))
  broken = broken_rule(state => {
    restore(edit state)
    state.proposals.remove(key)
  }, before)

  expect broken == costs_no_more
}

test "a change can't both record requests and publish a layout that ignores them" {
  broken = broken_rule(state => {
    state.requests.put((key, 0, 0, 10), 6)
    publish(edit state)
  }, state_with_whole_reads(5))

  expect broken == costs_no_more
}

test "requests are dropped only with the whole record" {
  (before, rule) = (state_with_whole_reads(5), "requests are dropped only with the whole record")
  expect broken_rule(state => state.requests.put((key, 0, 0, 10), 4), before, :edge) == rule
  expect broken_rule(state => state.requests.remove((key, 0, 0, 10)), before) == rule
}

fn clear(edit state: State) {
  state.records.put(key, Records { latest: state.latest_record(key) + 1, sweep_at: none })
  state.proposals.remove(key)
}

test "a change can't both clear the record and publish a layout" {
  broken = broken_rule(state => {
    clear(edit state)
    publish(edit state)
  }, state_with_whole_reads(5))

  expect broken == costs_no_more
}

test "no layout is proposed or published without requests" {
  rule = "no layout is proposed or published without requests"
  var cleared = state_with()
  clear(edit cleared)
  expect broken_rule(propose_again, cleared) == rule

  propose_again(edit cleared)
  expect broken_rule(publish, cleared) == rule
  expect broken_rule(state => state.records.put(key, Records { latest: 1, sweep_at: none })) == rule

  var recut = state_worth_restoring()
  clear(edit recut)
  expect broken_rule(restore, recut) == rule
}

test "a record starts empty, and never comes back once it's cleared" {
  var before = state_with_whole_reads(5)
  clear(edit before)
  rule = "a record starts empty, and never comes back once it's cleared"
  expect broken_rule(state => state.records.remove(key), before) == rule
  expect broken_rule(state => state.requests.put((key, each(0, 2), 0, 1), 1), before, :edge) == rule
  expect broken_rule(state => state.requests.put((key, 1, 0, 1), 1), before, :edge) is none
}

fn add_ranges(edit state: State, count: Int) {
  for start in 0..count { state.requests.put((key, 0, start, start + 1), 1) }
}

test "a change adds or removes only a few ranges" {
  count = each(max_ranges_at_once, max_ranges_at_once + 1)
  rule = if count > 10_000 { some("a change adds or removes only a few ranges") } else { none }
  expect broken_rule(state => add_ranges(edit state, count), by: :edge) == rule

  var before = State {}
  add_ranges(edit before, count)
  clear(edit before)
  expect broken_rule(state => { _ = state.requests.remove_range(:under(key)) }, before) == rule
}

test "only edges record requests, and only operators clear them" {
  (before, by) = (state_with_whole_reads(5), each(Caller.all))
  rule = some("only edges record requests, and only operators clear them")
  expect broken_rule(state => state.requests.put((key, 0, 0, each(1, 10)), 6), before, by)
    == if by == :edge { none } else { rule }
  expect broken_rule(clear, before, by) == if by == :olga { none } else { rule }
}

test "only operators change layouts and proposals" {
  by = each(Caller.all)
  rule = if by == :olga { none } else { some("only operators change layouts and proposals") }
  expect broken_rule(publish, by: by) == rule
  expect broken_rule(restore, state_worth_restoring(), by) == rule
  expect broken_rule(propose_again, by: by) == rule
  expect broken_rule(state => state.proposals.remove(key), by: by) == rule
}

test "only operators change the ceiling" {
  by = each(Caller.all)
  rule = if by == :olga { none } else { some("only operators change the ceiling") }
  before = State { ..state_with(), ceiling: 8 << 20 }
  expect broken_rule(state => { state.ceiling = 4 << 20 }, by: by) == rule
  expect broken_rule(state => { state.ceiling = each(none, some(16 << 20)) }, before, by) == rule
}

test "a new layout or proposal is under the ceiling" {
  (size, largest) = (12 << 20, (8 << 20) + 1)
  first = File(Content { id: "large", size, sha256: "hash" })
  uneven = layout.with_boundaries([0, 5, largest + 5, size]) else panic("they rise")
  var before = state_with(first), recut = copy first
  before.proposals.put(key, proposal_for(uneven))
  recut.history.publish(uneven, Moment.epoch(), Moment.from_seconds(1))

  before.ceiling = each(largest - 1, largest)
  rule = if before.ceiling == largest {
    none
  } else {
    some("a new layout or proposal is under the ceiling")
  }

  another = Proposal { ..proposal_for(uneven), id: "another" }
  expect broken_rule(state => state.proposals.put(key, another), before) == rule
  expect broken_rule(state => state.files.put(key, recut), before) == rule

  // What's already there doesn't stop the ceiling from being lowered.
  before.files.put(key, recut)
  expect broken_rule(state => { state.ceiling = 4 << 20 }, before) is none
}
