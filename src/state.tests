// These tests break each rule in `State.rules` on purpose, since the routes never do.

const key = FileKey { publisher: "ann", name: "film" }

fn file_with(id: Str) -> File { File(Content { id, size: 10, sha256: "hash" }) }

fn cut_at(offset: Offset) -> Layout {
  layout.with_boundaries([0, offset, 10]) else panic("the offset is inside the file")
}

fn proposal_for(layout: Layout) -> Proposal { Proposal { id: "id", layout, charge: 1 } }

// A State with one file, and a proposal to cut that in half.
fn state_with(file: File = file_with("first")) -> State {
  var state = State {}
  state.files.insert(key, file)
  state.proposals.insert(key, proposal_for(cut_at(5)))
  state
}

// Returns whether the rules allow this edit, at the epoch.
fn is_allowed(make_edit: fn(edit State), before: State = state_with()) -> Bool {
  var after = copy before, tx = saved_state.fake_tx("ann", Moment.epoch())
  make_edit(edit after)
  saved_state.run_rules(before, after, edit tx)
  tx.broken_rule is none
}

test "a file is never replaced or removed" {
  expect is_allowed(state => state.files.insert(FileKey { ..key, name: "other" }, file_with("new")))
  expect not is_allowed(state => state.files.put(key, file_with("second")))
  expect not is_allowed(state => state.files.remove(key))
}

// A file whose first layout was replaced a minute before the epoch, and retires `seconds` after it.
fn file_retiring_in(seconds: Int) -> File {
  var file = file_with("first")
  file.history.publish(cut_at(5), Moment.from_seconds(-60), Moment.from_seconds(seconds))
  file
}

test "a layout that's replaced has to retire in the future" {
  expect is_allowed(state => state.files.put(key, file_retiring_in(1)))
  expect not is_allowed(state => state.files.put(key, file_retiring_in(0)))
}

test "an announced retirement never moves" {
  moved = file_retiring_in(each(59, 61))
  expect not is_allowed(state => state.files.put(key, moved), state_with(file_retiring_in(60)))
}

// Cutting in half saves 5 on a read of the first half, and costs 1 more on each read of the whole.
fn state_with_whole_reads(count: RequestCount) -> State {
  var state = state_with()
  state.requests.put((key, 0, 5), 1)
  state.requests.put((key, 0, 10), count)
  state
}

test "a proposal that's saved costs no more than the current layout" {
  (whole_reads, is_fair) = each((4, true), (5, true), (6, false))
  another = Proposal { ..proposal_for(cut_at(5)), id: "another" }
  expect is_allowed(state => state.proposals.put(key, another), state_with_whole_reads(whole_reads))
    == is_fair
}

test "a new layout costs no more than the one that it replaces" {
  (whole_reads, is_fair) = each((4, true), (5, true), (6, false))
  expect is_allowed(
    state => state.files.put(key, file_retiring_in(1)),
    state_with_whole_reads(whole_reads),
  ) == is_fair
}

test "a new layout has to be the file's proposal" {
  var before = state_with()
  if each(true, false) {
    before.proposals.remove(key)
  } else {
    before.proposals.put(key, proposal_for(cut_at(4)))
  }

  expect not is_allowed(state => state.files.put(key, file_retiring_in(1)), before)
}

test "a change can't both record requests and publish a layout that ignores them" {
  expect not is_allowed(state => {
    state.requests.put((key, 0, 10), 6)
    state.files.put(key, file_retiring_in(1))
  }, state_with_whole_reads(5))
}
