// These tests break each rule in `State.rules` on purpose, since the routes never do.

const key = FileKey { publisher: "ann", name: "film" }

fn file_with(id: Str) -> File { File(Content { id, size: 10, sha256: "hash" }) }

// Returns whether the rules allow this edit, at the epoch, to a State that has one file.
fn is_allowed(make_edit: fn(edit State), file: File = file_with("first")) -> Bool {
  var before = State {}
  before.files.insert(key, file)
  var after = copy before, tx = saved_state.fake_tx("ann", Moment.epoch())
  make_edit(edit after)
  saved_state.run_rules(before, after, edit tx)
  tx.broken_rule is none
}

test "a file is never replaced or removed" {
  expect is_allowed(state => state.files.insert(FileKey { ..key, name: "other" }, file_with("new")))
  expect not is_allowed(state => state.files.put(key, file_with("second")))
  expect not is_allowed(state => state.files.remove(key))
}

// A file whose first layout was replaced a minute before the epoch, and retires `seconds` after it.
fn file_retiring_in(seconds: Int) -> File {
  var file = file_with("first")
  halves = layout.with_boundaries([0, 5, 10]) else panic("they rise")
  file.history.publish(halves, Moment.from_seconds(-60), Moment.from_seconds(seconds))
  file
}

test "a layout that's replaced has to retire in the future" {
  expect is_allowed(state => state.files.put(key, file_retiring_in(1)))
  expect not is_allowed(state => state.files.put(key, file_retiring_in(0)))
}

test "an announced retirement never moves" {
  moved = file_retiring_in(each(59, 61))
  expect not is_allowed(state => state.files.put(key, moved), file_retiring_in(60))
}
