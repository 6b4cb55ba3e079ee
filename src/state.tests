// These tests break each rule in `State.rules` on purpose, since the routes never do.

const key = FileKey { publisher: "ann", name: "film" }

fn file_with(id: Str) -> File {
  File { content: Content { id, size: 10, sha256: "hash" }, layout: layout.evenly_cut(10) }
}

// Returns whether the rules allow this edit to a State that has one file.
fn is_allowed(make_edit: fn(edit State)) -> Bool {
  var before = State {}
  before.files.insert(key, file_with("first"))
  var after = copy before, tx = saved_state.fake_tx("ann", Moment.epoch())
  make_edit(edit after)
  saved_state.run_rules(before, after, edit tx)
  tx.broken_rule is none
}

test "a file is never replaced or removed" {
  expect is_allowed(state => state.files.insert(FileKey { ..key, name: "other" }, file_with("new")))
  expect not is_allowed(state => state.files.put(key, file_with("second")))
  expect not is_allowed(state => state.files.remove(key))
}
