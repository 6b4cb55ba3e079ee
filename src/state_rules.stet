// The rules that every change to the stored data follows. `State.rules` lists them, and each has a
// function below.
part of state

pub State is saved_state.Stored {
  fn rules(before: State, after: State, edit tx: Tx) {
    // A new table won't compile until it's listed here. `request_totals` needs no rule, since it
    // isn't saved, and only remembers sums of `requests`. No layout is costed by it.
    State {
      files: _,
      hashes: _,
      records: _,
      requests: _,
      request_totals: _,
      proposals: _,
      ceiling: _,
    } = after

    // Every route and job is proved to keep these, and they're checked on every change too.
    files_are_never_replaced(before, after, edit tx)
    hashes_stay_with_their_file(before, after, edit tx)
    layouts_stay_until_retirement(before, after, edit tx)
    new_proposals_cost_no_more(before, after, edit tx)
    new_layouts_are_proposed_or_restored(before, after, edit tx)
    new_cuts_are_under_the_ceiling(before, after, edit tx)
    new_cuts_need_requests(before, after, edit tx)
    requests_go_only_with_their_record(before, after, edit tx)
    cleared_records_never_come_back(before, after, edit tx)
    if not tx.skips_proof {
      proved require if before.is_valid() { after.is_valid() }
    }

    // These are only checked on every change.
    only_a_few_ranges_change(before, after, edit tx)
    only_its_publisher_adds_a_file(before, after, edit tx)
    only_edges_record_and_only_operators_clear(before, after, edit tx)
    only_operators_change_cuts(before, after, edit tx)
    only_operators_change_the_ceiling(before, after, edit tx)
  }
}

// ## What edges have been promised

fn files_are_never_replaced(before: State, after: State, edit tx: Tx) {
  holds = after.files.all_changes(before.files, (_, old_file, new_file) => {
    was = old_file else return true
    new_file is some(file) and file.content == was.content
  })

  kept = tx.keeps_rule("a file is never replaced or removed", holds)
  proved require kept
}

fn hashes_stay_with_their_file(before: State, after: State, edit tx: Tx) {
  new_files_have_hashes = after.files.all_changes(before.files, (key, old_file, _) => {
    old_file is not none or after.hashes.has(key)
  })

  holds = new_files_have_hashes
    and after.hashes.all_changes(before.hashes, (key, old_hashes, _) => {
      old_hashes is none and after.files.has(key)
    })

  kept = tx.keeps_rule("a new file has hashes, and hashes never change", holds)
  proved require kept
}

fn layouts_stay_until_retirement(before: State, after: State, edit tx: Tx) {
  holds = after.files.all_changes(before.files, (_, old_file, new_file) => {
    (some(was), some(file)) = (old_file, new_file) else return true
    keeps_promises(was.history, file.history, tx.now)
  })

  kept = tx.keeps_rule("a layout stays until its announced retirement", holds)
  proved require kept
}

// A layout that's replaced gets a retirement in the future, and until then neither of them changes.
fn keeps_promises(before: History, after: History, now: Moment) -> Bool {
  before.retiring.all(older => older.retires_at <= now or after.retiring.has(older))
    and (after.current == before.current
      or after.retiring.any(older => older.edition == before.current and now < older.retires_at))
}

// ## Which layouts may be proposed, or made current

fn new_proposals_cost_no_more(before: State, after: State, edit tx: Tx) {
  holds = after.proposals.all_changes(before.proposals, (key, _, new_proposal) => {
    proposal = new_proposal else return true
    after.is_no_dearer(key, proposal)
  })

  kept = tx.keeps_rule("a new proposal costs no more than the current layout", holds)
  proved require kept
}

fn State.is_no_dearer(self, key: FileKey, proposal: Proposal) -> Bool {
  claim result
    == (@files.row(key) is some(file)
      and total_cost(proposal.layout, @demands(key), proposal.charge)
        <= total_cost(file.history.current.layout, @demands(key), proposal.charge))

  file = @files.get(key) else return false
  demands = @demands(key)
  cost_of(proposal.layout, demands, proposal.charge).total
    <= cost_of(file.history.current.layout, demands, proposal.charge).total
}

// A change of layout may not edit the file's requests too, or it could be judged on stale ones.
// A publication uses up its proposal, so it can't pass as a restore.
fn new_layouts_are_proposed_or_restored(before: State, after: State, edit tx: Tx) {
  holds = after.files.all_changes(before.files, (key, old_file, new_file) => {
    (some(was), some(file)) = (old_file, new_file) else return true
    next = file.history.current.layout
    if next == was.history.current.layout { return true }
    is_restored = after.proposals.get(key) == before.proposals.get(key)
      and before.may_restore(key, next, tx.now)
    (is_restored or before.may_publish(key, next))
      and after.latest_record(key) == before.latest_record(key)
      and after.requests.all_changes(before.requests, (place, _, _) => place.0 != key)
  })

  kept = tx.keeps_rule("a new layout is proposed or restored, and costs no more", holds)
  proved require kept
}

fn State.may_publish(self, key: FileKey, next: Layout) -> Bool {
  @proposals.get(key) is some(proposal) and proposal.layout == next and @is_no_dearer(key, proposal)
}

// A restore's charge isn't saved, so it's the route that holds it to the one that was asked for.
fn State.may_restore(self, key: FileKey, next: Layout, now: Moment) -> Bool {
  file = @files.get(key) else return false
  file.history.retiring.any(older => now < older.retires_at and older.edition.layout == next)
    and cost.is_ever_no_dearer(file.history.current.layout, next, @demands(key))
}

fn new_cuts_are_under_the_ceiling(before: State, after: State, edit tx: Tx) {
  new_layouts_fit = after.files.all_changes(before.files, (_, old_file, new_file) => {
    file = new_file else return true
    file.history.current.layout.fits(after.ceiling)
      or (old_file is some(was) and file.history.current.layout == was.history.current.layout)
  })

  holds = new_layouts_fit
    and after.proposals.all_changes(before.proposals, (_, _, new_proposal) => {
      proposal = new_proposal else return true
      proposal.layout.fits(after.ceiling)
    })

  kept = tx.keeps_rule("a new layout or proposal is under the ceiling", holds)
  proved require kept
}

// On no requests, any layout would pass as no dearer.
fn new_cuts_need_requests(before: State, after: State, edit tx: Tx) {
  for_proposals = after.proposals.all_changes(before.proposals, (key, _, new_proposal) => {
    new_proposal is none or after.has_requests(key)
  })

  for_clears = after.records.all_changes(before.records, (key, _, _) => {
    after.latest_record(key) == before.latest_record(key) or not after.proposals.has(key)
  })

  for_layouts = after.files.all_changes(before.files, (key, old_file, new_file) => {
    (some(was), some(file)) = (old_file, new_file) else return true
    file.history.current.layout == was.history.current.layout or before.has_requests(key)
  })

  holds = for_proposals and for_clears and for_layouts
  kept = tx.keeps_rule("no layout is proposed or published without requests", holds)
  proved require kept
}

// ## The recorded requests

fn requests_go_only_with_their_record(before: State, after: State, edit tx: Tx) {
  holds = after.requests.all_changes(before.requests, (place, old_count, new_count) => {
    (old_count else 0) <= (new_count else 0) or place.1 < after.latest_record(place.0)
  })

  kept = tx.keeps_rule("requests are dropped only with the whole record", holds)
  proved require kept
}

fn cleared_records_never_come_back(before: State, after: State, edit tx: Tx) {
  numbers_rise = after.records.all_changes(before.records, (key, _, _) => {
    before.latest_record(key) <= after.latest_record(key)
  })

  holds = numbers_rise and after.requests.all_changes(before.requests, (place, _, new_count) => {
    new_count is none or place.1 == after.latest_record(place.0)
  })

  kept = tx.keeps_rule("a record starts empty, and never comes back once it's cleared", holds)
  proved require kept
}

fn only_a_few_ranges_change(before: State, after: State, edit tx: Tx) {
  holds = (after.requests.size() - before.requests.size()).abs() <= max_ranges_at_once
  tx.guard_rule("a change adds or removes only a few ranges", holds)
}

// ## Who may change what

fn only_its_publisher_adds_a_file(before: State, after: State, edit tx: Tx) {
  adds_rows = after.files.all_changes(before.files, (key, old_file, _) => {
    old_file is not none or access.is_by_owner(tx, key)
  })

  holds = adds_rows
    and after.hashes.all_changes(before.hashes, (key, _, _) => access.is_by_owner(tx, key))
  tx.guard_rule("only its publisher adds a file", holds)
}

fn only_edges_record_and_only_operators_clear(before: State, after: State, edit tx: Tx) {
  // The role comes first, so that a report's rows aren't gone through again.
  edge_records = access.is_by_edge(tx)
    or after.requests.all_changes(before.requests, (_, _, new_count) => new_count is none)

  operator_clears = after.records.all_changes(before.records, (key, _, _) => {
    after.latest_record(key) == before.latest_record(key) or access.is_by_operator(tx)
  })

  holds = edge_records and operator_clears
  tx.guard_rule("only edges record requests, and only operators clear them", holds)
}

fn only_operators_change_cuts(before: State, after: State, edit tx: Tx) {
  holds = after.files.all_old_rows(before.files, _ => access.is_by_operator(tx))
    and after.proposals.all_changes(before.proposals, (_, _, _) => access.is_by_operator(tx))

  tx.guard_rule("only operators change layouts and proposals", holds)
}

fn only_operators_change_the_ceiling(before: State, after: State, edit tx: Tx) {
  holds = after.ceiling == before.ceiling or access.is_by_operator(tx)
  tx.guard_rule("only operators change the ceiling", holds)
}
