// The routes by which operators ask for a better layout, compare it with the current one, and
// publish it, or go back to an earlier one.
import error
import json { Json }
import server/http { Request, Response }
import server/verbs { Verbs }
import ./access { Operator }
import ./cost { is_comparison, total_cost, Comparison, Demand, FetchCharge }
import ./history { max_retiring, History, Retiring }
import ./layout { Layout, SizeLimit }
import ./planner { SegmentLimit }
import ./state { database, FileKey, Proposal, State }

pub fn add_routes(edit router: http.Router<Text>) {
  router.with(http.Options { time_limit: 2m }, group => {
    group.write("POST /files/:publisher/:name/proposal", propose)
  })

  router.read("GET /files/:publisher/:name/proposal", show)
  router.write("POST /files/:publisher/:name/layouts", publish)
  router.write("POST /files/:publisher/:name/layouts/:number/restore", restore)
}

data Terms is Json {
  max_segments: SegmentLimit,
  fetch_charge: FetchCharge,
  max_segment_bytes: SizeLimit?,
}

data ProposalView {
  id: Text,
  fetch_charge: Int,
  max_segment_bytes: SizeLimit?,
  boundaries: List<Int>,
  comparison: Comparison,
}

ProposalView is Json { writes_null = true }

// Whether `shown` is the true comparison of a proposal with its file's current layout.
spec fn compares(shown: Comparison, state: State, key: FileKey, proposal: Proposal) -> Bool {
  state.files.row(key) is some(file)
    and is_comparison(
      shown,
      file.history.current.layout,
      proposal.layout,
      state.demands(key),
      proposal.charge,
    )
}

// Every proposal that an operator sees comes from here. It's judged afresh, since edges go on
// reporting and the ceiling may change, even while the planner runs.
fn view_or_refuse(state: State, key: FileKey, proposal: Proposal) -> ProposalView {
  claim if succeeds {
    state.has_requests(key)
      and proposal.layout.fits(state.ceiling)
      and result.id == proposal.id
      and result.fetch_charge == proposal.charge
      and result.max_segment_bytes == proposal.size_limit
      and result.boundaries == proposal.layout.boundaries
      and compares(result.comparison, state, key, proposal)
      and result.comparison.proposed.total <= result.comparison.current.total
  }

  comparison = compare_or_refuse(state, key, proposal.layout, proposal.charge, "the proposal")
  ProposalView {
    id: proposal.id,
    fetch_charge: proposal.charge,
    max_segment_bytes: proposal.size_limit,
    boundaries: proposal.layout.boundaries,
    comparison,
  }
}

// Compares a layout with the file's current one, and refuses it unless it's fit to replace that.
// `subject` is what a refusal calls it.
fn compare_or_refuse(
  state: State,
  key: FileKey,
  layout: Layout,
  charge: FetchCharge,
  subject: Literal,
) -> Comparison {
  current = state.file(key).history.current.layout
  if not state.has_requests(key) { fail no_requests() }
  if not layout.fits(state.ceiling) {
    fail error.conflict("{subject} has a segment over the ceiling", code: "over_ceiling")
  }

  cost.compare(current, layout, state.demands(key), charge) else fail error.conflict(
    "the current layout is cheaper on the requests that are now recorded",
    code: "costs_more",
  )
}

// The smaller of the size that was asked for and the ceiling, or whichever there is.
fn size_limit_for(state: State, asked: SizeLimit?) -> SizeLimit? {
  claim result == asked or result == state.ceiling
  claim if asked is some(bytes) { result is some(limit) and limit <= bytes }
  claim if state.ceiling is some(bytes) { result is some(limit) and limit <= bytes }

  ceiling = state.ceiling else return asked
  min(asked else ceiling, ceiling)
}

type Plan = found(Layout) | no_requests | too_few_segments(needed: Int)

fn plan_layout(current: Layout, demands: [Demand], terms: Terms, size_limit: SizeLimit?) -> Plan {
  if demands.is_empty() { return :no_requests }
  needed = planner.segments_needed(current.file_size(), size_limit)
  if needed > terms.max_segments { return :too_few_segments(needed) }
  :found(
    planner.cheapest_layout(current, demands, terms.fetch_charge, terms.max_segments, size_limit)
  )
}

fn propose(operator: Operator, request: Request, terms: Terms) -> Response {
  // The planner is given this file's layout and requests, and the operator's terms under the
  // ceiling. Its layout is proposed.
  claim before planner.cheapest_layout(current, demands, charge, limit, size_limit) {
    charge == terms.fetch_charge
      and limit == terms.max_segments
      and (any size_limit_for(_, asked) returned found {
        asked == terms.max_segment_bytes and found == size_limit
      })
      and (any State.file(_, key) returned file {
        key == operator.key and file.history.current.layout == current
      })
      and any State.demands(_, key) returned found { key == operator.key and found == demands }
  }

  claim before view_or_refuse(_, key, proposal) {
    key == operator.key
      and proposal.charge == terms.fetch_charge
      and any planner.cheapest_layout(_, _, _, _, size_limit) returned found {
        found == proposal.layout and size_limit == proposal.size_limit
      }
  }

  key = operator.key
  (current, record_number, demands, size_limit) = database.read(
    request,
    state => (
      state.file(key).history.current.layout,
      state.latest_record(key),
      state.demands(key),
      size_limit_for(state, terms.max_segment_bytes),
    ),
  )

  plan = request.compute(() => plan_layout(current, demands, terms, size_limit))

  // Refusals come inside the write, since a repeat has to get its first reply in place of them.
  database.write(request, operator.by, (state, tx) => {
    layout = match plan {
      :found(cheapest) => cheapest
      :no_requests => fail no_requests()
      :too_few_segments(needed) => fail too_few_segments(needed)
    }

    if state.latest_record(key) != record_number {
      fail error.conflict("the requests were cleared meanwhile", code: "record_cleared")
    }

    proposal = Proposal { id: tx.new_id(), layout, charge: terms.fetch_charge, size_limit }
    shown = view_or_refuse(state, key, proposal)
    state.proposals.put(key, proposal)
    http.json_of(201, shown)
  })
}

fn show(operator: Operator, request: Request) -> ProposalView {
  claim before view_or_refuse(_, key, _) { key == operator.key }
  claim if succeeds { view_or_refuse returned result }

  database.read(
    request,
    state => view_or_refuse(state, operator.key, error.found(state.proposals.get(operator.key))),
  )
}

// From a minute to a year.
type NoticeSeconds = Int where 60 <= it <= 365 * 86_400

const default_notice: NoticeSeconds = 86_400

data Approval is Json { proposal: Text, retire_after_seconds: NoticeSeconds = default_notice }
data Published is Json { number: Int, previous_retires_at: Moment, comparison: Comparison }

fn publish(operator: Operator, request: Request, approval: Approval) -> Response {
  claim before publish_proposal(_, key, given, _) { key == operator.key and given == approval }

  database.write(request, operator.by, (state, tx) => {
    http.json_of(201, publish_proposal(edit state, operator.key, approval, tx.now))
  })
}

fn publish_proposal(edit state: State, key: FileKey, approval: Approval, now: Moment) -> Published {
  // What's published is the proposal that the operator named, and it costs no more than the layout
  // that it replaces.
  claim if succeeds {
    (old state).proposals.row(key) is some(proposal)
      and (old state).files.row(key) is some(before)
      and state.files.row(key) is some(after)
      and proposal.id == approval.proposal
      and (old state).has_requests(key)
      and after.history.current.layout == proposal.layout
      and compares(result.comparison, old state, key, proposal)
      and total_cost(after.history.current.layout, (old state).demands(key), proposal.charge)
        <= total_cost(before.history.current.layout, (old state).demands(key), proposal.charge)
  }

  // No segment is published that's over the ceiling, or over the size that it was planned under.
  claim if succeeds {
    (old state).proposals.row(key) is some(proposal)
      and state.files.row(key) is some(after)
      and after.history.current.layout.fits(state.ceiling)
      and after.history.current.layout.fits(proposal.size_limit)
  }

  // The retirement that's announced gives the notice that was asked for, and is the one that's
  // saved.
  claim if succeeds {
    (old state).files.row(key) is some(before)
      and state.files.row(key) is some(after)
      and result.number == after.history.current.number
      and result.previous_retires_at == now + Duration.from_seconds(approval.retire_after_seconds)
      and after.history.retiring.has(Retiring {
        edition: before.history.current,
        retires_at: result.previous_retires_at,
      })
  }

  // The file's proposal is accepted if it's new, under the ceiling, no dearer on some requests, and
  // there's room for the old layout.
  claim if (old state).proposals.row(key) is some(proposal)
      and (old state).files.row(key) is some(file)
      and proposal.id == approval.proposal
      and (old state).has_requests(key)
      and proposal.layout != file.history.current.layout
      and proposal.layout.fits((old state).ceiling)
      and file.history.retiring.count(older => now < older.retires_at) < max_retiring
      and total_cost(proposal.layout, (old state).demands(key), proposal.charge)
        <= total_cost(file.history.current.layout, (old state).demands(key), proposal.charge) {
    succeeds
  }

  var file = state.file(key)
  proposal = state.proposals.get(key) else fail no_such_proposal()
  if proposal.id != approval.proposal { fail no_such_proposal() }
  comparison = view_or_refuse(state, key, proposal).comparison

  retires_at =
    replace_layout(edit file.history, proposal.layout, approval.retire_after_seconds, now)
  number = file.history.current.number
  state.files.put(key, file)
  state.proposals.remove(key)
  Published { number, previous_retires_at: retires_at, comparison }
}

data RestoreTerms is Json {
  fetch_charge: FetchCharge,
  retire_after_seconds: NoticeSeconds = default_notice,
}

fn restore(operator: Operator, request: Request, number: Int, terms: RestoreTerms) -> Response {
  claim before restore_layout(_, key, wanted, given, _) {
    key == operator.key and wanted == number and given == terms
  }

  database.write(request, operator.by, (state, tx) => {
    http.json_of(201, restore_layout(edit state, operator.key, number, terms, tx.now))
  })
}

fn restore_layout(
  edit state: State,
  key: FileKey,
  number: Int,
  terms: RestoreTerms,
  now: Moment,
) -> Published {
  // The new layout is the retiring one with that number, which stays as it was.
  claim if succeeds {
    (old state).files.row(key) is some(before)
      and state.files.row(key) is some(after)
      and any older in before.history.retiring {
        older.edition.number == number
          and now < older.retires_at
          and after.history.current.layout == older.edition.layout
          and after.history.retiring.has(older)
      }
  }

  // Going back never makes the recorded requests dearer, or breaks the ceiling.
  claim if succeeds {
    (old state).files.row(key) is some(before)
      and state.files.row(key) is some(after)
      and is_comparison(
        result.comparison,
        before.history.current.layout,
        after.history.current.layout,
        (old state).demands(key),
        terms.fetch_charge,
      )
      and result.comparison.savings >= 0
      and after.history.current.layout.fits(state.ceiling)
  }

  // It takes the next number, and the retirement that's announced is the one that's saved.
  claim if succeeds {
    (old state).files.row(key) is some(before)
      and state.files.row(key) is some(after)
      and result.number == after.history.current.number == before.history.current.number + 1
      and result.previous_retires_at == now + Duration.from_seconds(terms.retire_after_seconds)
      and after.history.retiring.has(Retiring {
        edition: before.history.current,
        retires_at: result.previous_retires_at,
      })
  }

  // Only this file's row changes, and a refusal changes nothing.
  claim identical(state, State { ..old state, files: state.files })
  claim state.files.differs_only_at((old state).files, key)
  claim if fails { identical(state, old state) }

  // A retiring layout is accepted on the same conditions as a proposal.
  claim if (old state).files.row(key) is some(file)
      and (old state).has_requests(key)
      and file.history.retiring.count(older => now < older.retires_at) < max_retiring
      and any older in file.history.retiring {
        older.edition.number == number
          and now < older.retires_at
          and older.edition.layout != file.history.current.layout
          and older.edition.layout.fits((old state).ceiling)
          and total_cost(older.edition.layout, (old state).demands(key), terms.fetch_charge)
            <= total_cost(file.history.current.layout, (old state).demands(key), terms.fetch_charge)
      } {
    succeeds
  }

  var file = state.file(key)
  wanted = copy file.history.numbered(number, now).layout

  // This edits only a copy, so that `unchanged` and `too_many_retiring` come ahead of the judging.
  retires_at = replace_layout(edit file.history, wanted, terms.retire_after_seconds, now)
  comparison = compare_or_refuse(state, key, wanted, terms.fetch_charge, "that layout")

  new_number = file.history.current.number
  state.files.put(key, file)
  Published { number: new_number, previous_retires_at: retires_at, comparison }
}

// Returns when the layout that was current will retire.
fn replace_layout(
  edit history: History,
  next: Layout,
  notice: NoticeSeconds,
  now: Moment,
) -> Moment {
  retires_at = now + Duration.from_seconds(notice)
  history.publish(next, now, retires_at) catch refusal {
    fail match refusal {
      :unchanged => error.conflict("that is the current layout", code: "unchanged")
      :too_many_retiring =>
        error.conflict("wait for an older layout to retire", code: "too_many_retiring")
    }
  }

  retires_at
}

fn no_requests() -> error.Error {
  error.conflict("no requests are recorded for this file", code: "no_requests")
}

fn too_few_segments(needed: Int) -> error.Error {
  error.conflict(
    "it takes {needed} segments of that size to cover the file",
    code: "too_few_segments",
  )
}

fn no_such_proposal() -> error.Error {
  error.conflict(
    "that isn't this file's proposal, so it may have been replaced or published",
    code: "no_such_proposal",
  )
}
