// The routes by which operators ask for a better layout, and compare it with the current one.
import error
import json { Json }
import server/http { Request, Response }
import server/verbs { Verbs }
import ./access { Operator }
import ./cost { is_comparison, Comparison, Demand, FetchCharge }
import ./layout { Layout, SizeLimit }
import ./planner { SegmentLimit }
import ./state { database, FileKey, Proposal, State }

pub fn add_routes(edit router: http.Router<Text>) {
  router.with(http.Options { time_limit: 2m }, group => {
    group.write("POST /files/:publisher/:name/proposal", propose)
  })

  router.read("GET /files/:publisher/:name/proposal", show)
}

data Terms is Json {
  max_segments: SegmentLimit,
  fetch_charge: FetchCharge,
  max_segment_bytes: SizeLimit?,
}

data ProposalView {
  id: Text,
  fetch_charge: Int,
  max_segment_bytes: SizeLimit?,
  boundaries: List<Int>,
  comparison: Comparison,
}

ProposalView is Json { writes_null = true }

// Whether `shown` is the true comparison of a proposal with its file's current layout.
pub spec fn compares(shown: Comparison, state: State, key: FileKey, proposal: Proposal) -> Bool {
  state.files.row(key) is some(file)
    and is_comparison(
      shown,
      file.history.current.layout,
      proposal.layout,
      state.demands(key),
      proposal.charge,
    )
}

// Every proposal that an operator sees comes from here. It's compared afresh, since edges go on
// reporting and the ceiling may change, even while the planner runs.
fn view_or_refuse(state: State, key: FileKey, proposal: Proposal) -> ProposalView {
  claim if succeeds {
    state.has_requests(key)
      and proposal.layout.fits(state.ceiling)
      and result.id == proposal.id
      and result.fetch_charge == proposal.charge
      and result.max_segment_bytes == proposal.size_limit
      and result.boundaries == proposal.layout.boundaries
      and compares(result.comparison, state, key, proposal)
      and result.comparison.proposed.total <= result.comparison.current.total
  }

  comparison = compare_or_refuse(state, key, proposal.layout, proposal.charge, "the proposal")
  ProposalView {
    id: proposal.id,
    fetch_charge: proposal.charge,
    max_segment_bytes: proposal.size_limit,
    boundaries: proposal.layout.boundaries,
    comparison,
  }
}

// Compares a layout with the file's current one, and refuses it unless it's fit to replace that.
// `subject` is what a refusal calls it.
pub fn compare_or_refuse(
  state: State,
  key: FileKey,
  layout: Layout,
  charge: FetchCharge,
  subject: Literal,
) -> Comparison {
  current = state.file(key).history.current.layout
  if not state.has_requests(key) { fail no_requests() }
  if not layout.fits(state.ceiling) {
    fail error.conflict("{subject} has a segment over the ceiling", code: "over_ceiling")
  }

  cost.compare(current, layout, state.demands(key), charge) else fail error.conflict(
    "the current layout is cheaper on the requests that are now recorded",
    code: "costs_more",
  )
}

// The smaller of the size that was asked for and the ceiling, or whichever there is.
fn size_limit_for(state: State, asked: SizeLimit?) -> SizeLimit? {
  claim result == asked or result == state.ceiling
  claim if asked is some(bytes) { result is some(limit) and limit <= bytes }
  claim if state.ceiling is some(bytes) { result is some(limit) and limit <= bytes }

  ceiling = state.ceiling else return asked
  min(asked else ceiling, ceiling)
}

type Plan = found(Layout) | no_requests | too_few_segments(needed: Int)

fn plan_layout(current: Layout, demands: [Demand], terms: Terms, size_limit: SizeLimit?) -> Plan {
  if demands.is_empty() { return :no_requests }
  needed = planner.segments_needed(current.file_size(), size_limit)
  if needed > terms.max_segments { return :too_few_segments(needed) }
  :found(
    planner.cheapest_layout(current, demands, terms.fetch_charge, terms.max_segments, size_limit)
  )
}

fn propose(operator: Operator, request: Request, terms: Terms) -> Response {
  // The planner is given this file's layout and requests, and the operator's terms under the
  // ceiling. Its layout is proposed.
  claim before planner.cheapest_layout(current, demands, charge, limit, size_limit) {
    charge == terms.fetch_charge
      and limit == terms.max_segments
      and (any size_limit_for(_, asked) returned found {
        asked == terms.max_segment_bytes and found == size_limit
      })
      and (any State.file(_, key) returned file {
        key == operator.key and file.history.current.layout == current
      })
      and any State.demands(_, key) returned found { key == operator.key and found == demands }
  }

  claim before view_or_refuse(_, key, proposal) {
    key == operator.key
      and proposal.charge == terms.fetch_charge
      and any planner.cheapest_layout(_, _, _, _, size_limit) returned found {
        found == proposal.layout and size_limit == proposal.size_limit
      }
  }

  key = operator.key
  (current, record_number, demands, size_limit) = database.read(
    request,
    state => (
      state.file(key).history.current.layout,
      state.latest_record(key),
      state.demands(key),
      size_limit_for(state, terms.max_segment_bytes),
    ),
  )

  plan = request.compute(() => plan_layout(current, demands, terms, size_limit))

  // Refusals come inside the write, since a repeat has to get its first reply in place of them.
  database.write(request, operator.by, (state, tx) => {
    layout = match plan {
      :found(cheapest) => cheapest
      :no_requests => fail no_requests()
      :too_few_segments(needed) => fail too_few_segments(needed)
    }

    if state.latest_record(key) != record_number {
      fail error.conflict("the requests were cleared meanwhile", code: "record_cleared")
    }

    proposal = Proposal { id: tx.new_id(), layout, charge: terms.fetch_charge, size_limit }
    shown = view_or_refuse(state, key, proposal)
    state.proposals.put(key, proposal)
    http.json_of(201, shown)
  })
}

fn show(operator: Operator, request: Request) -> ProposalView {
  claim before view_or_refuse(_, key, _) { key == operator.key }
  claim if succeeds { view_or_refuse returned result }

  database.read(
    request,
    state => view_or_refuse(state, operator.key, error.found(state.proposals.get(operator.key))),
  )
}

fn no_requests() -> error.Error {
  error.conflict("no requests are recorded for this file", code: "no_requests")
}

fn too_few_segments(needed: Int) -> error.Error {
  error.conflict(
    "it takes {needed} segments of that size to cover the file",
    code: "too_few_segments",
  )
}
