// The routes by which operators ask for a better layout, and compare it with the current one.
import error
import json { Json }
import server/http { Request, Response }
import server/verbs { Verbs }
import ./access { Operator }
import ./cost { total_cost, Comparison, FetchCharge }
import ./planner { SegmentLimit }
import ./state { database, FileKey, Proposal, State }

pub fn add_routes(edit router: http.Router<Text>) {
  router.with(http.Options { time_limit: 2m }, group => {
    group.write("POST /files/:publisher/:name/proposal", propose)
  })

  router.read("GET /files/:publisher/:name/proposal", show)
}

data Terms is Json { max_segments: SegmentLimit, fetch_charge: FetchCharge }

data ProposalView is Json {
  id: Text,
  fetch_charge: Int,
  boundaries: List<Int>,
  comparison: Comparison,
}

// Every proposal that an operator sees comes from here. It's costed afresh, since edges go on
// reporting, even while the planner runs.
fn review(state: State, key: FileKey, proposal: Proposal) -> ProposalView {
  claim if succeeds { result.boundaries == proposal.layout.boundaries }
  claim if succeeds {
    state.files.row(key) is some(file)
      and total_cost(proposal.layout, state.demands(key), proposal.charge)
        <= total_cost(file.layout, state.demands(key), proposal.charge)
  }

  current = state.file(key).layout
  comparison = cost.compare(current, proposal.layout, state.demands(key), proposal.charge)
    else fail error.conflict(
      "the current layout is cheaper on the requests that are now recorded",
      code: "costs_more",
    )

  ProposalView {
    id: proposal.id,
    fetch_charge: proposal.charge,
    boundaries: proposal.layout.boundaries,
    comparison,
  }
}

fn propose(operator: Operator, request: Request, terms: Terms) -> Response {
  key = operator.key
  (size, demands) =
    database.read(request, state => (state.file(key).content.size, state.demands(key)))
  if demands.is_empty() {
    fail error.conflict("no requests are recorded for this file", code: "no_requests")
  }

  layout = request.compute(
    () => planner.cheapest_layout(size, demands, terms.fetch_charge, terms.max_segments)
  )
  database.write(request, operator.by, (state, tx) => {
    proposal = Proposal { id: tx.new_id(), layout, charge: terms.fetch_charge }
    shown = review(state, key, proposal)
    state.proposals.put(key, proposal)
    http.json_of(201, shown)
  })
}

fn show(operator: Operator, request: Request) -> ProposalView {
  database.read(
    request,
    state => review(state, operator.key, error.found(state.proposals.get(operator.key))),
  )
}
