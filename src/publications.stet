// The routes by which operators change a file's current layout. They publish its proposal, or
// restore a layout that it had before.
import error
import json { Json }
import server/http { Request, Response }
import server/verbs { Verbs }
import ./access { Operator }
import ./cost { is_comparison, total_cost, Comparison, FetchCharge }
import ./history { max_retiring, History, Retiring }
import ./layout { Layout }
import ./proposals { compare_or_refuse, compares }
import ./state { database, FileKey, State }

pub fn add_routes(edit router: http.Router<Text>) {
  router.write("POST /files/:publisher/:name/layouts", publish)
  router.write("POST /files/:publisher/:name/layouts/:number/restore", restore)
}

// From a minute to a year.
type NoticeSeconds = Int where 60 <= it <= 365 * 86_400

const default_notice: NoticeSeconds = 86_400

data Approval is Json { proposal: Text, retire_after_seconds: NoticeSeconds = default_notice }
data Published is Json { number: Int, previous_retires_at: Moment, comparison: Comparison }

fn publish(operator: Operator, request: Request, approval: Approval) -> Response {
  claim before publish_proposal(_, key, given, _) { key == operator.key and given == approval }

  database.write(request, operator.by, (state, tx) => {
    http.json_of(201, publish_proposal(edit state, operator.key, approval, tx.now))
  })
}

fn publish_proposal(edit state: State, key: FileKey, approval: Approval, now: Moment) -> Published {
  // What's published is the proposal that the operator named, and it costs no more than the layout
  // that it replaces.
  claim if succeeds {
    (old state).proposals.row(key) is some(proposal)
      and (old state).files.row(key) is some(before)
      and state.files.row(key) is some(after)
      and proposal.id == approval.proposal
      and (old state).has_requests(key)
      and after.history.current.layout == proposal.layout
      and compares(result.comparison, old state, key, proposal)
      and total_cost(after.history.current.layout, (old state).demands(key), proposal.charge)
        <= total_cost(before.history.current.layout, (old state).demands(key), proposal.charge)
  }

  // No segment is published that's over the ceiling, or over the size that it was planned under.
  claim if succeeds {
    (old state).proposals.row(key) is some(proposal)
      and state.files.row(key) is some(after)
      and after.history.current.layout.fits(state.ceiling)
      and after.history.current.layout.fits(proposal.size_limit)
  }

  // The retirement that's announced gives the notice that was asked for, and is the one that's
  // saved.
  claim if succeeds {
    (old state).files.row(key) is some(before)
      and state.files.row(key) is some(after)
      and result.number == after.history.current.number
      and result.previous_retires_at == now + Duration.from_seconds(approval.retire_after_seconds)
      and after.history.retiring.has(Retiring {
        edition: before.history.current,
        retires_at: result.previous_retires_at,
      })
  }

  // The file's proposal is accepted if it's new, under the ceiling, no dearer on some requests, and
  // there's room for the old layout.
  claim if (old state).proposals.row(key) is some(proposal)
      and (old state).files.row(key) is some(file)
      and proposal.id == approval.proposal
      and (old state).has_requests(key)
      and proposal.layout != file.history.current.layout
      and proposal.layout.fits((old state).ceiling)
      and file.history.retiring.count(older => now < older.retires_at) < max_retiring
      and total_cost(proposal.layout, (old state).demands(key), proposal.charge)
        <= total_cost(file.history.current.layout, (old state).demands(key), proposal.charge) {
    succeeds
  }

  var file = state.file(key)
  proposal = state.proposals.get(key) else fail no_such_proposal()
  if proposal.id != approval.proposal { fail no_such_proposal() }
  comparison = compare_or_refuse(state, key, proposal.layout, proposal.charge, "the proposal")

  retires_at =
    replace_layout(edit file.history, proposal.layout, approval.retire_after_seconds, now)
  number = file.history.current.number
  state.files.put(key, file)
  state.proposals.remove(key)
  Published { number, previous_retires_at: retires_at, comparison }
}

data RestoreTerms is Json {
  fetch_charge: FetchCharge,
  retire_after_seconds: NoticeSeconds = default_notice,
}

fn restore(operator: Operator, request: Request, number: Int, terms: RestoreTerms) -> Response {
  claim before restore_layout(_, key, wanted, given, _) {
    key == operator.key and wanted == number and given == terms
  }

  database.write(request, operator.by, (state, tx) => {
    http.json_of(201, restore_layout(edit state, operator.key, number, terms, tx.now))
  })
}

fn restore_layout(
  edit state: State,
  key: FileKey,
  number: Int,
  terms: RestoreTerms,
  now: Moment,
) -> Published {
  // The new layout is the retiring one with that number, which stays as it was.
  claim if succeeds {
    (old state).files.row(key) is some(before)
      and state.files.row(key) is some(after)
      and any older in before.history.retiring {
        older.edition.number == number
          and now < older.retires_at
          and after.history.current.layout == older.edition.layout
          and after.history.retiring.has(older)
      }
  }

  // Going back never makes the recorded requests dearer, or breaks the ceiling.
  claim if succeeds {
    (old state).files.row(key) is some(before)
      and state.files.row(key) is some(after)
      and is_comparison(
        result.comparison,
        before.history.current.layout,
        after.history.current.layout,
        (old state).demands(key),
        terms.fetch_charge,
      )
      and result.comparison.savings >= 0
      and after.history.current.layout.fits(state.ceiling)
  }

  // It takes the next number, and the retirement that's announced is the one that's saved.
  claim if succeeds {
    (old state).files.row(key) is some(before)
      and state.files.row(key) is some(after)
      and result.number == after.history.current.number == before.history.current.number + 1
      and result.previous_retires_at == now + Duration.from_seconds(terms.retire_after_seconds)
      and after.history.retiring.has(Retiring {
        edition: before.history.current,
        retires_at: result.previous_retires_at,
      })
  }

  // Only this file's row changes, and a refusal changes nothing.
  claim identical(state, State { ..old state, files: state.files })
  claim state.files.differs_only_at((old state).files, key)
  claim if fails { identical(state, old state) }

  // A retiring layout is accepted on the same conditions as a proposal.
  claim if (old state).files.row(key) is some(file)
      and (old state).has_requests(key)
      and file.history.retiring.count(older => now < older.retires_at) < max_retiring
      and any older in file.history.retiring {
        older.edition.number == number
          and now < older.retires_at
          and older.edition.layout != file.history.current.layout
          and older.edition.layout.fits((old state).ceiling)
          and total_cost(older.edition.layout, (old state).demands(key), terms.fetch_charge)
            <= total_cost(file.history.current.layout, (old state).demands(key), terms.fetch_charge)
      } {
    succeeds
  }

  var file = state.file(key)
  wanted = copy file.history.numbered(number, now).layout

  // This edits only a copy, so that `unchanged` and `too_many_retiring` come ahead of the
  // comparison.
  retires_at = replace_layout(edit file.history, wanted, terms.retire_after_seconds, now)
  comparison = compare_or_refuse(state, key, wanted, terms.fetch_charge, "that layout")

  new_number = file.history.current.number
  state.files.put(key, file)
  Published { number: new_number, previous_retires_at: retires_at, comparison }
}

// Returns when the layout that was current will retire.
fn replace_layout(
  edit history: History,
  next: Layout,
  notice: NoticeSeconds,
  now: Moment,
) -> Moment {
  retires_at = now + Duration.from_seconds(notice)
  history.publish(next, now, retires_at) catch refusal {
    fail match refusal {
      :unchanged => error.conflict("that is the current layout", code: "unchanged")
      :too_many_retiring =>
        error.conflict("wait for an older layout to retire", code: "too_many_retiring")
    }
  }

  retires_at
}

fn no_such_proposal() -> error.Error {
  error.conflict(
    "that isn't this file's proposal, so it may have been replaced or published",
    code: "no_such_proposal",
  )
}
