// Repeating an operator's write under its idempotency key.
import server/scenarios { Reply }
import ../main { with_server }
import ./steps {
  boundaries_of, clear, edge, file_state, is_refused, mib, olga, propose, publish, report, restore,
  sample_bytes, set_ceiling, shown_proposal, upload, upload_popular_film, upload_with_start_read,
  with_key,
}

with scenarios

test "a key is remembered once its request succeeds, and is then for that request alone" {
  with_server(() => {
    _ = upload(sample_bytes(1000))
    sender = with_key(olga, 1)
    expect is_refused(propose(2, 0, by: sender), 409, "no_requests")

    _ = report([(0, 100, 10)])
    first = propose(2, 0, by: sender)
    expect first.status() == 201 and boundaries_of(first) == [0, 100, 1000]
    expect first.int_at("comparison.savings") == 9000

    _ = report([(0, 100, 10)])
    expect propose(2, 0, by: sender).body == first.body
    expect shown_proposal().int_at("comparison.savings") == 18_000

    expect is_refused(propose(3, 0, by: sender), 409, "key_reused")
    expect shown_proposal().text_at("id") == first.text_at("id")
  })
}

test "a proposal that's retried after a clear gets its first reply" {
  with_server(() => {
    upload_popular_film()
    first = propose(8, 10, by: with_key(olga, 0))
    _ = clear()
    expect propose(8, 10, by: with_key(olga, 0)).body == first.body
  })
}

test "a repeat gets its first reply, whatever the ceiling would now say" {
  with_server(() => {
    upload_with_start_read(8 * mib + 1, 1)
    (proposer, publisher) = (with_key(olga, 0), with_key(olga, 1))
    proposal = propose(2, 0, by: proposer)
    published = publish(proposal, 60, by: publisher)

    _ = set_ceiling(each(4 * mib, 5 * mib))
    expect propose(2, 0, by: proposer).body == proposal.body
    expect published.status() == 201 and publish(proposal, 60, by: publisher).body == published.body
  })
}

type Write = report | clear | propose | publish | restore

fn write_with_key(kind: Write, key: Int, proposal: Reply?) -> Reply {
  sender = with_key(if kind is :report { edge } else { olga }, key)
  match kind {
    :report => report([(key, key + 10, 1000)], by: sender)
    :clear => clear(by: sender)
    :propose => propose(3, 1, by: sender)
    :publish => publish(proposal else panic("a proposal comes first"), by: sender)
    :restore => restore(1, 1_000_000, by: sender)
  }
}

test "whatever came after it, a write's repeat gets the first reply and changes nothing" {
  set_time_limit(2m)
  writes = [Write.propose, each(Write.all), each(Write.all), each(Write.all)]
  with_server(() => {
    upload_popular_film()
    var proposal: Reply? = none, done = List<(Int, Reply?, Reply)>()
    for key, kind in writes {
      reply = write_with_key(kind, key, proposal)
      if reply.status() >= 300 { continue }
      if kind is :propose { proposal = reply }
      done.push((key, proposal, reply))
    }

    before = file_state()
    for (key, named, first) in done {
      repeat = write_with_key(writes[key], key, named)
      expect repeat.status() == first.status() and repeat.body == first.body
    }

    expect file_state() == before
  })
}
