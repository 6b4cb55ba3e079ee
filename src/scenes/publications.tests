// Publishing a proposal, and retiring the layout that it replaces.
import tasks
import server/scenarios { power_loss, start, wait }
import ../main { with_server }
import ./steps {
  clear, client, current_layout, fetch_all, is_refused, layout_numbered, olga, propose, publish,
  read_part, report, sample_bytes, upload, upload_popular_film, with_key,
}

with scenarios

test "only the latest proposal is published, by an operator, while it's no dearer" {
  with_server(() => {
    upload_popular_film()
    (replaced, latest) = (propose(2, 10), propose(3, 10))
    expect is_refused(publish(replaced), 409, "no_such_proposal")
    expect publish(latest, 59).status() == 400
    for name in ["ann", "edge"] { expect publish(latest, 60, by: client(name)).status() == 403 }

    _ = report([(0, 1000, 405)])
    expect is_refused(publish(latest), 409, "costs_more")
    expect is_refused(publish(propose(1, 10)), 409, "unchanged")
    expect current_layout().int_at("number") == 1
  })
}

test "a proposal can't be published after a clear, or twice, and the usual notice is a day" {
  with_server(() => {
    _ = upload(sample_bytes(1000))
    _ = report([(0, 100, 10)])
    before_clear = propose(2, 0)
    _ = clear()
    _ = report([(0, 100, 10)])
    expect is_refused(publish(before_clear), 409, "no_such_proposal")

    proposal = propose(2, 0)
    published = publish(proposal)
    expect published.status() == 201 and published.int_at("number") == 2
    expect published.is_time_near("previous_retires_at", 24h)
    expect is_refused(publish(proposal), 409, "no_such_proposal")
  })
}

test "older layouts keep their bytes until the times that were announced, through a power loss" {
  with_server(() => {
    upload_popular_film()
    published = publish(propose(2, 10), 7200)
    expect published.int_at("number") == 2 and published.is_time_near("previous_retires_at", 2h)
    expect publish(propose(3, 10), 3600).int_at("number") == 3

    power_loss()
    start([])
    wait(59m)
    for number in 1..=3 {
      expect layout_numbered(number).int_at("segments.size") == number
      expect fetch_all(layout_numbered(number)) == sample_bytes(1000)
    }

    announced = published.text_at("previous_retires_at")
    expect layout_numbered(1).text_at("retires_at") == announced
    expect current_layout().text_at("retiring.0.retires_at") == announced
    expect current_layout().json_at("retires_at") == "null"

    // The second layout retires, apart from the segment that it shares with the third.
    wait(2m)
    expect is_refused(layout_numbered(2), 410, "retired")
      and current_layout().int_at("retiring.size") == 1
    expect read_part("segments/100/1000").status() == 404
    for number in [1, 3] {
      expect fetch_all(layout_numbered(number)) == sample_bytes(1000)
    }

    wait(1h)
    expect [0, 1, 2, 3, 4].map(number => layout_numbered(number).status())
      == [404, 410, 410, 200, 404]
    expect read_part("segments/0/1000").status() == 404
  })
}

test "when two operators publish while an edge reports, at most one does, and at no loss" {
  with_server(() => {
    upload_popular_film()
    proposal = propose(3, 10)
    replies = simulate(only: [], () => tasks.map_index(3, i => {
      if i == 0 { report([(0, 1000, 405)]) } else { publish(proposal) }
    }))

    published = replies.filter(reply => reply.status() == 201)
    expect published.size <= 1 and current_layout().int_at("number") == 1 + published.size
    for reply in published { expect reply.int_at("comparison.savings") == 8080 }
  })
}

test "whatever fails, a publication happens once, and both layouts are whole" {
  with_server(() => {
    upload_popular_film()
    proposal = propose(3, 10)
    reply = simulate(() => publish(proposal, 86_400, by: with_key(olga, 0)))
    if reply.end is :status(201) { expect current_layout().int_at("number") == 2 }

    expect publish(proposal, 86_400, by: with_key(olga, 0)).int_at("number") == 2
    for number in 1..=2 {
      expect fetch_all(layout_numbered(number)) == sample_bytes(1000)
    }
  })
}
