// The ceiling on a segment's size.
import json
import tasks
import server/scenarios {
  Reply, anonymous, kill, power_loss, set_disk_fault, start, wait, write_file,
}
import ../main { with_server }
import ./steps {
  ann, boundaries_of, ceiling_now, client, current_layout, edge, fetch_all, has_all_of, is_refused,
  mib, olga, propose, propose_large_segment, publish, read_part, recover_embedded, remove_ceiling,
  report, set_ceiling, shown_proposal, stored_path, upload, upload_with_start_read,
}

with scenarios

fn over_ceiling(query: Str = "") -> Reply { olga.get("/ceiling/files?{query}") }

const no_files = `{"files":[],"next":null}`

// ## Setting it

test "there's no ceiling until it's set, or once it's removed" {
  with_server(() => {
    expect olga.get("/ceiling").body == `{"bytes":null}`
    expect remove_ceiling().status() == 204
    for bytes in [4_194_304, 17_179_869_184] {
      reply = set_ceiling(bytes)
      expect reply.status() == 200 and reply.body == "\{\"bytes\":{bytes}}"
      expect ceiling_now() == "{bytes}"
    }

    expect remove_ceiling().status() == 204 and ceiling_now() == "null"
  })
}

test "a ceiling needs a size in range and an operator" {
  with_server(() => {
    _ = set_ceiling(8 * mib)
    for bytes in [4_194_303, 17_179_869_185] { expect set_ceiling(bytes).status() == 400 }
    for body in [`{"bytes":null}`, `{}`] { expect olga.put("/ceiling", body).status() == 400 }

    for (caller, status) in [(ann, 403), (edge, 403), (anonymous(), 401)] {
      expect caller.get("/ceiling").status() == status
      expect caller.get("/ceiling/files").status() == status
      expect caller.put("/ceiling", `{"bytes":4194304}`).status() == status
      expect caller.delete("/ceiling").status() == status
    }

    expect ceiling_now() == "8388608"
  })
}

test "whatever fails, a change of the ceiling that was acknowledged is kept" {
  removes = each(false, true)
  with_server(() => {
    _ = set_ceiling(8 * mib)
    reply = simulate(() => if removes { remove_ceiling() } else { set_ceiling(4 * mib) })
    power_loss()
    start([])
    expect ceiling_now() == (if removes { "null" } else { "4194304" })
      or (reply.end is not :status(200 | 204) and ceiling_now() == "8388608")
  })
}

// The last version with no size limits wrote this store. It has "0123456789" as ann/film, ten reads
// of its first four bytes, and a proposal.
const store_without_ceiling = embed "../../test/store_without_ceiling/"

test "data from before size limits has no ceiling, and its proposal can be published" {
  with_server(() => {
    recover_embedded(store_without_ceiling)
    write_file(stored_path(), "0123456789")
    expect ceiling_now() == "null"

    saved = shown_proposal()
    expect saved.json_at("max_segment_bytes") == "null"
      and saved.json_at("boundaries") == "[0,4,10]"
    expect publish(saved).status() == 201 and fetch_all(current_layout()) == "0123456789".bytes
  })
}

// ## Proposals under it

test "the ceiling limits a proposal that asks for no size" {
  with_server(() => {
    _ = set_ceiling(4 * mib)
    upload_with_start_read(64 * mib, mib)
    multiples = List.filled_by(16, i => (i + 1) * 4 * mib)
    roomy = propose(17, 0)
    expect boundaries_of(roomy) == [0, mib] + multiples
    expect roomy.int_at("max_segment_bytes") == 4_194_304
    expect roomy.int_at("comparison.savings") == 31_457_280
    expect roomy.int_at("comparison.refill_bytes") == 4_194_304

    expect boundaries_of(propose(16, 0)) == [0] + multiples
    expect is_refused(propose(15, 0), 409, "too_few_segments")
    expect propose(64, 0, 2 * mib).int_at("max_segment_bytes") == 2 * mib
  })
}

test "a proposal waits while it's over the ceiling, and a published layout is served regardless" {
  with_server(() => {
    upload_with_start_read(20 * mib, mib)
    proposal = propose(16, 0)
    expect boundaries_of(proposal) == [0, mib, 20 * mib]
    _ = set_ceiling(19_922_943)
    expect is_refused(shown_proposal(), 409, "over_ceiling")
    expect is_refused(publish(proposal), 409, "over_ceiling")
      and current_layout().int_at("number") == 1
    _ = set_ceiling(19_922_944)
    expect publish(proposal).status() == 201 and over_ceiling().body == no_files

    (published, large_segment) = (current_layout().body, "segments/{mib}/{20 * mib}")
    _ = set_ceiling(8 * mib)
    kill()
    start([])
    expect ceiling_now() == "8388608" and current_layout().body == published
    expect has_all_of(read_part(large_segment), List.filled(19 * mib, u8(7)))
    expect over_ceiling().text_at("files.0.name") == "film"
    expect over_ceiling().int_at("files.0.largest_segment") == 19_922_944

    smaller = propose(16, 0, 16 * mib)
    expect boundaries_of(smaller) == [0, mib, 8 * mib, 16 * mib, 20 * mib]
    expect smaller.int_at("max_segment_bytes") == 8_388_608
    expect smaller.int_at("comparison.savings") == 0
    expect smaller.int_at("comparison.refill_bytes") == 19_922_944
    expect publish(smaller, 3600).status() == 201 and over_ceiling().body == no_files

    wait(59m)
    expect read_part(large_segment).status() == 200
    wait(2m)
    expect read_part(large_segment).status() == 404
  })
}

test "over_ceiling comes before costs_more and unchanged, which are back once it's removed" {
  other_refusal = each("costs_more", "unchanged")
  with_server(() => {
    var proposal = propose_large_segment()
    if other_refusal == "costs_more" {
      _ = report([(5, 6, 100_000_000 - 10)])
    } else {
      _ = publish(proposal)
      proposal = propose(2, 1)
    }

    _ = set_ceiling(4 * mib)
    expect is_refused(shown_proposal(), 409, "over_ceiling")
    expect is_refused(publish(proposal), 409, "over_ceiling")
    _ = remove_ceiling()
    expect is_refused(publish(proposal), 409, other_refusal)
  })
}

test "a layout that's over the ceiling isn't replaced by a dearer one" {
  with_server(() => {
    _ = publish(propose_large_segment())
    _ = report([(1, 4 * mib + 2, 1)])
    _ = set_ceiling(4 * mib)
    expect is_refused(propose(8, 1), 409, "costs_more")
    expect publish(propose(8, 0)).status() == 201
  })
}

// The slow disk holds the ceiling back until the planner has read that there's none.
test "a proposal that the ceiling overtakes is refused, and leaves the earlier one" {
  with_server(() => {
    earlier = propose_large_segment()
    set_disk_fault(:slow(2s))
    (_, overtaken) = tasks.all(
      () => set_ceiling(4 * mib),
      () => {
        wait(1s)
        propose(2, 0)
      },
    )

    expect is_refused(overtaken, 409, "over_ceiling")
    _ = remove_ceiling()
    expect shown_proposal().body == earlier.body
  })
}

test "however a publication and a new ceiling overlap, no layout is published after it" {
  delay = each(-1500ms, -500ms, 0s, 500ms, 1500ms)
  with_server(() => {
    proposal = propose_large_segment()
    set_disk_fault(:slow(1s))
    (number_at_ceiling, published) = tasks.all(
      () => {
        wait(2s)
        expect set_ceiling(4 * mib).status() == 200
        current_layout().int_at("number")
      },
      () => {
        wait(2s + delay)
        publish(proposal)
      },
    )

    expect current_layout().int_at("number") == number_at_ceiling
    expect if number_at_ceiling == 2 {
      published.status() == 201
    } else {
      is_refused(published, 409, "over_ceiling")
    }
  })
}

// ## The files that are over it

// Publishes a layout whose first segment is 1 MiB, and whose second is the rest of the file.
fn cut_after_first_mib(file: Str) {
  _ = report([(0, mib, 1)], file)
  expect publish(propose(2, 0, file: file), file: file).status() == 201
}

test "the files over the ceiling are listed, until it's removed" {
  set_time_limit(2m)
  with_server(() => {
    for name in ["a", "b", "c"] {
      _ = upload(List.filled(20 * mib, u8(7)), "/files/ann/{name}")
    }

    for name in ["a", "c"] { cut_after_first_mib("/files/ann/{name}") }
    expect over_ceiling().body == no_files
    _ = set_ceiling(4 * mib)
    first = over_ceiling("limit=1")
    plain_entry = olga.get("/files").json_at("files.0")
    expect first.text_at("files.0.name") == "a"
    expect first.json_at("files")
      == "[{plain_entry.trim_suffix("}")},\"largest_segment\":19922944}]"

    second = over_ceiling("limit=1&from={first.text_at("next")}")
    expect second.text_at("files.0.name") == "c" and second.json_at("next") == "null"
    for limit in [0, 201] { expect over_ceiling("limit={limit}").status() == 400 }

    _ = remove_ceiling()
    expect over_ceiling().body == no_files and ceiling_now() == "null"
  })
}

test "every page of files over the ceiling but the last is full, whatever lies between them" {
  set_time_limit(2m)
  large = ["ann/b", "ann/e", "bo/a", "bo/c"]
  with_server(() => {
    for path in ["bo/d", "bo/c", "bo/b", "bo/a", "ann/e", "ann/d", "ann/c", "ann/b", "ann/a"] {
      size = if large.has(path) { 5 * mib + 1 } else { 0 }
      _ = upload(List.filled(size, u8(7)), "/files/{path}", client(path.cut('/').0))
      if size > 0 { cut_after_first_mib("/files/{path}") }
    }

    _ = set_ceiling(4 * mib)
    for limit in 1..=5 {
      var from: Text? = ""
      for wanted in large.chunks(limit) {
        page = json.parse(over_ceiling("limit={limit}&from={from else panic("there's more")}").body)
        var listed = List<Text>()
        for file in page.at("files").items() {
          listed.push("{file.at("publisher").text()}/{file.at("name").text()}")
        }

        expect listed.join(" ") == wanted.join(" ")
        from = page.at("next").opt_text()
      }

      expect from is none
    }
  })
}
