// The queue, and claiming, finishing and releasing its jobs.
import tasks
import server/scenarios { Reply, TestClient }
import ./reading { json_of, text_of }
import ./scenes { champagne_party, hire, in_full, move_clock_to, party_with, with_server }

test "a job is offered from its earliest start, and not a minute before" with scenarios {
  with_server(() => {
    party = champagne_party()
    move_clock_to("09:10")
    _ = party.confirm("speeches")
    move_clock_to("09:14")
    expect party.queue() == []
    move_clock_to("09:15")
    expect party.queue() == ["pour"]

    _ = party.delay("toast", "09:31")
    expect party.queue() == []
  })
}

test "a job waits for the moment that it follows, however late it gets" with scenarios {
  with_server(() => {
    party = champagne_party()
    _ = party.confirm("speeches")
    move_clock_to("10:00")
    expect party.queue() == ["pour"]
    expect json_of(party.schedule(), "clear", "waiting_for") == `["toast"]`

    _ = party.confirm("toast")
    expect party.queue().has("clear")
  })
}

test "the nearest latest start comes first, even once the day is impossible" with scenarios {
  with_server(() => {
    party = party_with(`
      {"moments": [{"name": "dinner", "latest": "2027-03-01T10:00:00Z"}],
       "jobs": [{"name": "napkins", "minutes": 5},
                {"name": "candles", "minutes": 5, "latest": "2027-03-01T09:40:00Z"},
                {"name": "bread", "minutes": 20},
                {"name": "roast", "minutes": 45}],
       "gaps": [{"from": "bread.finish", "to": "dinner"}, {"from": "roast.finish", "to": "dinner"}]}
      `)

    expect party.queue() == ["roast", "candles", "bread", "napkins"]
    move_clock_to("09:16")
    expect party.queue() == ["roast", "candles", "bread", "napkins"]
    expect party.sam.get("{party.path}/queue").json_at("is_impossible") == "true"
  })
}

const table_plan: Str = `
  {"jobs": [{"name": "cloths", "minutes": 10},
            {"name": "cutlery", "minutes": 10},
            {"name": "chairs", "minutes": 10, "latest": "2027-03-01T10:00:00Z"}],
   "gaps": [{"from": "cloths.finish", "to": "cutlery.start"}]}
  `

test "a job that runs long holds the next one back, and a quick one lets it go" with scenarios {
  with_server(() => {
    party = party_with(table_plan)
    expect party.sam.post("{party.path}/claim", "").text_at("name") == "chairs"
    expect party.work(party.tia, "claim", "cutlery").text_at("error") == "not_ready"
    expect party.work(party.tia, "claim", "cloths").text_at("status") == "in_progress"
    expect party.sam.post("{party.path}/claim", "").text_at("error") == "nothing_ready"

    end = each("09:03", "09:25")
    move_clock_to(end)
    expect party.queue() == []
    done = party.work(party.tia, "finish", "cloths")
    expect done.text_at("status") == "done"
    for field in ["earliest", "latest"] {
      expect done.text_at("start.{field}") == in_full("09:00")
      expect done.text_at("finish.{field}") == in_full(end)
    }

    expect party.queue() == ["cutlery"]
  })
}

test "a job is finished or released once, by whoever claimed it or by the manager" with scenarios {
  with_server(() => {
    party = party_with(table_plan)
    action = each("finish", "release")
    expect party.work(party.sam, action, "chairs").status() == 409
    expect party.work(party.sam, action, "juggling").status() == 404
    for (job, client) in [("chairs", party.sam), ("cloths", party.manager)] {
      _ = party.work(party.sam, "claim", job)
      expect party.work(party.tia, action, job).status() == 403
      expect party.work(client, action, job).status() == 200
      expect party.work(client, action, job).status() == 409
    }

    expect party.queue().join(" ") == if action == "release" { "chairs cloths" } else { "cutlery" }
  })
}

test "a job shows who claimed it, until they release it" with scenarios {
  with_server(() => {
    party = party_with(table_plan)
    (sam, tia) = (hire(party.manager, party.path, "sam"), hire(party.manager, party.path, "tia"))
    expect json_of(party.schedule(), "cloths", "claimed_by") == "null"
    expect party.work(party.sam, "claim", "cloths").text_at("claimed_by") == sam
    expect party.work(party.sam, "release", "cloths").json_at("claimed_by") == "null"
    expect party.work(party.tia, "claim", "cloths").text_at("claimed_by") == tia
    expect party.work(party.manager, "finish", "cloths").text_at("claimed_by") == tia
  })
}

test "a job stays with someone who leaves, until the manager releases it" with scenarios {
  with_server(() => {
    party = party_with(table_plan)
    tia = party.work(party.tia, "claim", "cloths").text_at("claimed_by")
    leaving = each("{party.path}/staff/{tia}", "/me")
    expect party.tia.delete(leaving).status() == 204
    expect text_of(party.schedule(), "cloths", "claimed_by") == tia
    expect party.work(party.sam, "claim", "cloths").text_at("error") == "not_ready"
    expect party.work(party.manager, "release", "cloths").text_at("status") == "ready"
  })
}

test "a job can't finish before it started, if the clock is set back" with scenarios {
  with_server(() => {
    party = party_with(table_plan)
    _ = party.work(party.sam, "claim", "chairs")
    move_clock_to("08:00")
    expect party.work(party.sam, "finish", "chairs").text_at("error") == "clock_set_back"
  })
}

fn claim_first_as(client: TestClient, path: Str) -> Reply {
  client.with_header("idempotency-key", "k").post("{path}/claim", "")
}

test "three people who claim at once share out the two jobs that are ready" with scenarios {
  with_server(() => {
    party = party_with(table_plan)
    crew = [party.manager, party.sam, party.tia]
    replies = simulate(only: [], () => tasks.map_index(3, i => claim_first_as(crew[i], party.path)))
    outcomes =
      replies.map(reply => reply.text_at(if reply.status() == 200 { "name" } else { "error" }))
    expect outcomes.sorted() == ["chairs", "cloths", "nothing_ready"]
  })
}

// This runs many times, each with a different fault: a crash, a power loss, a full disk or a failed
// sync, at each write and sync in turn.
test "whatever fails, an acknowledged claim is kept and a retry doesn't take a second job"
    with scenarios {
  set_time_limit(120s)
  with_server(() => {
    party = party_with(table_plan)
    first = simulate(() => claim_first_as(party.sam, party.path))
    if first.end is :status(200) { expect party.queue() == ["cloths"] }

    expect claim_first_as(party.sam, party.path).text_at("name") == "chairs"
    expect party.queue() == ["cloths"]
  })
}

test "a repeated request shows nothing to someone who has since lost the event" with scenarios {
  with_server(() => {
    party = party_with(table_plan)
    action = each("claim", "finish", "release")
    if action != "claim" { _ = party.work(party.sam, "claim", "chairs") }
    sam = party.sam.with_header("idempotency-key", "k")
    for _ in 0..2 { expect party.work(sam, action, "chairs").status() == 200 }

    dismissal = "{party.path}/staff/{hire(party.manager, party.path, "sam")}"
    expect party.manager.delete(each(dismissal, party.path)).status() == 204
    expect party.work(sam, action, "chairs").status() == 404
  })
}
