// Cancelling a job, as the manager and the staff see it.
import json
import tasks
import server/scenarios { power_loss, start }
import ./plan { Draft }
import ./reading {
  earliest, hinges_on, is_redo, json_of, late_by, shortfalls, status, statuses, text_of,
}
import ./scenes { Party, at_seven, in_short, move_clock_to, seating_plan, sign_up, with_server }

const evening_plan: Str = `
  {"moments": [{"name": "dinner", "planned": "2027-03-01T19:20:00Z"},
               {"name": "toast", "planned": "2027-03-01T20:00:00Z"}],
   "jobs": [{"name": "jugs", "minutes": 10},
            {"name": "ice", "minutes": 30},
            {"name": "chill", "minutes": 45},
            {"name": "van", "minutes": 5, "latest": "2027-03-01T20:30:00Z"}],
   "gaps": [{"from": "dinner", "to": "toast", "min": 30},
            {"from": "jugs.finish", "to": "dinner"},
            {"from": "ice.finish", "to": "chill.start"},
            {"from": "chill.finish", "to": "toast"}]}
  `

fn Party.plan(self) -> Draft { json.decode<Draft>(@sam.get("{@path}/plan").body) }

// Returns each job on offer with its latest start, as in "ice 19:00".
fn Party.latest_starts(self) -> List<Text> {
  reply = @sam.get("{@path}/queue")
  List.filled_by(reply.int_at("jobs.size"), i => {
    in_short("{reply.text_at("jobs.{i}.name")} {reply.text_at("jobs.{i}.start.latest")}")
  })
}

test "a cancelled job leaves with its gaps, and what waited for it is ready" with scenarios {
  with_server(() => {
    party = at_seven(evening_plan)
    (first, before) = (party.plan(), party.schedule())
    expect late_by(before, "toast") == 15
    expect hinges_on(before, "toast") == `["ice"]`
    expect status(before, "chill") == "held"
    expect party.latest_starts() == ["ice 19:00", "jugs 19:10", "van 20:30"]

    day = party.cancel("ice")
    expect day.status() == 200 and earliest(day, "toast") == "20:00"
    expect late_by(day, "toast") == 0 and hinges_on(day, "toast") == "[]"
    expect day.text_at("jobs.1.name") == "chill" and status(day, "chill") == "ready"
    expect json_of(day, "chill", "waiting_for") == "[]"

    if each(false, true) {
      power_loss()
      start([])
      move_clock_to("19:00")
    }

    expect party.schedule().body == day.body
    expect party.latest_starts() == ["jugs 19:10", "chill 19:15", "van 20:30"]
    expect party.plan() == Draft {
      moments: first.moments,
      jobs: [0, 2, 3].map(i => first.jobs[i]),
      gaps: [0, 1, 3].map(i => first.gaps[i]),
    }

    expect not party.views().any(view => view.contains("ice"))
  })
}

test "with the first plan put back, all is as at first" with scenarios {
  with_server(() => {
    party = at_seven(evening_plan)
    before = party.views()
    expect party.cancel("ice").status() == 200
    expect party.put_plan(evening_plan).status() == 204
    expect party.views() == before
  })
}

test "cancelling a job that's too late makes the day possible again" with scenarios {
  with_server(() => {
    party = at_seven(evening_plan)
    expect shortfalls(party.confirm("dinner")) == [10]
    expect party.latest_starts()[0] == "jugs 18:50"

    day = party.cancel("jugs")
    expect day.json_at("conflict") == "null" and day.json_at("missed") == "[]"
    expect party.queue() == ["ice", "van"]
  })
}

test "cancelling leaves the delays, and other people's jobs" with scenarios {
  with_server(() => {
    party = at_seven(evening_plan)
    _ = party.delay("toast", "20:40")
    sam = party.work(party.sam, "claim", "van").text_at("claimed_by")

    day = party.cancel("jugs")
    expect earliest(day, "toast") == "20:40"
    expect status(day, "van") == "in_progress" and text_of(day, "van", "claimed_by") == sam
    expect party.work(party.sam, "finish", "van").text_at("status") == "done"
    expect party.latest_starts() == ["ice 19:25"]
  })
}

test "with every job cancelled, the moments and their gap are left" with scenarios {
  with_server(() => {
    party = at_seven(evening_plan)
    first = party.plan()
    for job in ["jugs", "ice", "chill", "van"] { expect party.cancel(job).status() == 200 }
    expect party.plan() == Draft { moments: first.moments, gaps: [first.gaps[0]] }

    reply = party.sam.post("{party.path}/claim", "")
    expect reply.status() == 409 and reply.text_at("error") == "nothing_ready"
  })
}

test "only the manager cancels, and only one of the plan's jobs" with scenarios {
  with_server(() => {
    party = at_seven(evening_plan)
    before = party.views()
    refusals = [
      (party.sam, "jugs", 403),
      (sign_up("bo"), "jugs", 404),
      (party.manager, "cake", 404),
      (party.manager, "toast", 404),
      (party.manager, "jugs.start", 404),
    ]

    for (client, name, expected) in refusals {
      expect client.delete("{party.path}/jobs/{name}").status() == expected
      expect party.views() == before
    }
  })
}

test "a repeated cancellation gets its first reply, and a second one gets 404" with scenarios {
  with_server(() => {
    party = at_seven(evening_plan)
    manager = party.manager.with_header("idempotency-key", "k")
    (first, again) =
      (manager.delete("{party.path}/jobs/jugs"), manager.delete("{party.path}/jobs/jugs"))
    expect first.status() == 200 and again.status() == 200 and again.body == first.body
    expect party.cancel("jugs").status() == 404
    expect party.work(party.sam, "claim", "jugs").status() == 404
  })
}

// This is rule 3 in NOTES.md.
test "a claimed job that's cancelled keeps its recorded times, and comes back afresh"
    with scenarios {
  with_server(() => {
    party = at_seven(evening_plan)
    (before, ending) = (party.schedule(), each("none", "finish", "release"))
    expect party.work(party.sam, "claim", "ice").status() == 200
    if ending != "none" { expect party.work(party.sam, ending, "ice").status() == 200 }
    kept = party.records().body.replace(`"discarded":null`, `"discarded":"cancelled"`)

    expect party.cancel("ice").status() == 200
    power_loss()
    start([])
    move_clock_to("19:00")
    expect party.views().map(view => view.contains("ice")) == [false, false, false, true]
    expect party.records().body == kept
    for action in ["finish", "release"] {
      expect party.work(party.sam, action, "ice").status() == 404
    }

    expect party.put_plan(evening_plan).status() == 204
    expect party.schedule().body == before.body
    expect party.records().body == kept
    expect party.work(party.sam, "finish", "ice").text_at("error") == "not_in_progress"
    expect party.work(party.tia, "claim", "ice").text_at("status") == "in_progress"
    expect party.work(party.sam, "finish", "ice").status() == 403
  })
}

test "a job that a new plan dropped can't be cancelled, and is still done if it's put back"
    with scenarios {
  with_server(() => {
    party = at_seven(evening_plan)
    party.do_job("ice")
    before = party.views()
    expect party.put_plan(`{}`).status() == 204
    expect party.cancel("ice").status() == 404
    expect party.put_plan(evening_plan).status() == 204
    expect party.views() == before
  })
}

test "a job that spoiled before it was cancelled comes back as no redo, and is let off no gap"
    with scenarios {
  with_server(() => {
    party = at_seven(seating_plan)
    party.do_job("pour")
    _ = party.confirm("seated")
    _ = party.delay("toast", "19:30")
    move_clock_to("19:15")
    for action in ["claim", "release"].first_items(each(0..3)) {
      expect party.work(party.sam, action, "pour").status() == 200
    }

    expect is_redo(party.schedule(), "pour") and shortfalls(party.schedule()) == []
    expect party.cancel("pour").status() == 200
    expect party.put_plan(seating_plan).status() == 204

    day = party.schedule()
    expect status(day, "pour") == "ready" and not is_redo(day, "pour")
    expect json_of(day, "pour", "spoiled_by") == "null" and shortfalls(day) == [20]
  })
}

test "a job that's claimed as it's cancelled is left with nobody" with scenarios {
  with_server(() => {
    party = at_seven(evening_plan)
    replies = simulate(only: [], () => tasks.map_index(3, i => match i {
      0 => party.cancel("ice")
      1 => party.cancel("jugs")
      else => party.work(party.sam, "claim", "ice")
    }))

    expect replies[0].status() == 200 and replies[1].status() == 200
    expect party.queue() == ["chill", "van"]

    records = party.records()
    if replies[2].status() == 200 {
      expect records.int_at("attempts.size") == 1
      expect records.text_at("attempts.0.discarded") == "cancelled"
    } else {
      expect replies[2].status() == 404 and records.int_at("attempts.size") == 0
    }
  })
}

// README.md tells a manager to do this.
test "a mistaken finish is mended by cancelling the job and putting the plan back" with scenarios {
  with_server(() => {
    plan = `
      {"jobs": [{"name": "bake", "minutes": 60}, {"name": "serve", "minutes": 5}],
       "gaps": [{"from": "bake.finish", "to": "serve.start"}]}
      `

    party = at_seven(plan)
    party.do_job("bake")
    expect party.queue() == ["serve"]
    refused = party.work(party.manager, "release", "bake")
    expect refused.status() == 409 and refused.text_at("error") == "not_in_progress"

    expect party.cancel("bake").status() == 200 and party.put_plan(plan).status() == 204
    day = party.schedule()
    expect statuses(day) == ["ready", "held"] and not is_redo(day, "bake")
    expect earliest(day, "serve") == "20:00"
    expect json_of(day, "serve", "waiting_for") == `["bake.finish"]`

    records = party.records()
    expect records.int_at("attempts.size") == 1
    expect ["started", "finished", "discarded"].map(
      it => in_short(records.text_at("attempts.0.{it}"))
    ) == ["19:00", "19:00", "cancelled"]
  })
}
