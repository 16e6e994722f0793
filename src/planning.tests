// Which plans are taken, and which are refused.
import json { Json }
import tasks
import server/scenarios
import ./plan { DraftGap, Job, Occasion }
import ./reading { earliest, is_redo, status }
import ./scenes {
  Party, at_seven, champagne_plan, move_clock_to, party_with, set_up_party, starters_plan,
  with_server,
}

test "the staff read the plan that the manager entered, and can't change it" with scenarios {
  with_server(() => {
    party = set_up_party()
    expect party.sam.get("{party.path}/plan").int_at("jobs.size") == 0
    expect party.put_plan(champagne_plan).status() == 204
    expect party.sam.put("{party.path}/plan", `{}`).status() == 403

    saved = party.sam.get("{party.path}/plan").body
    expect json.decode<Draft>(saved) == json.decode<Draft>(champagne_plan)
    expect party.put_plan(saved).status() == 204
  })
}

test "a bad plan is refused with the field that's wrong, and the old one stays" with scenarios {
  with_server(() => {
    party = set_up_party()
    _ = party.put_plan(champagne_plan)
    bad_plans = [
      (`{"moments":[{"name":"a"},{"name":"a"}]}`, "moments[1].name"),
      (`{"moments":[{"name":"a"}],"jobs":[{"name":"a","minutes":1}]}`, "jobs[0].name"),
      (`{"moments":[{"name":"a.start"}]}`, "moments[0].name"),
      (`{"moments":[{"name":"a","latest":"2027-03-01T10:00:30Z"}]}`, "moments[0].latest"),
      (`{"moments":[{"name":"a","planned":"19:20"}]}`, "moments[0].planned"),
      (`{"jobs":[{"name":"a","minutes":0}]}`, "jobs[0].minutes"),
      (`{"jobs":[{"name":"a","minutes":1}],"gaps":[{"from":"a.start","to":"a"}]}`, "gaps[0].to"),
      (`{"gaps":[{"from":"a","to":"b","min":-1}]}`, "gaps[0].min"),
    ]

    for (plan, field) in bad_plans {
      reply = party.put_plan(plan)
      expect reply.status() == 400 and reply.text_at("field") == field
    }

    expect party.manager.get("{party.path}/plan").text_at("jobs.0.name") == "pour"
  })
}

// A Draft can't be too large, but this can.
data LooseDraft is Json { moments: List<Occasion>, jobs: List<Job>, gaps: List<DraftGap> }

// Every gap is the same one.
fn plan_of_size(moments: Size, jobs: Size, gaps: Size) -> Text {
  json.encode(LooseDraft {
    moments: List.filled_by(moments, i => Occasion { name: "m{i}" }),
    jobs: List.filled_by(jobs, i => Job { name: "j{i}", minutes: 1 }),
    gaps: List.filled(gaps, DraftGap { from: "m0", to: "m1" }),
  })
}

test "a plan has up to 100 moments, 200 jobs and 1,000 gaps" with scenarios {
  with_server(() => {
    party = set_up_party()
    too_large = [
      (plan_of_size(101, 0, 0), "moments"),
      (plan_of_size(0, 201, 0), "jobs"),
      (plan_of_size(2, 0, 1001), "gaps"),
    ]

    for (plan, field) in too_large {
      reply = party.put_plan(plan)
      expect reply.status() == 400 and reply.text_at("field") == field
    }

    expect party.put_plan(plan_of_size(100, 200, 1000)).status() == 204
  })
}

test "any valid planned time is taken, and is given back with the plan" with scenarios {
  with_server(() => {
    party = set_up_party()
    (sent, kept) = each(
      ("2027-03-01T21:00:00+01:00", "2027-03-01T20:00:00Z"),
      ("1970-01-01T00:00:00Z", "1970-01-01T00:00:00Z"),
      ("2999-12-31T23:59:00Z", "2999-12-31T23:59:00Z"),
    )

    plan = `{"moments": [{"name": "toast", "planned": "SENT", "latest": "2027-03-01T19:30:00Z"}]}`
    expect party.put_plan(plan.replace("SENT", sent)).status() == 204
    saved = party.sam.get("{party.path}/plan")
    expect saved.text_at("moments.0.planned") == kept
    expect saved.text_at("moments.0.latest") == "2027-03-01T19:30:00Z"
    expect party.schedule().int_at("conflict_count") == 0
  })
}

test "gaps that could never be met are refused with their chain" with scenarios {
  with_server(() => {
    party = set_up_party()
    plan = `
      {"moments": [{"name": "toast"}, {"name": "cake"}],
       "jobs": [{"name": "pour", "minutes": 5}],
       "gaps": [{"from": "pour.finish", "to": "toast", "min": 3},
                {"from": "toast", "to": "cake", "min": 9},
                {"from": "pour.start", "to": "toast", "max": 7}]}
      `

    reply = party.put_plan(plan)
    expect reply.status() == 409 and reply.int_at("conflict.short_by") == 1
    expect reply.int_at("conflict.chain.size") == 3
    expect reply.contains("it takes 5 minutes from pour.start to pour.finish")
    expect reply.contains("toast is at least 3 minutes after pour.finish")
    expect reply.contains("toast is at most 7 minutes after pour.start")
    expect party.manager.get("{party.path}/plan").int_at("jobs.size") == 0

    // One more minute is enough.
    expect party.put_plan(plan.replace("7", "8")).status() == 204
  })
}

test "jobs that would wait for each other are refused" with scenarios {
  with_server(() => {
    party = set_up_party()
    plan = `
      {"jobs": [{"name": "a", "minutes": 1}, {"name": "b", "minutes": 1}],
       "gaps": [{"from": "a.start", "to": "b.start"}, {"from": "b.start", "to": "a.start"}]}
      `

    reply = party.put_plan(plan)
    expect reply.status() == 409 and reply.text_at("error") == "circular_plan"
    expect reply.int_at("points.size") == 2
      and reply.contains("a.start")
      and reply.contains("b.start")
  })
}

fn misspelled_plan() -> Text { starters_plan().replace("starters", "strters") }

// Sam claims the job at 19:00.
fn with_starters_in_hand() -> Party {
  party = at_seven(misspelled_plan())
  expect party.work(party.sam, "claim", "strters").status() == 200
  party
}

test "a plan can't leave out a job that's in progress" with scenarios {
  with_server(() => {
    party = with_starters_in_hand()
    before = party.views()
    refused = party.put_plan(starters_plan())
    expect refused.status() == 409 and refused.text_at("error") == "job_in_progress"
    expect ["strters", "finish, release or cancel"].all(
      it => refused.text_at("message").contains(it)
    )
    expect party.views() == before

    expect party.put_plan(misspelled_plan().replace("19:20", "19:25")).status() == 204
    ended = match each("cancel", "finish", "release") {
      "cancel" => party.cancel("strters")
      action => party.work(party.sam, action, "strters")
    }

    expect ended.status() == 200 and party.put_plan(starters_plan()).status() == 204
    expect party.queue() == ["starters"]
  })
}

test "it can leave out one that has spoiled in someone's hands" with scenarios {
  with_server(() => {
    party = with_starters_in_hand()
    expect status(party.delay("dinner", "19:30"), "strters") == "held"
    expect party.put_plan(starters_plan()).status() == 204
  })
}

test "a spoiled job that was left out is back in its claimer's hands, once its order lapses"
    with scenarios {
  with_server(() => {
    party = at_seven(starters_plan())
    expect party.work(party.sam, "claim", "starters").status() == 200
    expect is_redo(party.delay("dinner", "19:30"), "starters")
    dinner_alone = `{"moments": [{"name": "dinner", "planned": "2027-03-01T19:20:00Z"}]}`
    expect party.put_plan(dinner_alone).status() == 204
    expect party.work(party.sam, "finish", "starters").status() == 404

    expect party.withdraw_delay("dinner").status() == 200
    expect party.put_plan(starters_plan()).status() == 204
    day = party.schedule()
    expect status(day, "starters") == "in_progress" and not is_redo(day, "starters")
    expect party.work(party.sam, "finish", "starters").status() == 200
  })
}

test "a moment can't be planned for after its delay, until that's withdrawn" with scenarios {
  with_server(() => {
    party = at_seven(starters_plan("19:05"))
    _ = party.delay("dinner", "19:15")
    before = party.views()
    refused = party.put_plan(starters_plan("21:00"))
    expect refused.status() == 409 and refused.text_at("error") == "moment_delayed"
    expect ["dinner", "withdraw or extend"].all(it => refused.text_at("message").contains(it))
    expect party.views() == before

    expect party.put_plan(starters_plan("19:15")).status() == 204
    expect party.withdraw_delay("dinner").status() == 200
    expect party.put_plan(starters_plan("21:00")).status() == 204
    day = party.schedule()
    expect earliest(day, "dinner") == "21:00"
    expect status(day, "starters") == "held" and earliest(day, "starters") == "20:40"
  })
}

test "a delay doesn't stop a planned time that's unchanged, or whose moment is over"
    with scenarios {
  with_server(() => {
    party = at_seven(starters_plan("21:00"))
    _ = party.delay("dinner", "20:30")
    expect party.put_plan(starters_plan("21:00")).status() == 204
    expect earliest(party.schedule(), "dinner") == "20:30"

    _ = party.confirm("dinner")
    expect party.put_plan(starters_plan("21:30")).status() == 204
  })
}

test "even a delay that has passed stops a later planned time, but not its removal" with scenarios {
  with_server(() => {
    unplanned = `{"moments": [{"name": "dinner"}]}`
    party = at_seven(each(unplanned, starters_plan("19:05"), starters_plan("21:00")))
    _ = party.delay("dinner", "19:15")
    move_clock_to("19:30")
    expect party.put_plan(starters_plan("19:16")).text_at("error") == "moment_delayed"
    expect party.put_plan(unplanned).status() == 204
  })
}

test "of two delayed moments, the refusal names the first in the present plan" with scenarios {
  with_server(() => {
    party = at_seven(`
      {"moments": [{"name": "dinner", "planned": "2027-03-01T19:20:00Z"},
                   {"name": "toast", "planned": "2027-03-01T20:00:00Z"}]}
      `)

    for moment in ["toast", "dinner"] { _ = party.delay(moment, "20:30") }
    refused = party.put_plan(`
      {"moments": [{"name": "toast", "planned": "2027-03-01T21:30:00Z"},
                   {"name": "dinner", "planned": "2027-03-01T21:00:00Z"}]}
      `)

    expect refused.contains("dinner") and not refused.contains("toast")
  })
}

test "a plan's own faults come first, then the jobs in the present plan's order, then the delays"
    with scenarios {
  with_server(() => {
    party = party_with(`
      {"moments": [{"name": "dinner"}],
       "jobs": [{"name": "jugs", "minutes": 5}, {"name": "ice", "minutes": 5}]}
      `)

    for job in ["ice", "jugs"] { _ = party.work(party.sam, "claim", job) }
    _ = party.delay("dinner", "19:15")
    plan = `{"moments": [{"name": "dinner", "planned": "2027-03-01T21:00:00Z"}], "gaps": []}`
    circular = plan.replace("[]", `[{"from": "dinner", "to": "dinner"}]`)
    expect party.put_plan(circular).text_at("error") == "circular_plan"

    for job in ["jugs", "ice"] {
      expect party.put_plan(plan).text_at("message").starts_with("{job} is in progress")
      _ = party.work(party.sam, "finish", job)
    }

    expect party.put_plan(plan).text_at("error") == "moment_delayed"
  })
}

test "of a claim and a plan that drops its job, sent at once, just one is taken" with scenarios {
  with_server(() => {
    party = at_seven(misspelled_plan())
    replies = simulate(only: [], () => tasks.map_index(2, i => {
      if i == 0 {
        party.put_plan(starters_plan())
      } else {
        party.work(party.sam, "claim", "strters")
      }
    }))

    expect (replies[0].status(), replies[1].status()) is ((204, 404) | (409, 200))
  })
}
