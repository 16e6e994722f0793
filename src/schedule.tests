// Spoiled preparations, as the manager and the staff see them.
import server/scenarios { Reply, power_loss, start }
import ./reading {
  chain_of, earliest, is_redo, json_of, latest, missed_in, shortfalls, status, statuses, text_of,
  window,
}
import ./scenes {
  Party, at_seven, champagne_plan, in_short, move_clock_to, party_with, seating_plan, with_server,
}

// The champagne is poured by 09:20, so it's good for a toast up to 09:30.
fn poured(plan: Str) -> Party {
  party = party_with(plan)
  move_clock_to("09:10")
  _ = party.confirm("speeches")
  party.do_job("pour", "09:15", "09:20")
  party
}

test "a delay spoils the champagne, which is held back and then poured again" with scenarios {
  with_server(() => {
    party = poured(champagne_plan)
    expect status(party.delay("toast", "09:30"), "pour") == "done"

    day = party.delay("toast", "09:50")
    expect status(day, "pour") == "held" and is_redo(day, "pour")
    expect json_of(day, "pour", "spoiled_by.short_by") == "20"
    expect day.contains("toast is at most 10 minutes after pour.finish")
    expect day.json_at("conflict") == "null" and window(day, "pour.start") == "09:35 to 10:55"

    party.do_job("pour", "09:35", "09:40")
    move_clock_to("09:50")
    expect party.confirm("toast").int_at("missed.size") == 0
    expect party.queue() == ["clear"]
  })
}

test "a spoiled attempt stays on record beside its redo, even with no plan" with scenarios {
  with_server(() => {
    party = poured(champagne_plan)
    party.do_job("pour", "09:40", "09:44")
    _ = party.put_plan(`{}`)

    records = party.tia.get("{party.path}/records")
    expect records.json_at("moments") == `[{"name":"speeches","at":"2027-03-01T09:10:00Z"}]`
    expect records.int_at("attempts.size") == 2
    expect records.text_at("attempts.0.finished") == "2027-03-01T09:20:00Z"
    expect records.text_at("attempts.0.discarded") == "spoiled"
    expect records.text_at("attempts.1.started") == "2027-03-01T09:40:00Z"
    expect records.json_at("attempts.1.discarded") == "null"
  })
}

test "the clock alone spoils it, a minute past its limit" with scenarios {
  with_server(() => {
    party = poured(champagne_plan)
    move_clock_to("09:30")
    expect party.queue() == []
    move_clock_to("09:31")
    expect party.queue() == ["pour"]
    expect window(party.schedule(), "toast") == "09:36 to 11:00"
  })
}

test "the order lapses if the delay is withdrawn" with scenarios {
  with_server(() => {
    party = poured(champagne_plan)
    _ = party.delay("toast", "10:30")
    day = party.withdraw_delay("toast")
    expect status(day, "pour") == "done" and not is_redo(day, "pour")
  })
}

test "nothing is poured again for a toast that has been drunk" with scenarios {
  with_server(() => {
    party = poured(champagne_plan)
    move_clock_to("09:33")
    at = each("09:30", "09:33")
    day = party.confirm("toast", at)
    expect day.json_at("conflict") == "null" and party.queue() == ["clear"]
    expect day.int_at("missed.size") == if at == "09:30" { 0 } else { 1 }
  })
}

test "a job that can't be redone makes a conflict instead" with scenarios {
  with_server(() => {
    day = poured(champagne_plan.replace("true", "false")).delay("toast", "09:37")
    expect status(day, "pour") == "done" and day.int_at("conflict.short_by") == 7
    expect chain_of(day) == [
      "toast is delayed until 09:37",
      "toast is at most 10 minutes after pour.finish",
      "pour.finish happened at 09:20",
    ]
  })
}

test "a redo that there's no time for is ordered, and reported as a conflict" with scenarios {
  with_server(() => {
    party = poured(champagne_plan)
    move_clock_to("10:57")
    expect party.queue() == ["pour"] and party.schedule().int_at("conflict.short_by") == 2
    expect chain_of(party.schedule()) == [
      "pour.start is still to come, and it's now 10:57",
      "it takes 5 minutes from pour.start to pour.finish",
      "toast is at least 0 minutes after pour.finish",
      "toast can't be after 11:00",
    ]
  })
}

test "a redo takes with it what was built on it, and what would be stale by then" with scenarios {
  with_server(() => {
    party = party_with(`
      {"moments": [{"name": "toast"}],
       "jobs": [{"name": "polish", "minutes": 1, "can_redo": true},
                {"name": "uncork", "minutes": 1, "can_redo": true},
                {"name": "pour", "minutes": 1, "can_redo": true},
                {"name": "trays", "minutes": 1, "can_redo": true}],
       "gaps": [{"from": "polish.finish", "to": "pour.start"},
                {"from": "uncork.finish", "to": "pour.start", "max": 5},
                {"from": "pour.finish", "to": "trays.start"},
                {"from": "trays.finish", "to": "toast"},
                {"from": "pour.finish", "to": "toast", "max": 10}]}
      `)

    for i, job in ["polish", "uncork", "pour", "trays"] {
      party.do_job(job, "09:0{i}", "09:0{i + 1}")
    }

    move_clock_to("09:20")
    for i, job in ["uncork", "pour", "trays"] {
      expect party.queue() == [job]
      party.do_job(job, "09:2{i}", "09:2{i + 1}")
    }

    expect party.queue() == [] and party.confirm("toast").int_at("missed.size") == 0
  })
}

test "a job that spoils in someone's hands passes to whoever claims the redo" with scenarios {
  with_server(() => {
    party = party_with(`
      {"moments": [{"name": "toast"}], "jobs": [{"name": "pour", "minutes": 5, "can_redo": true}],
       "gaps": [{"from": "pour.start", "to": "toast", "max": 15}]}
      `)

    _ = party.work(party.sam, "claim", "pour")
    move_clock_to("09:16")
    expect party.work(party.tia, "claim", "pour").json_at("is_redo") == "true"
    expect party.work(party.sam, "finish", "pour").status() == 403
    expect party.work(party.tia, "finish", "pour").status() == 200
  })
}

// Trays are laid once pouring has begun, and the cake has nothing to do with either.
const two_counters_plan: Str = `
  {"moments": [{"name": "toast"}],
   "jobs": [{"name": "pour", "minutes": 1, "can_redo": true},
            {"name": "trays", "minutes": 1, "can_redo": true},
            {"name": "plates", "minutes": 1},
            {"name": "cake", "minutes": 1, "can_redo": true},
            {"name": "sweep", "minutes": 1}],
   "gaps": [{"from": "pour.start", "to": "trays.start"},
            {"from": "plates.finish", "to": "cake.start"},
            {"from": "pour.finish", "to": "toast", "max": 10},
            {"from": "cake.finish", "to": "toast", "max": 10}]}
  `

// Everything but the sweeping is done by 09:04. Then a delay spoils the pouring, the trays and the
// cake, and it's 09:10.
fn with_three_jobs_spoiled() -> Party {
  party = party_with(two_counters_plan)
  for i, job in ["pour", "trays", "plates", "cake"] { party.do_job(job, "09:0{i}", "09:0{i + 1}") }

  move_clock_to("09:10")
  _ = party.delay("toast", "09:21")
  expect party.queue() == ["pour", "cake", "sweep"]
  party
}

// Takes the cause of the spoiling away, and returns each job's status.
fn Party.statuses_after_an_early_toast(self) -> List<Text> { statuses(@confirm("toast")) }

test "claiming an unrelated job makes no redo final" with scenarios {
  with_server(() => {
    party = with_three_jobs_spoiled()
    expect party.work(party.tia, "claim", "sweep").status() == 200
    expect party.statuses_after_an_early_toast() == ["done", "done", "done", "done", "in_progress"]
  })
}

test "claiming a redo makes it final for the jobs that follow its start, and no others"
    with scenarios {
  with_server(() => {
    party = with_three_jobs_spoiled()
    expect party.work(party.tia, "claim", "pour").status() == 200
    expect party.statuses_after_an_early_toast()
      == ["in_progress", "ready", "done", "done", "ready"]
  })
}

test "a spoiled job is shown as nobody's, until its order lapses" with scenarios {
  with_server(() => {
    party = poured(champagne_plan)
    sam = text_of(party.schedule(), "pour", "claimed_by")
    expect json_of(party.delay("toast", "10:30"), "pour", "claimed_by") == "null"
    expect text_of(party.delay("toast", "09:30"), "pour", "claimed_by") == sam
  })
}

// The champagne is poured at 19:00, and then spoiled by a delay to the toast.
fn spoiled_after_seating(plan: Str, seated_at: Str = "19:00") -> Party {
  party = at_seven(plan)
  party.do_job("pour")
  expect party.confirm("seated", seated_at).status() == 200
  expect is_redo(party.delay("toast", "19:30"), "pour")
  party
}

fn Party.expect_no_blame(self) {
  day = @schedule()
  expect day.json_at("conflict") == "null" and day.int_at("conflict_count") == 0
  expect day.json_at("conflicts") == "[]" and day.json_at("missed") == "[]"
  expect @sam.get("{@path}/queue").json_at("is_impossible") == "false"
}

test "fresh champagne isn't blamed for a seating that the first pouring was in time for"
    with scenarios {
  with_server(() => {
    party = spoiled_after_seating(seating_plan)
    party.expect_no_blame()
    day = party.schedule()
    expect status(day, "pour") == "held" and latest(day, "pour") == "null"
    expect earliest(day, "pour") == "19:15"

    for (time, action) in [("19:15", "claim"), ("19:20", "finish")] {
      move_clock_to(time)
      expect party.work(party.sam, action, "pour").status() == 200
      party.expect_no_blame()
    }

    move_clock_to("19:30")
    expect party.confirm("toast").status() == 200
    party.expect_no_blame()

    power_loss()
    start([])
    party.expect_no_blame()
    records = party.tia.get("{party.path}/records")
    times = ["0.started", "0.finished", "1.started", "1.finished"]
    expect times.map(it => in_short(records.text_at("attempts.{it}")))
      == ["19:00", "19:00", "19:15", "19:20"]
  })
}

test "a redo that had started before the toast has to meet its gap to it" with scenarios {
  with_server(() => {
    party = spoiled_after_seating(seating_plan)
    party.do_job("pour", "19:15", "19:20")
    (at, short_by) = each(("19:18", 2), ("19:16", 4))
    expect missed_in(party.confirm("toast", at))
      == [("toast is at least 0 minutes after pour.finish", short_by)]
  })
}

test "a redo that started in the minute of the toast doesn't" with scenarios {
  with_server(() => {
    party = spoiled_after_seating(seating_plan)
    party.do_job("pour", "19:15", "19:20")
    expect party.confirm("toast", "19:15").status() == 200
    party.expect_no_blame()
  })
}

test "a gap that the spoiled attempt didn't meet still binds the redo" with scenarios {
  with_server(() => {
    expect shortfalls(spoiled_after_seating(seating_plan, "18:58").schedule()) == [22]
  })
}

test "an attempt settles a gap only if it met the maximum too" with scenarios {
  with_server(() => {
    party = party_with(
      seating_plan.replace(
        `"to": "seated"}`,
        `
          "to": "seated", "max": 3}, {"from": "pour.finish", "to": "seated", "max": 4}
          `,
      )
    )

    party.do_job("pour", "19:00", "19:00")
    move_clock_to("19:04")
    _ = party.confirm("seated")
    expect shortfalls(party.delay("toast", "19:30")) == [16]
  })
}

test "a redo still keeps to its job's latest start" with scenarios {
  with_server(() => {
    plan = seating_plan.replace("true", `true, "latest": "2027-03-01T19:10:00Z"`)
    day = spoiled_after_seating(plan).schedule()
    expect shortfalls(day) == [5] and chain_of(day).last() == "pour.start can't be after 19:10"
    expect window(day, "pour.start") == "19:15 to 19:10"
  })
}

test "a released attempt settles nothing" with scenarios {
  with_server(() => {
    party = at_seven(seating_plan.replace(`finish", "to": "seated`, `start", "to": "seated`))
    _ = party.work(party.sam, "claim", "pour")
    _ = party.confirm("seated")
    _ = party.work(party.sam, "release", "pour")
    expect shortfalls(party.delay("toast", "19:30")) == [15]
  })
}

test "a job that followed the first pouring is settled, unless it can be redone too"
    with scenarios {
  with_server(() => {
    can_redo = each(false, true)
    plan = seating_plan
      .replace("true}", `true}, {"name": "carry", "minutes": 2, "can_redo": CAN_REDO}`)
      .replace("15}", `15}, {"from": "pour.finish", "to": "carry.start"}`)
    party = party_with(plan.replace("CAN_REDO", "{can_redo}"))
    for job in ["pour", "carry"] { party.do_job(job, "19:00", "19:00") }

    day = party.delay("toast", "19:30")
    party.expect_no_blame()
    expect is_redo(day, "pour") and is_redo(day, "carry") == can_redo
    expect status(day, "carry") == if can_redo { "held" } else { "done" }
    expect earliest(day, "carry") == if can_redo { "19:20" } else { "19:00" }
  })
}

test "a settled gap stays so through a released redo, and one that spoils in its turn"
    with scenarios {
  with_server(() => {
    party = spoiled_after_seating(seating_plan)
    move_clock_to("19:15")
    for action in ["claim", "release", "claim", "finish"] {
      expect party.work(party.sam, action, "pour").status() == 200
      party.expect_no_blame()
    }

    expect status(party.delay("toast", "20:00"), "pour") == "held"
    party.expect_no_blame()
  })
}

test "once the order to redo lapses, the first attempt counts for every gap" with scenarios {
  with_server(() => {
    party = spoiled_after_seating(seating_plan, "18:58")
    day = party.withdraw_delay("toast")
    expect status(day, "pour") == "done" and shortfalls(day) == []
    expect missed_in(day) == [("seated is at least 0 minutes after pour.finish", 2)]
  })
}

test "an attempt that spoils in progress settles no gap from its finish, until it has one"
    with scenarios {
  with_server(() => {
    party = at_seven(seating_plan)
    _ = party.work(party.sam, "claim", "pour")
    _ = party.confirm("seated")
    expect shortfalls(party.delay("toast", "19:30")) == [20]
    expect party.work(party.sam, "finish", "pour").status() == 200
    party.expect_no_blame()
  })
}

// The earliest times are never let off a gap, so this is the one way that a chain can have one.
test "with the clock set back, a settled maximum holds the redo back, and the chain says so"
    with scenarios {
  with_server(() => {
    party = party_with(`
      {"moments": [{"name": "seated"}, {"name": "toast"}],
       "jobs": [{"name": "pour", "minutes": 5, "can_redo": true, "latest": "2027-03-01T18:45:00Z"}],
       "gaps": [{"from": "pour.start", "to": "seated", "max": 10},
                {"from": "pour.start", "to": "toast", "max": 60}]}
      `)

    party.do_job("pour", "19:00", "19:00")
    _ = party.confirm("seated")
    _ = party.delay("toast", "20:30")
    move_clock_to("19:30")
    for action in ["claim", "release"] { _ = party.work(party.sam, action, "pour") }
    _ = party.withdraw_delay("toast")

    move_clock_to("18:40")
    day = party.schedule()
    expect window(day, "pour.start") == "18:50 to 18:45" and shortfalls(day) == [5]
    expect chain_of(day) == [
      "seated happened at 19:00",
      "seated is at most 10 minutes after pour.start",
      "pour.start can't be after 18:45",
    ]
  })
}

// The drinks are only for the welcome, but what's chilled has to last until the toast.
const drinks_plan: Str = `
  {"moments": [{"name": "doors"}, {"name": "welcome"}, {"name": "toast"}],
   "jobs": [{"name": "chill", "minutes": 30, "can_redo": true},
            {"name": "pour", "minutes": 5, "can_redo": true}],
   "gaps": [{"from": "chill.finish", "to": "pour.start"},
            {"from": "doors", "to": "pour.start", "max": 10},
            {"from": "pour.finish", "to": "welcome"},
            {"from": "chill.finish", "to": "toast", "max": 60}]}
  `

// The drinks go out on a tray.
fn tray_plan() -> Text {
  drinks_plan
    .replace(`true}],`, `true}, {"name": "tray", "minutes": 2, "can_redo": true}],`)
    .replace(`"to": "welcome"}`, `"to": "tray.start"}, {"from": "tray.finish", "to": "welcome"}`)
}

// All of this happens at 19:00.
fn with_drinks_poured(plan: Str = drinks_plan) -> Party {
  party = at_seven(plan)
  party.do_job("chill")
  expect party.confirm("doors").status() == 200
  party.do_job("pour")
  party
}

test "drinks that have been served aren't poured again" with scenarios {
  with_server(() => {
    party = with_drinks_poured()
    _ = party.confirm("welcome")
    day = party.delay("toast", "20:30")
    expect statuses(day) == ["ready", "done"] and is_redo(day, "chill")
    expect not is_redo(day, "pour") and json_of(day, "pour", "spoiled_by") == "null"
    party.expect_no_blame()

    for (time, action) in [("19:00", "claim"), ("19:30", "finish")] {
      move_clock_to(time)
      expect party.work(party.sam, action, "chill").status() == 200
      expect status(party.schedule(), "pour") == "done"
      expect party.records().json_at("attempts.1.discarded") == "null"
      party.expect_no_blame()
    }
  })
}

test "the order to pour them again lapses once they're served" with scenarios {
  with_server(() => {
    party = with_drinks_poured()
    day = party.delay("toast", "20:30")
    expect statuses(day) == ["ready", "held"] and shortfalls(day) == [20]
    expect is_redo(day, "chill") and is_redo(day, "pour")
    expect earliest(day, "pour") == "19:30"

    expect statuses(party.confirm("welcome")) == ["ready", "done"]
    party.expect_no_blame()
  })
}

test "a job is served through another that is" with scenarios {
  with_server(() => {
    party = with_drinks_poured(tray_plan())
    party.do_job("tray")
    _ = party.confirm("welcome")
    expect statuses(party.delay("toast", "20:30")) == ["ready", "done", "done"]
    party.expect_no_blame()
  })
}

test "an order to pour them again that's final stays so" with scenarios {
  with_server(() => {
    party = with_drinks_poured()
    _ = party.delay("toast", "20:30")
    expect party.work(party.sam, "claim", "chill").status() == 200

    day = party.confirm("welcome")
    expect statuses(day) == ["in_progress", "held"] and is_redo(day, "pour")
  })
}

test "a job isn't served if nothing follows it, or while anything that does is still to come"
    with scenarios {
  with_server(() => {
    gaps = each(
      `{"from": "pour.start", "to": "pour.finish"}`,
      `{"from": "pour.finish", "to": "welcome"}, {"from": "pour.start", "to": "toast"}`,
    )

    party =
      with_drinks_poured(drinks_plan.replace(`{"from": "pour.finish", "to": "welcome"}`, gaps))
    _ = party.confirm("welcome")
    expect statuses(party.delay("toast", "20:30")) == ["ready", "held"]
  })
}

test "a tray that has only set out serves the drinks, unless it can be redone" with scenarios {
  with_server(() => {
    can_redo = each(false, true)
    party = with_drinks_poured(
      tray_plan().replace(`2, "can_redo": true`, `2, "can_redo": ` + "{can_redo}")
    )
    expect party.work(party.sam, "claim", "tray").status() == 200
    expect statuses(party.delay("toast", "20:30"))
      == if can_redo { ["ready", "held", "held"] } else { ["ready", "done", "in_progress"] }
  })
}

test "a served job still spoils by a gap that isn't settled, and then serves no other"
    with scenarios {
  with_server(() => {
    party = with_drinks_poured(tray_plan())
    party.do_job("tray")
    _ = party.confirm("welcome")
    _ = party.delay("toast", "20:30")

    // The tray turns out to have gone too soon after the chilling.
    plan = tray_plan()
      .replace(`"gaps": [`, `"gaps": [{"from": "chill.finish", "to": "tray.start", "min": 1},`)
    expect party.put_plan(plan).status() == 204
    day = party.schedule()
    expect statuses(day) == ["ready", "held", "held"]
    expect text_of(day, "pour", "spoiled_by.requirement.from") == "chill.finish"
  })
}

// The owner decided this, as NOTES.md says.
test "jobs that each follow the other aren't served" with scenarios {
  with_server(() => {
    party = with_drinks_poured(
      tray_plan()
        .replace(`"gaps": [`, `"gaps": [{"from": "tray.start", "to": "pour.finish"},`)
        .replace(`"pour.finish", "to": "tray.start"`, `"pour.start", "to": "tray.start"`)
    )

    party.do_job("tray")
    _ = party.confirm("welcome")
    expect statuses(party.delay("toast", "20:30")) == ["ready", "held", "held"]
  })
}

test "a redo that had started first spoils a served job, unless it spoils in its turn"
    with scenarios {
  with_server(() => {
    party = party_with(`
      {"moments": [{"name": "welcome"}, {"name": "toast"}],
       "jobs": [{"name": "chill", "minutes": 30, "can_redo": true},
                {"name": "pour", "minutes": 5, "can_redo": true}],
       "gaps": [{"from": "chill.finish", "to": "pour.finish"},
                {"from": "pour.finish", "to": "welcome"},
                {"from": "chill.start", "to": "toast", "max": 60}]}
      `)

    party.do_job("chill", "17:00", "17:30")
    move_clock_to("19:00")
    expect party.work(party.tia, "claim", "chill").status() == 200
    party.do_job("pour", "19:25", "19:26")
    expect statuses(party.confirm("welcome")) == ["in_progress", "ready"]
    expect statuses(party.delay("toast", "20:30")) == ["held", "done"]
    party.expect_no_blame()
  })
}
