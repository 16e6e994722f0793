// Which gaps a redo is let off, as the manager and the staff see it.
import server/scenarios { power_loss, start }
import ./reading { chain_of, earliest, is_redo, latest, missed_in, shortfalls, status, window }
import ./scenes { Party, at_seven, in_short, move_clock_to, party_with, seating_plan, with_server }

// The champagne is poured at 19:00, and then spoiled by a delay to the toast.
fn spoiled_after_seating(plan: Str, seated_at: Str = "19:00") -> Party {
  party = at_seven(plan)
  party.do_job("pour")
  expect party.confirm("seated", seated_at).status() == 200
  expect is_redo(party.delay("toast", "19:30"), "pour")
  party
}

test "fresh champagne isn't blamed for a seating that the first pouring was in time for"
    with scenarios {
  with_server(() => {
    party = spoiled_after_seating(seating_plan)
    party.expect_no_blame()
    day = party.schedule()
    expect status(day, "pour") == "held" and latest(day, "pour") == "null"
    expect earliest(day, "pour") == "19:15"

    for (time, action) in [("19:15", "claim"), ("19:20", "finish")] {
      move_clock_to(time)
      expect party.work(party.sam, action, "pour").status() == 200
      party.expect_no_blame()
    }

    move_clock_to("19:30")
    expect party.confirm("toast").status() == 200
    party.expect_no_blame()

    power_loss()
    start([])
    party.expect_no_blame()
    records = party.tia.get("{party.path}/records")
    times = ["0.started", "0.finished", "1.started", "1.finished"]
    expect times.map(it => in_short(records.text_at("attempts.{it}")))
      == ["19:00", "19:00", "19:15", "19:20"]
  })
}

test "a redo that had started before the toast has to meet its gap to it" with scenarios {
  with_server(() => {
    party = spoiled_after_seating(seating_plan)
    party.do_job("pour", "19:15", "19:20")
    (at, short_by) = each(("19:18", 2), ("19:16", 4))
    expect missed_in(party.confirm("toast", at))
      == [("toast is at least 0 minutes after pour.finish", short_by)]
  })
}

test "a redo that started in the minute of the toast doesn't" with scenarios {
  with_server(() => {
    party = spoiled_after_seating(seating_plan)
    party.do_job("pour", "19:15", "19:20")
    expect party.confirm("toast", "19:15").status() == 200
    party.expect_no_blame()
  })
}

test "a gap that the spoiled attempt didn't meet still binds the redo" with scenarios {
  with_server(() => {
    expect shortfalls(spoiled_after_seating(seating_plan, "18:58").schedule()) == [22]
  })
}

test "an attempt settles a gap only if it met the maximum too" with scenarios {
  with_server(() => {
    party = party_with(
      seating_plan.replace(
        `"to": "seated"}`,
        `
          "to": "seated", "max": 3}, {"from": "pour.finish", "to": "seated", "max": 4}
          `,
      )
    )

    party.do_job("pour", "19:00", "19:00")
    move_clock_to("19:04")
    _ = party.confirm("seated")
    expect shortfalls(party.delay("toast", "19:30")) == [16]
  })
}

test "a redo still keeps to its job's latest start" with scenarios {
  with_server(() => {
    plan = seating_plan.replace("true", `true, "latest": "2027-03-01T19:10:00Z"`)
    day = spoiled_after_seating(plan).schedule()
    expect shortfalls(day) == [5] and chain_of(day).last() == "pour.start can't be after 19:10"
    expect window(day, "pour.start") == "19:15 to 19:10"
  })
}

test "a released attempt settles nothing" with scenarios {
  with_server(() => {
    party = at_seven(seating_plan.replace(`finish", "to": "seated`, `start", "to": "seated`))
    _ = party.work(party.sam, "claim", "pour")
    _ = party.confirm("seated")
    _ = party.work(party.sam, "release", "pour")
    expect shortfalls(party.delay("toast", "19:30")) == [15]
  })
}

test "a job that followed the first pouring is settled, unless it can be redone too"
    with scenarios {
  with_server(() => {
    can_redo = each(false, true)
    plan = seating_plan
      .replace("true}", `true}, {"name": "carry", "minutes": 2, "can_redo": CAN_REDO}`)
      .replace("15}", `15}, {"from": "pour.finish", "to": "carry.start"}`)
    party = party_with(plan.replace("CAN_REDO", "{can_redo}"))
    for job in ["pour", "carry"] { party.do_job(job, "19:00", "19:00") }

    day = party.delay("toast", "19:30")
    party.expect_no_blame()
    expect is_redo(day, "pour") and is_redo(day, "carry") == can_redo
    expect status(day, "carry") == if can_redo { "held" } else { "done" }
    expect earliest(day, "carry") == if can_redo { "19:20" } else { "19:00" }
  })
}

test "a settled gap stays so through a released redo, and one that spoils in its turn"
    with scenarios {
  with_server(() => {
    party = spoiled_after_seating(seating_plan)
    move_clock_to("19:15")
    for action in ["claim", "release", "claim", "finish"] {
      expect party.work(party.sam, action, "pour").status() == 200
      party.expect_no_blame()
    }

    expect status(party.delay("toast", "20:00"), "pour") == "held"
    party.expect_no_blame()
  })
}

test "once the order to redo lapses, the first attempt counts for every gap" with scenarios {
  with_server(() => {
    party = spoiled_after_seating(seating_plan, "18:58")
    day = party.withdraw_delay("toast")
    expect status(day, "pour") == "done" and shortfalls(day) == []
    expect missed_in(day) == [("seated is at least 0 minutes after pour.finish", 2)]
  })
}

test "an attempt that spoils in progress settles no gap from its finish, until it has one"
    with scenarios {
  with_server(() => {
    party = at_seven(seating_plan)
    _ = party.work(party.sam, "claim", "pour")
    _ = party.confirm("seated")
    expect shortfalls(party.delay("toast", "19:30")) == [20]
    expect party.work(party.sam, "finish", "pour").status() == 200
    party.expect_no_blame()
  })
}

// The earliest times are never let off a gap, so this is the one way that a chain can have one.
test "with the clock set back, a settled maximum holds the redo back, and the chain says so"
    with scenarios {
  with_server(() => {
    party = party_with(`
      {"moments": [{"name": "seated"}, {"name": "toast"}],
       "jobs": [{"name": "pour", "minutes": 5, "can_redo": true, "latest": "2027-03-01T18:45:00Z"}],
       "gaps": [{"from": "pour.start", "to": "seated", "max": 10},
                {"from": "pour.start", "to": "toast", "max": 60}]}
      `)

    party.do_job("pour", "19:00", "19:00")
    _ = party.confirm("seated")
    _ = party.delay("toast", "20:30")
    move_clock_to("19:30")
    for action in ["claim", "release"] { _ = party.work(party.sam, action, "pour") }
    _ = party.withdraw_delay("toast")

    move_clock_to("18:40")
    day = party.schedule()
    expect window(day, "pour.start") == "18:50 to 18:45" and shortfalls(day) == [5]
    expect chain_of(day) == [
      "seated happened at 19:00",
      "seated is at most 10 minutes after pour.start",
      "pour.start can't be after 18:45",
    ]
  })
}

test "a spoiled attempt settles a gap that's added later, if it met it" with scenarios {
  with_server(() => {
    plan = `
      {"moments": [{"name": "seated"}, {"name": "toast"}],
       "jobs": [{"name": "pour", "minutes": 5, "can_redo": true}],
       "gaps": [{"from": "pour.start", "to": "toast", "max": 15}]}
      `

    party = spoiled_after_seating(plan)
    wider = plan.replace("15}", `15}, {"from": "pour.finish", "to": "seated", "min": 0}`)
    expect party.put_plan(wider).status() == 204
    day = party.schedule()
    expect status(day, "pour") == "held" and earliest(day, "pour") == "19:15"
    party.expect_no_blame()

    expect party.put_plan(wider.replace(`"min": 0`, `"min": 1`)).status() == 204
    expect shortfalls(party.schedule()) == [21]
  })
}
