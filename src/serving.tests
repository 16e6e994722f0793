// Which jobs are served, and so aren't ordered again, as the manager and the staff see it.
import server/scenarios
import ./reading { earliest, is_redo, json_of, shortfalls, status, statuses, text_of }
import ./scenes { Party, at_seven, move_clock_to, party_with, with_server }

// The drinks are only for the welcome, but what's chilled has to last until the toast.
const drinks_plan: Str = `
  {"moments": [{"name": "doors"}, {"name": "welcome"}, {"name": "toast"}],
   "jobs": [{"name": "chill", "minutes": 30, "can_redo": true},
            {"name": "pour", "minutes": 5, "can_redo": true}],
   "gaps": [{"from": "chill.finish", "to": "pour.start"},
            {"from": "doors", "to": "pour.start", "max": 10},
            {"from": "pour.finish", "to": "welcome"},
            {"from": "chill.finish", "to": "toast", "max": 60}]}
  `

// The drinks go out on a tray.
fn tray_plan() -> Text {
  drinks_plan
    .replace(`true}],`, `true}, {"name": "tray", "minutes": 2, "can_redo": true}],`)
    .replace(`"to": "welcome"}`, `"to": "tray.start"}, {"from": "tray.finish", "to": "welcome"}`)
}

// All of this happens at 19:00.
fn with_drinks_poured(plan: Str = drinks_plan) -> Party {
  party = at_seven(plan)
  party.do_job("chill")
  expect party.confirm("doors").status() == 200
  party.do_job("pour")
  party
}

test "drinks that have been served aren't poured again" with scenarios {
  with_server(() => {
    party = with_drinks_poured()
    _ = party.confirm("welcome")
    day = party.delay("toast", "20:30")
    expect statuses(day) == ["ready", "done"] and is_redo(day, "chill")
    expect not is_redo(day, "pour") and json_of(day, "pour", "spoiled_by") == "null"
    party.expect_no_blame()

    for (time, action) in [("19:00", "claim"), ("19:30", "finish")] {
      move_clock_to(time)
      expect party.work(party.sam, action, "chill").status() == 200
      expect status(party.schedule(), "pour") == "done"
      expect party.records().json_at("attempts.1.discarded") == "null"
      party.expect_no_blame()
    }
  })
}

test "the order to pour them again lapses once they're served" with scenarios {
  with_server(() => {
    party = with_drinks_poured()
    day = party.delay("toast", "20:30")
    expect statuses(day) == ["ready", "held"] and shortfalls(day) == [20]
    expect is_redo(day, "chill") and is_redo(day, "pour")
    expect earliest(day, "pour") == "19:30"

    expect statuses(party.confirm("welcome")) == ["ready", "done"]
    party.expect_no_blame()
  })
}

test "a job is served through another that is" with scenarios {
  with_server(() => {
    party = with_drinks_poured(tray_plan())
    party.do_job("tray")
    _ = party.confirm("welcome")
    expect statuses(party.delay("toast", "20:30")) == ["ready", "done", "done"]
    party.expect_no_blame()
  })
}

test "an order to pour them again that's final stays so" with scenarios {
  with_server(() => {
    party = with_drinks_poured()
    _ = party.delay("toast", "20:30")
    expect party.work(party.sam, "claim", "chill").status() == 200

    day = party.confirm("welcome")
    expect statuses(day) == ["in_progress", "held"] and is_redo(day, "pour")
  })
}

test "a job isn't served if nothing follows it, or while anything that does is still to come"
    with scenarios {
  with_server(() => {
    gaps = each(
      `{"from": "pour.start", "to": "pour.finish"}`,
      `{"from": "pour.finish", "to": "welcome"}, {"from": "pour.start", "to": "toast"}`,
    )

    party =
      with_drinks_poured(drinks_plan.replace(`{"from": "pour.finish", "to": "welcome"}`, gaps))
    _ = party.confirm("welcome")
    expect statuses(party.delay("toast", "20:30")) == ["ready", "held"]
  })
}

test "a tray that has only set out serves the drinks, unless it can be redone" with scenarios {
  with_server(() => {
    can_redo = each(false, true)
    party = with_drinks_poured(
      tray_plan().replace(`2, "can_redo": true`, `2, "can_redo": ` + "{can_redo}")
    )
    expect party.work(party.sam, "claim", "tray").status() == 200
    expect statuses(party.delay("toast", "20:30"))
      == if can_redo { ["ready", "held", "held"] } else { ["ready", "done", "in_progress"] }
  })
}

test "a served job still spoils by a gap that isn't settled, and then serves no other"
    with scenarios {
  with_server(() => {
    party = with_drinks_poured(tray_plan())
    party.do_job("tray")
    _ = party.confirm("welcome")
    _ = party.delay("toast", "20:30")

    // The tray turns out to have gone too soon after the chilling.
    plan = tray_plan()
      .replace(`"gaps": [`, `"gaps": [{"from": "chill.finish", "to": "tray.start", "min": 1},`)
    expect party.put_plan(plan).status() == 204
    day = party.schedule()
    expect statuses(day) == ["ready", "held", "held"]
    expect text_of(day, "pour", "spoiled_by.requirement.from") == "chill.finish"
  })
}

// The owner decided this, as NOTES.md says.
test "jobs that each follow the other aren't served" with scenarios {
  with_server(() => {
    party = with_drinks_poured(
      tray_plan()
        .replace(`"gaps": [`, `"gaps": [{"from": "tray.start", "to": "pour.finish"},`)
        .replace(`"pour.finish", "to": "tray.start"`, `"pour.start", "to": "tray.start"`)
    )

    party.do_job("tray")
    _ = party.confirm("welcome")
    expect statuses(party.delay("toast", "20:30")) == ["ready", "held", "held"]
  })
}

test "a redo that had started first spoils a served job, unless it spoils in its turn"
    with scenarios {
  with_server(() => {
    party = party_with(`
      {"moments": [{"name": "welcome"}, {"name": "toast"}],
       "jobs": [{"name": "chill", "minutes": 30, "can_redo": true},
                {"name": "pour", "minutes": 5, "can_redo": true}],
       "gaps": [{"from": "chill.finish", "to": "pour.finish"},
                {"from": "pour.finish", "to": "welcome"},
                {"from": "chill.start", "to": "toast", "max": 60}]}
      `)

    party.do_job("chill", "17:00", "17:30")
    move_clock_to("19:00")
    expect party.work(party.tia, "claim", "chill").status() == 200
    party.do_job("pour", "19:25", "19:26")
    expect statuses(party.confirm("welcome")) == ["in_progress", "ready"]
    expect statuses(party.delay("toast", "20:30")) == ["held", "done"]
    party.expect_no_blame()
  })
}

test "a redo that only spoils because it has spoiled a served job leaves both spoiled"
    with scenarios {
  with_server(() => {
    party = at_seven(`
      {"moments": [{"name": "welcome"}, {"name": "toast"}],
       "jobs": [{"name": "chill", "minutes": 2, "can_redo": true},
                {"name": "pour", "minutes": 1, "can_redo": true}],
       "gaps": [{"from": "chill.finish", "to": "pour.finish"},
                {"from": "pour.finish", "to": "welcome"},
                {"from": "chill.start", "to": "toast", "max": 60},
                {"from": "chill.start", "to": "pour.start", "max": 1}]}
      `)

    party.do_job("chill")
    _ = party.delay("toast", "20:01")
    move_clock_to("19:01")
    expect party.work(party.sam, "claim", "chill").status() == 200
    party.do_job("pour", "19:02")
    day = party.confirm("welcome")
    expect statuses(day) == ["in_progress", "ready"] and is_redo(day, "pour")

    move_clock_to("19:03")
    later = party.schedule()
    expect statuses(later) == ["ready", "held"] and earliest(later, "pour") == "19:04"
    expect ["chill", "pour"].all(job => json_of(later, job, "spoiled_by") != "null")
    expect shortfalls(later) == []
  })
}
