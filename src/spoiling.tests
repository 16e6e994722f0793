// Spoiled preparations, as the manager and the staff see them.
import server/scenarios
import ./reading { chain_of, is_redo, json_of, status, statuses, text_of, window }
import ./scenes { Party, champagne_plan, move_clock_to, party_with, with_server }

// The champagne is poured by 09:20, so it's good for a toast up to 09:30.
fn poured(plan: Str) -> Party {
  party = party_with(plan)
  move_clock_to("09:10")
  _ = party.confirm("speeches")
  party.do_job("pour", "09:15", "09:20")
  party
}

test "a delay spoils the champagne, which is held back and then poured again" with scenarios {
  with_server(() => {
    party = poured(champagne_plan)
    expect status(party.delay("toast", "09:30"), "pour") == "done"

    day = party.delay("toast", "09:50")
    expect status(day, "pour") == "held" and is_redo(day, "pour")
    expect json_of(day, "pour", "spoiled_by.short_by") == "20"
    expect day.contains("toast is at most 10 minutes after pour.finish")
    expect day.json_at("conflict") == "null" and window(day, "pour.start") == "09:35 to 10:55"

    party.do_job("pour", "09:35", "09:40")
    move_clock_to("09:50")
    expect party.confirm("toast").int_at("missed.size") == 0
    expect party.queue() == ["clear"]
  })
}

test "a spoiled attempt stays on record beside its redo, even with no plan" with scenarios {
  with_server(() => {
    party = poured(champagne_plan)
    party.do_job("pour", "09:40", "09:44")
    _ = party.put_plan(`{}`)

    records = party.tia.get("{party.path}/records")
    expect records.json_at("moments") == `[{"name":"speeches","at":"2027-03-01T09:10:00Z"}]`
    expect records.int_at("attempts.size") == 2
    expect records.text_at("attempts.0.finished") == "2027-03-01T09:20:00Z"
    expect records.text_at("attempts.0.discarded") == "spoiled"
    expect records.text_at("attempts.1.started") == "2027-03-01T09:40:00Z"
    expect records.json_at("attempts.1.discarded") == "null"
  })
}

test "the clock alone spoils it, a minute past its limit" with scenarios {
  with_server(() => {
    party = poured(champagne_plan)
    move_clock_to("09:30")
    expect party.queue() == []
    move_clock_to("09:31")
    expect party.queue() == ["pour"]
    expect window(party.schedule(), "toast") == "09:36 to 11:00"
  })
}

test "the order lapses if the delay is withdrawn" with scenarios {
  with_server(() => {
    party = poured(champagne_plan)
    _ = party.delay("toast", "10:30")
    day = party.withdraw_delay("toast")
    expect status(day, "pour") == "done" and not is_redo(day, "pour")
  })
}

test "nothing is poured again for a toast that has been drunk" with scenarios {
  with_server(() => {
    party = poured(champagne_plan)
    move_clock_to("09:33")
    at = each("09:30", "09:33")
    day = party.confirm("toast", at)
    expect day.json_at("conflict") == "null" and party.queue() == ["clear"]
    expect day.int_at("missed.size") == if at == "09:30" { 0 } else { 1 }
  })
}

test "a job that can't be redone makes a conflict instead" with scenarios {
  with_server(() => {
    day = poured(champagne_plan.replace("true", "false")).delay("toast", "09:37")
    expect status(day, "pour") == "done" and day.int_at("conflict.short_by") == 7
    expect chain_of(day) == [
      "toast is delayed until 09:37",
      "toast is at most 10 minutes after pour.finish",
      "pour.finish happened at 09:20",
    ]
  })
}

test "a redo that there's no time for is ordered, and reported as a conflict" with scenarios {
  with_server(() => {
    party = poured(champagne_plan)
    move_clock_to("10:57")
    expect party.queue() == ["pour"] and party.schedule().int_at("conflict.short_by") == 2
    expect chain_of(party.schedule()) == [
      "pour.start is still to come, and it's now 10:57",
      "it takes 5 minutes from pour.start to pour.finish",
      "toast is at least 0 minutes after pour.finish",
      "toast can't be after 11:00",
    ]
  })
}

test "a redo takes with it what was built on it, and what would be stale by then" with scenarios {
  with_server(() => {
    party = party_with(`
      {"moments": [{"name": "toast"}],
       "jobs": [{"name": "polish", "minutes": 1, "can_redo": true},
                {"name": "uncork", "minutes": 1, "can_redo": true},
                {"name": "pour", "minutes": 1, "can_redo": true},
                {"name": "trays", "minutes": 1, "can_redo": true}],
       "gaps": [{"from": "polish.finish", "to": "pour.start"},
                {"from": "uncork.finish", "to": "pour.start", "max": 5},
                {"from": "pour.finish", "to": "trays.start"},
                {"from": "trays.finish", "to": "toast"},
                {"from": "pour.finish", "to": "toast", "max": 10}]}
      `)

    for i, job in ["polish", "uncork", "pour", "trays"] {
      party.do_job(job, "09:0{i}", "09:0{i + 1}")
    }

    move_clock_to("09:20")
    for i, job in ["uncork", "pour", "trays"] {
      expect party.queue() == [job]
      party.do_job(job, "09:2{i}", "09:2{i + 1}")
    }

    expect party.queue() == [] and party.confirm("toast").int_at("missed.size") == 0
  })
}

test "a job that spoils in someone's hands passes to whoever claims the redo" with scenarios {
  with_server(() => {
    party = party_with(`
      {"moments": [{"name": "toast"}], "jobs": [{"name": "pour", "minutes": 5, "can_redo": true}],
       "gaps": [{"from": "pour.start", "to": "toast", "max": 15}]}
      `)

    _ = party.work(party.sam, "claim", "pour")
    move_clock_to("09:16")
    expect party.work(party.tia, "claim", "pour").json_at("is_redo") == "true"
    expect party.work(party.sam, "finish", "pour").status() == 403
    expect party.work(party.tia, "finish", "pour").status() == 200
  })
}

// Trays are laid once pouring has begun, and the cake has nothing to do with either.
const two_counters_plan: Str = `
  {"moments": [{"name": "toast"}],
   "jobs": [{"name": "pour", "minutes": 1, "can_redo": true},
            {"name": "trays", "minutes": 1, "can_redo": true},
            {"name": "plates", "minutes": 1},
            {"name": "cake", "minutes": 1, "can_redo": true},
            {"name": "sweep", "minutes": 1}],
   "gaps": [{"from": "pour.start", "to": "trays.start"},
            {"from": "plates.finish", "to": "cake.start"},
            {"from": "pour.finish", "to": "toast", "max": 10},
            {"from": "cake.finish", "to": "toast", "max": 10}]}
  `

// Everything but the sweeping is done by 09:04. Then a delay spoils the pouring, the trays and the
// cake, and it's 09:10.
fn with_three_jobs_spoiled() -> Party {
  party = party_with(two_counters_plan)
  for i, job in ["pour", "trays", "plates", "cake"] { party.do_job(job, "09:0{i}", "09:0{i + 1}") }

  move_clock_to("09:10")
  _ = party.delay("toast", "09:21")
  expect party.queue() == ["pour", "cake", "sweep"]
  party
}

// Takes the cause of the spoiling away, and returns each job's status.
fn Party.statuses_after_an_early_toast(self) -> List<Text> { statuses(@confirm("toast")) }

test "claiming an unrelated job makes no redo final" with scenarios {
  with_server(() => {
    party = with_three_jobs_spoiled()
    expect party.work(party.tia, "claim", "sweep").status() == 200
    expect party.statuses_after_an_early_toast() == ["done", "done", "done", "done", "in_progress"]
  })
}

test "claiming a redo makes it final for the jobs that follow its start, and no others"
    with scenarios {
  with_server(() => {
    party = with_three_jobs_spoiled()
    expect party.work(party.tia, "claim", "pour").status() == 200
    expect party.statuses_after_an_early_toast()
      == ["in_progress", "ready", "done", "done", "ready"]
  })
}

test "a spoiled job is shown as nobody's, until its order lapses" with scenarios {
  with_server(() => {
    party = poured(champagne_plan)
    sam = text_of(party.schedule(), "pour", "claimed_by")
    expect json_of(party.delay("toast", "10:30"), "pour", "claimed_by") == "null"
    expect text_of(party.delay("toast", "09:30"), "pour", "claimed_by") == sam
  })
}
