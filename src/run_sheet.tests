// Planned times, as the manager and the staff see them.
import server/scenarios { Reply, power_loss, start }
import ./reading {
  chain_of, deadline, earliest, hinges_on, is_redo, json_of, late_by, latest, shortfalls, status,
  text_of, time_of,
}
import ./scenes { at_seven, move_clock_to, starters_plan, with_server }

const dinner_plan: Str = `
  {"moments": [{"name": "dinner", "planned": "2027-03-01T19:20:00Z"},
               {"name": "toast", "planned": "2027-03-01T20:00:00Z"},
               {"name": "close", "latest": "2027-03-01T23:00:00Z"}],
   "jobs": [{"name": "van", "minutes": 5, "latest": "2027-03-01T20:00:00Z"},
            {"name": "jugs", "minutes": 10},
            {"name": "starters", "minutes": 12, "can_redo": true},
            {"name": "pour", "minutes": 5, "can_redo": true}],
   "gaps": [{"from": "dinner", "to": "toast", "min": 30},
            {"from": "toast", "to": "close", "min": 60},
            {"from": "jugs.finish", "to": "dinner"},
            {"from": "starters.finish", "to": "dinner"},
            {"from": "starters.start", "to": "dinner", "max": 20},
            {"from": "pour.finish", "to": "toast"},
            {"from": "pour.start", "to": "toast", "max": 15}]}
  `

test "the day is worked to its run sheet" with scenarios {
  with_server(() => {
    party = at_seven(dinner_plan)
    day = party.schedule()
    expect ["starters", "jugs", "van", "pour", "dinner"].map(it => deadline(day, it))
      == ["21:18", "21:20", "20:00", "21:55", "21:30"]
    expect ["dinner", "pour", "close"].map(it => earliest(day, it)) == ["19:20", "19:45", "21:00"]
    expect status(day, "pour") == "held" and party.work(party.sam, "claim", "pour").status() == 409
    expect ["starters", "jugs", "van", "pour", "dinner"].map(it => latest(day, it))
      == ["19:08", "19:10", "20:00", "19:55", "19:20"]
    expect party.queue() == ["starters", "jugs", "van"]
    expect party.sam.post("{party.path}/claim", "").text_at("name") == "starters"

    expect text_of(day, "dinner", "planned") == "2027-03-01T19:20:00Z"
    expect late_by(day, "dinner") == 0 and hinges_on(day, "dinner") == "[]"
    expect json_of(day, "close", "planned") == "null" and json_of(day, "close", "late_by") == "null"
  })
}

test "an earliest time hurries nobody" with scenarios {
  with_server(() => {
    party = at_seven(dinner_plan.replace("planned", "earliest"))
    day = party.schedule()
    expect party.queue() == ["van", "starters", "jugs"]
    for name in ["dinner", "toast", "close", "van", "jugs", "starters", "pour"] {
      expect latest(day, name) == deadline(day, name)
    }
  })
}

test "planned moments slip without complaint, and latest starts move with them" with scenarios {
  with_server(() => {
    party = at_seven(dinner_plan)
    move_clock_to("19:15")
    day = party.schedule()
    expect earliest(day, "dinner") == "19:27" and shortfalls(day) == []
    expect latest(day, "starters") == "19:15" and latest(day, "jugs") == "19:17"
    expect late_by(day, "dinner") == 7 and hinges_on(day, "dinner") == `["starters"]`
    expect late_by(day, "toast") == 0 and hinges_on(day, "toast") == "[]"

    move_clock_to("19:18")
    later = party.schedule()
    expect late_by(later, "dinner") == 10 and shortfalls(later) == []
    expect late_by(later, "toast") == 0 and hinges_on(later, "toast") == `["starters"]`
    expect hinges_on(later, "close") == "[]"
  })
}

test "a delay takes the place of a hold, until it's withdrawn" with scenarios {
  with_server(() => {
    party = at_seven(dinner_plan)
    (before, path) = (party.schedule(), "{party.path}/moments/dinner/delay")
    day = party.manager.post(path, `{"minutes":20}`)
    expect ["dinner", "toast", "starters", "pour"].map(it => earliest(day, it))
      == ["19:40", "20:10", "19:20", "19:55"]
    expect status(day, "starters") == "held" and shortfalls(day) == []
    expect ["starters", "pour", "jugs"].map(it => latest(day, it)) == ["19:28", "20:05", "19:30"]
    expect party.queue() == ["jugs", "van"]
    expect late_by(day, "dinner") == 20 and late_by(day, "toast") == 10

    power_loss()
    start([])
    move_clock_to("19:00")
    expect party.schedule().body == day.body and party.queue() == ["jugs", "van"]
    expect party.manager.delete(path).body == before.body
    expect party.queue() == ["starters", "jugs", "van"]
  })
}

test "a delay can bring a planned moment forward, or take it past its deadline" with scenarios {
  with_server(() => {
    party = at_seven(dinner_plan)
    sooner = party.delay("toast", "19:30")
    expect earliest(sooner, "toast") == "19:50" and earliest(sooner, "pour") == "19:35"
    expect latest(sooner, "pour") == "19:45" and late_by(sooner, "toast") == -10

    later = party.delay("toast", "22:10")
    expect earliest(later, "toast") == "22:10" and latest(later, "toast") == "22:00"
    expect shortfalls(later) == [10] and late_by(later, "toast") == 130
    expect chain_of(later) == [
      "toast is delayed until 22:10",
      "close is at least 60 minutes after toast",
      "close can't be after 23:00",
    ]
  })
}

test "a later planned time spoils nothing, but a delay to the same time does" with scenarios {
  with_server(() => {
    party = at_seven(dinner_plan)
    for job in ["starters", "jugs"] { party.do_job(job) }
    later_plan = dinner_plan.replace("19:20", "19:45")
    expect party.put_plan(later_plan).status() == 204
    kept = party.schedule()
    expect status(kept, "starters") == "done" and late_by(kept, "dinner") == -25
    expect earliest(kept, "dinner") == "19:20" and deadline(kept, "dinner") == "19:20"

    delayed = party.delay("dinner", "19:45")
    expect is_redo(delayed, "starters") and status(delayed, "starters") == "held"
    expect earliest(delayed, "starters") == "19:25" and latest(delayed, "starters") == "19:33"
    expect late_by(delayed, "dinner") == 0 and late_by(delayed, "toast") == 15
  })
}

test "a moment that's held to keep a job fresh goes back to its planned time, if that spoils anyway"
    with scenarios {
  with_server(() => {
    plan = starters_plan()
      .replace(`"}],`, `"}, {"name": "speech"}],`)
      .replace("20}", `20}, {"from": "starters.start", "to": "speech", "max": 30}`)
    party = at_seven(plan)
    party.do_job("starters")
    expect party.put_plan(plan.replace("19:20", "20:00")).status() == 204
    kept = party.schedule()
    expect earliest(kept, "dinner") == "19:20" and late_by(kept, "dinner") == -40

    day = party.delay("speech", "19:35")
    expect is_redo(day, "starters") and status(day, "starters") == "held"
    expect ["starters", "dinner", "speech"].map(it => earliest(day, it))
      == ["19:40", "20:00", "19:40"]
    party.expect_no_blame()
  })
}

test "a planned moment gives way to a maximum gap, and may be confirmed early" with scenarios {
  with_server(() => {
    party = at_seven(`
      {"moments": [{"name": "speeches"}, {"name": "toast", "planned": "2027-03-01T20:00:00Z"}],
       "gaps": [{"from": "speeches", "to": "toast", "max": 40}]}
      `)

    day = party.schedule()
    expect earliest(day, "speeches") == "19:20" and latest(day, "speeches") == "20:00"
    expect deadline(day, "speeches") == "null"

    begun = party.confirm("speeches")
    expect earliest(begun, "toast") == "19:40" and shortfalls(begun) == []
    expect late_by(begun, "toast") == -20

    move_clock_to("19:10")
    drunk = party.confirm("toast", "19:10")
    expect drunk.json_at("missed") == "[]" and late_by(drunk, "toast") == -50
    expect ["earliest", "latest", "deadline"].all(it => time_of(drunk, "toast", it) == "19:10")
  })
}

test "a moment that's planned for after its latest time is expected at its latest" with scenarios {
  with_server(() => {
    party = at_seven(`
      {"moments": [
        {"name": "cake", "planned": "2027-03-01T20:00:00Z", "latest": "2027-03-01T19:30:00Z"}]}
      `)

    day = party.schedule()
    expect earliest(day, "cake") == "19:30"
      and late_by(day, "cake") == -30
      and shortfalls(day) == []
  })
}

const bread_plan: Str = `
  {"moments": [{"name": "dinner", "planned": "2027-03-01T19:20:00Z"}],
   "jobs": [{"name": "bread", "minutes": 10},
            {"name": "wine", "minutes": 10, "latest": "2027-03-01T19:15:00Z"},
            {"name": "gifts", "minutes": 30}],
   "gaps": [{"from": "bread.finish", "to": "dinner"}, {"from": "wine.finish", "to": "dinner"}]}
  `

test "of two jobs with one latest start, the nearer deadline comes first" with scenarios {
  with_server(() => {
    party = at_seven(bread_plan)
    day = party.schedule()
    expect party.queue() == ["wine", "bread", "gifts"]
    expect ["wine", "bread", "gifts"].map(it => latest(day, it)) == ["19:10", "19:10", "null"]

    for (limit, first) in [("19:14", "bread"), ("19:15", "bread"), ("19:16", "wine")] {
      plan = bread_plan.replace(`10},`, `10, "latest": "2027-03-01T` + limit + `:00Z"},`)
      expect party.put_plan(plan).status() == 204
      expect party.queue()[0] == first
    }
  })
}

test "a late moment hinges on the jobs that are still out, until it's confirmed" with scenarios {
  with_server(() => {
    party = at_seven(bread_plan)
    for job in ["bread", "wine"] { expect party.work(party.sam, "claim", job).status() == 200 }
    move_clock_to("19:10")
    expect party.work(party.sam, "finish", "wine").status() == 200

    move_clock_to("19:25")
    day = party.schedule()
    expect late_by(day, "dinner") == 5 and hinges_on(day, "dinner") == `["bread"]`
    expect hinges_on(party.confirm("dinner"), "dinner") == "[]"
  })
}

test "a moment hinges on jobs through the held ones, and names them in the plan's order"
    with scenarios {
  with_server(() => {
    party = at_seven(`
      {"moments": [{"name": "dinner", "planned": "2027-03-01T19:15:00Z"}],
       "jobs": [{"name": "carve", "minutes": 5}, {"name": "roast", "minutes": 10},
                {"name": "salad", "minutes": 14}, {"name": "bread", "minutes": 15}],
       "gaps": [{"from": "bread.finish", "to": "dinner"}, {"from": "salad.finish", "to": "dinner"},
                {"from": "roast.finish", "to": "carve.start"},
                {"from": "carve.finish", "to": "dinner"}]}
      `)

    expect hinges_on(party.schedule(), "dinner") == `["roast","bread"]`
  })
}

// This is the exception to rule 11 in NOTES.md.
test "a job that has started may run long, which can lift the deadline of a hold" with scenarios {
  with_server(() => {
    party = at_seven(`
      {"moments": [{"name": "toast", "planned": "2027-03-01T20:00:00Z"}],
       "jobs": [{"name": "pour", "minutes": 10, "latest": "2027-03-01T19:00:00Z"}],
       "gaps": [{"from": "pour.finish", "to": "toast", "max": 5}]}
      `)

    expect earliest(party.schedule(), "toast") == "19:15"
    expect party.work(party.sam, "claim", "pour").status() == 200
    expect earliest(party.schedule(), "toast") == "20:00"

    move_clock_to("19:10")
    expect party.work(party.sam, "finish", "pour").status() == 200
    expect earliest(party.schedule(), "toast") == "19:15"
  })
}
