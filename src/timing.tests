// Delays, confirmations and conflicts, as the manager and the staff see them.
import json
import server/scenarios { power_loss, start }
import ./reading { chain_of, earliest, json_of, late_by, shortfalls, status, text_of, window }
import ./scenes {
  Party, at_seven, champagne_party, champagne_plan, in_full, move_clock_to, party_with,
  set_up_party, starters_plan, with_server,
}

test "windows follow from the gaps" with scenarios {
  with_server(() => {
    day = champagne_party().schedule()
    expect day.json_at("conflict") == "null"
    expect day.json_at("conflicts") == "[]" and day.int_at("conflict_count") == 0
    expect window(day, "speeches") == "09:10 to 10:40"
    expect window(day, "toast") == "09:30 to 11:00"
    expect window(day, "pour.start") == "09:15 to 10:55"
    expect window(day, "pour.finish") == "09:20 to 11:00"
    expect window(day, "clear.start") == "09:30 to 11:30"
  })
}

test "a moment that hasn't happened slips with the clock, until the day is impossible"
    with scenarios {
  with_server(() => {
    party = champagne_party()
    move_clock_to("10:40")
    expect window(party.schedule(), "pour.start") == "10:45 to 10:55"
    expect party.schedule().json_at("conflict") == "null"

    move_clock_to("10:41")
    day = party.schedule()
    expect day.int_at("conflict.short_by") == 1
    expect chain_of(day) == [
      "speeches is still to come, and it's now 10:41",
      "toast is at least 20 minutes after speeches",
      "toast can't be after 11:00",
    ]
  })
}

test "a delay moves what's tied to the moment, until it's replaced or withdrawn" with scenarios {
  with_server(() => {
    party = champagne_party()
    Party { path, manager, .. } = party
    expect window(party.delay("speeches", "09:40"), "pour.start") == "09:45 to 10:55"

    later = manager.post("{path}/moments/speeches/delay", `{"minutes":15}`)
    expect window(later, "pour.start") == "10:00 to 10:55"
    expect window(party.delay("speeches", "09:20"), "pour.start") == "09:25 to 10:55"

    withdrawn = party.withdraw_delay("speeches")
    expect window(withdrawn, "pour.start") == "09:15 to 10:55"
  })
}

test "a delay can be withdrawn before it's set, or once its moment has happened" with scenarios {
  with_server(() => {
    party = at_seven(starters_plan())
    expect party.withdraw_delay("dinner").status() == 200
    _ = party.delay("dinner", "19:30")
    day = party.confirm("dinner")
    expect late_by(day, "dinner") == -20
    expect text_of(day, "dinner", "delayed_until") == in_full("19:30")

    withdrawn = party.withdraw_delay("dinner")
    expect withdrawn.status() == 200 and json_of(withdrawn, "dinner", "delayed_until") == "null"
  })
}

test "a delay outlasts a new plan, unless that drops its moment" with scenarios {
  with_server(() => {
    party = champagne_party()
    _ = party.delay("speeches", "09:40")
    _ = party.put_plan(champagne_plan)
    expect window(party.schedule(), "speeches") == "09:40 to 10:40"

    for plan in [`{}`, champagne_plan] { _ = party.put_plan(plan) }
    expect window(party.schedule(), "speeches") == "09:10 to 10:40"
  })
}

test "a delay past a deadline is saved, and the conflict is named" with scenarios {
  with_server(() => {
    day = champagne_party().delay("speeches", "10:52")
    expect day.status() == 200 and day.int_at("conflict.short_by") == 12
    expect chain_of(day) == [
      "speeches is delayed until 10:52",
      "toast is at least 20 minutes after speeches",
      "toast can't be after 11:00",
    ]
  })
}

test "a delay needs the manager, a moment, and one way of saying how long" with scenarios {
  with_server(() => {
    party = champagne_party()
    toast = "{party.path}/moments/toast/delay"
    expect party.sam.post(toast, `{"minutes":5}`).status() == 403
    expect party.delay("pour", "10:00").status() == 404
    for body in [`{}`, `{"minutes":0}`, `{"minutes":5,"until":"2027-03-01T10:00:00Z"}`] {
      expect party.manager.post(toast, body).status() == 400
    }

    expect party.manager.post(toast, `{"until":"2999-12-31T23:59:00Z"}`).status() == 200
    expect party.manager.post(toast, `{"minutes":1}`).status() == 400
  })
}

test "a delay can't be until before the current minute" with scenarios {
  with_server(() => {
    party = at_seven(starters_plan("21:20"))
    (before, path) = (party.views(), "{party.path}/moments/dinner/delay")
    past = each(`{"until": "2027-02-28T21:20:00Z"}`, `{"until": "2027-03-01T18:59:00Z"}`)
    refused = party.manager.post(path, past)
    expect refused.status() == 400 and refused.text_at("field") == "until"
    expect party.views() == before

    kept = party.schedule()
    expect earliest(kept, "dinner") == "21:20"
    expect status(kept, "starters") == "held" and earliest(kept, "starters") == "21:00"

    day = party.delay("dinner", "19:00")
    expect day.status() == 200 and earliest(day, "dinner") == "19:12"
    expect status(day, "starters") == "ready"

    _ = party.confirm("dinner")
    expect party.manager.post(path, past).status() == 409
  })
}

test "a confirmed moment stays where it was, whatever comes after" with scenarios {
  with_server(() => {
    party = champagne_party()
    move_clock_to("09:20")
    expect party.confirm("speeches", "09:21").status() == 400
    expect window(party.confirm("speeches", "09:18"), "pour.start") == "09:23 to 10:55"

    expect party.confirm("speeches").status() == 409
    expect party.delay("speeches", "10:00").status() == 409
    for plan in [`{}`, champagne_plan] { _ = party.put_plan(plan) }
    power_loss()
    start([])
    move_clock_to("10:00")
    day = party.schedule()
    expect text_of(day, "speeches", "window.recorded") == "2027-03-01T09:18:00Z"
    expect window(day, "speeches") == "09:18 to 09:18"
  })
}

test "a mistyped confirmation is mended by renaming its moment, and stays on record"
    with scenarios {
  with_server(() => {
    party = party_with(champagne_plan)
    move_clock_to("09:40")
    _ = party.confirm("speeches", "09:10")
    expect party.confirm("toast", "08:35").int_at("conflict_count") == 2

    renamed = champagne_plan.replace("toast", "toast-2")
    expect party.put_plan(renamed).status() == 204
    day = party.schedule()
    expect day.int_at("conflict_count") == 0 and day.int_at("missed.size") == 0

    expect window(party.confirm("toast-2", "09:35"), "clear.start") == "09:40 to 10:05"
    expect party.records().contains("08:35")
  })
}

test "a moment may come before it was expected" with scenarios {
  with_server(() => {
    party = champagne_party()
    _ = party.delay("speeches", "10:00")
    day = party.confirm("speeches")
    expect window(day, "toast") == "09:20 to 11:00"
    expect day.json_at("conflict") == "null" and day.int_at("missed.size") == 0
  })
}

test "a gap between two recorded times is missed, and is no longer a conflict" with scenarios {
  with_server(() => {
    party = set_up_party()
    plan = `
      {"moments": [{"name": "speeches"}, {"name": "toast"}],
       "gaps": [{"from": "speeches", "to": "toast", "min": 20}]}
      `

    _ = party.put_plan(plan)
    expect chain_of(party.confirm("toast")) == [
      "speeches is still to come, and it's now 09:00",
      "toast is at least 20 minutes after speeches",
      "toast happened at 09:00",
    ]

    day = party.confirm("speeches", "08:43")
    expect day.json_at("conflict") == "null" and day.int_at("missed.0.short_by") == 3
    expect day.text_at("missed.0.requirement.text") == "toast is at least 20 minutes after speeches"
  })
}

test "a conflict that can't be mended doesn't hide those that can" with scenarios {
  with_server(() => {
    party = at_seven(`
      {"moments": [{"name": "dinner"},
                   {"name": "cake", "latest": "2027-03-01T19:30:00Z"},
                   {"name": "dance", "latest": "2027-03-01T19:45:00Z"}],
       "jobs": [{"name": "jugs", "minutes": 10}],
       "gaps": [{"from": "jugs.finish", "to": "dinner"}, {"from": "cake", "to": "dance", "min": 15}]}
      `)

    expect shortfalls(party.confirm("dinner", "18:00")) == [70]

    day = party.delay("cake", "19:40")
    expect day.int_at("conflict_count") == 3 and shortfalls(day) == [70, 10, 10]
    expect day.json_at("conflict") == day.json_at("conflicts.0")
    expect chain_of(day, "conflicts.0").has("dinner is at least 0 minutes after jugs.finish")
    expect chain_of(day, "conflicts.1")
      == ["cake is delayed until 19:40", "cake can't be after 19:30"]
    expect chain_of(day, "conflicts.2") == [
      "cake is delayed until 19:40",
      "dance is at least 15 minutes after cake",
      "dance can't be after 19:45",
    ]

    expect party.schedule().body == day.body
    expect shortfalls(party.withdraw_delay("cake")) == [70]
  })
}

// Returns a plan of the moments m1, m2 and so on, which are overdue at 19:00 by these minutes.
fn overdue_moments(minutes: [Int]) -> Text {
  moments = List.filled_by(minutes.size, i => {
    json.object().put("name", "m{i + 1}").put("latest", in_full("18:{60 - minutes[i]}")).finish()
  })

  `{"moments": [` + moments.join(",") + `]}`
}

test "the worst 20 conflicts are listed, and all of them are counted" with scenarios {
  with_server(() => {
    count = each(19, 20, 21, 25)
    party = at_seven(overdue_moments(List.filled_by(count, i => i + 1)))
    day = party.schedule()
    expect day.int_at("conflict_count") == count
    expect shortfalls(day) == List.filled_by(min(count, 20), i => count - i)
    for i, minutes in shortfalls(day) {
      expect day.text_at("conflicts.{i}.chain.1.point") == "m{minutes}"
    }
  })
}

test "of conflicts that tie for the last places, the plan's first are listed" with scenarios {
  with_server(() => {
    party = at_seven(overdue_moments(List.filled(40, 1) + [2]))
    day = party.schedule()
    expect List.filled_by(20, i => day.text_at("conflicts.{i}.chain.1.point"))
      == ["m41"] + List.filled_by(19, i => "m{i + 1}")
  })
}

test "conflicts that tie go by moments, then jobs, then gaps" with scenarios {
  with_server(() => {
    party = party_with(`
      {"gaps": [{"from": "dinner", "to": "cake", "max": 5}, {"from": "jugs.start", "to": "dinner"}],
       "jobs": [{"name": "jugs", "minutes": 1, "latest": "2027-03-01T19:00:00Z"}],
       "moments": [{"name": "dinner"}, {"name": "cake", "latest": "2027-03-01T19:05:00Z"}]}
      `)

    move_clock_to("19:10")
    _ = party.confirm("dinner", "19:00")
    day = party.delay("cake", "19:15")
    expect shortfalls(day) == [10, 10, 10, 10]
    expect List.filled_by(4, i => chain_of(day, "conflicts.{i}")[1]) == [
      "cake can't be after 19:05",
      "jugs.start can't be after 19:00",
      "cake is at most 5 minutes after dinner",
      "dinner is at least 0 minutes after jugs.start",
    ]
  })
}
