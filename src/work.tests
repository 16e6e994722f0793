import server/scenarios
import ./scenes { champagne_party, move_clock_to, party_with, with_server }

test "a job is offered from its earliest start, and not a minute before" with scenarios {
  with_server(() => {
    party = champagne_party()
    move_clock_to("09:10")
    _ = party.confirm("speeches")
    move_clock_to("09:14")
    expect party.queue() == []
    move_clock_to("09:15")
    expect party.queue() == ["pour"]

    _ = party.delay("toast", "09:31")
    expect party.queue() == []
  })
}

test "a job waits for the moment that it follows, however late it gets" with scenarios {
  with_server(() => {
    party = champagne_party()
    _ = party.confirm("speeches")
    move_clock_to("10:00")
    expect party.queue() == ["pour"]
    expect party.schedule().json_at("jobs.1.waiting_for") == `["toast"]`

    _ = party.confirm("toast")
    expect party.queue().has("clear")
  })
}

test "the nearest latest start comes first, even once the day is impossible" with scenarios {
  with_server(() => {
    party = party_with(`
      {"moments": [{"name": "dinner", "latest": "2027-03-01T10:00:00Z"}],
       "jobs": [{"name": "napkins", "minutes": 5},
                {"name": "candles", "minutes": 5, "latest": "2027-03-01T09:40:00Z"},
                {"name": "bread", "minutes": 20},
                {"name": "roast", "minutes": 45}],
       "gaps": [{"from": "bread.finish", "to": "dinner"}, {"from": "roast.finish", "to": "dinner"}]}
      `)

    expect party.queue() == ["roast", "candles", "bread", "napkins"]
    move_clock_to("09:16")
    expect party.queue() == ["roast", "candles", "bread", "napkins"]
    expect party.sam.get("{party.path}/queue").json_at("is_impossible") == "true"
  })
}
