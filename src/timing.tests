import server/scenarios
import ./scenes { Party, chain_of, champagne_party, move_clock_to, window, with_server }

test "windows follow from the gaps" with scenarios {
  with_server(() => {
    day = champagne_party().schedule()
    expect day.json_at("conflict") == "null"
    expect window(day, "moments.0.window") == "09:10 to 10:40"
    expect window(day, "moments.1.window") == "09:30 to 11:00"
    expect window(day, "jobs.0.start") == "09:15 to 10:55"
    expect window(day, "jobs.0.finish") == "09:20 to 11:00"
    expect window(day, "jobs.1.start") == "09:30 to 11:30"
  })
}

test "a moment that hasn't happened slips with the clock, until the day is impossible"
    with scenarios {
  with_server(() => {
    party = champagne_party()
    move_clock_to("10:40")
    expect window(party.schedule(), "jobs.0.start") == "10:45 to 10:55"
    expect party.schedule().json_at("conflict") == "null"

    move_clock_to("10:41")
    day = party.schedule()
    expect day.int_at("conflict.short_by") == 1
    expect chain_of(day) == [
      "speeches is still to come, and it's now 10:41",
      "toast is at least 20 minutes after speeches",
      "toast can't be after 11:00",
    ]
  })
}
