// Tests of the whole server, most of which find each route by themselves.
import server/access_test { Customer }
import server/request_search
import server/scenarios { anonymous, day, wait }
import server/two_worlds
import ./scenes {
  Party, champagne_plan, create_event, hire, log_in, move_clock_to, party_with, sign_up,
  with_server,
}

fn set_up_customer(name: Str) -> Customer {
  (manager, spare) = (sign_up(name), log_in(name))
  (waiter, temp) = (sign_up("{name}-waiter"), sign_up("{name}-temp"))
  path = create_event(manager, "The wedding of {name}")
  _ = hire(manager, path, "{name}-waiter")
  plan = champagne_plan
    .replace(`"jobs": [`, `"jobs": [{"name": "wipe", "minutes": 1, "note": "flutes"},`)
    .replace(`"name": "toast"`, `"name": "toast", "planned": "2027-03-01T09:30:00Z"`)
  _ = manager.put("{path}/plan", plan.replace("flutes", "flutes for {name}"))
  _ = manager.post("{path}/moments/speeches/delay", `{"minutes":1}`)
  _ = manager.post("{path}/moments/speeches/confirm", `{"at":"2027-03-01T08:40:00Z"}`)
  _ = manager.post("{path}/moments/toast/delay", `{"until":"2027-03-01T09:10:00Z"}`)
  for action in ["claim", "release", "claim"] { _ = waiter.post("{path}/jobs/pour/{action}", "") }
  dismissal = manager.new_request("DELETE", "{path}/staff/{hire(manager, path, "{name}-temp")}", "")
  Customer {
    people: [manager, waiter],
    refused: [
      (waiter, "DELETE /events/:id"),
      (waiter, "POST PUT /events/:id/staff /events/:id/plan"),
      (waiter, "/events/:id/moments/*"),
      (waiter, "DELETE /events/:id/jobs/:name"),
    ],
    leavers: [(spare, spare.new_request("POST", "/logout", "")), (temp, dismissal)],
  }
}

test "each route keeps customers apart" with scenarios {
  set_time_limit(5m)

  // Staff work for many managers, so any member can be added by name.
  access_test.run(with_server, set_up_customer, [:shared_input("POST /events/:id/staff", "name")])
}

// This fails if a generated request breaks a rule in rules.stet, causes a panic or gets a 500.
test "no sequence of requests breaks a rule" (seed: request_search.Seed) with scenarios {
  request_search.run(with_server, seed, set_up_customer)
}

// This runs in two worlds, and Ann creates her event in only one. Then Bo and a guest try every
// route, and the test fails if they're sent anything different.
test "nobody else can tell that Ann has an event" with scenarios {
  set_time_limit(5m)
  two_worlds.run(with_server, worlds => {
    (ann, bo) = (sign_up("ann"), set_up_customer("bo").people[0])
    _ = worlds.secretly(
      owner: ann,
      outsiders: [bo, anonymous()],
      () => ann.post("/events", `{"title":"An elopement"}`),
    )
  })
}

// Sam knows the event's id and its jobs, so he can ask for more than a stranger could.
test "someone who was dismissed can't tell how the day is going" with scenarios {
  set_time_limit(5m)
  secret = each("confirm", "claim", "delete")
  two_worlds.run(with_server, worlds => {
    party = party_with(champagne_plan)
    Party { path, manager, sam, .. } = party
    move_clock_to("09:15")
    _ = party.confirm("speeches", "09:10")
    expect manager.delete("{path}/staff/{hire(manager, path, "sam")}").status() == 204
    _ = worlds.secretly(owner: manager, outsiders: [sam], () => match secret {
      "confirm" => party.confirm("toast")
      "claim" => party.work(party.tia, "claim", "pour")
      else => manager.delete(path)
    })

    for action in ["finish", "release", "claim"] { _ = party.work(sam, action, "pour") }
    _ = sam.post("{path}/moments/toast/confirm", `{}`)
    _ = sam.post("{path}/moments/toast/delay", `{"minutes":5}`)
  })
}

test "an old session needs the password to delete the account" with scenarios {
  with_server(() => {
    ann = sign_up("ann")
    wait(day)
    expect ann.delete("/me").status() == 403
    expect ann.call("DELETE", "/me", `{"password":"ann password"}`).status() == 204
  })
}
