import server/scenarios { anonymous, kill, start }
import ./scenes { Party, create_event, hire, party_with, set_up_party, sign_up, with_server }

test "an event is saved once for each idempotency key, and survives a crash" with scenarios {
  with_server(() => {
    ann = sign_up("ann").with_header("idempotency-key", "k")
    for _ in 0..2 {
      expect ann.post("/events", `{"title":"A wedding"}`).status() == 201
    }

    kill()
    start([])
    expect ann.get("/events").int_at("events.size") == 1
  })
}

test "an event needs a title, and a manager who is signed in" with scenarios {
  with_server(() => {
    expect sign_up("ann").post("/events", `{"title":" "}`).status() == 400
    expect anonymous().post("/events", `{"title":"A wedding"}`).status() == 401
  })
}

test "a member's events are listed 50 at a time" with scenarios {
  with_server(() => {
    ann = sign_up("ann")
    paths = List.filled_by(51, i => create_event(ann, "Wedding {i}"))
    first = ann.get("/events")
    second = ann.get("/events?from={first.text_at("next")}")
    expect first.int_at("events.size") == 50 and second.int_at("events.size") == 1
    expect second.json_at("next") == "null"

    ids = List.filled_by(50, i => first.text_at("events.{i}.id")) + [second.text_at("events.0.id")]
    expect ids.map(id => "/events/{id}").sorted() == paths.sorted()
  })
}

test "staff see an event from when they're added until they leave or are dismissed" with scenarios {
  with_server(() => {
    (ann, sam) = (sign_up("ann"), sign_up("sam"))
    path = create_event(ann, "A wedding")
    expect sam.get(path).status() == 404
    for remover in [ann, sam] {
      member = hire(ann, path, "Sam")
      expect sam.get(path).int_at("crew.size") == 2
      expect sam.get("/events").text_at("events.0.title") == "A wedding"
      expect remover.delete("{path}/staff/{member}").status() == 204
      expect sam.get(path).status() == 404
      expect sam.get("/events").int_at("events.size") == 0
    }
  })
}

test "only the manager chooses the staff, or deletes the event" with scenarios {
  with_server(() => {
    Party { path, manager, sam, .. } = set_up_party()
    expect manager.post("{path}/staff", `{"name":"nobody"}`).status() == 400
    expect manager.delete("{path}/staff/{hire(manager, path, "ann")}").status() == 409
    expect sam.post("{path}/staff", `{"name":"tia"}`).status() == 403
    expect sam.delete("{path}/staff/{hire(manager, path, "tia")}").status() == 403
    expect sam.delete(path).status() == 403
    expect manager.delete(path).status() == 204
    expect sam.get("/events").int_at("events.size") == 0
  })
}

test "any member can be added by the name that they signed up with" with scenarios {
  with_server(() => {
    party = party_with(`{"jobs": [{"name": "jugs", "minutes": 5}, {"name": "ice", "minutes": 5}]}`)
    members = [sign_up("sam@example.com"), sign_up("Tia @ bar")]
    names = [("Sam@Example.com", 201), ("Tia @ bar", 201), ("nobody@example.com", 400)]
    for (name, status) in names {
      body = json.object().put("name", name).finish()
      expect party.manager.post("{party.path}/staff", body).status() == status
    }

    if each(false, true) {
      kill()
      start([])
    }

    for member in members {
      expect member.get("{party.path}/queue").status() == 200
      expect member.post("{party.path}/claim", "").status() == 200
    }
  })
}
