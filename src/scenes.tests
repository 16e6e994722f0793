// Helpers for the tests that run the real server on a simulated network, disk and clock.
import json
import server/scenarios { TestClient, anonymous, as_user }
import ./main

pub fn with_server(scene: fn()) { scenarios.run(main.main, scene) }

pub fn sign_up(name: Str) -> TestClient {
  as_user(name).with_login(anonymous().post("/join", "name={name}&password={name}+password", :form))
}

pub fn log_in(name: Str) -> TestClient {
  as_user(name)
    .with_login(anonymous().post("/login", "name={name}&password={name}+password", :form))
}

// An event, with its manager and two of its staff.
pub data Party { path: Text, manager: TestClient, sam: TestClient, tia: TestClient }

pub fn set_up_party() -> Party {
  (manager, sam, tia) = (sign_up("ann"), sign_up("sam"), sign_up("tia"))
  path = create_event(manager, "A wedding")
  for name in ["sam", "tia"] { _ = hire(manager, path, name) }
  Party { path, manager, sam, tia }
}

// Returns the new event's path.
pub fn create_event(manager: TestClient, title: Str) -> Text {
  id = manager.post("/events", json.object().put("title", title).finish()).text_at("id")
  "/events/{id}"
}

// Returns the member's id.
pub fn hire(manager: TestClient, path: Str, name: Str) -> Text {
  manager.post("{path}/staff", json.object().put("name", name).finish()).text_at("id")
}

// A scene begins just after 09:00 on this day.
pub const champagne_plan: Str = `
  {
    "moments": [
      {"name": "speeches", "earliest": "2027-03-01T09:10:00Z"},
      {"name": "toast", "latest": "2027-03-01T11:00:00Z"}
    ],
    "jobs": [
      {"name": "pour", "minutes": 5, "can_redo": true, "note": "120 flutes"},
      {"name": "clear", "minutes": 15, "earliest": "2027-03-01T09:00:00Z", "latest": "2027-03-01T12:00:00Z"}
    ],
    "gaps": [
      {"from": "speeches", "to": "toast", "min": 20},
      {"from": "pour.finish", "to": "toast", "max": 10},
      {"from": "toast", "to": "clear.start", "max": 30}
    ]
  }
  `
