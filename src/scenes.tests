// Helpers for the tests that run the real server on a simulated network, disk and clock.
import json
import time
import server/scenarios { Reply, TestClient, anonymous, as_user, checkpoint, move_clock }
import ./main

pub fn with_server(scene: fn()) { scenarios.run(main.main, scene) }

pub fn sign_up(name: Str) -> TestClient {
  as_user(name).with_login(anonymous().post("/join", "name={name}&password={name}+password", :form))
}

pub fn log_in(name: Str) -> TestClient {
  as_user(name)
    .with_login(anonymous().post("/login", "name={name}&password={name}+password", :form))
}

// An event, with its manager and two of its staff.
pub data Party { path: Text, manager: TestClient, sam: TestClient, tia: TestClient }

pub fn set_up_party() -> Party {
  (manager, sam, tia) = (sign_up("ann"), sign_up("sam"), sign_up("tia"))
  path = create_event(manager, "A wedding")
  for name in ["sam", "tia"] { _ = hire(manager, path, name) }
  Party { path, manager, sam, tia }
}

// Returns the new event's path.
pub fn create_event(manager: TestClient, title: Str) -> Text {
  id = manager.post("/events", json.object().put("title", title).finish()).text_at("id")
  "/events/{id}"
}

// Returns the member's id.
pub fn hire(manager: TestClient, path: Str, name: Str) -> Text {
  manager.post("{path}/staff", json.object().put("name", name).finish()).text_at("id")
}

// A scene begins just after 09:00 on this day.
pub const champagne_plan: Str = `
  {
    "moments": [
      {"name": "speeches", "earliest": "2027-03-01T09:10:00Z"},
      {"name": "toast", "latest": "2027-03-01T11:00:00Z"}
    ],
    "jobs": [
      {"name": "pour", "minutes": 5, "can_redo": true, "note": "120 flutes"},
      {"name": "clear", "minutes": 15, "earliest": "2027-03-01T09:00:00Z", "latest": "2027-03-01T12:00:00Z"}
    ],
    "gaps": [
      {"from": "speeches", "to": "toast", "min": 20},
      {"from": "pour.finish", "to": "toast", "max": 10},
      {"from": "toast", "to": "clear.start", "max": 30}
    ]
  }
  `

// The champagne is due before the guests sit down, and keeps for 15 minutes.
pub const seating_plan: Str = `
  {"moments": [{"name": "seated"}, {"name": "toast"}],
   "jobs": [{"name": "pour", "minutes": 5, "can_redo": true}],
   "gaps": [{"from": "pour.finish", "to": "seated"},
            {"from": "pour.finish", "to": "toast"},
            {"from": "pour.start", "to": "toast", "max": 15}]}
  `

// The starters keep for 20 minutes.
pub fn starters_plan(planned: Str = "19:20") -> Text {
  `
    {"moments": [{"name": "dinner", "planned": "PLANNED"}],
     "jobs": [{"name": "starters", "minutes": 12, "can_redo": true}],
     "gaps": [{"from": "starters.finish", "to": "dinner"},
              {"from": "starters.start", "to": "dinner", "max": 20}]}
    `.replace("PLANNED", in_full(planned))
}

pub fn champagne_party() -> Party { party_with(champagne_plan) }

pub fn party_with(plan: Str) -> Party {
  party = set_up_party()
  expect party.put_plan(plan).status() == 204
  party
}

// Sets up a party with this plan, and moves the clock on to 19:00.
pub fn at_seven(plan: Str) -> Party {
  party = party_with(plan)
  move_clock_to("19:00")
  party
}

pub fn Party.put_plan(self, plan: Str) -> Reply { @manager.put("{@path}/plan", plan) }

pub fn Party.schedule(self) -> Reply { @sam.get("{@path}/schedule") }

pub fn Party.records(self) -> Reply { @sam.get("{@path}/records") }

// Returns all that the event shows of its day.
pub fn Party.views(self) -> List<Text> {
  ["plan", "schedule", "queue", "records"].map(view => Text(@sam.get("{@path}/{view}").body))
}

// Returns the names of the jobs on offer.
pub fn Party.queue(self) -> List<Text> {
  reply = @sam.get("{@path}/queue")
  List.filled_by(reply.int_at("jobs.size"), i => reply.text_at("jobs.{i}.name"))
}

// Expects that nothing is in conflict or missed.
pub fn Party.expect_no_blame(self) {
  day = @schedule()
  expect day.json_at("conflict") == "null" and day.int_at("conflict_count") == 0
  expect day.json_at("conflicts") == "[]" and day.json_at("missed") == "[]"
  expect @sam.get("{@path}/queue").json_at("is_impossible") == "false"
}

pub fn Party.delay(self, moment: Str, until: Str) -> Reply {
  body = json.object().put("until", in_full(until)).finish()
  @manager.post("{@path}/moments/{moment}/delay", body)
}

pub fn Party.withdraw_delay(self, moment: Str) -> Reply {
  @manager.delete("{@path}/moments/{moment}/delay")
}

pub fn Party.confirm(self, moment: Str, at: Str? = none) -> Reply {
  body = if at is some(time) { json.object().put("at", in_full(time)).finish() } else { `{}` }
  @manager.post("{@path}/moments/{moment}/confirm", body)
}

pub fn Party.cancel(self, job: Str) -> Reply { @manager.delete("{@path}/jobs/{job}") }

// `action` is "claim", "finish" or "release".
pub fn Party.work(self, client: TestClient, action: Str, job: Str) -> Reply {
  client.post("{@path}/jobs/{job}/{action}", "")
}

// Sam claims the job and finishes it, at these times or else now.
pub fn Party.do_job(self, job: Str, from: Str? = none, until: Str? = none) {
  if from is some(time) { move_clock_to(time) }
  expect @work(@sam, "claim", job).status() == 200
  if until is some(time) { move_clock_to(time) }
  expect @work(@sam, "finish", job).status() == 200
}

// Tests write a time of the scene's day as "09:30".
pub fn in_full(time_of_day: Str) -> Text { "2027-03-01T{time_of_day}:00Z" }

pub fn in_short(text: Str) -> Text { text.replace("2027-03-01T", "").replace(":00Z", "") }

// Sets the server's clock to one second past this minute.
pub fn move_clock_to(time_of_day: Str) {
  target = time.parse(in_full(time_of_day)) else panic("that isn't a time of day")
  move_clock(target + 1s - Moment.from_ms(checkpoint().at))
}
