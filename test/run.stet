// A check of the built server, for what a simulation can't show: real sockets, files and speed. It
// runs in an empty folder, with the program's path in PROGRAM and its address in URL.
import exec
import json { Json }
import settings
import unix
import web

data Login is Json { name: Text, password: Text }
data Joined is Json { token: Text }
data Event is Json { id: Text }
data Gap { from: Text, to: Text, min: Int = 0, max: Int? = none }
data Named is Json { name: Text }
data Occasion { name: Text, planned: Text? = none }
data Job { name: Text, minutes: Int = 1, note: Text, can_redo: Bool = true }
data Plan is Json { moments: List<Occasion>, jobs: List<Job>, gaps: List<Gap> }
data JobState is Json { status: Text, is_redo: Bool }
data Requirement { text: Text }
data Conflict { chain: List<Requirement> }
data MomentState { late_by: Int?, hinges_on: List<Text> }

data Schedule is Json {
  moments: List<MomentState>,
  jobs: List<JobState>,
  conflicts: List<Conflict>,
  conflict_count: Int,
}

fn job_name(i: Int) -> Text { "job-{i.zero_pad(36)}" }
fn moment_name(i: Int) -> Text { "moment-{i.zero_pad(33)}" }

// The largest plan, in a shape that's slow to work out. It's one chain, in which each job only
// keeps for a few minutes, so delaying the last moment spoils all 200, one after another.
fn largest_plan() -> Plan {
  var gaps = List<Gap>()
  for i in 0..200 {
    to = if i < 199 { "{job_name(i + 1)}.start" } else { moment_name(0) }
    gaps.push(Gap { from: "{job_name(i)}.finish", to, max: 3 })
  }

  for i in 0..800 {
    gaps.push(Gap { from: moment_name(i % 99), to: moment_name(i % 99 + 1), max: 3 })
  }

  Plan {
    moments: List.filled_by(100, i => Occasion { name: moment_name(i) }),
    jobs: List.filled_by(200, i => Job { name: job_name(i), note: "🥂".repeat(200) }),
    gaps,
  }
}

// Swaps the first job for a new one that's tied to nothing, and so is on offer.
fn with_loose_first_job(take plan: Plan) -> Plan {
  plan.jobs[0].name = "napkins"
  plan.gaps.remove(0)
  plan
}

fn all_planned(take plan: Plan, time: Str) -> Plan {
  for edit moment in plan.moments { moment.planned = time }
  plan
}

// Fails unless the server answers with a 2xx, and logs how long that took.
fn timed(api: web.Client, method: Str, path: Url, body: Str = "") -> web.Response {
  began = Clock.monotonic()
  response = api.request(path, web.Request { method, body: :bytes("application/json", body) })
  Console.print("{method} {Str(path)}: {Clock.monotonic() - began}")
  response
}

// Starts the server, and waits until it says that it's ready.
fn start() -> exec.Child {
  program = settings.program("PROGRAM") else panic("PROGRAM isn't set")
  options = exec.Start { output: :pipe, error: :inherit, overrides: exec.any_environment() }
  :started(server) = exec.start(program, options) else panic("the server didn't start")
  if Exec.stream(server, :output)?.next() is none { panic("the server didn't start") }
  server
}

fn sign_up(name: Str) -> web.Client {
  url = settings.url("URL") else panic("URL isn't set")
  var api = web.Client { site: web.site(url) }
  login = Login { name, password: "a long password" }
  token = api.post_json<Joined>("/join", json.encode(login)).token
  api.auth = web.bearer_from_secret(copy token, url)
  api
}

// Sam claims and releases a job until he's refused, which mustn't stop anyone else.
fn outlast_a_flood(manager: web.Client) {
  (sam, tia) = (sign_up("sam"), sign_up("tia"))
  id = manager.post_json<Event>("/events", `{"title":"A flooded wedding"}`).id
  plan = `{"moments": [{"name": "toast"}], "jobs": [{"name": "pour", "minutes": 5}]}`
  _ = timed(manager, "PUT", "/events/{id}/plan", plan)
  for name in ["sam", "tia"] {
    _ = manager.post_json<Named>("/events/{id}/staff", json.encode(Named { name }))
  }

  loop {
    _ = sam.post_json<JobState>("/events/{id}/claim", `{}`) catch _ { break }
    _ = sam.post_json<JobState>("/events/{id}/jobs/pour/release", `{}`)
  }

  _ = timed(manager, "POST", "/events/{id}/moments/toast/confirm", `{}`)
  _ = timed(tia, "POST", "/events/{id}/claim")
}

// The largest plan, as one chain that should all come before the last moment. That's confirmed
// first, so the reply lists the longest conflicts that there can be, and a repeat still gets it.
fn repeat_the_longest_reply(api: web.Client) {
  var plan = largest_plan()
  plan.gaps.truncate(299)
  for edit gap in plan.gaps { gap = Gap { ..gap, min: 1, max: none } }
  while plan.gaps.size < 1000 {
    plan.gaps.push(Gap { from: moment_name(98), to: moment_name(99), min: 1 })
  }

  id = api.post_json<Event>("/events", `{"title":"A wedding in reverse"}`).id
  _ = timed(api, "PUT", "/events/{id}/plan", json.encode(plan))
  confirm = web.Request {
    method: "POST",
    headers: [("idempotency-key", "the-longest-reply")],
    body: :bytes("application/json", `{}`),
  }

  path: Url = "/events/{id}/moments/{moment_name(99)}/confirm"
  first = api.request(path, confirm).body
  if api.request(path, confirm).body != first { panic("a repeat should get the first reply") }

  day = json.decode<Schedule>(timed(api, "GET", "/events/{id}/schedule").body)
  if day.conflict_count != 702 or day.conflicts.count(it => it.chain.size == 501) != 20 {
    panic("each gap to the last moment should conflict with the whole chain")
  }
}

// The largest plan with every moment planned. Far ahead, that holds back the whole chain. Then the
// moments are overdue and each job leads straight to the first, so they all hinge on every job.
fn keep_the_largest_run_sheet(api: web.Client) {
  id = api.post_json<Event>("/events", `{"title":"A wedding to the minute"}`).id
  var plan = all_planned(largest_plan(), "2999-12-31T23:59:00Z")
  _ = timed(api, "PUT", "/events/{id}/plan", json.encode(plan))
  held = json.decode<Schedule>(timed(api, "GET", "/events/{id}/schedule").body)
  if held.moments.count(it => it.late_by == 0) != 100 or held.jobs.any(it => it.status != "held") {
    panic("every moment should be on time, and every job held for it")
  }

  for edit gap in plan.gaps[..200] { gap.to = moment_name(0) }
  _ = timed(api, "PUT", "/events/{id}/plan", json.encode(all_planned(plan, "1970-01-01T00:00:00Z")))
  late = json.decode<Schedule>(timed(api, "GET", "/events/{id}/schedule").body)
  if late.moments.count(it => it.hinges_on.size == 200) != 100 or late.conflict_count != 0 {
    panic("every moment should hinge on every job, with no conflict")
  }

  _ = timed(api, "GET", "/events/{id}/queue")
  _ = timed(api, "POST", "/events/{id}/claim")
  _ = timed(api, "POST", "/events/{id}/moments/{moment_name(0)}/delay", `{"minutes":1}`)
}

// Does each job of the largest plan in turn, at a new event, and returns its id.
fn do_every_job(api: web.Client, plan: Plan) -> Text {
  id = api.post_json<Event>("/events", `{"title":"A wedding"}`).id
  _ = timed(api, "PUT", "/events/{id}/plan", json.encode(plan))
  for i in 0..200 {
    for action in ["claim", "finish"] {
      _ = api.post_json<JobState>("/events/{id}/jobs/{job_name(i)}/{action}", `{}`)
    }
  }

  id
}

// The largest plan, with all that its chain of jobs was for over, but its first job has to last
// until the last moment. Then the gaps are widened, so that none was met and the rest spoil one by
// one.
fn serve_the_longest_chain(api: web.Client) {
  var plan = largest_plan()
  for edit gap in plan.gaps { gap.max = none }
  plan.gaps[999] = Gap { from: "{job_name(0)}.finish", to: moment_name(99), max: 20_000 }
  id = do_every_job(api, plan)
  _ = timed(api, "POST", "/events/{id}/moments/{moment_name(0)}/confirm", `{}`)
  delay: Url = "/events/{id}/moments/{moment_name(99)}/delay"
  served = json.decode<Schedule>(timed(api, "POST", delay, `{"minutes":50000}`).body)
  if served.jobs.count(job => job.is_redo) != 1 or served.conflict_count != 0 {
    panic("only the first job should spoil, as the rest are served")
  }

  for edit gap in plan.gaps[..199] { gap.min = 60 }
  _ = timed(api, "PUT", "/events/{id}/plan", json.encode(plan))
  unmet = json.decode<Schedule>(timed(api, "POST", delay, `{"minutes":1}`).body)
  if not unmet.jobs.all(job => job.is_redo) { panic("a gap that wasn't met should still spoil") }
}

// Does every job of the largest plan, spoils them all with one delay, and returns the event's id.
fn spoil_the_longest_chain(api: web.Client) -> Text {
  id = do_every_job(api, largest_plan())
  _ = timed(api, "POST", "/events/{id}/moments/{moment_name(99)}/delay", `{"minutes":5000}`)
  _ = timed(api, "POST", "/events/{id}/moments/{moment_name(99)}/delay", `{"minutes":1}`)
  id
}

fn read_the_spoiled_chain(api: web.Client, id: Str) {
  day = json.decode<Schedule>(timed(api, "GET", "/events/{id}/schedule").body)
  if day.jobs.count(job => job.is_redo and job.status == "held") != 200 {
    panic("the delay should have spoiled every job")
  }

  _ = timed(api, "GET", "/events/{id}/queue")
  _ = timed(api, "GET", "/events/{id}/records")
}

// Each of these changes has to find all 200 jobs spoiled, while other writes wait.
fn change_the_spoiled_chain(api: web.Client, id: Str) {
  // A claim has to work through the cascade.
  var loose = with_loose_first_job(largest_plan())
  _ = timed(api, "PUT", "/events/{id}/plan", json.encode(loose))
  _ = timed(api, "POST", "/events/{id}/claim")

  // So does a plan that drops the claimed job, which it can once that has spoiled.
  loose.gaps.push(Gap { from: "napkins.start", to: moment_name(99), max: 3 })
  _ = timed(api, "PUT", "/events/{id}/plan", json.encode(loose))
  _ = timed(api, "PUT", "/events/{id}/plan", json.encode(largest_plan()))

  // So does a delay, with every moment planned.
  _ = timed(api, "DELETE", "/events/{id}/moments/{moment_name(99)}/delay")
  run_sheet = all_planned(largest_plan(), "2100-01-01T00:00:00Z")
  _ = timed(api, "PUT", "/events/{id}/plan", json.encode(run_sheet))
  _ = timed(api, "POST", "/events/{id}/moments/{moment_name(99)}/delay", `{"minutes":5000}`)
  _ = timed(api, "POST", "/events/{id}/moments/{moment_name(99)}/delay", `{"minutes":1}`)

  // And a cancellation, which here renumbers every other job.
  rest = json.decode<Schedule>(timed(api, "DELETE", "/events/{id}/jobs/{job_name(0)}").body)
  if rest.jobs.size != 199 or not rest.jobs.all(job => job.is_redo) {
    panic("the other jobs should still be spoiled")
  }
}

fn main() {
  var server = start()
  api = sign_up("ann")
  id = spoil_the_longest_chain(api)

  // It's all really on the disk.
  _ = exec.stop(server, :kill, 0s)
  server = start()
  read_the_spoiled_chain(api, id)

  change_the_spoiled_chain(api, id)
  serve_the_longest_chain(api)
  keep_the_largest_run_sheet(api)
  repeat_the_longest_reply(api)
  outlast_a_flood(api)

  // On Windows, :term is a kill.
  stopped = exec.stop(server, :term, 10s)
  if stopped is not :exited(0) and Process.system() is not :windows {
    panic("the server didn't stop cleanly")
  }
}
