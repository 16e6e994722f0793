// Helpers that read a schedule, as the server sent it, by the names of its moments and jobs.
import json
import server/scenarios { Reply }
import ./scenes { in_short }

// Returns the path of the moment or the job with this name.
fn path_of(day: Reply, name: Str) -> Text {
  for list in ["moments", "jobs"] {
    for i in 0..day.int_at("{list}.size") {
      if day.text_at("{list}.{i}.name") == name { return "{list}.{i}" }
    }
  }

  panic("the schedule has no {name}")
}

pub fn json_of(day: Reply, name: Str, field: Str) -> Text {
  day.json_at("{path_of(day, name)}.{field}")
}

pub fn text_of(day: Reply, name: Str, field: Str) -> Text {
  day.text_at("{path_of(day, name)}.{field}")
}

pub fn status(day: Reply, job: Str) -> Text { text_of(day, job, "status") }
pub fn is_redo(day: Reply, job: Str) -> Bool { json.decode<Bool>(json_of(day, job, "is_redo")) }
pub fn late_by(day: Reply, moment: Str) -> Int { day.int_at("{path_of(day, moment)}.late_by") }
pub fn hinges_on(day: Reply, moment: Str) -> Text { json_of(day, moment, "hinges_on") }

// Returns each job's status, in the plan's order.
pub fn statuses(day: Reply) -> List<Text> {
  List.filled_by(day.int_at("jobs.size"), i => day.text_at("jobs.{i}.status"))
}

// Returns a time from a point's window, as "19:20" or "null". A job's name alone means its start.
pub fn time_of(day: Reply, point: Str, field: Str) -> Text {
  (name, end) = point.cut('.')
  path = path_of(day, name)
  part = if path.starts_with("jobs") { end else "start" } else { "window" }
  in_short(day.json_at("{path}.{part}.{field}").replace(`"`, ""))
}

pub fn earliest(day: Reply, point: Str) -> Text { time_of(day, point, "earliest") }
pub fn latest(day: Reply, point: Str) -> Text { time_of(day, point, "latest") }
pub fn deadline(day: Reply, point: Str) -> Text { time_of(day, point, "deadline") }

pub fn window(day: Reply, point: Str) -> Text { "{earliest(day, point)} to {latest(day, point)}" }

pub fn chain_of(reply: Reply, path: Str = "conflict") -> List<Text> {
  size = reply.int_at("{path}.chain.size")
  List.filled_by(size, i => in_short(reply.text_at("{path}.chain.{i}.text")))
}

// Returns the minutes that each listed conflict is short by.
pub fn shortfalls(reply: Reply) -> List<Int> {
  List.filled_by(reply.int_at("conflicts.size"), i => reply.int_at("conflicts.{i}.short_by"))
}

// Returns each missed requirement, with the minutes that it was missed by.
pub fn missed_in(day: Reply) -> List<(Text, Int)> {
  List.filled_by(day.int_at("missed.size"), i => {
    (day.text_at("missed.{i}.requirement.text"), day.int_at("missed.{i}.short_by"))
  })
}
