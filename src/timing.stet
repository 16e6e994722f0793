// The routes that show an event's schedule, and by which its manager says how the day is going.
// Each change replies with the schedule that follows from it.
import error
import json { Json }
import server/http { Request, Response, SignedIn }
import server/verbs { Verbs }
import ./access
import ./changing { change_as_manager }
import ./plan { SomeMinutes }
import ./records
import ./replies { RecordsReply, ScheduleReply }
import ./schedule
import ./state { database, Event }
import ./times { Time }

pub fn add_routes(edit router: http.Router<Text>) {
  router.read("GET /events/:id/schedule", show_schedule)
  router.read("GET /events/:id/records", show_records)
  router.write("POST /events/:id/moments/:name/delay", delay)
  router.write("DELETE /events/:id/moments/:name/delay", withdraw_delay)
  router.write("POST /events/:id/moments/:name/confirm", confirm)
}

fn show_schedule(caller: SignedIn<Text>, request: Request, id: Str) -> ScheduleReply {
  now = times.minute_of(Clock.now())
  database.read(request, state => {
    event = access.event(state, access.viewer_for(caller), id, :staff)
    replies.whole(event, schedule.of(event, now))
  })
}

fn show_records(caller: SignedIn<Text>, request: Request, id: Str) -> RecordsReply {
  database.read(request, state => {
    replies.history(access.event(state, access.viewer_for(caller), id, :staff).records)
  })
}

// `change` is given the event, the index of the moment that's named, and the minute.
fn change_moment(
  caller: SignedIn<Text>,
  request: Request,
  id: Str,
  name: Str,
  change: fn(edit Event, Size, Int) fails error.Error,
) -> Response {
  change_as_manager(caller, request, id, (event, now) => {
    moment = error.found(event.plan.find_moment(name))
    change(edit event, moment, now)
  })
}

// `minutes` counts from the moment's earliest time as it stands.
pub data Delay is Json { until: Time? = none, minutes: SomeMinutes? = none }

fn delay(caller: SignedIn<Text>, request: Request, id: Str, name: Str, asked: Delay) -> Response {
  change_moment(caller, request, id, name, (event, moment, now) => {
    delay_moment(edit event, moment, asked, now)
  })
}

pub fn delay_moment(edit event: Event, moment: Size, asked: Delay, now: Int) {
  claim if fails { identical(event, old event) }
  claim identical(event, Event { ..old event, delays: event.delays })
  claim every name, until in event.delays { until >= now or (old event).delays.get(name) == until }

  name = event.plan.moments[moment].name
  if event.records.confirmed.has(name) { fail records.already_confirmed() }
  until = match (asked.until, asked.minutes) {
    (some(time), none) => {
      if time.minutes < now {
        fail error.with_field(error.bad_request("can't be in the past"), "until")
      }

      time
    }
    (none, some(minutes)) => {
      earliest = schedule.of(event, now).windows[event.plan.moment_point(moment)].earliest
      error.check_field("minutes", Time.of(earliest + minutes), "would pass the year 2999")
    }
    else => fail error.bad_request("send either `until` or `minutes`")
  }

  event.delays[name] = until.minutes
}

fn withdraw_delay(caller: SignedIn<Text>, request: Request, id: Str, name: Str) -> Response {
  change_moment(caller, request, id, name, (event, _, _) => { _ = event.delays.swap_remove(name) })
}

// Without `at`, the moment is happening now.
data Sighting is Json { at: Time? = none }

fn confirm(
  caller: SignedIn<Text>,
  request: Request,
  id: Str,
  name: Str,
  seen: Sighting,
) -> Response {
  change_moment(caller, request, id, name, (event, _, now) => {
    event.records.confirm(name, seen.at?.minutes else now, now)
  })
}
