// Works out an event's windows as they stand at one minute. Nothing here is saved, so a moment that
// hasn't been confirmed slips with the clock, and everything that's tied to it follows.
import ./network { Breach, Conflict }
import ./queue
import ./requirements
import ./state { Event }

// `latest` is none if nothing limits the point, and is before `earliest` if it's already too late.
pub data Window { recorded: Int?, earliest: Int, latest: Int? }

pub data Schedule {
  now: Int,
  windows: List<Window>,  // by point
  queue: List<Size>,      // the jobs on offer
  conflict: Conflict?,
  missed: List<Breach>,  // what recorded times have already broken
}

pub fn of(event: Event, now: Int) -> Schedule {
  recorded = recorded_times(event)
  network = requirements.network_of(event.plan, event.delays, recorded, now)
  earliest = network.earliest() catch _ { panic("a plan with an impossible circle isn't saved") }
  latest = network.latest()
  windows = List.filled_by(latest.size, point => {
    Window { recorded: recorded[point], earliest: earliest.times[point], latest: latest[point] }
  })

  missed = network.breaches(earliest.times).filter(breach => not network.is_open(breach.link.from))
  Schedule {
    now,
    windows,
    queue: queue.of(event.plan, windows, now),
    conflict: network.worst_conflict(earliest),
    missed,
  }
}

// Returns the time of each point that has happened.
fn recorded_times(event: Event) -> List<Int?> {
  plan = event.plan
  var recorded = requirements.nothing_recorded(plan)
  for i, moment in plan.moments {
    recorded[plan.moment_point(i)] = event.records.confirmed.get(moment.name)
  }

  for i, job in plan.jobs {
    attempt = event.records.current(job.name) else continue
    recorded[plan.start_point(i)] = attempt.started
    recorded[plan.finish_point(i)] = attempt.finished
  }

  recorded
}
