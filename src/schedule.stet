// Works out an event's windows as they stand at one minute. Nothing here is saved, so a moment that
// hasn't been confirmed slips with the clock, and everything that's tied to it follows.
import ./network { Conflict }
import ./requirements
import ./state { Event }

// `latest` is none if nothing limits the point, and is before `earliest` if it's already too late.
pub data Window { earliest: Int, latest: Int? }

pub data Schedule {
  now: Int,
  windows: List<Window>,  // by point
  conflict: Conflict?,
}

pub fn of(event: Event, now: Int) -> Schedule {
  recorded = requirements.nothing_recorded(event.plan)
  network = requirements.network_of(event.plan, event.delays, recorded, now)
  earliest = network.earliest() catch _ { panic("a plan with an impossible circle isn't saved") }
  latest = network.latest()
  windows = List.filled_by(latest.size, point => {
    Window { earliest: earliest.times[point], latest: latest[point] }
  })

  Schedule { now, windows, conflict: network.worst_conflict(earliest) }
}
