// What planned times do to the windows. They come in after the deadlines have been worked out, and
// hold nothing past one, which is why they can't spoil a job or cause a conflict.
import ./network { Network }
import ./state { Event }

// Returns the earliest times once each planned moment is held to its time, or to its deadline if
// that's sooner. A delay takes the place of the hold.
pub fn held(event: Event, network: Network, earliest: [Int], deadlines: [Int?]) -> List<Int> {
  var times = copy earliest
  for i, moment in event.plan.moments {
    point = event.plan.moment_point(i)
    planned = moment.planned?.minutes else continue
    if network.is_open(point) and not event.delays.has(moment.name) {
      times[point] = max(times[point], min(planned, deadlines[point] else planned))
    }
  }

  network.put_off(times)
}

// Returns the latest times that meet the deadlines, and put off no planned moment beyond its
// `earliest`. A delayed moment is hurried for too.
pub fn hurried(event: Event, network: Network, earliest: [Int], deadlines: [Int?]) -> List<Int?> {
  var times = copy deadlines
  for i, moment in event.plan.moments {
    point = event.plan.moment_point(i)
    if network.is_open(point) and moment.planned is not none {
      times[point] = min(earliest[point], deadlines[point] else earliest[point])
    }
  }

  network.bring_forward(times)
}
