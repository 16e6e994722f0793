// What planned times do to the windows. They come in after the deadlines have been worked out, and
// hold nothing past one, which is why they can't spoil a job or cause a conflict.
import ./network { Network }
import ./plan { Plan }
import ./state { Event }

// Returns the earliest times once each planned moment is held to its time, or to its deadline if
// that's sooner. A delay takes the place of the hold.
pub fn held(event: Event, network: Network, earliest: [Int], deadlines: [Int?]) -> List<Int> {
  var times = copy earliest
  for i, moment in event.plan.moments {
    point = event.plan.moment_point(i)
    planned = moment.planned?.minutes else continue
    if network.is_open(point) and not event.delays.has(moment.name) {
      times[point] = max(times[point], min(planned, deadlines[point] else planned))
    }
  }

  network.put_off(times)
}

// Returns the latest times that meet the deadlines, and put off no planned moment beyond its
// `earliest`. A delayed moment is hurried for too.
pub fn hurried(event: Event, network: Network, earliest: [Int], deadlines: [Int?]) -> List<Int?> {
  var times = copy deadlines
  for i, moment in event.plan.moments {
    point = event.plan.moment_point(i)
    if network.is_open(point) and moment.planned is not none {
      times[point] = min(earliest[point], deadlines[point] else earliest[point])
    }
  }

  network.bring_forward(times)
}

// Returns, by moment, the jobs on offer or in progress that have no minute to spare for it.
pub fn hinges(plan: Plan, network: Network, earliest: [Int], offered: [Size]) -> List<List<Size>> {
  steps = List.filled_by(plan.jobs.size, job => next_step(plan, network, offered, job))
  tight = network.tight_links(earliest)
  List.filled_by(plan.moments.size, i => {
    point = plan.moment_point(i)
    var jobs = List<Size>()
    if plan.moments[i].planned is none or not network.is_open(point) { return jobs }

    is_tight = tight.reached([point])
    for job, step in steps {
      if step is some(next) and is_tight[next] { jobs.push(job) }
    }

    jobs
  })
}

// Returns the point that the staff could be chased for: a start that's on offer, or the finish of a
// job in progress.
fn next_step(plan: Plan, network: Network, offered: [Size], job: Size) -> Size? {
  (start, finish) = (plan.start_point(job), plan.finish_point(job))
  if offered.has(job) { return start }
  if network.is_open(finish) and not network.is_open(start) { finish } else { none }
}
