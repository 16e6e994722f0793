// Turns what a plan asks for into the links of a network.
import ./network { Link, Network, origin }
import ./plan { Gap, Job, Occasion, Plan }
import ./times { Time }

// `recorded` has the time of each point that has already happened, and 0 for the origin.
pub fn network_of(
  plan: Plan,
  delays: Map<Text, Int>,
  take recorded: List<Int?>,
  now: Int,
) -> Network {
  require recorded.size == plan.point_count(), recorded[origin] == some(0)
  claim result.now == now and result.recorded == old recorded
  claim every i in 0..plan.moments.size {
    has_moment(result.links, plan.moments[i], 1 + i, delays, old recorded)
  }

  claim every i in 0..plan.jobs.size {
    has_job(result.links, plan.jobs[i], plan.start_point(i), old recorded)
  }

  claim every gap in plan.gaps { has_gap(result.links, gap) }
  claim every link in result.links { is_asked_for(link, plan, delays, old recorded) }

  var links = List<Link>()
  for i, moment in plan.moments {
    point = plan.moment_point(i)
    links.append(limit_links(point, moment.earliest, moment.latest, recorded[point] is none))
    if recorded[point] is none and delays.get(moment.name) is some(until) {
      links.push(Link { from: origin, to: point, minutes: until, reason: :delay })
    }
  }

  for i, job in plan.jobs {
    (start, finish) = (plan.start_point(i), plan.finish_point(i))
    links.append(limit_links(start, job.earliest, job.latest, recorded[start] is none))

    // A job is planned to take exactly its minutes. Once it has started it may run long, and once
    // it has finished it took what it took.
    if recorded[finish] is none {
      links.push(Link { from: start, to: finish, minutes: job.minutes, reason: :duration })
    }

    if recorded[start] is none {
      links.push(Link { from: finish, to: start, minutes: -job.minutes, reason: :duration })
    }
  }

  for gap in plan.gaps {
    links.push(min_link(gap))
    if max_link(gap) is some(link) { links.push(link) }
  }

  Network { now, recorded, links }
}

pub fn min_link(gap: Gap) -> Link {
  Link { from: gap.from, to: gap.to, minutes: gap.min, reason: :min_gap }
}

pub fn max_link(gap: Gap) -> Link? {
  Link { from: gap.to, to: gap.from, minutes: -(try gap.max), reason: :max_gap }
}

// Whether the plan or a delay asks for just what the link says, and for the reason that it gives.
pub spec fn is_asked_for(link: Link, plan: Plan, delays: Map<Text, Int>, recorded: [Int?]) -> Bool {
  for_moment = any i, moment in plan.moments {
    is_limit(link, 1 + i, moment.earliest, moment.latest, recorded)
      or (link.reason is :delay
        and link.from == origin
        and link.to == 1 + i
        and delays.get(moment.name) == link.minutes
        and recorded.get(1 + i) is some(none))
  }

  for_job = any i, job in plan.jobs {
    is_limit(link, plan.start_point(i), job.earliest, job.latest, recorded)
      or is_duration(link, plan.start_point(i), job.minutes, recorded)
  }

  for_gap = any gap in plan.gaps { is_gap(link, gap) }
  for_moment or for_job or for_gap
}

spec fn is_limit(link: Link, point: Int, earliest: Time?, latest: Time?, recorded: [Int?]) -> Bool {
  match link.reason {
    :earliest => link.from == origin
      and link.to == point
      and earliest?.minutes == link.minutes
      and recorded.get(point) is some(none)
    :latest => link.from == point
      and link.to == origin
      and latest is some(time)
      and link.minutes == -time.minutes
    else => false
  }
}

spec fn is_duration(link: Link, start: Int, minutes: Int, recorded: [Int?]) -> Bool {
  is_forward = link.from == start and link.to == start + 1 and link.minutes == minutes
  is_back = link.from == start + 1 and link.to == start and link.minutes == -minutes
  link.reason is :duration and (is_forward or is_back) and recorded.get(link.to) is some(none)
}

pub spec fn is_gap(link: Link, gap: Gap) -> Bool {
  match link.reason {
    :min_gap => link.from == gap.from and link.to == gap.to and link.minutes == gap.min
    :max_gap => link.from == gap.to
      and link.to == gap.from
      and gap.max is some(most)
      and link.minutes == -most
    else => false
  }
}

// Whether the network has every link that the plan and the delays ask for.
pub spec fn has_all(network: Network, plan: Plan, delays: Map<Text, Int>) -> Bool {
  (links, recorded) = (network.links, network.recorded)
  (every i, moment in plan.moments { has_moment(links, moment, 1 + i, delays, recorded) })
    and (every i, job in plan.jobs { has_job(links, job, plan.start_point(i), recorded) })
    and every gap in plan.gaps { has_gap(links, gap) }
}

pub spec fn has_moment(
  links: [Link],
  moment: Occasion,
  point: Size,
  delays: Map<Text, Int>,
  recorded: [Int?],
) -> Bool {
  if recorded.get(point) is some(none) {
    has_limits(links, point, moment.earliest, moment.latest)
      and if delays.get(moment.name) is some(until) { has_link(links, origin, point, until) }
  }
}

pub spec fn has_job(links: [Link], job: Job, start: Int, recorded: [Int?]) -> Bool {
  (if recorded.get(start + 1) is some(none) { has_link(links, start, start + 1, job.minutes) })
    and if recorded.get(start) is some(none) {
      has_limits(links, start, job.earliest, job.latest)
        and has_link(links, start + 1, start, -job.minutes)
    }
}

pub spec fn has_gap(links: [Link], gap: Gap) -> Bool {
  has_link(links, gap.from, gap.to, gap.min)
    and if gap.max is some(most) { has_link(links, gap.to, gap.from, -most) }
}

spec fn has_limits(links: [Link], point: Int, earliest: Time?, latest: Time?) -> Bool {
  (if earliest is some(time) { has_link(links, origin, point, time.minutes) })
    and if latest is some(time) { has_link(links, point, origin, -time.minutes) }
}

spec fn has_link(links: [Link], from: Int, to: Int, minutes: Int) -> Bool {
  any link in links {
    link.from == from and link.to == to and link.minutes == minutes
  }
}

// An earliest time only holds a point back, so it's left out once the point has happened. A latest
// time stays, to show whether it was missed.
fn limit_links(point: Size, earliest: Time?, latest: Time?, is_open: Bool) -> List<Link> {
  var links = List<Link>()
  if is_open and earliest is some(time) {
    links.push(Link { from: origin, to: point, minutes: time.minutes, reason: :earliest })
  }

  if latest is some(time) {
    links.push(Link { from: point, to: origin, minutes: -time.minutes, reason: :latest })
  }

  links
}

// The recorded times of a day on which nothing has happened yet.
pub fn nothing_recorded(plan: Plan) -> List<Int?> {
  List.filled_by(plan.point_count(), point => if point == origin { some(0) } else { none })
}

// Returns a circle of gaps and durations that couldn't be met on any day, if the plan has one.
// Recording a time only takes such links away, so a plan without one never gains one.
pub fn impossible_circle(plan: Plan) -> network.Conflict? {
  _ = network_of(plan, Map(), nothing_recorded(plan), 0).earliest() catch circle { return circle }
  none
}

// Returns a circle of points that each follow the one before, if the plan has one. Gaps of 0
// minutes can make one that isn't impossible, but whose jobs would wait for each other forever.
pub fn waiting_circle(plan: Plan) -> List<Size>? {
  links = plan.gaps.map(gap => Link { from: gap.from, to: gap.to, minutes: 1, reason: :min_gap })
  _ = Network { now: 0, recorded: nothing_recorded(plan), links }.earliest() catch circle {
    return circle.chain.map(link => link.from)
  }

  none
}
