// Says why a network's timing is impossible.
part of network

// A closed chain of links. It ends where it began, so it takes no time at all, and yet its links
// ask for `short_by` minutes.
pub type Conflict { pub readonly chain: List<Link>, pub readonly short_by: Int }

// A link, and how many minutes it's missed by.
pub data Breach { link: Link, minutes: Int }

spec fn is_joined(chain: [Link]) -> Bool {
  every i in 1..chain.size { chain[i - 1].to == chain[i].from }
}

// Whether the chain ends where it began, and its links still ask for `short_by` minutes.
pub spec fn Conflict.adds_up(self) -> Bool {
  @short_by > 0
    and @chain.size > 0
    and is_joined(@chain)
    and @chain[@chain.size - 1].to == @chain[0].from
    and @chain.sum(link => link.minutes) == @short_by
}

// Whether the link says just when a point happened, or that one is still to come and it's `now`.
pub spec fn is_fact(link: Link, recorded: [Int?], now: Int) -> Bool {
  (link.from == origin
      and link.reason is :now
      and link.minutes == now
      and link.to < recorded.size
      and recorded[link.to] is none)
    or (link.from == origin
      and link.reason is :recorded
      and link.to < recorded.size
      and recorded[link.to] == some(link.minutes))
    or (link.to == origin
      and link.reason is :recorded
      and link.from < recorded.size
      and recorded[link.from] is some(time)
      and link.minutes == -time)
}

pub spec fn Network.requires(self, link: Link) -> Bool {
  @links.has(link) or is_fact(link, @recorded, @now)
}

// Whether the conflict is made of the network's own requirements, and every timetable misses them
// by exactly `short_by` minutes in all.
pub spec fn Network.has_conflict(self, conflict: Conflict) -> Bool {
  conflict.adds_up()
    and (every link in conflict.chain { @requires(link) })
    and every times: List<Int> {
      conflict.chain.sum(link => shortfall(link, times)) == conflict.short_by
    }
}

// Along a chain, each point's time is added once and taken away once, apart from those at its ends.
proof fn times_cancel_out(chain: [Link], times: [Int]) {
  require chain.size > 0, is_joined(chain)
  claim chain.sum(link => shortfall(link, times))
    == chain.sum(link => link.minutes)
      + (times.get(chain[0].from) else 0)
      - (times.get(chain[chain.size - 1].to) else 0)

  if chain.size > 1 { times_cancel_out(chain[..chain.size - 1], times) }
}

// What a conflict is for: nothing that the manager or the staff could do would meet it.
pub proof fn no_timetable_meets_a_conflict(network: Network, conflict: Conflict, times: List<Int>) {
  require network.has_conflict(conflict), network.fits_the_record(times)
  claim not every link in network.links { shortfall(link, times) <= 0 }

  // Meeting every link would leave the chain short by nothing.
  if every link in network.links { shortfall(link, times) <= 0 } {
    prove every link in conflict.chain { shortfall(link, times) <= 0 }
    prove conflict.chain.sum(link => shortfall(link, times)) <= 0
  }
}

// Every conflict is made here, so a slip in finding its chain can't be reported as a fact.
fn Network.checked(self, take chain: List<Link>) -> Conflict {
  proved require every link in chain { @requires(link) }
  claim @has_conflict(result) and result.chain == old chain

  short_by = chain.sum(link => link.minutes)
  if short_by <= 0 { panic("the chain doesn't conflict") }
  if chain[chain.size - 1].to != chain[0].from { panic("the chain isn't closed") }
  for i in 1..chain.size {
    if chain[i - 1].to != chain[i].from { panic("the chain is broken") }
  }

  prove every times: List<Int> { chain.sum(link => shortfall(link, times)) == short_by } by {
    times_cancel_out(chain, times)
  }

  Conflict { chain, short_by }
}

// The link that holds a point back before any other has pushed it.
fn Network.floor(self, point: Size) -> Link {
  match @recorded[point] {
    some(time) => Link { from: origin, to: point, minutes: time, reason: :recorded }
    none => Link { from: origin, to: point, minutes: @now, reason: :now }
  }
}

// The link that keeps a recorded point from being any later.
fn Network.ceiling(self, point: Size) -> Link? {
  Link { from: point, to: origin, minutes: -(try @recorded[point]), reason: :recorded }
}

// Returns the links that these times miss.
fn Network.breaches(self, times: [Int]) -> List<Breach> {
  require times.size == @recorded.size
  claim every breach in result {
    @links.has(breach.link)
      and breach.minutes == shortfall(breach.link, times)
      and breach.minutes > 0
  }

  claim every link in @links {
    if shortfall(link, times) > 0 {
      any breach in result { breach.link == link }
    }
  }

  claim result.count(breach => @is_open(breach.link.from))
    == @links.count(link => @is_open(link.from) and shortfall(link, times) > 0)

  var breaches = List<Breach>()
  for link in @links {
    minutes = times[link.from] + link.minutes - times[link.to]
    if minutes > 0 { breaches.push(Breach { link, minutes }) }
  }

  breaches
}

pub spec fn is_worst_first(breaches: [Breach]) -> Bool {
  every later in 0..breaches.size {
    every sooner in 0..later { breaches[sooner].minutes >= breaches[later].minutes }
  }
}

// Returns the limits that an open point overshoots even at these times, the worst first. Ties keep
// the order of the links. A link between two recorded points is history, and isn't one of these.
pub fn Network.overshoots(self, times: [Int]) -> List<Breach> {
  require times.size == @recorded.size
  claim @are_overshoots(times, result)
  claim result.size == @links.count(link => @is_open(link.from) and shortfall(link, times) > 0)
  claim is_worst_first(result)

  @breaches(times).filter(breach => @is_open(breach.link.from)).sorted_by(breach => -breach.minutes)
}

pub spec fn Network.are_overshoots(self, times: [Int], breaches: [Breach]) -> Bool {
  opaque
  (every breach in breaches {
    @links.has(breach.link)
      and @is_open(breach.link.from)
      and breach.minutes == shortfall(breach.link, times)
      and breach.minutes > 0
  })
    and every link in @links {
      if @is_open(link.from) and shortfall(link, times) > 0 {
        any breach in breaches { breach.link == link }
      }
    }
}

// Returns the links that recorded times have already broken.
pub fn Network.missed(self, times: [Int]) -> List<Breach> {
  claim every breach in result { @links.has(breach.link) and not @is_open(breach.link.from) }
  claim every link in @links {
    if not @is_open(link.from) and shortfall(link, times) > 0 {
      any breach in result { breach.link == link }
    }
  }

  @breaches(times).filter(breach => not @is_open(breach.link.from))
}

// Whether it's one of the links, and keeps an open point from happening now.
pub spec fn Network.holds_back(self, link: Link, times: [Int]) -> Bool {
  @links.has(link) and @is_open(link.to) and (times.get(link.from) else 0) + link.minutes > @now
}

// Returns the chain that pushes a point past this limit, which is one of the `overshoots`.
pub fn Network.conflict_at(self, limit: Breach, earliest: Earliest) -> Conflict {
  require @links.has(limit.link)
  proved require @explains(earliest) and limit.minutes == shortfall(limit.link, earliest.times)
  claim @has_conflict(result)
  claim result.chain.has(limit.link) and result.short_by == limit.minutes
  claim every link in result.chain {
    link == limit.link or is_fact(link, @recorded, @now) or @holds_back(link, earliest.times)
  }

  var chain: List<Link> = [limit.link], point = limit.link.from
  while earliest.pushed_by[point] is some(link) {
    invariant point < @recorded.size and chain.has(limit.link)
    invariant every it in chain { it == limit.link or @holds_back(it, earliest.times) }
    invariant earliest.times[point] + chain.sum(it => it.minutes)
      == earliest.times[limit.link.to] + limit.minutes

    chain.push(link)
    point = link.from
  }

  if point != origin { chain.push(@floor(point)) }
  chain.reverse()
  if limit.link.to != origin {
    chain.push(@ceiling(limit.link.to) else panic("only a recorded point can't be pushed"))
  }

  @checked(chain)
}

// Returns the circle of links that keeps pushing this point.
fn circle_behind(pushed: Size, pushed_by: [Link?]) -> List<Link> {
  claim every link in result { pushed_by.has(some(link)) }

  // Going back once for each point is sure to end on the circle.
  var point = pushed
  for _ in pushed_by {
    point = (pushed_by[point] else panic("a circle has no beginning")).from
  }

  var chain = List<Link>()
  start = point
  while chain.is_empty() or point != start {
    link = pushed_by[point] else panic("a circle has no beginning")
    chain.push(link)
    point = link.from
  }

  chain.reversed()
}
