// The arithmetic of the day: numbered points in time, and links that keep them apart. It knows
// nothing of jobs or staff. Times are whole minutes since 1970.
part conflicts

// This point is always at time 0, so a link from it is an earliest time, and one to it a latest.
pub const origin = 0

// Where a link comes from, so that a conflict can be put into words.
pub type Reason = recorded | now | earliest | latest | delay | min_gap | max_gap | duration

// `to` comes at least `minutes` after `from`. A maximum is a link back, with negative minutes.
pub data Link { from: Size, to: Size, minutes: Int, reason: Reason }

// A point is open until its time is recorded, and an open point can't come before `now`.
pub data Network { now: Int, recorded: List<Int?>, links: List<Link> }
  where recorded.size > origin and recorded[origin] == some(0),
    every link in links { link.from < recorded.size and link.to < recorded.size }

pub fn Network.is_open(self, point: Size) -> Bool { @recorded[point] is none }

// By how many minutes these times miss the link, which is 0 or less if they meet it.
pub spec fn shortfall(link: Link, times: [Int]) -> Int {
  (times.get(link.from) else 0) + link.minutes - (times.get(link.to) else 0)
}

// Whether there's a time for each point that keeps to what's recorded, and puts no other in the
// past.
pub spec fn Network.fits_the_record(self, times: [Int]) -> Bool {
  times.size == @recorded.size and every point, recorded in @recorded {
    if recorded is some(time) { times[point] == time } else { times[point] >= @now }
  }
}

// Whether no point comes too soon. A recorded one may come later, as it would if it were redone.
pub spec fn Network.is_late_enough(self, times: [Int]) -> Bool {
  times.size == @recorded.size
    and (every point, recorded in @recorded { times[point] >= (recorded else @now) })
    and every link in @links {
      if @is_open(link.to) { shortfall(link, times) <= 0 }
    }
}

// Whether a time is at least `minutes` before a limit. For either, none is later than any time.
pub spec fn is_in_time(time: Int?, minutes: Int, limit: Int?) -> Bool {
  if limit is some(later) { time is some(sooner) and sooner + minutes <= later }
}

// Whether each point's time is at or before its limit.
pub spec fn is_within(times: [Int?], limits: [Int?]) -> Bool {
  times.size == limits.size and every point, limit in limits { is_in_time(times[point], 0, limit) }
}

pub spec fn is_no_later(times: [Int], limits: [Int]) -> Bool {
  times.size == limits.size and every point, time in times { time <= limits[point] }
}

// Whether no open point comes too late. The clock isn't counted, so that such times exist even when
// the day is impossible.
pub spec fn Network.is_soon_enough(self, times: [Int?]) -> Bool {
  times.size == @recorded.size
    and (every point, recorded in @recorded {
      if recorded is not none { times[point] == recorded }
    })
    and every link in @links {
      if @is_open(link.from) { is_in_time(times[link.from], link.minutes, times[link.to]) }
    }
}

// Each point's earliest time, and the link that last pushed it there.
pub data Earliest { times: List<Int>, pushed_by: List<Link?> }

// Whether each time is where its point began, or else just where one of the links has pushed it.
pub spec fn Network.explains(self, earliest: Earliest) -> Bool {
  earliest.times.size == @recorded.size
    and earliest.pushed_by.size == @recorded.size
    and every point, time in earliest.times {
      if earliest.pushed_by[point] is some(link) {
        @links.has(link)
          and link.to == point
          and @is_open(point)
          and time > @now
          and shortfall(link, earliest.times) == 0
      } else {
        time == (@recorded[point] else @now)
      }
    }
}

// This is the Bellman-Ford algorithm. A link to a recorded point can't push it, so a deadline that
// can't be met still leaves each point an earliest time. But if links go round in a circle that
// gains time, they would push their points on forever, so it fails with that circle as a Conflict.
pub fn Network.earliest(self) -> Earliest {
  claim if fails Conflict(circle) { @has_conflict(circle) }
  claim if succeeds {
    @fits_the_record(result.times) and @is_late_enough(result.times) and @explains(result)
  }

  claim if succeeds {
    every other: List<Int> {
      if @is_late_enough(other) {
        every point, time in result.times { time <= other[point] }
      }
    }
  }

  var times = @recorded.map(time => time else @now)
  var pushed_by = List<Link?>.filled(times.size, none)
  var last_pushed: Size = origin
  for _ in 0..times.size {
    invariant every point, time in times {
      if pushed_by[point] is some(pusher) {
        @links.has(pusher)
          and pusher.to == point
          and @is_open(point)
          and time > @now
          and shortfall(pusher, times) >= 0
      } else {
        time == (@recorded[point] else @now)
      }
    }

    is_steady = @push_once(edit times, link => {
      pushed_by[link.to] = link
      last_pushed = link.to
    })

    if is_steady { return Earliest { times, pushed_by } }
  }

  // A chain with no circle has fewer links than there are points, so the times would be steady by
  // now.
  fail @checked(circle_behind(last_pushed, pushed_by))
}

// Puts the open points off from these times, by just enough to meet the links. Call this only once
// `earliest` has succeeded.
pub fn Network.put_off(self, take times: List<Int>) -> List<Int> {
  proved require @fits_the_record(times)
  claim @fits_the_record(result) and @is_late_enough(result) and is_no_later(old times, result)
  claim every other: List<Int> {
    if @is_late_enough(other) and is_no_later(old times, other) { is_no_later(result, other) }
  }

  for _ in 0..times.size {
    if @push_once(edit times, _ => {}) { return times }
  }

  panic("the links are circular, which `earliest` would have reported")
}

// Goes through the links once. Each that's missed pushes its open point later, and is passed to
// `on_push`. Returns whether the times were steady, so that none was.
inline fn Network.push_once(self, edit times: List<Int>, on_push: fn(Link)) -> Bool {
  var is_steady = true
  for link in @links {
    time = times[link.from] + link.minutes
    if @is_open(link.to) and time > times[link.to] {
      times[link.to] = time
      on_push(link)
      is_steady = false
    }
  }

  is_steady
}

// Returns each point's deadline, or none if nothing limits it. It's before the earliest if the
// point is already too late. Call this only once `earliest` has succeeded.
pub fn Network.deadlines(self) -> List<Int?> {
  claim @is_soon_enough(result)
  claim every other: List<Int?> {
    if @is_soon_enough(other) {
      every point, deadline in result { is_in_time(other[point], 0, deadline) }
    }
  }

  @bring_forward(copy @recorded)
}

// Brings the open points forward from these limits, by just enough to meet the links.
pub fn Network.bring_forward(self, take times: List<Int?>) -> List<Int?> {
  proved require times.size == @recorded.size and every point, recorded in @recorded {
    if recorded is not none { times[point] == recorded }
  }

  claim @is_soon_enough(result) and is_within(result, old times)
  claim every other: List<Int?> {
    if @is_soon_enough(other) and is_within(other, old times) { is_within(other, result) }
  }

  for _ in 0..times.size {
    var is_steady = true
    for link in reverse @links {
      time = (times[link.to] else continue) - link.minutes
      if @is_open(link.from) and not (times[link.from] is some(limit) and limit <= time) {
        times[link.from] = time
        is_steady = false
      }
    }

    if is_steady { return times }
  }

  panic("the links are circular, which `earliest` would have reported")
}

// Whether the link has no minute to spare, so that its `to` would move with its `from`.
pub spec fn Network.is_tight(self, link: Link, times: [Int]) -> Bool {
  @is_open(link.to) and shortfall(link, times) == 0
}

// Whether the day could go as `other` has it, with no point sooner than at these times.
pub spec fn Network.is_a_slip(self, times: [Int], other: [Int]) -> Bool {
  @fits_the_record(other) and @is_late_enough(other) and is_no_later(times, other)
}

// Whether `goal` can't keep to its time, if `point` is later than its own.
pub spec fn Network.drags(self, times: [Int], point: Int, goal: Int) -> Bool {
  every other: Times {
    if @is_a_slip(times, other.at) and other.is_after(times, point) { other.is_after(times, goal) }
  }
}

// A time for each point, however large. Only claims use it.
pub spec data Times { at: List<Int> }

pub spec fn Times.is_after(self, times: [Int], point: Int) -> Bool {
  (@at.get(point) else 0) > (times.get(point) else 0)
}

// Returns, by point, where its tight links come from.
pub fn Network.tight_sources(self, times: [Int]) -> List<List<Size>> {
  require times.size == @recorded.size
  claim @are_tight_sources(result, times)

  var sources = List.filled(times.size, List<Size>())
  for link in @links {
    if @is_open(link.to) and times[link.from] + link.minutes == times[link.to] {
      sources[link.to].push(link.from)
    }
  }

  sources
}

pub spec fn Network.are_tight_sources(self, sources: [List<Size>], times: [Int]) -> Bool {
  sources.size == @recorded.size
    and (every link in @links {
      if @is_tight(link, times) { sources[link.to].has(link.from) }
    })
    and every to, points in sources {
      every from in points {
        any link in @links {
          link.from == from and link.to == to and @is_tight(link, times)
        }
      }
    }
}

// Returns, by point, whether a chain of tight links leads from it to `goal`.
pub fn Network.dragging(self, goal: Size, times: [Int], sources: [List<Size>]) -> List<Bool> {
  proved require goal < @recorded.size and @fits_the_record(times) and @is_late_enough(times)
  proved require @are_tight_sources(sources, times)
  claim result.size == times.size and every point, is_found in result {
    if @is_open(point) { is_found == @drags(times, point, goal) }
  }

  var is_found = List.filled(times.size, false), to_visit: List<Size> = [goal]
  is_found[goal] = true
  while to_visit.pop() is some(point) {
    invariant is_found.size == times.size and is_found[goal]
    invariant every it in to_visit { it < times.size and is_found[it] }

    // Each point that's found drags the goal, and once it's visited, its sources are found too.
    invariant every it, found in is_found {
      if found {
        @drags(times, it, goal)
          and (to_visit.has(it) or every from in sources[it] { is_found[from] })
      }
    }

    for done, from in sources[point] {
      invariant every it, found in is_found {
        if found { @drags(times, it, goal) }
      }

      invariant every at in 0..done { is_found[sources[point][at]] }
      invariant every it, found in is_found {
        if found and it != point and not to_visit.has(it) {
          every other in sources[it] { is_found[other] }
        }
      }

      if not is_found[from] {
        is_found[from] = true
        to_visit.push(from)
      }
    }
  }

  // All the other open points could slip by a minute together, and leave the goal where it is.
  spec slipped = Times {
    at: range_list(0, times.size)
      .map(it => times[it] + if is_found[it] or not @is_open(it) { 0 } else { 1 }),
  }

  prove every link in @links {
    if @is_tight(link, times) and is_found[link.to] { is_found[link.from] }
  }

  prove @is_a_slip(times, slipped.at) and not slipped.is_after(times, goal)

  // So no point that wasn't found drags the goal.
  prove every it, found in is_found {
    if @is_open(it) and not found { slipped.is_after(times, it) }
  }

  is_found
}
