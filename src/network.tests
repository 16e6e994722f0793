type SmallPoint = Int where 0 <= it < 5
type SmallTime = Int where -9 <= it <= 9
data Sketch { recorded: [SmallTime?; 4], links: List<(SmallPoint, SmallPoint, SmallTime)> }

fn Sketch.network(self) -> Network {
  var recorded: List<Int?> = [some(0)]
  for time in @recorded { recorded.push(time.map(it => Int(it))) }
  links = @links.map(((from, to, minutes)) => Link { from, to, minutes, reason: :min_gap })
  Network { now: 2, recorded, links }
}

// The most minutes that any chain of links puts between each two points, passing through open
// points only. This is the Floyd-Warshall algorithm, which has nothing in common with the code's.
fn longest_chains(network: Network) -> List<List<Int?>> {
  size = network.recorded.size
  var longest = List.filled(size, List<Int?>.filled(size, none))
  for link in network.links { lengthen(edit longest[link.from][link.to], link.minutes) }
  for middle in 0..size {
    if network.recorded[middle] is not none { continue }
    for from in 0..size {
      for to in 0..size {
        minutes = (longest[from][middle] else continue) + (longest[middle][to] else continue)
        lengthen(edit longest[from][to], minutes)
      }
    }
  }

  longest
}

fn lengthen(edit longest: Int?, minutes: Int) { longest = max(longest else minutes, minutes) }

test "earliest times and deadlines agree with a table of all chains" (sketch: Sketch) {
  network = sketch.network()
  longest = longest_chains(network)
  var is_circular = false
  for point, recorded in network.recorded {
    if recorded is none and (longest[point][point] else 0) > 0 { is_circular = true }
  }

  if is_circular {
    expect network.earliest() fails Conflict { .. }
    return
  }

  (earliest, deadlines) = (network.earliest().times, network.deadlines())
  for point, recorded in network.recorded {
    var floors: List<Int> = [network.now], ceilings = List<Int>()
    for other, time in network.recorded {
      if longest[other][point] is some(minutes) { floors.push((time else network.now) + minutes) }
      if longest[point][other] is some(minutes) and time is some(limit) {
        ceilings.push(limit - minutes)
      }
    }

    expect some(earliest[point]) == (recorded else floors.max())
    expect deadlines[point] == (recorded else ceilings.min())
  }
}

test "a chain through every point is followed to its end, whichever way its links are listed" {
  var links = [Link { from: origin, to: 1, minutes: 100, reason: :earliest }] + List<Link>()
  for from in 1..50 {
    links.push(Link { from, to: from + 1, minutes: 1, reason: :min_gap })
  }

  links.push(Link { from: 50, to: origin, minutes: -200, reason: :latest })
  if each(false, true) { links.reverse() }

  var recorded = List<Int?>.filled(51, none)
  recorded[origin] = 0
  network = Network { now: 0, recorded, links }
  expect network.earliest().times[50] == 149
  expect network.deadlines()[1] == 151
}

fn conflicts_in(network: Network) -> List<Conflict> {
  earliest = network.earliest() catch circle { return [circle] }
  network.overshoots(earliest.times).map(limit => network.conflict_at(limit, earliest))
}

// Tries every timetable of two open points, which have to fall within these bounds if they can.
fn is_possible(network: Network) -> Bool {
  for first in 2..=40 {
    for second in 2..=40 {
      times = [0, network.recorded[1] else 0, network.recorded[2] else 0, first, second]
      is_met = network.links.all(link => {
        max(link.from, link.to) < 3 or times[link.to] - times[link.from] >= link.minutes
      })

      if is_met { return true }
    }
  }

  false
}

test "a conflict is found just when no timetable works" (sketch: Sketch, past: [SmallTime; 2]) {
  network = Sketch { ..sketch, recorded: [some(past[0]), some(past[1]), none, none] }.network()
  expect conflicts_in(network).is_empty() == is_possible(network)
}

test "any network's conflicts pass their check" (sketch: Sketch) {
  for conflict in conflicts_in(sketch.network()) { expect conflict.short_by > 0 }
}

test "the worst conflict comes first, and runs from its earliest bound to its latest" {
  wait = Link { from: 1, to: 2, minutes: 30, reason: :min_gap }
  curfew = Link { from: 2, to: origin, minutes: -110, reason: :latest }
  links = [Link { from: 2, to: origin, minutes: -129, reason: :latest }, curfew, wait]
  conflicts = conflicts_in(Network { now: 105, recorded: [some(0), some(100), none], links })
  expect conflicts.map(conflict => conflict.short_by) == [20, 1]
  expect conflicts[0].chain
    == [Link { from: origin, to: 1, minutes: 100, reason: :recorded }, wait, curfew]
}
