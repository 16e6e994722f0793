type SmallPoint = Int where 0 <= it < 5
type SmallTime = Int where -9 <= it <= 9
data Sketch { recorded: [SmallTime?; 4], links: List<(SmallPoint, SmallPoint, SmallTime)> }

fn Sketch.network(self) -> Network {
  var recorded: List<Int?> = [some(0)]
  for time in @recorded { recorded.push(time.map(it => Int(it))) }
  links = @links.map(((from, to, minutes)) => Link { from, to, minutes, reason: :min_gap })
  Network { now: 2, recorded, links }
}

// The most minutes that any chain of links puts between each two points, passing through open
// points only. This is the Floyd-Warshall algorithm, which has nothing in common with the code's.
fn longest_chains(network: Network) -> List<List<Int?>> {
  size = network.recorded.size
  var longest = List.filled(size, List<Int?>.filled(size, none))
  for link in network.links { lengthen(edit longest[link.from][link.to], link.minutes) }
  for middle in 0..size {
    if network.recorded[middle] is not none { continue }
    for from in 0..size {
      for to in 0..size {
        minutes = (longest[from][middle] else continue) + (longest[middle][to] else continue)
        lengthen(edit longest[from][to], minutes)
      }
    }
  }

  longest
}

fn lengthen(edit longest: Int?, minutes: Int) { longest = max(longest else minutes, minutes) }

test "earliest and latest times agree with a table of all chains" (sketch: Sketch) {
  network = sketch.network()
  longest = longest_chains(network)
  var is_circular = false
  for point, recorded in network.recorded {
    if recorded is none and (longest[point][point] else 0) > 0 { is_circular = true }
  }

  if is_circular {
    expect network.earliest() fails Circular { .. }
    return
  }

  (earliest, latest) = (network.earliest().times, network.latest())
  for point, recorded in network.recorded {
    var floors: List<Int> = [network.now], ceilings = List<Int>()
    for other, time in network.recorded {
      if longest[other][point] is some(minutes) { floors.push((time else network.now) + minutes) }
      if longest[point][other] is some(minutes) and time is some(limit) {
        ceilings.push(limit - minutes)
      }
    }

    expect some(earliest[point]) == (recorded else floors.max())
    expect latest[point] == (recorded else ceilings.min())
  }
}

test "a chain through every point settles, whichever way its links are listed" {
  var links = [Link { from: origin, to: 1, minutes: 100, reason: :earliest }] + List<Link>()
  for from in 1..50 {
    links.push(Link { from, to: from + 1, minutes: 1, reason: :min_gap })
  }

  links.push(Link { from: 50, to: origin, minutes: -200, reason: :latest })
  if each(false, true) { links.reverse() }

  var recorded = List<Int?>.filled(51, none)
  recorded[origin] = 0
  network = Network { now: 0, recorded, links }
  expect network.earliest().times[50] == 149
  expect network.latest()[1] == 151
}
