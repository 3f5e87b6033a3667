// Finds quickest routes, by Dijkstra's algorithm over a network's arrivals.
import bitset { BitSet }
import ./network { ArrivalId, Network }
import ./sparse { SparseList }
import ./streets { Junction, Leg, StreetId }

pub data Route { seconds: Int, legs: List<Leg> }

// The quickest route that keeps off the closed streets, if there is one.
pub fn trip(net: Network, closed: BitSet, from: Junction, to: Junction) -> Route? {
  require net.map.has_junction(from), net.map.has_junction(to)

  var search = Search(net, closed, from)
  arrival = try search.reach(to)
  Route { seconds: search.labels.at(arrival).seconds, legs: search.legs_to(arrival) }
}

// The time to each target, from a single search that goes no further than the last of them.
pub fn row(net: Network, closed: BitSet, from: Junction, targets: [Junction]) -> List<Int?> {
  require net.map.has_junction(from), targets.all(to => net.map.has_junction(to))

  var search = Search(net, closed, from), times = List<Int?>()
  for to in targets {
    arrival = search.reach(to)
    times.push(arrival.map(id => search.labels.at(id).seconds))
  }

  times
}

const unreached = Int.max_value()

// The quickest way to an arrival that has been found so far, and its last step.
data Label { seconds: Int = unreached, previous: ArrivalId = 0, street: StreetId = 0 }

data Visit { seconds: Int, arrival: ArrivalId }

fn is_earlier(a: Visit, b: Visit) -> Bool { a.seconds < b.seconds }

type Search {
  net: read Network,
  closed: read BitSet,
  start: Junction,
  labels: SparseList<Label>,         // for each arrival
  earliest: SparseList<ArrivalId?>,  // for each junction, the first of its arrivals to be visited
  queue: Heap<Visit>,
}

fn Search.new(net: read Network, closed: read BitSet, start: Junction) -> Search {
  var labels = SparseList(net.arrivals.size, Label {}), queue = Heap<Visit>()
  labels.set(start, Label { seconds: 0 })
  queue.push(Visit { seconds: 0, arrival: start }, is_earlier)
  earliest = SparseList<ArrivalId?>(net.map.junction_count, none)
  Search { net, closed, start, labels, earliest, queue }
}

// Carries the search on until it gets to a junction, and returns the earliest arrival there.
fn Search.reach(edit self, junction: Junction) -> ArrivalId? {
  loop {
    if @earliest.at(junction) is some(arrival) { return arrival }
    if not @visit_next() { return none }
  }
}

// Returns false if there's nothing left to visit.
fn Search.visit_next(edit self) -> Bool {
  visit = @queue.pop(is_earlier) else return false

  // A visit stays in the queue when a quicker way to its arrival turns up.
  if visit.seconds > @labels.at(visit.arrival).seconds { return true }

  arrival = @net.arrivals[visit.arrival]
  if @earliest.at(arrival.junction) is none { @earliest.set(arrival.junction, visit.arrival) }
  for exit in @net.exits[arrival.junction] {
    seconds = visit.seconds + exit.seconds
    if seconds >= @labels.at(exit.arrival).seconds { continue }
    if @closed.has(exit.street) or not arrival.may_turn(@net.map, exit.street) { continue }
    @labels.set(exit.arrival, Label { seconds, previous: visit.arrival, street: exit.street })
    @queue.push(Visit { seconds, arrival: exit.arrival }, is_earlier)
  }

  true
}

fn Search.legs_to(self, end: ArrivalId) -> List<Leg> {
  var backward = List<Leg>(), at = end
  while at != @start {
    Label { previous, street, .. } = @labels.at(at)
    backward.push(Leg {
      street,
      from: @net.arrivals[previous].junction,
      to: @net.arrivals[at].junction,
    })

    at = previous
  }

  backward.reversed()
}
