// Finds quickest routes, by Dijkstra's algorithm over a network's arrivals.
part proofs/search

import ./conditions { Conditions }
import ./driving {
  Walk, can_drive, is_banned, is_best_time, is_route, is_travel_time, leg_seconds, no_route_exists,
  total_seconds,
}
import ./network { Arrival, ArrivalId, Exit, Network, has_exit_for, is_true_exit }
import ./sparse { SparseList }
import ./streets { Junction, Leg, Start, StreetId, Turn }

pub data Route { seconds: Int, legs: List<Leg> }

// The quickest route that keeps off the closed streets, if there is one.
pub fn trip(net: Network, conditions: Conditions, from: Start, to: Junction) -> Route? {
  require net.map.has_junction(from.junction()), net.map.has_junction(to)

  claim is_travel_time(net.map, conditions, from, to, result?.seconds)
  claim if result is some(route) {
    is_route(net.map, conditions, from, to, route.legs)
      and route.seconds == total_seconds(net.map, conditions, route.legs)
  }

  // What would harm a driver, said without the help of driving.stet.
  claim if result is some(route) {
    every i, leg in route.legs {
      street = net.map.streets[leg.street]
      not conditions.closed.has(leg.street)
        and not (street.is_one_way and leg.to != street.to)
        and not (i > 0 and net.map.bans.has(Turn {
          from: route.legs[i - 1].street,
          via: leg.from,
          onto: leg.street,
        }))
    }
  }

  if from is :along(leg) and conditions.closed.has(leg.street) { return none }
  var search = Search(net, conditions, from)
  arrival = try search.reach(to)
  legs = search.legs_to(arrival)
  Route { seconds: search.labels.at(arrival).seconds, legs }
}

// The time to each target, from a single search that goes no further than the last of them.
pub fn row(
  net: Network,
  conditions: Conditions,
  from: Junction,
  targets: [Junction],
) -> List<Int?> {
  require net.map.has_junction(from), targets.all(to => net.map.has_junction(to))

  claim result.size == targets.size
  claim every i in 0..targets.size {
    is_travel_time(net.map, conditions, :at(from), targets[i], result[i])
  }

  var search = Search(net, conditions, :at(from)), times = List<Int?>()
  for to in targets {
    // Each target picks the search up where the last one left it.
    invariant search.is_sound()

    arrival = search.reach(to)
    times.push(arrival.map(id => search.labels.at(id).seconds))
  }

  times
}

// A table entry equals the time of the single trip, and is blank just when the trip has no route.
pub proof fn entry_is_trip_time(
  net: Network,
  conditions: Conditions,
  from: Junction,
  targets: [Junction],
  column: Size,
) {
  require net.map.has_junction(from), targets.all(to => net.map.has_junction(to))
  require column < targets.size

  claim if row(net, conditions, from, targets) returns times {
    if trip(net, conditions, :at(from), targets[column]) returns route {
      times[column] == route?.seconds
    }
  }
}

const unreached = Int.max_value()

type Time = Int where it >= 0

// The quickest way to an arrival that has been found so far, and its last step.
data Label { seconds: Time = unreached, previous: ArrivalId = 0, street: StreetId = 0 }

data Visit { seconds: Size, arrival: ArrivalId }

fn is_earlier(a: Visit, b: Visit) -> Bool { a.seconds < b.seconds }

type Search {
  net: read Network,
  conditions: read Conditions,
  start: Start,
  origin: ArrivalId,                 // where the start leaves a driver
  labels: SparseList<Label>,         // for each arrival
  earliest: SparseList<ArrivalId?>,  // for each junction, the first of its arrivals to be visited
  queue: Heap<Visit>,
}

fn Search.new(net: read Network, conditions: read Conditions, start: Start) -> Search {
  require net.map.has_junction(start.junction())
  proved require if start is :along(leg) { not conditions.closed.has(leg.street) }
  claim result.is_sound()
  claim identical(result.net, net)
    and identical(result.conditions, conditions)
    and result.start == start

  first = first_visit(net, conditions, start)

  var labels = SparseList(net.arrivals.size, Label {}), queue = Heap<Visit>()
  labels.set(first.arrival, Label { seconds: first.seconds })
  queue.push(first, is_earlier)
  earliest = SparseList<ArrivalId?>(net.map.junction_count, none)
  Search { net, conditions, start, origin: first.arrival, labels, earliest, queue }
}

fn first_visit(net: Network, conditions: Conditions, start: Start) -> Visit {
  :along(leg) = start else return Visit { seconds: 0, arrival: start.junction() }
  exit = net.exits[leg.from].first_where(
    it => it.street() == leg.street and net.arrivals[it.arrival].junction == leg.to
  ) else panic("a trip's first leg can be driven")
  Visit { seconds: conditions.traffic.reported(exit.way) else exit.seconds, arrival: exit.arrival }
}

// Carries the search on until it gets to a junction, and returns the earliest arrival there.
fn Search.reach(edit self, junction: Junction) -> ArrivalId? {
  proved require @is_sound() and junction < @net.map.junction_count
  claim @is_sound() and @continues(old self)
  claim if result is some(id) {
    @is_earliest(id, junction) and is_best_time(@net.map, @conditions, @start, junction, @time(id))
  } else {
    no_route_exists(@net.map, @conditions, @start, junction)
  }

  loop {
    if @earliest.at(junction) is some(arrival) { return arrival }

    if @queue.is_empty() {
      proof unvisited_is_beyond_queue(self, junction)
      return none
    }

    @visit_next()
  }
}

fn Search.visit_next(edit self) {
  proved require @is_sound() and @queue.size > 0
  claim @is_sound() and @continues(old self)

  visit = @pop_visit()

  // A visit stays in the queue when a quicker way to its arrival turns up.
  if visit.seconds > @labels.at(visit.arrival).seconds { return }

  junction = @net.arrivals[visit.arrival].junction
  if @earliest.at(junction) is none {
    prove @is_earliest(visit.arrival, junction) by { unvisited_is_beyond_queue(old self, junction) }
    @earliest.set(junction, visit.arrival)
  }

  exits = @net.exits[junction]
  for done, exit in exits {
    invariant @is_sound_except(visit.arrival) and @continues(old self)
    invariant @time(visit.arrival) == visit.seconds and @earliest.item(junction) is not none
    invariant every i in 0..done { @has_tried(visit.arrival, exits[i]) }

    @try_exit(visit, exit)
  }
}

fn Search.pop_visit(edit self) -> Visit {
  proved require @is_sound() and @queue.size > 0
  claim identical(self, Search { ..old self, queue: @queue })
  claim result.arrival < @net.arrivals.size and @time(result.arrival) <= result.seconds
  claim every visit in (old @queue).items() { result.seconds <= visit.seconds }
  claim @is_sound_except(result.arrival)
  claim if @time(result.arrival) < result.seconds { @is_sound() }

  @queue.pop(is_earlier) else panic("the queue isn't empty")
}

inline fn Search.exit_seconds(self, exit: Exit) -> u32 {
  @conditions.traffic.reported(exit.way) else exit.seconds
}

fn Search.try_exit(edit self, visit: Visit, exit: Exit) {
  proved require @is_sound_except(visit.arrival) and visit.arrival < @net.arrivals.size
  proved require @time(visit.arrival) == visit.seconds
  proved require is_true_exit(@net.map, @net.arrivals, @net.arrivals[visit.arrival].junction, exit)
  claim @continues(old self) and identical(@earliest, old @earliest)
  claim every id in 0..@net.arrivals.size { @time(id) <= (old self).time(id) }
  claim @time(visit.arrival) == visit.seconds and @has_tried(visit.arrival, exit)
  claim @is_sound_except(visit.arrival)

  seconds: Size = visit.seconds + @exit_seconds(exit)
  if seconds >= @labels.at(exit.arrival).seconds or @conditions.closed.has(exit.street()) { return }
  if not @net.arrivals[visit.arrival].may_turn(@net.map, exit.street()) { return }

  proof step_extends_route(
    @net,
    @conditions,
    @start,
    visit.arrival,
    exit.street(),
    exit.arrival,
    visit.seconds,
  )
  @labels.set(exit.arrival, Label { seconds, previous: visit.arrival, street: exit.street() })
  @queue.push(Visit { seconds, arrival: exit.arrival }, is_earlier)
  prove every id in 0..@net.arrivals.size { @time(id) <= (old self).time(id) }
  prove every other in (old @queue).items() { @queue.items().has(other) }
  prove @is_queued(exit.arrival)
  prove @has_true_queue()
  prove @points_back(exit.arrival)
  prove @has_true_labels()
  prove @has_true_earliest()
}

fn Search.legs_to(self, end: ArrivalId) -> List<Leg> {
  proved require @has_true_labels() and end < @net.arrivals.size and @time(end) != unreached
  claim is_route(@net.map, @conditions, @start, @net.arrivals[end].junction, result)
  claim total_seconds(@net.map, @conditions, result) <= @time(end)

  var backward = List<Leg>(), at = end
  while at != @origin {
    invariant is_route(
      @net.map,
      @conditions,
      :at(@net.arrivals[at].junction),
      @net.arrivals[end].junction,
      backward.reversed(),
    )
    invariant @time(at) + total_seconds(@net.map, @conditions, backward.reversed()) <= @time(end)
    invariant if backward.last() is some(next) {
      may_enter(@net, @conditions, @net.arrivals[at], next.street)
    }

    prove @points_back(at)
    Label { previous, street, .. } = @labels.at(at)
    leg = Leg { street, from: @net.arrivals[previous].junction, to: @net.arrivals[at].junction }
    spec rest = backward.reversed()
    backward.push(leg)
    prove backward.reversed() == [leg] + rest
    at = previous
  }

  if @start is :along(first) { backward.push(first) }
  backward.reversed()
}
