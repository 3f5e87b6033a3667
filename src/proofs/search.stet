// Why a search's answers are right.
part of search

// The legs are a route from the start, and leave a driver with this arrival's choice of turns.
spec fn leads_to(net: Network, conditions: Conditions, start: Start, id: Int, legs: [Leg]) -> Bool {
  0 <= id < net.arrivals.size
    and is_route(net.map, conditions, start, net.arrivals[id].junction, legs)
    and if legs.size == 0 {
      id == start.junction()
    } else {
      net.arrivals[id].stands_for(net.map, legs[legs.size - 1].street)
    }
}

spec fn is_reachable(
  net: Network,
  conditions: Conditions,
  start: Start,
  id: Int,
  seconds: Int,
) -> Bool {
  opaque
  any walk: Walk {
    leads_to(net, conditions, start, id, walk.legs)
      and total_seconds(net.map, conditions, walk.legs) == seconds
  }
}

// A driver may get from one arrival to the other by this street.
spec fn is_step(
  net: Network,
  conditions: Conditions,
  from: Int,
  street: StreetId,
  to: Int,
) -> Bool {
  0 <= from < net.arrivals.size
    and 0 <= to < net.arrivals.size
    and can_drive(net.map, Leg {
      street,
      from: net.arrivals[from].junction,
      to: net.arrivals[to].junction,
    })
    and may_enter(net, conditions, net.arrivals[from], street)
    and net.arrivals[to].stands_for(net.map, street)
}

spec fn step_seconds(
  net: Network,
  conditions: Conditions,
  from: Int,
  street: StreetId,
  to: Int,
) -> Int {
  require 0 <= from < net.arrivals.size, 0 <= to < net.arrivals.size

  leg = Leg { street, from: net.arrivals[from].junction, to: net.arrivals[to].junction }
  leg_seconds(net.map, conditions, leg)
}

spec fn may_enter(net: Network, conditions: Conditions, arrival: Arrival, onto: StreetId) -> Bool {
  if conditions.closed.has(onto) { return false }
  from = arrival.street else return true
  not is_banned(net.map, Turn { from, via: arrival.junction, onto })
}

spec fn first_legs(start: Start) -> [Leg] {
  if start is :along(leg) { [leg] } else { [] }
}

spec fn Search.time(self, id: Int) -> Int { @labels.item(id).seconds }

// Each time is that of a real route, and each label points back along a step that's allowed.
spec fn Search.has_true_labels(self) -> Bool {
  @labels.size == @net.arrivals.size
    and leads_to(@net, @conditions, @start, @origin, first_legs(@start))
    and @time(@origin) == total_seconds(@net.map, @conditions, first_legs(@start)) < unreached
    and (every id in 0..@labels.size { @time(@origin) <= @time(id) })
    and (every id in 0..@labels.size {
      if @time(id) != unreached { is_reachable(@net, @conditions, @start, id, @time(id)) }
    })
    and every id in 0..@labels.size {
      if @time(id) != unreached and id != @origin { @points_back(id) }
    }
}

spec fn Search.points_back(self, id: Int) -> Bool {
  label = @labels.item(id)
  is_step(@net, @conditions, label.previous, label.street, id)
    and @time(label.previous) + step_seconds(@net, @conditions, label.previous, label.street, id)
      <= label.seconds
}

spec fn Search.has_true_queue(self) -> Bool {
  is_heap(@queue.items(), is_earlier) and every visit in @queue.items() {
    visit.arrival < @labels.size and @time(visit.arrival) <= visit.seconds
  }
}

spec fn Search.is_queued(self, id: Int) -> Bool {
  any visit in @queue.items() { visit.arrival == id and visit.seconds == @time(id) }
}

// Taking this exit from the arrival wouldn't improve on what's known.
spec fn Search.has_tried(self, id: Int, exit: Exit) -> Bool {
  require 0 <= id < @net.arrivals.size

  not may_enter(@net, @conditions, @net.arrivals[id], exit.street())
    or (@time(exit.arrival) != unreached and @time(exit.arrival) <= @time(id) + @exit_seconds(exit))
}

spec fn Search.is_accounted_for(self, id: Int) -> Bool {
  require 0 <= id < @net.arrivals.size

  junction = @net.arrivals[id].junction
  @time(id) == unreached
    or @is_queued(id)
    or (@earliest.item(junction) is not none
      and every exit in @net.exits[junction] { @has_tried(id, exit) })
}

spec fn Search.is_earliest(self, id: Int, junction: Int) -> Bool {
  0 <= id < @net.arrivals.size
    and @net.arrivals[id].junction == junction
    and @time(id) != unreached
    and every walk: Walk {
      if is_route(@net.map, @conditions, @start, @net.arrivals[id].junction, walk.legs) {
        @time(id) <= total_seconds(@net.map, @conditions, walk.legs)
      }
    }
}

spec fn Search.has_true_earliest(self) -> Bool {
  @earliest.size == @net.map.junction_count and every junction in 0..@earliest.size {
    if @earliest.item(junction) is some(id) { @is_earliest(id, junction) }
  }
}

// What holds during a visit.
spec fn Search.is_sound_except(self, visited: Int) -> Bool {
  @has_true_labels()
    and @has_true_queue()
    and @has_true_earliest()
    and every id in 0..@net.arrivals.size { id == visited or @is_accounted_for(id) }
}

// What holds between visits.
spec fn Search.is_sound(self) -> Bool { @is_sound_except(-1) }

spec fn Search.continues(self, before: Search) -> Bool {
  identical(@net, before.net)
    and identical(@conditions, before.conditions)
    and @start == before.start
}

proof fn step_extends_route(
  net: Network,
  conditions: Conditions,
  start: Start,
  from: Int,
  street: StreetId,
  to: Int,
  seconds: Int,
) {
  require is_reachable(net, conditions, start, from, seconds),
    is_step(net, conditions, from, street, to)
  claim is_reachable(
    net,
    conditions,
    start,
    to,
    seconds + step_seconds(net, conditions, from, street, to),
  )

  leg = Leg { street, from: net.arrivals[from].junction, to: net.arrivals[to].junction }
  prove every walk: Walk {
    if leads_to(net, conditions, start, from, walk.legs)
        and total_seconds(net.map, conditions, walk.legs) == seconds {
      is_reachable(
        net,
        conditions,
        start,
        to,
        seconds + step_seconds(net, conditions, from, street, to),
      )
    }
  } by {
    longer = Walk { legs: walk.legs + [leg] }
    prove leads_to(net, conditions, start, to, longer.legs)
    prove total_seconds(net.map, conditions, longer.legs)
      == seconds + step_seconds(net, conditions, from, street, to)
  }
}

// Follow a route that's quicker than everything in the queue. No arrival along it can be queued, so
// each has had its exits tried, and the search has kept up with the route to its end.
proof fn quick_route_is_known(search: Search, to: Junction, legs: [Leg]) {
  require search.is_sound(), is_route(search.net.map, search.conditions, search.start, to, legs)
  require every visit in search.queue.items() {
    total_seconds(search.net.map, search.conditions, legs) < visit.seconds
  }

  claim any id in 0..search.net.arrivals.size { search.keeps_up(id, legs) }
  decreases legs.size

  if legs.size == first_legs(search.start).size { return }

  (net, before, last) = (search.net, legs[..legs.size - 1], legs[legs.size - 1])
  prove total_seconds(net.map, search.conditions, legs)
    == total_seconds(net.map, search.conditions, before)
      + leg_seconds(net.map, search.conditions, last)
  quick_route_is_known(search, last.from, before)
  prove has_exit_for(net.arrivals, net.exits, last)
}

spec fn Search.keeps_up(self, id: Int, legs: [Leg]) -> Bool {
  leads_to(@net, @conditions, @start, id, legs)
    and @time(id) != unreached
    and @time(id) <= total_seconds(@net.map, @conditions, legs)
}

// A route to a junction that hasn't been visited takes at least as long as something in the queue.
proof fn unvisited_is_beyond_queue(search: Search, to: Junction) {
  require search.is_sound(), search.earliest.item(to) is none
  claim every walk: Walk {
    if is_route(search.net.map, search.conditions, search.start, to, walk.legs) {
      any visit in search.queue.items() {
        visit.seconds <= total_seconds(search.net.map, search.conditions, walk.legs)
      }
    }
  } by {
    if every visit in search.queue.items() {
      total_seconds(search.net.map, search.conditions, walk.legs) < visit.seconds
    } {
      quick_route_is_known(search, to, walk.legs)
    }
  }
}
