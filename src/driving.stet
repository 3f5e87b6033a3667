// The rules of the road, in terms of the map as it was loaded and its conditions. Only claims use
// them.
import ./conditions { Conditions }
import ./streets { Junction, Leg, Start, StreetMap, Turn, exit_count_at, way_along }

// The leg follows a street from end to end, and not against a one-way street.
pub spec fn can_drive(map: StreetMap, leg: Leg) -> Bool {
  if leg.street >= map.streets.size { return false }
  street = map.streets[leg.street]
  (leg.from == street.from and leg.to == street.to)
    or (leg.from == street.to and leg.to == street.from and not street.is_one_way)
}

// A dead end is a junction that at most one street can be driven away from.
pub spec fn is_banned(map: StreetMap, turn: Turn) -> Bool {
  map.bans.has(turn)
    or (map.bans_u_turns and turn.from == turn.onto and exit_count_at(map.streets, turn.via) > 1)
}

// The second leg starts where the first ends, and the turn between them isn't banned.
pub spec fn can_follow(map: StreetMap, first: Leg, second: Leg) -> Bool {
  first.to == second.from
    and not is_banned(map, Turn { from: first.street, via: first.to, onto: second.street })
}

pub spec fn can_begin(start: Start, leg: Leg) -> Bool {
  match start {
    :at(junction) => leg.from == junction
    :along(first) => leg == first
  }
}

pub spec fn is_route(
  map: StreetMap,
  conditions: Conditions,
  from: Start,
  to: Junction,
  legs: [Leg],
) -> Bool {
  if legs.size == 0 { return from == :at(to) }
  can_begin(from, legs[0])
    and legs[legs.size - 1].to == to
    and (every i in 0..legs.size {
      can_drive(map, legs[i]) and not conditions.closed.has(legs[i].street)
    })
    and (every i in 1..legs.size { can_follow(map, legs[i - 1], legs[i]) })
}

pub spec fn leg_seconds(map: StreetMap, conditions: Conditions, leg: Leg) -> Int {
  claim result >= 0

  if leg.street >= map.streets.size { return 0 }
  conditions.traffic.reported(way_along(leg.street, leg.from, leg.to))
    else map.streets[leg.street].seconds
}

pub spec fn total_seconds(map: StreetMap, conditions: Conditions, legs: [Leg]) -> Int {
  claim result >= 0

  legs.sum(leg => leg_seconds(map, conditions, leg))
}

// The legs are a route, and take exactly this long.
pub spec fn is_timed_route(
  map: StreetMap,
  conditions: Conditions,
  from: Start,
  to: Junction,
  legs: [Leg],
  seconds: Int,
) -> Bool {
  is_route(map, conditions, from, to, legs) and seconds == total_seconds(map, conditions, legs)
}

// Any legs at all, however many.
pub spec data Walk { legs: List<Leg> }

pub spec fn no_route_exists(
  map: StreetMap,
  conditions: Conditions,
  from: Start,
  to: Junction,
) -> Bool {
  every walk: Walk { not is_route(map, conditions, from, to, walk.legs) }
}

// Some route takes this long, and none is quicker.
pub spec fn is_best_time(
  map: StreetMap,
  conditions: Conditions,
  from: Start,
  to: Junction,
  seconds: Int,
) -> Bool {
  (any walk: Walk {
    is_route(map, conditions, from, to, walk.legs)
      and total_seconds(map, conditions, walk.legs) == seconds
  })
    and every walk: Walk {
      if is_route(map, conditions, from, to, walk.legs) {
        seconds <= total_seconds(map, conditions, walk.legs)
      }
    }
}

pub spec fn is_travel_time(
  map: StreetMap,
  conditions: Conditions,
  from: Start,
  to: Junction,
  time: Int?,
) -> Bool {
  seconds = time else return no_route_exists(map, conditions, from, to)
  is_best_time(map, conditions, from, to, seconds)
}
