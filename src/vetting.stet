// Drives a route over the map as it was loaded, so that the code that found it needn't be trusted.
import ./conditions { Conditions }
import ./driving { can_drive, can_follow, is_route, total_seconds }
import ./streets { Junction, Leg, Start, StreetMap, Turn, way_along }

// The time that these legs take, or none if they aren't a legal route from that start to the
// junction.
pub fn time_along(
  map: StreetMap,
  conditions: Conditions,
  from: Start,
  to: Junction,
  legs: [Leg],
) -> Int? {
  claim (result is not none) == is_route(map, conditions, from, to, legs)
  claim if result is some(seconds) { seconds == total_seconds(map, conditions, legs) }

  if from is :along(first) and legs.first() != first { return none }
  var at = from.junction(), seconds = 0
  for i, leg in legs {
    invariant is_route(map, conditions, :at(from.junction()), at, legs[..i])
      and seconds == total_seconds(map, conditions, legs[..i])

    street = try map.streets.get(leg.street)
    is_forward = (leg.from == street.from) & (leg.to == street.to)
    is_backward = (leg.from == street.to) & (leg.to == street.from) & (not street.is_one_way)
    if leg.from != at or not (is_forward | is_backward) or conditions.closed.has(leg.street) {
      return none
    }

    if i > 0 and map.forbids(Turn { from: legs[i - 1].street, via: at, onto: leg.street }) {
      return none
    }

    at = leg.to
    seconds += conditions.traffic.reported(way_along(leg.street, leg.from, leg.to))
      else street.seconds
  }

  if at == to { seconds } else { none }
}
