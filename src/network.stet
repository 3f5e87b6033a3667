// A street map, indexed for searching.
//
// With turn bans, the quickest way to a junction isn't always the start of the quickest way past
// it. So a search visits arrivals and not junctions. Each way into a junction that has a banned
// turn is an arrival of its own, and all the other ways in share one.
import ./streets { Junction, Leg, StreetId, StreetMap, Turn }

// Arrival number j is the shared one at junction j, where a trip from j starts.
pub type ArrivalId = u32

// `street` is the way in, or none if every turn is allowed.
pub data Arrival { junction: Junction, street: StreetId? }

// A way out of a junction.
pub data Exit { street: StreetId, seconds: u32, arrival: ArrivalId }

pub type Network {
  pub readonly map: StreetMap,
  pub readonly arrivals: List<Arrival>,
  pub readonly exits: List<List<Exit>>,  // for each junction
}

pub fn Network.new(take map: StreetMap) -> Network {
  var restricted = Set<(StreetId, Junction)>()
  for turn in map.bans { restricted.add((turn.from, turn.via)) }

  var arrivals = List.filled_by(map.junction_count, j => Arrival { junction: u32(j), street: none })
  var exits = List.filled(map.junction_count, List<Exit>())
  for leg in legs_of(map) {
    var arrival = leg.to
    if restricted.has((leg.street, leg.to)) {
      arrival = u32(arrivals.size)
      arrivals.push(Arrival { junction: leg.to, street: leg.street })
    }

    seconds = map.streets[leg.street].seconds
    exits[leg.from].push(Exit { street: leg.street, seconds, arrival })
  }

  Network { map, arrivals, exits }
}

// Each direction in which a street may be driven.
fn legs_of(map: StreetMap) -> List<Leg> {
  var legs = List<Leg>()
  for id, street in map.streets {
    legs.push(Leg { street: u32(id), from: street.from, to: street.to })
    if not street.is_one_way {
      legs.push(Leg { street: u32(id), from: street.to, to: street.from })
    }
  }

  legs
}

pub fn Arrival.may_turn(self, map: StreetMap, onto: StreetId) -> Bool {
  from = @street else return true
  not map.bans.has(Turn { from, via: @junction, onto })
}
