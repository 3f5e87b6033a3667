// A street map, indexed for searching.
//
// With turn bans, the quickest way to a junction isn't always the start of the quickest way past
// it. So a search visits arrivals and not junctions. Each way into a junction that has a banned
// turn is an arrival of its own, and all the other ways in share one.
import ./driving { can_drive, is_banned }
import ./streets { Junction, Leg, StreetId, StreetMap, Turn, WayId, way_along }

// Arrival number j is the shared one at junction j, where a trip from j starts.
pub type ArrivalId = u32

// `street` is the way in, or none if every turn is allowed.
pub data Arrival { junction: Junction, street: StreetId? }

// A way out of a junction, and its loaded time.
pub data Exit { way: WayId, seconds: u32, arrival: ArrivalId }

pub inline fn Exit.street(self) -> StreetId { @way / 2 }

pub type Network {
  pub readonly map: StreetMap,
  pub readonly arrivals: List<Arrival>,
  pub readonly exits: List<List<Exit>>,  // for each junction
}
  claim is_index(@map, @arrivals, @exits)
  // No way of driving a street is left out.
  claim every leg: Leg {
    if can_drive(@map, leg) { has_exit_for(@arrivals, @exits, leg) }
  }

// Each junction has its shared arrival, and every exit stands for a leg that may be driven.
pub spec fn is_index(map: StreetMap, arrivals: [Arrival], exits: [List<Exit>]) -> Bool {
  exits.size == map.junction_count <= arrivals.size
    and (every j in 0..exits.size { arrivals[j].junction == j and arrivals[j].street is none })
    and (every arrival in arrivals { arrival.junction < exits.size })
    and every j in 0..exits.size {
      every exit in exits[j] { is_true_exit(map, arrivals, arrivals[j].junction, exit) }
    }
}

pub spec fn is_true_exit(map: StreetMap, arrivals: [Arrival], from: Junction, exit: Exit) -> Bool {
  if exit.arrival >= arrivals.size { return false }
  leg = Leg { street: exit.street(), from, to: arrivals[exit.arrival].junction }
  can_drive(map, leg)
    and exit.way == way_along(leg.street, leg.from, leg.to)
    and exit.seconds == map.streets[leg.street].seconds
    and arrivals[exit.arrival].stands_for(map, exit.street())
}

// The arrival allows the same turns as coming in by this street does.
pub spec fn Arrival.stands_for(self, map: StreetMap, street: StreetId) -> Bool {
  if @street is some(own) { return own == street }
  every onto: StreetId {
    not is_banned(map, Turn { from: street, via: @junction, onto })
  }
}

pub spec fn has_exit_for(arrivals: [Arrival], exits: [List<Exit>], leg: Leg) -> Bool {
  leg.from < exits.size and any exit in exits[leg.from] {
    exit.street() == leg.street
      and exit.arrival < arrivals.size
      and arrivals[exit.arrival].junction == leg.to
  }
}

pub fn Network.new(take map: StreetMap) -> Network {
  claim identical(result.map, old map)

  restricted = restricted_ways_in(map)
  var arrivals = List.filled_by(map.junction_count, j => Arrival { junction: u32(j), street: none })
  var exits = List.filled(map.junction_count, List<Exit>())
  legs = legs_of(map)
  for done, leg in legs {
    invariant every i in 0..done { has_exit_for(arrivals, exits, legs[i]) }

    var arrival = leg.to
    if map.bans_u_turns_at(leg.to) or restricted.has((leg.street, leg.to)) {
      arrival = u32(arrivals.size)
      arrivals.push(Arrival { junction: leg.to, street: leg.street })
    }

    way = way_along(leg.street, leg.from, leg.to)
    exit = Exit { way, seconds: map.streets[leg.street].seconds, arrival }

    // A way in only shares the junction's arrival if no turn from it is banned.
    prove is_true_exit(map, arrivals, leg.from, exit)
    exits[leg.from].push(exit)
    prove has_exit_for(arrivals, exits, leg)
  }

  Network { map, arrivals, exits }
}

// The ways into a junction that some ban is from.
fn restricted_ways_in(map: StreetMap) -> Set<(StreetId, Junction)> {
  claim every turn: Turn {
    if map.bans.has(turn) { result.has((turn.from, turn.via)) }
  }

  var restricted = Set<(StreetId, Junction)>()
  for turn in map.bans { restricted.add((turn.from, turn.via)) }
  restricted
}

// Each direction in which a street may be driven.
fn legs_of(map: StreetMap) -> List<Leg> {
  claim every leg in result { can_drive(map, leg) }
  claim every leg: Leg {
    if can_drive(map, leg) { result.has(leg) }
  }

  var legs = List<Leg>()
  for id, street in map.streets {
    legs.push(Leg { street: u32(id), from: street.from, to: street.to })
    if not street.is_one_way {
      legs.push(Leg { street: u32(id), from: street.to, to: street.from })
    }
  }

  legs
}

pub fn Arrival.may_turn(self, map: StreetMap, onto: StreetId) -> Bool {
  from = @street else return true
  not map.forbids(Turn { from, via: @junction, onto })
}
