// A street network as the app describes it.
import bitset { BitSet }
import ./drafts { LineFault }
import ./driving { can_begin, can_drive, is_banned }

pub const max_junctions = 2_000_000
pub const max_streets = 4_000_000
pub const max_bans = 1_000_000

// A search may try every turn at a junction, so its work there grows as the square of this.
pub const max_streets_at_junction = 64

// Junctions are numbered from 0, and so are streets, in the order that they were added.
pub type Junction = u32
pub type StreetId = u32

pub data Street { from: Junction, to: Junction, seconds: u32, is_one_way: Bool }

pub fn Street.touches(self, junction: Junction) -> Bool { @from == junction or @to == junction }

// Whether it can be driven away from the junction.
pub fn Street.leaves(self, junction: Junction) -> Bool {
  @from == junction or (@to == junction and not @is_one_way)
}

// A street in one direction. Street s has the way 2s + 1 toward its lower-numbered end, and
// otherwise 2s, so one from a junction to itself has just that.
pub type WayId = u32

pub inline fn way_along(street: StreetId, from: Junction, to: Junction) -> WayId {
  require street < 1 << 31

  2 * street + u32(to < from)
}

// Arriving at `via` along one street, and leaving along another. In a U-turn they're the same.
pub data Turn { from: StreetId, via: Junction, onto: StreetId }

pub type StreetMap {
  pub readonly junction_count: Size,
  pub readonly streets: List<Street> = [],
  pub readonly bans: Set<Turn> = Set(),
  pub readonly bans_u_turns: Bool = false,         // as well as `bans`, except at dead ends
  pub readonly street_counts: List<u8>,            // for each junction
  pub readonly exit_counts: List<u8>,              // just the streets that leave it
  pub readonly restricted: BitSet = BitSet.new(),  // the streets that some ban is from
}
  claim every street in @streets {
    street.from < @junction_count and street.to < @junction_count
  }
  claim @junction_count <= max_junctions and @streets.size <= max_streets and @bans.size <= max_bans
  // The counts are true, and no junction is too crowded.
  claim @street_counts.size == @junction_count and every junction in 0..@junction_count {
    @street_counts[junction] == count_at(@streets, junction) <= max_streets_at_junction
  }
  claim @exit_counts.size == @junction_count and every junction in 0..@junction_count {
    @exit_counts[junction] == exit_count_at(@streets, junction)
  }
  claim every turn: Turn {
    if @bans.has(turn) { @restricted.has(turn.from) }
  }

pub spec fn count_at(streets: [Street], junction: Int) -> Int {
  streets.count(street => street.from == junction or street.to == junction)
}

pub spec fn exit_count_at(streets: [Street], junction: Int) -> Int {
  streets.count(it => it.from == junction or (it.to == junction and not it.is_one_way))
}

pub fn StreetMap.new(junction_count: Size) -> StreetMap {
  claim succeeds == (junction_count <= max_junctions)
  claim if succeeds {
    result.junction_count == junction_count
      and result.streets.size == 0
      and result.bans.size == 0
      and not result.bans_u_turns
  }

  if junction_count > max_junctions { fail LineFault.too_large }
  counts = List.filled(junction_count, u8(0))
  StreetMap { junction_count, street_counts: counts, exit_counts: counts }
}

pub fn StreetMap.has_junction(self, junction: Junction) -> Bool { junction < @junction_count }

pub fn StreetMap.has_street(self, street: StreetId) -> Bool { street < @streets.size }

// None if the street can't be driven toward that junction.
pub inline fn StreetMap.way_toward(self, id: StreetId, to: Junction) -> WayId? {
  require @has_street(id)
  claim every from: Junction {
    if can_drive(self, Leg { street: id, from, to }) { result == way_along(id, from, to) }
  }

  claim if result is not none {
    any from in [@streets[id].from, @streets[id].to] {
      can_drive(self, Leg { street: id, from, to })
    }
  }

  street = @streets[id]
  if to == street.to { return way_along(id, street.from, to) }
  if to == street.from and not street.is_one_way { way_along(id, street.to, to) } else { none }
}

pub fn StreetMap.add_street(edit self, street: Street) {
  // The street gets the next number, and nothing else changes.
  claim if succeeds { @streets == old @streets + [street] } else { identical(self, old self) }
  claim @junction_count == old @junction_count and identical(@bans, old @bans)
  claim @bans_u_turns == old @bans_u_turns
  claim succeeds
    == (old @streets.size < max_streets and every end in [street.from, street.to] {
      end < @junction_count and count_at(old @streets, end) < max_streets_at_junction
    })

  ends = [street.from, street.to]
  if not ends.all(end => @has_junction(end)) { fail LineFault.no_such_junction }
  is_crowded = ends.any(end => @street_counts[end] >= max_streets_at_junction)
  if is_crowded or @streets.size >= max_streets { fail LineFault.too_large }

  @streets.push(street)
  @street_counts[street.from] += 1
  @exit_counts[street.from] += 1
  if street.to != street.from {
    @street_counts[street.to] += 1
    if not street.is_one_way { @exit_counts[street.to] += 1 }
  }
}

pub fn StreetMap.ban(edit self, turn: Turn) {
  // Just this turn is banned, and nothing else changes.
  claim if succeeds { @bans.has(turn) and @bans.has_all(old @bans) }
  claim every other: Turn { other == turn or @bans.has(other) == (old @bans).has(other) }
  claim @junction_count == old @junction_count and @streets == old @streets
  claim @bans_u_turns == old @bans_u_turns
  claim if fails { identical(self, old self) }
  claim succeeds
    == ((old @bans.size < max_bans or (old @bans).has(turn))
      and every id in [turn.from, turn.onto] {
        id < @streets.size and @streets[id].touches(turn.via)
      })

  if not @has_junction(turn.via) { fail LineFault.no_such_junction }
  for street in [turn.from, turn.onto] {
    if not @has_street(street) { fail LineFault.no_such_street }
    if not @streets[street].touches(turn.via) { fail LineFault.streets_do_not_meet }
  }

  if @bans.size >= max_bans and not @bans.has(turn) { fail LineFault.too_large }
  @bans.add(turn)
  @restricted.add(turn.from)
}

// This covers the streets that are added later too.
pub fn StreetMap.ban_u_turns(edit self) {
  claim @bans_u_turns and identical(@bans, old @bans)
  claim @junction_count == old @junction_count and @streets == old @streets

  @bans_u_turns = true
}

pub inline fn StreetMap.bans_u_turns_at(self, junction: Junction) -> Bool {
  claim result == (@bans_u_turns and exit_count_at(@streets, junction) > 1)

  @bans_u_turns and @exit_counts[junction] > 1
}

// Few streets are restricted, so this seldom has to look among the bans.
pub inline fn StreetMap.forbids(self, turn: Turn) -> Bool {
  claim result == is_banned(self, turn)

  // Only a `ban` can take away a driver's last way out of a junction.
  claim if result and not @bans.has(turn) {
    any id in 0..@streets.size { id != turn.onto and @streets[id].leaves(turn.via) }
  }

  (turn.from == turn.onto and @bans_u_turns_at(turn.via))
    or (@restricted.has(turn.from) and @bans.has(turn))
}

// A step as a route's line writes it: the street, and the junction that it's driven toward.
pub data RouteStep { street: StreetId, to: Junction }

// One step of a route: the whole of a street, driven in one direction.
pub data Leg { street: StreetId, from: Junction, to: Junction }

// How a route has to begin: from a junction by any street, or with the whole of one leg.
pub type Start = at(Junction) | along(Leg)

pub fn Start.junction(self) -> Junction {
  // A route's line gives this as the junction that its first step leaves.
  claim every leg: Leg {
    if can_begin(self, leg) { leg.from == result }
  }

  match self {
    :at(junction) => junction
    :along(leg) => leg.from
  }
}
