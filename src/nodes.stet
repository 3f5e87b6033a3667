// Turns a map with banned turns into a plain graph.
//
// A junction has a node for each way in from which some turn is banned, and a first node for all
// the other ways in and for setting off. A street that a cut crosses has a node too, its *gate*.
// Nodes are numbered region by region, with a region's own after those of its halves.
import ./dissection { Region }
import ./links { Links }
import ./streets { Junction, Street, StreetId, StreetMap }

pub type Node = u32

// `banned` has a bit for each of the junction's streets, in the order of its links.
data Restriction { way_in: StreetId, banned: u64 }

// For each junction, what's banned from each of its nodes but the first.
pub type Restrictions { starts: List<u32>, all: List<Restriction>, pub readonly turn_count: Int }

pub fn Restrictions.new(map: StreetMap, links: Links) -> Restrictions {
  var bans = map.bans.keys()
  bans.sort_by_int(turn => Int(turn.via) * streets.max_streets + turn.from)

  var starts = List<u32>(), all = List<Restriction>(), turn_count = 0, done: Size = 0
  starts.reserve_exact(map.junction_count + 1)
  for junction in 0..u32(map.junction_count) {
    (start, ways_out) = (all.size, links.streets_at(junction))
    starts.push(u32(start))
    if map.bans_u_turns_at(junction) {
      for link, id in ways_out {
        street = map.streets[id]
        if street.is_one_way and street.from != street.to { continue }
        all.push(Restriction { way_in: id, banned: u64(1) << link })
      }
    }

    while bans.get(done) is some(turn) and turn.via == junction {
      at = start + (all[start..].find_where(it => it.way_in == turn.from) else (all.size - start))
      all.grow_to(at + 1, Restriction { way_in: turn.from, banned: 0 })
      all[at].banned |= u64(1) << (ways_out.find(turn.onto) else panic("a ban's streets meet"))
      done += 1
    }

    turn_count += (all.size - start) * ways_out.size
  }

  starts.push(u32(all.size))
  Restrictions { starts, all, turn_count }
}

pub fn Restrictions.node_count(self, junction: Junction) -> u32 {
  1 + @starts[junction + 1] - @starts[junction]
}

inline fn Restrictions.at(self, junction: Junction) -> [Restriction] {
  @all[@starts[junction]..@starts[junction + 1]]
}

// Which of the junction's nodes this street leads to.
pub inline fn Restrictions.arrival(self, junction: Junction, street: StreetId) -> u32 {
  for i, restriction in @at(junction) {
    if restriction.way_in == street { return u32(i + 1) }
  }

  0
}

pub fn Restrictions.allows(self, junction: Junction, arrival: u32, link: Size) -> Bool {
  arrival == 0 or (@all[@starts[junction] + arrival - 1].banned >> link) & 1 == 0
}

// `ways_in` has the street that leads to each node, or `no_way_in` for a first node or a gate.
pub type Numbering {
  first_nodes: List<Node>,
  ways_in: List<StreetId>,
  gates: Map<StreetId, Node> = Map(),
}

const no_way_in = u32.max_value()

pub fn Numbering.new(map: StreetMap, restrictions: Restrictions, whole: Region) -> Numbering {
  var numbering = Numbering { first_nodes: List.filled(map.junction_count, u32(0)), ways_in: [] }
  numbering.ways_in.reserve_exact(map.junction_count + restrictions.all.size)
  numbering.add(map, restrictions, whole)
  numbering
}

fn Numbering.add(edit self, map: StreetMap, restrictions: Restrictions, region: Region) {
  for half in region.halves { @add(map, restrictions, half.value) }
  for junction in region.own {
    @first_nodes[junction] = u32(@ways_in.size)
    @ways_in.push(no_way_in)
    for restriction in restrictions.at(junction) { @ways_in.push(restriction.way_in) }
  }

  // A road that's loaded as two one-way streets needs just one gate.
  var way_back: (Junction, Junction)? = none
  for id in region.crossed {
    Street { from, to, is_one_way, .. } = map.streets[id]
    shares_gate = is_one_way and way_back == (from, to)
    if not shares_gate { @ways_in.push(no_way_in) }
    @gates[id] = u32(@ways_in.size - 1)
    way_back = if is_one_way and not shares_gate { (to, from) } else { none }
  }
}

pub fn Numbering.gate(self, street: StreetId) -> Node {
  @gates.get(street) else panic("a street that a cut crosses has a gate")
}

pub fn Numbering.first_node(self, junction: Junction) -> Node { @first_nodes[junction] }

// Consecutive nodes, or consecutive places in a cell.
pub data Span { start: u32, end: u32 }

pub fn Span.size(self) -> Size { @end - @start }

pub fn Span.has(self, item: Int) -> Bool { @start <= item < @end }

pub fn Numbering.nodes_at(self, junction: Junction) -> Span {
  start = @first_nodes[junction]
  var end = start + 1
  while end < @ways_in.size and @ways_in[end] != no_way_in { end += 1 }
  Span { start, end }
}

// The node of a driver who has come to the junction by this street, or else is setting off.
pub fn Numbering.node_for(self, junction: Junction, came_by: StreetId?) -> Node {
  street = came_by else return @first_nodes[junction]
  Span { start, end } = @nodes_at(junction)
  start + u32(@ways_in[start..end].find(street) else 0)
}
