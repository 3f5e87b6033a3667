// What each region of the graph consists of, apart from its travel times. No closure or report
// changes this.
//
// A region's *border* is the nodes outside it that it's joined to. Its own nodes and then its
// border are numbered from 0, and those numbers are its *places*.
//
// A driver can't turn round at a gate. So a region's own gates have two places each: first all
// those for driving into its first half, and then those for its second. A gate on the border has
// just one, which means the way in where a route starts from it, and the way out where one ends.
import ./dissection { CutKind, Region, Tangled }
import ./links { Links }
import ./nodes { Node, Numbering, Restrictions, Span }
import ./streets { Junction, StreetId, StreetMap, WayId, way_along }

pub type Place = u16

// A street in one direction. It belongs to the smallest region that owns one of its ends.
pub data Arc { from: Place, to: Place, way: WayId }

pub inline fn Arc.street(self) -> StreetId { @way / 2 }

// A gate stands at its street's higher-numbered end, so that a closure changes just one leaf. The
// arcs between the gate and that end have this for their street, and take no time.
pub const no_street: StreetId = streets.max_streets

// Some consecutive nodes of a half's border, which are at consecutive places of the whole.
pub data Run { position: Place, place: Place, count: Place }

// Into a half, or out of it.
pub type Direction = inward | outward

// A half's border begins with all `cut_size` of the whole's own nodes, whose places start from one
// of `cut_places`, by direction. The rest is the `runs`, which are on the whole's border.
pub data Half { shape: Frozen<Shape>, cut_size: Place, cut_places: [Place; 2], runs: List<Run> }

pub inline fn Half.cut(self, direction: Direction) -> Run {
  Run { position: 0, place: @cut_places[Int(direction)], count: @cut_size }
}

pub inline fn Half.visit_runs(self, direction: Direction, visit: fn(Run)) {
  visit(@cut(direction))
  for run in @runs { visit(run) }
}

// Where one of the whole's places comes in the half's border.
pub inline fn Half.position_of(self, place: Size, direction: Direction) -> Size? {
  count = @runs.count(it => it.place <= place)
  run = if count == 0 { @cut(direction) } else { @runs[count - 1] }
  if 0 <= place - run.place < run.count { run.position + place - run.place } else { none }
}

// The half's place for one of the whole's that's on its border.
pub fn Half.inner_place(self, place: Size, direction: Direction) -> Size {
  @shape.own_count
    + (@position_of(place, direction) else panic("the place is on the half's border"))
}

pub data Shape {
  kind: CutKind,
  own: Span,
  own_count: Place,
  border_count: Place,
  arcs: List<Arc>,        // in order of `from`
  arc_starts: List<u32>,  // for each place, and one more
  halves: List<Half>,
  time_count: Int,  // about how many times it takes to describe the region and its parts
}

pub fn Shape.place_count(self) -> Size { Int(@own_count) + @border_count }

// How many of the places are no time from themselves. It takes a drive to leave by the gate that
// one came in by.
pub fn Shape.standing_count(self) -> Size {
  if @kind is :across_streets { @own_count } else { @place_count() }
}

pub fn Shape.is_leaf(self) -> Bool { @halves.is_empty() }

// About how much memory the region and its parts take, with times of this many bytes.
pub fn Shape.byte_count(self, time_size: Size) -> Int {
  @time_count * time_size + @bytes_beside_matrices(time_size)
}

fn Shape.bytes_beside_matrices(self, time_size: Size) -> Int {
  records = 500
  records
    + @arcs.size * (8 + time_size)
    + @arc_starts.size * 4
    + @halves.sum(half => half.shape.bytes_beside_matrices(time_size))
}

// Which half has a node that's in the region and isn't its own.
pub fn Shape.half_with(self, node: Node) -> Size { Int(node >= @halves[0].shape.own.end) }

// The ones that a half has, of some of the region's nodes that are in order.
pub fn Shape.nodes_in_half(self, half: Size, nodes: [Node]) -> [Node] {
  from nodes

  middle = nodes.partition_point(node => node < @halves[0].shape.own.end)
  if half == 0 { return nodes[..middle] }
  nodes[middle..nodes.partition_point(node => node < @own.start)]
}

pub data Outline { shape: Frozen<Shape>, border: List<Node> }

pub data Graph {
  map: read StreetMap,
  links: read Links,
  restrictions: read Restrictions,
  numbering: read Numbering,
  max_places: Place,
  kind: CutKind = :at_junctions,
}

pub fn Graph.nodes_of(self, region: Region) -> Span {
  if region.crossed.last() is some(last) {
    return Span { start: @numbering.gate(region.crossed[0]), end: @numbering.gate(last) + 1 }
  }

  last = region.own.last() else return Span { start: 0, end: 0 }
  Span { start: @numbering.first_node(region.own[0]), end: @numbering.nodes_at(last).end }
}

// `above` is the own nodes of the region that this one is a half of.
pub fn Graph.outline(self, region: Region, above: Span) -> Outline {
  own = @nodes_of(region)
  @join(region, above, region.halves.map(half => @outline(half.value, own)))
}

// Outlines a region whose halves have been outlined.
pub fn Graph.join(self, region: Region, above: Span, halves: [Outline]) -> Outline {
  inner_end = halves.map(half => half.shape.own.end).max() else 0
  own = if region.own.is_empty() and region.crossed.is_empty() {
    Span { start: inner_end, end: inner_end }
  } else {
    @nodes_of(region)
  }

  (outward, inward) = @edges_of(region.own, own)

  var border = inward.map(edge => edge.from)
  for edge in outward {
    if edge.to >= own.end { border.push(edge.to) }
  }

  for node in above.start..above.end { border.push(node) }
  for half in halves { border.extend(half.border[own.size()..]) }
  border.sort()
  border.dedup()

  gate_count = if region.crossed.is_empty() { 0 } else { own.size() }
  own_count = own.size() + gate_count
  place_count = own_count + border.size

  // Where only streets are cut, a leaf's size says how many bans it has, and not how long a cut is.
  is_limited = @kind is :at_junctions or not halves.is_empty()
  if is_limited and place_count > @max_places { fail Tangled {} }

  var arcs = List<Arc>(), arc_starts = List.filled(place_count + 1, u32(0))
  arcs.reserve_exact(outward.size + inward.size)
  for edges in [outward[..], inward[..]] {
    for edge in edges {
      from = place_of(edge.from, own, border)
      arcs.push(Arc { from, to: place_of(edge.to, own, border), way: edge.way })
      arc_starts[from + 1] = u32(arcs.size)
    }
  }

  for place in 0..place_count {
    arc_starts[place + 1] = max(arc_starts[place + 1], arc_starts[place])
  }

  shape = Shape {
    kind: @kind,
    own,
    own_count: u16(own_count),
    border_count: u16(border.size),
    arcs,
    arc_starts,
    halves: List.filled_by(halves.size, i => Half {
      shape: halves[i].shape,
      cut_size: u16(own.size()),
      cut_places: [u16(i * gate_count), u16((1 - i) * gate_count)],
      runs: runs_of(halves[i].border, own.size(), own_count, border),
    }),
    time_count: halves.sum(half => half.shape.time_count)
      + place_count * if halves.is_empty() { border.size } else { place_count },
  }

  Outline { shape: Frozen.of(shape), border }
}

fn runs_of(inner: [Node], cut_size: Size, own_count: Size, border: [Node]) -> List<Run> {
  var runs = List<Run>(), position = cut_size
  while position < inner.size {
    start = border.partition_point(node => node < inner[position])
    count = inner[position..].common_prefix(border[start..]).size
    runs.push(Run { position: u16(position), place: u16(own_count + start), count: u16(count) })
    position += count
  }

  runs
}

inline fn place_of(node: Node, own: Span, border: [Node]) -> Place {
  if node < own.end { return u16(node - own.start) }
  u16(own.size() + border.partition_point(it => it < node))
}

data Edge { from: Node, to: Node, way: WayId }

// A region's arcs from its own nodes, and those from its border, each in order of `from`.
fn Graph.edges_of(self, junctions: [Junction], own: Span) -> (List<Edge>, List<Edge>) {
  var outward = List<Edge>(), inward = List<Edge>()
  outward.reserve(4 * own.size())
  for here in junctions {
    (first, neighbors) = (@numbering.first_node(here), @links.neighbors_of(here))
    for arrival in 0..@restrictions.node_count(here) {
      for link, street in @links.streets_at(here) {
        there = neighbors[link]
        first_there = @numbering.first_node(there)
        if @kind is :across_streets and not own.has(first_there) {
          gate = @numbering.gate(street)
          along = if first < first_there { street } else { no_street }
          if @leads_from(street, there) and @restrictions.arrival(here, street) == arrival {
            inward.push(Edge {
              from: gate,
              to: first + arrival,
              way: way_along(along, there, here),
            })
          }

          if @leads_from(street, here) and @restrictions.allows(here, arrival, link) {
            outward.push(Edge {
              from: first + arrival,
              to: gate,
              way: way_along(along, here, there),
            })
          }

          continue
        }

        if first_there < own.start { continue }
        if first_there >= own.end and arrival == 0 { @add_edges(there, street, here, edit inward) }
        if @leads_from(street, here) and @restrictions.allows(here, arrival, link) {
          to = first_there + @restrictions.arrival(there, street)
          outward.push(Edge { from: first + arrival, to, way: way_along(street, here, there) })
        }
      }
    }
  }

  inward.sort_by(edge => edge.from)
  (outward, inward)
}

fn Graph.add_edges(self, start: Junction, street: StreetId, end: Junction, edit edges: List<Edge>) {
  if not @leads_from(street, start) { return }
  to = @numbering.first_node(end) + @restrictions.arrival(end, street)
  (first, way) = (@numbering.first_node(start), way_along(street, start, end))
  edges.push(Edge { from: first, to, way })
  for arrival in 1..@restrictions.node_count(start) {
    link = @links.streets_at(start).find(street) else panic("a street is linked to both its ends")
    if @restrictions.allows(start, arrival, link) {
      edges.push(Edge { from: first + arrival, to, way })
    }
  }
}

fn Graph.leads_from(self, id: StreetId, junction: Junction) -> Bool {
  street = @map.streets[id]
  (street.from == junction) | (not street.is_one_way)
}
