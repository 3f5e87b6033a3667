// A map's nested regions, and their travel times under one set of conditions.
//
// Building either takes several cores. Each step works on a region's two halves at once, until
// they're small enough to be one job each.
import tasks
import ./cells { Cell, Costs }
import ./conditions { Conditions }
import ./dissection { CutKind, Cutter, Limits, Point, Region, Tangled }
import ./expressways { Wiring }
import ./jobs { compute }
import ./min_plus { Time }
import ./nodes { Node, Numbering, Restrictions, Span }
import ./shapes { Graph, Outline, Shape }
import ./streets { StreetMap }

const usual_leaf_size = 96

// A city needs up to about half of each of these. A map that needs more would take too much memory,
// or too long after each closure, so it's cut the other way or left to the plain search.
fn max_places(map: StreetMap, kind: CutKind) -> u16 {
  match kind {
    :at_junctions => u16(128 + 4 * map.junction_count.isqrt())
    :across_streets => {
      // A flat map has cuts whose size is about the square root of its number of turns, however
      // many streets meet at a junction.
      turn_count = map.street_counts.sum(count => Int(count) * count)
      u16(min(128 + 3 * turn_count.isqrt(), Int(u16.max_value())))
    }
  }
}

// These two only limit cuts at junctions.
fn max_turn_count(map: StreetMap) -> Int { 4096 + 2 * map.streets.size }
fn max_time_count(map: StreetMap) -> Int { 65_536 + 400 * map.junction_count }

// With the map itself, a network then takes about 6 GB.
const max_bytes = 5_800_000_000

// How many times a map is halved to share the work out.
fn shared_depth(map: StreetMap) -> Size { min((map.junction_count / 512).bit_width(), 4) }

pub data Layout { map: Frozen<StreetMap>, numbering: Frozen<Numbering>, whole: Frozen<Shape> }

// Cuts a map in just one way, with its slowest streets tried as expressways.
pub fn Layout.new(
  map: Frozen<StreetMap>,
  leaf_size: Size = usual_leaf_size,
  kind: CutKind = :at_junctions,
) -> Layout {
  claim if succeeds { identical(result.map, map) }

  wiring = compute(() => Wiring(map.value).parted(map.value, :slowest_streets))
  Layout.wired(map, wiring, kind, leaf_size)
}

fn Layout.wired(
  map: Frozen<StreetMap>,
  wiring: Wiring,
  kind: CutKind,
  leaf_size: Size = usual_leaf_size,
) -> Layout {
  claim if succeeds { identical(result.map, map) }

  place_limit = max_places(map.value, kind)
  limits = Limits { leaf_size, cut_size: place_limit, kind }
  depth = shared_depth(map.value)
  (whole, restrictions) = tasks.all(
    () => dissect(wiring, limits, none, depth),
    () => compute(() => {
      found = Restrictions(map.value, wiring.all.value)
      if kind is :at_junctions and found.turn_count > max_turn_count(map.value) { fail Tangled {} }
      Frozen.of(found)
    }),
  )

  numbering = compute(() => Frozen.of(Numbering(map.value, restrictions.value, whole.value)))
  graph = Graph {
    map: map.value,
    links: wiring.all.value,
    restrictions: restrictions.value,
    numbering: numbering.value,
    max_places: place_limit,
    kind,
  }

  shape = outline(graph, whole.value, Span { start: 0, end: 0 }, depth).shape
  if kind is :at_junctions and shape.time_count > max_time_count(map.value) { fail Tangled {} }
  Layout { map, numbering, whole: shape }
}

// With up to this many times, it isn't worth a slower load to look for a smaller layout.
const small_time_count = 1 << 28

// Looking for expressways slows a load, so it's left until a map turns out to need more than its
// first cuts. The slowest streets are nearly always the only ones, so the rest are tried last.
pub fn Layout.best(map: Frozen<StreetMap>) -> Layout {
  claim if succeeds { identical(result.map, map) }

  bare = compute(() => Wiring(map.value))
  var first = cut_at_junctions(map, bare)
  if first is some(layout) and layout.will_do() { return layout }

  likely = compute(() => bare.parted(map.value, :slowest_streets))
  if likely.expressways is not none { first = cut_at_junctions(map, likely) else first }
  or_across_streets(first, map, likely) catch Tangled(_) {
    all = compute(() => bare.parted(map.value, :every_street))
    if all.expressways is none or all == likely { fail Tangled {} }
    or_across_streets(cut_at_junctions(map, all), map, all)
  }
}

fn cut_at_junctions(map: Frozen<StreetMap>, wiring: Wiring) -> Layout? {
  claim if succeeds and result is some(layout) { identical(layout.map, map) }

  Layout.wired(map, wiring, :at_junctions) catch Tangled(_) { return none }
}

// Cuts at junctions are the quicker to find, and with few bans they're the smaller. But they grow
// with each way in that has a ban, and cuts across streets don't.
fn or_across_streets(first: Layout?, map: Frozen<StreetMap>, wiring: Wiring) -> Layout {
  claim if succeeds { identical(result.map, map) or identical(some(result), first) }

  if first is some(layout) and layout.will_do() { return layout }
  if not has_bans(map.value) { fail Tangled {} }
  second = Layout.wired(map, wiring, :across_streets) catch Tangled(_) {
    return first else fail Tangled {}
  }

  if first is some(layout) and layout.whole.time_count <= second.whole.time_count {
    layout
  } else {
    second
  }
}

fn has_bans(map: StreetMap) -> Bool { map.bans_u_turns or not map.bans.is_empty() }

fn Layout.will_do(self) -> Bool {
  @whole.time_count <= small_time_count or not has_bans(@map.value)
}

// Whether there's memory for times of this many bytes.
pub fn Layout.has_room(self, time_size: Size) -> Bool { @whole.byte_count(time_size) <= max_bytes }

// Dissects some points, or else the whole map.
fn dissect(wiring: Wiring, limits: Limits, part: [Point]?, depth: Size) -> Frozen<Region> {
  if depth == 0 or (part?.size else wiring.all.junction_count()) <= limits.leaf_size {
    return compute(
      () => with_cutter(wiring, limits, part, (cutter, points) => cutter.dissect(points))
    )
  }

  split = compute(
    () => with_cutter(wiring, limits, part, (cutter, points) => Frozen.of(cutter.split(points)))
  )

  // allow(may-not-terminate): the depth counts down.
  halves = tasks.map(split.halves, half => dissect(wiring, limits, half, depth - 1))
  Frozen.of(Region { own: split.cut, crossed: split.crossed, halves })
}

inline fn with_cutter<R: Owned, E>(
  wiring: Wiring,
  limits: Limits,
  part: [Point]?,
  cut: fn(edit Cutter, [Point]) -> R fails E,
) -> R fails E {
  var cutter = Cutter(wiring, limits)
  if part is some(points) { return cut(edit cutter, points) }
  points = cutter.all_points()
  cut(edit cutter, points)
}

fn outline(graph: Graph, region: Region, above: Span, depth: Size) -> Outline {
  if depth == 0 { return compute(() => graph.outline(region, above)) }
  own = graph.nodes_of(region)
  halves = tasks.map(region.halves, half => outline(graph, half.value, own, depth - 1))
  compute(() => graph.join(region, above, halves))
}

pub data Hierarchy<T: Time> {
  layout: Layout,
  conditions: Frozen<Conditions>,
  whole: Frozen<Cell<T>>,
}

pub fn Hierarchy.new<T: Time>(layout: Layout, conditions: Frozen<Conditions>) -> Hierarchy<T> {
  claim if succeeds {
    identical(result.layout, layout) and identical(result.conditions, conditions)
  }

  costs = Costs { streets: layout.map.streets, conditions: conditions.value }
  whole = measure<T>(layout.whole, costs, shared_depth(layout.map.value))
  Hierarchy { layout, conditions, whole }
}

fn measure<T: Time>(shape: Frozen<Shape>, costs: Costs, depth: Size) -> Frozen<Cell<T>> {
  if depth == 0 { return compute(() => cells.measure<T>(shape, costs)) }
  halves = tasks.map(shape.halves, half => measure<T>(half.shape, costs, depth - 1))
  compute(() => cells.join(shape, halves, costs))
}

// The same map under other conditions, whether they're newer or older.
pub fn Hierarchy.under<T: Time>(self, conditions: Frozen<Conditions>) -> Hierarchy<T> {
  claim if succeeds {
    identical(result.layout, @layout) and identical(result.conditions, conditions)
  }

  costs = Costs { streets: @layout.map.streets, conditions: conditions.value }
  changed = compute(() => {
    ids = @changes_for(conditions.value, streets.max_streets)
      else panic("a map has no more streets")
    ids.map(id => @layout.lower_end(id)).sorted()
  })

  whole = update(@whole, changed, costs, shared_depth(@layout.map.value))
  Hierarchy { layout: @layout, conditions, whole }
}

// The same on the caller's thread, or none if so much has changed that it's better shared out.
pub fn Hierarchy.under_similar<T: Time>(self, conditions: Frozen<Conditions>) -> Hierarchy<T>? {
  claim if succeeds and result is some(it) {
    identical(it.layout, @layout) and identical(it.conditions, conditions)
  }

  changed = try @changes_for(conditions.value, min_shared_changes - 1)
  var whole = @whole, so_far = copy @conditions.value
  for id in changed {
    so_far.copy_street(u32(id), conditions.value)
    costs = Costs { streets: @layout.map.streets, conditions: so_far }
    whole = cells.repair(whole, u32(id), @layout.lower_end(id), costs)
  }

  Hierarchy { layout: @layout, conditions, whole }
}

fn Hierarchy.changes_for<T: Time>(self, conditions: Conditions, limit: Size) -> List<Size>? {
  @conditions.changes(conditions, @layout.map.value, limit)
}

fn Layout.lower_end(self, id: Size) -> Node {
  street = @map.streets[id]
  min(@numbering.first_node(street.from), @numbering.first_node(street.to))
}

// A few changes seldom give both halves much to do.
const min_shared_changes = 8

fn update<T: Time>(
  cell: Frozen<Cell<T>>,
  changed: [Node],
  costs: Costs,
  depth: Size,
) -> Frozen<Cell<T>> {
  if depth == 0 or changed.size < min_shared_changes {
    return compute(() => cells.update(cell, changed, costs))
  }

  halves = tasks.map_index(cell.halves.size, i => {
    update(cell.halves[i], cell.shape.nodes_in_half(i, changed), costs, depth - 1)
  })

  compute(() => cells.rejoin(cell.value, halves, changed, costs))
}
