// Chooses how to cut a map into nested regions. No closure or report changes those.
//
// Cutting takes several cores. Each step works on a region's two halves at once, until they're
// small enough to be one job each.
import tasks
import ./dissection { CutKind, Cutter, Limits, Point, Region, Tangled }
import ./expressways { Wiring }
import ./jobs { compute }
import ./nodes { Node, Numbering, Restrictions, Span }
import ./shapes { Graph, Outline, Shape }
import ./streets { StreetMap }

pub data Layout { map: Frozen<StreetMap>, numbering: Frozen<Numbering>, whole: Frozen<Shape> }

// Tries the ways to cut a map, from the quickest, and fails with Tangled if none has short cuts.
pub fn Layout.new(map: Frozen<StreetMap>) -> Layout {
  claim if succeeds { identical(result.map, map) }

  // Looking for expressways slows a load, so at first every street is taken to be ordinary.
  bare = compute(() => Wiring(map.value))
  var best = try_cut(map, bare, :at_junctions)
  if best is some(layout) and not should_cut_across_streets(map.value, best) { return layout }

  // Next they're looked for among the slowest streets, which nearly always have them all.
  likely = compute(() => bare.parted(map.value, :slowest_streets))
  if likely.expressways is not none { best = try_cut(map, likely, :at_junctions) else best }
  if should_cut_across_streets(map.value, best) {
    best = smaller(best, try_cut(map, likely, :across_streets))
  }

  if best is some(layout) { return layout }

  // Only if there's still no layout at all are they looked for among the rest.
  all = compute(() => bare.parted(map.value, :every_street))
  if all.expressways is none or all == likely { fail Tangled {} }
  best = try_cut(map, all, :at_junctions)
  if should_cut_across_streets(map.value, best) {
    best = smaller(best, try_cut(map, all, :across_streets))
  }

  best else fail Tangled {}
}

// With up to this many times, it isn't worth a slower load to look for a smaller layout.
const small_time_count = 1 << 28

// Cuts at junctions are the quicker to find, and with few bans they're the smaller. But they grow
// with each way in that has a ban, and cuts across streets don't.
fn should_cut_across_streets(map: StreetMap, at_junctions: Layout?) -> Bool {
  has_bans = map.bans_u_turns or not map.bans.is_empty()
  is_small = at_junctions is some(layout) and layout.whole.time_count <= small_time_count
  has_bans and not is_small
}

fn smaller(take first: Layout?, take second: Layout?) -> Layout? {
  claim identical(result, old first) or identical(result, old second)

  (some(one), some(other)) = (first, second) else return first else second
  if one.whole.time_count <= other.whole.time_count { first } else { second }
}

fn try_cut(map: Frozen<StreetMap>, wiring: Wiring, kind: CutKind) -> Layout? {
  claim if succeeds and result is some(layout) { identical(layout.map, map) }

  cut(map, wiring, kind, usual_leaf_size) catch Tangled(_) { return none }
}

const usual_leaf_size = 96

// A city needs up to about half of each of these. A map that needs more would take too much memory,
// or too long after each closure, so it's cut the other way or left to the plain search.
fn max_places(map: StreetMap, kind: CutKind) -> u16 {
  match kind {
    :at_junctions => u16(128 + 4 * map.junction_count.isqrt())
    :across_streets => {
      // A flat map has cuts whose size is about the square root of its number of turns, however
      // many streets meet at a junction.
      turn_count = map.street_counts.sum(count => Int(count) * count)
      u16(min(128 + 3 * turn_count.isqrt(), Int(u16.max_value())))
    }
  }
}

// These two only limit cuts at junctions.
fn max_turn_count(map: StreetMap) -> Int { 4096 + 2 * map.streets.size }
fn max_time_count(map: StreetMap) -> Int { 65_536 + 400 * map.junction_count }

// How many times a map is halved to share the work out.
pub fn shared_depth(map: StreetMap) -> Size { min((map.junction_count / 512).bit_width(), 4) }

// Cuts a map in just one way.
fn cut(map: Frozen<StreetMap>, wiring: Wiring, kind: CutKind, leaf_size: Size) -> Layout {
  claim if succeeds { identical(result.map, map) }

  place_limit = max_places(map.value, kind)
  limits = Limits { leaf_size, cut_size: place_limit, kind }
  depth = shared_depth(map.value)
  (whole, restrictions) = tasks.all(
    () => dissect(wiring, limits, none, depth),
    () => compute(() => {
      found = Restrictions(map.value, wiring.all.value)
      if kind is :at_junctions and found.turn_count > max_turn_count(map.value) { fail Tangled {} }
      Frozen.of(found)
    }),
  )

  numbering = compute(() => Frozen.of(Numbering(map.value, restrictions.value, whole.value)))
  graph = Graph {
    map: map.value,
    links: wiring.all.value,
    restrictions: restrictions.value,
    numbering: numbering.value,
    max_places: place_limit,
    kind,
  }

  shape = outline(graph, whole.value, Span { start: 0, end: 0 }, depth).shape
  if kind is :at_junctions and shape.time_count > max_time_count(map.value) { fail Tangled {} }
  Layout { map, numbering, whole: shape }
}

// Dissects some points, or else the whole map.
fn dissect(wiring: Wiring, limits: Limits, part: [Point]?, depth: Size) -> Frozen<Region> {
  if depth == 0 or (part?.size else wiring.all.junction_count()) <= limits.leaf_size {
    return compute(
      () => with_cutter(wiring, limits, part, (cutter, points) => cutter.dissect(points))
    )
  }

  split = compute(
    () => with_cutter(wiring, limits, part, (cutter, points) => Frozen.of(cutter.split(points)))
  )

  // allow(may-not-terminate): the depth counts down.
  halves = tasks.map(split.halves, half => dissect(wiring, limits, half, depth - 1))
  Frozen.of(Region { own: split.cut, crossed: split.crossed, halves })
}

inline fn with_cutter<R: Owned, E>(
  wiring: Wiring,
  limits: Limits,
  part: [Point]?,
  work: fn(edit Cutter, [Point]) -> R fails E,
) -> R fails E {
  var cutter = Cutter(wiring, limits)
  if part is some(points) { return work(edit cutter, points) }
  points = cutter.all_points()
  work(edit cutter, points)
}

fn outline(graph: Graph, region: Region, above: Span, depth: Size) -> Outline {
  if depth == 0 { return compute(() => graph.outline(region, above)) }
  own = graph.nodes_of(region)
  halves = tasks.map(region.halves, half => outline(graph, half.value, own, depth - 1))
  compute(() => graph.join(region, above, halves))
}

pub fn Layout.lower_end(self, id: Size) -> Node {
  street = @map.streets[id]
  min(@numbering.first_node(street.from), @numbering.first_node(street.to))
}
