// Finds a single trip's route from a hierarchy.
//
// It climbs from each end toward the whole map, a cell at a time, and looks for the quickest place
// to meet in each cell that has both ends.
import ./cells { Cell }
import ./driving { is_timed_route }
import ./hierarchy { Hierarchy }
import ./min_plus { Rows, Time, blank, no_way }
import ./nodes { Span }
import ./search { Route }
import ./shapes { Direction }
import ./streets { Junction, Leg, Start, StreetId, StreetMap, Turn, way_along }
import ./traffic { Traffic }
import ./unpacking { Goal, Hop, Piece }
import ./vetting

// The matrices aren't proved right, so each route is checked against the map and its conditions.
pub fn trip<T: Time>(hierarchy: Hierarchy<T>, from: Start, to: Junction) -> Route? {
  claim if succeeds and result is some(route) {
    is_timed_route(
      hierarchy.layout.map.value, hierarchy.conditions.value, from, to, route.legs, route.seconds,
    )
  }

  route = try find_route(hierarchy, from, to)
  seconds =
    vetting.time_along(hierarchy.layout.map.value, hierarchy.conditions.value, from, to, route.legs)
  if seconds != route.seconds {
    panic("a route can be driven, in the time that was found for it")
  }

  route
}

fn find_route<T: Time>(hierarchy: Hierarchy<T>, from: Start, to: Junction) -> Route? {
  :along(first) = from else return route_onward(hierarchy, from.junction(), none, to)
  if hierarchy.conditions.closed.has(first.street) { return none }
  var route = try route_onward(hierarchy, first.to, first.street, to)
  way = way_along(first.street, first.from, first.to)
  route.seconds += hierarchy.conditions.traffic.seconds(hierarchy.layout.map.value, way)
  route.legs.insert(0, first)
  route
}

// A driver who came by a street keeps to the bans on turning from it.
fn route_onward<T: Time>(
  hierarchy: Hierarchy<T>,
  from: Junction,
  came_by: StreetId?,
  to: Junction,
) -> Route? {
  if from == to { return Route { seconds: 0, legs: [] } }

  numbering = hierarchy.layout.numbering
  start = numbering.node_for(from, came_by)
  var out = Climb(hierarchy.whole.value, Span { start, end: start + 1 }, :outward)
  var back = Climb(hierarchy.whole.value, numbering.nodes_at(to), :inward)
  meeting = meet(edit out, edit back) else {
    // A time that fits is exact, so only the lack of one can be down to overflow.
    out.check()
    back.check()
    return none
  }

  var pieces = List<Piece<T>>()
  out.add_pieces_to(meeting.depth, meeting.place, edit pieces)
  back.add_pieces_from(meeting.depth, meeting.place, edit pieces)
  Route {
    seconds: meeting.seconds,
    legs: legs_along(
      hierarchy.layout.map.value,
      hierarchy.conditions.traffic,
      from,
      came_by,
      to,
      unpacking.streets_of(pieces),
    ),
  }
}

// The times between one end of the trip and a cell's places: `entered` by way of one half alone,
// and `reached` by way of the own nodes too.
data Level<T: Time> {
  cell: read Cell<T>,
  half: Size?,
  entered: List<T> = [],
  reached: List<T> = [],
}

// `levels` go from the whole map down to the cell that owns the nodes at the trip's end.
type Climb<T: Time> { levels: List<Level<T>>, end_places: Span, direction: Direction }

fn Climb.new<T: Time>(whole: read Cell<T>, end: Span, direction: Direction) -> Climb<T> {
  var levels = List<Level<T>>(), cell: read Cell<T> = whole
  levels.reserve(20)
  while not cell.shape.own.has(end.start) {
    half = cell.shape.half_with(end.start)
    levels.push(Level { cell, half })
    cell = cell.halves[half].value
  }

  levels.push(Level { cell, half: none })
  first = cell.shape.own.start
  Climb { levels, end_places: Span { start: end.start - first, end: end.end - first }, direction }
}

data Meeting { depth: Size, place: Size, seconds: Int }

fn meet<T: Time>(edit out: Climb<T>, edit back: Climb<T>) -> Meeting? {
  var last_shared: Size = 0
  while out.levels[last_shared].half is some(half) and back.levels[last_shared].half == half {
    last_shared += 1
  }

  for depth in reverse last_shared + 1..out.levels.size {
    out.enter(depth)
    out.levels[depth].go_on(T.no_way)
  }

  for depth in reverse last_shared + 1..back.levels.size {
    back.enter(depth)
    back.levels[depth].go_back(T.no_way)
  }

  var best: Meeting? = none, best_seconds = T.no_way
  for depth in reverse 0..last_shared + 1 {
    out.enter(depth)
    back.enter(depth)
    edit near = out.levels[depth]
    edit far = back.levels[depth]
    (own, size) = (near.cell.shape.own_count, near.cell.shape.place_count())

    // Any route that's still to be found takes at least this long at each end.
    near_least = min_plus.least(near.entered[..size]).seconds()
    far_least = min_plus.least(far.entered[..size]).seconds()
    if best is not none and near_least + far_least >= best_seconds { break }

    near.go_on(best_seconds - far_least)
    if far.cell.shape.is_leaf() { far.go_back(T.no_way) }
    seconds = min_plus.least_sum(near.reached, far.reached, own).seconds()
    if seconds < best_seconds {
      place =
        find_place(own, it => near.reached[it].seconds() + far.reached[it].seconds() == seconds)
      (best, best_seconds) = (Meeting { depth, place, seconds }, seconds)
    }

    if not far.cell.shape.is_leaf() { far.go_back(best_seconds - near_least) }
  }

  best
}

inline fn find_place(count: Size, is_wanted: fn(Size) -> Bool) -> Size {
  for place in 0..count {
    if is_wanted(place) { return place }
  }

  panic("a least time is that of some place")
}

fn Climb.enter<T: Time>(edit self, depth: Size) {
  cell = @levels[depth].cell
  times = if @levels[depth].half is some(half) {
    cell.lift(half, @direction, @levels[depth + 1].reached)
  } else {
    var at_end = blank<T>(cell.shape.place_count())
    at_end[@end_places.start..@end_places.end].fill(T.of(0))
    at_end
  }

  @levels[depth].entered = times
  @levels[depth].reached = times
}

// Goes on from each own node that's reached in under `limit` seconds.
simd fn Level.go_on<T: Time>(edit self, limit: Int) {
  (shape, outward) = (@cell.shape, @cell.outward())
  if shape.is_leaf() {
    start = find_place(shape.own_count, place => @entered[place] == T.of(0))
    return @cell.from_leaf(start, edit @reached[shape.own_count..])
  }

  for place, time in @entered[..shape.own_count] {
    // If it's quicker to come by another own node, that one's row has covered all of this one's.
    if time.seconds() >= limit or @reached[place] < time { continue }
    onward = outward.times[place * outward.stride..]
    min_plus.lower_row(edit @reached, time, onward, outward.stride)
  }
}

// Goes back from each own node that's under `limit` seconds from the end.
simd fn Level.go_back<T: Time>(edit self, limit: Int) {
  if @cell.shape.is_leaf() { return @cell.times_to(edit @reached) }
  (own, inward) = (@cell.shape.own_count, @cell.inward())
  for place, time in @entered[..own] {
    if time.seconds() >= limit { continue }
    min_plus.lower_row(
      edit @reached[own..],
      time,
      inward.times[place * inward.stride..],
      inward.stride,
    )
  }
}

fn Climb.check<T: Time>(self) {
  for level in @levels {
    min_plus.check(level.reached[..level.cell.shape.place_count()])
  }
}

fn Climb.add_pieces_to<T: Time>(self, depth: Size, place: Size, edit pieces: List<Piece<T>>) {
  from self

  Level { cell, half, entered, reached } = @levels[depth]
  seconds = reached[place].seconds()
  entry: Size = if half is none {
    @end_places.start
  } else if entered[place] == reached[place] {
    place
  } else {
    outward = cell.outward()
    find_place(cell.shape.own_count, it => {
      entered[it].seconds() + outward.at(it, place).seconds() == seconds
    })
  }

  if half is some(i) {
    // allow(may-not-terminate): each call is a level further down.
    @add_pieces_to(depth + 1, cell.shape.halves[i].inner_place(entry, :outward), edit pieces)
  }

  if entry != place {
    pieces.push(hop(cell, entry, place, seconds - entered[entry].seconds()))
  }
}

fn Climb.add_pieces_from<T: Time>(self, depth: Size, place: Size, edit pieces: List<Piece<T>>) {
  from self

  Level { cell, half, entered, reached } = @levels[depth]
  seconds = reached[place].seconds()
  if cell.shape.is_leaf() {
    goal = Goal { places: @end_places, times: Rows { times: reached, stride: 1 } }
    return unpacking.walk(cell, place, goal, seconds, step => pieces.push(step.piece(cell)))
  }

  var exit = place
  if entered[place] != reached[place] {
    (own, inward) = (cell.shape.own_count, cell.inward())
    exit =
      find_place(own, it => inward.at(it, place - own).seconds() + entered[it].seconds() == seconds)
    pieces.push(hop(cell, place, exit, seconds - entered[exit].seconds()))
  }

  if half is some(i) {
    // allow(may-not-terminate): each call is a level further down.
    @add_pieces_from(depth + 1, cell.shape.halves[i].inner_place(exit, :inward), edit pieces)
  }
}

fn hop<T: Time>(cell: read Cell<T>, from: Size, to: Size, seconds: Int) -> Piece<T> {
  :hop(Hop { cell, from: u16(from), to: u16(to), seconds: T.of(seconds) })
}

fn legs_along(
  map: StreetMap,
  traffic: Traffic,
  from: Junction,
  came_by: StreetId?,
  to: Junction,
  streets: [StreetId],
) -> List<Leg> {
  for id in streets { map.streets.prefetch(id) }
  var at = from, least_seconds = u32.max_value()
  legs = streets.map(id => {
    street = map.streets[id]
    other_end = street.from ^ street.to ^ at
    least_seconds = min(least_seconds, traffic.seconds(map, way_along(id, at, other_end)))
    Leg { street: id, from: replace(edit at, other_end), to: other_end }
  })

  if least_seconds == 0 { without_loops(map, came_by, to, legs) } else { legs }
}

// A loop that takes no time leaves a route as quick, but no driver wants it unless a ban does.
fn without_loops(map: StreetMap, came_by: StreetId?, to: Junction, legs: [Leg]) -> List<Leg> {
  var kept = List<Leg>(), departures = Map<Junction, List<Size>>()
  for leg in legs {
    if leg.from == to { break }
    shortcut = copy departures.get_or_insert(leg.from, []).first_where(at => {
      way_in = if at == 0 { came_by else return true } else { kept[at - 1].street }
      not map.forbids(Turn { from: way_in, via: leg.from, onto: leg.street })
    })

    if shortcut is some(at) {
      for dropped in kept.split_off(at) { departures.get_or_insert(dropped.from, []).pop() }
    }

    departures.get_or_insert(leg.from, []).push(kept.size)
    kept.push(leg)
  }

  kept
}
