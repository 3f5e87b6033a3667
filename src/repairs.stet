// Updates the cells for one street that has closed, reopened or been given other times.
//
// Measuring a large cell again takes long, and few of its times change. A time can only change if
// it's at least the time to the street plus the time on from there, so just those are worked out.
part of cells

// `node` is the street's lower-numbered end. No other street differs from what the cell has.
pub fn repair<T: Time>(
  cell: Frozen<Cell<T>>,
  street: StreetId,
  node: Node,
  costs: Costs,
) -> Frozen<Cell<T>> {
  repair_below(cell.value, street, node, costs).0
}

// For some places, the least that it took to get to the street, and along it and on to them.
data Detour<T> { before: List<T>, after: List<T> }

// Returns the new cell, and the detour for its places if any time across it has changed.
fn repair_below<T: Time>(
  cell: Cell<T>,
  street: StreetId,
  node: Node,
  costs: Costs,
) -> (Frozen<Cell<T>>, Detour<T>?) {
  shape = cell.shape
  var halves = copy cell.halves
  direct = if shape.own.has(node) {
    cell.detour_by_arcs(street, costs)
  } else {
    i = shape.half_with(node)
    (half, inner) = repair_below(cell.halves[i].value, street, node, costs)
    halves[i] = half
    Detour { before, after } = inner else return (cell.with_halves(halves), none)
    Detour { before: cell.lift(i, :inward, before), after: cell.lift(i, :outward, after) }
  }

  detour = cell.extend(direct)
  repaired = if shape.is_leaf() {
    join(shape, halves, costs)
  } else {
    cell.reconsider(cell.pairs_in_doubt(detour), halves, costs)
  }

  if repaired.is_same_across(cell) { (repaired, none) } else { (repaired, detour) }
}

fn Cell.detour_by_arcs<T: Time>(self, street: StreetId, costs: Costs) -> Detour<T> {
  size = @shape.place_count()
  var detour = Detour { before: blank<T>(size), after: blank<T>(size) }
  for i, arc in @shape.arcs {
    if arc.street() != street { continue }
    (earlier, now) = (@arc_times()[i].seconds(), costs.time<T>(arc).seconds())
    if earlier == now { continue }

    // A way that's slower only matters to the routes that took it. One that's quicker has to save
    // at least a second.
    seconds = min_plus.checked<T>(min(earlier, now + 1))
    detour.before[arc.from] = T.of(0)
    detour.after[arc.to] = min(detour.after[arc.to], seconds)
  }

  detour
}

// Allows for the ways that pass the cell's own nodes.
fn Cell.extend<T: Time>(self, direct: Detour<T>) -> Detour<T> {
  (own, border) = (Int(@shape.own_count), Int(@shape.border_count))
  var before = copy direct.before, after = copy direct.after
  if @shape.is_leaf() {
    @times_to(edit before)
    for place in own..own + border {
      by_own = min_plus.least_sum(direct.after, @column(place).times, own)
      after[place] = min(after[place], by_own)
    }
  } else {
    outward = @outward()
    for place in 0..own {
      before[place] = min_plus.least_sum(outward.from(place, 0).times, direct.before, own)
    }

    row_product(direct.before[..own], @inward()).lower(edit before[own..], 0)
    row_product(direct.after[..own], outward).lower(edit after, 0)
  }

  min_plus.check(before)
  min_plus.check(after)
  Detour { before, after }
}

fn row_product<T: Time>(row: [T], right: Rows<T>) -> Product<T> {
  left = Rows { times: row, stride: row.size }
  Product { left, right, height: 1, depth: row.size, width: right.stride }
}

data Pair { from: Place, to: Place }

fn Cell.pairs_in_doubt<T: Time>(self, detour: Detour<T>) -> List<Pair> {
  (own, size) = (Int(@shape.own_count), @shape.place_count())
  (before, after) = (detour.before[..size], detour.after[..size])
  var pairs = List<Pair>()
  for (from, to) in @outward().at_least_sums(before[..own], after) { pairs.push(Pair { from, to }) }

  for (to, from) in @inward().at_least_sums(after[..own], before[own..]) {
    pairs.push(Pair { from: u16(own + from), to })
  }

  for (from, to) in @across().at_least_sums(before[own..], after[own..]) {
    pairs.push(Pair { from: u16(own + from), to: u16(own + to) })
  }

  pairs
}

// It's quicker to measure a whole cell than to reconsider over one in this many of its times.
const max_share_in_doubt = 8

// Works out the times of some pairs again. Those that are both on the border have to come last.
fn Cell.reconsider<T: Time>(
  self,
  pairs: [Pair],
  take halves: List<Frozen<Cell<T>>>,
  costs: Costs,
) -> Frozen<Cell<T>> {
  (own, size) = (Int(@shape.own_count), @shape.place_count())
  if pairs.size * max_share_in_doubt > size * size { return join(@shape, halves, costs) }

  var times = List<T>()
  add_arc_times(edit times, @shape.value, costs)
  if pairs.is_empty() and times == @arc_times() { return @with_halves(halves) }

  var found = direct_times(@shape.value, times, halves, pairs)
  var stops = Stops(self)
  for i, pair in pairs { stops.set(pair, found[i]) }

  // No route stops on the border, so no other time depends on one across the cell.
  inner_count = pairs.partition_point(pair => pair.from < own or pair.to < own)
  while stops.improve(pairs[..inner_count], edit found[..inner_count]) {}
  _ = stops.improve(pairs[inner_count..], edit found[inner_count..])
  min_plus.check(found)

  times.extend(@times.value[times.size..])
  for i, pair in pairs { times[position_in_times(@shape.value, pair)] = found[i] }
  Frozen.of(Cell { shape: @shape, halves, times: Frozen.of(times) })
}

// Each pair's time by a single arc, or by a single crossing of a half.
fn direct_times<T: Time>(
  shape: Shape,
  arc_times: [T],
  halves: [Frozen<Cell<T>>],
  pairs: [Pair],
) -> List<T> {
  var times = pairs.map(pair => if pair.from == pair.to < shape.standing_count() {
    T.of(0)
  } else {
    no_way<T>()
  })

  for i, half in shape.halves {
    across = halves[i].across()
    rows = List.filled_by(shape.place_count(), place => half.position_of(place, :inward))
    columns = List.filled_by(shape.place_count(), place => half.position_of(place, :outward))
    for k, pair in pairs {
      (from, to) = (rows[pair.from] else continue, columns[pair.to] else continue)
      times[k] = min(times[k], across.at(from, to))
    }
  }

  for k, pair in pairs {
    for i in shape.arc_starts[pair.from]..shape.arc_starts[pair.from + 1] {
      if shape.arcs[i].to == pair.to { times[k] = min(times[k], arc_times[i]) }
    }
  }

  times
}

fn position_in_times(shape: Shape, pair: Pair) -> Int {
  (own, border, size) = (Int(shape.own_count), Int(shape.border_count), shape.place_count())
  outward = shape.arcs.size + border * border
  if pair.from < own { return outward + pair.from * size + pair.to }
  if pair.to < own {
    return outward + own * size + pair.to * border + pair.from - own
  }

  shape.arcs.size + (pair.from - own) * border + pair.to - own
}

// For each of a cell's places, a row of its times to the own nodes and a row of those from them.
type Stops<T: Time> { count: Size, to_own: List<T>, from_own: List<T> }

fn Stops.new<T: Time>(cell: Cell<T>) -> Stops<T> {
  (own, size) = (Int(cell.shape.own_count), cell.shape.place_count())
  var to_own = blank<T>(size * own), from_own = blank<T>(size * own)
  outward = cell.outward()
  for place in 0..own {
    to_own.chunk(place, own).copy_from(outward.from(place, 0).times[..own])
  }

  cell.inward().transpose(edit to_own[own * own..], own, size - own)
  outward.transpose(edit from_own, own, size)
  Stops { count: own, to_own, from_own }
}

inline fn Stops.set<T: Time>(edit self, pair: Pair, time: T) {
  if pair.to < @count { @to_own[pair.from * @count + pair.to] = time }
  if pair.from < @count { @from_own[pair.to * @count + pair.from] = time }
}

// Lowers each pair's time to that by way of any own node, and returns whether any got lower.
simd fn Stops.improve<T: Time>(edit self, pairs: [Pair], edit times: [T]) -> Bool {
  var has_improved = false
  for i, pair in pairs {
    (first, second) = (@to_own[pair.from * @count..], @from_own[pair.to * @count..])
    time = min_plus.least_sum(first, second, @count)
    if time < times[i] {
      times[i] = time
      @set(pair, time)
      has_improved = true
    }
  }

  has_improved
}
