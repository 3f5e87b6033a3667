// The travel times within each region, under one set of conditions.
//
// A cell has the times of routes that only pass through its region. They follow from its own arcs
// and from the times across its halves. So a closure or a new time only changes the cells above its
// street, as far as one whose times across stay the same, and two versions share all their other
// cells.
part repairs

import ./conditions { Conditions }
import ./min_plus { Product, Rows, Time, are_safe, blank, lanes, no_way }
import ./nodes { Node, Span }
import ./shapes { Arc, Direction, Half, Place, Shape, no_street }
import ./streets { Street, StreetId }

// `times` has the arcs' times, and then the matrices `across`, `outward` and `inward`.
pub type Cell<T: Time> {
  pub readonly shape: Frozen<Shape>,
  pub readonly halves: List<Frozen<Cell<T>>>,
  times: Frozen<List<T>>,
}
  // No cell keeps a time that's too long to add to another, whether it's measured or repaired.
  claim are_safe(@times.value)

pub fn Cell.arc_times<T: Time>(self) -> [T] { @times.value[..@shape.arcs.size] }

// From each border node to each other.
pub fn Cell.across<T: Time>(self) -> Rows<T> {
  Rows { times: @times.value[@shape.arcs.size..], stride: @shape.border_count }
}

// From each own node to every place. A leaf has `from_leaf` and `times_to` in place of this and
// `inward`.
pub fn Cell.outward<T: Time>(self) -> Rows<T> {
  border: Int = @shape.border_count
  Rows { times: @across().times[border * border..], stride: @shape.place_count() }
}

// For each own node, the times to it from the border.
pub fn Cell.inward<T: Time>(self) -> Rows<T> {
  Rows {
    times: @outward().times[@shape.own_count * @shape.place_count()..],
    stride: @shape.border_count,
  }
}

// The times from the own nodes to one place, which in a leaf has to be on the border.
pub inline fn Cell.column<T: Time>(self, place: Size) -> Rows<T> {
  (outward, own) = (@outward(), Int(@shape.own_count))
  if @shape.is_leaf() {
    return Rows { times: outward.times[(place - own) * own..], stride: 1 }
  }

  if own == 0 { outward } else { outward.from(0, place) }
}

// Fills in the times from one of a leaf's own nodes to its border.
pub fn Cell.from_leaf<T: Time>(self, place: Size, edit border: [T]) {
  columns = Rows { times: @outward().times, stride: @shape.own_count }
  for i in 0..@shape.border_count { border[i] = columns.at(i, place) }
}

// Moves a time for each of a half's places to the cell's places. Only its border's are needed.
pub fn Cell.lift<T: Time>(self, half: Size, direction: Direction, inner: [T]) -> List<T> {
  var times = blank<T>(@shape.place_count())
  border = inner[@halves[half].shape.own_count..]
  @shape.halves[half].visit_runs(direction, run => {
    times[run.place..][..run.count].copy_from(border[run.position..][..run.count])
  })

  times
}

// These three begin to fetch what a walk through the cell will read. Each needs the one before.
pub inline fn Cell.prefetch_outline<T: Time>(self) {
  @halves.prefetch(0)
  @shape.halves.prefetch(0)
  @shape.arc_starts.prefetch(0)
  @times.value.prefetch(0)
}

pub inline fn Cell.prefetch_halves<T: Time>(self) {
  for half in @halves { half.times.value.prefetch(half.shape.arcs.size) }
  for half in @shape.halves { half.runs.prefetch(0) }
}

pub inline fn Cell.prefetch_way<T: Time>(self, from: Size, to: Size) {
  column = @column(to)
  if @shape.is_leaf() {
    for i in 0..@shape.arcs.size by 8 { @shape.arcs.prefetch(i) }
    for i in 0..@shape.arcs.size by 32 { @times.value.prefetch(i) }
    for i in 0..@shape.arc_starts.size by 16 { @shape.arc_starts.prefetch(i) }
    for i in 0..3 { column.times.prefetch(32 * i) }
  } else {
    for i in 0..min(@shape.own_count, 6) { column.times.prefetch(i * column.stride) }
    @shape.arc_starts.prefetch(from)
    for i, half in @shape.halves {
      across = @halves[i].across()
      row = across.times[(half.position_of(from, :inward) else continue) * across.stride..]
      for k in 0..across.stride + 31 by 32 { row.prefetch(k) }
    }
  }
}

pub data Costs { streets: [Street], conditions: read Conditions }

inline fn Costs.time<T: Time>(self, arc: Arc) -> T {
  claim if succeeds { min_plus.is_safe(result) }

  if arc.street() == no_street { return T.of(0) }
  if @conditions.closed.has(arc.street()) { return no_way<T>() }
  min_plus.checked<T>(@conditions.traffic.reported(arc.way) else @streets[arc.street()].seconds)
}

pub fn measure<T: Time>(shape: Frozen<Shape>, costs: Costs) -> Frozen<Cell<T>> {
  join(shape, shape.halves.map(half => measure<T>(half.shape, costs)), costs)
}

// Measures a region whose halves have been measured.
pub fn join<T: Time>(
  shape: Frozen<Shape>,
  take halves: List<Frozen<Cell<T>>>,
  costs: Costs,
) -> Frozen<Cell<T>> {
  columns: Int = if shape.is_leaf() { shape.border_count } else { shape.place_count() }
  var times = List<T>()
  times.reserve_exact(shape.arcs.size + shape.place_count() * columns + lanes)
  add_arc_times(edit times, shape.value, costs)
  if shape.is_leaf() {
    add_leaf_matrices(edit times, shape.value)
  } else {
    add_matrices(edit times, shape.value, halves)
  }

  times.grow_by(lanes, no_way<T>())
  min_plus.check(times)
  Frozen.of(Cell { shape, halves, times: Frozen.of(times) })
}

// The cell after a change to some streets. `changed` has the lower-numbered end of each, in order.
pub fn update<T: Time>(cell: Frozen<Cell<T>>, changed: [Node], costs: Costs) -> Frozen<Cell<T>> {
  if changed.is_empty() { return cell }
  halves = List.filled_by(cell.halves.size, i => {
    update(cell.halves[i], cell.shape.nodes_in_half(i, changed), costs)
  })

  rejoin(cell.value, halves, changed, costs)
}

// Updates a cell whose halves have been updated.
pub fn rejoin<T: Time>(
  cell: Cell<T>,
  take halves: List<Frozen<Cell<T>>>,
  changed: [Node],
  costs: Costs,
) -> Frozen<Cell<T>> {
  var is_same = not changed.last_items(1).any(node => cell.shape.own.has(node))
  for i, half in halves {
    if not cell.shape.nodes_in_half(i, changed).is_empty() {
      is_same = is_same and half.is_same_across(cell.halves[i].value)
    }
  }

  if is_same { cell.with_halves(halves) } else { join(cell.shape, halves, costs) }
}

fn Cell.with_halves<T: Time>(self, take halves: List<Frozen<Cell<T>>>) -> Frozen<Cell<T>> {
  Frozen.of(Cell { shape: @shape, halves, times: @times })
}

fn Cell.is_same_across<T: Time>(self, other: Cell<T>) -> Bool {
  count = Int(@shape.border_count) * @shape.border_count
  @across().times[..count] == other.across().times[..count]
}

fn add_arc_times<T: Time>(edit times: List<T>, shape: Shape, costs: Costs) {
  claim if succeeds and are_safe(old times) { are_safe(times) }

  for arc in shape.arcs { times.push(costs.time<T>(arc)) }
}

fn add_matrices<T: Time>(edit times: List<T>, shape: Shape, halves: [Frozen<Cell<T>>]) {
  (own, size) = (Int(shape.own_count), shape.place_count())
  stride = size.round_up(lanes)
  var square = blank<T>(size * stride)
  for i, half in halves {
    add_half(edit square, stride, shape.halves[i], half.across())
  }

  for i, arc in shape.arcs {
    edit time = square[arc.from * stride + arc.to]
    if times[i] < time { time = times[i] }
  }

  for place in 0..shape.standing_count() { square[place * stride + place] = T.of(0) }
  min_plus.close(edit square, size, stride, own)

  for from in own..size { times.extend(square[from * stride..][own..size]) }
  for from in 0..own { times.extend(square[from * stride..][..size]) }
  start = times.size
  times.grow_by(own * (size - own), no_way<T>())
  Rows { times: square, stride }.from(own, 0).transpose(edit times[start..], size - own, own)
}

fn add_half<T: Time>(edit square: [T], stride: Size, half: Half, across: Rows<T>) {
  half.visit_runs(:inward, from => {
    half.visit_runs(:outward, to => {
      block = across.from(from.position, to.position)
      block.lower(edit square[from.place * stride + to.place..], stride, from.count, to.count)
    })
  })
}

// A leaf has few arcs, so it's quickest to go over them until nothing changes (Bellman-Ford), with
// a border node in each lane.
simd fn add_leaf_matrices<T: Time>(edit times: List<T>, shape: Shape) {
  (own, border) = (Int(shape.own_count), Int(shape.border_count))
  own_arcs = shape.arcs[..shape.arc_starts[own]]
  times.grow_by((border + own) * border, no_way<T>())
  for first in 0..border by lanes {
    count = min(lanes, border - first)
    var rows = List.filled(own + border, [no_way<T>(); lanes])
    for lane in 0..count { rows[own + first + lane][lane] = T.of(0) }
    settle(own_arcs.size, i => follow(edit rows, own_arcs[i], times[i]))

    // So far a gate's row has been its way out. From here on it's the way in.
    rows[shape.standing_count()..].fill([no_way<T>(); lanes])
    for i in own_arcs.size..shape.arcs.size { _ = follow(edit rows, shape.arcs[i], times[i]) }

    edit across = times[shape.arcs.size..]
    for from, row in rows[own..] {
      across[from * border + first..][..count].copy_from(row[..count])
    }

    for lane in 0..count {
      edit column = across[border * border..].chunk(first + lane, own)
      for place in 0..own { column[place] = rows[place][lane] }
    }
  }
}

// Returns whether the arc is the start of a quicker way, in any lane.
inline fn follow<T: Time>(edit rows: [[T; lanes]], arc: Arc, time: T) -> Bool {
  onward = rows[arc.to]
  edit row = rows[arc.from]
  var quicker = u32(0)
  for lane in 0..lanes {
    best = row[lane].or_sum(time, onward[lane])
    quicker |= if best < row[lane] { u32(1) << lane } else { 0 }
    row[lane] = best
  }

  quicker != 0
}

// Goes back and forth over some arcs, until none of them improves anything.
inline fn settle(count: Size, improves: fn(Int) -> Bool) {
  loop {
    var has_improved = false
    for i in 0..count { has_improved |= improves(i) }
    if not replace(edit has_improved, false) { return }
    for i in reverse 0..count { has_improved |= improves(i) }
    if not has_improved { return }
  }
}

// Fills in a leaf's times from each of its places to the nearest of those whose time is 0.
pub fn Cell.times_to<T: Time>(self, edit times: [T]) {
  (arcs, arc_times) = (@shape.arcs[..], @arc_times())
  own_arc_count = @shape.arc_starts[@shape.own_count]
  settle(own_arc_count, i => follow_one(edit times, arcs[i], arc_times[i]))
  for i in own_arc_count..arcs.size { _ = follow_one(edit times, arcs[i], arc_times[i]) }
}

inline fn follow_one<T: Time>(edit times: [T], arc: Arc, time: T) -> Bool {
  before = times[arc.from]
  times[arc.from] = before.or_sum(time, times[arc.to])
  times[arc.from] < before
}
