// Finds a table's rows from a hierarchy.
//
// A route stays inside some smallest region, and so passes one of that region's own nodes. So its
// time is the least, over the own nodes of each region that has both its ends, of the time to that
// node and the time from it. The times from them are worked out once for a whole table.
import ./cells { Cell }
import ./hierarchy { Hierarchy }
import ./layouts { Layout }
import ./min_plus { Product, Rows, Time, blank, no_way }
import ./nodes { Node, Span }
import ./shapes { Direction, Half, Shape }
import ./streets { Junction }

// A table's targets. Each different one has a *slot*, and those in a region are consecutive.
pub type Targets<T: Time> {
  pub readonly hierarchy: Hierarchy<T>,
  whole: Block<T>,
  pub readonly slots: List<u32>,  // for each column
}

// The targets in one region.
data Block<T> {
  first_slot: Size,
  count: Size,
  times: List<T> = [],    // a row for each own node, and a column for each target
  nearest: List<T> = [],  // each target's least time from any of the region's places
  halves: List<Block<T>> = [],
}

pub fn Targets.new<T: Time>(hierarchy: Hierarchy<T>, junctions: [Junction]) -> Targets<T> {
  claim if succeeds {
    identical(result.hierarchy, hierarchy) and result.slots.size == junctions.size
  }

  numbering = hierarchy.layout.numbering
  var columns = List.filled_by(junctions.size, i => (numbering.nodes_at(junctions[i]), i))
  columns.sort_by_int(((goal, _)) => goal.start)

  var goals = List<Span>(), slots = List.filled(junctions.size, u32(0))
  for (goal, column) in columns {
    if goals.last() != goal { goals.push(goal) }
    slots[column] = u32(goals.size - 1)
  }

  Targets { hierarchy, whole: gather(hierarchy.whole.value, goals, 0).0, slots }
}

// The most times that it takes at once to work out these targets.
pub fn peak_time_count(layout: Layout, junctions: [Junction]) -> Size {
  var starts = junctions.map(junction => layout.numbering.first_node(junction))
  starts.sort_by_int(start => start)
  starts.dedup()
  footprint(layout.whole.value, starts).peak
}

// How many times `gather` keeps for some goals, and the most that it has at once.
data Footprint { kept: Size = 0, peak: Size = 0 }

fn footprint(shape: Shape, starts: [Node]) -> Footprint {
  if starts.is_empty() { return Footprint {} }
  var kept: Size = 0, peak: Size = 0
  for i, half in shape.halves {
    inner = footprint(half.shape.value, shape.nodes_in_half(i, starts))
    (kept, peak) = (kept + inner.kept, max(peak, kept + inner.peak))
  }

  // A block's record and its spare lanes take about as much as four vectors.
  kept += starts.size * (Int(shape.own_count) + 1) + 4 * min_plus.lanes
  Footprint { kept, peak: starts.size * shape.place_count() + max(peak, kept) }
}

// The times between some stops and the places of one cell, with a row for each stop.
data Reach<T> { own: List<T>, own_count: Size, border: List<T>, border_count: Size }

fn Reach.new<T: Time>(cell: Cell<T>, stop_count: Size) -> Reach<T> {
  (own_count, border_count) = (Int(cell.shape.own_count), Int(cell.shape.border_count))
  Reach {
    own: blank<T>(stop_count * own_count),
    own_count,
    border: blank<T>(stop_count * border_count),
    border_count,
  }
}

// Fills in some rows from the times between their stops and a half's border.
fn Reach.lift<T: Time>(
  edit self,
  first_row: Size,
  count: Size,
  half: Half,
  direction: Direction,
  inner: [T],
) {
  if count == 0 { return }
  times = Rows { times: inner, stride: half.shape.border_count }
  cut = half.cut(direction)
  times.lower(edit @own[first_row * @own_count + cut.place..], @own_count, count, cut.count)
  for run in half.runs {
    edit border = @border[first_row * @border_count + run.place - @own_count..]
    times.from(0, run.position).lower(edit border, @border_count, count, run.count)
  }
}

// The routes that go on from some of the own nodes, by the first `width` columns of `onward`.
fn by_way_of<T: Time>(
  own: Rows<T>,
  count: Size,
  nodes: Span,
  onward: Rows<T>,
  width: Size,
) -> Product<T> {
  Product {
    left: own.from(0, nodes.start),
    right: onward.from(nodes.start, 0),
    height: if nodes.size() == 0 { 0 } else { count },
    depth: nodes.size(),
    width,
  }
}

// Returns the goals' block, and the times to each of them from the cell's border.
fn gather<T: Time>(cell: Cell<T>, goals: [Span], first_slot: Size) -> (Block<T>, List<T>) {
  var block = Block<T> { first_slot, count: goals.size }
  if goals.is_empty() { return (block, []) }

  shape = cell.shape
  var reach = Reach(cell, goals.size), done: Size = 0
  for i, half in cell.halves {
    end = goals.partition_point(goal => goal.start < half.shape.own.end)
    count = max(end - done, 0)
    (inner, border) = gather(half.value, goals[done..][..count], first_slot + done)
    block.halves.push(inner)
    reach.lift(done, count, shape.halves[i], :inward, border)
    done += count
  }

  for row in done..goals.size {
    var times = List.filled(shape.place_count(), no_way<T>())
    for node in goals[row].start..goals[row].end { times[node - shape.own.start] = T.of(0) }
    if shape.is_leaf() { cell.times_to(edit times) }
    reach.own.chunk(row, shape.own_count).copy_from(times[..shape.own_count])
    reach.border.chunk(row, shape.border_count).copy_from(times[shape.own_count..])
  }

  own = Rows { times: reach.own, stride: shape.own_count }
  if shape.is_leaf() {
    min_plus.check(reach.own)
  } else {
    (nodes, width) = (Span { start: 0, end: shape.own_count }, shape.border_count)
    by_way_of(own, goals.size, nodes, cell.inward(), width).lower(edit reach.border, width)
  }

  min_plus.check(reach.border)
  block.nearest = List.filled_by(goals.size, row => {
    from_own = min_plus.least(reach.own.chunk(row, shape.own_count))
    min(from_own, min_plus.least(reach.border.chunk(row, shape.border_count)))
  })

  block.times = blank<T>(goals.size * shape.own_count)
  own.transpose(edit block.times, goals.size, shape.own_count)
  (block, reach.border)
}

// A row for each source, and a column for each slot.
pub data Sheet<T> { times: List<T>, slot_count: Size }

// The entries of a row, for the columns that have these slots.
pub spec fn Sheet.row<T: Time>(self, row: Int, slots: [u32]) -> List<Int?> {
  start = row * @slot_count
  if start < 0 or start + @slot_count > @times.size { return [] }
  slots.map(slot => entry_at(@times[start..start + @slot_count], slot))
}

pub spec fn entry_at<T: Time>(times: [T], slot: u32) -> Int? {
  if slot < times.size and times[slot].seconds() < T.no_way { times[slot].seconds() } else { none }
}

// Sources that are close together share most of their work, so they have to come in node order.
pub fn Targets.times_from<T: Time>(self, sources: [Junction]) -> Sheet<T> {
  starts = sources.map(source => @hierarchy.layout.numbering.first_node(source))
  if not starts.is_sorted() { panic("the sources are out of order") }
  var sheet = Sheet { times: blank<T>(sources.size * @whole.count), slot_count: @whole.count }
  _ = sheet.climb(@hierarchy.whole.value, @whole, starts, 0)
  sheet
}

// Adds the routes that stay in this cell, and returns the times from each start to its border.
fn Sheet.climb<T: Time>(
  edit self,
  cell: Cell<T>,
  block: Block<T>,
  starts: [Node],
  first_row: Size,
) -> List<T> {
  shape = cell.shape
  var reach = Reach(cell, starts.size), done: Size = 0
  for i, half in cell.halves {
    end = starts.partition_point(start => start < half.shape.own.end)
    if end <= done { continue }
    inner: read Block<T> = if block.count == 0 { block } else { block.halves[i] }
    border = @climb(half.value, inner, starts[done..end], first_row + done)
    reach.lift(done, end - done, shape.halves[i], :outward, border)
    done = end
  }

  for row in done..starts.size {
    place = starts[row] - shape.own.start
    reach.own[row * shape.own_count + place] = T.of(0)
    if shape.is_leaf() {
      cell.from_leaf(place, edit reach.border.chunk(row, shape.border_count))
    }
  }

  limits = List.filled_by(starts.size, row => @limit(first_row + row, block))

  // A leaf's block already allows for the ways between its own nodes.
  if not shape.is_leaf() { reach.go_on(cell.outward(), limits, block.count > 0) }
  if block.count > 0 {
    own = Rows { times: reach.own, stride: shape.own_count }
    onward = Rows { times: block.times, stride: block.count }
    routes = by_way_of(own, starts.size, reach.own_nodes_within(limits), onward, block.count)
    routes.lower(edit @times[first_row * @slot_count + block.first_slot..], @slot_count)
  }

  reach.border
}

// Goes on from the own nodes to the border, and if the cell has targets, to each other.
fn Reach.go_on<T: Time>(edit self, outward: Rows<T>, limits: [T], has_targets: Bool) {
  (entered, nodes) = (copy @own, @own_nodes_within(limits))
  own = Rows { times: entered, stride: @own_count }
  to_border = by_way_of(own, limits.size, nodes, outward.from(0, @own_count), @border_count)
  to_border.lower(edit @border, @border_count)
  if has_targets {
    by_way_of(own, limits.size, nodes, outward, @own_count).lower(edit @own, @own_count)
  }

  // Overflow can only hide a route from a row that lacks one, and that row has no limit.
  if limits.has(no_way<T>()) {
    min_plus.check(@own)
    min_plus.check(@border)
  }
}

// A route that takes this long to get to one of the block's places can't improve the row. That
// spares a table of one district most of the work on the city around it.
fn Sheet.limit<T: Time>(self, row: Size, block: Block<T>) -> T {
  if block.count < @slot_count { return no_way<T>() }
  min_plus.largest_gap(@times.chunk(row, @slot_count), block.nearest)
}

// A span with every own node that some stop gets to in less than its limit.
fn Reach.own_nodes_within<T: Time>(self, limits: [T]) -> Span {
  var start = @own_count, end: Size = 0
  for row, limit in limits {
    times = @own.chunk(row, @own_count)
    if min_plus.least(times) >= limit { continue }
    start = times[..start].find_where(time => time < limit) else start
    if times[end..].find_last_where(time => time < limit) is some(last) { end += last + 1 }
  }

  Span { start: u32(min(start, end)), end: u32(end) }
}
