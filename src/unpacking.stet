// Turns times between the places of cells back into the streets that take that long.
//
// Most of the time here would go in waiting for memory. So a whole route is unpacked one level at a
// time, and all of that level's cells are fetched before any is used.
import ./cells { Cell }
import ./min_plus { Rows, Time }
import ./nodes { Span }
import ./shapes { Place, no_street }
import ./streets { StreetId }

// The quickest way from one of a cell's places to another.
pub data Hop<T: Time> { cell: read Cell<T>, from: Place, to: Place, seconds: T }

pub type Piece<T: Time> = street(StreetId) | hop(Hop<T>)

pub fn streets_of<T: Time>(take pieces: List<Piece<T>>) -> List<StreetId> {
  var route = Unpacking<T> {}
  route.parts.reserve(1024)
  top_count = pieces.size
  for piece in take pieces { route.add(piece) }
  while not route.hops.is_empty() {
    hops = route.hops.take()
    route.hops.reserve(2 * hops.size)
    for (_, hop) in hops { hop.cell.prefetch_outline() }
    for (_, hop) in hops { hop.cell.prefetch_halves() }
    for (_, hop) in hops { hop.cell.prefetch_way(hop.from, hop.to) }
    for (part, hop) in hops {
      start = u32(route.parts.size)
      goal = Goal {
        places: Span { start: hop.to, end: hop.to + 1 },
        times: hop.cell.column(hop.to),
      }

      walk(hop.cell, hop.from, goal, hop.seconds.seconds(), step => route.add(step.piece(hop.cell)))
      route.parts[part] = :parts(Span { start, end: u32(route.parts.size) })
    }
  }

  route.streets(top_count)
}

// A tree of a route's parts, and the hops that have yet to be broken into theirs.
data Unpacking<T: Time> { parts: List<Part> = [], hops: List<(Size, Hop<T>)> = [] }

type Part = street(StreetId) | parts(Span)

inline fn Unpacking.add<T: Time>(edit self, take piece: Piece<T>) {
  from piece

  match take piece {
    :street(street) => @parts.push(:street(street))
    :hop(hop) => {
      @hops.push((@parts.size, hop))
      @parts.push(:parts(Span { start: 0, end: 0 }))
    }
  }
}

fn Unpacking.streets<T: Time>(self, top_count: Size) -> List<StreetId> {
  var streets = List<StreetId>()
  var outer = List<Span>()
  var rest = Span { start: 0, end: u32(top_count) }
  streets.reserve(@parts.size)
  loop {
    if rest.start == rest.end {
      rest = outer.pop() else return streets
      continue
    }

    rest.start += 1
    match @parts[rest.start - 1] {
      :street(street) => if street != no_street { streets.push(street) }
      :parts(inner) => outer.push(replace(edit rest, inner))
    }
  }
}

// Where a walk is going. `times` has one column, with each own node's time to get there.
pub data Goal<T> { places: Span, times: Rows<T> }

// `half` means crossing that half, between two positions in its border.
type Way = street(StreetId) | half(half: Size, from: Size, to: Size)

pub type Step { to: Size, seconds: Int, way: Way }

pub inline fn Step.piece<T: Time>(self, cell: read Cell<T>) -> Piece<T> {
  from cell

  match @way {
    :street(street) => :street(street)
    :half(half, from, to) => {
      inner: read Cell<T> = cell.halves[half].value
      own = inner.shape.own_count
      :hop(Hop { cell: inner, from: u16(own + from), to: u16(own + to), seconds: T.of(@seconds) })
    }
  }
}

// Takes each step of a quickest way from a place to a goal, which is `seconds` away.
pub inline fn walk<T: Time>(
  cell: Cell<T>,
  from: Size,
  goal: Goal<T>,
  seconds: Int,
  take_step: fn(Step),
) {
  // A walk from the border takes at least one step, even if it ends at the same gate.
  own = cell.shape.own_count
  if from < own and goal.places.has(from) { return }
  var at = from, left = seconds
  loop {
    step = find_step(cell, at, goal, left, step => step.gets_on(goal) or at >= own) else {
      var steps = leave_plateau(cell, at, goal, left)
      last = steps.pop() else panic("a step leaves the plateau")
      for step in steps { take_step(step) }
      last
    }

    take_step(step)
    if goal.places.has(step.to) { return }
    (at, left) = (step.to, left - step.seconds)
  }
}

fn Step.gets_on<T>(self, goal: Goal<T>) -> Bool { @seconds > 0 or goal.places.has(@to) }

// The first acceptable step of a quickest way to the goal, which is `left` seconds away.
inline fn find_step<T: Time>(
  cell: Cell<T>,
  at: Size,
  goal: Goal<T>,
  left: Int,
  accepts: fn(Step) -> Bool,
) -> Step? {
  shape = cell.shape
  own: Int = shape.own_count
  for i in shape.arc_starts[at]..shape.arc_starts[at + 1] {
    (arc, seconds) = (shape.arcs[i], cell.arc_times()[i].seconds())
    is_quickest = if arc.to < own {
      seconds + goal.times.at(arc.to, 0).seconds() == left
    } else {
      seconds == left and goal.places.has(arc.to)
    }

    step = Step { to: arc.to, seconds, way: :street(arc.street()) }
    if is_quickest and accepts(step) { return step }
  }

  // Looking for a way straight to the goal reads far less memory, so that comes first.
  for i, half in shape.halves {
    from = half.position_of(at, :inward) else continue
    to = half.position_of(goal.places.start, :outward) else continue
    step = Step { to: goal.places.start, seconds: left, way: :half(i, from, to) }
    if cell.halves[i].across().at(from, to).seconds() == left and accepts(step) { return step }
  }

  for i, half in shape.halves {
    from = half.position_of(at, :inward) else continue
    (across, cut) = (cell.halves[i].across(), half.cut(:outward))
    for position, time in across.times[from * across.stride..][..cut.count] {
      (to, seconds) = (cut.place + position, time.seconds())
      if seconds > left or seconds + goal.times.at(to, 0).seconds() != left { continue }
      step = Step { to, seconds, way: :half(i, from, position) }
      if accepts(step) { return step }
    }
  }

  none
}

// Steps that take no time could lead round in circles, so they're searched breadth first. This
// returns a series of them, and then one that gets on.
fn leave_plateau<T: Time>(cell: Cell<T>, from: Size, goal: Goal<T>, left: Int) -> List<Step> {
  var paths = Deque<List<Step>>(), seen = Set.of([from])
  paths.push_back([])
  loop {
    path = paths.pop_front() else panic("a cell's time is that of some route")
    way_off = find_step(cell, path.last()?.to else from, goal, left, step => {
      if seen.add(step.to) { paths.push_back(path + [step]) }
      step.gets_on(goal)
    })

    if way_off is some(step) { return path + [step] }
  }
}
