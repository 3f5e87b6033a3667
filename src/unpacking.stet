// Turns a time between two places of a cell back into the streets that take that long.
import ./cells { Cell }
import ./min_plus { Rows, Time }
import ./nodes { Span }
import ./streets { StreetId }

// Where a walk is going. `times` has one column, with each own node's time to get there.
pub data Goal<T> { places: Span, times: Rows<T> }

// `half` and `border` mean crossing that half, between those two nodes of its border.
type Way = street(StreetId) | half(half: Size, border: (Size, Size))

data Step { to: Size, seconds: Int, way: Way }

// Adds the streets from one place to another, which are `seconds` apart.
pub fn cross<T: Time>(
  cell: Cell<T>,
  from: Size,
  to: Size,
  seconds: Int,
  edit streets: List<StreetId>,
) {
  outward = cell.outward()
  column = if cell.shape.is_leaf() { to - cell.shape.own_count } else { to }
  goal = Goal {
    places: Span { start: u32(to), end: u32(to + 1) },
    times: Rows { ..outward, times: outward.times[column..] },
  }

  walk(cell, from, goal, seconds, edit streets)
}

pub fn walk<T: Time>(
  cell: Cell<T>,
  from: Size,
  goal: Goal<T>,
  seconds: Int,
  edit streets: List<StreetId>,
) {
  var at = from, left = seconds
  while not goal.places.has(at) {
    step = find_step(cell, at, goal, left, step => step.gets_on(goal)) else {
      var steps = leave_plateau(cell, at, goal, left)
      last = steps.pop() else panic("a step leaves the plateau")
      for step in steps { step.add_streets(cell, edit streets) }
      last
    }

    step.add_streets(cell, edit streets)
    (at, left) = (step.to, left - step.seconds)
  }
}

fn Step.gets_on<T>(self, goal: Goal<T>) -> Bool { @seconds > 0 or goal.places.has(@to) }

inline fn Step.add_streets<T: Time>(self, cell: Cell<T>, edit streets: List<StreetId>) {
  match @way {
    :street(street) => streets.push(street)
    :half(half, (from, to)) => {
      inner = cell.halves[half]
      own = inner.shape.own_count
      cross(inner.value, own + from, own + to, @seconds, edit streets)
    }
  }
}

// The first acceptable step of a quickest way to the goal, which is `left` seconds away.
inline fn find_step<T: Time>(
  cell: Cell<T>,
  at: Size,
  goal: Goal<T>,
  left: Int,
  accepts: fn(Step) -> Bool,
) -> Step? {
  shape = cell.shape
  own: Int = shape.own_count
  for i in shape.arc_starts[at]..shape.arc_starts[at + 1] {
    (arc, seconds) = (shape.arcs[i], cell.arc_times()[i].seconds())
    is_quickest = if arc.to < own {
      seconds + goal.times.at(arc.to, 0).seconds() == left
    } else {
      seconds == left and goal.places.has(arc.to)
    }

    step = Step { to: arc.to, seconds, way: :street(arc.street) }
    if is_quickest and accepts(step) { return step }
  }

  // Looking for a way straight to the goal reads far less memory, so that comes first.
  for i, half in shape.halves {
    from = half.position_of(at) else continue
    to = half.position_of(goal.places.start) else continue
    step = Step { to: goal.places.start, seconds: left, way: :half(i, (from, to)) }
    if cell.halves[i].across().at(from, to).seconds() == left and accepts(step) { return step }
  }

  for i, half in shape.halves {
    from = half.position_of(at) else continue
    across = cell.halves[i].across()
    for to, time in across.times[from * across.stride..][..own] {
      seconds = time.seconds()
      if seconds + goal.times.at(to, 0).seconds() != left { continue }
      step = Step { to, seconds, way: :half(i, (from, to)) }
      if accepts(step) { return step }
    }
  }

  none
}

// Steps that take no time could lead round in circles, so they're searched breadth first. This
// returns a series of them, and then one that gets on.
fn leave_plateau<T: Time>(cell: Cell<T>, from: Size, goal: Goal<T>, left: Int) -> List<Step> {
  var paths = Deque<List<Step>>(), seen = Set.of([from])
  paths.push_back([])
  loop {
    path = paths.pop_front() else panic("a cell's time is that of some route")
    way_off = find_step(cell, path.last()?.to else from, goal, left, step => {
      if seen.add(step.to) { paths.push_back(path + [step]) }
      step.gets_on(goal)
    })

    if way_off is some(step) { return path + [step] }
  }
}
