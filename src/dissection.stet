// Cuts a map in two at a few junctions, and then each half in the same way (nested dissection).
//
// A map has no coordinates, so each junction gets two levels in their place: how many streets it is
// from each of two far corners. The junctions at one level separate those below it from those
// above. A cut starts from a level that has few, and is then moved to a narrower place nearby.
import ./bands { Band, Side }
import ./links { Links }
import ./streets { Junction }

// No street joins one half to the other. A region that isn't cut has all its junctions as its own.
pub data Region { own: List<Junction>, halves: List<Frozen<Region>> = [] }

pub data Limits {
  leaf_size: Size,  // A region of up to this many junctions isn't cut.
  cut_size: Size,
}

// The map is too richly connected to be worth cutting up.
pub data Tangled {}

pub data Point { junction: Junction, levels: [u32; 2] = [0, 0] }

pub data Split { cut: List<Junction>, halves: [List<Point>; 2] }

// Between calls, `marks` has a 0 for each junction.
pub type Cutter { links: read Links, limits: Limits, marks: List<u32> }

pub fn Cutter.new(links: read Links, limits: Limits) -> Cutter {
  Cutter { links, limits, marks: List.filled(links.junction_count(), u32(0)) }
}

pub fn all_points(links: Links) -> List<Point> {
  List.filled_by(links.junction_count(), junction => Point { junction: u32(junction) })
}

pub fn Cutter.dissect(edit self, points: [Point]) -> Frozen<Region> {
  if points.size <= @limits.leaf_size {
    return Frozen.of(Region { own: points.map(point => point.junction) })
  }

  Split { cut, halves } = @split(points)
  Frozen.of(Region { own: cut, halves: halves.map(half => @dissect(half)) })
}

// Neither half has more than four fifths of the points.
pub fn Cutter.split(edit self, points: [Point]) -> Split {
  require points.size > 0

  // The levels of a larger region usually do for its parts. If they give a far longer cut than a
  // grid would need, they're measured again.
  line = best_line(points)
  if line.size() * line.size() <= min(4 * points.size, points.size * points.size / 4) {
    return @split_near(points, line)
  }

  surveyed = @survey(points)
  @split_near(surveyed, best_line(surveyed))
}

// One level on one axis. `below` counts the points under each level, from `lowest` up.
data Line { axis: Axis, lowest: u32, below: List<u32>, at: Size, cost: F64 }

type Axis = Int where 0 <= it < 2

fn Line.size(self) -> Int { @below[@at + 1] - @below[@at] }

fn best_line(points: [Point]) -> Line {
  (first, second) = (best_line_on(points, 0), best_line_on(points, 1))
  if first.cost <= second.cost { first } else { second }
}

fn best_line_on(points: [Point], axis: Axis) -> Line {
  var lowest = u32.max_value(), highest = u32(0)
  for point in points {
    lowest = min(lowest, point.levels[axis])
    highest = max(highest, point.levels[axis])
  }

  var below = List.filled(highest - lowest + 2, u32(0))
  for point in points { below[point.levels[axis] - lowest + 1] += 1 }

  var at: Size = 0, least_cost = F64.infinity()
  for level in 0..below.size - 1 {
    (under, size) = (Int(below[level]), Int(below[level + 1]))
    over = points.size - under - size
    below[level + 1] += below[level]
    if 3 * max(under, over) > 2 * points.size { continue }
    cost = F64(size) / F64((under + 1) * (over + 1))
    if cost < least_cost { (at, least_cost) = (level, cost) }
  }

  Line { axis, lowest, below, at, cost: least_cost }
}

// A wider band has a shorter cut, but takes longer to search.
const band_share = 12
const max_band_levels = 24

// The first and last levels of the band in which to look for a better cut than this line.
fn Line.band(self) -> (Size, Size) {
  total: Int = @below[@below.size - 1]
  var first = @at, last = @at
  if @size() == 0 { return (first, last) }
  for _ in 0..max_band_levels / 2 {
    if 5 * (total - @below[last + 1]) >= total { last += 1 }
    if band_share * (@below[last + 1] - @below[first]) >= total { break }
    if 5 * @below[first] >= total { first -= 1 }
  }

  (first, last)
}

fn Cutter.split_near(edit self, points: [Point], line: Line) -> Split {
  // Sorting by level leaves the band in one piece, with the rest of each half on its side of it.
  var sorted = List.filled(points.size, Point { junction: 0 }), next = copy line.below
  for point in points {
    edit position = next[point.levels[line.axis] - line.lowest]
    sorted[position] = point
    position += 1
  }

  (first, last) = line.band()
  (start, end) = (line.below[first], line.below[last + 1])
  members = sorted[start..end]
  sides = if first == last {
    List.filled(members.size, Side.cut)
  } else {
    @band_of(members, line.below[first + 1] - start, line.below[last] - start).sides()
  }

  var cut = List<Point>(), far = List<Point>(), near_size = start
  far.reserve(points.size - start)
  for member, side in sides {
    point = sorted[start + member]
    match side {
      :near => {
        sorted[near_size] = point
        near_size += 1
      }
      :cut => cut.push(point)
      :far => far.push(point)
    }
  }

  if cut.size > @limits.cut_size { fail Tangled {} }
  far.extend(sorted[end..])
  sorted.truncate(near_size)

  // In order along the cut, the junctions that a smaller region borders on are mostly consecutive.
  cut.sort_by(point => point.levels[1 - line.axis])
  Split { cut: cut.map(point => point.junction), halves: [sorted, far] }
}

fn Cutter.band_of(edit self, members: [Point], near_end: Size, far_start: Size) -> Band {
  for member in near_end..members.size { @marks[members[member].junction] = u32(member + 1) }

  var starts = List.filled(far_start + 1, u32(0)), count = 0
  var onward = List.filled(4 * far_start, u32(0))
  for member in 0..far_start {
    neighbors = @links.neighbors_of(members[member].junction)
    if onward.size <= count + neighbors.size { onward.grow_by(onward.size + neighbors.size, 0) }
    for neighbor in neighbors {
      mark = @marks[neighbor]
      onward[count] = max(mark, 1) - 1
      count += Int(mark != 0)
    }

    onward[count] = u32(member)
    count += Int(member >= near_end)
    starts[member + 1] = u32(count)
  }

  for point in members[near_end..] { @marks[point.junction] = 0 }
  Band { near_end, far_start, starts, onward, size: members.size }
}

// During a survey, a junction's mark is 0 if it's outside the region or finished with, and
// otherwise this or its level.
const unvisited = 1
const first_level = 2

// Gives the points new levels. Parts that no street joins get levels with a gap between them.
fn Cutter.survey(edit self, points: [Point]) -> List<Point> {
  for point in points { @marks[point.junction] = unvisited }

  var surveyed = List<Point>(), queue = List.filled(points.size + 1, u32(0))
  var base = u32(first_level)
  surveyed.reserve(points.size)
  for seed in points {
    if @marks[seed.junction] != unvisited { continue }

    // The farthest junction from anywhere is a corner.
    size = @spread(seed.junction, base, edit queue)
    for junction in queue[..size] { @marks[junction] = unvisited }
    _ = @spread(queue[size - 1], base, edit queue)
    for junction in queue[..size] {
      surveyed.push(Point { junction, levels: [replace(edit @marks[junction], unvisited), 0] })
    }

    // The next corner is at one end of the level that's halfway across from the first.
    edit part = surveyed.last_items(size)
    middle = part[size / 2]
    var corner = middle.junction
    _ = @spread(corner, base, edit queue)
    for point in part {
      if point.levels[0] == middle.levels[0] and @marks[point.junction] > @marks[corner] {
        corner = point.junction
      }
    }

    for point in part { @marks[point.junction] = unvisited }
    _ = @spread(corner, base, edit queue)
    base = max(part[size - 1].levels[0], @marks[queue[size - 1]]) + 2
    for edit point in part { point.levels[1] = replace(edit @marks[point.junction], 0) }
  }

  surveyed
}

// Marks levels breadth first, and returns how many junctions that puts in the queue.
fn Cutter.spread(edit self, start: Junction, level: u32, edit queue: [Junction]) -> Size {
  edit marks = @marks[..]
  marks[start] = level
  queue[0] = start
  var done: Size = 0, size: Size = 1
  while done < size {
    next_level = marks[queue[done]] + 1
    for neighbor in @links.neighbors_of(queue[done]) {
      // A branch here would often be mispredicted.
      mark = marks[neighbor]
      is_new = u32(Int(mark == unvisited))
      marks[neighbor] = mark + is_new * (next_level - unvisited)
      queue[size] = neighbor
      size += is_new
    }

    done += 1
  }

  size
}
