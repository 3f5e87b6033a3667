// Cuts a map in two at a few junctions, and then each half in the same way (nested dissection).
//
// A map has no coordinates, so each junction gets two levels in their place: how many streets it is
// from each of two far corners. The junctions at one level separate those below it from those
// above. A cut starts from a level that has few, and is then moved to a narrower place nearby.
// street_cuts.stet uses the same levels to cut across streets. Expressways play no part in this,
// and are added to each cut afterward.
part street_cuts

import ./bands { Band, Side }
import ./flows { Ends }
import ./expressways { Wiring }
import ./links { Links }
import ./streets { Junction, StreetId }

// Only the `crossed` streets join one half to the other. A region that isn't cut has all its
// junctions as its own.
pub data Region {
  own: List<Junction>,
  crossed: List<StreetId> = [],
  halves: List<Frozen<Region>> = [],
}

pub type CutKind = at_junctions | across_streets

pub data Limits {
  leaf_size: Size,  // A region of up to this many junctions isn't cut.
  cut_size: Size,
  kind: CutKind = :at_junctions,
}

// The map is too richly connected to be worth cutting up.
pub data Tangled {}

pub data Point { junction: Junction, levels: [u32; 2] = [0, 0] }

pub data Split { cut: List<Junction>, crossed: List<StreetId> = [], halves: [List<Point>; 2] }

// Between calls, `marks` has a 0 for each junction. `links` has the ordinary streets.
pub type Cutter {
  links: read Links,
  expressways: read Frozen<Links>?,
  limits: Limits,
  marks: List<u32>,
}

pub fn Cutter.new(wiring: read Wiring, limits: Limits) -> Cutter {
  marks = List.filled(wiring.all.junction_count(), u32(0))
  Cutter { links: wiring.ordinary.value, expressways: wiring.expressways, limits, marks }
}

pub fn Cutter.all_points(edit self) -> List<Point> {
  @survey(List.filled_by(@links.junction_count(), junction => u32(junction)))
}

pub fn Cutter.dissect(edit self, points: [Point]) -> Frozen<Region> {
  if points.size <= @limits.leaf_size {
    return Frozen.of(Region { own: points.map(point => point.junction) })
  }

  Split { cut, crossed, halves } = @split(points)

  // allow(may-not-terminate): a half has at most four fifths of the points.
  Frozen.of(Region { own: cut, crossed, halves: halves.map(half => @dissect(half)) })
}

// Neither half has more than four fifths of the points.
pub fn Cutter.split(edit self, points: [Point]) -> Split {
  require points.size > 0

  // The levels of a larger region usually do for its parts. If they give a far longer cut than a
  // grid would need, they're measured again.
  line = best_line(points)
  if line.size() * line.size() <= min(4 * points.size, points.size * points.size / 4) {
    return @split_by_levels(points, line)
  }

  surveyed = @survey(points.map(point => point.junction))
  @split_by_levels(surveyed, best_line(surveyed))
}

fn Cutter.split_by_levels(edit self, points: [Point], line: Line) -> Split {
  var split = match @limits.kind {
    :at_junctions => @split_near(points, line)
    :across_streets => @split_across_streets(points)
  }

  if @expressways is some(links) { @cut_expressways(links.value, edit split) }
  split
}

// Adds to a cut each expressway that joins its halves, or else that one's exit in the first half.
fn Cutter.cut_expressways(edit self, expressways: Links, edit split: Split) {
  for point in split.halves[1] { @marks[point.junction] = 1 }
  var exits = Set<Junction>()
  for point in split.halves[0] {
    for link, neighbor in expressways.neighbors_of(point.junction) {
      if @marks[neighbor] == 0 { continue }
      match @limits.kind {
        :at_junctions => exits.add(point.junction)
        :across_streets => split.crossed.push(expressways.streets_at(point.junction)[link])
      }
    }
  }

  for point in split.halves[1] { @marks[point.junction] = 0 }
  if not exits.is_empty() {
    split.halves[0].retain(point => not exits.has(point.junction))
  }

  split.cut.append(exits.keys())
  if split.cut.size + split.crossed.size > @limits.cut_size { fail Tangled {} }
}

// One level on one axis. `below` counts the points under each level, from `lowest` up.
data Line { axis: Axis, lowest: u32, below: List<u32>, at: Size, cost: F64 }

type Axis = Int where 0 <= it < 2

fn Line.size(self) -> Int { @below[@at + 1] - @below[@at] }

fn best_line(points: [Point]) -> Line {
  var lowest = [u32.max_value(); 2], highest = [u32(0); 2]
  for point in points {
    for axis in 0..2 {
      lowest[axis] = min(lowest[axis], point.levels[axis])
      highest[axis] = max(highest[axis], point.levels[axis])
    }
  }

  var first_counts = List.filled(highest[0] - lowest[0] + 2, u32(0))
  var second_counts = List.filled(highest[1] - lowest[1] + 2, u32(0))
  for point in points {
    first_counts[point.levels[0] - lowest[0] + 1] += 1
    second_counts[point.levels[1] - lowest[1] + 1] += 1
  }

  first = best_line_on(0, lowest[0], first_counts, points.size)
  second = best_line_on(1, lowest[1], second_counts, points.size)
  if first.cost <= second.cost { first } else { second }
}

// `below` begins with a 0 and then the count for each level, and is added up along the way.
fn best_line_on(axis: Axis, lowest: u32, take below: List<u32>, total: Size) -> Line {
  var at: Size = 0, least_cost = F64.infinity()
  for level in 0..below.size - 1 {
    (under, size) = (Int(below[level]), Int(below[level + 1]))
    over = total - under - size
    below[level + 1] += below[level]
    if 3 * max(under, over) > 2 * total { continue }
    cost = F64(size) / F64((under + 1) * (over + 1))
    if cost < least_cost { (at, least_cost) = (level, cost) }
  }

  Line { axis, lowest, below, at, cost: least_cost }
}

// A wider band has a shorter cut, but takes longer to search. That pays best in a large region.
fn band_size(total: Int) -> Int {
  if total >= 5000 { total / 12 } else { total / 20 }
}

const max_band_levels = 32

// The first and last levels of the band in which to look for a better cut than this line.
fn Line.band(self) -> (Size, Size) {
  total: Int = @below[@below.size - 1]
  var first = @at, last = @at
  if @size() == 0 { return (first, last) }
  for _ in 0..max_band_levels / 2 {
    if 5 * (total - @below[last + 1]) >= total { last += 1 }
    if @below[last + 1] - @below[first] >= band_size(total) { break }
    if 5 * @below[first] >= total { first -= 1 }
  }

  (first, last)
}

fn Cutter.split_near(edit self, points: [Point], line: Line) -> Split {
  (first, last) = line.band()
  (start, end) = (line.below[first], line.below[last + 1])
  var near = List<Point>(), far = List<Point>(), next = copy line.below
  var members = List.filled(end - start, Point { junction: 0 })
  near.reserve_exact(end)
  far.reserve_exact(points.size - start)
  for point in points {
    level = point.levels[line.axis] - line.lowest
    if level < first {
      near.push(point)
    } else if level > last {
      far.push(point)
    } else {
      members[next[level] - start] = point
      next[level] += 1
    }
  }

  sides = if first == last {
    List.filled(members.size, Side.cut)
  } else {
    @band_of(members, line.below[first + 1] - start, line.below[last] - start).sides()
  }

  var cut = List<Point>()
  for member, point in members {
    match sides[member] {
      :near => near.push(point)
      :cut => cut.push(point)
      :far => far.push(point)
    }
  }

  if cut.size > @limits.cut_size { fail Tangled {} }

  // In order along the cut, the junctions that a smaller region borders on are mostly consecutive.
  cut.sort_by(point => point.levels[1 - line.axis])
  Split { cut: cut.map(point => point.junction), halves: [near, far] }
}

fn Cutter.band_of(edit self, members: [Point], near_end: Size, far_start: Size) -> Band {
  for member in near_end..members.size { @marks[members[member].junction] = u32(member + 1) }

  var starts = List.filled(far_start + 1, u32(0)), count = 0
  var onward = List.filled(4 * far_start, u32(0))
  for member in 0..far_start {
    neighbors = @links.neighbors_of(members[member].junction)
    if onward.size <= count + neighbors.size { onward.grow_by(onward.size + neighbors.size, 0) }
    for neighbor in neighbors {
      mark = @marks[neighbor]
      onward[count] = max(mark, 1) - 1
      count += Int(mark != 0)
    }

    onward[count] = u32(member)
    count += Int(member >= near_end)
    starts[member + 1] = u32(count)
  }

  for point in members[near_end..] { @marks[point.junction] = 0 }
  Band { near_end, far_start, starts, onward, size: members.size }
}

// During a survey, a junction's mark is 0 if it's outside the region or finished with, and
// otherwise this or its level.
const unvisited = 1
const first_level = 2

// Finds levels for some junctions. Parts that no street joins get levels with a gap between them.
fn Cutter.survey(edit self, junctions: [Junction]) -> List<Point> {
  for junction in junctions { @marks[junction] = unvisited }

  var points = List<Point>(), queue = List.filled(junctions.size + 1, u32(0))
  var base = u32(first_level)
  points.reserve_exact(junctions.size)
  for seed in junctions {
    if @marks[seed] != unvisited { continue }

    // The farthest junction from anywhere is a corner.
    size = @spread(seed, base, edit queue)
    for junction in queue[..size] { @marks[junction] = unvisited }
    _ = @spread(queue[size - 1], base, edit queue)
    for junction in queue[..size] {
      points.push(Point { junction, levels: [@marks[junction], 0] })
    }

    edit part = points.last_items(size)
    corner = @next_corner(part, edit queue)
    for point in part { @marks[point.junction] = unvisited }
    _ = @spread(corner, base, edit queue)
    base = max(part[size - 1].levels[0], @marks[queue[size - 1]]) + 2
    for edit point in part { point.levels[1] = replace(edit @marks[point.junction], 0) }
  }

  points
}

// One end of the level that's halfway across a part, whose points are in order of their first
// level.
fn Cutter.next_corner(edit self, part: [Point], edit queue: [Junction]) -> Junction {
  middle = part[part.size / 2]
  margin = max(part.size / 2 - part.size / 16 - 1000, 0)
  belt = part[margin..part.size - margin]
  for point in belt { @marks[point.junction] = unvisited }
  _ = @spread(middle.junction, first_level, edit queue)

  var corner = middle.junction
  for point in belt {
    if point.levels[0] == middle.levels[0] and @marks[point.junction] > @marks[corner] {
      corner = point.junction
    }
  }

  corner
}

// Marks levels breadth first, and returns how many junctions that puts in the queue.
fn Cutter.spread(edit self, start: Junction, level: u32, edit queue: [Junction]) -> Size {
  edit marks = @marks[..]
  marks[start] = level
  queue[0] = start
  var done: Size = 0, size: Size = 1, next_level = level
  while done < size {
    next_level += 1
    for position in replace(edit done, size)..size {
      // A branch here would often be mispredicted.
      @links.visit_around(queue[position], neighbor => {
        mark = marks[neighbor]
        marks[neighbor] = if mark == unvisited { next_level } else { mark }
        queue[size] = neighbor
        size += Int(mark == unvisited)
      })
    }
  }

  size
}
