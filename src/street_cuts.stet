// Cuts a region in two across streets, and not at junctions.
//
// The junctions are lined up by their levels, and the narrowest place is found among those in the
// middle of the line.
part of dissection

// How much each level counts toward a junction's position. In a grid, the lines that cross the
// fewest streets are diagonal to those that have the fewest junctions. Each of these is at right
// angles to the one that's two along.
const headings = [[1, 0], [1, 1], [0, 1], [1, -1]]

fn Point.along(self, heading: Size) -> Int {
  weights = headings[heading % headings.size]
  weights[0] * @levels[0] + weights[1] * @levels[1]
}

// `crossings` counts the streets between the line's first half and its second.
data Lineup { points: List<Point>, heading: Size, crossings: Int }

fn Cutter.line_up(edit self, take points: List<Point>, heading: Size) -> Lineup {
  points.sort_by_int(point => point.along(heading))
  var crossings = 0
  @visit_streets(points, (first, second, _) => crossings += Int(first < points.size / 2 <= second))
  Lineup { points, heading, crossings }
}

// Visits each street between two of the points, with the lower of their positions and the higher.
inline fn Cutter.visit_streets(edit self, points: [Point], visit: fn(Size, Size, StreetId)) {
  for position, point in points { @marks[point.junction] = u32(position) }
  for position, point in points {
    ids = @links.streets_at(point.junction)
    for link, neighbor in @links.neighbors_of(point.junction) {
      if @marks[neighbor] > position { visit(position, @marks[neighbor], ids[link]) }
    }
  }

  for point in points { @marks[point.junction] = 0 }
}

fn Cutter.split_across_streets(edit self, points: [Point]) -> Split {
  require points.size >= 2

  var line = @line_up(points, 0)
  for heading in 1..headings.size {
    other = @line_up(points, heading)
    if other.crossings < line.crossings { line = other }
  }

  is_near = @narrowest_parting(line.points)
  var crossed = List<(Int, Size, Size, StreetId)>(), halves = [List<Point>(), List<Point>()]
  @visit_streets(line.points, (first, second, id) => {
    if is_near[first] != is_near[second] {
      crossed.push((line.points[first].along(line.heading + 2), first, second, id))
    }
  })

  for position, point in line.points { halves[Int(not is_near[position])].push(point) }

  // In order along the cut, the streets that lead into a smaller region are mostly consecutive.
  Split { cut: [], crossed: crossed.sorted().map(it => it.3), halves }
}

// For each point of a line, whether it goes in the first half.
fn Cutter.narrowest_parting(edit self, points: [Point]) -> List<Bool> {
  // This many points at each end stay together, and count as one place.
  margin = max(2 * points.size / 5, 1)
  last = points.size - 2 * margin + 1
  places = List.filled_by(points.size, position => u32((position - margin + 1).clamp(0, last)))
  var streets = List<Ends>()
  @visit_streets(points, (first, second, _) => {
    if places[first] != places[second] { streets.push([places[first], places[second]]) }
  })

  is_near = flows.near_side(last + 1, streets, @limits.cut_size) else fail Tangled {}
  places.map(place => is_near[place])
}
