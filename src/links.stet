// The streets that meet at each junction, whichever way they may be driven.
import ./streets { Junction, StreetId, StreetMap }

pub type Links { starts: List<u32>, neighbors: List<Junction>, streets: List<StreetId> }

// Few junctions have more streets than this.
const usual_count = 4

pub fn Links.new(map: StreetMap) -> Links {
  var starts = List.filled(map.junction_count + 1, u32(0)), total = u32(0)
  for junction, count in map.street_counts {
    total += count
    starts[junction] = total
  }

  // Each start begins at the end of its junction's links, and moves down as they're filled in.
  starts[map.junction_count] = total
  var neighbors = List.filled(total + usual_count, u32(0)), streets = List.filled(total, u32(0))
  for id, street in map.streets {
    for (here, there) in [(street.from, street.to), (street.to, street.from)] {
      starts[here] -= 1
      neighbors[starts[here]] = there
      streets[starts[here]] = u32(id)
      if here == there { break }
    }
  }

  Links { starts, neighbors, streets }
}

// The links of just some of the streets.
pub fn Links.only(self, keeps: fn(StreetId) -> Bool) -> Links {
  var kept = Links { starts: [0], neighbors: [], streets: [] }
  for junction in 0..@junction_count() {
    for link in @starts[junction]..@starts[junction + 1] {
      if not keeps(@streets[link]) { continue }
      kept.neighbors.push(@neighbors[link])
      kept.streets.push(@streets[link])
    }

    kept.starts.push(u32(kept.streets.size))
  }

  kept.neighbors.grow_by(usual_count, 0)
  kept
}

pub fn Links.junction_count(self) -> Size { @starts.size - 1 }

pub fn Links.neighbors_of(self, junction: Junction) -> [Junction] {
  @neighbors[@starts[junction]..@starts[junction + 1]]
}

// Visits each neighbor, and the junction itself as often as it takes to make up the usual count. So
// how many neighbors there are seldom decides a branch.
pub inline fn Links.visit_around(self, junction: Junction, visit: fn(Junction)) {
  (start, end) = (Int(@starts[junction]), Int(@starts[junction + 1]))
  usual = @neighbors[start..start + usual_count]
  for i in 0..usual_count {
    neighbor = usual[i]
    visit(if start + i < end { neighbor } else { junction })
  }

  for i in start + usual_count..end { visit(@neighbors[i]) }
}

pub fn Links.streets_at(self, junction: Junction) -> [StreetId] {
  @streets[@starts[junction]..@starts[junction + 1]]
}
