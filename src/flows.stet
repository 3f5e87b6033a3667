// Finds the fewest streets that part the first of some places from the last.
//
// There are as many of them as there are ways across that share no street. Once no more of those
// can be added, the cut is around the places that can still be reached.

// A street between two different places, which are numbered from 0.
pub type Ends = [u32; 2]

// A street in one direction. `room` is 2 if a way across uses the other direction, which is `back`.
data Way { to: u32, back: u32, room: u8 = 1 }

type Flow { starts: List<u32>, ways: List<Way>, seen_in: List<u32>, round: u32 = 0 }

// For each place, whether it's on the first one's side of the cut, or none if that would cross more
// than `max_size` streets.
pub fn near_side(place_count: Size, streets: [Ends], max_size: Size) -> List<Bool>? {
  require place_count >= 2

  var flow = Flow(place_count, streets), size = 0
  while size <= max_size {
    added = flow.add_crossings()
    if added == 0 { return flow.seen_in.map(round => round == flow.round) }
    size += added
  }

  none
}

fn Flow.new(place_count: Size, streets: [Ends]) -> Flow {
  var starts = List.filled(place_count + 1, u32(0))
  for ends in streets {
    for end in ends { starts[end] += 1 }
  }

  // Each start begins at the end of its place's ways, and moves down as they're filled in.
  for place in 0..place_count { starts[place + 1] += starts[place] }
  var ways = List.filled(2 * streets.size, Way { to: 0, back: 0 })
  for ends in streets {
    for end in ends { starts[end] -= 1 }
    for i, end in ends {
      ways[starts[end]] = Way { to: ends[1 - i], back: starts[ends[1 - i]] }
    }
  }

  Flow { starts, ways, seen_in: List.filled(place_count, u32(0)) }
}

// Looks depth first for more ways across, entering no place twice. Returns how many it found.
fn Flow.add_crossings(edit self) -> Int {
  @round += 1
  @seen_in[0] = @round
  var path = List<u32>(), at = u32(0), next = @starts[0], count = 0
  loop {
    if next == @starts[at + 1] {
      last = path.pop() else return count
      (at, next) = (@ways[@ways[last].back].to, last + 1)
      continue
    }

    Way { to, room, .. } = @ways[next]
    if room == 0 or @seen_in[to] == @round {
      next += 1
      continue
    }

    path.push(next)
    if to < @seen_in.size - 1 {
      @seen_in[to] = @round
      (at, next) = (to, @starts[to])
      continue
    }

    for way in path {
      @ways[way].room -= 1
      @ways[@ways[way].back].room += 1
    }

    count += 1
    (at, next) = (0, path[0] + 1)
    path.clear()
  }
}
