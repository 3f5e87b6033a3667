// Finds the fewest junctions that block every way across a band of the map.
//
// There are as many of them as there are ways across that share no junction. Those are found as a
// matching, which pairs the way into each junction with the way out of the one before it, or with
// its own way out if no crossing uses it.

pub type Side = near | cut | far

// A band's members are numbered from 0. Those on its near edge come first, and those on its far
// edge last.
pub data Band {
  near_end: Size,
  far_start: Size,
  starts: List<u32>,  // where each member's `onward` list starts, up to and including `far_start`
  onward: List<u32>,  // itself and its neighbors, other than those on the near edge
  size: Size,
}

const nobody = u32.max_value()

data Entrance { comes_from: u32, seen_in: u32 = 0 }

// A member on the path that's being tried, and the position in `onward` after its latest choice.
data Attempt { member: u32, next: u32 }

pub fn Band.sides(self) -> List<Side> {
  var entrances = List.filled_by(@size, member => Entrance {
    comes_from: if member < @far_start { u32(member) } else { nobody },
  })

  var unmatched = List.filled_by(@near_end, member => u32(member))
  var path = List<Attempt>(), round = u32(0)
  loop {
    round += 1
    count = unmatched.size
    unmatched.retain(start => not @add_crossing(start, round, edit entrances, edit path))
    if unmatched.size == count { break }
  }

  // The last round got into the cut's members, and couldn't get out of them.
  var sides = List.filled_by(@size, member => {
    if member < @near_end or entrances[member].seen_in == round { Side.cut } else { Side.far }
  })

  for member in unmatched { sides[member] = :near }
  for entrance in entrances {
    if entrance.seen_in == round { sides[entrance.comes_from] = :near }
  }

  sides
}

// Looks depth first for one more way across, and reroutes the others to make room for it.
fn Band.add_crossing(
  self,
  start: u32,
  round: u32,
  edit entrances: [Entrance],
  edit path: List<Attempt>,
) -> Bool {
  path.clear()
  var attempt = Attempt { member: start, next: @starts[start] }
  loop {
    if attempt.next == @starts[attempt.member + 1] {
      attempt = path.pop() else return false
      continue
    }

    edit entrance = entrances[@onward[attempt.next]]
    attempt.next += 1
    if entrance.seen_in == round { continue }
    entrance.seen_in = round
    path.push(attempt)
    if entrance.comes_from == nobody { break }
    attempt = Attempt { member: entrance.comes_from, next: @starts[entrance.comes_from] }
  }

  for step in path { entrances[@onward[step.next - 1]].comes_from = step.member }
  true
}
