// A city for the scripts: a grid of side streets, with main roads every ten blocks and quicker
// ones every fifty. It shares no code with the server.
import random { Rng }

data Street { from: Int, to: Int, seconds: Int, is_one_way: Bool }

// A ban is the street in, the junction and the street out.
pub type City { pub readonly load: Text, streets: List<Street>, bans: Set<(Int, Int, Int)> }

pub fn City.street_count(self) -> Size { @streets.size }

pub fn City.new(side: Size, slowdown: Size, edit rng: Rng) -> City {
  var load = "0 load {side * side}\n", streets = List<Street>(), bans = Set<(Int, Int, Int)>()

  // For each junction, its streets along each axis.
  var streets_at = List.filled(side * side, [List<Int>(), List<Int>()])
  for here in 0..side * side {
    (x, y) = (here % side, here / side)
    for axis, (along, line, next) in [(x, y, here + 1), (y, x, here + side)] {
      is_side_street = line % 10 != 0
      if along == side - 1 or (is_side_street and rng.below(10) < 3) { continue }
      (least, most) = if is_side_street {
        (10, 25)
      } else if line % 50 != 0 {
        (6, 9)
      } else {
        (3, 5)
      }

      seconds = (least + rng.below(most - least + 1)) * slowdown
      kind = if is_side_street { rng.below(10) } else { 9 }
      (from, to) = if kind == 1 { (next, here) } else { (here, next) }
      load.add("{if kind <= 1 { "oneway" } else { "twoway" }} {from} {to} {seconds}\n")
      for end in [here, next] { streets_at[end][axis].push(streets.size) }
      streets.push(Street { from, to, seconds, is_one_way: kind <= 1 })
    }
  }

  for via, meeting in streets_at {
    if rng.below(25) >= 2 { continue }
    axis = rng.below(2)
    from = rng.choice(meeting[axis]) else continue
    onto = rng.choice(meeting[1 - axis]) else continue
    load.add("ban {from} {via} {onto}\n")
    bans.add((from, via, onto))
  }

  City { load: load + "end\n", streets, bans }
}

// Junctions from one square of the city.
pub fn stops(side: Size, width: Size, count: Size, edit rng: Rng) -> List<Text> {
  across = min(width, side)
  corner = rng.below(side - across + 1) * side + rng.below(side - across + 1)
  List.filled_by(count, _ => "{corner + rng.below(across) * side + rng.below(across)}")
}

pub fn number(word: Str) -> Int { word.to_int() else panic("\"{word}\" isn't a number") }

// Follows steps such as "7>12", and returns where they end and how long they take.
pub fn City.drive(self, closed: Set<Int>, start: Int, steps: [Str]) -> (Int, Int) {
  var at = start, came_by = -1, seconds = 0
  for step in steps {
    (before, after) = step.cut('>')
    (id, next) = (number(before), number(after else ""))
    street = @streets[id]
    is_backward = (street.from, street.to) == (next, at) and not street.is_one_way
    if (street.from, street.to) != (at, next) and not is_backward {
      panic("a route goes the wrong way")
    }

    if @bans.has((came_by, at, id)) { panic("a route takes a banned turn") }
    if closed.has(id) { panic("a route uses a closed street") }
    (at, came_by, seconds) = (next, id, seconds + street.seconds)
  }

  (at, seconds)
}

// A street's time at a stage of the rush hour. It's never the loaded one, and on a main road it's
// up to four times that.
pub fn City.rush_seconds(self, id: Int, toward: Int, stage: Int) -> Int {
  (usual, luck) = (@streets[id].seconds, id * 7 + toward * 3 + stage)
  usual + 1 + luck % if usual < 10 { 3 * usual } else { 4 }
}

// A report on each direction of every street, without its last line.
pub fn City.rush_hour(self, stage: Int) -> Text {
  var report = "2 traffic\n"
  for id, street in @streets {
    for toward in [street.to, street.from] {
      report.add("time {id}>{toward} {@rush_seconds(id, toward, stage)}\n")
      if street.is_one_way { break }
    }
  }

  report
}
