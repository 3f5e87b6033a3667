// Towns for tests, and a model of driving in them.
import bitset { BitSet }
import random { Rng }
import ./conditions { Conditions }
import ./streets { Junction, Leg, Start, Street, StreetId, StreetMap, Turn, way_along }
import ./traffic { Report, Seconds, Traffic }

pub fn one_way(from: Junction, to: Junction, seconds: u32) -> Street {
  Street { from, to, seconds, is_one_way: true }
}

pub fn two_way(from: Junction, to: Junction, seconds: u32) -> Street {
  Street { from, to, seconds, is_one_way: false }
}

pub data Town {
  size: Size,
  streets: List<Street>,
  bans: List<Turn> = [],
  bans_u_turns: Bool = false,
  closed: List<Size> = [],
  times: Map<(StreetId, Junction), Seconds> = Map(),  // as reported, toward each junction
}

pub fn Town.map(self) -> StreetMap {
  var map = StreetMap(@size)
  for street in @streets { map.add_street(street) }
  for turn in @bans { map.ban(turn) }
  if @bans_u_turns { map.ban_u_turns() }
  map
}

// The lines of a load for the town's streets and bans, apart from `no_u_turns`.
pub fn Town.map_lines(self) -> List<Text> {
  street_lines = @streets.map(
    it => "{if it.is_one_way { "oneway" } else { "twoway" }} {it.from} {it.to} {it.seconds}"
  )

  street_lines + @bans.map(it => "ban {it.from} {it.via} {it.onto}")
}

// The whole call that loads the town, with the id 1.
pub fn Town.load_call(self) -> Text {
  var call = "1 load {@size}\n"
  for line in @map_lines() { call.add("{line}\n") }
  if @bans_u_turns { call.add("no_u_turns\n") }
  call + "end\n"
}

// The town's closures and times, as a later version than the one that had the `earlier` traffic.
pub fn Town.conditions(self, earlier: Traffic = Traffic()) -> Frozen<Conditions> {
  var report = Report()
  report.reset()
  for (id, to), seconds in @times {
    report.set(way_along(id, @streets[id].from ^ @streets[id].to ^ to, to), seconds)
  }

  Frozen.of(Conditions { closed: BitSet.of(@closed), traffic: earlier.after(report) })
}

// Gives one direction of a street a time of up to `slowest`, or now and then its usual one.
pub fn Town.retime(edit self, id: Size, slowest: u32, edit rng: Rng) {
  street = @streets[id]
  key = (u32(id), if street.is_one_way or rng.below(2) == 0 { street.to } else { street.from })
  @times[key] = u32(rng.below(Int(min(slowest, 86_400)) + 1))
  if rng.below(4) == 0 { @times.swap_remove(key) }
}

pub fn Town.seconds(self, street: StreetId, toward: Junction) -> Int {
  if @times.get((street, toward)) is some(seconds) { seconds } else { @streets[street].seconds }
}

// The same town, with times reported for about half of its streets.
pub fn Town.with_traffic(take self, seed: u64, slowest: u32) -> Town {
  var rng = random.new(seed)
  for _ in 0..@streets.size { @retime(rng.below(@streets.size), slowest, edit rng) }
  self
}

pub fn Town.junctions(self) -> List<Junction> { List.filled_by(@size, junction => u32(junction)) }

// Every junction, and each way in which a street can be driven, whether it's closed or not.
pub fn Town.starts(self) -> List<Start> {
  var starts = @junctions().map(junction => Start.at(junction))
  for id, street in @streets {
    starts.push(:along(Leg { street: u32(id), from: street.from, to: street.to }))
    if street.is_one_way { continue }
    starts.push(:along(Leg { street: u32(id), from: street.to, to: street.from }))
  }

  starts
}

// The model, which shares no code with the search. A driver is at a junction, and came by a street.
data Driver { at: Junction, came_by: StreetId? = none }

pub fn Town.forbids(self, turn: Turn) -> Bool {
  if @bans.has(turn) { return true }
  if not @bans_u_turns or turn.from != turn.onto { return false }
  ways_out =
    @streets.filter(it => if it.is_one_way { it.from == turn.via } else { it.touches(turn.via) })
  ways_out.size > 1
}

fn Town.drive(self, driver: Driver, onto: StreetId) -> Driver? {
  if @closed.has(onto) { return none }
  if driver.came_by is some(from) and @forbids(Turn { from, via: driver.at, onto }) { return none }
  street = @streets[onto]
  if street.from == driver.at { return Driver { at: street.to, came_by: onto } }
  if street.to != driver.at or street.is_one_way { return none }
  Driver { at: street.from, came_by: onto }
}

// The time that these legs take, or none if they break a rule or don't begin and end as asked.
pub fn Town.time_along(self, from: Start, to: Junction, legs: [Leg]) -> Int? {
  if from is :along(first) and not legs.starts_with([first]) { return none }
  var driver = Driver { at: from.junction() }
  for leg in legs {
    if leg.from != driver.at { return none }
    driver = try @drive(driver, leg.street)
    if leg.to != driver.at { return none }
  }

  if driver.at == to { legs.sum(leg => @seconds(leg.street, leg.to)) } else { none }
}

// Tries every street from everywhere that a driver can be, until no time gets any better.
pub fn Town.model_times(self, from: Start) -> List<Int?> {
  var best = Map<Driver, Int>(), has_improved = true
  match from {
    :at(at) => best[Driver { at }] = 0
    :along(leg) => if @drive(Driver { at: leg.from }, leg.street) is some(driver) {
      best[driver] = @seconds(leg.street, driver.at)
    }
  }

  while replace(edit has_improved, false) {
    for entry in best.entry_list() {
      for id in 0..@streets.size {
        next = @drive(entry.key, u32(id)) else continue
        seconds = entry.value + @seconds(u32(id), next.at)
        if best.get(next) is some(known) and known <= seconds { continue }
        best[next] = seconds
        has_improved = true
      }
    }
  }

  entries = best.entry_list()
  List.filled_by(@size, to => entries.filter(it => it.key.at == to).map(it => it.value).min())
}

// Street i is one-way, from junction i to the next.
pub fn chain(length: Size, seconds: Int) -> Town {
  streets = List.filled_by(length, i => one_way(u32(i), u32(i + 1), u32(seconds)))
  Town { size: length + 1, streets }
}

// Streets 0 to 299 are a chain of quick ones, and each has a slow one beside it. With the quick
// ones closed, its regions have times that are too long for 32 bits.
pub fn double_chain() -> Town {
  Town { size: 301, streets: chain(300, 1).streets + chain(300, 20_000_000).streets }
}

// Times are short, so that there are ties and streets that take no time. There are also loops.
pub fn random_town(seed: u64) -> Town {
  var rng = random.new(seed)
  var town = Town { size: 1 + rng.below(9), streets: [] }
  for id in 0..rng.below(20) {
    (from, to) = (u32(rng.below(town.size)), u32(rng.below(town.size)))
    town.streets.push(Street {
      from,
      to,
      seconds: u32(rng.below(8)),
      is_one_way: rng.below(3) == 0,
    })

    if rng.below(6) == 0 { town.closed.push(id) }
  }

  for from, first in town.streets {
    for onto, second in town.streets {
      via = if rng.below(2) == 0 { first.from } else { first.to }
      if second.touches(via) {
        town.bans.push(Turn { from: u32(from), via, onto: u32(onto) })
      }
    }
  }

  rng.shuffle(edit town.bans)
  town.bans.truncate(rng.below(town.bans.size + 1))
  town.bans_u_turns = rng.below(3) == 0
  town
}

// A grid with missing, one-way and closed streets and banned turns, at up to `slowest` a block.
pub fn random_grid(seed: u64, width: Size, height: Size, slowest: u32) -> Town {
  var rng = random.new(seed), town = Town { size: width * height, streets: [] }
  var streets_at = List.filled(town.size, List<StreetId>())
  for here in 0..town.size {
    for next in [here + 1, here + width] {
      if next >= town.size or (next == here + 1 and next % width == 0) { continue }
      if rng.below(5) == 0 { continue }
      (from, to) = if rng.below(2) == 0 { (u32(here), u32(next)) } else { (u32(next), u32(here)) }
      for end in [from, to] { streets_at[end].push(u32(town.streets.size)) }
      if rng.below(30) == 0 { town.closed.push(town.streets.size) }
      seconds = u32(rng.below(Int(slowest) + 1))
      town.streets.push(Street { from, to, seconds, is_one_way: rng.below(5) == 0 })
    }
  }

  for _ in 0..town.size / 3 {
    via = u32(rng.below(town.size))
    from = rng.choice(streets_at[via]) else continue
    town.bans.push(Turn { from, via, onto: rng.choice(streets_at[via]) else continue })
  }

  town.bans_u_turns = rng.below(3) == 0
  town
}

// Bans about this many in a hundred of the turns at some consecutive junctions.
pub fn Town.ban_turns(edit self, first: Size, end: Size, percent: Int, edit rng: Rng) {
  var streets_at = List.filled(@size, List<StreetId>())
  for id, street in @streets {
    for junction in [street.from, street.to] { streets_at[junction].push(u32(id)) }
  }

  for via in first..end {
    for from in streets_at[via] {
      for onto in streets_at[via] {
        if rng.below(100) < percent { @bans.push(Turn { from, via: u32(via), onto }) }
      }
    }
  }
}

// A full square grid, with `copies` parallel streets wherever it has one.
pub fn dense_grid(width: Size, copies: Size, has_diagonals: Bool) -> Town {
  var town = Town { size: width * width, streets: [] }
  for here in 0..town.size {
    for (east, south) in [(1, 0), (0, 1), (1, 1), (-1, 1)] {
      (x, y) = (here % width + east, here / width + south)
      if not (0 <= x < width and y < width) { continue }
      if east != 0 and south != 0 and not has_diagonals { continue }
      for _ in 0..copies {
        town.streets.push(two_way(u32(here), u32(y * width + x), u32(town.streets.size % 11)))
      }
    }
  }

  town
}

// A square grid whose blocks take 10 to 20 s. Every tenth line is whole, and the others lack about
// this many streets in a hundred.
pub fn blocks(side: Size, percent_missing: Int, edit rng: Rng) -> Town {
  var town = Town { size: side * side, streets: [] }
  for here in 0..town.size {
    (x, y) = (here % side, here / side)
    for (along, line, next) in [(x, y, here + 1), (y, x, here + side)] {
      if along == side - 1 or (line % 10 != 0 and rng.below(100) < percent_missing) { continue }
      town.streets.push(two_way(u32(here), u32(next), u32(10 + rng.below(11))))
    }
  }

  town
}

// Adds a straight expressway to a square grid, from one junction to the edge.
pub fn Town.add_expressway(edit self, start: (Int, Int), step: (Int, Int), seconds: u32) {
  side = @size.isqrt()
  var at = start
  loop {
    next = (at.0 + step.0, at.1 + step.1)
    if not (0 <= next.0 < side and 0 <= next.1 < side) { return }
    @streets.push(two_way(u32(at.1 * side + at.0), u32(next.1 * side + next.0), seconds))
    at = next
  }
}
