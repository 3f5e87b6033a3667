import random
import ./streets { Street, StreetMap, Turn }

fn one_way(from: Junction, to: Junction, seconds: u32) -> Street {
  Street { from, to, seconds, is_one_way: true }
}

fn two_way(from: Junction, to: Junction, seconds: u32) -> Street {
  Street { from, to, seconds, is_one_way: false }
}

data Town { size: Size, streets: List<Street>, bans: List<Turn> = [], closed: List<Size> = [] }

fn Town.network(self) -> Network {
  var map = StreetMap(@size)
  for street in @streets { map.add_street(street) }
  for turn in @bans { map.ban(turn) }
  Network(map)
}

// A trip's time and streets.
fn Town.directions(self, from: Junction, to: Junction) -> (Int, List<StreetId>)? {
  route = try trip(@network(), BitSet.of(@closed), from, to)
  (route.seconds, route.legs.map(leg => leg.street))
}

test "a one-way street is only driven its own way" {
  town = Town { size: 2, streets: [one_way(0, 1, 5)] }
  expect town.directions(0, 1) == (5, [0])
  expect town.directions(1, 0) is none
  expect town.directions(1, 1) == (0, [])
}

test "a banned turn sends the driver round the block and through the same junction again" {
  block = [one_way(1, 3, 10), one_way(3, 4, 10), one_way(4, 1, 10)]
  town = Town {
    size: 5,
    streets: [two_way(0, 1, 1), two_way(1, 2, 1)] + block,
    bans: [Turn { from: 0, via: 1, onto: 1 }],
  }

  expect town.directions(0, 2) == (32, [0, 2, 3, 4, 1])
  expect town.directions(2, 0) == (2, [1, 0])
  expect town.directions(1, 2) == (1, [1])
}

test "a U-turn is allowed until it's banned" {
  var town = Town {
    size: 4,
    streets: [two_way(0, 1, 1), two_way(1, 2, 1), two_way(1, 3, 10)],
    bans: [Turn { from: 0, via: 1, onto: 1 }],
  }

  expect town.directions(0, 2) == (22, [0, 2, 2, 1])
  town.bans.push(Turn { from: 2, via: 3, onto: 2 })
  expect town.directions(0, 2) is none
}

test "a closure shuts both directions, and leaves a parallel street open" {
  town = Town { size: 2, streets: [two_way(0, 1, 1), two_way(0, 1, 9)], closed: [0] }
  expect town.directions(0, 1) == (9, [1])
  expect town.directions(1, 0) == (9, [1])
}

test "the longest streets add up exactly" {
  town = Town { size: 3, streets: [one_way(0, 1, 4_294_967_295), one_way(1, 2, 4_294_967_295)] }
  expect town.directions(0, 2) == (8_589_934_590, [0, 1])
}

// The model, which shares no code with the search. A driver is at a junction, and came by a street.
data Driver { at: Junction, came_by: StreetId? = none }

fn Town.drive(self, driver: Driver, onto: StreetId) -> Driver? {
  if @closed.has(onto) { return none }
  if driver.came_by is some(from) and @bans.has(Turn { from, via: driver.at, onto }) { return none }
  street = @streets[onto]
  if street.from == driver.at { return Driver { at: street.to, came_by: onto } }
  if street.to != driver.at or street.is_one_way { return none }
  Driver { at: street.from, came_by: onto }
}

// Tries every street from everywhere that a driver can be, until no time gets any better.
fn Town.model_times(self, from: Junction) -> List<Int?> {
  var best = Map.of_pairs([(Driver { at: from }, 0)]), has_improved = true
  while replace(edit has_improved, false) {
    for entry in best.entry_list() {
      for id, street in @streets {
        next = @drive(entry.key, u32(id)) else continue
        seconds = entry.value + street.seconds
        if best.get(next) is some(known) and known <= seconds { continue }
        best[next] = seconds
        has_improved = true
      }
    }
  }

  entries = best.entry_list()
  List.filled_by(@size, to => entries.filter(it => it.key.at == to).map(it => it.value).min())
}

// Times are short, so that there are ties and streets that take no time. There are also loops.
fn random_town(seed: u64) -> Town {
  var rng = random.new(seed)
  var town = Town { size: 1 + rng.below(9), streets: [] }
  for id in 0..rng.below(20) {
    (from, to) = (u32(rng.below(town.size)), u32(rng.below(town.size)))
    town.streets.push(Street {
      from,
      to,
      seconds: u32(rng.below(8)),
      is_one_way: rng.below(3) == 0,
    })

    if rng.below(6) == 0 { town.closed.push(id) }
  }

  for from, first in town.streets {
    for onto, second in town.streets {
      via = if rng.below(2) == 0 { first.from } else { first.to }
      if second.touches(via) {
        town.bans.push(Turn { from: u32(from), via, onto: u32(onto) })
      }
    }
  }

  rng.shuffle(edit town.bans)
  town.bans.truncate(rng.below(town.bans.size + 1))
  town
}

test "trips and rows agree with the model, and every route can be driven" (seed: u64) {
  town = random_town(seed)
  (net, closed) = (town.network(), BitSet.of(town.closed))
  junctions = List.filled_by(town.size, j => u32(j))
  for from in junctions {
    times = town.model_times(from)
    expect row(net, closed, from, junctions + junctions) == times + times
    for to in junctions {
      found = trip(net, closed, from, to)
      expect found?.seconds == times[to]
      route = found else continue
      var driver = Driver { at: from }
      for leg in route.legs {
        expect leg.from == driver.at
        driver = town.drive(driver, leg.street) else panic("the route breaks a rule")
        expect leg.to == driver.at
      }

      expect driver.at == to
      expect route.seconds == route.legs.sum(leg => Int(town.streets[leg.street].seconds))
    }
  }
}
