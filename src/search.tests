import ./streets { Turn }
import ./towns { Town, one_way, random_town, two_way }

// A trip's time and streets.
fn Town.directions(self, from: Junction, to: Junction) -> (Int, List<StreetId>)? {
  route = try trip(Network(@map()), @conditions().value, :at(from), to)
  (route.seconds, route.legs.map(leg => leg.street))
}

test "a one-way street is only driven its own way" {
  town = Town { size: 2, streets: [one_way(0, 1, 5)] }
  expect town.directions(0, 1) == (5, [0])
  expect town.directions(1, 0) is none
  expect town.directions(1, 1) == (0, [])
}

test "a banned turn sends the driver round the block and through the same junction again" {
  block = [one_way(1, 3, 10), one_way(3, 4, 10), one_way(4, 1, 10)]
  town = Town {
    size: 5,
    streets: [two_way(0, 1, 1), two_way(1, 2, 1)] + block,
    bans: [Turn { from: 0, via: 1, onto: 1 }],
  }

  expect town.directions(0, 2) == (32, [0, 2, 3, 4, 1])
  expect town.directions(2, 0) == (2, [1, 0])
  expect town.directions(1, 2) == (1, [1])
}

test "a U-turn is allowed until it's banned" {
  var town = Town {
    size: 4,
    streets: [two_way(0, 1, 1), two_way(1, 2, 1), two_way(1, 3, 10)],
    bans: [Turn { from: 0, via: 1, onto: 1 }],
  }

  expect town.directions(0, 2) == (22, [0, 2, 2, 1])
  town.bans.push(Turn { from: 2, via: 3, onto: 2 })
  expect town.directions(0, 2) is none
}

test "a closure shuts both directions, and leaves a parallel street open" {
  town = Town { size: 2, streets: [two_way(0, 1, 1), two_way(0, 1, 9)], closed: [0] }
  expect town.directions(0, 1) == (9, [1])
  expect town.directions(1, 0) == (9, [1])
}

test "the longest streets add up exactly" {
  town = Town { size: 3, streets: [one_way(0, 1, 4_294_967_295), one_way(1, 2, 4_294_967_295)] }
  expect town.directions(0, 2) == (8_589_934_590, [0, 1])
}

test "trips and rows agree with the model, and every route can be driven" (seed: u64) {
  town = each(random_town(seed), random_town(seed).with_traffic(seed, 7))
  (net, conditions, junctions) = (Network(town.map()), town.conditions().value, town.junctions())
  for from in town.starts() {
    times = town.model_times(from)
    if from is :at(source) {
      expect row(net, conditions, source, junctions + junctions) == times + times
    }

    for to in junctions {
      found = trip(net, conditions, from, to)
      expect found?.seconds == times[to]
      if found is some(route) {
        expect town.time_along(from, to, route.legs) == route.seconds
      }
    }
  }
}

test "banning U-turns is the same as listing each one that isn't at a dead end" (seed: u64) {
  town = Town { ..random_town(seed), bans_u_turns: true }
  var listed = Town { ..town, bans_u_turns: false }
  for id, street in town.streets {
    for other_id, other in town.streets {
      for via in [street.from, street.to] {
        if other_id != id and other.leaves(via) {
          listed.bans.push(Turn { from: u32(id), via, onto: u32(id) })
        }
      }
    }
  }

  (net, listed_net) = (Network(town.map()), Network(listed.map()))
  (conditions, junctions) = (town.conditions().value, town.junctions())
  for from in junctions {
    expect row(net, conditions, from, junctions) == row(listed_net, conditions, from, junctions)
  }
}

test "no_u_turns strands nobody who could drive on without it" (seed: u64) {
  town = Town { ..random_town(seed), bans: [], bans_u_turns: true, closed: [] }
  (strict, free) = (Network(town.map()), Network(Town { ..town, bans_u_turns: false }.map()))
  for from in town.starts() {
    :along(leg) = from else continue
    can_go_on = [strict, free].map(net => town.junctions().any(to => {
      to != leg.to and trip(net, Conditions {}, from, to) is not none
    }))

    expect can_go_on[0] == can_go_on[1]
  }
}

test "a loop counts as one street, and lets a van turn round" {
  var map = Town { size: 2, streets: [two_way(0, 0, 1)], bans_u_turns: true }.map()
  expect not map.forbids(Turn { from: 0, via: 0, onto: 0 })
  map.add_street(one_way(1, 0, 1))
  expect not map.forbids(Turn { from: 0, via: 0, onto: 0 })
  map.add_street(each(one_way(0, 1, 1), two_way(1, 0, 1)))
  expect map.forbids(Turn { from: 0, via: 0, onto: 0 })

  town = Town {
    size: 4,
    streets: [two_way(0, 1, 1), two_way(1, 2, 1), two_way(1, 3, 10), two_way(3, 3, 5)],
    bans: [Turn { from: 0, via: 1, onto: 1 }],
    bans_u_turns: true,
  }

  expect town.directions(0, 2) == (27, [0, 2, 3, 2, 1])
}
