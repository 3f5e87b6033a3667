import random
import sim
import tasks
import ./dissection { CutKind, Region }
import ./hierarchy { hierarchy_of }
import ./layouts { Layout }
import ./links { Links }
import ./min_plus { Narrow, TooLong, Wide }
import ./network { Network }
import ./nodes { Numbering, Restrictions }
import ./shapes { Graph, Shape }
import ./towns { Town, chain, one_way, random_grid, random_town, two_way }
import ./conditions { Conditions }

test "trips agree with the model, and every route can be driven" (seed: u64) {
  town = each(random_town(seed), random_town(seed).with_traffic(seed, 7))
  roads = hierarchy_of<Narrow>(town, 1 + Int(seed % 4), each(CutKind.all))
  for from in town.starts() {
    for to, time in town.model_times(from) {
      found = trip(roads, from, u32(to))
      expect found?.seconds == time
      if found is some(route) { expect town.time_along(from, u32(to), route.legs) == time }
    }
  }
}

test "trips agree with the plain search, even if most streets take no time" (seed: u64) {
  town = random_grid(seed, 14, 11, [u32(0), 1, 30][Int(seed % 3)])
  (roads, net) = (hierarchy_of<Narrow>(town, 8, each(CutKind.all)), Network(town.map()))
  var rng = random.new(seed)
  legs = town.starts().filter(it => it is :along(_))
  for i in 0..40 {
    from = if i < 20 { Start.at(u32(rng.below(town.size))) } else { try rng.choice(legs) }
    to = u32(rng.below(town.size))
    found = trip(roads, from, to)
    expect found?.seconds == search.trip(net, roads.conditions.value, from, to)?.seconds
    if found is some(route) {
      expect town.time_along(from, to, route.legs) == route.seconds
    }
  }
}

test "with no bans, no route passes a junction twice" (seed: u64) {
  var town = Town { ..random_grid(seed, 8, 8, u32(seed % 2)), bans: [] }

  // Here it's only by a report that any street takes no time.
  if each(false, true) {
    for edit street in town.streets { street.seconds += 1 }
    town = town.with_traffic(seed, 0)
  }

  roads = hierarchy_of<Narrow>(town, 4, each(CutKind.all))
  from = u32(seed % 64)
  for to in town.junctions() {
    route = trip(roads, :at(from), to) else continue
    expect Set.of(route.legs.map(leg => leg.to) + [from]).size == route.legs.size + 1
  }
}

test "a time is exact or too long, and never passes for no route" {
  (length, seconds) = (each(2..12), each(2000, 4000, 8191, 8192, 16_383, 16_384))
  town = chain(length, seconds)
  expect trip(hierarchy_of<Wide>(town, 2, each(CutKind.all)), :at(0), u32(length))?.seconds
    == length * seconds
  found = trip(
    hierarchy_of<Narrow>(town, each(2, 8), each(CutKind.all)),
    :at(0),
    u32(length),
  ) catch TooLong(_) {
    return
  }

  expect found?.seconds == length * seconds
}

test "a route crosses a region that has a long border and no junctions of its own" {
  map = Frozen.of(Town { size: 43, streets: [one_way(38, 40, 1), one_way(40, 39, 2)] }.map())
  leaves = [u32(40), 41, 42].map(junction => Frozen.of(Region { own: [junction] }))
  apart = Frozen.of(Region { own: [], halves: leaves[..2] })
  whole = Region { own: List.filled_by(40, junction => u32(junction)), halves: [apart, leaves[2]] }

  links = Links(map.value)
  restrictions = Restrictions(map.value, links)
  numbering = Numbering(map.value, restrictions, whole)
  graph = Graph { map: map.value, links, restrictions, numbering, max_places: 100 }
  shape = graph.outline(whole, Span { start: 0, end: 0 }).shape
  layout = Layout { map, numbering: Frozen.of(numbering), whole: shape }
  route = try trip(Hierarchy<Narrow>.new(layout, Frozen.of(Conditions {})), :at(38), 39)
  expect route.legs.map(leg => leg.street) == [0, 1]
}

test "a route from matrices that have missed a closure or a report is never returned" {
  town = Town { size: 2, streets: [one_way(0, 1, 1), one_way(0, 1, 9)] }
  changed = each(Town { ..town, closed: [0] }, Town { ..town, times: Map.of_pairs([((0, 1), 20)]) })
  stale = Hierarchy {
    ..hierarchy_of<Narrow>(town, 2, each(CutKind.all)),
    conditions: changed.conditions(),
  }

  sim.allow_panics(1)
  expect tasks.isolated(() => trip(stale, :at(0), 1)) fails tasks.StopReport { .. }
}

test "a van drives into a region to turn round, and leaves by the same gate" {
  // The turn from 0 toward 2 is banned, and a long lane from 1 ends at 20.
  lane = List.filled_by(17, i => two_way(u32(i + 3), u32(i + 4), 10))
  town = Town {
    size: 21,
    streets: [two_way(0, 1, 1), two_way(1, 2, 1), two_way(1, 3, 10)] + lane,
    bans: [Turn { from: 0, via: 1, onto: 1 }],
    bans_u_turns: true,
  }

  route = try trip(hierarchy_of<Narrow>(town, each(1, 2, 5), :across_streets), :at(0), 2)
  expect route.seconds == 362 and town.time_along(:at(0), 2, route.legs) == 362
}

test "a loop that takes no time is kept if the turn after the first leg needs it" {
  town = Town {
    size: 4,
    streets: [one_way(0, 1, 5), one_way(1, 2, 5), two_way(1, 3, 0)],
    bans: [Turn { from: 0, via: 1, onto: 1 }],
  }

  roads = hierarchy_of<Narrow>(town, each(1, 4), each(CutKind.all))
  route = try trip(roads, :along(Leg { street: 0, from: 0, to: 1 }), 2)
  expect route.legs.map(leg => leg.street) == [0, 2, 2, 1]
}

fn gate_count(shape: Shape) -> Int {
  if shape.is_leaf() { return 0 }
  shape.own.size() + shape.halves.sum(half => gate_count(half.shape.value))
}

test "roads that are loaded as two one-way streets share gates, and close one at a time" (
  seed: u64,
) {
  var town = random_grid(seed, 5, 4, 9)
  undivided = hierarchy_of<Narrow>(town, 2, :across_streets)

  // With each pair together, a junction's neighbors keep their order, and so the cuts are the same.
  town.streets = town.streets.flat_map(
    it => [one_way(it.from, it.to, it.seconds), one_way(it.to, it.from, it.seconds / 2)].list()
  )
  town.bans = town.bans.map(it => Turn { from: 2 * it.from, via: it.via, onto: 2 * it.onto + 1 })
  roads = hierarchy_of<Narrow>(town, 2, :across_streets)
  expect gate_count(roads.layout.whole.value) == gate_count(undivided.layout.whole.value)
  from = u32(seed % 20)
  expect town.junctions().map(to => trip(roads, :at(from), to)?.seconds)
    == town.model_times(:at(from))
}
