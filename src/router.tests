import random
import ./dissection { CutKind }
import ./layouts { cut_town }
import ./shapes { Shape }
import ./streets { Street }
import ./tables { rows_of }
import ./towns { Town, blocks, dense_grid, random_grid, two_way }

// Large enough to be built by several jobs, and mostly not a plain grid.
fn odd_town(seed: u64) -> Town {
  var rng = random.new(seed)
  width = [2, 12, 40][rng.below(3)]
  slowest = [u32(0), 2, 30, 400, 100_000, 4_000_000_000][rng.below(6)]
  var town = random_grid(seed, width, 1200 / width, slowest)
  for _ in 0..[0, 3, 30, 1500][rng.below(4)] {
    (from, to) = (u32(rng.below(town.size)), u32(rng.below(town.size)))
    town.streets.push(Street { from, to, seconds: slowest, is_one_way: rng.below(2) == 0 })
  }

  town.ban_turns(0, town.size, [0, 0, 15][rng.below(3)], edit rng)
  town.size += [0, 700][rng.below(2)]
  town
}

fn Router.rows(self, sources: [Junction], junctions: [Junction]) -> List<List<Int?>> {
  match @plan(junctions) {
    :narrow(targets) => rows_of(targets, sources)
    :medium(targets) => rows_of(targets, sources)
    :wide(targets) => rows_of(targets, sources)
    :plain(net, conditions) =>
      sources.map(from => search.row(net.value, conditions.value, from, junctions))
  }
}

test "on any map, rows and trips agree with the plain search as closures and times change" (
  seed: u64,
) {
  var town = odd_town(seed), rng = random.new(seed)
  net = Network(town.map())
  var router = Router(Frozen.of(town.map()))
  for spread in [town.size, 90, 9] {
    conditions = town.conditions(router.conditions().traffic)
    router =
      (router.under_similar(conditions) catch TooLong(_) { none }) else router.under(conditions)
    first = rng.below(town.size - spread + 1)
    stops = List.filled_by(12, _ => u32(first + rng.below(spread)))
    sources = router.row_order(stops[..5]).map(index => stops[index])
    moving = try rng.choice(town.starts().filter(it => it is :along(_)))
    loop {
      (rows, routes, onward) = (
        router.rows(sources, stops),
        stops.map(to => router.trip(:at(sources[0]), to)),
        stops[..3].map(to => router.trip(moving, to)),
      ) catch TooLong(_) {
        router = router.widened(conditions) catch NoWiderTimes(_) { router.as_plain(conditions) }
        continue
      }

      expect rows == sources.map(from => search.row(net, conditions.value, from, stops))
      expect routes.map(route => route?.seconds) == rows[0]
      var used = List<Size>()
      for i, found in routes {
        route = found else continue
        expect town.time_along(:at(sources[0]), stops[i], route.legs) == route.seconds
        for leg in route.legs { used.push(leg.street) }
      }

      for i, found in onward {
        expect found?.seconds == search.trip(net, conditions.value, moving, stops[i])?.seconds
        route = found else continue
        expect town.time_along(moving, stops[i], route.legs) == route.seconds
      }

      // The next closures and times are ones that matter.
      town.closed.pop()
      for _ in 0..3 { town.closed.push(rng.choice(used) else break) }
      slowest = [u32(0), 30, 20_000, 86_400][rng.below(4)]
      for _ in 0..[0, 3, 300][rng.below(3)] {
        town.retime(rng.choice(used) else break, slowest, edit rng)
      }

      break
    }
  }
}

test "a map gets the quickest kind of router that suits it" {
  for (slowest, width) in [(30, Width.narrow), (100_000, :wide), (4_000_000_000, :unlimited)] {
    expect Router(Frozen.of(random_grid(1, 20, 20, u32(slowest)).map())).width() == width
  }

  var rng = random.new(1)
  streets = List.filled_by(4000, _ => two_way(u32(rng.below(1000)), u32(rng.below(1000)), 1))
  expect Router(Frozen.of(Town { size: 1000, streets }.map())) is :plain(_, _)
}

test "a report gets the quickest kind of router that suits it" {
  town = Town { size: 2, streets: [two_way(0, 1, 1)] }
  (seconds, width) = each(
    (16_383, Width.narrow),
    (16_384, Width.medium),
    (32_767, Width.medium),
    (32_768, Width.wide),
    (86_400, Width.wide),
  )
  slow = Town { ..town, times: Map.of_pairs([((0, 1), u32(seconds))]) }
  router = Router(Frozen.of(town.map())).under(slow.conditions())
  expect router.width() == width and router.rows([0], [1]) == [[seconds]]
  expect router.trip(:at(0), 1)?.seconds == seconds and router.trip(:at(1), 0)?.seconds == 1
}

test "a map where most ways into junctions have bans keeps the fast search" {
  streets = List.filled_by(3000, i => two_way(u32(i / 30), u32(i / 30 + 1), 1))
  bans = List.filled_by(3000, i => Turn { from: u32(i), via: u32(i / 30), onto: u32(i) })
  router = Router(Frozen.of(Town { size: 101, streets, bans }.map()))
  expect router is :narrow(_) and router.trip(:at(0), 100)?.seconds == 100
}

test "a router only takes wider times if they fit in about 6 GB" {
  (time_count, width) = each((1_400_000_000, Width.wide), (1_500_000_000, Width.medium))
  town = random_grid(1, 5, 5, 9)
  :narrow(roads) = Router(Frozen.of(town.map())) else panic("its times are short")

  // Only the estimate of memory reads this count.
  layout = Layout {
    ..roads.layout,
    whole: Frozen.of(Shape { ..roads.layout.whole.value, time_count }),
  }

  widest = Router.narrow(Hierarchy { ..roads, layout }).widened(roads.conditions)
  expect widest.width() == width
  expect widest.widened(roads.conditions) fails NoWiderTimes {}

  // A report that outgrows 16 bits can still call for the plain search.
  slow = Town { ..town, times: Map.of_pairs([((0, town.streets[0].to), u32(86_400))]), closed: [] }
  expect widest.under(slow.conditions()).width() == if width is :wide { :wide } else { :unlimited }
}

test "a grid with its U-turns banned keeps the fast search" {
  town = Town { ..random_grid(1, 40, 40, 30), bans_u_turns: true }
  expect Router(Frozen.of(town.map())).width() == :narrow
}

test "whichever turns are banned, a town keeps the fast search and the right times" (seed: u64) {
  var rng = random.new(seed)
  width = [2, 10, 30][rng.below(3)]
  var town = random_grid(seed, width, 900 / width, 9)

  // Some streets have a second beside them.
  for _ in 0..[0, 50, 900][rng.below(3)] { town.streets.push(try rng.choice(town.streets)) }
  (first, end) = [(0, 900), (0, 450), (400, 500)][rng.below(3)]
  town.ban_turns(first, end, [5, 15, 40, 100][rng.below(4)], edit rng)

  router = Router(Frozen.of(town.map()))
  expect router is not :plain(_, _)
  (from, junctions) = (u32(rng.below(town.size)), town.junctions())
  expect router.rows([from], junctions)
    == [search.row(Network(town.map()), Conditions {}, from, junctions)]
}

test "a grid with 32 streets at a junction keeps the fast search with its U-turns banned" {
  town = Town { ..dense_grid(16, 4, has_diagonals: true), bans_u_turns: true }
  expect Router(Frozen.of(town.map())).width() == :narrow
}

test "however many streets meet, a town that bans U-turns is fast and right" {
  set_time_limit(120s)
  (street_count, has_diagonals) = (each(8, 16, 32, 64), each(false, true))
  copies = street_count / if has_diagonals { 8 } else { 4 }
  var town = Town { ..dense_grid(14, copies, has_diagonals), bans_u_turns: true }
  (from, junctions) = (u32(11 * copies), town.junctions())

  // Junctions with no streets bring the average down, and make no cut shorter.
  town.size += each(0, 1000)
  router = Router(Frozen.of(town.map()))
  expect router is not :plain(_, _)
  expect router.rows([from], junctions)
    == [search.row(Network(town.map()), Conditions {}, from, junctions)]
}

// Along a row, down a column or diagonally, and now and then with others right beside it.
fn add_random_expressway(edit town: Town, side: Size, edit rng: random.Rng) {
  (gap, line, first) = (10 + rng.below([3, 41][rng.below(2)]), rng.below(side - 2), rng.below(10))
  heading = rng.below(3)
  for lane in line..line + [1, 1, 2, 3][rng.below(4)] {
    (start, step) = match heading {
      0 => ((first, lane), (gap, 0))
      1 => ((lane, first), (0, gap))
      else => ((lane, 0), (if line < side / 2 { gap / 2 } else { -gap / 2 }, gap / 2))
    }

    town.add_expressway(start, step, u32(4 * gap))
  }
}

test "wherever a few expressways run, a town stays about as small, and has the right times" (
  seed: u64,
) {
  set_time_limit(120s)
  var rng = random.new(seed)
  side = 70
  var town = blocks(side, [0, 15, 30][rng.below(3)], edit rng)
  town.ban_turns(0, 100, [0, 5][rng.below(2)], edit rng)
  town.bans_u_turns = rng.below(4) == 0
  kind: CutKind = if town.bans_u_turns { :across_streets } else { :at_junctions }
  (usual, street_count) = (cut_town(town, kind), town.streets.size)
  for _ in 0..1 + rng.below(6) { add_random_expressway(edit town, side, edit rng) }
  for edit street in town.streets[street_count..] { street.is_one_way = rng.below(8) == 0 }

  router = Router(Frozen.of(town.map()))
  expect router is :narrow(_)
  expect 2 * cut_town(town, kind).whole.time_count < 3 * usual.whole.time_count

  town.closed.push(town.streets.size - 1)
  (closed, from) = (router.under(town.conditions()), u32(rng.below(town.size)))
  stops = List.filled_by(20, _ => u32(rng.below(town.size)))
  times = search.row(Network(town.map()), town.conditions().value, from, stops)
  expect closed.rows([from], stops) == [times]
  expect stops.map(to => closed.trip(:at(from), to)?.seconds) == times
}

test "a town that expressways tangle keeps the fast search, even if they're as quick as a block" {
  var rng = random.new(1)
  seconds = u32(each(15, 80))
  var town = blocks(150, 0, edit rng)
  for line in [30, 70, 110] {
    town.add_expressway((0, line), (20, 0), seconds)
    town.add_expressway((line, 0), (0, 20), seconds)
  }

  if seconds == 15 { expect cut_town(town, :at_junctions) fails Tangled {} }
  expect Router(Frozen.of(town.map())) is :narrow(_)
}
