import random
import ./towns { Town, blocks, random_grid, random_town, two_way }

fn dissect(town: Town, limits: Limits) -> Frozen<Region> {
  wiring = Wiring(town.map()).parted(town.map(), :slowest_streets)
  var cutter = Cutter(wiring, limits)
  cutter.dissect(cutter.all_points())
}

fn Region.junctions(self) -> List<Junction> { @own + @halves.flat_map(half => half.junctions()) }

fn Region.is_sound(self, town: Town, leaf_size: Size) -> Bool {
  [first, second] = @halves.map(half => Set.of(half.junctions())) else return @own.size <= leaf_size
  joining = List.filled_by(town.streets.size, id => u32(id)).filter(id => {
    ends = [town.streets[id].from, town.streets[id].to]
    ends.any(end => first.has(end)) and ends.any(end => second.has(end))
  })

  5 * max(first.size, second.size) <= 4 * @junctions().size
    and @crossed.sorted() == joining
    and @halves.all(half => half.is_sound(town, leaf_size))
}

test "each junction is in one region, and just the crossed streets join two halves" (seed: u64) {
  town = if seed % 2 == 0 { random_town(seed) } else { random_grid(seed, 20, 12, 9) }
  region = dissect(town, Limits { leaf_size: 2, cut_size: 1000, kind: each(CutKind.all) })
  expect region.junctions().sorted() == town.junctions()
  expect region.is_sound(town, 2)
}

test "no expressway joins two halves either, unless it's crossed" (seed: u64) {
  var rng = random.new(seed)
  var town = blocks(24, 10, edit rng)
  for _ in 0..8 {
    town.streets.push(two_way(u32(rng.below(576)), u32(rng.below(576)), 99))
  }

  region = dissect(town, Limits { leaf_size: 2, cut_size: 1000, kind: each(CutKind.all) })
  expect region.junctions().sorted() == town.junctions()
  expect region.is_sound(town, 2)
}

test "a grid's cut is shorter than its side" {
  limits = Limits { leaf_size: 1000, cut_size: 1000, kind: each(CutKind.all) }
  region = dissect(random_grid(1, 40, 40, 9), limits)
  expect region.own.size + region.crossed.size < 30
}

test "a map with no short cut is given up on" {
  streets = List.filled_by(400, i => two_way(u32(i / 20), u32(i % 20), 1))
  limits = Limits { leaf_size: 2, cut_size: 9, kind: each(CutKind.all) }
  expect dissect(Town { size: 20, streets }, limits) fails Tangled {}
}
