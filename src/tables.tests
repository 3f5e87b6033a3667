import bitset { BitSet }
import random
import ./conditions { Conditions }
import ./dissection { CutKind }
import ./hierarchy { hierarchy_of }
import ./min_plus { Medium, Narrow, TooLong, Wide }
import ./network { Network }
import ./search
import ./towns { Town, chain, random_grid, random_town }

pub fn rows_of<T: Time>(targets: Targets<T>, sources: [Junction]) -> List<List<Int?>> {
  sheet = targets.times_from(sources)
  List.filled_by(sources.size, row => targets.slots.map(slot => {
    time = sheet.times[row * sheet.slot_count + slot].seconds()
    if time == T.no_way { none } else { some(time) }
  }))
}

// Each source with its row. They're put in the order that their rows have to be found in.
fn rows<T: Time>(
  roads: Hierarchy<T>,
  sources: [Junction],
  junctions: [Junction],
) -> List<(Junction, List<Int?>)> {
  ordered = sources.sorted_by(source => roads.layout.numbering.first_node(source))
  found = rows_of(Targets(roads, junctions), ordered)
  List.filled_by(ordered.size, row => (ordered[row], found[row]))
}

test "rows agree with the model" (seed: u64) {
  town = each(random_town(seed), random_town(seed).with_traffic(seed, 7))
  (roads, junctions) =
    (hierarchy_of<Narrow>(town, 1 + Int(seed % 4), each(CutKind.all)), town.junctions())
  for (from, times) in rows(roads, junctions + junctions, junctions + junctions) {
    expect times == town.model_times(:at(from)).repeat(2)
  }
}

test "rows agree with the plain search, as streets close and reopen" (seed: u64) {
  town = random_grid(seed, 14, 11, 30)
  net = Network(town.map())
  var roads = hierarchy_of<Narrow>(town, 8, each(CutKind.all))
  var closed = BitSet.of(town.closed)
  var rng = random.new(seed)
  for _ in 0..4 {
    stops = List.filled_by(16, _ => u32(rng.below(town.size)))
    for (from, times) in rows(roads, stops[..5], stops[4..]) {
      expect times == search.row(net, roads.conditions.value, from, stops[4..])
    }

    closed.toggle_all(BitSet.of(List.filled_by(rng.below(9), _ => rng.below(town.streets.size))))
    roads = roads.under(Frozen.of(Conditions { closed }))
  }
}

test "a time is exact or too long, and never passes for no route" {
  (length, seconds) = (each(2..12), each(2000, 4000, 8191, 8192, 16_383, 16_384))
  town = chain(length, seconds)
  expected: List<Int?> = [length * seconds]
  expect rows(hierarchy_of<Wide>(town, 2, each(CutKind.all)), [0], [u32(length)])[0].1 == expected
  found = rows(
    hierarchy_of<Narrow>(town, each(2, 8), each(CutKind.all)),
    [0],
    [u32(length)],
  ) catch TooLong(_) {
    return
  }

  expect found[0].1 == expected
}

test "a 16-bit time is also exact or too long" {
  (length, seconds) = (each(2..12), each(4000, 8000, 16_383, 16_384, 32_767, 32_768))
  town = chain(length, seconds)
  found = rows(
    hierarchy_of<Medium>(town, each(2, 8), each(CutKind.all)),
    [0],
    [u32(length)],
  ) catch TooLong(_) {
    expect length * seconds > 32_767
    return
  }

  expect found[0].1 == [length * seconds]
}
