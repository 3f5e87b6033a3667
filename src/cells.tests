import bitset { BitSet }
import random
import ./conditions { Conditions }
import ./dissection { CutKind }
import ./hierarchy { Hierarchy }
import ./layouts { cut_town }
import ./min_plus { Narrow }
import ./towns { random_grid, random_town }

fn Cell.all_times<T: Time>(self) -> List<T> {
  @times.value + @halves.flat_map(half => half.all_times())
}

test "cells that are repaired or updated are the same as new ones" (seed: u64) {
  slowest = [u32(0), 1, 30][Int(seed % 3)]
  town = if seed % 4 == 0 { random_town(seed) } else { random_grid(seed, 16, 14, slowest) }
  if town.streets.is_empty() { return }
  layout = cut_town(town, each(CutKind.all), 1 + Int(seed % 7))
  var closed = BitSet.of(town.closed), rng = random.new(seed)
  var roads = Hierarchy<Narrow>.new(layout, Frozen.of(Conditions { closed }))
  streets = List<Size>.filled_by(8, _ => rng.below(town.streets.size))
  for _ in 0..6 {
    closed.toggle_all(BitSet.of(streets.filter(_ => rng.below(2) == 0).first_items(7)))
    expected = Hierarchy<Narrow>.new(layout, Frozen.of(Conditions { closed })).whole.all_times()
    expect roads.under(Frozen.of(Conditions { closed })).whole.all_times() == expected
    roads = roads.under_similar(Frozen.of(Conditions { closed }))
      else panic("these are few enough changes")
    expect roads.whole.all_times() == expected
  }
}

test "cells are also the same as new ones as times change, back or forward" (seed: u64) {
  slowest = [u32(1), 3, 30][Int(seed % 3)]
  var town = if seed % 4 == 0 { random_town(seed) } else { random_grid(seed, 16, 14, slowest) }
  if town.streets.is_empty() { return }
  layout = cut_town(town, each(CutKind.all), 1 + Int(seed % 7))
  var roads = Hierarchy<Narrow>.new(layout, town.conditions()), rng = random.new(seed)
  streets = List<Size>.filled_by(7, _ => rng.below(town.streets.size))
  for _ in 0..6 {
    for id in streets {
      for _ in 0..rng.below(4) { town.retime(id, 2 * slowest, edit rng) }
      if rng.below(3) == 0 { town.closed.retain(it => it != id) }
      if rng.below(6) == 0 { town.closed.push(id) }
    }

    (earlier, now) = (copy roads, town.conditions(roads.conditions.traffic))
    expected = Hierarchy<Narrow>.new(layout, now).whole.all_times()
    expect roads.under(now).whole.all_times() == expected
    roads = roads.under_similar(now) else panic("these are few enough changes")
    expect roads.whole.all_times() == expected
    expect roads.under_similar(earlier.conditions)?.whole.all_times() == earlier.whole.all_times()
  }
}
