// Finds a map's expressways: the streets whose ends are far apart by any other way.
//
// A cut follows the junctions that are some number of streets from a corner. An expressway brings
// each of its exits close, and so breaks that line into many rings. So cuts are found without the
// expressways, and then take in the few that cross them. No answer depends on which streets these
// are.
import bitset { BitSet }
import graph { UnionFind }
import random
import ./links { Links }
import ./streets { Junction, Street, StreetMap }

// A street that spans many blocks nearly always takes longer than one block does. Trying every
// street takes far more work, and in a sparse city it finds many that do no harm.
pub type Suspects = slowest_streets | every_street

// In a grid, this many junctions are those within about five streets.
const nearby_count = 50

// A map's links, and the same parted into those of ordinary streets and of expressways, if any.
pub data Wiring { all: Frozen<Links>, ordinary: Frozen<Links>, expressways: Frozen<Links>? }

// Every street is taken to be ordinary.
pub fn Wiring.new(map: StreetMap) -> Wiring {
  all = Frozen.of(Links(map))
  Wiring { all, ordinary: all, expressways: none }
}

pub fn Wiring.parted(self, map: StreetMap, suspects: Suspects) -> Wiring {
  found = find(map, @all.value, suspects)
  if found.is_empty() {
    return Wiring { all: @all, ordinary: @all, expressways: none }
  }

  Wiring {
    all: @all,
    ordinary: Frozen.of(@all.only(id => not found.has(id))),
    expressways: Frozen.of(@all.only(id => found.has(id))),
  }
}

fn find(map: StreetMap, links: Links, suspects: Suspects) -> BitSet {
  var found = BitSet.new(), rng = random.new(1)
  if map.streets.is_empty() { return found }
  sample = List.filled_by(1000, _ => map.streets[rng.below(map.streets.size)])

  // About one street in fifty counts as slow.
  var walk = Walk { map, links, usual_seconds: sample.map(it => it.seconds).sorted()[980] }

  // Where over a quarter have no way round, there are no blocks for an expressway to pass.
  if suspects is :every_street and sample.count(it => not walk.has_way_round(it)) > 250 {
    return found
  }

  for id, street in map.streets {
    is_suspect = suspects is :every_street or street.seconds > walk.usual_seconds
    if is_suspect and not walk.has_way_round(street) { found.add(id) }
  }

  without_bridges(map, found)
}

type Walk {
  map: read StreetMap,
  links: read Links,
  usual_seconds: u32,
  reached: List<Junction> = [],
}

// Looks breadth first among the nearby junctions. It takes no slow street, or two expressways that
// run side by side would each be a way round the other.
fn Walk.has_way_round(edit self, street: Street) -> Bool {
  Street { from, to, .. } = street
  if from == to { return true }
  @reached.clear()
  @reached.push(from)
  var done: Size = 0
  while done < @reached.size < nearby_count {
    here = @reached[done]
    ids = @links.streets_at(here)
    for link, neighbor in @links.neighbors_of(here) {
      if @map.streets[ids[link]].seconds > @usual_seconds or (here == from and neighbor == to) {
        continue
      }

      if neighbor == to { return true }
      @reached.push_unique(neighbor)
    }

    done += 1
  }

  false
}

// A part of the map with fewer junctions than this is no place of its own, like an exit that leads
// nowhere.
const min_town_size = 10

// Leaves out the streets between towns that no ordinary street joins, and one to each smaller part.
fn without_bridges(map: StreetMap, take found: BitSet) -> BitSet {
  if found.is_empty() { return found }
  var parts = UnionFind.new(), sizes = List.filled(map.junction_count, u32(0))
  for id, street in map.streets {
    if not found.has(id) { _ = parts.union(street.from, street.to) }
  }

  for junction in 0..map.junction_count { sizes[parts.find(junction)] += 1 }
  for id in found.list() {
    (first, second) = (parts.find(map.streets[id].from), parts.find(map.streets[id].to))
    if first == second { continue }
    found.remove(id)
    if min(sizes[first], sizes[second]) < min_town_size {
      _ = parts.union(first, second)
      sizes[parts.find(first)] = sizes[first] + sizes[second]
    }
  }

  found
}
