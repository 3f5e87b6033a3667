// All that can change about a network once it's loaded.
import bitset { BitSet }
import ./streets { StreetId, StreetMap }
import ./traffic { Report, Traffic }

pub data Conditions { closed: BitSet = BitSet.new(), traffic: Traffic = Traffic() }

// The streets that differ between two versions of a network, or none if more than `limit` do.
pub fn Conditions.changes(self, other: Conditions, map: StreetMap, limit: Size) -> List<Size>? {
  var changed = copy @closed
  changed.toggle_all(other.closed)
  for way in try @traffic.changes(other.traffic, map, 2 * limit) { changed.add(way / 2) }
  ids = changed.list()
  if ids.size > limit { none } else { ids }
}

// Makes one street as it is in another version. The result is no version's, so `changes` can't
// compare it.
pub fn Conditions.copy_street(edit self, id: StreetId, other: Conditions) {
  if other.closed.has(id) { @closed.add(id) } else { @closed.remove(id) }
  for way in [2 * id, 2 * id + 1] {
    seconds = other.traffic.reported(way)
    if seconds == @traffic.reported(way) { continue }
    var report = Report()
    report.set(way, seconds)
    @traffic = @traffic.after(report)
  }
}
