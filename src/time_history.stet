// The latest changes to the streets' times, from which those of an earlier version can be worked
// out. It's apart from the closures' history, so that reports use none of that one's changes.
import shared_state { Queue, Visitor }
import ./state { Version }
import ./streets { StreetMap, WayId }
import ./traffic { Traffic }

const max_versions = 100_000
const max_changes = 1_000_000

data Change { way: WayId, seconds_before: u32 }

// What the report that made a version changed, in order of way.
data Entry { version: Version, changes: Frozen<List<Change>> }

// `entries` has every change since the `oldest` version, with the earliest first.
pub type TimeHistory {
  oldest: Version = 0,
  entries: Queue<Entry> = Queue(),
  change_count: Size = 0,
}

pub fn TimeHistory.new() -> TimeHistory { TimeHistory {} }

pub fn TimeHistory.visit_tables(edit self, edit visitor: Visitor) { @entries.visit(edit visitor) }

pub fn TimeHistory.forget_before(edit self, version: Version) {
  @oldest = max(@oldest, version)
  while @entries.first() is some(first) and first.version <= @oldest {
    @change_count -= first.changes.size
    @entries.pop_front()
  }
}

pub fn TimeHistory.record(
  edit self,
  version: Version,
  before: Traffic,
  after: Traffic,
  map: StreetMap,
) {
  ways = before.changes(after, map, max_changes) else return @forget_before(version)
  changes = ways.map(way => Change { way, seconds_before: before.seconds(map, way) })
  @change_count += changes.size
  @entries.push_back(Entry { version, changes: Frozen.of(changes) })
  @forget_before(version - max_versions)
  while @change_count > max_changes {
    @forget_before(@entries.first()?.version else panic("the changes that are counted are kept"))
  }
}

pub fn TimeHistory.reaches(self, version: Version, latest: Version) -> Bool {
  version >= max(@oldest, latest - max_versions)
}

// Takes the latest times of some ways back to those of a version that this reaches.
pub fn TimeHistory.rewind(self, edit times: Map<WayId, u32>, version: Version) {
  for at in reverse 0..@entries.size() {
    entry = @entries.get(at) else panic("the index is in range")
    if entry.version <= version { return }

    // A short route is often looked up just after a large report, or a long one after many small.
    changes = entry.changes.value
    if changes.size <= times.size {
      for change in changes {
        if edit times.get(change.way) is some(seconds) { seconds = change.seconds_before }
      }
    } else {
      for way, edit seconds in times {
        change = changes.get(changes.partition_point(it => it.way < way)) else continue
        if change.way == way { seconds = change.seconds_before }
      }
    }
  }
}
