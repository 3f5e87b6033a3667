import ./streets { Street }
import ./traffic { Report, Seconds }

// Street s has the ways 2s and 2s + 1, and each takes a second.
fn chain(street_count: Size) -> StreetMap {
  var map = StreetMap(street_count + 1)
  for i in 0..u32(street_count) {
    map.add_street(Street { from: i, to: i + 1, seconds: 1, is_one_way: false })
  }

  map
}

fn with_first_ways(before: Traffic, count: Size, seconds: Seconds) -> Traffic {
  var report = Report()
  for way in 0..u32(count) { report.set(way, seconds) }
  before.after(report)
}

fn TimeHistory.first_time(self, latest: u32, version: Version) -> u32? {
  var times = Map.of_pairs([(u32(0), latest)])
  @rewind(edit times, version)
  copy times.get(0)
}

test "times reach back 100,000 versions, and older changes are dropped" {
  map = chain(1)
  var history = TimeHistory(), traffic = Traffic()
  for (version, seconds) in [(2, 20), (3, 30), (100_002, 40)] {
    next = with_first_ways(traffic, 1, u32(seconds))
    history.record(version, replace(edit traffic, next), next, map)
  }

  expect history.reaches(2, 100_002) and history.first_time(40, 2) == 20
  expect not history.reaches(1, 100_002) and not history.reaches(2, 100_003)
  expect history.entries.size() == 2
}

test "times reach back a million changes, and the latest version is always kept" {
  set_time_limit(120s)
  map = chain(500_001)
  var history = TimeHistory(), traffic = Traffic()

  // Each report's size and time, and the oldest version that's then reached. A way that keeps its
  // time isn't a change.
  reports = [(600_000, 5, 1), (1_000_000, 5, 1), (1, 6, 2), (1_000_000, 7, 4), (1_000_001, 8, 6)]
  first_times = [u32(1), 5, 5, 6, 7, 8]
  history.forget_before(1)
  for at, (count, seconds, oldest) in reports {
    (version, next) = (at + 2, with_first_ways(traffic, count, u32(seconds)))
    history.record(version, replace(edit traffic, next), next, map)
    expect history.reaches(oldest, version) and not history.reaches(oldest - 1, version)
    expect history.first_time(u32(seconds), oldest) == first_times[oldest - 1]
  }

  expect history.entries.is_empty()
}
