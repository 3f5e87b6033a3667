import ./towns { Town, two_way }

// These are at each end of two pages, with an empty one between them.
const ways = [u32(0), 1, 8191, 16_384, 16_385, 24_575]

type Pick = u8 where it < 6
type Line = time(Pick, Seconds) | same_as_loaded(Pick) | usual(Pick) | reset

test "reports apply line by line, leave earlier traffic alone, and list what they changed" (
  reports: List<List<Line>>,
) {
  streets = List.filled_by(12_288, i => two_way(u32(i), u32(i + 1), 7))
  map = Town { size: 12_289, streets }.map()
  var versions: List<(Traffic, [u32; 6])> = [(Traffic(), [7; 6])]
  for lines in reports.first_items(6) {
    var report = Report(), times = versions[versions.size - 1].1
    for line in lines {
      match line {
        :time(at, seconds) => report.set(ways[at], seconds)
        :same_as_loaded(at) => report.set(ways[at], 7)
        :usual(at) => report.set(ways[at], none)
        :reset => report.reset()
      }

      match line {
        :time(at, seconds) => times[at] = seconds
        :same_as_loaded(at) | :usual(at) => times[at] = 7
        :reset => times = [7; 6]
      }
    }

    versions.push((versions[versions.size - 1].0.after(report), times))
  }

  for (traffic, times) in versions {
    expect ways.map(way => traffic.seconds(map, way)) == times.list()
    for (other, other_times) in versions {
      changed = [0, 1, 2, 3, 4, 5].filter(at => times[at] != other_times[at]).map(at => ways[at])
      expect traffic.changes(other, map, changed.size) == changed
      if changed.size > 0 { expect traffic.changes(other, map, changed.size - 1) is none }
    }
  }
}

test "a reset leaves no pages" {
  var report = Report()
  report.set(5000, 1)
  traffic = Traffic().after(report)
  report.reset()
  expect traffic.after(report).pages.is_empty()
}
