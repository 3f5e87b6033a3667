import ./streets { Street, StreetMap }

fn three_streets() -> Router {
  var map = StreetMap(2)
  for _ in 0..3 {
    map.add_street(Street { from: 0, to: 1, seconds: 1, is_one_way: true })
  }

  Router(Frozen.of(map))
}

type SomeStreet = u32 where it <= 3  // There's no street 3.
type Step = load | change(ids: List<SomeStreet>, is_closed: Bool)

test "each version keeps meaning the closures that it had when it was new" (steps: List<Step>) {
  var roads = State(), closed = Set<Size>(), versions = List<List<Size>>()
  for step in [Step.load] + steps {
    match step {
      :load => {
        expect roads.load(three_streets()) == versions.size + 1
        closed.clear()
      }
      :change(ids, is_closed) if ids.has(3) => {
        expect roads.set_closed(ids, is_closed) fails :no_such_street
        continue
      }
      :change(ids, is_closed) => {
        expect roads.set_closed(ids, is_closed) == versions.size + 1
        for id in ids {
          if is_closed { closed.add(id) } else { closed.swap_remove(id) }
        }
      }
    }

    versions.push(closed.keys().sorted())
    expect roads.snapshot_for([]).conditions.closed.list() == closed.keys().sorted()
  }

  for at, expected in versions { expect roads.closed_at(at + 1) == expected }
  expect roads.closed_at(each(0, versions.size + 1)) fails :no_such_version
}

type RealStreet = u32 where it < 3
type Event = load | close(RealStreet) | report(resets: Bool, times: List<(RealStreet, Seconds?)>)

test "each version since the load keeps meaning the times that it had when it was new" (
  events: List<Event>,
  asked: List<RealStreet>,
) {
  var roads = State(), times = [u32(1); 3], versions = List<[u32; 3]?>()
  for event in [Event.load] + events {
    version = match event {
      :load => {
        times = [1; 3]
        versions.fill(none)
        roads.load(three_streets())
      }
      :close(id) => roads.set_closed([id], true)
      :report(resets, lines) => {
        var report = Report()
        if resets {
          report.reset()
          times = [1; 3]
        }

        for (id, seconds) in lines {
          report.set(2 * id, seconds)
          times[id] = seconds else 1
        }

        roads.add_report(try roads.network(), report)
      }
    }

    versions.push(times)
    expect version == versions.size
  }

  steps = asked.map(street => RouteStep { street, to: 1 })
  for at, known in versions {
    if known is some(then) {
      expect roads.times_at(at + 1, steps) == asked.map(id => then[id])
    } else {
      expect roads.times_at(at + 1, steps) fails :version_forgotten
    }
  }
}
