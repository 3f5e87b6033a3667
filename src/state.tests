import ./streets { Street, StreetMap }

fn three_streets() -> Router {
  var map = StreetMap(2)
  for _ in 0..3 {
    map.add_street(Street { from: 0, to: 1, seconds: 1, is_one_way: true })
  }

  Router(Frozen.of(map))
}

type SomeStreet = u32 where it <= 3  // There's no street 3.
type Step = load | change(ids: List<SomeStreet>, is_closed: Bool)

test "each version keeps meaning the closures that it had when it was new" (steps: List<Step>) {
  var roads = State(), closed = Set<Size>(), versions = List<List<Size>>()
  for step in [Step.load] + steps {
    match step {
      :load => {
        expect roads.load(three_streets()) == versions.size + 1
        closed.clear()
      }
      :change(ids, is_closed) if ids.has(3) => {
        expect roads.set_closed(ids, is_closed) fails :no_such_street
        continue
      }
      :change(ids, is_closed) => {
        expect roads.set_closed(ids, is_closed) == versions.size + 1
        for id in ids {
          if is_closed { closed.add(id) } else { closed.swap_remove(id) }
        }
      }
    }

    versions.push(closed.keys().sorted())
    expect roads.snapshot_for([]).conditions.closed.list() == closed.keys().sorted()
  }

  for at, expected in versions { expect roads.closed_at(at + 1) == expected }
  expect roads.closed_at(each(0, versions.size + 1)) fails :no_such_version
}
