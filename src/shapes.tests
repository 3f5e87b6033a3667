import ./dissection { Cutter, Limits }
import ./expressways { Wiring }
import ./streets { Turn }
import ./towns { random_town }

// The arcs of a shape and all its parts, with their places turned back into nodes.
fn Shape.edges(self, border: [Node]) -> List<Edge> {
  own = List.filled_by(@own_count, place => @own.start + u32(place))
  places = own + border.list()
  @arcs.map(arc => Edge { from: places[arc.from], to: places[arc.to], way: arc.way })
    + @halves.flat_map(
      half => half.shape.edges(
        ([half.cut(:inward)] + half.runs).flat_map(run => places[run.place..][..run.count].list())
      )
    )
}

test "one arc follows another just where the turn is legal" (seed: u64) {
  town = random_town(seed)
  map = town.map()
  links = Links(map)
  restrictions = Restrictions(map, links)
  wiring = Wiring(map)
  var cutter = Cutter(wiring, Limits { leaf_size: 2, cut_size: 100 })
  whole = cutter.dissect(cutter.all_points())
  numbering = Numbering(map, restrictions, whole.value)
  graph = Graph { map, links, restrictions, numbering, max_places: 1000 }
  edges = graph.outline(whole.value, Span { start: 0, end: 0 }).shape.edges([])

  var turns = Set<Turn>(), legal = Set<Turn>()
  for first in edges {
    for second in edges.filter(edge => edge.from == first.to) {
      turns.add(Turn {
        from: first.way / 2,
        via: try town.junctions().first_where(it => numbering.nodes_at(it).has(first.to)),
        onto: second.way / 2,
      })
    }
  }

  for via in town.junctions() {
    for from, first in town.streets {
      for onto, second in town.streets {
        arrives = first.to == via or (first.from == via and not first.is_one_way)
        leaves = second.from == via or (second.to == via and not second.is_one_way)
        turn = Turn { from: u32(from), via, onto: u32(onto) }
        if arrives and leaves and not town.forbids(turn) { legal.add(turn) }
      }
    }
  }

  expect turns == legal
}
