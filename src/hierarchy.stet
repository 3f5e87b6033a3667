// The travel times of a layout's regions, under one set of conditions.
//
// Working them out takes several cores. Each step works on a region's two halves at once, until
// they're small enough to be one job each.
import tasks
import ./cells { Cell, Costs }
import ./conditions { Conditions }
import ./jobs { compute }
import ./layouts { Layout, shared_depth }
import ./min_plus { Time }
import ./nodes { Node }
import ./shapes { Shape }
import ./streets

pub data Hierarchy<T: Time> {
  layout: Layout,
  conditions: Frozen<Conditions>,
  whole: Frozen<Cell<T>>,
}

pub fn Hierarchy.new<T: Time>(layout: Layout, conditions: Frozen<Conditions>) -> Hierarchy<T> {
  claim if succeeds {
    identical(result.layout, layout) and identical(result.conditions, conditions)
  }

  costs = Costs { streets: layout.map.streets, conditions: conditions.value }
  whole = measure<T>(layout.whole, costs, shared_depth(layout.map.value))
  Hierarchy { layout, conditions, whole }
}

fn measure<T: Time>(shape: Frozen<Shape>, costs: Costs, depth: Size) -> Frozen<Cell<T>> {
  if depth == 0 { return compute(() => cells.measure<T>(shape, costs)) }
  halves = tasks.map(shape.halves, half => measure<T>(half.shape, costs, depth - 1))
  compute(() => cells.join(shape, halves, costs))
}

// The same map under other conditions, whether they're newer or older.
pub fn Hierarchy.under<T: Time>(self, conditions: Frozen<Conditions>) -> Hierarchy<T> {
  claim if succeeds {
    identical(result.layout, @layout) and identical(result.conditions, conditions)
  }

  costs = Costs { streets: @layout.map.streets, conditions: conditions.value }
  changed = compute(() => {
    ids = @changes_for(conditions.value, streets.max_streets)
      else panic("a map has no more streets")
    ids.map(id => @layout.lower_end(id)).sorted()
  })

  whole = update(@whole, changed, costs, shared_depth(@layout.map.value))
  Hierarchy { layout: @layout, conditions, whole }
}

// The same on the caller's thread, or none if so much has changed that it's better shared out.
pub fn Hierarchy.under_similar<T: Time>(self, conditions: Frozen<Conditions>) -> Hierarchy<T>? {
  claim if succeeds and result is some(it) {
    identical(it.layout, @layout) and identical(it.conditions, conditions)
  }

  changed = try @changes_for(conditions.value, min_shared_changes - 1)
  var whole = @whole, so_far = copy @conditions.value
  for id in changed {
    so_far.copy_street(u32(id), conditions.value)
    costs = Costs { streets: @layout.map.streets, conditions: so_far }
    whole = cells.repair(whole, u32(id), @layout.lower_end(id), costs)
  }

  Hierarchy { layout: @layout, conditions, whole }
}

fn Hierarchy.changes_for<T: Time>(self, conditions: Conditions, limit: Size) -> List<Size>? {
  @conditions.changes(conditions, @layout.map.value, limit)
}

// A few changes seldom give both halves much to do.
const min_shared_changes = 8

fn update<T: Time>(
  cell: Frozen<Cell<T>>,
  changed: [Node],
  costs: Costs,
  depth: Size,
) -> Frozen<Cell<T>> {
  if depth == 0 or changed.size < min_shared_changes {
    return compute(() => cells.update(cell, changed, costs))
  }

  halves = tasks.map_index(cell.halves.size, i => {
    update(cell.halves[i], cell.shape.nodes_in_half(i, changed), costs, depth - 1)
  })

  compute(() => cells.rejoin(cell.value, halves, changed, costs))
}
