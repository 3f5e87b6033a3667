// The latest changes to the closures, from which those of an earlier version can be worked out.
import bitset { BitSet }
import shared_state { Queue, Visitor }

const max_changes = 100_000
const max_flips = 1_000_000

// Each change lists the streets that it flipped, from open to closed or back. The oldest is first.
pub type ClosureHistory { changes: Queue<List<Size>> = Queue(), flip_count: Size = 0 }

pub fn ClosureHistory.new() -> ClosureHistory { ClosureHistory {} }

pub fn ClosureHistory.visit_tables(edit self, edit visitor: Visitor) {
  @changes.visit(edit visitor)
}

pub fn ClosureHistory.record(edit self, before: BitSet, after: BitSet) {
  var difference = copy before
  difference.toggle_all(after)
  flipped = difference.list()
  @flip_count += flipped.size
  @changes.push_back(flipped)
  while @changes.size() > max_changes or @flip_count > max_flips {
    oldest = @changes.pop_front() else panic("the flips that are counted are in the queue")
    @flip_count -= oldest.size
  }
}

// The closures as they were some changes ago, or none if that's been forgotten.
pub fn ClosureHistory.rewind(self, take closed: BitSet, steps: Size) -> BitSet? {
  if steps > @changes.size() { return none }
  for at in @changes.size() - steps..@changes.size() {
    flipped = @changes.get(at) else panic("the index is in range")
    for street in flipped {
      if not closed.remove(street) { closed.add(street) }
    }
  }

  closed
}
