// What a load or a report has built from its lines so far.

// Why a line of either is refused.
pub type LineFault =
  | no_such_junction
  | no_such_street
  | no_such_direction
  | streets_do_not_meet
  | too_large

pub type Progress<T> = building(T) | refused(LineFault)

// `line_number` is the last line that was added, or else the first faulty one. The call's own line
// is 0.
pub data Draft<T> { progress: Progress<T>, line_number: Int = 0 }

// After a fault the remaining lines are still read, since they aren't calls, but they do nothing.
pub inline fn Draft.add_line<T>(edit self, change: fn(edit T) fails LineFault) {
  if edit @progress is :building(value) {
    @line_number += 1
    change(edit value) catch reason { @progress = :refused(reason) }
  }
}
