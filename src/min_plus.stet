// Matrices of travel times, and the vector loops that combine them.

// A number of seconds, or `no_way`. A sum that would be more than `no_way` counts as that.
pub trait Time: Plain + Ordered {
  const no_way: Int
  of(seconds: Int) -> Self
  seconds(self) -> Int
  or_sum(self, first: Self, second: Self) -> Self  // whichever is less
  excess_over(self, other: Self) -> Self
}

// These have their top bit spare, so any two add up without overflow.
pub type Narrow = u16 where it < 1 << 15
pub type Wide = u32 where it < 1 << 31

// This holds twice as much as Narrow in the same room, but its sums are a little slower.
pub type Medium = u16

pub Narrow is Time {
  no_way = (1 << 15) - 1
  inline fn of(seconds: Int) -> Narrow { u16(seconds) }
  inline fn seconds(self) -> Int { self }
  inline fn or_sum(self, first: Narrow, second: Narrow) -> Narrow { min(self, first + second) }
  inline fn excess_over(self, other: Narrow) -> Narrow { self - min(self, other) }
}

pub Medium is Time {
  no_way = (1 << 16) - 1
  inline fn of(seconds: Int) -> Medium { u16(seconds) }
  inline fn seconds(self) -> Int { self }

  inline fn or_sum(self, first: Medium, second: Medium) -> Medium {
    min(self, first.saturating_add(second))
  }

  inline fn excess_over(self, other: Medium) -> Medium { self - min(self, other) }
}

pub Wide is Time {
  no_way = (1 << 31) - 1
  inline fn of(seconds: Int) -> Wide { u32(seconds) }
  inline fn seconds(self) -> Int { self }
  inline fn or_sum(self, first: Wide, second: Wide) -> Wide { min(self, first + second) }
  inline fn excess_over(self, other: Wide) -> Wide { self - min(self, other) }
}

pub inline fn no_way<T: Time>() -> T { T.of(T.no_way) }

// A time is over half of `no_way`, so that a sum with it could pass for there being no way. Every
// time is checked for that before it's added to another.
pub data TooLong {}

pub spec fn is_safe<T: Time>(time: T) -> Bool {
  time.seconds() == T.no_way or time.seconds() <= T.no_way / 2
}

pub spec fn are_safe<T: Time>(times: [T]) -> Bool {
  every i in 0..times.size { is_safe(times[i]) }
}

// A sum of safe times is exact, and never passes for there being no way.
pub proof fn safe_times_add_up(a: Narrow, b: Narrow, c: Medium, d: Medium, e: Wide, f: Wide) {
  require is_safe(a), is_safe(b), is_safe(c), is_safe(d), is_safe(e), is_safe(f)
  claim is_exact_sum(a, b) and is_exact_sum(c, d) and is_exact_sum(e, f)
}

spec fn is_exact_sum<T: Time>(first: T, second: T) -> Bool {
  sum = no_way<T>().or_sum(first, second).seconds()
  if max(first.seconds(), second.seconds()) == T.no_way { return sum == T.no_way }
  sum == first.seconds() + second.seconds() < T.no_way
}

pub fn checked<T: Time>(seconds: Int) -> T {
  claim succeeds == (seconds <= T.no_way / 2)
  claim if succeeds { result.seconds() == seconds }

  if seconds > T.no_way / 2 { fail TooLong {} }
  T.of(seconds)
}

pub fn check<T: Time>(times: [T]) {
  claim succeeds == are_safe(times)

  if times.size < lanes { check_vectors(times.list() + blank<T>(0)) } else { check_vectors(times) }
}

simd fn check_vectors<T: Time>(times: [T]) {
  require times.size >= lanes
  claim succeeds == are_safe(times)

  var longest = [T.of(0); lanes]
  for start in 0..times.size by lanes {
    invariant if are_safe(times) { are_short(longest) }
    invariant if are_short(longest) {
      every i in 0..min(start, times.size) { is_safe(times[i]) }
    }

    part = times[min(start, times.size - lanes)..][..lanes]
    for lane in 0..lanes {
      time = if part[lane] < no_way<T>() { part[lane] } else { T.of(0) }
      longest[lane] = max(longest[lane], time)
    }
  }

  var most = T.of(0)
  for lane in 0..lanes {
    invariant (most.seconds() <= T.no_way / 2)
      == every k in 0..lane { longest[k].seconds() <= T.no_way / 2 }

    most = max(most, longest[lane])
  }

  _ = checked<T>(most.seconds())
}

spec fn are_short<T: Time>(longest: [T; lanes]) -> Bool {
  every k in 0..lanes { longest[k].seconds() <= T.no_way / 2 }
}

pub simd fn least<T: Time>(times: [T]) -> T {
  var best = no_way<T>()
  for time in times {
    if time < best { best = time }
  }

  best
}

// The most by which a time is over its floor, or `no_way` if only the floor has a way.
pub simd fn largest_gap<T: Time>(times: [T], floors: [T]) -> T {
  require times.size == floors.size

  var largest = T.of(0)
  for i, time in times {
    gap = if (time == no_way<T>()) & (floors[i] < time) {
      time
    } else {
      time.excess_over(floors[i])
    }

    largest = max(largest, gap)
  }

  largest
}

// The least `first[i] + second[i]`, for `i` below `count`.
pub simd fn least_sum<T: Time>(first: [T], second: [T], count: Size) -> T {
  var best = [no_way<T>(); lanes]
  for start in 0..count by lanes {
    (a, b) = (first[start..][..lanes], second[start..][..lanes])
    end = u16(min(count - start, lanes))
    for lane in 0..lanes {
      lowered = best[lane].or_sum(a[lane], b[lane])
      best[lane] = if u16(lane) < end { lowered } else { best[lane] }
    }
  }

  var least_of_all = no_way<T>()
  for lane in 0..lanes { least_of_all = min(least_of_all, best[lane]) }
  least_of_all
}

// The loops read and write whole vectors, so a list of times ends with this many spare ones.
pub const lanes = 32

pub fn blank<T: Time>(count: Size) -> List<T> { List.filled(count + lanes, no_way<T>()) }

type Extent = Int where 0 <= it < 1 << 24

// A matrix, from one of its items on.
pub data Rows<T> { times: [T], stride: Extent }

pub inline fn Rows.at<T: Time>(self, row: Int, column: Int) -> T { @times[row * @stride + column] }

pub inline fn Rows.from<T>(self, row: Int, column: Int) -> Rows<T> {
  Rows { times: @times[row * @stride + column..], stride: @stride }
}

// Each row and column whose time is at least `for_rows[row] + for_columns[column]`, if that's a
// way.
pub simd fn Rows.at_least_sums<T: Time>(self, for_rows: [T], for_columns: [T]) -> List<(u16, u16)> {
  padded = for_columns.list() + blank<T>(0)
  var found = List<(u16, u16)>()
  for row, first in for_rows {
    for start in 0..for_columns.size by lanes {
      (times, second) = (@from(row, start).times[..lanes], padded[start..][..lanes])
      var mask = u32(0)
      for lane in 0..lanes {
        sum = no_way<T>().or_sum(first, second[lane])
        mask |= if (sum <= times[lane]) & (sum < no_way<T>()) { u32(1) << lane } else { 0 }
      }

      while mask != 0 {
        found.push((u16(row), u16(start + mask.trailing_zeros())))
        mask &= mask - 1
      }
    }
  }

  found
}

// Writes the first `width` columns as the rows of `out`.
pub fn Rows.transpose<T: Time>(self, edit out: [T], height: Extent, width: Extent) {
  var row: Extent = 0
  while row + 8 <= height {
    rows = @from(row, 0)
    for column in 0..width {
      edit part = out[column * height + row..][..8]
      for i in 0..8 { part[i] = rows.at(i, column) }
    }

    row += 8
  }

  for last in row..height {
    for column in 0..width { out[column * height + last] = @at(last, column) }
  }
}

// Lowers each `out[row][column]` to this matrix's time.
pub simd fn Rows.lower<T: Time>(
  self,
  edit out: [T],
  stride: Extent,
  height: Extent,
  width: Extent,
) {
  for column in 0..width by lanes {
    for row in 0..height {
      times = @times[row * @stride + column..][..lanes]
      lower_first(edit out[row * stride + column..][..lanes], times, width - column)
    }
  }
}

inline fn lower_first<T: Time>(edit out: [T], times: [T], count: Int) {
  end = u16(min(count, lanes))
  var found = [no_way<T>(); lanes]
  for lane in 0..lanes { found[lane] = times[lane] }
  for lane in 0..lanes {
    out[lane] = min(out[lane], if u16(lane) < end { found[lane] } else { no_way<T>() })
  }
}

pub data Product<T> {
  left: Rows<T>,   // `height` by `depth`
  right: Rows<T>,  // `depth` by `width`
  height: Extent,
  depth: Extent,
  width: Extent,
}

// Lowers each `out[row][column]` to the least `left[row][k] + right[k][column]`.
pub simd fn Product.lower<T: Time>(self, edit out: [T], stride: Extent) {
  var row: Extent = 0
  while row + 4 <= @height {
    @lower_rows<4>(edit out, stride, row)
    row += 4
  }

  if row + 2 <= @height {
    @lower_rows<2>(edit out, stride, row)
    row += 2
  }

  if row < @height { @lower_rows<1>(edit out, stride, row) }
}

inline fn Product.lower_rows<T: Time, rows>(self, edit out: [T], stride: Extent, row: Extent) {
  var column: Size = 0
  while column < @width {
    if column + lanes < @width {
      @lower_tile<rows, 2>(edit out, stride, row, column)
      column += 2 * lanes
    } else {
      @lower_tile<rows, 1>(edit out, stride, row, column)
      column += lanes
    }
  }
}

// A tile's totals stay in registers.
inline fn Product.lower_tile<T: Time, rows, vectors>(
  self,
  edit out: [T],
  stride: Extent,
  row: Extent,
  column: Extent,
) {
  var best = [[no_way<T>(); lanes]; rows * vectors]
  for k in 0..@depth {
    right = @right.times[k * @right.stride + column..][..vectors * lanes]
    for i in 0..rows * vectors {
      left = @left.at(row + i / vectors, k)
      for lane in 0..lanes {
        best[i][lane] = best[i][lane].or_sum(left, right[i % vectors * lanes + lane])
      }
    }
  }

  for i in 0..rows * vectors {
    start = column + i % vectors * lanes
    lower_first(edit out[(row + i / vectors) * stride + start..][..lanes], best[i], @width - start)
  }
}

// Lowers each `out[column]` to `first + onward[column]`, a whole vector at a time.
pub inline fn lower_row<T: Time>(edit out: [T], first: T, onward: [T], width: Size) {
  for column in 0..width by lanes {
    edit part = out[column..][..lanes]
    seconds = onward[column..][..lanes]
    for lane in 0..lanes { part[lane] = part[lane].or_sum(first, seconds[lane]) }
  }
}

const pivots_at_once = 16

// Lowers a square matrix to the times of routes that may stop at any of its first `stop_count`
// places (Floyd-Warshall, in blocks).
pub simd fn close<T: Time>(edit square: [T], size: Extent, stride: Extent, stop_count: Extent) {
  require stride % lanes == 0, stop_count <= size <= stride

  var to_pivots = List.filled(size * pivots_at_once, T.of(0))
  for first in 0..stop_count by pivots_at_once {
    depth = min(pivots_at_once, stop_count - first)
    var from_pivots = copy square[first * stride..(first + depth) * stride]
    for pivot in 0..depth {
      for column in 0..size by lanes {
        var onward = [no_way<T>(); lanes]
        onward.copy_from(from_pivots[pivot * stride + column..][..lanes])
        for row in 0..depth {
          to_pivot = from_pivots[row * stride + first + pivot]
          lower_row(edit from_pivots[row * stride + column..], to_pivot, onward, lanes)
        }
      }
    }

    for row in 0..size {
      to_pivots.chunk(row, pivots_at_once)
        .copy_from(square[row * stride + first..][..pivots_at_once])
    }

    product = Product {
      left: Rows { times: to_pivots, stride: pivots_at_once },
      right: Rows { times: from_pivots, stride },
      height: size,
      depth,
      width: size,
    }

    product.lower(edit square, stride)
  }
}
