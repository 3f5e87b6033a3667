import random

fn random_times(count: Size, edit rng: random.Rng) -> List<Narrow> {
  List.filled_by(count, _ => if rng.below(3) == 0 { u16(rng.below(200)) } else { no_way<Narrow>() })
}

test "a product is that of plain loops, and touches nothing beside it" (seed: u64) {
  var rng = random.new(seed)
  (height, depth, width) = (rng.below(8), rng.below(5), rng.below(100))
  left = random_times(height * depth, edit rng)
  right = random_times(depth * width + lanes, edit rng)
  stride = width + rng.below(3)
  var out = random_times(height * stride + lanes, edit rng), expected = copy out
  for row in 0..height {
    for column in 0..width {
      edit time = expected[row * stride + column]
      for k in 0..depth {
        time = min(time, left[row * depth + k] + right[k * width + column])
      }
    }
  }

  product = Product {
    left: Rows { times: left, stride: depth },
    right: Rows { times: right, stride: width },
    height,
    depth,
    width,
  }

  product.lower(edit out, stride)
  expect out == expected
}

test "closing in blocks is the same as a stop at a time" (seed: u64) {
  var rng = random.new(seed)
  size = rng.below(41)
  stop_count = rng.below(size + 1)
  var square = random_times(size * 64, edit rng)
  for place in 0..size { square[place * 64 + place] = 0 }
  var expected = copy square
  for stop in 0..stop_count {
    for from in 0..size {
      for to in 0..size {
        by_stop = expected[from * 64 + stop] + expected[stop * 64 + to]
        expected[from * 64 + to] = min(expected[from * 64 + to], by_stop)
      }
    }
  }

  close(edit square, size, 64, stop_count)
  expect square == expected
}

test "a time is too long once two of it could reach no_way" {
  check<Narrow>([0, 16_383, 32_767])
  expect check<Narrow>([0, each(16_384, 32_766), 32_767]) fails TooLong {}
}
