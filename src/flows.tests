import random

test "no way to part the first place from the last crosses fewer streets" (seed: u64) {
  var rng = random.new(seed)
  count = 2 + rng.below(8)
  streets = List<Ends>
    .filled_by(rng.below(25), _ => [u32(rng.below(count)), u32(rng.below(count))])
    .filter(ends => ends[0] != ends[1])

  // A parting has a bit for each place that's on the near side.
  var fewest = streets.size
  for parting in 1..1 << (count - 1) by 2 {
    crossed = streets.count(ends => (parting >> ends[0]) & 1 != (parting >> ends[1]) & 1)
    fewest = min(fewest, crossed)
  }

  is_near = try near_side(count, streets, fewest)
  expect is_near[0] and not is_near[count - 1]
  expect streets.count(ends => is_near[ends[0]] != is_near[ends[1]]) == fewest
  expect fewest == 0 or near_side(count, streets, fewest - 1) is none
}
