test "the last 100,000 changes can be undone, and no more" {
  var history = ClosureHistory()
  history.record(BitSet.of([1]), BitSet.of([2]))
  history.record(BitSet.of([2]), BitSet.of([3]))
  latest = BitSet.of([3])
  for _ in 0..99_999 { history.record(latest, latest) }
  expect history.rewind(latest, 100_000)?.list() == [2]
  expect history.rewind(latest, 100_001) is none
}

test "large changes are forgotten sooner" {
  var history = ClosureHistory()
  (open, closed) = (BitSet.new(), BitSet.new().complement(500_000))
  history.record(open, closed)
  history.record(closed, open)
  expect history.rewind(open, 2)?.count() == 0

  history.record(open, BitSet.of([7]))
  expect history.rewind(BitSet.of([7]), 2)?.count() == 500_000
  expect history.rewind(BitSet.of([7]), 3) is none
}
