test "it acts as a plain list does" (writes: List<(u16, Int)>) {
  var sparse = SparseList(600, -1), plain = List.filled(600, -1)
  for (index, value) in writes {
    sparse.set(index % 600, value)
    plain[index % 600] = value
  }

  expect List.filled_by(600, index => sparse.at(index)) == plain
}
