fn two_way(from: Junction, to: Junction) -> Street {
  Street { from, to, seconds: 10, is_one_way: false }
}

test "a street has to join junctions that exist" {
  var map = StreetMap(2)
  expect map.add_street(two_way(0, 2)) fails :no_such_junction
  expect map.add_street(two_way(2, 0)) fails :no_such_junction
  expect map.streets.is_empty()
}

test "a ban has to name two streets that meet at its junction" {
  var map = StreetMap(3)
  map.add_street(two_way(0, 1))
  map.add_street(two_way(1, 2))
  expect map.ban(Turn { from: 0, via: 3, onto: 1 }) fails :no_such_junction
  expect map.ban(Turn { from: 0, via: 1, onto: 2 }) fails :no_such_street
  expect map.ban(Turn { from: 0, via: each(0, 2), onto: 1 }) fails :streets_do_not_meet
  expect map.bans.is_empty()

  map.ban(Turn { from: 0, via: 1, onto: 1 })
  expect map.bans.size == 1
}

test "a junction takes 64 streets, and a loop counts once" {
  var map = StreetMap(3)
  map.add_street(two_way(0, 0))
  for _ in 0..63 { map.add_street(two_way(0, 1)) }
  expect map.add_street(two_way(2, 0)) fails :too_large
  map.add_street(two_way(2, 1))
}

expect StreetMap(2_000_001) fails :too_large
