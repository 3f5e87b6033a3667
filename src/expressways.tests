import ./towns { Town, blocks, two_way }

fn Town.expressways(self, suspects: Suspects) -> List<Size> {
  map = @map()
  find(map, Links(map), suspects).list()
}

fn grid(side: Size, percent_missing: Int = 0) -> Town {
  var rng = random.new(1)
  blocks(side, percent_missing, edit rng)
}

test "a town of ordinary blocks has no expressways, and nor is a slow block one" {
  var town = grid(40)
  town.streets[700].seconds = 999
  expect town.expressways(each(Suspects.all)) == []
  expect grid(40, percent_missing: 30).expressways(:slowest_streets) == []
}

test "expressways are found even where they run side by side" {
  var town = grid(40)
  first = town.streets.size
  for row in [20, 20, 21, 22] { town.add_expressway((5, row), (10, 0), 40) }
  expect town.expressways(each(Suspects.all)) == List<Size>.filled_by(12, i => first + i)
}

test "one that's as quick as a block is found by trying every street" {
  var town = grid(40)
  town.add_expressway((5, 20), (30, 0), 15)
  expect town.expressways(:slowest_streets) == []
  expect town.expressways(:every_street) == [town.streets.size - 1]
}

test "the roads between two towns aren't expressways" {
  var town = grid(20)
  town.streets += town.streets.map(it => two_way(it.from + 400, it.to + 400, it.seconds))
  town.streets += [two_way(0, 400, 99), two_way(399, 799, 99)]
  town.size = 800
  expect town.expressways(each(Suspects.all)) == []
}

test "an exit that leads nowhere stays joined to the town by one street" {
  var town = Town { ..grid(20), size: 401 }
  town.streets += [two_way(0, 400, 99), two_way(400, 399, 99)]
  expect town.expressways(each(Suspects.all)) == [town.streets.size - 1]
}
