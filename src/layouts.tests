import ./towns { Town }

// Cuts a town in the one way that a test asks for, and not in the way that `Layout.new` would
// choose. Any expressways among its slowest streets are set aside, as in that one's second try.
pub fn cut_town(town: Town, kind: CutKind, leaf_size: Size = usual_leaf_size) -> Layout {
  map = Frozen.of(town.map())
  cut(map, Wiring(map.value).parted(map.value, :slowest_streets), kind, leaf_size)
}
