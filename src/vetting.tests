import random
import ./towns { random_town }

test "a route passes just when the model can drive it" (seed: u64) {
  town = each(random_town(seed), random_town(seed).with_traffic(seed, 7))
  var rng = random.new(seed)
  (map, conditions) = (town.map(), town.conditions().value)
  for from in town.starts() {
    // A walk that pays no heed to the rules of the road, or to which leg has to be first.
    var legs = List<Leg>(), at = from.junction()
    for _ in 0..4 {
      for to in town.junctions() {
        expect time_along(map, conditions, from, to, legs) == town.time_along(from, to, legs)
      }

      ids = List<Size>.filled_by(town.streets.size, id => id)
      id = rng.choice(ids.filter(it => town.streets[it].touches(at))) else break
      next = town.streets[id].from ^ town.streets[id].to ^ at
      legs.push(Leg { street: u32(id), from: replace(edit at, next), to: next })
    }
  }
}
