import random
import ./towns { random_town }

test "a load builds the map that its lines describe, however they're spelled or split" (seed: u64) {
  town = random_town(seed)
  var rng = random.new(seed), text = ""
  var lines = town.map_lines()
  if town.bans_u_turns {
    for _ in 0..1 + rng.below(2) { lines.insert(rng.below(lines.size + 1), "no_u_turns") }
  }

  for line in lines {
    text.add(line.replace(" ", [" ", " ", " 0", "  ", " 0000000"][rng.below(5)]))
    text.add(["\n", "\n", "\r\n", " \n"][rng.below(4)])
  }

  input = text + "end\noneway 0 0 1\n".repeat(4)
  var load = Load(1, town.size), done: Size = 0, arrived: Size = 0
  while arrived < input.size {
    arrived = min(arrived + rng.below(120), input.size)
    done += load.add_lines(input[done..arrived])
  }

  :building(map) = load.draft.progress else panic("the town is valid")
  expect done == text.size and load.draft.line_number == lines.size
  expect map.streets == town.streets and map.bans == Set.of(town.bans)
  expect map.bans_u_turns == town.bans_u_turns
}
