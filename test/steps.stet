// Asks the built server for trips from steps in large networks, and checks that they're right and
// about as prompt as trips from junctions. It prints their waits.
import random { Rng }
import ./calls { ask_trip, timed_trip }
import ./city { City, number, stops }
import ./grids { grid }
import ./server { Client, Server, verify, with_fast_server }
import ./timing { median, verify_prompt }

const side = 1414  // of the largest city

fn trips_across_a_grid(running: Server) {
  var client = running.connect()
  verify(client.ask(grid(:no_bans) + "end\n") == "1 ok 1", "the grid loads")
  start = Clock.monotonic()
  verify(client.ask("2 trip 0>1 249999\n").starts_with("2 route 1 11778 0 0>1 "), "it goes east")
  verify(client.ask("3 trip 1>500 249999\n").starts_with("3 route 1 11782 0 1>500 "), "or south")
  verify(Clock.monotonic() - start < 1s, "both are prompt")
}

// Each driver asks again from a step of their route. The rest of a quickest route is the quickest
// that begins with that step, so the new one has to take just as long. Returns the median waits
// from the step's junction and from the step.
fn follow_drivers(edit client: Client, roads: City, edit rng: Rng) -> (Duration, Duration) {
  var from_junctions = List<Duration>(), from_steps = List<Duration>()
  while from_steps.size < 100 {
    ends = stops(side, side, 2, edit rng)
    route = ask_trip(edit client, ends[0], ends[1]).words().list()
    verify(route[2] == "1", "a trip has the load's version")
    if route.size <= 5 { continue }
    steps = route[5..]
    done = rng.below(steps.size)
    (here, spent) = roads.drive(Set(), number(ends[0]), steps[..done])

    rest = timed_trip(edit client, steps[done], ends[1], edit from_steps).words().list()
    other = timed_trip(edit client, "{here}", ends[1], edit from_junctions)
    verify(rest[2] == other.words_n(4)[2] == "1", "so do those from its step and its junction")
    verify(rest[4..6] == ["{here}", steps[done]], "a route begins with its step")
    verify(number(rest[3]) == number(route[3]) - spent, "it's as quick as the rest of the last one")
    verify(
      roads.drive(Set(), here, rest[5..]) == (number(ends[1]), number(rest[3])),
      "it gets there on time",
    )
  }

  (median(from_junctions), median(from_steps))
}

// There's no pause between tries, as open tables would stop while their rows weren't read.
fn check_drivers(name: Str, edit client: Client, roads: City, edit rng: Rng) {
  verify_prompt("a trip from a step is about as prompt as one from a junction", () => {
    (usual, moving) = follow_drivers(edit client, roads, edit rng)
    Console.print("{name}: a trip waits {usual} from a junction, and {moving} from a step")
    moving < 2 * usual + 1ms
  }, tries: 3, pause: 0s)
}

fn check_city(name: Str, running: Server, load: Str, roads: City, edit rng: Rng) {
  var client = running.connect()
  verify(client.ask(load) == "0 ok 1", "the city loads")
  check_drivers(name, edit client, roads, edit rng)

  junctions = stops(side, side, 16_000, edit rng).join(" ")
  client.send(List.filled_by(3, i => "{2 + i} table {junctions} to {junctions}\n").join(""))
  verify(client.line().contains(" row 1 "), "the tables have begun")
  check_drivers("{name}, beside tables", edit client, roads, edit rng)
}

fn main() {
  with_fast_server(running => trips_across_a_grid(running))

  var rng = random.new(1)
  roads = City(side, 1, edit rng)
  for (name, last_lines) in [("U-turns allowed", "end\n"), ("no_u_turns", "no_u_turns\nend\n")] {
    load = roads.load.replace("end\n", last_lines)
    with_fast_server(running => check_city(name, running, load, roads, edit rng))
  }
}
