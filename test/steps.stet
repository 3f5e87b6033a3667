// Asks the built server for trips from steps in large networks, and checks that they're right and
// about as prompt as trips from junctions. It prints their waits.
import random { Rng }
import ./city { City, number, stops }
import ./grids { grid }
import ./server { Client, Server, verify, with_fast_server }

const side = 1414  // of the largest city

fn trips_across_a_grid(running: Server) {
  var client = running.connect()
  verify(client.ask(grid(:no_bans) + "end\n") == "1 ok 1", "the grid loads")
  start = Clock.monotonic()
  verify(client.ask("2 trip 0>1 249999\n").starts_with("2 route 1 11778 0 0>1 "), "it goes east")
  verify(client.ask("3 trip 1>500 249999\n").starts_with("3 route 1 11782 0 1>500 "), "or south")
  verify(Clock.monotonic() - start < 1s, "both are prompt")
}

// Passes over the rows of open tables.
fn ask_trip(edit client: Client, from: Str, to: Str) -> Text {
  var line = client.ask("1 trip {from} {to}\n")
  while line.words_n(3)[1] == "row" { line = client.line() }
  verify(line.starts_with("1 route 1 ") or line == "1 no_route 1", "no trip waits for a table")
  line
}

fn timed_trip(edit client: Client, from: Str, to: Str, edit waits: List<Duration>) -> Text {
  start = Clock.monotonic()
  line = ask_trip(edit client, from, to)
  waits.push(Clock.monotonic() - start)
  line
}

fn median(waits: [Duration]) -> Duration { waits.sorted()[waits.size / 2] }

// Each driver asks again from a step of their route. The rest of a quickest route is the quickest
// that begins with that step, so the new one has to take just as long. Returns the median waits
// from the step's junction and from the step.
fn follow_drivers(edit client: Client, roads: City, edit rng: Rng) -> (Duration, Duration) {
  var from_junctions = List<Duration>(), from_steps = List<Duration>()
  while from_steps.size < 100 {
    ends = stops(side, side, 2, edit rng)
    route = ask_trip(edit client, ends[0], ends[1]).words().list()
    if route.size <= 5 { continue }
    steps = route[5..]
    done = rng.below(steps.size)
    (here, spent) = roads.drive(Set(), number(ends[0]), steps[..done])

    rest = timed_trip(edit client, steps[done], ends[1], edit from_steps).words().list()
    _ = timed_trip(edit client, "{here}", ends[1], edit from_junctions)
    verify(rest[4..6] == ["{here}", steps[done]], "a route begins with its step")
    verify(number(rest[3]) == number(route[3]) - spent, "it's as quick as the rest of the last one")
    verify(
      roads.drive(Set(), here, rest[5..]) == (number(ends[1]), number(rest[3])),
      "it gets there on time",
    )
  }

  (median(from_junctions), median(from_steps))
}

// The other scripts share the cores, so waits that are too far apart are measured again.
fn check_drivers(name: Str, edit client: Client, roads: City, edit rng: Rng) {
  for _ in 0..3 {
    (usual, moving) = follow_drivers(edit client, roads, edit rng)
    Console.print("{name}: a trip waits {usual} from a junction, and {moving} from a step")
    if moving < 2 * usual + 1ms { return }
  }

  panic("expected that a trip from a step is about as prompt as one from a junction")
}

fn check_city(name: Str, running: Server, load: Str, roads: City, edit rng: Rng) {
  var client = running.connect()
  verify(client.ask(load) == "0 ok 1", "the city loads")
  check_drivers(name, edit client, roads, edit rng)

  junctions = stops(side, side, 16_000, edit rng).join(" ")
  client.send(List.filled_by(3, i => "{2 + i} table {junctions} to {junctions}\n").join(""))
  verify(client.line().contains(" row 1 "), "the tables have begun")
  check_drivers("{name}, beside tables", edit client, roads, edit rng)
}

fn main() {
  with_fast_server(running => trips_across_a_grid(running))

  var rng = random.new(1)
  roads = City(side, 1, edit rng)
  for (name, last_lines) in [("U-turns allowed", "end\n"), ("no_u_turns", "no_u_turns\nend\n")] {
    load = roads.load.replace("end\n", last_lines)
    with_fast_server(running => check_city(name, running, load, roads, edit rng))
  }
}
