// Loads the built server with networks in which many turns are banned, and checks that its answers
// are right and prompt. It prints their times and its memory.
import crc
import random { Rng }
import tasks
import ./city { City, number }
import ./grids { Bans, grid }
import ./server { Client, Server, plain_search_log, verify, with_fast_server }

// The table has 1,000 junctions that are evenly spread, as both its sources and its targets.
fn table_checksum(edit client: Client, junction_count: Size) -> Int {
  stops = List.filled_by(1000, i => "{i * (junction_count / 1000 - 1)}").join(" ")
  client.send("3 table {stops} to {stops}\n")
  var checksum = 0
  for _ in 0..1000 { checksum += crc.crc32c(0, client.line()) }
  verify(client.line() == "3 done 1", "the table is whole")
  checksum
}

fn timed_trip(edit client: Client, call: Str, edit waits: List<Duration>) -> Text {
  start = Clock.monotonic()
  answer = client.ask(call)
  waits.push(Clock.monotonic() - start)
  answer
}

// A trip's median wait: by itself, just after some street is closed, and just after one on its own
// route is.
fn trip_waits(edit client: Client, junction_count: Size, edit rng: Rng) -> List<Duration> {
  var waits = List.filled(3, List<Duration>())
  for _ in 0..100 {
    trip = "2 trip {rng.below(junction_count)} {rng.below(junction_count)}\n"
    _ = timed_trip(edit client, trip, edit waits[0])
    verify(client.ask("4 close {rng.below(junction_count)}\n").contains("ok"), "a street closes")
    route = timed_trip(edit client, trip, edit waits[1])
    step = rng.choice(route.words().filter(word => word.has('>'))) else continue
    _ = client.ask("4 close {step.cut('>').0}\n")
    detour = timed_trip(edit client, trip, edit waits[2])
    verify(not detour.words().has(step), "a route avoids a closed street")
  }

  waits.map(times => times.sorted()[times.size / 2])
}

// A detour's wait is near 20 ms in the largest city, and drifts with the machine's speed.
fn are_prompt(waits: [Duration]) -> Bool { max(waits[0], waits[1]) < 20ms and waits[2] < 80ms }

// The limits are for four cores, and the other scripts share those for about a minute. So waits
// that are too long are measured again, with new trips and closures.
fn unhindered_waits(edit client: Client, junction_count: Size) -> List<Duration> {
  var rng = random.new(2)
  for _ in 0..8 {
    waits = trip_waits(edit client, junction_count, edit rng)
    if are_prompt(waits) { return waits }
    _ = tasks.sleep(10s)
  }

  trip_waits(edit client, junction_count, edit rng)
}

// What the proved plain search gave, for the trip from the first junction to the last and for the
// table. The largest city's table takes that half an hour, so a separate Dijkstra's search gave it.
data Known { seconds: Int?, checksum: Int }

fn check_network(running: Server, name: Str, load: Str, known: Known) {
  junction_count = number(load.words_n(4)[2])
  var client = running.connect()
  start = Clock.monotonic()
  verify(client.ask(load).ends_with(" ok 1"), "the network loads")
  (loaded, memory) = (Clock.monotonic(), running.peak_memory())
  checksum = table_checksum(edit client, junction_count)
  table_time = Clock.monotonic() - loaded
  seconds = client.ask("2 trip 0 {junction_count - 1}\n").words().get(3).map(number)
  waits = unhindered_waits(edit client, junction_count)

  Console.print(
    "{name}: load {loaded - start}, {memory else 0} MB, table {table_time}; a trip waits "
      + "{waits[0]}, {waits[1]} after a closure, {waits[2]} after one on its route"
  )

  verify(Known { seconds, checksum } == known, "the answers are the plain search's")
  verify(table_time < 5s, "the table is prompt")
  verify(are_prompt(waits), "a typical trip is prompt")
  if memory is some(megabytes) { verify(megabytes < 1500, "the network is compact") }
}

fn a_slow_network_is_logged() {
  running = Server.start(keeps_log: true)
  var client = running.connect()
  _ = client.ask(grid(:no_bans) + "twoway 0 1 4294967295\nend\n")
  verify(client.ask("2 trip 0 249999\n").starts_with("2 route 1 11778 "), "the trip is right")
  _ = client.ask("3 close 5\n")
  verify(client.ask("2 trip 0 249999\n").starts_with("2 route 2 "), "it's answered again")
  running.stop()
  verify(plain_search_log() == ["network 1 uses the plain search"], "it's logged once")
}

fn main() {
  a_slow_network_is_logged()

  one_each = Known { seconds: 13_971, checksum: 2_100_066_323_036 }
  no_u_turns = Known { seconds: 11_778, checksum: 2_066_727_527_502 }
  for (name, bans, last_lines, known) in [
    ("one ban at each junction", Bans.one_at_each_junction, "end\n", one_each),
    ("each U-turn banned", Bans.each_u_turn, "end\n", no_u_turns),
    ("no_u_turns", Bans.no_bans, "no_u_turns\nend\n", no_u_turns),
  ] {
    with_fast_server(running => check_network(running, name, grid(bans) + last_lines, known))
  }

  // In neither city is there a route from the first junction to the last.
  for (width, checksum) in [(500, 2_082_126_480_576), (1414, 2_175_964_754_397)] {
    var rng = random.new(1)
    load = City(width, 1, edit rng).load.replace("end\n", "no_u_turns\nend\n")
    known = Known { seconds: none, checksum }
    with_fast_server(running => check_network(running, "a city {width} wide", load, known))
  }
}
