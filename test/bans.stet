// Loads the built server with networks in which many turns are banned, and checks that its answers
// are right and prompt. It prints their times and its memory.
import crc
import random { Rng }
import ./calls { ask_table, timed_trip }
import ./city { City, number }
import ./grids { Bans, grid }
import ./server { Client, Server, plain_search_log, verify, with_fast_server }
import ./timing { median, timed, verify_prompt }

// A trip's median wait: by itself, just after some street is closed, and just after one on its own
// route is.
fn trip_waits(edit client: Client, junction_count: Size, edit rng: Rng) -> List<Duration> {
  var waits = List.filled(3, List<Duration>())
  for _ in 0..100 {
    (from, to) = ("{rng.below(junction_count)}", "{rng.below(junction_count)}")
    _ = timed_trip(edit client, from, to, edit waits[0])
    verify(client.ask("4 close {rng.below(junction_count)}\n").contains("ok"), "a street closes")
    route = timed_trip(edit client, from, to, edit waits[1])
    step = rng.choice(route.words().filter(word => word.has('>'))) else continue
    _ = client.ask("4 close {step.cut('>').0}\n")
    detour = timed_trip(edit client, from, to, edit waits[2])
    verify(not detour.words().has(step), "a route avoids a closed street")
  }

  waits.map(times => median(times))
}

// What the proved plain search gave, for the trip from the first junction to the last and for the
// table. The largest city's table takes that half an hour, so a separate Dijkstra's search gave it.
// The checksum is of the rows' whole lines.
data Known { seconds: Int?, checksum: Int }

fn check_network(running: Server, name: Str, load: Str, known: Known) {
  junction_count = number(load.words_n(4)[2])
  var client = running.connect()
  load_time = timed(() => verify(client.ask(load).ends_with(" ok 1"), "the network loads"))
  memory = running.peak_memory()
  table = ask_table(edit client, junction_count / 1000 - 1)
  checksum = table.rows.sum(row => Int(crc.crc32c(0, row)))
  seconds = client.ask("2 trip 0 {junction_count - 1}\n").words().get(3).map(number)
  Console.print("{name}: load {load_time}, {memory else 0} MB, table {table.wait}")

  verify(Known { seconds, checksum } == known, "the answers are the plain search's")
  verify(table.version == 1 and table.wait < 5s, "the table is whole and prompt")
  if memory is some(megabytes) { verify(megabytes < 1500, "the network is compact") }

  // Each try has new trips and closures.
  var rng = random.new(2)
  verify_prompt("a typical trip is prompt", () => {
    waits = trip_waits(edit client, junction_count, edit rng)
    Console.print(
      "  a trip waits {waits[0]}, {waits[1]} after a closure, {waits[2]} after one on its route"
    )

    // A detour's wait is near 20 ms in the largest city, and drifts with the machine's speed.
    max(waits[0], waits[1]) < 20ms and waits[2] < 80ms
  })
}

fn a_slow_network_is_logged() {
  running = Server.start(keeps_log: true)
  var client = running.connect()
  _ = client.ask(grid(:no_bans) + "twoway 0 1 4294967295\nend\n")
  verify(client.ask("2 trip 0 249999\n").starts_with("2 route 1 11778 "), "the trip is right")
  _ = client.ask("3 close 5\n")
  verify(client.ask("2 trip 0 249999\n").starts_with("2 route 2 "), "it's answered again")
  running.stop()
  verify(plain_search_log() == ["network 1 uses the plain search"], "it's logged once")
}

fn main() {
  a_slow_network_is_logged()

  one_each = Known { seconds: 13_971, checksum: 2_100_066_323_036 }
  no_u_turns = Known { seconds: 11_778, checksum: 2_066_727_527_502 }
  for (name, bans, last_lines, known) in [
    ("one ban at each junction", Bans.one_at_each_junction, "end\n", one_each),
    ("each U-turn banned", Bans.each_u_turn, "end\n", no_u_turns),
    ("no_u_turns", Bans.no_bans, "no_u_turns\nend\n", no_u_turns),
  ] {
    with_fast_server(running => check_network(running, name, grid(bans) + last_lines, known))
  }

  // In neither city is there a route from the first junction to the last.
  for (width, checksum) in [(500, 2_082_126_480_576), (1414, 2_175_964_754_397)] {
    var rng = random.new(1)
    load = City(width, 1, edit rng).load.replace("end\n", "no_u_turns\nend\n")
    known = Known { seconds: none, checksum }
    with_fast_server(running => check_network(running, "a city {width} wide", load, known))
  }
}
