// Plays a delivery app's morning against the built server, over one connection, and checks its
// answers and prints how long they took.
// By itself: PROGRAM=tmp/main PORT=7400 tmp/morning, after `stet build test/morning.stet`.
//
// SIDE sets the city's width in junctions, ROUNDS repeats the calls, and SLOWDOWN multiplies the
// streets' times. With none of them, it plays the mornings whose answers are known.
import crc
import random { Rng }
import settings
import ./city { City, number, stops }
import ./server { Client, Server, verify }

// For the usual city and the largest, a checksum of the rows and trip times that the proved plain
// search gave.
const known_checksums: List<(Size, Int)> = [(500, 26_248_767_415_952), (1414, 26_221_748_466_011)]

const trips_per_round = 3000
const trips_at_once = 16
const district_width = 40

data Settings { side: Size, rounds: Size = 1, slowdown: Size = 1 }

// Each trip's line, followed by any other calls that go out with it. A trip's id is its position.
fn make_calls(options: Settings, street_count: Size, edit rng: Rng) -> List<Text> {
  (side, trip_count) = (options.side, trips_per_round * options.rounds)
  var closed = List.filled_by(200, _ => "{rng.below(street_count)}")
  first_closure = "{3 * trip_count} close {closed.join(" ")}\n"
  var calls = List<Text>()
  for id in 0..trip_count {
    ends = stops(side, if id % 2 == 0 { district_width } else { side }, 2, edit rng)
    var lines = "{id} trip {ends.join(" ")}\n"
    table_number = id % trips_per_round / 60
    if id % 60 == 0 and table_number < 43 {
      (width, count) = if table_number < 3 { (side, 1000) } else { (district_width, 150) }
      all = stops(side, width, 2 * count, edit rng)
      lines.add("{trip_count + id} table {all[..count].join(" ")} to {all[count..].join(" ")}\n")
    }

    if id % 20 == 19 {
      count = 1 + rng.below(5)
      if rng.below(2) == 0 and closed.size >= count {
        reopened = List.filled_by(count, _ => closed.swap_remove(rng.below(closed.size)))
        lines.add("{2 * trip_count + id} reopen {reopened.join(" ")}\n")
      } else {
        closed.append(List.filled_by(count, _ => "{rng.below(street_count)}"))
        lines.add("{2 * trip_count + id} close {closed.last_items(count).join(" ")}\n")
      }
    }

    calls.push(if id == 0 { first_closure + lines } else { lines })
  }

  calls
}

data Outcome { checksum: Int, waits: List<Duration>, routes: List<Text> }

// Of equally quick routes any may be given, so just their times go into the checksum.
fn play(edit client: Client, calls: [Text]) -> Outcome {
  var open_count = calls.sum(lines => lines.count("\n")), checksum = 0
  var sent_at = List<MonotonicTime>(), waits = List<Duration>(), routes = List<Text>()
  while open_count > 0 {
    while sent_at.size < min(waits.size + trips_at_once, calls.size) {
      sent_at.push(Clock.monotonic())
      client.send(calls[sent_at.size - 1])
    }

    line = client.line()
    words = line.words_n(5)
    verify(words[1] != "error", "no call is refused")
    if words[1] != "row" { open_count -= 1 }
    if words[1] is "route" | "no_route" {
      waits.push(Clock.monotonic() - sent_at[number(words[0])])
    }

    checked = if words[1] == "route" { line[..line.size - words[4].size] } else { line[..] }
    checksum += crc.crc32c(0, checked)
    if words[1] == "route" { routes.push(line) }
  }

  Outcome { checksum, waits: waits.sorted(), routes }
}

// Goes through the calls in order, and drives each trip's route under the closures sent before it.
fn drive_routes(roads: City, calls: [Text], routes: [Text]) {
  by_id = Map.of(routes, line => (number(line.words_n(2)[0]), copy line))
  var closed = Set<Int>(), version = 1, driven_count = 0
  for call in calls.join("").lines() {
    words = call.words().list()
    if words[1] is "close" | "reopen" {
      version += 1
      for id in words[2..].map(number) {
        if words[1] == "close" { closed.add(id) } else { closed.swap_remove(id) }
      }
    } else if by_id.get(number(words[0])) is some(line) {
      route = line.words().list()
      verify(
        number(route[2]) == version and route[4] == words[2],
        "a route has its trip's version and start",
      )
      (end, seconds) = roads.drive(closed, number(route[4]), route[5..])
      verify(end == number(words[3]) and seconds == number(route[3]), "a route gets there on time")
      driven_count += 1
    }
  }

  verify(
    driven_count == routes.size > calls.size / 2,
    "most trips have a route, and all are driven",
  )
}

// Returns the answers' checksum, and whether the trips were prompt.
fn play_morning(options: Settings) -> (Int, Bool) {
  var rng = random.new(1)
  roads = City(options.side, options.slowdown, edit rng)
  calls = make_calls(options, roads.street_count(), edit rng)
  running = Server.start()
  var client = running.connect()

  start = Clock.monotonic()
  _ = client.ask(roads.load)
  loaded = Clock.monotonic()
  Outcome { checksum, waits, routes } = play(edit client, calls)
  (total, long_wait) = (Clock.monotonic() - loaded, waits[waits.size * 99 / 100])
  Console.print(
    "load {loaded - start}, calls {total}; a trip waits {waits[waits.size / 2]} (median), "
      + "{long_wait} (99%), {waits[waits.size - 1]} (most); checksum {checksum}"
  )

  running.stop()
  drive_routes(roads, calls, routes)

  // 99 trips in 100 usually take under a fortieth of the morning.
  (checksum, long_wait < total / 10)
}

fn main() {
  (side, rounds) = (settings.int("SIDE", 2), settings.int("ROUNDS", 1))
  slowdown = settings.int("SLOWDOWN", 0)
  if (side else rounds else slowdown) is not none {
    _ = play_morning(Settings {
      side: side else 500,
      rounds: rounds else 1,
      slowdown: slowdown else 1,
    })

    return
  }

  for (known_side, checksum) in known_checksums {
    (found, is_prompt) = play_morning(Settings { side: known_side })
    verify(found == checksum, "the answers haven't changed")
    verify(is_prompt, "trips are answered promptly")
  }
}
