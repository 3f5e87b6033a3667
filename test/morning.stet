// Plays a delivery app's morning against the built server, over one connection, and prints how long
// it took. By itself: PROGRAM=tmp/main PORT=7400 tmp/morning, after `stet build test/morning.stet`.
//
// SIDE sets the city's width in junctions, ROUNDS repeats the calls, and SLOWDOWN multiplies the
// streets' times. With none of them, it plays the mornings whose answers are known.
import crc
import exec
import net
import random { Rng }
import settings
import streams

// For the usual city and the largest, a checksum of the rows and trip times that the proved plain
// search gave.
const known_checksums: List<(Size, Int)> = [(500, 26_248_767_415_952), (1414, 26_221_748_466_011)]

const trips_per_round = 3000
const trips_at_once = 16
const district_width = 40

data Settings { side: Size, rounds: Size = 1, slowdown: Size = 1 }

data City { load: Text, street_count: Size }

fn make_city(options: Settings, edit rng: Rng) -> City {
  side = options.side
  var load = "0 load {side * side}\n", street_count = 0

  // For each junction, its streets along each axis.
  var streets_at = List.filled(side * side, [List<Int>(), List<Int>()])
  for here in 0..side * side {
    (x, y) = (here % side, here / side)
    for axis, (along, line, next) in [(x, y, here + 1), (y, x, here + side)] {
      is_side_street = line % 10 != 0
      if along == side - 1 or (is_side_street and rng.below(10) < 3) { continue }
      (least, most) = if is_side_street {
        (10, 25)
      } else if line % 50 != 0 {
        (6, 9)
      } else {
        (3, 5)
      }

      seconds = (least + rng.below(most - least + 1)) * options.slowdown
      load.add(match if is_side_street { rng.below(10) } else { 9 } {
        0 => "oneway {here} {next} {seconds}\n"
        1 => "oneway {next} {here} {seconds}\n"
        else => "twoway {here} {next} {seconds}\n"
      })

      for end in [here, next] { streets_at[end][axis].push(street_count) }
      street_count += 1
    }
  }

  for via, streets in streets_at {
    if rng.below(25) >= 2 { continue }
    axis = rng.below(2)
    from = rng.choice(streets[axis]) else continue
    onto = rng.choice(streets[1 - axis]) else continue
    load.add("ban {from} {via} {onto}\n")
  }

  City { load: load + "end\n", street_count }
}

// Junctions from one square of the city.
fn stops(side: Size, width: Size, count: Size, edit rng: Rng) -> List<Text> {
  across = min(width, side)
  corner = rng.below(side - across + 1) * side + rng.below(side - across + 1)
  List.filled_by(count, _ => "{corner + rng.below(across) * side + rng.below(across)}")
}

// Each trip's line, followed by any other calls that go out with it. A trip's id is its position.
fn make_calls(options: Settings, street_count: Size, edit rng: Rng) -> List<Text> {
  (side, trip_count) = (options.side, trips_per_round * options.rounds)
  var closed = List.filled_by(200, _ => "{rng.below(street_count)}")
  first_closure = "{3 * trip_count} close {closed.join(" ")}\n"
  var calls = List<Text>()
  for id in 0..trip_count {
    ends = stops(side, if id % 2 == 0 { district_width } else { side }, 2, edit rng)
    var lines = "{id} trip {ends.join(" ")}\n"
    table_number = id % trips_per_round / 60
    if id % 60 == 0 and table_number < 43 {
      (width, count) = if table_number < 3 { (side, 1000) } else { (district_width, 150) }
      all = stops(side, width, 2 * count, edit rng)
      lines.add("{trip_count + id} table {all[..count].join(" ")} to {all[count..].join(" ")}\n")
    }

    if id % 20 == 19 {
      count = 1 + rng.below(5)
      if rng.below(2) == 0 and closed.size >= count {
        reopened = List.filled_by(count, _ => closed.swap_remove(rng.below(closed.size)))
        lines.add("{2 * trip_count + id} reopen {reopened.join(" ")}\n")
      } else {
        closed.append(List.filled_by(count, _ => "{rng.below(street_count)}"))
        lines.add("{2 * trip_count + id} close {closed.last_items(count).join(" ")}\n")
      }
    }

    calls.push(if id == 0 { first_closure + lines } else { lines })
  }

  calls
}

type Client { socket: net.Conn, lines: streams.LineReader }

fn Client.read_line(edit self) {
  if not @socket.next_line(edit @lines) { panic("the server closed the connection") }
}

data Outcome { checksum: Int, waits: List<Duration> }

// Of equally quick routes any may be given, so just their times go into the checksum.
fn Client.play(edit self, calls: [Text]) -> Outcome {
  var open_count = calls.sum(lines => lines.count("\n")), checksum = 0
  var sent_at = List<MonotonicTime>(), waits = List<Duration>()
  while open_count > 0 {
    while sent_at.size < min(waits.size + trips_at_once, calls.size) {
      sent_at.push(Clock.monotonic())
      @socket.add(calls[sent_at.size - 1].bytes)
    }

    @read_line()
    line = @lines.line()
    words = line.words_n(5)
    if words[1] == "error" { panic("a call was refused") }
    if words[1] != "row" { open_count -= 1 }
    if words[1] is "route" | "no_route" {
      waits.push(Clock.monotonic() - sent_at[words[0].to_int() else panic("an id is a number")])
    }

    checked = if words[1] == "route" { line[..line.size - words[4].size] } else { line }
    checksum += crc.crc32c(0, checked)
  }

  Outcome { checksum, waits: waits.sorted() }
}

// Returns the answers' checksum.
fn play_morning(options: Settings) -> Int {
  program = Env.get("PROGRAM") else panic("PROGRAM isn't set")
  port = settings.port("PORT") else panic("PORT isn't set")
  var rng = random.new(1)
  city = make_city(options, edit rng)
  calls = make_calls(options, city.street_count, edit rng)

  command = exec.any_program(program, ["--listen", "127.0.0.1:{port}"])
  :started(server) = exec.start(command, exec.Start { output: :pipe, error: :inherit })
    else panic("the server didn't start")
  if Exec.stream(server, :output)?.next() is none { panic("the server didn't start") }
  var client = Client {
    socket: net.connect("127.0.0.1", port),
    lines: streams.LineReader.new(64 << 20),
  }

  start = Clock.monotonic()
  client.socket.add(city.load.bytes)
  client.read_line()
  loaded = Clock.monotonic()
  Outcome { checksum, waits } = client.play(calls)
  Console.print(
    "load {loaded - start}, calls {Clock.monotonic() - loaded}; a trip waits "
      + "{waits[waits.size / 2]} (median), {waits[waits.size * 99 / 100]} (99%), "
      + "{waits[waits.size - 1]} (most); checksum {checksum}"
  )

  if exec.stop(server, :term, 20s) is not :exited(0) { panic("the server didn't stop cleanly") }
  checksum
}

fn main() {
  (side, rounds) = (settings.int("SIDE", 2), settings.int("ROUNDS", 1))
  slowdown = settings.int("SLOWDOWN", 0)
  if (side else rounds else slowdown) is not none {
    _ = play_morning(Settings {
      side: side else 500,
      rounds: rounds else 1,
      slowdown: slowdown else 1,
    })

    return
  }

  for (known_side, checksum) in known_checksums {
    if play_morning(Settings { side: known_side }) != checksum { panic("the answers have changed") }
  }
}
