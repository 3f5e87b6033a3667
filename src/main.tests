// Runs the real main on a simulated network and clock, for the tests in scenes/.
import random { Rng }
import tasks
import server/scenarios { close, wait, write_bytes }
import ./network { Network }
import ./search
import ./streets { Leg, Start, Turn }
import ./towns { Town, one_way, two_way }

with scenarios

// Street 1 is one-way, and the turn onto it from street 0 is banned.
//
//   (0) --- 0: 60 s --- (1)
//    |                   |
//  3: 100 s           1: 30 s
//    |                   v
//   (3) --- 2: 40 s --- (2)      (4)
const square_streets = """
  twoway 0 1 60
  oneway 1 2 30
  twoway 2 3 40
  twoway 3 0 100
  ban 0 1 1
  """

// The call that loads the square. No street leads to the junctions from 4 on.
pub fn square(junction_count: Size = 5) -> Text {
  "1 load {junction_count}\n{square_streets}\nend\n"
}

pub fn with_server(scenario: fn()) {
  scenarios.run(main, settings: ["--listen", "127.0.0.1:8090"], scenario)
}

fn with_small_server(connection_bytes: Size, scenario: fn()) {
  scenarios.run(
    () => {
      run(connection_bytes) catch _ { return 1 }
      0
    },
    settings: ["--listen", "127.0.0.1:8090"],
    scenario,
  )
}

// With many more junctions, though no more streets, the searches go to threads of their own.
pub fn with_square(scenario: fn()) {
  load = square(each(5, 2000))
  with_server(() => {
    expect send("app", load) == "1 ok 1\n"
    scenario()
  })
}

// Sends text on the named connection, which stays open, and returns what arrives within a second.
pub fn send(connection: Str, text: Str) -> Text {
  write_bytes(connection, text, 1s).bytes().utf8_lossy()
}

// Sends text, and returns the little that arrives before the client stops reading.
pub fn send_and_stall(connection: Str, text: Str) -> Text {
  write_bytes(connection, text, 0s).bytes().utf8_lossy()
}

// Runs a dialogue on a fresh server. Each line names a connection, what it sends, and after an
// arrow what it gets, in any order. Commas separate lines. SQUARE loads the square, and STREETS is
// just its streets and its ban.
pub fn expect_dialogue(dialogue: Str) {
  load = square(each(4, 2000))
  with_server(() => {
    for line in dialogue.lines() {
      (connection, rest) = line.cut(':')
      (sent, expected) = (rest else panic("a line names its connection")).cut_text(" ->")
      calls = sent.trim().replace("SQUARE", load.trim()).replace("STREETS", square_streets)
      reply = send(connection, calls.replace(", ", "\n") + "\n")
      expect reply.lines().sorted()
        == (expected else "").trim().replace(", ", "\n").lines().sorted()
    }
  })
}

test "a table has a row for each source, and then ends" {
  with_square(() => {
    reply = simulate(only: [], () => send("app", "2 table 0 1 2 0 to 1 2 4\n"))
    expect reply.ends_with("2 done 1\n")
    expect reply.lines().sorted() == [
      "2 done 1", "2 row 1 0 60 140 -", "2 row 1 1 0 30 -", "2 row 1 2 200 0 -",
      "2 row 1 3 60 140 -",
    ]
  })
}

test "a table may be empty, and has to name junctions that exist" {
  with_server(() => {
    _ = send("app", square())
    expect send("app", "2 table to 1\n") == "2 done 1\n"
    expect send("app", "2 table 1 to\n") == "2 row 1 0\n2 done 1\n"
    expect send("app", "2 table {each("0 5 to 0", "0 to 0 5")}\n") == "2 error no_such_junction\n"
  })
}

// This table's rows don't fit in a connection's buffer, so it stays open until they're read.
const long_table_rows = 100

fn long_table(id: Int) -> Text {
  "{id} table{" 1".repeat(long_table_rows)} to{" 2".repeat(2000)}\n"
}

// Whether the output has each row of `long_table(id)` once, as it is at version 1, and then its
// end.
fn has_long_table(output: Str, id: Int) -> Bool {
  times = " 30".repeat(2000)
  rows = List.filled_by(long_table_rows, row => "{id} row 1 {row}{times}\n").join("")
  lines = output.lines().filter(line => line.starts_with("{id} "))
  lines.last() == "{id} done 1" and lines[..lines.size - 1].sorted() == rows.lines().sorted()
}

test "a table keeps its closures, while later calls see new ones and finish first" {
  with_square(() => {
    var output = send_and_stall("app", long_table(2))
    wait(1s)
    output += send("app", "3 close 1\n4 trip 1 2\n5 table 1 to 2\n")
    expect has_long_table(output, 2)
    expect output.starts_with("2 row") and output.ends_with("2 done 1\n")
    expect output.lines().filter(line => not line.starts_with("2 ")).sorted()
      == ["3 ok 2", "4 route 2 200 1 0>0 3>3 2>2", "5 done 2", "5 row 2 0 200"]
  })
}

test "a planner who stops reading holds nobody up, and keeps the table through a new load" {
  with_square(() => {
    start = send_and_stall("planner", long_table(1))
    wait(1s)
    expect send("app", "2 load 3\noneway 1 2 7\nend\n") == "2 ok 2\n"
    expect send("app", "3 table 1 to 2\n") == "3 row 2 0 7\n3 done 2\n"
    expect not start.contains("done")
    expect has_long_table(start + send("planner", ""), 1)
  })
}

test "planners who disconnect leave their turns to the others" {
  with_square(() => {
    for _ in 0..4 {
      _ = send_and_stall("planner", long_table(1))
      close("planner")
    }

    expect send("app", "2 table 1 to 2\n") == "2 row 1 0 30\n2 done 1\n"
  })
}

test "a canceled table stops early, and a late cancel does nothing" {
  with_square(() => {
    output = send_and_stall("app", long_table(2)) + send("app", "2 cancel\n")
    expect output.ends_with("2 canceled 1\n") and output.count("row") < long_table_rows
    expect send("app", "2 cancel\n2 table 1 to 2\n") == "2 row 1 0 30\n2 done 1\n"
  })
}

test "a 65th open table is refused" {
  with_square(() => {
    output = send("app", List.filled_by(65, id => "{id} table 0 1 to 2\n").join(""))
    expect output.lines().filter(line => line.contains("error")) == ["64 error too_many_tables"]
    expect output.count("done") == 64
  })
}

// A ring with streets across it. Closing those makes its times too long for 16 bits, or for 32.
fn ring_town(seconds: u32, edit rng: Rng) -> Town {
  var ring = Town { size: 120, streets: List.filled_by(12, i => two_way(0, u32(10 * i + 5), 1)) }
  for i in 0..120 {
    ring.streets.push(one_way(u32(i), u32((i + 1) % 120), seconds + u32(rng.below(9))))
  }

  Town { ..ring, bans: [Turn { from: 0, via: 0, onto: 1 }] }
}

// Trips and tables, with a closure after each. A call's id is its position, and the last two
// trips start from steps.
fn mixed_calls(ring: Town, edit rng: Rng) -> List<Text> {
  List.filled_by(15, id => {
    stops = List.filled_by(6, _ => "{rng.below(120)}")
    streets = List.filled_by([1, 3, 30][rng.below(3)], _ => "{rng.below(12)}")
    match id % 4 {
      0 | 2 if id >= 12 => "{id} trip {random_step(ring, edit rng)} {stops[0]}"
      0 => "{id} table {stops[..3].join(" ")} to {stops[3..].join(" ")}"
      2 => "{id} trip {stops[0]} {stops[1]}"
      else => "{id} {["close", "close", "reopen"][rng.below(3)]} {streets.join(" ")}"
    }
  })
}

// Half of these are on the streets that get closed.
fn random_step(ring: Town, edit rng: Rng) -> Text {
  id = rng.below([12, ring.streets.size][rng.below(2)])
  street = ring.streets[id]
  "{id}>{if street.is_one_way or rng.below(2) == 0 { street.to } else { street.from }}"
}

fn number(word: Str) -> u32 { u32(word.to_int() else panic("\"{word}\" isn't a number")) }

fn load_ring(ring: Town, seed: u64) {
  load = Town { ..ring, size: [120, 2000][Int(seed % 2)] }.load_call()
  expect send("app", load) == "1 ok 1\n"
}

test "while clients close streets at once, each answer is right for the version that it names" (
  seed: u64,
) {
  set_time_limit(120s)
  var rng = random.new(seed)
  ring = ring_town([u32(20), 150, 400, 20_000_000][rng.below(4)], edit rng)
  (net, calls) = (Network(ring.map()), List.filled_by(3, _ => mixed_calls(ring, edit rng)))
  with_server(() => {
    load_ring(ring, seed)
    replies = tasks.map_index(3, i => send("client-{i}", calls[i].join("\n") + "\n"))
    for i, reply in replies {
      expect reply.lines().size == 7 + 5 + 3 * 4
      for line in reply.lines() {
        words = line.words().list()
        if words[1] is "ok" | "done" { continue }
        (id, version) = (number(words[0]), number(words[2]))
        expect id == 0 or is_confirmed_by(reply, id - 1, version)
        closed =
          send("app", "1 closures {version}\n").words().list()[3..].map(it => Size(number(it)))
        expect_right(Town { ..ring, closed }, net, calls[i][id].words().list(), words)
      }
    }
  })
}

// Whether this closure was confirmed with a version no later than the given one.
fn is_confirmed_by(reply: Str, id: u32, version: u32) -> Bool {
  reply.lines().any(line => line.strip_prefix("{id} ok ") is some(rest) and number(rest) <= version)
}

fn start_of(now: Town, word: Str) -> Start {
  (first, toward) = word.cut('>')
  (street, to) = (number(first), number(toward else return :at(number(word))))
  :along(Leg { street, from: now.streets[street].from ^ now.streets[street].to ^ to, to })
}

fn expect_right(now: Town, net: Network, call: [Str], answer: [Str]) {
  conditions = now.conditions().value
  if answer[1] == "row" {
    times = search.row(net, conditions, number(call[2 + number(answer[3])]), call[6..].map(number))
    expect answer[4..].map(it => it.to_int()) == times
    return
  }

  (from, to) = (start_of(now, call[2]), number(call[3]))
  seconds = search.trip(net, conditions, from, to)?.seconds
  expect answer[1] == if seconds is none { "no_route" } else { "route" }
  if seconds is none { return }
  var at = number(answer[4])
  expect at == from.junction()
  legs = answer[5..].map(step => {
    (street, next) = step.cut('>')
    Leg { street: number(street), from: replace(edit at, number(next else "")), to: at }
  })

  expect answer[3].to_int() == seconds and now.time_along(from, to, legs) == seconds
}

test "more tables than can have plans each keep their closures, as trips run ahead of them" {
  with_square(() => {
    calls = List.filled_by(
      8,
      id => long_table(id) + "9 {if id % 2 == 0 { "close" } else { "reopen" }} 1\n",
    )
    var output = send_and_stall("app", calls.join(""))
    wait(1s)
    expect send("driver", "1 trip 1 2\n") == "1 route 9 30 1 1>2\n"
    output += send("app", "")
    for id in 0..8 {
      times = (if id % 2 == 0 { " 30" } else { " 200" }).repeat(2000)
      rows = List.filled_by(long_table_rows, row => "{id} row {id + 1} {row}{times}\n").join("")
      lines = output.lines().filter(line => line.starts_with("{id} "))
      expect lines.last() == "{id} done {id + 1}"
      expect lines[..lines.size - 1].sorted() == rows.lines().sorted()
    }
  })
}

test "a table keeps its times, and carries on while a report arrives" {
  with_square(() => {
    start = send_and_stall("app", long_table(2))
    expect send("feed", "1 traffic\ntime 1 {each(5, 86_400)}\nend\n2 table 1 to 3\n")
      .contains("done")
    expect has_long_table(start + send("app", "3 traffic\ntime 1 7\n"), 2)
    expect send("app", "end\n4 trip 1 2\n") == "3 ok 3\n4 route 3 7 1 1>2\n"
  })
}

fn random_report(id: Size, ring: Town, edit rng: Rng) -> Text {
  slowest = [1, 200, 200, 86_401][rng.below(4)]
  lines = List.filled_by([1, 3, 40][rng.below(3)], _ => {
    at = rng.below([12, ring.streets.size][rng.below(2)])
    street = ring.streets[at]
    toward = if street.is_one_way or rng.below(2) == 0 { street.to } else { street.from }
    stretch = if rng.below(2) == 0 { "{at}" } else { "{at}>{toward}" }
    match rng.below(30) {
      0 => "reset\n"
      1..=5 => "usual {stretch}\n"
      else => "time {stretch} {rng.below(slowest)}\n"
    }
  })

  "{id} traffic\n{lines.join("")}end"
}

// The model of a closure, a reopening or a report.
fn after_call(take now: Town, call: Str) -> Town {
  for line in call.lines() {
    words = line.words().list()
    match words {
      [_, "close", ..] => now.closed.append(words[2..].map(it => Size(number(it))))
      [_, "reopen", ..] => now.closed.retain(id => not words[2..].any(it => number(it) == id))
      ["reset"] => now.times.clear()
      ["time" | "usual", stretch, ..] => {
        (street, toward) = stretch.cut('>')
        id = number(street)
        for end in [now.streets[id].from, now.streets[id].to] {
          if toward is some(junction) and number(junction) != end { continue }
          now.times.swap_remove((id, end))
          if words[0] == "time" { now.times[(id, end)] = number(words[2]) }
        }
      }
      else => {}
    }
  }

  now
}

test "while clients report traffic at once, each answer has the whole reports up to its version" (
  seed: u64,
) {
  set_time_limit(120s)
  var rng = random.new(seed)
  ring = ring_town([u32(20), 150, 20_000_000][rng.below(3)], edit rng)
  (net, plans) = (Network(ring.map()), List.filled_by(3, _ => mixed_calls(ring, edit rng)))
  calls = plans.map(plan => List.filled_by(plan.size, id => {
    if id % 2 == 1 and rng.below(4) > 0 { random_report(id, ring, edit rng) } else { plan[id] }
  }))

  with_server(() => {
    load_ring(ring, seed)

    // Each client's lines come in two parts, so that the others' can land inside its reports.
    cuts = calls.map(_ => rng.below(300))
    replies = tasks.map_index(3, i => {
      text = calls[i].join("\n") + "\n"
      start = text.first_bytes(cuts[i])
      send("client-{i}", start) + send("client-{i}", text[start.size..])
    })

    var changes = List<(u32, Text)>(), towns: List<Town> = [ring]
    for i, reply in replies {
      expect reply.lines().size == 7 + 5 + 3 * 4
      for line in reply.lines() {
        if line.words().list() is [id, "ok", version] {
          changes.push((number(version), calls[i][number(id)]))
        }
      }
    }

    for (version, call) in changes.sorted() {
      towns.push(after_call(towns[towns.size - 1], call))
      expect version == towns.size
    }

    for i, reply in replies {
      for line in reply.lines() {
        words = line.words().list()
        if words[1] is "ok" | "done" { continue }
        (id, version) = (number(words[0]), number(words[2]))
        expect id == 0 or is_confirmed_by(reply, id - 1, version)
        expect_right(towns[version - 1], net, calls[i][id].words().list(), words)
        if words[1] != "route" { continue }
        times = send("app", "1 times {version} {words[5..].join(" ")}\n")
        expect words[3].to_int() == times.words().list()[3..].sum(it => Int(number(it)))
      }
    }
  })
}

// A grid whose streets all take as long, so that a time is just a distance. It needs 32 bits.
const grid_side = 40

fn even_grid() -> Text {
  var load = "1 load {grid_side * grid_side}\n"
  for here in 0..grid_side * grid_side {
    if (here + 1) % grid_side != 0 { load.add("twoway {here} {here + 1} 1000\n") }
    if here / grid_side < grid_side - 1 { load.add("twoway {here} {here + grid_side} 1000\n") }
  }

  load + "end\n"
}

test "however wide its tables are, a connection gets its trip, and each table that fits alone" (
  seed: u64,
) {
  set_time_limit(120s)
  var rng = random.new(seed)
  counts = List.filled_by(1 + rng.below(6), _ => 1 + rng.below(grid_side * grid_side))
  calls = List.filled_by(counts.size, id => {
    "{id} table 0 to {List.filled_by(counts[id], to => "{to}").join(" ")}\n"
  })

  with_small_server(1 << 20, () => {
    expect send("loader", even_grid()) == "1 ok 1\n"
    lines = send("app", calls.join("") + "9 trip 0 1\n").lines().map(line => Text(line))
    expect lines.has("9 route 1 1000 0 0>1")
    for id, count in counts {
      answer = lines.filter(line => line.starts_with("{id} "))
      if answer == ["{id} error too_large"] {
        expect count > 100 and send("app", calls[id]) == "{id} error too_large\n"
      } else {
        times = List.filled_by(count, to => "{1000 * (to % grid_side + to / grid_side)}")
        expect answer == ["{id} row 1 0 {times.join(" ")}", "{id} done 1"]
      }
    }
  })
}

test "a table that can't fit is refused, unless it has no rows, and its connection carries on" {
  everywhere = List.filled_by(grid_side * grid_side, to => "{to}").join(" ")
  with_small_server(1 << 20, () => {
    expect send("app", even_grid()) == "1 ok 1\n"
    expect send("app", "2 table 0 to {everywhere}\n") == "2 error too_large\n"
    expect send("app", "2 table to {everywhere}\n") == "2 done 1\n"
    expect send("app", "2 table 0 to{" 1".repeat(2000)}\n").ends_with(" 1000\n2 done 1\n")
  })
}
