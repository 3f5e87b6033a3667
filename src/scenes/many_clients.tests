// Several clients that change the roads and ask about them at once, checked against a model.
import random { Rng }
import tasks
import server/scenarios
import ../main { send, with_server }
import ../network { Network }
import ../search
import ../streets { Leg, Start, Turn }
import ../towns { Town, one_way, two_way }

with scenarios

// A ring with streets across it. Closing those makes its times too long for 16 bits, or for 32.
fn ring_town(seconds: u32, edit rng: Rng) -> Town {
  var ring = Town { size: 120, streets: List.filled_by(12, i => two_way(0, u32(10 * i + 5), 1)) }
  for i in 0..120 {
    ring.streets.push(one_way(u32(i), u32((i + 1) % 120), seconds + u32(rng.below(9))))
  }

  Town { ..ring, bans: [Turn { from: 0, via: 0, onto: 1 }] }
}

// Trips and tables, with a closure after each. A call's id is its position, and the last two
// trips start from steps.
fn mixed_calls(ring: Town, edit rng: Rng) -> List<Text> {
  List.filled_by(15, id => {
    stops = List.filled_by(6, _ => "{rng.below(120)}")
    streets = List.filled_by([1, 3, 30][rng.below(3)], _ => "{rng.below(12)}")
    match id % 4 {
      0 | 2 if id >= 12 => "{id} trip {random_step(ring, edit rng)} {stops[0]}"
      0 => "{id} table {stops[..3].join(" ")} to {stops[3..].join(" ")}"
      2 => "{id} trip {stops[0]} {stops[1]}"
      else => "{id} {["close", "close", "reopen"][rng.below(3)]} {streets.join(" ")}"
    }
  })
}

// Half of these are on the streets that get closed.
fn random_step(ring: Town, edit rng: Rng) -> Text {
  id = rng.below([12, ring.streets.size][rng.below(2)])
  street = ring.streets[id]
  "{id}>{if street.is_one_way or rng.below(2) == 0 { street.to } else { street.from }}"
}

fn number(word: Str) -> u32 { u32(word.to_int() else panic("\"{word}\" isn't a number")) }

fn load_ring(ring: Town, seed: u64) {
  load = Town { ..ring, size: [120, 2000][Int(seed % 2)] }.load_call()
  expect send("app", load) == "1 ok 1\n"
}

// Whether this closure was confirmed with a version no later than the given one.
fn is_confirmed_by(reply: Str, id: u32, version: u32) -> Bool {
  reply.lines().any(line => line.strip_prefix("{id} ok ") is some(rest) and number(rest) <= version)
}

fn start_of(now: Town, word: Str) -> Start {
  (first, toward) = word.cut('>')
  (street, to) = (number(first), number(toward else return :at(number(word))))
  :along(Leg { street, from: now.streets[street].from ^ now.streets[street].to ^ to, to })
}

fn expect_right(now: Town, net: Network, call: [Str], answer: [Str]) {
  conditions = now.conditions().value
  if answer[1] == "row" {
    times = search.row(net, conditions, number(call[2 + number(answer[3])]), call[6..].map(number))
    expect answer[4..].map(it => it.to_int()) == times
    return
  }

  (from, to) = (start_of(now, call[2]), number(call[3]))
  seconds = search.trip(net, conditions, from, to)?.seconds
  expect answer[1] == if seconds is none { "no_route" } else { "route" }
  if seconds is none { return }
  var at = number(answer[4])
  expect at == from.junction()
  legs = answer[5..].map(step => {
    (street, next) = step.cut('>')
    Leg { street: number(street), from: replace(edit at, number(next else "")), to: at }
  })

  expect answer[3].to_int() == seconds and now.time_along(from, to, legs) == seconds
}

test "while clients close streets at once, each answer is right for the version that it names" (
  seed: u64,
) {
  set_time_limit(120s)
  var rng = random.new(seed)
  ring = ring_town([u32(20), 150, 400, 20_000_000][rng.below(4)], edit rng)
  (net, calls) = (Network(ring.map()), List.filled_by(3, _ => mixed_calls(ring, edit rng)))
  with_server(() => {
    load_ring(ring, seed)
    replies = tasks.map_index(3, i => send("client-{i}", calls[i].join("\n") + "\n"))
    for i, reply in replies {
      expect reply.lines().size == 7 + 5 + 3 * 4
      for line in reply.lines() {
        words = line.words().list()
        if words[1] is "ok" | "done" { continue }
        (id, version) = (number(words[0]), number(words[2]))
        expect id == 0 or is_confirmed_by(reply, id - 1, version)
        closed =
          send("app", "1 closures {version}\n").words().list()[3..].map(it => Size(number(it)))
        expect_right(Town { ..ring, closed }, net, calls[i][id].words().list(), words)
      }
    }
  })
}

fn random_report(id: Size, ring: Town, edit rng: Rng) -> Text {
  slowest = [1, 200, 200, 86_401][rng.below(4)]
  lines = List.filled_by([1, 3, 40][rng.below(3)], _ => {
    at = rng.below([12, ring.streets.size][rng.below(2)])
    street = ring.streets[at]
    toward = if street.is_one_way or rng.below(2) == 0 { street.to } else { street.from }
    stretch = if rng.below(2) == 0 { "{at}" } else { "{at}>{toward}" }
    match rng.below(30) {
      0 => "reset\n"
      1..=5 => "usual {stretch}\n"
      else => "time {stretch} {rng.below(slowest)}\n"
    }
  })

  "{id} traffic\n{lines.join("")}end"
}

// The model of a closure, a reopening or a report.
fn after_call(take now: Town, call: Str) -> Town {
  for line in call.lines() {
    words = line.words().list()
    match words {
      [_, "close", ..] => now.closed.append(words[2..].map(it => Size(number(it))))
      [_, "reopen", ..] => now.closed.retain(id => not words[2..].any(it => number(it) == id))
      ["reset"] => now.times.clear()
      ["time" | "usual", stretch, ..] => {
        (street, toward) = stretch.cut('>')
        id = number(street)
        for end in [now.streets[id].from, now.streets[id].to] {
          if toward is some(junction) and number(junction) != end { continue }
          now.times.swap_remove((id, end))
          if words[0] == "time" { now.times[(id, end)] = number(words[2]) }
        }
      }
      else => {}
    }
  }

  now
}

test "while clients report traffic at once, each answer has the whole reports up to its version" (
  seed: u64,
) {
  set_time_limit(120s)
  var rng = random.new(seed)
  ring = ring_town([u32(20), 150, 20_000_000][rng.below(3)], edit rng)
  (net, plans) = (Network(ring.map()), List.filled_by(3, _ => mixed_calls(ring, edit rng)))
  calls = plans.map(plan => List.filled_by(plan.size, id => {
    if id % 2 == 1 and rng.below(4) > 0 { random_report(id, ring, edit rng) } else { plan[id] }
  }))

  with_server(() => {
    load_ring(ring, seed)

    // Each client's lines come in two parts, so that the others' can land inside its reports.
    cuts = calls.map(_ => rng.below(300))
    replies = tasks.map_index(3, i => {
      text = calls[i].join("\n") + "\n"
      start = text.first_bytes(cuts[i])
      send("client-{i}", start) + send("client-{i}", text[start.size..])
    })

    var changes = List<(u32, Text)>(), towns: List<Town> = [ring]
    for i, reply in replies {
      expect reply.lines().size == 7 + 5 + 3 * 4
      for line in reply.lines() {
        if line.words().list() is [id, "ok", version] {
          changes.push((number(version), calls[i][number(id)]))
        }
      }
    }

    for (version, call) in changes.sorted() {
      towns.push(after_call(towns[towns.size - 1], call))
      expect version == towns.size
    }

    for i, reply in replies {
      for line in reply.lines() {
        words = line.words().list()
        if words[1] is "ok" | "done" { continue }
        (id, version) = (number(words[0]), number(words[2]))
        expect id == 0 or is_confirmed_by(reply, id - 1, version)
        expect_right(towns[version - 1], net, calls[i][id].words().list(), words)
        if words[1] != "route" { continue }
        times = send("app", "1 times {version} {words[5..].join(" ")}\n")
        expect words[3].to_int() == times.words().list()[3..].sum(it => Int(number(it)))
      }
    }
  })
}
