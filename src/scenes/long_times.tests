// Times that are too long for a router, and the plain search that then takes over.
import tasks
import server/scenarios { server_log }
import ../main { expect_dialogue, send, square, with_server }
import ../towns { Town, chain, double_chain, one_way, two_way }

with scenarios

fn plain_search_log() -> List<Text> { server_log(0).filter(line => line.contains("plain")) }

test "times stay exact however long they get, when loaded, closed or added up" {
  // A ring of one-way streets, and a short cut from its start to its middle.
  seconds = each(60, 120, 150, 400, 4_000_000, 8_000_000, 4_294_967_295)
  var ring = Town { ..chain(199, seconds), size: 201 }
  ring.streets += [one_way(199, 0, u32(seconds)), two_way(0, 100, 1)]
  with_server(() => {
    expect send("app", ring.load_call()) == "1 ok 1\n"
    for (version, time) in [(1, 1 + 99 * seconds), (2, 199 * seconds)] {
      expect send("app", "2 table 0 to 199 200\n")
        == "2 row {version} 0 {time} -\n2 done {version}\n"
      expect send("app", "3 trip 0 199\n").starts_with("3 route {version} {time} 0 ")
      _ = send("app", "4 close 200\n")
    }
  })
}

test "calls whose totals outgrow their router go on with a wider one, under their own closures" {
  // Each region's times fit in 16 bits, or in 32, but those from end to end of the chain don't.
  seconds = each(110, 7_200_000)
  sources = List.filled_by(300, i => "{i}").join(" ")
  (table, trip) = ("2 table {sources} to 300\n", "3 trip 0 300\n")
  with_server(() => {
    expect send("app", chain(300, seconds).load_call()) == "1 ok 1\n"
    reply = send(
      "app",
      each(table + "4 close 150\n5 reopen 150\n" + trip, trip + table + "4 close 150\n"),
    ).lines()
    rows =
      List.filled_by(300, row => "2 row 1 {row} {(300 - row) * seconds}\n").join("") + "2 done 1\n"
    expect reply.filter(line => line.starts_with("2 ")).sorted() == rows.lines().sorted()
    expect reply.count(
      line => line.starts_with("3 route ") and line.contains(" {300 * seconds} 0 0>1 ")
    ) == 1

    _ = send("app", "6 close 150\n")
    expect send("app", "7 table 0 to 150 300\n").words().list()[4..6] == ["{150 * seconds}", "-"]
  })
}

test "reported totals stay exact as they outgrow each width of time" {
  seconds = each(50, 100, 110, 200, 220, 400, 86_400)
  load = Town { ..chain(300, 1), size: 302 }.load_call()
  report = List.filled_by(300, i => "time {i} {seconds}\n").join("")
  (table, trip) = ("3 table 0 to 300 301\n", "4 trip 0 300\n")
  with_server(() => {
    expect send("app", "{load}2 traffic\n{report}end\n") == "1 ok 1\n2 ok 2\n"
    reply = send("app", each(table + trip, trip + table)).lines().sorted()
    expect reply[..2] == ["3 done 2", "3 row 2 0 {300 * seconds} -"]
    expect reply[2].starts_with("4 route 2 {300 * seconds} 0 0>1 ")
  })
}

test "asking about a drive that's too long for 32 bits doesn't give the network the plain search" {
  // Each region's times fit in 32 bits, but those from end to end of the chain don't.
  (call, answer) = each(
    ("2 trip 0 300\n", "2 route 1 2160000000 0 0>1 "),
    ("2 table 0 to 300\n", "2 row 1 0 2160000000\n2 done 1\n"),
  )

  with_server(() => {
    expect send("app", chain(300, 7_200_000).load_call()) == "1 ok 1\n"
    expect send("app", call).starts_with(answer)
    expect send("driver", "1 trip 0 1\n") == "1 route 1 7200000 0 0>1\n"
    expect plain_search_log() == []
  })
}

test "very long drives keep their own versions" {
  calls = "2 trip 0>1 300\n3 traffic\ntime 0 5\nend\n4 table 0 299 to 300\n5 close 299\n"
    + "6 trip 0 299\n7 trip 0 300\n"
  steps = List.filled_by(300, i => "{i}>{i + 1}")
  with_server(() => {
    expect send("app", chain(300, 7_200_000).load_call()) == "1 ok 1\n"
    expect send("app", calls).lines().sorted() == [
      "2 route 1 2160000000 0 {steps.join(" ")}",
      "3 ok 2",
      "4 done 2",
      "4 row 2 0 2152800005",
      "4 row 2 1 7200000",
      "5 ok 3",
      "6 route 3 2145600005 0 {steps[..299].join(" ")}",
      "7 no_route 3",
    ]

    expect plain_search_log() == []
  })
}

test "the plain search uses reported times too" {
  expect_dialogue("""
    A: 1 load 3, twoway 0 1 4294967295, twoway 1 2 5, end -> 1 ok 1
    A: 2 traffic, time 0>1 7, time 1 86400, end -> 2 ok 2
    A: 3 trip 0 2 -> 3 route 2 86407 0 0>1 1>2
    A: 4 table 2 to 0 -> 4 row 2 0 4295053695, 4 done 2
    """)
}

test "each network that loads with the plain search is logged once, by its load's version" {
  slow = square().replace("end", "twoway 0 1 4294967295\nend")
  with_server(() => {
    for load in [slow, square(), slow] {
      _ = send("app", load + "2 trip 0 2\n3 close 1\n4 trip 0 2\n5 table 0 to 2\n")
    }

    expect plain_search_log()
      == ["network 1 uses the plain search", "network 5 uses the plain search"]
  })
}

test "a network that several clients find to need the plain search is logged once" {
  quick = List.filled_by(300, i => "{i}").join(" ")
  calls = ["2 trip 0 300\n", "2 table 0 to 300\n", "2 reopen 0\n3 trip 0 300\n"]
  with_server(() => {
    expect send("app", double_chain().load_call() + "2 close {quick}\n") == "1 ok 1\n2 ok 2\n"
    expect plain_search_log().is_empty()
    _ = simulate(only: [], () => tasks.map_index(3, i => send("client-{i}", calls[i])))
    expect plain_search_log() == ["network 1 uses the plain search"]
  })
}
