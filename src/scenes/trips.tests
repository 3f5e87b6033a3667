// Trips, from junctions and from steps.
import server/scenarios
import ../main { expect_dialogue, send, square, with_server, with_square }

with scenarios

test "a trip keeps to one-way streets and turn bans" {
  with_square(() => {
    expect send("app", "2 trip 1 2\n") == "2 route 1 30 1 1>2\n"
    expect send("app", "3 trip 2 1\n") == "3 route 1 200 2 2>3 3>0 0>1\n"
    expect send("app", "4 trip 0 2\n") == "4 route 1 140 0 3>3 2>2\n"
    expect send("app", "5 trip 0 4\n") == "5 no_route 1\n"
    expect send("app", "6 trip 4 4\r\n") == "6 route 1 0 4\n"
  })
}

test "a call about something that isn't there is refused, and changes nothing" {
  with_server(() => {
    expect send("app", "1 trip 0 0\n2 close 0\n") == "1 error no_network\n2 error no_network\n"
    _ = send("app", square())
    expect send("app", "3 trip {each("0 5", "5 0")}\n") == "3 error no_such_junction\n"
    expect send("app", "4 close 1 4\n") == "4 error no_such_street\n"
    expect send("app", "5 trip 1 2\n") == "5 route 1 30 1 1>2\n"
  })
}

test "a route from a step begins with it, and keeps to the bans on turning from it" {
  expect_dialogue("""
    A: SQUARE -> 1 ok 1
    A: 2 trip 1>2 0 -> 2 route 1 170 1 1>2 2>3 3>0
    A: 3 trip 0>0 2 -> 3 route 1 200 1 0>0 3>3 2>2
    A: 4 trip 1 2 -> 4 route 1 30 1 1>2
    A: 5 trip 0>1 2 -> 5 route 1 260 0 0>1 0>0 3>3 2>2
    """)
}

test "a route from a step is just that step if it leads to the trip's end" {
  expect_dialogue("""
    A: SQUARE -> 1 ok 1
    A: 2 trip 3>3 3 -> 2 route 1 100 0 3>3
    A: 3 trip 3>0 0 -> 3 route 1 100 3 3>0
    A: 4 trip 3>3 0 -> 4 route 1 200 0 3>3 3>0
    """)
}

test "a trip's first step takes its whole reported time" {
  expect_dialogue("""
    A: SQUARE -> 1 ok 1
    A: 2 traffic, time 3>3 250, end -> 2 ok 2
    A: 3 trip 3>3 2 -> 3 route 2 290 0 3>3 2>2
    A: 4 trip 3>0 1 -> 4 route 2 160 3 3>0 0>1
    A: 5 traffic, time 3 86400, end, 6 trip 3>3 2 -> 5 ok 3, 6 route 3 86440 0 3>3 2>2
    """)
}

test "a step with no way on has no route" {
  expect_dialogue("""
    A: SQUARE -> 1 ok 1
    A: 2 close 2 -> 2 ok 2
    A: 3 trip 1>2 0 -> 3 no_route 2
    A: 4 reopen 2 -> 4 ok 3
    A: 5 trip 1>2 0 -> 5 route 3 170 1 1>2 2>3 3>0
    """)
}

test "a step on a closed street has no route, even to its own end" {
  expect_dialogue("""
    A: SQUARE -> 1 ok 1
    A: 2 trip 3>3 3, 3 close 3, 4 trip 3>3 3 -> 2 route 1 100 0 3>3, 3 ok 2, 4 no_route 2
    A: 5 trip 3>3 2, 6 trip 3>0 1 -> 5 no_route 2, 6 no_route 2
    A: 7 trip 3>3 2000 -> 7 error no_such_junction
    """)
}

test "a trip may start on a street from a junction to itself" {
  expect_dialogue("""
    A: 1 load 2, oneway 0 0 5, twoway 0 1 7, end -> 1 ok 1
    A: 2 trip 0>0 1 -> 2 route 1 12 0 0>0 1>1
    A: 3 trip 0>0 0 -> 3 route 1 5 0 0>0
    """)
}

test "a trip from a step is refused for the first reason that fits" {
  expect_dialogue("""
    A: 1 trip 0>1 2 -> 1 error no_network
    A: 1 load 4, STREETS, end -> 1 ok 1
    A: 2 trip 4>0 9 -> 2 error no_such_street
    A: 3 trip 1>1 9, 4 trip 0>9 2 -> 3 error no_such_direction, 4 error no_such_direction
    A: 5 trip 1>2 4 -> 5 error no_such_junction
    A: 6 trip 0 0>1 -> bye bad_line
    B: 1 table 0>1 to 2 -> bye bad_line
    """)
}

test "a trip's step is a street of the network that it was sent to, though a load follows" {
  with_square(() => {
    calls = "2 trip 0>1 1\n3 load 3\noneway 2 1 7\nend\n4 trip 0>1 1\n"
    expect simulate(only: [], () => send("app", calls)).lines().sorted()
      == ["2 route 1 60 0 0>1", "3 ok 2", "4 route 2 7 2 0>1"]
  })
}
