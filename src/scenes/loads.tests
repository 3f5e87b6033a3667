// Loading a network, and replacing it.
import server/scenarios { close }
import ../main { expect_dialogue, send, square, with_server, with_square }

with scenarios

test "a faulty network is refused at its first fault, and the connection goes on" {
  with_square(() => {
    expect send("app", "2 load 2\ntwoway 0 1 5\noneway 1 2 5\nban 9 9 9\nend\n")
      == "2 error no_such_junction 2\n"
    expect send("app", "3 load 2000001\nend\n") == "3 error too_large 0\n"
    expect send("app", square()) == "1 ok 2\n"
  })
}

test "a faulty ban is refused, however the lines arrive" {
  loads = [
    (
      "1 load 3\ntwoway 0 1 5\nno_u_turns\nban 0 1 1\ntwoway 1 2 5\nend\n",
      "1 error no_such_street 3\n",
    ),
    ("2 load 3\ntwoway 0 1 5\ntwoway 1 2 5\nban 0 0 1\nend\n", "2 error streets_do_not_meet 3\n"),
  ]

  with_server(() => {
    for (load, answer) in loads {
      expect send("app", load) == answer
      expect List.filled_by(load.size, at => send("app", load[at..at + 1])).join("") == answer
    }

    expect send("app", "3 trip 0 1\n") == "3 error no_network\n"
  })
}

test "a network may be empty" {
  expect_dialogue("""
    A: 1 load 0, end -> 1 ok 1
    A: 2 trip 0 0 -> 2 error no_such_junction
    A: 3 table to -> 3 done 1
    A: 4 close -> 4 ok 2
    A: 5 closures 2 -> 5 closed 2
    """)
}

test "a load that's unfinished or abandoned leaves the old network in use" {
  with_square(() => {
    expect send("loader", "1 load 3\ntwoway 1 2 5\n") == ""
    expect send("app", "2 trip 1 2\n") == "2 route 1 30 1 1>2\n"
    close("loader")
    expect send("app", "3 trip 1 2\n") == "3 route 1 30 1 1>2\n"
  })
}

test "a new network has no closures" {
  with_square(() => {
    expect send("app", "2 close 1\n{square()}3 trip 1 2\n")
      == "2 ok 2\n1 ok 3\n3 route 3 30 1 1>2\n"
  })
}

test "a load clears what was sent while it was arriving" {
  expect_dialogue("""
    A: SQUARE, 1 load 4, STREETS -> 1 ok 1
    B: 2 close 2 -> 2 ok 2
    B: 3 traffic, time 3 5, end -> 3 ok 3
    A: end -> 1 ok 4
    A: 4 trip 0 2 -> 4 route 4 140 0 3>3 2>2
    A: 5 closures 3 -> 5 closed 3 2
    A: 6 times 3 3>3 -> 6 error version_forgotten
    """)
}

test "calls that were sent just before a load finish on the old network" {
  with_square(() => {
    calls = "2 close 1\n3 trip 1 2\n4 table 1 to 2\n5 load 3\noneway 1 2 7\nend\n6 trip 1 2\n"
    expect simulate(only: [], () => send("app", calls)).lines().sorted() == [
      "2 ok 2",
      "3 route 2 200 1 0>0 3>3 2>2",
      "4 done 2",
      "4 row 2 0 200",
      "5 ok 3",
      "6 route 3 7 1 0>2",
    ]
  })
}
