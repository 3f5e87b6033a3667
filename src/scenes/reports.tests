// Traffic reports, and the times that `times` reads back.
import server/scenarios { close, wait }
import ../main { expect_dialogue, send, with_square }

with scenarios

test "a report can time one direction of a street" {
  expect_dialogue("""
    A: SQUARE -> 1 ok 1
    A: 2 traffic, time 3>3 250, end -> 2 ok 2
    A: 3 trip 0 2 -> 3 route 2 290 0 3>3 2>2
    A: 4 trip 2 0 -> 4 route 2 140 2 2>3 3>0
    A: 5 times 2 3>3 2>2 3>0 -> 5 seconds 2 250 40 100
    A: 6 times 1 3>3 -> 6 seconds 1 100
    A: 7 times 2 -> 7 seconds 2
    """)
}

test "a report changes routes and tables" {
  expect_dialogue("""
    A: SQUARE -> 1 ok 1
    A: 2 trip 1 3 -> 2 route 1 70 1 1>2 2>3
    A: 2 traffic, time 2 200, end -> 2 ok 2
    A: 3 trip 1 3 -> 3 route 2 160 1 0>0 3>3
    A: 4 traffic, time 0>0 0, end -> 4 ok 3
    A: 5 table 1 2 to 3 0 -> 5 row 3 0 100 0, 5 row 3 1 200 300, 5 done 3
    """)
}

test "a report's lines apply in order" {
  expect_dialogue("""
    A: SQUARE -> 1 ok 1
    A: 2 traffic, time 0 7, time 3 8, usual 3>0, time 1 9, time 1>2 86400, end -> 2 ok 2
    A: 3 times 2 0>0 0>1 3>3 3>0 1>2 -> 3 seconds 2 7 7 8 100 86400
    A: 4 traffic, time 2 1, reset, time 0>1 5, end -> 4 ok 3
    A: 5 times 3 0>0 0>1 3>3 2>3 1>2 -> 5 seconds 3 60 5 100 40 30
    A: 6 traffic, end -> 6 ok 4
    """)
}

test "times are refused for the first reason that fits" {
  expect_dialogue("""
    A: 1 times 0 9>9 -> 1 error no_network
    A: SQUARE, SQUARE -> 1 ok 1, 1 ok 2
    A: 2 times 0 9>9, 3 times 3 -> 2 error no_such_version, 3 error no_such_version
    A: 4 times 1 9>9, 5 times 1 -> 4 error version_forgotten, 5 error version_forgotten
    A: 6 times 2 0>1 4>0 1>1, 7 times 2 1>1 4>0 -> 6 error no_such_street, 7 error no_such_direction
    A: 8 times 2 0 -> bye bad_line
    """)
}

test "a street from a junction to itself has one time" {
  expect_dialogue("""
    A: 1 load 3, twoway 0 1 1, twoway 1 1 5, twoway 1 2 1, ban 0 1 2, end -> 1 ok 1
    A: 2 traffic, time 1>1 9, end, 3 trip 0 2 -> 2 ok 2, 3 route 2 11 0 0>1 1>1 2>2
    A: 4 traffic, time 1 0, end, 5 trip 0 2 -> 4 ok 3, 5 route 3 2 0 0>1 1>1 2>2
    A: 6 times 1 1>1, 7 times 2 1>1 1>1 -> 6 seconds 1 5, 7 seconds 2 9 9
    """)
}

test "a reported time lasts through a closure, and not through a load" {
  expect_dialogue("""
    A: SQUARE -> 1 ok 1
    A: 2 close 2 -> 2 ok 2
    A: 3 traffic, time 2 5, end -> 3 ok 3
    A: 4 trip 0 2 -> 4 no_route 3
    A: 5 closures 3, 5 closures 1 -> 5 closed 3 2, 5 closed 1
    A: 6 times 3 2>2 -> 6 seconds 3 5
    A: 7 reopen 2 -> 7 ok 4
    A: 8 trip 0 2 -> 8 route 4 105 0 3>3 2>2
    A: SQUARE -> 1 ok 5
    A: 8 trip 0 2 -> 8 route 5 140 0 3>3 2>2
    A: 9 times 4 2>2 -> 9 error version_forgotten
    A: 9 times 6 2>2 -> 9 error no_such_version
    """)
}

test "a faulty report is refused at its first fault, and changes nothing" {
  expect_dialogue("""
    A: 1 traffic, time 0 1, end -> 1 error no_network
    A: SQUARE -> 1 ok 1
    A: 2 traffic, time 0 1, time 1>1 5, time 9 5, end -> 2 error no_such_direction 2
    A: 3 traffic, time 4 86401, end -> 3 error no_such_street 1
    A: 3 traffic, time 0>2 86401, end -> 3 error no_such_direction 1
    A: 3 traffic, usual 0, usual 1>1, end -> 3 error no_such_direction 2
    A: 4 traffic, reset, time 0 86401, end -> 4 error too_large 2
    A: 5 times 1 0>1 0>9 4>0 -> 5 error no_such_direction
    A: 6 trip 0 1 -> 6 route 1 60 0 0>1
    A: 7 traffic, time 0 -> bye bad_line
    B: 1 traffic, time 9 1, 2 trip 0 1 -> bye bad_line
    C: 1 traffic, time 0 1, oops, end -> bye bad_line
    D: 1 trip 0 1 -> 1 route 1 60 0 0>1
    """)
}

test "a report applies on top of those that ended first, unless a load came between" {
  expect_dialogue("""
    A: SQUARE -> 1 ok 1
    A: 2 traffic, time 0 1
    B: 1 trip 0 1 -> 1 route 1 60 0 0>1
    B: 2 traffic, time 0 2, time 3 3, end -> 2 ok 2
    B: 3 load 2000001, end -> 3 error too_large 0
    A: end -> 2 ok 3
    A: 3 times 3 0>1 3>3 -> 3 seconds 3 1 3
    A: 3 table 0 to 1 3 -> 3 row 3 0 1 3, 3 done 3
    A: 4 traffic, time 0 9
    B: SQUARE -> 1 ok 4
    A: end -> 4 error network_changed
    A: 5 trip 0 1 -> 5 route 4 60 0 0>1
    """)
}

test "a missing or replaced network outranks a report's faulty lines" {
  expect_dialogue("""
    A: 1 traffic, time 9 1
    B: SQUARE -> 1 ok 1
    A: time 0 1, end -> 1 error no_network
    A: 2 traffic, time 9 1
    B: SQUARE -> 1 ok 2
    A: time 0 1, end -> 2 error network_changed
    """)
}

test "a report that's abandoned or falls silent changes nothing" {
  with_square(() => {
    expect send("gone", "1 traffic\ntime 1 5\n") + send("silent", "1 traffic\ntime 1 6\n") == ""
    close("gone")
    wait(2m)
    expect send("silent", "") == "bye too_slow\n"
    expect send("app", "2 trip 1 2\n") == "2 route 1 30 1 1>2\n"
  })
}
