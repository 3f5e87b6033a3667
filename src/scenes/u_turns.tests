// `no_u_turns`, and the dead ends where a van may still turn back.
import server/scenarios
import ../main { expect_dialogue, send, with_server }

with scenarios

// The turn from street 0 onto street 1 is banned, so a driver from 0 to 2 has to turn round.
//
//   (0) --- 0: 10 s --- (1) --- 1: 10 s --- (2)
//                      /   ^
//                2: 5 s     4: 30 s
//                    /       \
//                  (3) ----- (4)
//                     3: 20 s
const block = """
  1 load 5
  twoway 0 1 10
  twoway 1 2 10
  twoway 1 3 5
  twoway 3 4 20
  oneway 4 1 30
  ban 0 1 1
  end

  """

test "no_u_turns sends a van round the block, in that network alone" {
  with_server(() => {
    expect send("app", block.replace("load 5\n", "load 5\nno_u_turns\n")) == "1 ok 1\n"
    expect send("app", "2 trip 0 2\n") == "2 route 1 75 0 0>1 2>3 3>4 4>1 1>2\n"
    expect send("app", "3 table 0 2 to 2 0\n").lines().sorted()
      == ["3 done 1", "3 row 1 0 75 0", "3 row 1 1 0 20"]
    expect send("app", block) == "1 ok 2\n"
    expect send("app", "2 trip 0 2\n") == "2 route 2 30 0 0>1 2>3 2>1 1>2\n"
  })
}

test "no_u_turns counts as a line each time, and takes no number" {
  with_server(() => {
    expect send("app", "1 load 2\nno_u_turns\nno_u_turns\ntwoway 0 2 1\nend\n")
      == "1 error no_such_junction 3\n"
    expect send("app", "2 load 2\nno_u_turns 1\n") == "bye bad_line\n"
  })
}

test "under no_u_turns, a van on a step only turns back at a dead end" {
  with_server(() => {
    expect send("app", block.replace("end", "no_u_turns\nend")) == "1 ok 1\n"
    expect send("app", "2 trip 2>3 0\n") == "2 route 1 65 1 2>3 3>4 4>1 0>0\n"
    expect send("app", "3 trip 1>2 0\n") == "3 route 1 30 1 1>2 1>1 0>0\n"
  })
}

test "going back by a parallel street is no U-turn" {
  expect_dialogue("""
    A: 1 load 4, no_u_turns, oneway 0 1 10, oneway 1 0 10
    A: twoway 1 2 10, twoway 2 3 10, twoway 3 0 10, end -> 1 ok 1
    A: 2 trip 0>1 0 -> 2 route 1 20 0 0>1 1>0
    A: 3 close 1 -> 3 ok 2
    A: 4 trip 0>1 0 -> 4 route 2 40 0 0>1 2>2 3>3 4>0
    """)
}

test "a van may turn at a dead end, unless a ban says otherwise" {
  load = block.replace("oneway 4 1 30", "no_u_turns")
  with_server(() => {
    expect send("app", load) == "1 ok 1\n"
    expect send("app", "2 trip 0 2\n") == "2 route 1 70 0 0>1 2>3 3>4 3>3 2>1 1>2\n"
    expect send("app", load.replace("end", "ban 3 4 3\nend")) == "1 ok 2\n"
    expect send("app", "2 trip 0 2\n") == "2 no_route 2\n"
  })
}

test "under no_u_turns, a van turns back where that's its only way out" {
  expect_dialogue("""
    A: 1 load 4, STREETS, no_u_turns, end -> 1 ok 1
    A: 2 trip 2>2 0 -> 2 route 1 180 3 2>2 2>3 3>0
    A: 3 trip 3>3 0 -> 3 route 1 280 0 3>3 2>2 2>3 3>0
    A: 4 trip 0>1 0 -> 4 no_route 1
    A: 1 load 4, STREETS, no_u_turns, ban 2 2 2, end -> 1 ok 2
    A: 2 trip 2>2 0 -> 2 no_route 2
    """)
}

test "a van gets round a ban by a dead end that a one-way street leads into" {
  expect_dialogue("""
    A: 1 load 5, no_u_turns, twoway 0 1 10, twoway 1 2 10, twoway 1 3 5, oneway 4 3 20
    A: ban 0 1 1, end -> 1 ok 1
    A: 2 trip 0 2 -> 2 route 1 30 0 0>1 2>3 2>1 1>2
    A: 3 table 0 4 to 2 -> 3 row 1 0 30, 3 row 1 1 35, 3 done 1
    """)
}

test "a closure doesn't make a dead end" {
  with_server(() => {
    expect send("app", block.replace("end", "no_u_turns\nend")) == "1 ok 1\n"
    expect send("app", "2 close 4\n3 trip 0 2\n") == "2 ok 2\n3 no_route 2\n"
    expect send("app", "4 table 0 to 2 4\n") == "4 row 2 0 - 35\n4 done 2\n"
  })
}

test "closing a one-way street out of a junction doesn't make it a dead end" {
  expect_dialogue("""
    A: 1 load 5, no_u_turns, twoway 0 1 10, twoway 1 2 10, twoway 1 3 5, oneway 3 4 20
    A: ban 0 1 1, end -> 1 ok 1
    A: 2 close 3 -> 2 ok 2
    A: 3 trip 0 2 -> 3 no_route 2
    A: 4 trip 3>4 4 -> 4 no_route 2
    """)
}
