// Closing and reopening streets.
import tasks
import server/scenarios
import ../main { send, with_server, with_square }

with scenarios

test "a closure from any connection counts until the street is reopened" {
  with_square(() => {
    expect send("feed", "1 close 1 1\n") == "1 ok 2\n"
    expect send("app", "2 trip 1 2\n") == "2 route 2 200 1 0>0 3>3 2>2\n"
    expect send("feed", "2 reopen 1 3\n") == "2 ok 3\n"
    expect send("app", "3 trip 1 2\n") == "3 route 3 30 1 1>2\n"
  })
}

test "a trip uses the closures that were sent before it, and no later ones" {
  with_square(() => {
    calls = "2 trip 1 2\n3 close 1\n4 trip 1 2\n5 reopen 1\n"
    expect simulate(only: [], () => send("app", calls)).lines().sorted()
      == ["2 route 1 30 1 1>2", "3 ok 2", "4 route 2 200 1 0>0 3>3 2>2", "5 ok 3"]
  })
}

test "the version in an answer can be looked up" {
  with_square(() => {
    _ = send("app", "2 close 3 1\n3 reopen 1\n")
    expect send("app", "4 closures 1\n5 closures 2\n6 closures 3\n7 closures 4\n")
      == "4 closed 1\n5 closed 2 1 3\n6 closed 3 3\n7 error no_such_version\n"
  })
}

test "clients that close streets at once each get a version, and no closure is lost" {
  with_server(() => {
    _ = send("app", "1 load 2\noneway 0 1 1\noneway 0 1 2\noneway 0 1 3\noneway 0 1 4\nend\n")
    replies = simulate(only: [], () => tasks.map_index(3, i => send("feed-{i}", "1 close {i}\n")))
    expect replies.sorted() == ["1 ok 2\n", "1 ok 3\n", "1 ok 4\n"]
    expect send("app", "2 trip 0 1\n") == "2 route 4 4 0 3>1\n"
  })
}
