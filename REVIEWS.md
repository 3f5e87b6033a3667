# Reviews

## 2027-01-07, at 91064aa
One bug, which is about speed. No wrong answer, panic or lost change was seen.

### Bug: an expressway makes a city's tables hundreds of times slower
**Input.** A full grid, as in the ticket's case 7, but 1,414 by 1,414. Add one straight expressway along its middle row, with an exit every 50 junctions and one street from each exit to the next. That's 28 more streets.

    W = 1414
    print(f"1 load {W * W}")
    for j in range(W * W):
        if (j + 1) % W: print(f"twoway {j} {j + 1} {10 + j % 7}")
        if j + W < W * W: print(f"twoway {j} {j + W} {10 + j % 11}")
    for x in range(0, W - 50, 50):
        j = W // 2 * W + x
        print(f"twoway {j} {j + 50} 200")
    print("end")
    stops = " ".join(str(i * (W * W // 1000)) for i in range(1000))
    print(f"2 trip 0 {W * W - 1}")
    print(f"3 table {stops} to {stops}")

**The right answer.** The table should take seconds at most, and the trip milliseconds. This is how a road with few exits appears in an ordinary map, and SPEC.md asks for prompt trips. README.md leaves a network to the plain search where no short cuts are found, and names random streets, bushy trees and grids that wrap around. But this one is as easy to cut as the bare grid: any column and one exit part it. README.md also gives its fast times for "a grid with main roads and expressways", though those have a junction at every block.

**What it did.** It wrote `network 1 uses the plain search`, and the table took three and a half minutes. On four cores:

| Network | Search | The trip | The table |
|-|-|-|-|
| 1,414 by 1,414, with no expressway | fast | 8 ms | 0.6 s |
| With the expressway | plain | 410 ms | 212 s |
| 500 by 500, with no expressway | fast | 1 ms | 0.06 s |
| With one along the middle row and one down the middle column (18 streets) | plain | 56 ms | 20 s |
| The same, and `ban 0 0 0`, which changes no entry | fast | 3 ms | 1.8 s |

Exits every 10 or 20 junctions do the same, as do two or three expressways each way. With that ban, the large grid mostly still gets the plain search, and the load itself can take over a minute and 5.8 GB.

### For the owner to decide
README.md or NOTES.md names each of these. Each was tried, and could hurt a user.
- **A driver on a street that closes gets no safe route.** On the square, after `close 0`, both `trip 0>1 1` and `trip 0>1 2` get `no_route`. Asking from the junction ahead, `trip 1 2` gets `1>2`, which is the turn that's banned for that driver. This is NOTES.md's open question.
- **A load drops a closure that was confirmed while it was arriving.** One client began to load the square again. Another's `close 2` got `ok 3`, and then the load got `ok 4`. The next route used street 2, and only its version told the second client that anything had changed.
- **Versions start again from 1 after a restart.** `closures 2` then answers for the new run's version 2, so a version that the app saved before the restart can get another version's answer, with no error.
- **One large report puts every earlier version out of reach of `times`.** After a report on all 718,800 two-way streets of a grid, `times` for the version just before it got `version_forgotten`. So the app can't get the steps' times for a route that it was sent a moment ago.
- **Connections share no limit on memory.** Ten clients that each asked for three tables of 16,000 by 16,000, and didn't read, took a server from 110 MB to 1.5 GB. Trips stayed prompt.

### What was tried
- About 1,500 random sessions against a separate Dijkstra's search, which agreed on 115,000 trips (from junctions and from steps) and 156,000 rows, and on `times` and `closures` at earlier versions. The networks had up to 15,000 junctions: grids, rings, strips, islands and hubs, with one-way and parallel streets, loops, bans and `no_u_turns`. Times included 0 and the edges of 15, 16 and 32 bits. Closures, reports, cancels and loads were sent among the calls, often without waiting.
- Seven clients at once, of which two changed the roads and two kept hanging up in the middle of their calls. Entries equaled trips at each version, and no answer had a stale version.
- A single road of 2 million junctions, 2 million with almost no streets, a grid whose streets take no time, suburbs, ring roads and linked towns. Full reports on a grid of 2 million, with and without `no_u_turns`.
- Empty networks and tables, odd spacing, huge numbers and long lines. Clients that send or read slowly for 80 s, fall silent or close their sending side. SIGTERM during a table, and a load and a report that don't fit in memory.

## 2027-01-07, a second look, at 7168eaa
Two more bugs, both in networks of over 4 GB. No wrong answer, panic or lost change was seen. The code is as it was, so the bug above is still open.

### Bug: asking for one long drive makes every later call over a hundred times slower
**Input.** A grid of a million junctions with diagonals and `no_u_turns`, and a depot three hours from one corner. No closure or report is sent.

    W = 1000
    print(f"1 load {W * W + 1}\nno_u_turns")
    for j in range(W * W):
        east, south = (j + 1) % W, j + W < W * W
        if east: print(f"twoway {j} {j + 1} {5 + j % 7}")
        if south: print(f"twoway {j} {j + W} {5 + j % 11}")
        if east and south: print(f"twoway {j} {j + W + 1} {10 + j % 3}")
    print(f"twoway 0 {W * W} 10800\nend")

Time `2 trip 0 999999`, and a table from and to the 1,000 junctions 0, 1001, 2002 and so on. Send `3 table 1000000 to 999999`, and time them both again on another connection.

**The right answer.** They should be about as quick as before, since that table only asks a question. NOTES.md and README.md warn that closures and reports can move a network to the plain search, but not that a table can. Nor does this network need it. If a report that changes no time (`traffic`, `usual 0`, `end`) comes first, it keeps the fast search and gives the same entries.

**What it did.** It gave the right entry, 20,963 s, and wrote `network 1 uses the plain search`. By NOTES.md, that lasts until the next load. On four cores:

| | The trip | The large table |
|-|-|-|
| As loaded | 7 ms | 2.4 s |
| After the depot's table | 1,050 ms | 362 s |
| After that report, and then the depot's table | 8 ms | 2.4 s |

### Bug: three wide tables reset their connection, with memory to spare
**Input.** The first review's grid of 1,414 by 1,414, with `no_u_turns` and no expressway. README.md gives this as a network that keeps the fast search. Then send three tables of one row each, together on one connection. Each line has 238 KB.

    targets = " ".join(str(i * 62) for i in range(32000))
    for i in range(3): print(f"{2 + i} table {i} to {targets}")

**The right answer.** Three rows, each with its `done`, or at worst an error for a table. The calls are within all of README.md's limits. NOTES.md says that a connection's memory is limited, but gives no number, and only speaks of resets at the process's own limit. There was none here, and the server peaked at 9.6 GB on a machine of 24.

**What it did.** After 9 s it reset the connection, three times out of three, with no row, error or `bye`. The log has `task stopped: Memory`, and a limit of 4 GB. An app's open trips would go with it, since they share that connection. The tables are answered if only two are sent, or if each has its own connection, and so are three with 16,000 targets.

### For the owner to decide
README.md or NOTES.md names each of these. Each was tried, and could hurt a user.
- **A closure can shut the wrong street after another client's load.** One client loaded the square, and another loaded it with its streets in a different order. The first one's `close 2`, meant for the street from 2 to 3, got `ok` and shut the one from 0 to 1. Routes went on using the street that it meant. A report that a load overtakes gets `network_changed`, but a closure can't say which network it's for.
- **`no_u_turns` doesn't cover a road that's loaded as two one-way streets,** which is NOTES.md's advice for closing one direction. In a ring whose first road was loaded that way, `trip 0>1 0` got `0>1 1>0`, straight back along it. Loaded as `twoway`, it went round the block.
- **`no_u_turns` can strand a driver where the only way out is back.** On the square, `trip 3>3 0` gets `no_route` with nothing closed. Junction 2 isn't a dead end, because a one-way street leads into it.

### What was tried
- About 4,400 random sessions against a separate Dijkstra's search, which agreed on the times of 129,000 trips and 947,000 rows. They aimed at totals that outgrow 15, 16 or 32 bits, with long strips, spurs, walls of closures, tables of one district and junctions of 64 streets. A hundred had 60,000 to 300,000 junctions.
- The speed of other maps: shuffled and sparse junction numbers, streets split at many points, uneven density, a river, a few tunnels, one-way grids, and grids where every street takes the same time. All kept the fast search.
- Trips beside tables of 60,000 by 60,000, very thin or wide ones, 20 connections' tables under the plain search, and another client's large load. One core, and two.
- Four minutes of queued trips with a report behind them. Silence for over 60 s between calls, and inside a line, a load and a report.
- The exact edges of a line's length, a million bans, 64 streets at a junction, and 100,000 versions for `closures` and `times`.
- Memory over 30 loads whose connections stayed open, 6,000 clients that reset in the middle of their calls, and 900 clients at once.
