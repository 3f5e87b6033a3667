# Travel Time Tables

A road routing server that honors one-way streets, turn bans and closures. It answers single trips promptly while large tables of travel times stream out, row by row, on the same TCP connection.

    stet build
    tmp/main --listen 127.0.0.1:7400

It holds one network, in memory, for all connections. There's no sign-in, so listen on a private address.

## An example
Send the lines marked `>`, for instance with `nc 127.0.0.1 7400`. The network is a square. Street 1 is one-way, and the turn onto it from street 0 is banned.

    > 1 load 4
    > twoway 0 1 60
    > oneway 1 2 30
    > twoway 2 3 40
    > twoway 3 0 100
    > ban 0 1 1
    > end
    1 ok 1
    > 2 trip 0 2
    2 route 1 140 0 3>3 2>2
    > 3 close 2
    3 ok 2
    > 4 table 0 1 to 2 3
    4 row 2 0 - 100
    4 row 2 1 30 160
    4 done 2
    > 5 closures 2
    5 closed 2 2

## The protocol
A call is a line of words that begins with an ID, a number of your choosing. Every line of its answer begins with the same ID. You can send calls without waiting, and their answers come in any order, so keep reading while you send. An ID is free again once its answer is complete.

Every load, closure and reopening makes a new VERSION. A trip or a table uses the version that's current when the server reads the call, and names it in every line.

| Call | Answer |
|-|-|
| `ID load JUNCTION_COUNT`, the lines below, and `end` | `ID ok VERSION` |
| `ID close STREET…` or `ID reopen STREET…` | `ID ok VERSION` |
| `ID closures VERSION` | `ID closed VERSION STREET…` |
| `ID trip FROM TO` | `ID route VERSION SECONDS FROM STREET>JUNCTION…`, or `ID no_route VERSION` |
| `ID table SOURCE… to TARGET…` | `ID row VERSION INDEX SECONDS…` for each source as it finishes, and then `ID done VERSION`. INDEX is the source's position, from 0, and `-` means no route |
| `ID cancel`, with an open table's ID | None of its own. The table sends the rows that it had begun, and ends with `ID canceled VERSION` |

Junctions are numbered from 0. So are streets, in the order of their lines.

| Line of a load | Meaning |
|-|-|
| `oneway FROM TO SECONDS` | A street that can only be driven from FROM to TO |
| `twoway FROM TO SECONDS` | A street that takes as long in either direction |
| `ban STREET JUNCTION ONTO` | Nobody who comes to JUNCTION by STREET may leave by ONTO. It has to follow both streets' lines. Name one street twice to ban a U-turn |

A call that's refused changes nothing, and gets `ID error CODE`. The codes are `no_network`, `no_such_junction`, `no_such_street`, `no_such_version`, `version_forgotten`, `too_many_tables`, `streets_do_not_meet` and `too_large`. A load's error ends with the number of its first faulty line, counting the `load` line as 0.

When the server ends a connection it sends `bye REASON` if it can: `bad_line`, `id_in_use`, `line_too_long`, `too_slow`, `full` or `stopping`. Open calls are dropped, so only take a table as whole after its `done`.

**Limits.** A network has up to 2 million junctions, 4 million streets, 1 million bans, and 64 streets at a junction. A line has up to 256 KiB, which is a table of at least 16,000 by 16,000. A connection has up to 64 open tables. Junctions, streets and a street's seconds are below 2^32, and IDs below 2^64.

## How the effort is shared
A trip is one search, and so is a row. Searches run on helper threads. Trips and rows wait in separate lines, and rows leave one core free if there are several. Connections take turns, and so do a connection's tables, a row each. A finished trip is sent ahead of any unsent rows, and a table pauses while its rows aren't being read. A trip can't overtake rows that are already in TCP's buffers, so read promptly.

Measured on four cores, on grids with random times:

| | 250,000 junctions | The largest network |
|-|-|-|
| Loading | 0.2 s | 2.3 s |
| A trip of 40 blocks, with or without 64 tables open | 0.5 ms | 0.8 ms |
| A trip between random junctions (median) | 30 ms | 0.5 s |
| Rows a second, with targets all over the network | 57 | 3 |
| Peak memory, while a network is replaced | 115 MB | 915 MB |

## What's proved, and what's tested
**Proved,** for every network and set of closures, of each search that returns:
- A route leads from its start to its end. It takes no banned turn, never goes the wrong way down a street and uses no closed street.
- Its time is the sum of its streets' times, and no legal route is quicker. A trip gets no route only if there is none.
- Each entry of a row equals the time of the single trip under the same closures.

It's also proved that closing or reopening changes exactly the streets that were named and adds one to the version, or is refused and changes nothing.

**Only tested:** that searches finish; reading calls and networks, and writing answers; that every row of a table uses the same closures and comes once; that an answer names the version that it used, and `closures` lists that version's streets; that trips overtake tables and tables take turns; canceling, limits, slow clients and shutdown. Indexes and sums that aren't proved safe are checked at run time.

## The source
| In src/ | |
|-|-|
| streets, driving | The map as it's loaded, and the rules of the road that the claims are stated in |
| network, search, sparse, proofs/search | The index, the search and its proof |
| state, history | The shared network, its closures and their versions |
| agenda, workers | What a connection is owed, and the tasks that work on it |
| protocol, loading, talk, main | The lines, a connection's loop, and starting up |

src/main.tests runs the server on a simulated network, and test/run.stet runs the built one on the largest network.
