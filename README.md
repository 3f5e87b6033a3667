# Travel Time Tables

This server finds routes and travel times for a delivery app. The app loads a street network over TCP. Its drivers then ask for *trips*, each of which gets the quickest route to one place. Its planners ask for *tables*, which give the travel time from each of many places to each of many others. Trips are answered promptly while large tables stream out, row by row, on the same connection. Every answer honors one-way streets, banned turns, closed streets and live traffic.

## Getting started
Build the server and start it. It has no sign-in, so give it a private address.

    stet build
    tmp/main --listen 127.0.0.1:7400

It holds one network, in memory, for all connections. A network is made of *junctions* and the *streets* between them. Junctions are numbered from 0, and so are streets, in the order that they're loaded. This example is a square. Street 1 is one-way, and the turn onto it from street 0 is banned.

    (0) --- street 0, 60 s --- (1)
     |                          |
    street 3, 100 s            street 1, 30 s
     |                          v
    (3) --- street 2, 40 s --- (2)

In another terminal, use bash to connect and load it. Each call begins with an ID, which is a number of your choosing, and so does each line of its answer.

    $ exec 3<>/dev/tcp/127.0.0.1/7400
    $ printf '%s\n' '1 load 4' 'twoway 0 1 60' 'oneway 1 2 30' 'twoway 2 3 40' >&3
    $ printf '%s\n' 'twoway 3 0 100' 'ban 0 1 1' 'end' >&3; head -n 1 <&3
    1 ok 1

The last 1 is a *version*, which stands for the network with its closed streets and its traffic at one moment. Now ask for a trip from junction 0 to junction 2.

    $ echo '2 trip 0 2' >&3; head -n 1 <&3
    2 route 1 140 0 3>3 2>2

At version 1, the route takes 140 seconds and starts at junction 0. It has two *steps*, each written `STREET>JUNCTION`. It takes street 3 to junction 3, and then street 2 to junction 2, since the quicker way round is banned.

Close street 2. That *closure* makes version 2. Then ask for a table from the *sources* 0 and 1 to the *targets* 2 and 3.

    $ echo '3 close 2' >&3; head -n 1 <&3
    3 ok 2
    $ echo '4 table 0 1 to 2 3' >&3; head -n 3 <&3
    4 row 2 1 30 160
    4 row 2 0 - 100
    4 done 2

Rows can come in any order. Each gives the version, its source's position in the call, and the seconds to each target. A `-` means that there's no route.

## The protocol
You can send calls without waiting. Their answers come in any order, so keep reading while you send. An ID is free again once its answer is complete.

A traffic *report* gives some streets new times. Every load, closure, reopening and report makes a new version. A trip or a table uses the one that's current when the server reads the call.

| Call | Answer |
|-|-|
| `ID load JUNCTION_COUNT`, the lines below, and `end` | `ID ok VERSION` |
| `ID close STREET…` or `ID reopen STREET…` | `ID ok VERSION` |
| `ID closures VERSION` | `ID closed VERSION STREET…` |
| `ID traffic`, the lines below, and `end` | `ID ok VERSION` |
| `ID times VERSION STEP…` | `ID seconds VERSION SECONDS…`, with each step's time, even if it's closed |
| `ID trip FROM TO` or `ID trip STEP TO` | `ID route VERSION SECONDS FROM STEP…`, or `ID no_route VERSION` |
| `ID table SOURCE… to TARGET…` | `ID row VERSION INDEX SECONDS…` for each source as it finishes, and then `ID done VERSION` |
| `ID cancel`, with an open table's ID | The table sends the rows that it had begun, and ends with `ID canceled VERSION` |

A trip from a step is for a driver who's on the way, and gets the quickest route that begins with that step. FROM is then the junction that the step leaves, and SECONDS include the step's whole time. If the step leads to TO, the route is just that step. A step on a closed street gets `no_route`, wherever TO is. Only a trip's start may be a step.

### Loads
A *U-turn* is leaving a junction by the street that one came by, and is allowed unless it's banned. A *dead end* is a junction that at most one street can be driven away from. A street from a junction to itself counts as one, and closures and bans make no dead ends.

| Line | Meaning |
|-|-|
| `oneway FROM TO SECONDS` | This street can only be driven from FROM to TO. |
| `twoway FROM TO SECONDS` | This street takes as long in either direction. |
| `ban STREET JUNCTION ONTO` | Nobody who comes to JUNCTION by STREET may leave by ONTO. The line has to follow both streets' lines. Name one street twice to ban a U-turn, even at a dead end. |
| `no_u_turns` | Every U-turn in this network is banned, except at dead ends. The line may come anywhere in the load, and doesn't count toward the limit on bans. |

### Traffic reports
| Line | Meaning |
|-|-|
| `time WHERE SECONDS` | Driving there now takes SECONDS, from 0 to 86,400. |
| `usual WHERE` | It takes its loaded time again. |
| `reset` | Every street takes its loaded time again. |

WHERE is a street, for each way that it can be driven, or a step, for just that way. A street from a junction to itself has one time. A report takes effect all at once at `end`, and its lines apply in order on top of the traffic that's current then. A load clears all traffic and closures.

### Errors
A call that's refused changes nothing, and gets `ID error CODE`. The codes are `no_network`, `network_changed`, `no_such_junction`, `no_such_street`, `no_such_direction`, `no_such_version`, `version_forgotten`, `too_many_tables`, `streets_do_not_meet` and `too_large`.
- A load's error ends with the number of its first faulty line, counting the `load` line as 0.
- A report gets `no_network` if there was none when it began, or else `network_changed` if a load took effect while it was arriving. Otherwise it gets its first faulty line's code and number.
- A trip gets the first that fits of `no_network`, `no_such_street`, `no_such_direction` and `no_such_junction`.

When the server ends a connection, it sends `bye REASON` if it can. The reasons are `bad_line`, `id_in_use`, `line_too_long`, `too_slow`, `full` and `stopping`. Open calls are dropped, so only take a table as whole after its `done`.

### Limits
- A network has up to 2 million junctions, 4 million streets, 1 million bans, and 64 streets at a junction.
- Junctions, streets and a street's seconds are below 2^32, and IDs are below 2^64.
- A line has up to 256 KiB, which is enough for a table of 16,000 by 16,000. A report has up to 8 million lines before its `end`.
- `times` reaches back 100,000 versions, or a million changes to single directions' times if that's fewer, and never to before the latest load.
- A connection has up to 64 open tables, and 8 GB for work in progress.

Half of that 8 GB is for making *plans*. A table's plan is the work that all its rows share, and it grows with the number of different targets. Tables whose plans don't fit together wait for each other. One that doesn't fit by itself gets `too_large` before any row, and its connection carries on. That takes tens of thousands of different targets in an unusually dense network.

NOTES.md has the finer rules, such as timeouts.

## What's proved, and what's only tested
The server has two ways to find routes. Most networks get the *fast search*, which cuts the map into *regions* and keeps *matrices* of the travel times across each, in 16 or 32 bits. The rest get the *plain search*, which is Dijkstra's. It gives the same times, but hundreds of times more slowly.

**Of every route that's sent, it's proved that:**
- It leads from its start to its end, and one from a step begins with that step.
- It takes no banned turn, never goes the wrong way down a street and uses no closed street. Under `no_u_turns`, it only turns back at a dead end.
- Its time is the sum of its steps' times.
- All of that holds for the network, closures and traffic of the version that its line names.

With the fast search, that's because it's checked on every trip. The check is proved to pass just the legal routes. A route that failed it wouldn't be sent, and its connection would end.

**These are proved of the plain search, and only tested for the fast one:**
- A route is the quickest, whether it's from a junction or from a step.
- A trip gets `no_route` only if there is none.
- A table's entry is the quickest time, and equals the time of the single trip.

The fast search's entries aren't checked as its routes are. Tests compare its trips and tables with the plain search's, on generated maps and on large cities, with bans, closures, traffic and times at each limit.

**These are proved too, each as far as it says:**

| This is proved | This is only tested |
|-|-|
| Closing or reopening changes exactly the streets that were named and adds one to the version, or is refused and changes nothing. It changes no time. A load leaves nothing closed and no traffic. | `closures` lists the right streets. |
| A `time` or `usual` line sets the directions that it names and no others, and `reset` clears every reported time. A report takes effect all at once, on top of the current traffic. It adds one to the version and changes no closure. If its network has been replaced, it's refused and changes nothing. | Its lines apply in order, and a faulty line gets it refused. |
| For the current version, `times` finds the same times that routes are added up from. | It's right for earlier versions, as far back as it should reach. |
| A trip's step is accepted just when its street can be driven toward that junction, whether it's closed or not. It stands for that street in that direction. | It's looked up in the trip's own version. |
| `no_u_turns` only forbids turning back where some other street can be driven away from the junction. That street may be closed, or banned for this driver. | The fast search builds its regions by the same rule. |
| A load's street or ban is added as it was given if it's valid and within the limits, and otherwise adds nothing. `no_u_turns` uses none of the million bans, and no later street or ban undoes it. | The limits are the numbers given above. |
| A line is read as a call, or as part of a load or a report, just when its words say so. | The input is split into the right lines. |
| A `route`, `no_route` or `row` line is written exactly as it was found, under its call's ID and version. | The other lines are written correctly. |
| No version number is given twice in one run of the server. All of a table's rows come from matrices, or a plain search, made for the table's own version. | The matrices have the right times for that version, and a call takes the latest one. |
| A table's rows are handed out for searching once each. It's only `done` when all have been handed out and none is still counted as being searched. | Each row is then sent once, before `done`. |
| No region keeps a time that's too long for its 16 or 32 bits, and any two that it keeps add up exactly. Moving to more bits, or to the plain search, keeps the same streets and bans. | A total that gets too long is noticed, and isn't taken for there being no route. |
| Moving a network to more bits for a trip or a table never gives the plain search. | A plain search that one call needs is kept from other calls. |
| The plans that a connection is making are never given more than its room for them. | Each plan asks for room and takes no more than that, and the right tables get `too_large`. |
| At most six of a connection's tables hold a plan at once, not counting plans that were given up while rows were still being found from them. | Their memory stays within bounds. |
| A trip never waits in the tables' own queues, and a table never takes a trip's turn at searching or a thread that's kept for trips. | Trips are prompt, and a table does no work in the trips' queue for closures. The plain search, networks of under 2,000 junctions and large changes use helper threads that trips and tables share. |

The proofs cover single jobs, such as reading a line, making a change or finding a route. The code that passes each call from one job to the next, and its answer to the socket, is only tested. Nor is it proved that a call is answered at all, and indexes and sums that aren't proved safe are checked at run time. Only tests cover which error a call gets, which search a network gets and how that's logged, how trips and tables take turns, canceling, limits, slow clients and shutdown.

## Choosing a machine
These figures are from four cores, and drift by a third or more. The *city* that they're for is a grid with some side streets missing or one-way, quicker main roads and a few bans. Trips' waits are medians.

| Junctions in the city | 250,000 | With `no_u_turns` | 2 million | With `no_u_turns` |
|-|-|-|-|-|
| Loading | 0.13 s | 0.6 s | 1.2 s | 6 s |
| Memory once loaded | 60 MB | 110 MB | 450 MB | 850 MB |
| Peak memory after a report on every street | 110 MB | 200 MB | 800 MB | 1,460 MB |
| A table of 1,000 by 1,000 | 22 ms | 40 ms | 90 ms | 150 ms |
| A trip | 0.2 ms | 0.3 ms | 0.9 ms | 1 ms |
| A trip just after a change on its route | 2 ms | 3 ms | 15 ms | 18 ms |
| A trip just after a report on every street | 0.06 s | 0.09 s | 0.5 s | 1 s |

**Dense networks take more.** A *full grid* of 2 million junctions, with no street missing, takes 1.7 GB, or 5.5 GB with `no_u_turns`. A trip just after a closure then waits about 30 ms, or over 100. A large closure can briefly take nearly as much memory again. With `no_u_turns`, a grid of just 10,000 junctions with 64 streets at each takes up to 3.5 GB, 45 s to load and 17 s for a table of 1,000 by 1,000.

**So do long drives.** Times are kept in 16 bits until one is over about 4.5 hours, and then in 32. With traffic, or if there's no room for 32, 16 bits stretch to about 9 hours. Each move to these *wider times* makes one call wait about as long as a report on every street does. In 32 bits, the city of 2 million answers about 1.6 times as slowly, and peaks at 1.4 GB, or 2.7 GB with `no_u_turns`.

**So do open calls.** Sixty tables of 2,000 by 2,000, with closures between them, take the city of 2 million to 1.2 GB. Eight tables of 1 by 32,000 take the full grid with `no_u_turns` to 9.9 GB, and up to three minutes. Finished plans don't count toward a connection's 8 GB, and connections share no limit. An open call also keeps its version's traffic, which is up to 32 MB, and its network, even if that has been replaced.

**Expressways can cost a great deal.** An *expressway* is a street whose ends are far apart by any other way, such as one that runs from exit to exit past many blocks. The city above has none, since its main roads have a junction at every block. With one whose streets are slower than its blocks, the full grid of 2 million keeps the fast search, loads in 3 to 11 s and answers a table of 1,000 by 1,000 in 0.3 to 4 s. But the server doesn't always look for expressways, and is likeliest to miss quick ones, so any network that has them can be far slower and larger, with or without bans. With three whose streets span ten blocks in 15 seconds, a table in one city of 2 million took 7 s, against 0.3 s without them, and the full grid with `no_u_turns` got the plain search.

**Some networks get the plain search.** When one first needs it, the server logs `network VERSION uses the plain search` on standard error, with the version that its load made. No table is then refused for its size. That happens if:
- Its times are too long for 32 bits, at about 34 years.
- It can't be cut into regions at few enough places, as when its streets join junctions at random, or it's a bushy tree or a huge grid whose edges wrap around.
- The fast search would take over about 6 GB. Finding that out can take 5 GB. A report that calls for 32 bits can do this to a network that takes over 3 GB in 16.

A trip or a table that outgrows the widest times that its network has room for takes the plain search by itself, and nothing is logged. Such trips are searched one at a time, in a queue of their own. Their connection keeps an index of up to hundreds of MB for them, until its calls on that network have ended.

## How it works
As a network loads, it's split in two at a few junctions, which are called a *cut*. So is each half, down to regions of under 100 junctions. A trip climbs through the regions' matrices from both its ends, and a table's rows are products of those matrices. A closure or a report changes only the regions around its streets, and versions share the rest. That's *worked in* when a trip or a table first needs the version, so that call waits for it.

Short cuts make for small matrices. Bans lengthen cuts at junctions, so a network with many is cut across streets instead, which loads more slowly. Expressways lengthen both kinds, unless they're set aside while the map is cut. The server only looks for them if its first cuts are over their limits, or are large in a network with bans. It looks among the slowest fiftieth of the streets, and among the rest only if it still has no cuts at all. So long cuts that are within the limits can be kept.

Trips and tables wait in separate queues, and search on separate threads. Connections take turns, and so do a connection's tables, with about 16,000 entries each, or one row of the plain search. A connection has plans for three long tables and three short ones at a time. If more are open, a table gives up its plan after four times as long as it took to make. A finished trip is sent ahead of unsent rows, but it can't overtake those in TCP's buffers, so read promptly.

## Working on it
A *router* is one of the two searches, made ready for one version.

| In src/ | What's there |
|-|-|
| main, talk, loading, reporting, drafts | Starting up, a connection's loop, and calls of many lines |
| protocol, digits, wording, proofs/protocol, proofs/digits | Reading and writing lines, and the proofs of that |
| state, closure_history, time_history | The shared network and its versions |
| agenda, workers, turns, plan_room, searchers, jobs | What a connection is owed, and the tasks and threads that work on it |
| routing, kept_routers | Which router a call gets |
| router, prepared, answers | Routers, the widths of their times, and the answers from them |
| streets, traffic, conditions, driving | The map, its closures and traffic, and the rules of the road that the proofs are about |
| network, search, sparse, proofs/search | The plain search and its proof |
| layouts, dissection, street_cuts, expressways, links, bands, flows, nodes, shapes | Cutting a map into regions |
| hierarchy, cells, repairs, min_plus | The regions' matrices, and changes to them |
| trips, unpacking, tables, vetting | Routes and rows from the matrices, and the check on each route |

Each module's tests are beside it, and those in src/scenes/ run the whole server on a simulated network. The scripts in test/ check the built server's answers, time and memory at the largest sizes. They need `--thorough`, or the server is too slow for their limits.

    stet prove --thorough
    stet test --thorough --scripts

The scripts in slow/ take up to 10 GB and several minutes each, so run them by hand. Each writes server.log in the current folder.

    stet build
    PROGRAM=tmp/main PORT=7400 stet run slow/wide_tables.stet
