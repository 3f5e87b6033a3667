# Travel Time Tables

A road routing server that honors one-way streets, turn bans, closures and live traffic. It answers single trips promptly while large tables of travel times stream out, row by row, on the same TCP connection.

    stet build
    tmp/main --listen 127.0.0.1:7400

It holds one network, in memory, for all connections. There's no sign-in, so listen on a private address.

## An example
Send the lines marked `>`, for instance with `nc 127.0.0.1 7400`. The network is a square. Street 1 is one-way, and the turn onto it from street 0 is banned.

    > 1 load 4
    > twoway 0 1 60
    > oneway 1 2 30
    > twoway 2 3 40
    > twoway 3 0 100
    > ban 0 1 1
    > end
    1 ok 1
    > 2 trip 0 2
    2 route 1 140 0 3>3 2>2
    > 3 close 2
    3 ok 2
    > 4 table 0 1 to 2 3
    4 row 2 0 - 100
    4 row 2 1 30 160
    4 done 2
    > 5 closures 2
    5 closed 2 2
    > 6 traffic
    > time 3>3 250
    > end
    6 ok 3
    > 7 times 3 3>3 3>0
    7 seconds 3 250 100
    > 8 trip 0>1 3
    8 route 3 370 0 0>1 0>0 3>3

## The protocol
A call is a line of words that begins with an ID, a number of your choosing. Every line of its answer begins with the same ID. You can send calls without waiting, and their answers come in any order, so keep reading while you send. An ID is free again once its answer is complete.

Every load, closure, reopening and traffic report makes a new VERSION, which stands for the closures and times together. A trip or a table uses the version that's current when the server reads the call, and names it in every line.

| Call | Answer |
|-|-|
| `ID load JUNCTION_COUNT`, the lines below, and `end` | `ID ok VERSION` |
| `ID close STREET…` or `ID reopen STREET…` | `ID ok VERSION` |
| `ID closures VERSION` | `ID closed VERSION STREET…` |
| `ID traffic`, the lines below, and `end` | `ID ok VERSION` |
| `ID times VERSION STREET>JUNCTION…` | `ID seconds VERSION SECONDS…`, with each step's time, whether it's closed or not |
| `ID trip FROM TO` | `ID route VERSION SECONDS FROM STREET>JUNCTION…`, or `ID no_route VERSION` |
| `ID trip STREET>JUNCTION TO` | The same, for the quickest route that begins with that step |
| `ID table SOURCE… to TARGET…` | `ID row VERSION INDEX SECONDS…` for each source as it finishes, and then `ID done VERSION`. INDEX is the source's position, from 0, and `-` means no route |
| `ID cancel`, with an open table's ID | None of its own. The table sends the rows that it had begun, and ends with `ID canceled VERSION` |

Junctions are numbered from 0. So are streets, in the order of their lines.

A trip from a step is for a driver who's on the way. The route's FROM is the junction that the step leaves, and its SECONDS include the step's whole time. If the step leads to TO, the route is just that step. The turn after it keeps to the bans and to `no_u_turns`, and a step on a closed street gets `no_route`, wherever TO is. The errors, in order, are `no_network`, `no_such_street`, `no_such_direction` and `no_such_junction`. Only a trip's start may be a step.

| Line of a load | Meaning |
|-|-|
| `oneway FROM TO SECONDS` | A street that can only be driven from FROM to TO |
| `twoway FROM TO SECONDS` | A street that takes as long in either direction |
| `ban STREET JUNCTION ONTO` | Nobody who comes to JUNCTION by STREET may leave by ONTO. It has to follow both streets' lines. Name one street twice to ban a U-turn |
| `no_u_turns` | Bans every U-turn in this network, except at a dead end, which is a junction that at most one street can be driven away from. A street from a junction to itself counts as one. A `ban` still holds there, and closures and bans make no dead ends. It may come anywhere in the load, and uses none of the million bans |

| Line of a report | Meaning |
|-|-|
| `time WHERE SECONDS` | Driving there now takes SECONDS, from 0 to 86,400 |
| `usual WHERE` | It takes its loaded time again |
| `reset` | Every street takes its loaded time again |

WHERE is `STREET`, for each way that it can be driven, or `STREET>JUNCTION`, for just the way toward that junction. A street from a junction to itself has one time. A report takes effect at `end`, all at once, and its lines apply in order on top of the traffic that's current then. It never closes or reopens a street, and a street keeps its reported time through a closure. A load clears all traffic. `times` reaches back 100,000 versions, or a million changes to single directions' times if that's fewer, and never to before the latest load.

A call that's refused changes nothing, and gets `ID error CODE`. The codes are `no_network`, `network_changed`, `no_such_junction`, `no_such_street`, `no_such_direction`, `no_such_version`, `version_forgotten`, `too_many_tables`, `streets_do_not_meet` and `too_large`. A load's error ends with the number of its first faulty line, counting the `load` line as 0. A report gets `no_network` if there was none when it began, or else `network_changed` if a load took effect while it was arriving, or else its first faulty line's code and number, counted in the same way.

When the server ends a connection it sends `bye REASON` if it can: `bad_line`, `id_in_use`, `line_too_long`, `too_slow`, `full` or `stopping`. Open calls are dropped, so only take a table as whole after its `done`.

**Limits.** A network has up to 2 million junctions, 4 million streets, 1 million bans, and 64 streets at a junction. A line has up to 256 KiB, which is a table of at least 16,000 by 16,000. A report has up to 8 million lines. A connection has up to 64 open tables. Junctions, streets and a street's seconds are below 2^32, and IDs below 2^64.

**Memory.** A connection may use 8 GB for work in progress, of which 4 GB is for making its tables' plans (see "How the effort is shared"). Tables that don't fit in that together wait for each other. One that needs more by itself gets `ID error too_large` before any row, and its connection carries on. A plan grows with the number of different targets and with the length of the network's cuts, and not with the number of sources. So that takes tens of thousands of different targets, in a network with longer cuts than the full grid of 2 million junctions has with `no_u_turns`. There, 32,000 targets need about 1.5 GB. A network that uses the plain search refuses no table for its size.

## How it finds routes
As a network loads, it's cut in two at a few junctions, and so is each half, down to regions of under 100. Each region keeps matrices of the times between its cut and its border. A trip climbs from both its ends to the regions that have them both, and a batch of rows is a few products of those matrices, in vector instructions. A trip from a step climbs from the step's end, with just the turns that are allowed there, and takes about as long. A closure or a new time changes only the regions around its street, and versions share the rest. That work is done when a trip or a table first needs the version, so that call waits for it. A connection keeps the matrices that its open trips last needed, so they don't repeat the work when later calls move on to newer closures.

Each way into a junction that has a ban makes a cut there larger. So a network with many bans, or with `no_u_turns`, is cut across streets instead, where bans only enlarge the smallest regions. That takes longer to load. test/bans.stet measures it on four cores, with a full grid of 250,000 junctions and the two cities below. Trips' waits are medians.

| | Grid, a ban at each junction | Grid, each U-turn banned | Grid, `no_u_turns` | City of 250,000, `no_u_turns` | City of 2 million, `no_u_turns` |
|-|-|-|-|-|-|
| Loading | 0.7 s | 1 s | 0.7 s | 0.6 s | 6 s |
| Memory once loaded | 260 MB | 360 MB | 330 MB | 110 MB | 850 MB |
| A table of 1,000 by 1,000 | 0.11 s | 0.13 s | 0.1 s | 0.04 s | 0.17 s |
| A trip | 0.6 ms | 0.7 ms | 0.7 ms | 0.3 ms | 1 ms |
| Just after some street is closed | 6 ms | 3 ms | 3 ms | 0.5 ms | 1.3 ms |
| Just after one on its route is | 9 ms | 7 ms | 7 ms | 3 ms | 18 ms |

In the largest city, the median of those last waits drifts up to 24 ms with the machine's speed, and one in ten is over 50 ms.

An *expressway* is a street with no short way round it, such as one from exit to exit. If a map's first cuts are too long, or it has many bans, it's cut without its expressways, and the cuts then take in the few that cross them. So a city with a few expressways keeps the fast search. With them, the full grid of 2 million loads in 4 to 11 s and takes 1.7 to 2.8 GB. A trip takes about 6 ms, and a table of 1,000 by 1,000 takes 1 to 2.5 s, or 4 s with `no_u_turns`. They're looked for among the slowest fiftieth of the streets, and among the rest only if there are still no short cuts. So with bans, a city whose expressways are as quick as its blocks may keep longer cuts, load slowly and take two or three times the memory, which can be too much for the fast search.

Times are kept in 16 bits, or in 32 if one is over about 4.5 hours, which takes nearly twice the memory. With traffic, or if there's no room for 32, 16 bits stretch to about 9 hours, by sums that are a little slower.

A trip or a table that outgrows the network's times moves it to wider ones. If there are none, or no room for them, that call alone takes the plain search, and nothing is logged. Such trips wait in a line of their own, and are searched one at a time. Their connection keeps an index for that, which is hundreds of MB in a large network, until its calls on that network have ended.

### Traffic
Reported times are kept in pages beside the map, and versions share the pages that haven't changed. A report is worked in as a closure is, with the same cuts. test/traffic.stet measures the two cities on four cores, before and after a rush hour that changes both directions of every street and makes main roads up to four times slower. Trips' waits are medians, for trips between main roads.

| | City of 250,000 | With `no_u_turns` | City of 2 million | With `no_u_turns` |
|-|-|-|-|-|
| From the rush hour's `end` to the next trip's answer | 0.06 s | 0.09 s | 0.5 s | 1 s |
| A table of 1,000 by 1,000, before and after | 22, 21 ms | 37, 39 ms | 84, 87 ms | 120, 150 ms |
| A trip, before and after | 0.2, 0.2 ms | 0.3, 0.3 ms | 0.9, 0.9 ms | 0.8, 1 ms |
| Closing a street on a route, and the trip again | 2 ms | 3 ms | 15 ms | 17 ms |
| Reporting that street, and the trip again | 2 ms | 3 ms | 14 ms | 16 ms |
| Peak memory, before and after | 80, 110 MB | 130, 200 MB | 500, 800 MB | 900, 1,460 MB |

The peak is higher because the old matrices are kept until the new ones are ready. It levels off: in the smaller city, a day of 72 full reports and 120,000 small ones peaks at 135 MB after six hours and 145 MB in all. An open call keeps its version's times, which are up to 32 MB, so a client that sends full reports and trips faster than they're answered takes more.

The first report that outgrows a network's 16 bits has all its matrices made again, even if it's one street that takes over 4.5 hours. That once, the next trip waits about as long as after a full report. A network that has moved to 32 bits keeps them until the next load, even after `reset`. In the city of 2 million, trips and tables then take about 1.6 times as long, and memory peaks at 1.4 GB, or 2.7 GB with `no_u_turns`.

### Which networks are slow
A plain search (Dijkstra's) gives the same times, but hundreds of times more slowly. When a network first needs it, as it loads or later, the server writes `network VERSION uses the plain search` on standard error, with the version that its load made. It takes over for a network:
- whose times are too long for 32 bits, at about 34 years.
- where no short cuts are found, such as one whose streets join junctions at random, a bushy tree, or a grid of 2 million whose edges wrap around.
- that would take over about 6 GB, such as one with 4 million streets, 64 at each junction, and `no_u_turns`. Finding that out can take 5 GB while it loads. A report that calls for 32 bits can do the same to a network that takes over 3 GB in 16, until the next load.

A dense network can keep the fast search and still be slow just after a closure. A grid of 2 million junctions with no street missing takes 1.7 GB, and a trip then waits about 30 ms. With `no_u_turns` it takes 5.5 GB, and the wait can be over 100 ms. The 6 GB is for one version, and working in a large closure can take nearly as much again.

Many bans also cost more where many streets meet. With `no_u_turns`, a grid of just 10,000 junctions with 64 streets at each takes 2 to 3.5 GB and 15 to 45 s to load. Its table takes 8 to 17 s, and a trip 15 to 25 ms, or 0.2 to 0.9 s just after a closure.

## How the effort is shared
Trips and tables wait in separate lines, for searches and for closures to be worked in, and search on separate threads. Connections take turns, and so do a connection's tables, a batch each. A batch has about 16,000 entries and at least four rows, or with the plain search one row. A finished trip is sent ahead of any unsent batches, and a table pauses while its rows aren't being read. A trip can't overtake rows that are already in TCP's buffers, so read promptly.

A table that's being worked on has a *plan*, which keeps its version's matrices. A connection has plans for at most three long tables and three short ones. If more are open, a table gives its plan up after a turn, which lasts four times as long as making it did. So 60 tables of 2,000 by 2,000, with 200 streets closed after each, peak at 190 MB in a city of 250,000 junctions that loads in 60 MB, and at 1,170 MB in one of 2 million that loads in 450 MB. Finished plans are beside a connection's 8 GB, and so is the copy that's made as one is finished. Eight tables of 1 by 32,000 take the full grid of 2 million with `no_u_turns` from 5.5 GB to 9.9 GB, and are done in about three minutes, two at a time. These limits are for each connection, so more connections can take more. A network that has been replaced also stays in memory until its calls end.

test/morning.stet times a delivery app's morning on one connection. It loads a grid with main roads and expressways, and asks for three tables of 1,000 by 1,000, 40 of 150 by 150 and 3,000 trips, 16 at a time, with a closure after every 20. On four cores, whose speed drifts by a third:

| | 250,000 junctions | 2 million |
|-|-|-|
| Loading | 0.13 s | 1.2 s |
| All the calls | 0.23 s | 0.75 s |
| A trip's wait (median) | 0.9 ms | 2.5 ms |
| A trip's wait (99%) | 5 ms | 23 ms |
| Peak memory | 87 MB | 550 MB |
| All the calls, with just the plain search | 120 s | about 40 minutes |

## What's proved, and what's tested
Most networks get the *fast search*, which uses the regions' matrices. The rest get the *plain search* (see "Which networks are slow"). Less is proved of the fast one.

**Proved of every route that's sent,** by either search:
- It leads from its start to its end, and one from a step begins with that step.
- It takes no banned turn, never goes the wrong way down a street and uses no closed street. Under `no_u_turns`, it only turns back where no other street can be driven away from the junction.
- Its time is the sum of its steps' times.
- All of that holds for the network, closures and traffic of the version that its line names.

With the fast search, that's because it's checked on every trip. The check is proved to pass just the legal routes. A route that failed it wouldn't be sent, and its connection would end.

**Proved of the plain search, and only tested for the fast one:**
- A route is the quickest, whether it's from a junction or from a step.
- A trip gets `no_route` only if there is none.
- A table's entry is the quickest time, and equals the time of the single trip.

The fast search's entries aren't checked as its routes are. Tests compare its trips and tables with the plain search's, on generated maps with bans, `no_u_turns`, closures, traffic, streets that take no time and times at each limit. So do two whole mornings, a large table on each of four networks with many bans, rows in four rush hours, and generated grids with expressways.

**Also proved:**

| Proved | Only tested |
|-|-|
| Closing or reopening changes exactly the streets that were named and adds one to the version, or is refused and changes nothing. It changes no time. A load leaves nothing closed and no traffic | What `closures` lists |
| A `time` or `usual` line sets the directions that it names and no others, and `reset` clears every reported time. A report takes effect all at once, on top of the current traffic. It adds one to the version and changes no closure. If its network has been replaced, it's refused and changes nothing | That its lines are applied in order, and that a faulty line gets it refused |
| For the current version, `times` finds the same times that routes are added up from | Earlier versions, and how far back it reaches |
| A trip's step is accepted just when its street can be driven toward that junction, whether it's closed or not. It stands for that street in that direction | That it's looked up in the trip's own version |
| `no_u_turns` only forbids turning back where some other street can be driven away from the junction. That street may be closed, or banned for this driver | That the count of ways out is used as the fast search builds its regions |
| A load's street or ban is added as it was given if it's valid and within the limits, and otherwise adds nothing. `no_u_turns` uses none of the million bans, and no later street or ban undoes it | That the limits are the numbers given above |
| A line is read as a call, or as part of a load or a report, just when its words say so | Splitting the input into lines |
| A `route`, `no_route` or `row` line is written exactly as it was found, under its call's ID and version | How the other lines are written, including those for `times` and `closures` |
| No version number is given twice in one run of the server. All of a table's rows are worked out from matrices, or by a plain search, made for the table's own version | That the matrices have the right times for that version, and that a call takes the latest one |
| A table's rows are handed out for searching once each. It's only `done` when all have been handed out and no batch is still counted as open | That each row is then sent once, before `done` |
| No region keeps a time that's too long for its 16 or 32 bits, and any two that it keeps add up exactly. Moving to wider times, or to the plain search, keeps the same streets and bans | That a total which gets too long is noticed, and isn't taken for there being no route |
| Widening a network's times for a trip or a table never gives the plain search | That a call's own plain search is kept from other calls |
| The plans that a connection is making are never given more than its room for them | That each plan asks for room, that it takes no more than it asked for, and which tables get `too_large` |
| At most six of a connection's tables hold a plan at once, not counting plans that were given up while a batch was still using them | How much memory that takes |
| A trip never waits in the tables' own lines, and a table never takes a trip's turn at searching or a thread that's kept for trips | How long trips wait, and that a table does no work in the trips' line for closures. The plain search, networks of under 2,000 junctions and large changes use helper threads that trips and tables share |

**What all these proofs leave out.** They cover single jobs, such as reading a line, making a change or finding a route. The code that passes each call from one job to the next, and its answer to the socket, is only tested. So is which error a refused call gets. Nor is it proved that a call is answered at all: that a search finishes is only tested, and indexes and sums that aren't proved safe are checked at run time.

**Also only tested:** that trips overtake tables and tables take turns; which search a network gets, and that the plain one is reported once; canceling, limits, slow clients and shutdown.

## The source
| In src/ | |
|-|-|
| streets, driving | The map as it's loaded, and the rules of the road that the claims are stated in |
| traffic, conditions | The reported times, and those together with the closures |
| network, search, sparse, proofs/search | The plain search and its proof |
| links, expressways, dissection, bands, street_cuts, flows, nodes, shapes | Cutting a map into regions, and each region's graph |
| min_plus, cells, repairs, hierarchy | The regions' times, and how closures and reports change them |
| trips, unpacking, tables | Routes and rows from those times |
| vetting | The check on each route |
| router | Choosing 16 bits, 32 or the plain search |
| prepared, answers | A router for one version, and the answers from it |
| state, history, time_history | The shared network, its closures and traffic, and their versions |
| agenda, plan_room, workers, searchers, jobs | What a connection is owed, and the tasks and threads that work on it |
| protocol, digits, loading, reporting, talk, main | The lines, a connection's loop, and starting up |
| wording, proofs/protocol, proofs/digits | What the lines have to say, and the proofs that they do |

src/main.tests runs the server on a simulated network. test/run.stet runs the built one on the largest network, which needs the plain search, with the longest report, and test/morning.stet checks the answers and the trips' waits of two whole mornings, and drives every route. test/crowds.stet sends many large tables at once, and bounds their time and, on Linux, their memory. test/bans.stet does the same for networks with many bans, and test/traffic.stet for reports. test/steps.stet checks and times trips from steps in the largest city, alone and beside tables. test/expressways.stet checks and times grids with expressways. Run the scripts by `stet test --thorough --scripts`, since without `--thorough` the server is too slow for their limits.

The scripts in slow/ take up to 10 GB and several minutes each, so they're run by hand. They cover the largest grid with an expressway, wide tables, and long drives in a network with no room for 32 bits. Each writes server.log in the folder that it's run from.

    stet build
    PROGRAM=tmp/main PORT=7400 stet run slow/wide_tables.stet
