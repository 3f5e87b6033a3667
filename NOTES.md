# Notes

## Open questions for the owner
None.

## Rules that must always hold
1. No route takes a banned turn, goes the wrong way down a street or uses a closed one. Under `no_u_turns`, no route turns back except at a dead end.
2. A trip gets the quickest such route under its version's times, and is told that there is none only if there is none. Its seconds are the sum of what `times` gives for its steps at that version.
3. A table entry equals the time of the single trip at the same version, to the second.
4. Every row of one table uses the same closures and times, and a finished table has had each row once.
5. Each answer names the version that it used, which includes every closure and traffic report that was confirmed before the call was sent. No answer sees part of a report.
6. A driver's trip never waits for a table to finish, and no table waits for another to finish.
7. A report never closes or reopens a street, and closing or reopening one never changes its time.
8. A route from a step begins with that step, and is the quickest that does. Rules 1 and 2 cover the whole route, including that step and the turn after it.
9. A trip or a table only asks a question. It may be slow itself, and may move the network to wider times, but it never leaves other calls on the plain search.
10. No table ends its connection by the memory that it needs. Tables that don't fit together wait for each other's plans, and one that can't fit even alone is refused before any row.

## Other rules that a user would notice
- Nothing survives a restart. The app loads its network and sends its closures and traffic again.
- Memory is limited for each connection, with no shared limit. At the process's own limit (STET_MEMORY, or a cgroup's), connections that need more are reset.
- A U-turn is leaving a junction by the street that one came by. It's allowed unless a `ban` or `no_u_turns` forbids it. Going back by a parallel street, or after a street from the junction to itself, isn't one.
- A dead end is a junction that at most one street of the loaded network can be driven away from. A street from a junction to itself counts as one. Closures and bans make no dead ends, and a `ban` still holds at one.
- Bans alone don't leave a network to the plain search, unless it would need over about 6 GB or has no short cuts across its streets.
- Nor do a few expressways, wherever they run.
- A network that has moved to wider times, or that closures or reports have moved to the plain search, stays there until the next load. The owner expects very long reported times to be rare.
- The plain search is reported once for each network, even one that has been replaced and only has open calls left. Nothing is said of a single call that takes it.
- A table with one entry that's too long for its network's widest times takes the plain search for all the rows that it has left.
- A trip from a junction may set off along any street. Turns take no time.
- A trip from a step on a closed street gets `no_route`, even to the junction that the step leads to.
- A trip from a step to the junction that the step leaves still drives the step, and then comes back.
- A route may pass a junction twice, if that's the quickest way round a ban. Of equally quick routes, any may be given.
- A closure shuts both directions. To close just one, load the street as two one-way streets.
- Closing a closed street, or reopening an open one, is accepted and still makes a new version.
- A load clears all closures and traffic, including those sent while it was arriving, and street numbers then mean the new network's. Open calls finish on the old network.
- A connection that is sending a load can make no other call until `end`, and its answers pause while the network is indexed. Other connections carry on.
- `closures` reaches back 100,000 versions, or a million changes to single streets if that's fewer. An older version's table still finishes with its own closures.
- `times` reaches back 100,000 versions of any kind, or a million changes to single directions' times if that's fewer. A direction counts once for each report that leaves its time different, by `time`, `usual` or `reset`.
- A report may have 8 million lines between `traffic` and `end`. A number of 2^32 or more makes a line unreadable, as in a load, so it gets `bye bad_line` and not `too_large`.
- Each step of `times` needs its `>JUNCTION`, or the line is unreadable.
- A load that's refused doesn't disturb a report that's arriving.
- The first trip or table after a closure or a report waits while it's worked in, and so do others that need a version worked in, on any connection. A trip never waits for a version that's being worked in for a table.
- A connection works on three long tables at a time, and on three short ones of up to 65,536 entries. The others wait for a turn, which lasts four times as long as it took to get that table ready.
- A table is measured against its connection's memory as it arrives. If the network's times then get wider and it no longer fits, it goes on with the plain search. One with no sources is never too large.
- A table may repeat junctions, or have no sources or no targets.
- `cancel` does nothing to a trip, or to a table whose rows have all been found. That table still ends with `done`.
- With 1,024 trips open, a connection's further calls wait until one is answered. While the client isn't reading its answers, its further calls wait and so do its open ones.
- A client that closes only its sending side still gets its answers. A last line with no newline is ignored.
- A connection may be idle forever between calls. It's closed after 60 s of silence inside a line, a load or a report, or 60 s of not reading.
- A load that doesn't fit in memory resets its connection, and the old network stays in use.
- After SIGTERM, open calls get about 3 s to finish.
