# Notes

README.md explains the terms that are used here.

## Rules that must always hold
1. No route takes a banned turn, goes the wrong way down a street or uses a closed one. Under `no_u_turns`, no route turns back except at a dead end. For a route from a step, that includes the step and the turn after it.
2. A trip gets the quickest such route under its version's times, or from a step, the quickest that begins with that step. It's told that there is none only if there is none. Its seconds are the sum of what `times` gives for its steps at that version.
3. Every row of one table uses the same version, and each entry equals the time of the single trip at that version, to the second. A finished table has had each row once.
4. Each answer names the version that it used, which includes every closure and traffic report that was confirmed before the call was sent. No answer sees part of a report.
5. A driver's trip never waits for a table to finish, and no table waits for another to finish.
6. A report never closes or reopens a street, and closing or reopening one never changes its time.
7. A trip or a table only asks a question. It may be slow itself, and may move the network to wider times, but it never leaves other calls on the plain search.
8. No table ends its connection by the memory that it needs. Tables that don't fit together wait for each other's plans, and one that can't fit even alone is refused before any row.

## Other rules that a user would notice

### Routes
- A trip from a junction may set off along any street. Turns take no time.
- A route may pass a junction twice, if that's the quickest way round a ban. Of equally quick routes, any may be given.
- A trip from a step to the junction that the step leaves still drives the step, and then comes back.
- Going back by a parallel street, or after a street from the junction to itself, isn't a U-turn.

### Loads, closures and reports
- A load also clears the closures and traffic that were sent while it was arriving, and street numbers then mean the new network's. Open calls finish on the old network.
- A connection that is sending a load can make no other call until `end`, and its answers pause while the network is indexed. Other connections carry on.
- A closure shuts both directions. To close just one, load the street as two one-way streets.
- Closing a closed street, or reopening an open one, is accepted and still makes a new version.
- `closures` reaches back 100,000 versions, or a million changes to single streets if that's fewer. An older version's table still finishes with its own closures.
- Toward the reach of `times`, versions of every kind count. A direction counts once for each report that leaves its time different, by `time`, `usual` or `reset`.
- A number of 2^32 or more in a load or a report gets `bye bad_line`, and not `too_large`. So does a step of `times` without its `>JUNCTION`.
- While a closure or a report is worked in for one call, others that need a version worked in wait too, on any connection. But a trip never waits for a version that's being worked in for a table.

### Tables
- A table may repeat junctions, or have no sources or no targets. One with no sources is never too large.
- `cancel` does nothing to a trip, or to a table whose rows have all been found. That table still ends with `done`.
- A table is short, and so takes its turns apart from the long ones, if it has up to 65,536 entries.

### The plain search
- Neither bans nor expressways leave a network to the plain search, unless it then has no cuts within the limits or would need over about 6 GB. Even a few expressways can cause that in a large network, above all if they're as quick as its blocks.
- A network that has moved to wider times, or that closures or reports have moved to the plain search, stays there until the next load, even after `reset`. The owner expects very long reported times to be rare.
- The plain search is logged just once for each network, even one that has been replaced and only has open calls left.
- A table takes the plain search for all the rows that it has left if one of its entries is too long for the network's widest times. So does one that fitted in memory when it arrived, and no longer does because the times have got wider.

### Connections and the process
- With 1,024 trips open, a connection's further calls wait until one is answered. While the client isn't reading its answers, its further calls wait and so do its open ones.
- A client that closes only its sending side still gets its answers. A last line with no newline is ignored.
- A connection may be idle forever between calls. It's closed after 60 s of silence inside a line, a load or a report, or 60 s of not reading.
- At the process's own limit on memory (STET_MEMORY, or a cgroup's), connections that need more are reset. A load that doesn't fit in memory resets its connection, and the old network stays in use.
- After SIGTERM, open calls get about 3 s to finish.
- Nothing survives a restart, and versions begin again at 1. The app loads its network and sends its closures and traffic again.
