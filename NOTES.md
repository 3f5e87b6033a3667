# Notes

## Open questions for the owner
- **Who may load a network or close a street?** The spec names no users, so anyone who can reach the port may. Listen on a private address.
- **Is there one network, or one for each connection?** One, shared by all, so that closures can come from a feed of their own and an app can reconnect without loading again.
- **Should anything survive a restart?** Nothing does. The app loads its network and sends its closures again.
- **May a driver make a U-turn at a junction?** Yes, unless the network bans it like any other turn. But banning them everywhere leaves a city to the plain search, where a trip takes 0.2 s and not 1 ms at 250,000 junctions, and a large city would need more bans than are allowed. If your drivers never may, that needs a rule of its own.
- **How many planners may have large tables open at once?** Any number, since the spec has one connection. Memory is only limited for each: at 2 million junctions, 16 connections that each ask for three tables with 30,000 targets, and don't read, take 6 GB. At the process's memory limit (STET_MEMORY, or a cgroup's), connections that need more are reset. A limit for all of them would stop that, but then planners would wait for each other, or be refused.

## Rules that must always hold
1. No route takes a banned turn, goes the wrong way down a street or uses a closed one.
2. A trip gets the quickest such route and its true time, and is told that there is none only if there is none.
3. A table entry equals the time of the single trip under the same closures, to the second.
4. Every row of one table uses the same closures, and a finished table has had each row once.
5. Each answer says which closures it took into account, and those include every closure that was confirmed before the call was sent.
6. A driver's trip never waits for a table to finish, and no table waits for another to finish.

## Other rules that a user would notice
- Trips begin and end at junctions. A driver may set off along any street, and turns take no time.
- A route may pass a junction twice, if that's the quickest way round a ban. Of equally quick routes, any may be given.
- A closure shuts both directions. To close just one, load the street as two one-way streets.
- Closing a closed street, or reopening an open one, is accepted and still makes a new version.
- A load clears all closures, including those sent while it was arriving, and street numbers then mean the new network's. Open calls finish on the old network.
- A connection that is sending a load can make no other call until `end`, and its answers pause while the network is indexed. Other connections carry on.
- `closures` reaches back 100,000 versions, or a million changes to single streets if that's fewer. An older version's table still finishes with its own closures.
- The first trip or table after a closure waits while the closure is worked in, and so do others that need a version worked in, on any connection. A trip never waits for a version that's being worked in for a table.
- A connection works on three long tables at a time, and on three short ones of up to 65,536 entries. The others wait for a turn, which lasts four times as long as it took to get that table ready.
- A table may repeat junctions, or have no sources or no targets.
- `cancel` does nothing to a trip, or to a table whose rows have all been found. That table still ends with `done`.
- With 1,024 trips open, a connection's further calls wait until one is answered. While the client isn't reading its answers, its further calls wait and so do its open ones.
- A client that closes only its sending side still gets its answers. A last line with no newline is ignored.
- A connection may be idle forever between calls. It's closed after 60 s of silence inside a line or a load, or 60 s of not reading.
- A load that doesn't fit in memory resets its connection, and the old network stays in use.
- After SIGTERM, open calls get about 3 s to finish.
