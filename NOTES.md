# Notes

## Open questions for the owner
- **Who may load a network or close a street?** The spec names no users, so anyone who can reach the port may. Listen on a private address.
- **Is there one network, or one for each connection?** One, shared by all, so that closures can come from a feed of their own and an app can reconnect without loading again.
- **Should anything survive a restart?** Nothing does. The app loads its network and sends its closures again.
- **May a driver make a U-turn at a junction?** Yes, unless the network bans it like any other turn.

## Rules that must always hold
1. No route takes a banned turn, goes the wrong way down a street or uses a closed one.
2. A trip gets the quickest such route and its true time, and is told that there is none only if there is none.
3. A table entry equals the time of the single trip under the same closures, to the second.
4. Every row of one table uses the same closures, and a finished table has had each row once.
5. Each answer says which closures it took into account, and those include every closure that was confirmed before the call was sent.
6. A driver's trip never waits for a table to finish, and no table waits for another to finish.
