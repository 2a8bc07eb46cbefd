# Notes

## Open questions
None.

## Rules that must always hold
1. No slot ever holds two parts, and no part holds more than one slot.
2. My part is only ever in a slot that my station reaches, counting round the end of the cart.
3. My part keeps a slot until I release it. If it's bumped, it moves to a free slot in the same step, and I'm told where.
4. A normal claim never moves anyone's part.
5. My waiting claims are served in the order that I made them.
6. I never wait while a slot within my reach is free.
7. A normal claim is never granted a slot while an urgent claim could be served in its place, by a free slot or a bump. By rule 5, only the first of a station's waiting claims can be served.
8. With `--data`, whatever I've been told about my claims is still true after a crash and a restart, unless a later command, or a change of size or reach, changed it by the usual rules.
9. With `--data`, no line reports or depends on a change until it's safely on disk, and all that one command causes is saved together or not at all.
10. Rules 1 to 7 hold for a restored cart, from the moment that the server listens. Rules 5 and 7 also hold for the claims that are served as it starts.
11. The server never starts with an empty cart in place of saved claims that it can't use.
12. A start that can't listen changes no saved claim.
13. Once my `CART` listing has begun, I get all of it, unless I stall for ten minutes, the connection is lost or the server stops.
14. With 512 open files, no number of `CART` readers keeps a station from connecting.

## Other rules
- A bump takes the nearest slot whose part can move, even if that part is urgent, and the part goes to the free slot nearest its own station. One bump moves one part, and never a chain of them. Of two slots that are equally near, the lower number is chosen, for a claim as for a bump.
- Marking a waiting claim urgent is answered with `WAIT`, and `GRANTED` follows at once if it's first at its station and can bump. Repeating it without `URGENT` leaves it urgent.
- Slots and stations keep their positions as the cart moves, and two stations can't share one.
- Extra spaces and tabs may surround a line's words, and a position may have leading zeros. The protocol's own words have to be in capitals.
- When the server runs out of room for connections, new ones wait for up to a second. After that, and until there's room, even a station that's reconnecting gets `BYE busy`. Only a lack of open files, or connections that aren't `CART` readers, can cause that. A client that takes over a second to send `CART` isn't a reader until it does.
- A station may be silent for as long as it likes. A connection is closed if it's silent for 60 s before its first line or partway through a line, or sends a line over 256 bytes. A station's is also closed if it accepts no output for 60 s, or falls 256 KB behind.
- A `CART` reader has received what its system has acknowledged, even if it hasn't read that yet, and nothing else counts as progress. That comes in steps of 100 KB or more, so one that reads under about 200 bytes a second may count as stalled. Once it has received everything, the server keeps the connection until the reader closes it, ten minutes pass or a new reader needs the place. What's sent after that is answered with a reset.
- A save has failed if the disk refuses the write, keeps refusing to sync it for a second, or takes 30 s over it. If only the compacting of the log fails, that's reported on standard error and tried again later, since no change is lost.
- If a shutdown can't wait for a slow disk, connections with unsent lines are closed with no `BYE`.
