# Notes

## Open questions
- **When has a `CART` reader stalled?** The ticket says that one that keeps reading gets the whole cart. TCP shows progress only every 100 to 360 KB, so a very slow reader looks like a stalled one. Here it's dropped after 10 minutes with no progress, which lets through anyone who reads 1 KB a second. The alternative is never to drop it, but stalled readers could then take up all the connections, and keep stations out.

## Rules that must always hold
1. No slot ever holds two parts, and no part holds more than one slot.
2. My part is only ever in a slot that my station reaches, counting round the end of the cart.
3. My part keeps a slot until I release it. If it's bumped, it moves to a free slot in the same step, and I'm told where.
4. A normal claim never moves anyone's part.
5. My waiting claims are served in the order that I made them.
6. I never wait while a slot within my reach is free.
7. With `--data`, whatever I've been told about my claims is still true after a crash and a restart, unless a later command, or a change of size or reach, changed it by the usual rules.
8. With `--data`, no line reports or depends on a change until it's safely on disk, and all that one command causes is saved together or not at all.
9. Rules 1 to 6 hold for a restored cart, from the moment that the server listens.
10. The server never starts with an empty cart in place of saved claims that it can't use.

## Other rules
- Of two free slots that are equally near, the lower number is chosen.
- A bump takes the nearest slot whose part can move, and that part goes to the free slot nearest its own station. An urgent part can be bumped too. One bump moves one part, and never a chain of them.
- A new urgent claim that can bump does so at once, ahead of its station's waiting normal claims, since it never waits. It doesn't pass a waiting urgent one.
- An urgent claim that can't bump waits, keeps its turn, and bumps later if it's first at its station and a part can move.
- Among stations, the oldest claim that can be served goes first, urgent or not.
- Marking a waiting claim urgent is answered with `WAIT`, and `GRANTED` follows at once if it's first at its station and can bump. Repeating it without `URGENT` leaves it urgent.
- A name means one physical part, so while one station has claimed it, another's claim is refused, even if it's urgent.
- With 100 claims waiting, a station's next one that would wait is refused, even if it's urgent.
- Slots and stations keep their positions as the cart moves, and two stations can't share one.
- A listing has the held parts by slot, and then the waiting ones, oldest first.
- While the server has no room for another connection, even a station that's reconnecting gets `BYE busy`.
- Claims never expire. To clear those of a dead station, connect as that station and release them.
- A station may be silent for as long as it likes. A connection is closed if it's silent for 60 s before its first line or partway through a line, accepts no output for 60 s (10 minutes after `CART`), falls 256 KB behind, or sends a line over 256 bytes.
- Claims that a new size or reach lets the server serve are saved as served before it listens, so the old size or reach may no longer fit.
- `CART` needs no sign-in, and whatever follows it on its connection is ignored.
- A save has failed if the disk refuses the write, keeps refusing to sync it for a second, or takes 30 s over it. If only the compacting of the log fails, that's reported on standard error and tried again later, since no change is lost.
- If a shutdown can't wait for a slow disk, connections with unsent lines are closed with no `BYE`.
