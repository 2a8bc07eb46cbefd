# Notes

## Open questions
- **May an urgent claim pass its own station's waiting claims?** The spec serves waiting claims in order of arrival, and lets an urgent claim bump. Here a new urgent claim that can bump does so at once, ahead of its station's waiting normal claims, since it never waits. It doesn't pass a waiting urgent one. Once it does wait, it keeps its turn, even if a bump becomes possible while an earlier normal claim is still stuck. It then holds up the station's new urgent claims too. The station can get past that by marking the earlier claim urgent too, or by releasing it. The alternative is to let every urgent claim pass its station's normal ones, or to let none do so.
- **Should an urgent claim go ahead of other stations' normal claims?** The spec gives it only the bump. Here a freed slot goes to the oldest claim that can use it, so a station that's about to stop the line can wait behind another's 100 normal claims. The alternative is to serve urgent claims first among stations.
- **Can two stations be short of the same part?** The spec says that no part holds two slots. Here a name means one physical part, so while one station has claimed `bolt`, another's claim for it is refused, even if it's urgent. If names are part numbers, each station needs names of its own.
- **May a station have over 100 claims waiting?** The spec gives no limit. Here the next one that would wait is refused, even if it's urgent. The alternative is a higher limit, or room that's kept for urgent claims.
- **Is every client trusted?** The spec has no sign-in. Here anyone who can connect can take a station's place and release its parts. The alternative is a token for each station.
- **Do positions change as the cart moves?** The spec gives no speed or step. Here slots and stations keep their positions, all stations have the same reach, and a station is known by its position, so two can't share one.
- **Should claims outlast a restart?** The spec doesn't ask for it, so they're kept in memory only. After a restart, a slot that still has a part in it can be given out again, and a station can't ask for the slot that its part is in. The alternative is to save the claims.

## Rules that must always hold
1. No slot ever holds two parts, and no part holds more than one slot.
2. My part is only ever in a slot that my station reaches, counting round the end of the cart.
3. My part keeps a slot until I release it. If it's bumped, it moves to a free slot in the same step, and I'm told where.
4. A normal claim never moves anyone's part.
5. My waiting claims are served in the order that I made them.
6. I never wait while a slot within my reach is free.

## Other rules
- Of two free slots that are equally near, the lower number is chosen.
- A bump takes the nearest slot whose part can move, and that part goes to the free slot nearest its own station. An urgent part can be bumped too. One bump moves one part, and never a chain of them.
- An urgent claim that can't bump waits, and bumps later if it's first at its station and a part can move.
- Among stations, the oldest claim that can be served goes first, urgent or not.
- Marking a waiting claim urgent is answered with `WAIT`, and `GRANTED` follows at once if it's first at its station and can bump. Repeating it without `URGENT` leaves it urgent.
- A listing has the held parts by slot, and then the waiting ones, oldest first.
- While the server has no room for another connection, even a station that's reconnecting gets `BYE busy`.
- Claims never expire. To clear those of a dead station, connect as that station and release them.
- A station may be silent for as long as it likes. A connection is closed if it's silent for 60 s before its first line or partway through a line, accepts no output for 60 s, falls 256 KB behind, or sends a line over 256 bytes.
