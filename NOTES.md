# Notes

## Open questions
- **May an urgent claim pass its own station's waiting claims?** The spec serves waiting claims in order of arrival, and lets an urgent claim bump. Here a new urgent claim that can bump does so at once, ahead of its station's waiting normal claims, since it never waits. It doesn't pass a waiting urgent one. Once it does wait, it keeps its turn, even if a bump becomes possible while an earlier normal claim is still stuck. The station can get past that by marking the earlier claim urgent too, or by releasing it.
- **Do positions change as the cart moves?** The spec gives no speed or step. Here slots and stations keep their positions, all stations have the same reach, and a station is known by its position, so two can't share one.
- **Should claims outlast a restart?** The spec doesn't ask for it, so they're kept in memory only.

## Rules that must always hold
1. No slot ever holds two parts, and no part holds more than one slot.
2. My part is only ever in a slot that my station reaches, counting round the end of the cart.
3. My part keeps a slot until I release it. If it's bumped, it moves to a free slot in the same step, and I'm told where.
4. A normal claim never moves anyone's part.
5. My waiting claims are served in the order that I made them.
6. I never wait while a slot within my reach is free.

## Other rules
- Of two free slots that are equally near, the lower number is chosen.
- A bump takes the nearest slot whose part can move, and that part goes to the free slot nearest its own station. An urgent part can be bumped too. One bump moves one part, and never a chain of them.
- An urgent claim that can't bump waits, and bumps later if it's first at its station and a part can move.
- Among stations, the oldest claim that can be served goes first, urgent or not.
- Marking a waiting claim urgent is answered with `WAIT`, and `GRANTED` follows at once if it can bump. Repeating it without `URGENT` leaves it urgent.
- A listing has the held parts by slot, and then the waiting ones, oldest first.
- Claims never expire. To clear those of a dead station, connect as that station and release them.
- A station may be silent for as long as it likes. A connection is closed if it's silent for 60 s before its first line or partway through a line, accepts no output for 60 s, falls 256 KB behind, or sends a line over 256 bytes.
