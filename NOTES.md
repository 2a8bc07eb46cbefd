# Notes

## Open questions
None.

## Rules that must always hold
1. No slot ever holds two parts, and no part holds more than one slot.
2. My part is only ever in a slot that my station reaches, counting round the end of the cart.
3. My part keeps a slot until I release it. If it's bumped, it moves to a free slot in the same step, and I'm told where.
4. A normal claim never moves anyone's part.
5. My waiting claims are served in the order that I made them.
6. I never wait while a slot within my reach is free.
7. A normal claim is never granted a slot while an urgent claim could be served in its place, by a free slot or a bump. By rule 5, only the first of a station's waiting claims can be served.
8. With `--data`, whatever I've been told about my claims is still true after a crash and a restart, unless a later command, or a change of size or reach, changed it by the usual rules.
9. With `--data`, no line reports or depends on a change until it's safely on disk, and all that one command causes is saved together or not at all.
10. Rules 1 to 7 hold for a restored cart, from the moment that the server listens. Rules 5 and 7 also hold for the claims that are served as it starts.
11. The server never starts with an empty cart in place of saved claims that it can't use.
12. A start that can't listen changes no saved claim.
13. Once my `CART` listing has begun, I get all of it, unless I stall for ten minutes, the connection is lost or the server stops.
14. With 512 open files, no number of `CART` readers keeps a station from connecting.

## Other rules
- Of two free slots that are equally near, the lower number is chosen.
- A bump takes the nearest slot whose part can move, and that part goes to the free slot nearest its own station. An urgent part can be bumped too. One bump moves one part, and never a chain of them.
- A new urgent claim that can bump does so at once, ahead of its station's waiting normal claims, since it never waits. It doesn't pass a waiting urgent one.
- An urgent claim that can't bump waits, keeps its turn, and bumps later if it's first at its station and a part can move.
- Among stations, the oldest urgent claim that can be served goes first, and if there's none, the oldest normal one. That's decided afresh after each grant. Age counts from when a claim was made, even if it was marked urgent later.
- A waiting urgent claim doesn't pass its own station's waiting normal claims, and they don't take its turn. So another station's older normal claim may go before both.
- An urgent claim that can't be served holds up no other station, and no slot is kept for it. A run of urgent claims can keep a normal one waiting for any length of time.
- Marking a waiting claim urgent is answered with `WAIT`, and `GRANTED` follows at once if it's first at its station and can bump. Repeating it without `URGENT` leaves it urgent.
- A name means one physical part, so while one station has claimed it, another's claim is refused, even if it's urgent.
- With 100 claims waiting, a station's next one that would wait is refused, even if it's urgent.
- Slots and stations keep their positions as the cart moves, and two stations can't share one.
- A listing has the held parts by slot, and then the waiting ones, oldest first.
- When the server runs out of room for connections, new ones wait for up to a second. After that, and until there's room, even a station that's reconnecting gets `BYE busy`. Only a lack of open files, or connections that aren't `CART` readers, can cause that. A client that takes over a second to send `CART` isn't a reader until it does.
- Claims never expire. To clear those of a dead station, connect as that station and release them.
- A station may be silent for as long as it likes. A connection is closed if it's silent for 60 s before its first line or partway through a line, accepts no output for 60 s (10 minutes after `CART`), falls 256 KB behind, or sends a line over 256 bytes.
- Claims that a new size or reach lets the server serve are saved as served once it has its address, and before it says that it's listening, so the old size or reach may no longer fit.
- `CART` needs no sign-in, and whatever follows it on its connection is ignored.
- A `CART` reader's progress is what its system acknowledges, which comes in steps of 100 KB or more. So one that reads under about 200 bytes a second may count as stalled. What it sends is never progress.
- A `CART` reader has received its listing once its system has acknowledged all of it, even if the reader hasn't read it yet. The server then keeps the connection, and ignores its input, until the reader closes it, ten minutes pass or a new reader needs the place. What's sent after that is answered with a reset.
- A save has failed if the disk refuses the write, keeps refusing to sync it for a second, or takes 30 s over it. If only the compacting of the log fails, that's reported on standard error and tried again later, since no change is lost.
- If a shutdown can't wait for a slow disk, connections with unsent lines are closed with no `BYE`.
