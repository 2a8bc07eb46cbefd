# Reviews

## 2027-01-07, at 96f8a45
**No bug found.** All of this was tried on the built server:
- **Rules.** 318,000 random steps against a separate model, comparing every line that each station heard. They had 3,590 bumps and 6,281 restarts, many at another size or reach, and names such as `URGENT` and `HTTP/1.1`.
- **Callers at once.** Twelve stations competed for the same names through 200 kills and stops. No answered claim was lost, and every notice fitted what its station knew.
- **Lines and readers.** Bad, long, blank and cut-off lines, and the 60 s timeouts. The largest `CART` listing arrived whole at 4 KB a second, and after a pause of over nine minutes.
- **The folder.** Each file removed, zeroed, and cut or changed at each byte in use, after a kill and after a stop. Also a link to the folder, a second server, a folder moved or overwritten while in use, a file size limit, and slow and failing syncs. A real power cut wasn't tried.
- **Size.** With 256 stations and 25,600 urgent claims waiting, a start took under 0.1 s, and so did 256 releases.

### For the owner to decide
Each of these follows README.md or NOTES.md, but could hurt a user. The owner has since settled 1, 2 and 4 as the server works, and called 3 and 5 faults.

1. **A station's own normal claim holds up its urgent one.**
   - With `--slots 3 --reach 1`, station 0 holds `a`, `b` and `c`. Station 2 claims `cap`, and then station 1 claims `nut` and `seal URGENT`. Releasing `a` grants `cap`, and releasing `b` grants `nut`. So two slots in its reach go to normal claims while `seal` waits.
   - It also misses a bump. With `--slots 6 --reach 1`, station 2 claims `hose`, station 1 claims `bolt` and `nut`, and station 4 claims `a`, `b` and `c`. Station 1 claims `clip` and `seal URGENT`, and station 4 releases `b`. Slot 3 stays empty and `seal` still waits, even if it's repeated. Yet releasing `seal` and claiming it again gets `SLOT seal 2` at once.
2. **After a kill, damage at the log's end loses claims that were answered.** With `--slots 6 --reach 1 --data` and a new folder, station 1 claims `bolt` and `nut`, and hears `SLOT nut 0`. Kill the server, and change one byte of `nut` in the log. The server starts without `nut`, with only a line on standard error, and gives slot 0 to the next part. If the log is instead cut just before `bolt`'s record, it starts with `CART 0` and no warning. After a clean stop, such damage exits with 1. Should someone have to check the cart after a crash?
3. **A start that fails can still change the cart.** With `--slots 6 --reach 0 --data`, station 1 claims `a` and `b`. Stop the server, and start it with `--reach 1` at an address that's in use. It exits with 1, but has given `b` slot 0, so `--reach 0` now exits with 2. Should it wait until it can listen before saving those grants?
4. **A disconnected station's part can be bumped.** In the second case of item 1, disconnect station 2 before the last claim. `hose` moves to slot 3, and no `MOVED` is ever sent. The next listing has the new slot, but until then the station may put `hose` in the slot that's now `seal`'s.
5. **Stalled `CART` readers can keep a station from reconnecting.** With the 512 open files that README.md suggests, the largest cart and 255 stations connected, 65 readers that read nothing made the last station get `BYE busy`. Each may stay for the ten minutes that you settled on. Should some room be kept for stations?

## 2027-01-07, at 51499c3
**Two bugs, both of which cut a `CART` listing short, and have since been fixed.** No claim is lost, and the reader can tell, since it gets fewer lines than the number says.

For both, start the built server with `--slots 256 --reach 0`. Each of stations 0 to 39 claims 101 parts with 64-character names, so the listing is `CART 4040` and 4,040 more lines, or 294,030 bytes. The reader is an ordinary TCP socket on Linux's loopback, with the default buffers. Both were also seen with 20, 25 and 30 such stations.

1. **A reader that keeps reading is cut off if it sends anything a few seconds after `CART`.**
   - *Input.* Send `CART`, and read 8,000 bytes each second. After 5 s, send one empty line, and go on reading.
   - *Right answer.* The whole listing. NOTES.md says that whatever follows `CART` on its connection is ignored, and the ticket that added `CART` says that a reader that keeps reading gets the whole of even the largest cart.
   - *What it did.* The reader got 128,000 bytes, which is 1,766 lines and part of the next, and then a connection reset, in three runs of three. With no empty line, or with it sent after 1 s, the listing was whole. The largest cart, read at the same rate with a `LIST` sent every 5 s, was cut at 1,704,064 of 1,903,159 bytes.
2. **A reader that pauses for six minutes is cut off, though it's allowed ten.**
   - *Input.* Send `CART`, send and read nothing for 360 s, and then read to the end.
   - *Right answer.* The whole listing. TICKET.md and NOTES.md say that a stall is ten minutes with no progress.
   - *What it did.* The reader got the same 128,000 bytes, and then a connection reset. So it did after 400, 420 and 540 s, while after 330 s the listing was whole. The largest cart, which the last review tried, does arrive whole after 540 s.

Nothing else went wrong in these, all on the built server:
- **Other readers.** Six sizes of listing, read at rates from 300 bytes a second, or with the sending side closed. With 1,000 stalled readers of the largest cart, a station waited 32 ms at most, and each reader then got it all. They took 1.9 GB, which was given back.
- **Stopping.** A stop that raced with a bump, 300 times, always sent `MOVED` before `BYE`. Also SIGINT, SIGHUP and other signals, and a server frozen for 70 s while it was saving.
- **The folder.** 96 backups copied back over a newer folder, after kills and stops. Three servers started at once on a new folder, 100 times. Odd paths, one data folder inside another, a folder with other files in it, and a kill after the log's timed compaction.
- **A long run.** Over 177,000 connections, half of them reset, and 1,770,000 commands, memory stayed near 5 MB, the folder at 70 KB, and the open files at 12.
- **Options and first lines.** The edges of `--slots` and `--reach`, IPv6, odd numbers and white space after `STATION`, and an HTTP request.

I have nothing to add to the five questions above. What README.md calls proved wasn't checked again.
