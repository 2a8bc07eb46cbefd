// Checks that CART readers of the built server get their whole listings. It takes real sockets to
// show what the system does with the bytes that it still has when one is closed.
import exec
import tasks
import ./support/built { Server, check, read_bytes, read_to_end }
import ./support/carts

fn read_and_send_an_empty_line() {
  server = carts.start(carts.middling)
  reader = server.send("CART\n")
  var heard = ""
  for _ in 0..5 {
    heard.add(read_bytes(reader, 8_000))
    _ = tasks.sleep(1s)
  }

  reader.add("\n")
  _ = tasks.sleep(1s)
  heard.add(read_to_end(reader))
  check(heard.size == 294_030 and heard == carts.listing(carts.middling), "the listing is wrong")
  server.stop()
}

// What a reader sends after CART.
type Chatter = nothing | lines | megabytes | end_of_input

// Reads this much each second, for longer than the listener keeps a connection that it's closing,
// and then reads the rest.
fn expect_whole(server: Server, listing: Str, chatter: Chatter, pace: Int) {
  reader = server.send("CART\n")
  if chatter is :end_of_input { Net.shutdown(reader) }

  var heard = ""
  for _ in 0..11 {
    if chatter is :lines { reader.add("LIST\n") }
    if chatter is :megabytes { reader.add(List.filled(2 << 20, u8('x'))) }
    heard.add(read_bytes(reader, pace))
    _ = tasks.sleep(1s)
  }

  heard.add(read_bytes(reader, listing.size - heard.size))
  check(heard == listing, "a reader that sent {chatter.name} got {heard.size} of {listing.size}")
  check(tasks.limit_waits(1s, () => read_to_end(reader)) == "", "something followed the listing")
}

// The smaller listings fit in the reader's own buffer, and the middle ones in the server's.
fn read_in_every_way() {
  _ = tasks.map([0, 10, 20, 30, carts.middling, 60, carts.largest], station_count => {
    server = carts.start(station_count)
    listing = carts.listing(station_count)
    _ = tasks.map(Chatter.all, chatter => {
      _ = tasks.map([0, 8_000], pace => expect_whole(server, listing, chatter, pace))
    })

    server.stop()
  })
}

// These readers' listings take up half of the server's memory.
fn pause_while_memory_is_short() {
  server = carts.start(carts.largest, [exec.EnvVar { name: "STET_MEMORY", value: "64M" }])
  listing = carts.listing(carts.largest)
  _ = tasks.map_index(20, _ => expect_whole(server, listing, :nothing, pace: 0))
  server.stop()
}

fn main() {
  _ = tasks.all(read_and_send_an_empty_line, read_in_every_way, pause_while_memory_is_short)
}
