// Checks that CART readers of the built server get their whole listings. It takes real sockets to
// show what the system does with the bytes that it still has when one is closed.
import tasks
import ./support/built { check, read_bytes, read_to_end }
import ./support/carts

fn read_and_send_an_empty_line() {
  server = carts.start(carts.middling)
  reader = server.send("CART\n")
  var heard = ""
  for _ in 0..5 {
    heard.add(read_bytes(reader, 8_000))
    _ = tasks.sleep(1s)
  }

  reader.add("\n")
  _ = tasks.sleep(1s)
  heard.add(read_to_end(reader))
  check(heard.size == 294_030 and heard == carts.listing(carts.middling), "the listing is wrong")
  server.stop()
}

fn main() { read_and_send_an_empty_line() }
