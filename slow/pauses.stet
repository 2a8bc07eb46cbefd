// Checks how long the built server lets a CART reader pause. It takes over ten minutes, so it's not
// among the scripts in test/. README.md says how to run it.
import tasks
import /test/support/built { Server, check, read_bytes, read_to_end }
import /test/support/carts

// Reads nothing for this long, though it may send a line every 10 s, and then reads all it can.
fn check_pause(server: Server, listing: Str, pause: Duration, sends_lines: Bool) {
  reader = server.send("CART\n")
  for _ in 0..pause.seconds() / 10 {
    if sends_lines { _ = Net.write(reader, "LIST\n") }
    _ = tasks.sleep(10s)
  }

  if pause < 10m {
    check(read_to_end(reader) == listing, "the listing was wrong after a pause of {pause}")
  } else {
    check(read_bytes(reader, listing.size).size < listing.size, "a reader stalled for {pause}")
  }
}

fn main() {
  _ = tasks.map([20, carts.middling, carts.largest], station_count => {
    server = carts.start(station_count)
    listing = carts.listing(station_count)
    _ = tasks.map([360s, 400s, 540s, 590s, 610s], pause => {
      _ = tasks.map([false, true], sends_lines => check_pause(server, listing, pause, sends_lines))
    })

    server.stop()
  })
}
