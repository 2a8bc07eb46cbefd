// Checks how long the built server lets a CART reader pause. It takes over ten minutes, so it's not
// among the scripts in test/. README.md says how to run it.
import tasks
import /test/support/built { check, read_to_end }
import /test/support/carts

fn main() {
  server = carts.start(carts.middling)
  _ = tasks.map([360s, 400s, 540s], pause => {
    reader = server.send("CART\n")
    _ = tasks.sleep(pause)
    check(read_to_end(reader) == carts.listing(carts.middling), "the listing is wrong")
  })

  server.stop()
}
