// Starts the built server with a wider reach, first at an address that's in use and then at a free
// one. Only the second may change the saved claims.
import net
import ./support/built { check, read_line }

fn options(reach: Int) -> List<Text> { ["--slots", "6", "--reach", "{reach}", "--data", "cart"] }

fn expect_cart(reach: Int, listing: Str) {
  server = built.start(options(reach))
  check(server.read_cart() == listing, "the cart is wrong at reach {reach}")
  server.stop()
}

fn main() {
  port = built.free_port()
  first = built.start(options(reach: 0))
  station = first.send("STATION 1\nCLAIM a\nCLAIM b\n")
  for line in ["CLAIMS 0\n", "SLOT a 1\n", "WAIT b\n"] {
    check(read_line(station) == line, "the station didn't hear {line}")
  }

  first.stop()

  occupant = net.listen("127.0.0.1", port)
  built.expect_no_start(port, options(reach: 1), 1, "can't listen")
  Net.close(occupant)
  expect_cart(reach: 0, "CART 2\nSLOT a 1 1\nWAIT b 1\n")

  built.start(options(reach: 1)).kill()
  built.expect_no_start(port, options(reach: 0), 2, "claim for b ")
  expect_cart(reach: 1, "CART 2\nSLOT b 0 1\nSLOT a 1 1\n")
}
