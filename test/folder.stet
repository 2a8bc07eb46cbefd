// Starts the built server on its saved claims with a shorter cart, and then after their folder has
// been renamed, which is how README.md says to begin afresh.
import io
import ./support/built { Server, check, exchange, read_to_end }

const listing = "CART 4\nSLOT b 0 1\nSLOT a 1 1\nSLOT c 2 1\nWAIT d 1\n"

fn start(slots: Int, folder: Str) -> Server {
  built.start(["--slots", "{slots}", "--reach", "1", "--data", folder])
}

fn main() {
  first = start(slots: 6, folder: "cart")
  heard = exchange([first.send("STATION 1\n")], _ => "CLAIM a\nCLAIM b\nCLAIM c\nCLAIM d\n")
  check(heard == ["CLAIMS 0\nSLOT a 1\nSLOT b 0\nSLOT c 2\nWAIT d\n"], "the station heard {heard}")
  first.stop()

  shorter = start(slots: 3, folder: "cart")
  check(shorter.read_cart() == listing, "the claims changed on a shorter cart")
  check(read_to_end(shorter.send("STATION 3\n")) == "BYE bad\n", "a station joined off the cart")
  shorter.stop()

  io.rename("cart", "cart.old")
  fresh = start(slots: 3, folder: "cart")
  check(fresh.read_cart() == "CART 0\n", "the old name didn't give an empty cart")
  fresh.stop()

  renamed = start(slots: 3, folder: "cart.old")
  check(renamed.read_cart() == listing, "the claims didn't go with their folder")
  renamed.stop()
}
