// Kills and restarts the built server with the largest cart: 256 stations, 25,600 waiting claims
// and the longest names.
import io
import ./support/built { Server, check, exchange, read_line, read_to_end }
import ./support/carts { for_each_part }

// Every start is at the same port, which a killed server mustn't leave unusable.
fn start(reach: Int) -> Server {
  options: List<Text> = ["--slots", "256", "--reach", "{reach}", "--data", "cart"]
  began = Clock.monotonic()
  server = built.start(options, port: built.free_port())
  check(Clock.monotonic() - began <= 10s, "the server took over 10 s to start")
  server
}

// Has all stations send this command for each of their parts at once, and waits for the answers.
fn send_for_all(server: Server, command: Str) {
  clients = List.filled_by(carts.largest, station => server.send("STATION {station}\n"))
  _ = exchange(clients, station => for_each_part(command, station))
}

fn folder_size() -> Int { io.list("cart").sum(entry => entry.stat.size) }

fn main() {
  first = start(reach: 0)
  send_for_all(first, "CLAIM")
  full = first.read_cart()
  is_whole = full.starts_with("CART 25856\n") and full.lines().size == 25_857
  check(is_whole, "the largest cart wasn't listed whole")

  first.kill()
  second = start(reach: 64)
  check(second.read_cart() == full, "the cart changed in a restart")

  // This reader stalls while every claim is released.
  stalled = second.send("CART\n")
  beginning = read_line(stalled)
  send_for_all(second, "RELEASE")
  check(beginning + read_to_end(stalled) == full, "a listing wasn't of one moment")

  second.kill()
  third = start(reach: 0)
  check(third.read_cart() == "CART 0\n", "a claim outlasted its release")
  third.stop()
  check(folder_size() <= 200 << 10, "the folder of an empty cart stayed large")
}
