// Kills and restarts the built server with the largest cart: 256 stations, 25,600 waiting claims
// and the longest names. The program's path is in PROGRAM, and a free port in PORT.
import exec
import io
import net
import settings

const size = 256
const claims_each = 101  // One for the station's own slot, and a full line.

fn part_name(station: Int, n: Int) -> Text { "{station}-{n}".pad_start(64, 'x') }

fn start(port: net.Port, reach: Int) -> exec.Child {
  program = Env.get("PROGRAM") else panic("PROGRAM isn't set")
  arguments = [
    "--listen",
    "127.0.0.1:{port}",
    "--slots",
    "{size}",
    "--reach",
    "{reach}",
    "--data",
    "cart",
  ]
  began = Clock.monotonic()
  :started(server) = exec.start(exec.any_program(program, arguments), exec.Start {
    output: :pipe,
    error: :inherit,
  }) else panic("the server didn't start")

  if Exec.stream(server, :output)?.next() is none { panic("the server didn't start") }
  if Clock.monotonic() - began > 10s { panic("the server took over 10 s to start") }
  server
}

// Has all stations send this command for each of their parts at once, and waits for the answers.
fn send_for_all(port: net.Port, command: Str) {
  var clients = List<net.Conn>()
  for station in 0..size {
    client = net.connect("127.0.0.1", port)
    lines = List.filled_by(claims_each, n => "{command} {part_name(station, n)}\n").join("")
    client.add("STATION {station}\n{lines}RELEASE end\n".bytes)
    clients.push(client)
  }

  for client in clients {
    var heard = ""
    while not heard.contains("REFUSED end unknown\n") {
      heard.add((client.next() else panic("a connection was closed")).utf8_lossy())
    }
  }
}

fn ask_for_cart(port: net.Port) -> net.Conn {
  client = net.connect("127.0.0.1", port)
  client.add("CART\n".bytes)
  client
}

fn read_to_end(client: net.Conn) -> Text {
  var heard = ""
  while client.next() is some(piece) { heard.add(piece.utf8_lossy()) }

  heard
}

fn folder_size() -> Int { io.list("cart").sum(entry => entry.stat.size) }

fn main() {
  port = settings.port("PORT") else panic("PORT isn't set")
  first = start(port, reach: 0)
  send_for_all(port, "CLAIM")
  full = read_to_end(ask_for_cart(port))
  if not full.starts_with("CART 25856\n") or full.lines().size != 25_857 {
    panic("the largest cart wasn't listed whole")
  }

  _ = exec.stop(first, :kill, 10s)
  second = start(port, reach: 64)
  if read_to_end(ask_for_cart(port)) != full { panic("the cart changed in a restart") }

  // This reader stalls while every claim is released.
  stalled = ask_for_cart(port)
  beginning = (stalled.next() else panic("a connection was closed")).utf8_lossy()
  send_for_all(port, "RELEASE")
  if beginning + read_to_end(stalled) != full { panic("a listing wasn't of one moment") }

  _ = exec.stop(second, :kill, 10s)
  third = start(port, reach: 0)
  if read_to_end(ask_for_cart(port)) != "CART 0\n" { panic("a claim outlasted its release") }
  if exec.stop(third, :term, 10s) is not :exited(0) { panic("the server didn't stop cleanly") }
  if folder_size() > 200 << 10 { panic("the folder of an empty cart stayed large") }
}
