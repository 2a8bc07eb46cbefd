// Runs the built server where it has to refuse: at an address that's in use, and with too few file
// descriptors for another station.
import net
import ./support/built { Server, check, read_line }

const max_files = 128
const options: List<Text> = ["--slots", "{max_files}", "--reach", "1"]

// Joins stations until one is turned away, and returns those that got in.
fn fill(server: Server) -> List<net.Conn> {
  var clients = List<net.Conn>()
  for station in 0..max_files {
    client = server.send("STATION {station}\n")
    answer = read_line(client)
    if answer == "BYE busy\n" { return clients }
    check(answer == "CLAIMS 0\n", "a station was neither let in nor told BYE busy")
    clients.push(client)
  }

  panic("no station was turned away")
}

fn main() {
  server = built.start(options, max_files: max_files)
  built.expect_no_start(server.port, options, 1, "can't listen")

  clients = fill(server)
  check(not clients.is_empty(), "no station was let in")
  for station, client in clients {
    client.add("CLAIM p{station}\n")
    check(
      read_line(client) == "SLOT p{station} {station}\n",
      "a station that got in wasn't served while the server was full",
    )
  }

  server.stop()
}
