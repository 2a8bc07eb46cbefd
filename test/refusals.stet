// Runs the built server where it has to refuse: with a bad option, at an address that's in use,
// and with too few file descriptors for another station.
import io
import net
import tasks
import ./support/built { Server, check, read_line }

const max_files = 128
const options: List<Text> = ["--slots", "{max_files}", "--reach", "1"]

fn refuse_bad_options() {
  cases: List<(List<Text>, Text)> = [
    (["--slots", "0", "--reach", "1"], "--slots"),
    (["--slots", "257", "--reach", "1"], "--slots"),
    (["--slots", "6", "--reach", "-1"], "--reach"),
    (["--slots", "6"], "--reach"),
  ]
  for (given, at_fault) in cases {
    built.expect_no_start(built.free_port(), ["--data", "cart"] + given, 2, at_fault)
    check(not io.exists("cart"), "a start with a bad {at_fault} made the folder")
  }
}

// Joins stations until one is turned away, and returns those that got in.
fn fill(server: Server) -> List<net.Conn> {
  var clients = List<net.Conn>()
  for station in 0..max_files {
    began = Clock.monotonic()
    client = server.send("STATION {station}\n")
    answer = read_line(client)
    if answer == "BYE busy\n" {
      check(Clock.monotonic() - began <= 2s, "BYE busy took over 2 s")
      return clients
    }

    check(answer == "CLAIMS 0\n", "a station was neither let in nor told BYE busy")
    clients.push(client)
  }

  panic("no station was turned away")
}

fn refuse_when_full() {
  server = built.start(options, max_files: max_files)
  built.expect_no_start(server.port, options, 1, "can't listen")

  clients = fill(server)
  check(not clients.is_empty(), "no station was let in")
  for station, client in clients {
    client.add("CLAIM p{station}\n")
    check(
      read_line(client) == "SLOT p{station} {station}\n",
      "a station that got in wasn't served while the server was full",
    )
  }

  // The station that was turned away can have the room that another leaves.
  Net.close(clients[0])
  _ = tasks.sleep(1s)
  refused = server.send("STATION {clients.size}\n")
  check(read_line(refused) == "CLAIMS 0\n", "a station was turned away though another had left")
  server.stop()
}

fn main() {
  refuse_bad_options()
  refuse_when_full()
}
