// Runs the built server where it has to refuse: at an address that's in use, and with too few file
// descriptors for another station. The program's path is in PROGRAM, and a free port in PORT.
import exec
import net
import settings

const max_files = 128

// Sends a line, and returns what arrives up to the end of a line.
fn ask(client: net.Conn, line: Str) -> Text {
  client.add("{line}\n".bytes)
  var heard = ""
  while not heard.ends_with("\n") {
    heard.add((client.next() else panic("a connection was closed")).utf8_lossy())
  }

  heard
}

// Joins stations until one is turned away, and returns those that got in.
fn fill(port: net.Port) -> List<net.Conn> {
  var clients = List<net.Conn>()
  for station in 0..max_files {
    client = net.connect("127.0.0.1", port)
    answer = ask(client, "STATION {station}")
    if answer == "BYE busy\n" { return clients }
    if answer != "CLAIMS 0\n" { panic("a station was neither let in nor told BYE busy") }
    clients.push(client)
  }

  panic("no station was turned away")
}

fn main() {
  program = Env.get("PROGRAM") else panic("PROGRAM isn't set")
  port = settings.port("PORT") else panic("PORT isn't set")
  arguments = ["--listen", "127.0.0.1:{port}", "--slots", "{max_files}", "--reach", "1"]
  :started(server) = exec.start(exec.any_program(program, arguments), exec.Start {
    output: :pipe,
    error: :inherit,
    limits: [exec.ResourceLimit { resource: :files, soft: max_files, hard: max_files }],
  }) else panic("the server didn't start")

  if Exec.stream(server, :output)?.next() is none { panic("the server didn't start") }

  second = exec.run(exec.any_program(program, arguments), timeout: 10s)
  if second.status is not :exited(1) { panic("a second server there didn't exit with 1") }

  clients = fill(port)
  if clients.is_empty() { panic("no station was let in") }
  for station, client in clients {
    if ask(client, "CLAIM p{station}") != "SLOT p{station} {station}\n" {
      panic("a station that got in wasn't served while the server was full")
    }
  }

  if exec.stop(server, :term, 10s) is not :exited(0) { panic("the server didn't stop cleanly") }
}
