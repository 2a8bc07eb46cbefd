// Runs the built server at its largest: 256 stations at once, each with as many waiting claims as
// it may have, and the longest names. The program's path is in PROGRAM, and a free port in PORT.
import exec
import net
import settings

const size = 256
const reach = 64
const max_waiting = 100
const claims_each = 2 * reach + 1 + max_waiting  // Enough to fill a station's reach and its line.

// A command whose answer shows that all the earlier ones have been answered.
const last_command = "RELEASE end\n"
const last_answer = "REFUSED end unknown\n"

fn part_name(station: Int, n: Int) -> Text { "{station}-{n}".pad_start(64, 'x') }

// Sends every station's commands before reading any answers, so that they compete.
fn exchange(clients: [net.Conn], commands: fn(Int) -> Text) -> List<Text> {
  for station, client in clients { client.add((commands(station) + last_command).bytes) }

  clients.map(client => {
    var heard = ""
    while not heard.contains(last_answer) {
      heard.add((client.next() else panic("a connection was closed")).utf8_lossy())
    }

    heard
  })
}

fn claim_all(station: Int) -> Text {
  var lines = ""
  for n in 0..claims_each {
    lines.add("CLAIM {part_name(station, n)}{if n % 2 == 0 { " URGENT" } else { "" }}\n")
  }

  lines
}

fn release_all(station: Int) -> Text {
  List.filled_by(claims_each, n => "RELEASE {part_name(station, n)}\n").join("")
}

fn check_full(listings: [Text]) {
  var slots = List<Int>()
  for station, listing in listings {
    for line in listing.lines() {
      ["SLOT", _, number] = line.words().list() else continue
      slot = number.to_int() else panic("a slot isn't a number")
      if reach < (slot - station).floor_mod(size) < size - reach { panic("a slot is out of reach") }
      slots.push(slot)
    }

    if listing.count("WAIT ") != max_waiting { panic("a station's line isn't full") }
  }

  if slots.sorted() != List.filled_by(size, slot => slot) { panic("a slot isn't held just once") }
}

fn main() {
  program = Env.get("PROGRAM") else panic("PROGRAM isn't set")
  port = settings.port("PORT") else panic("PORT isn't set")
  arguments = ["--listen", "127.0.0.1:{port}", "--slots", "{size}", "--reach", "{reach}"]
  :started(server) = exec.start(exec.any_program(program, arguments), exec.Start {
    output: :pipe,
    error: :inherit,
  }) else panic("the server didn't start")

  if Exec.stream(server, :output)?.next() is none { panic("the server didn't start") }

  var clients = List<net.Conn>()
  for _ in 0..size { clients.push(net.connect("127.0.0.1", port)) }

  _ = exchange(clients, station => "STATION {station}\n")
  _ = exchange(clients, claim_all)
  check_full(exchange(clients, _ => "LIST\n"))

  _ = exchange(clients, release_all)
  for listing in exchange(clients, _ => "LIST\n") {
    if listing != "CLAIMS 0\n{last_answer}" { panic("a claim outlasted its release") }
  }

  if exec.stop(server, :term, 10s) is not :exited(0) { panic("the server didn't stop cleanly") }
}
