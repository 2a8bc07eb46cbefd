// Starts the built server and talks to it, for the scripts. The program's path is in PROGRAM, and
// a free port in PORT.
import exec
import net
import settings
import system

// README.md suggests this many open files.
const suggested_files = 512

pub type Server { pub child: exec.Child, pub port: net.Port }

pub fn check(holds: Bool, otherwise: Str) {
  if not holds { panic("{otherwise}") }
}

fn program() -> system.Setting { Env.get("PROGRAM") else panic("PROGRAM isn't set") }

pub fn free_port() -> net.Port { settings.port("PORT") else panic("PORT isn't set") }

// Returns as soon as the server says that it's listening. With no `port`, the system chooses one.
pub fn start(
  options: [Text],
  variables: [exec.EnvVar] = [],
  port: net.Port? = none,
  max_files: Int = suggested_files,
) -> Server {
  command = exec.any_program(program(), ["--listen", "127.0.0.1:{port?.number() else 0}"] + options)
  :started(child) = exec.start(command, exec.Start {
    output: :pipe,
    error: :inherit,
    settings: variables,
    limits: [exec.ResourceLimit { resource: :files, soft: max_files, hard: max_files }],
  }) else panic("the server didn't start")

  line = Exec.stream(child, :output)?.next() else panic("the server didn't start")
  number = line.trim().cut_last(':').1?.to_int() else panic("the server named no port")
  named = net.Port.of(number) else panic("the server named no port")
  check(port is none or port == named, "the server is listening at another port")
  Server { child, port: named }
}

// Expects a start at this port to end with this code, having given this reason and never listened.
pub fn expect_no_start(port: net.Port, options: [Text], exit_code: Int, reason: Str) {
  command = exec.any_program(program(), ["--listen", "127.0.0.1:{port}"] + options)
  ended = exec.run(command, timeout: 10s)
  complaint = ended.error.utf8_lossy()
  check(
    ended.status == :exited(exit_code)
      and ended.unchecked_output.is_empty()
      and complaint.contains(reason),
    "a start should have exited with {exit_code} for {reason}, but said: {complaint}",
  )
}

pub fn Server.stop(self) {
  check(exec.stop(@child, :term, 5s) is :exited(0), "the server didn't exit with 0 within 5 s")
}

pub fn Server.kill(self) { _ = exec.stop(@child, :kill, 10s) }

// Sends these lines on a new connection.
pub fn Server.send(self, lines: Str) -> net.Conn {
  client = net.connect("127.0.0.1", @port)
  client.add(lines.bytes)
  client
}

pub fn Server.read_cart(self) -> Text { read_to_end(@send("CART\n")) }

// Nobody claims this part, so the refusal shows that every earlier command has been answered,
// however many lines those led to.
const last_command = "RELEASE end\n"
const last_answer = "REFUSED end unknown\n"

// Sends every station's commands before reading any answers, so that they compete. Returns all that
// each heard meanwhile. `commands` is given each client's index.
pub fn exchange(clients: [net.Conn], commands: fn(Int) -> Text) -> List<Text> {
  for station, client in clients { client.add((commands(station) + last_command).bytes) }

  clients.map(client => {
    var heard = ""
    while not heard.contains(last_answer) {
      heard.add((client.next() else panic("a connection was closed")).utf8_lossy())
    }

    heard.replace(last_answer, "")
  })
}

// Reads one line, and nothing after it.
pub fn read_line(client: net.Conn) -> Text {
  var line = List<u8>()
  while not line.ends_with("\n") {
    check(Net.read(client, edit line, 1) is :ok(_), "a connection ended before a whole line")
  }

  line.utf8_lossy()
}

// Reads this many bytes, or fewer if the connection ends.
pub fn read_bytes(client: net.Conn, size: Int) -> Text {
  var heard = List<u8>()
  while heard.size < size and Net.read(client, edit heard, size - heard.size) is :ok(_) {}

  heard.utf8_lossy()
}

// Reads until the server closes the connection, which it mustn't do with a reset.
pub fn read_to_end(client: net.Conn) -> Text {
  var heard = List<u8>()
  loop {
    match Net.read(client, edit heard, 64 << 10) {
      :ok(_) => {}
      :closed => return heard.utf8_lossy()
      else => panic("a connection was reset, after {heard.size} more bytes")
    }
  }
}
