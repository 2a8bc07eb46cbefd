// Carts of 256 slots with reach 0, where each of the first stations has claimed all that it may,
// with the longest names.
import exec
import net
import ./built { Server }

// How many stations have claimed parts.
pub const middling = 40
pub const largest = 256

const claims_each = 101  // One for the station's own slot, and a full queue.

pub fn part_name(station: Int, n: Int) -> Text { "{station}-{n}".pad_start(64, 'x') }

// A line with this command for each of the station's first `count` parts.
pub fn for_each_part(command: Str, station: Int, count: Int = claims_each) -> Text {
  List.filled_by(count, n => "{command} {part_name(station, n)}\n").join("")
}

pub fn start(station_count: Int, variables: [exec.EnvVar] = []) -> Server {
  server = built.start(["--slots", "256", "--reach", "0"], variables)
  for station in 0..station_count {
    client = server.send("STATION {station}\n{for_each_part("CLAIM", station)}")
    Net.shutdown(client)
    _ = built.read_to_end(client)
  }

  server
}

// What CART should get.
pub fn listing(station_count: Int) -> Text {
  var lines = "CART {station_count * claims_each}\n"
  for station in 0..station_count {
    lines.add("SLOT {part_name(station, 0)} {station} {station}\n")
  }

  for station in 0..station_count {
    for n in 1..claims_each { lines.add("WAIT {part_name(station, n)} {station}\n") }
  }

  lines
}

// Connects a station, and checks the listing that it gets.
pub fn join(server: Server, station_count: Int, station: Int) -> net.Conn {
  client = server.send("STATION {station}\n")
  expect_claims(client, station_count, station)
  client
}

pub fn expect_claims(client: net.Conn, station_count: Int, station: Int) {
  var lines = "CLAIMS 0\n"
  if station < station_count {
    lines = "CLAIMS {claims_each}\nSLOT {part_name(station, 0)} {station}\n"
    for n in 1..claims_each { lines.add("WAIT {part_name(station, n)}\n") }
  }

  heard = built.read_bytes(client, lines.size)
  built.check(heard == lines, "station {station} heard {heard.first_bytes(40)}")
}
