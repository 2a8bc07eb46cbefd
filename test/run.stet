// Runs the built server at its largest: 256 stations at once, each with as many waiting claims as
// it may have, and the longest names.
import ./support/built { check, exchange }
import ./support/carts { for_each_part, part_name }

const size = 256
const reach = 64
const max_waiting = 100
const claims_each = 2 * reach + 1 + max_waiting  // Enough to fill a station's reach and its queue.

fn claim_all(station: Int) -> Text {
  var lines = ""
  for n in 0..claims_each {
    lines.add("CLAIM {part_name(station, n)}{if n % 2 == 0 { " URGENT" } else { "" }}\n")
  }

  lines
}

fn check_full(listings: [Text]) {
  var slots = List<Int>()
  for station, listing in listings {
    for line in listing.lines() {
      ["SLOT", _, number] = line.words().list() else continue
      slot = number.to_int() else panic("a slot isn't a number")
      check(not (reach < (slot - station).floor_mod(size) < size - reach), "a slot is out of reach")
      slots.push(slot)
    }

    check(listing.count("WAIT ") == max_waiting, "a station's queue isn't full")
  }

  check(slots.sorted() == List.filled_by(size, slot => slot), "a slot isn't held just once")
}

fn main() {
  server = built.start(["--slots", "{size}", "--reach", "{reach}"])
  clients = List.filled_by(size, _ => server.send(""))
  _ = exchange(clients, station => "STATION {station}\n")
  _ = exchange(clients, claim_all)
  check_full(exchange(clients, _ => "LIST\n"))

  _ = exchange(clients, station => for_each_part("RELEASE", station, claims_each))
  for listing in exchange(clients, _ => "LIST\n") {
    check(listing == "CLAIMS 0\n", "a claim outlasted its release")
  }

  server.stop()
}
