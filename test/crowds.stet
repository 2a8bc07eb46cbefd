// Checks that CART readers of the built server leave room for its stations, with 512 open files.
import exec { Exec }
import net
import tasks
import ./support/built { Server, check, read_line, read_to_end }
import ./support/carts

fn stall_a_hundred_readers() {
  server = carts.start(carts.largest)
  stations = List.filled_by(255, station => carts.join(server, carts.largest, station))
  var readers = List<net.Conn>(), first_lines = List<Text>()
  for _ in 0..100 {
    reader = server.send("CART\n")
    first_lines.push(read_line(reader))
    readers.push(reader)
  }

  _last_station = carts.join(server, carts.largest, 255)
  for n, line in first_lines {
    check(line == if n < 32 { "CART 25856\n" } else { "BYE busy\n" }, "reader {n} heard {line}")
  }

  for reader in readers[32..] {
    check(read_to_end(reader) == "", "something followed BYE busy")
  }

  // The first reader finishes, and leaves its end open.
  heard = first_lines[0] + read_to_end(readers[0])
  check(heard == carts.listing(carts.largest), "the listing is wrong")
  _ = tasks.sleep(5s)
  newcomer = server.send("CART\n")
  check(read_line(newcomer) == "CART 25856\n", "a reader that had finished still counted")
  check(server.read_cart() == "BYE busy\n", "a 33rd reader was served")

  // The second hangs up.
  Net.close(readers[1])
  _ = tasks.sleep(200ms)
  another = server.send("CART\n")
  check(read_line(another) == "CART 25856\n", "a reader that had left still counted")

  server.stop()
  for station in stations {
    check(read_to_end(station) == "BYE stopping\n", "a station was lost")
  }
}

fn read_a_hundred_times() {
  server = carts.start(0)
  for n in 0..100 {
    check(server.read_cart() == "CART 0\n", "reader {n} wasn't served")
  }

  server.stop()
}

// This listing fits in a reader's own buffer, so it's received even if it's never read.
fn replace_a_reader_that_has_not_read() {
  server = carts.start(10)
  listing = carts.listing(10)
  check(listing.starts_with("CART 1010\n") and listing.size == 72_750, "this is another cart")

  readers = List.filled_by(32, _ => server.send("CART\n"))
  _ = tasks.sleep(5s)
  check(server.read_cart() == listing, "the 33rd reader didn't get the listing")
  for n, reader in readers {
    check(read_to_end(reader) == listing, "reader {n} lost its listing")
  }

  server.stop()
}

type Arrival =
  | in_turn     // Each waits for its first line, and then all of them send a line.
  | at_once     // They and the station are all in the system's queue before the server sees one.
  | speak_late  // They connect before the station does, and send CART after it.

// Whatever the readers do, station 255 gets its listing.
fn join_in_crowd(server: Server, station_count: Int, arrival: Arrival, size: Int) {
  if arrival is :at_once { _ = Exec.signal(server.child, :stop, false) }

  var readers = List<net.Conn>()
  for _ in 0..size {
    reader = server.send(if arrival is :speak_late { "" } else { "CART\n" })
    if arrival is :in_turn {
      _ = read_line(reader)
      for earlier in readers { _ = Net.write(earlier, "LIST\n") }
    }

    readers.push(reader)
  }

  station = server.send("STATION 255\n")
  if arrival is :at_once { _ = Exec.signal(server.child, :cont, false) }
  if arrival is :speak_late {
    for reader in readers { _ = Net.write(reader, "CART\n") }
  }

  carts.expect_claims(station, station_count, 255)
}

// A reader of the empty cart has its listing at once, and one of the largest never does.
fn join_in_every_crowd() {
  for station_count in [0, carts.middling, carts.largest] {
    server = carts.start(station_count)
    _stations = List.filled_by(255, station => carts.join(server, station_count, station))
    for arrival in Arrival.all {
      for size in [40, 65, 70, 100, 300] {
        join_in_crowd(server, station_count, arrival, size)
        _ = tasks.sleep(100ms)
      }
    }

    server.stop()
  }
}

fn main() {
  stall_a_hundred_readers()
  read_a_hundred_times()
  replace_a_reader_that_has_not_read()
  join_in_every_crowd()
}
