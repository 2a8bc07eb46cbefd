// Checks that CART readers of the built server leave room for its stations, with 512 open files.
import net
import tasks
import ./support/built { check, read_line, read_to_end }
import ./support/carts

fn stall_a_hundred_readers() {
  server = carts.start(carts.largest)
  stations = List.filled_by(255, station => carts.join(server, carts.largest, station))
  var readers = List<net.Conn>(), first_lines = List<Text>()
  for _ in 0..100 {
    reader = server.send("CART\n")
    first_lines.push(read_line(reader))
    readers.push(reader)
  }

  _last_station = carts.join(server, carts.largest, 255)
  for n, line in first_lines {
    check(line == if n < 32 { "CART 25856\n" } else { "BYE busy\n" }, "reader {n} heard {line}")
  }

  for reader in readers[32..] {
    check(read_to_end(reader) == "", "something followed BYE busy")
  }

  // The first reader finishes, and leaves its end open.
  heard = first_lines[0] + read_to_end(readers[0])
  check(heard == carts.listing(carts.largest), "the listing is wrong")
  _ = tasks.sleep(5s)
  newcomer = server.send("CART\n")
  check(read_line(newcomer) == "CART 25856\n", "a reader that had finished still counted")
  check(read_to_end(server.send("CART\n")) == "BYE busy\n", "a 33rd reader was served")

  // The second hangs up.
  Net.close(readers[1])
  _ = tasks.sleep(200ms)
  another = server.send("CART\n")
  check(read_line(another) == "CART 25856\n", "a reader that had left still counted")

  server.stop()
  for station in stations {
    check(read_to_end(station) == "BYE stopping\n", "a station was lost")
  }
}

fn read_a_hundred_times() {
  server = carts.start(0)
  for n in 0..100 {
    check(read_to_end(server.send("CART\n")) == "CART 0\n", "reader {n} wasn't served")
  }

  server.stop()
}

fn main() {
  stall_a_hundred_readers()
  read_a_hundred_times()
}
