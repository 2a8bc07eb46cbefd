// What --data keeps through stops, crashes, a failing disk and damaged files.
import random
import tasks
import server/scenarios {
  checkpoint, close, kill, power_loss, read_file_bytes, remove_file, send_sigterm, set_disk_fault,
  wait, write_bytes, write_file,
}
import ../main {
  crowd_station_one, expect_goodbye, expect_no_start, fill_three_slots, join, read_cart, receive,
  restart, saving_options, send, with_saving_server, with_stopped_server,
}

with scenarios

const log_files: List<Text> = ["cart/claims.0", "cart/claims.1"]
const all_files: List<Text> = log_files + ["cart/claims.end", "cart/claims.begun"]

// Replaces the contents of each of these files that's there.
fn damage(paths: [Text], change: fn([u8]) -> List<u8>) {
  for path in paths {
    if read_file_bytes(path) is some(contents) { write_file(path, change(contents)) }
  }
}

// Connects a station again, and returns its listing.
fn rejoin(connection: Str, station: Int) -> Text {
  close(connection)
  send(connection, "STATION {station}\n")
}

// Fills three slots, and kills the server once nut and then the urgent seal are waiting.
fn kill_with_nut_and_urgent_seal() {
  fill_three_slots()
  expect send("s1", "CLAIM nut\n") == "WAIT nut\n"
  expect send("s2", "CLAIM seal URGENT\n") == "WAIT seal\n"
  kill()
}

test "the cart is kept through kills, stops and a change of reach" {
  with_saving_server(() => {
    crowd_station_one()
    expect send("a", "CLAIM seal URGENT\nCLAIM clip\n") == "SLOT seal 2\nWAIT clip\n"
    kill()
    restart()
    expect rejoin("b", 2) == "CLAIMS 1\nSLOT hose 3\n"
    expect rejoin("a", 1) == "CLAIMS 4\nSLOT nut 0\nSLOT bolt 1\nSLOT seal 2\nWAIT clip\n"

    expect send("b", "CLAIM cap\n") == "WAIT cap\n"
    expect send("a", "CLAIM pin\nCLAIM pin URGENT\n") == "WAIT pin\nWAIT pin\n"
    restart()
    expect read_cart()
      == "CART 7\nSLOT nut 0 1\nSLOT bolt 1 1\nSLOT seal 2 1\nSLOT hose 3 2\n"
        + "WAIT clip 1\nWAIT cap 2\nWAIT pin 1 URGENT\n"

    _ = rejoin("a", 1)
    expect send("a", "RELEASE bolt\n") == "RELEASED bolt\nGRANTED clip 1\n"
    kill()
    restart()
    _ = rejoin("a", 1)
    _ = rejoin("b", 2)
    expect send("b", "CLAIM clip\n") == "REFUSED clip taken\n"
    expect send("a", "RELEASE bolt\n") == "REFUSED bolt unknown\n"

    expect_no_start(saving_options(port: 8091), 1, ["another"])
    expect send("b", "LIST\n") == "CLAIMS 2\nSLOT hose 3\nWAIT cap\n"

    send_sigterm()
    expect_no_start(saving_options(slots: 3), 2, ["hose"])
    expect_no_start(saving_options(reach: 0), 2, ["nut", "seal", "hose"])
    restart()
    held = "SLOT nut 0 1\nSLOT clip 1 1\nSLOT seal 2 1\nSLOT hose 3 2\n"
    expect read_cart() == "CART 6\n{held}WAIT cap 2\nWAIT pin 1 URGENT\n"

    restart(reach: 2)
    expect read_cart() == "CART 6\n{held}SLOT cap 4 2\nSLOT pin 5 1\n"
    kill()
    expect_no_start(saving_options(reach: 1), 2, ["cap", "pin"])

    var rng = random.new(7)
    damage(all_files, contents => contents.map(_ => u8(rng.below(256))))
    expect_no_start(saving_options(reach: 2), 1, ["damaged"])
  })
}

test "after a restart, an urgent claim is listed by its age and still goes first" {
  with_saving_server(slots: 3, () => {
    kill_with_nut_and_urgent_seal()
    restart(slots: 3)
    expect read_cart()
      == "CART 5\nSLOT a 0 0\nSLOT b 1 0\nSLOT c 2 0\nWAIT nut 1\nWAIT seal 2 URGENT\n"

    for station in 0..3 { _ = rejoin("s{station}", station) }
    expect send("s0", "RELEASE b\n") == "RELEASED b\n"
    expect (receive("s1"), receive("s2")) == ("", "GRANTED seal 1\n")
  })
}

test "a start with a longer cart gives the new slot to an urgent claim first" {
  with_saving_server(slots: 3, () => {
    kill_with_nut_and_urgent_seal()
    restart(slots: 4, reach: 2)
    expect read_cart() == "CART 5\nSLOT a 0 0\nSLOT b 1 0\nSLOT c 2 0\nSLOT seal 3 2\nWAIT nut 1\n"
  })
}

test "a damaged folder is refused at every start, and never taken for an empty cart" {
  with_saving_server(() => {
    crowd_station_one()
    if each(true, false) { kill() } else { send_sigterm() }

    match each(0..4) {
      0 => damage(all_files, _ => [])
      1 => damage(all_files, contents => contents.map(_ => u8(0)))
      2 => for path in log_files { remove_file(path) }
      // This is in the very last record, which was saved whole.
      else => damage(log_files, contents => contents.replace("nut", "nat"))
    }

    for _ in 0..2 { expect_no_start(saving_options(), 1, ["damaged"]) }
  })
}

test "a last write that a crash cut short is left out whole" {
  with_saving_server(() => {
    crowd_station_one()
    before = read_cart()
    _ = send("a", "CLAIM seal URGENT\n")
    kill()
    damage(log_files, contents => copy contents[..contents.find_bytes("seal") else contents.size])

    restart()
    expect read_cart() == before
  })
}

test "the server doesn't start on a folder that it can't make or write" {
  with_stopped_server(() => {
    if each(true, false) {
      write_file("cart", "a file")
    } else {
      restart()
      send_sigterm()
      set_disk_fault(each(:full, :error), checks_next_run: false)
    }

    expect_no_start(saving_options(), 1, ["cart"])
  })
}

test "nobody hears of a change until it's on disk" {
  with_saving_server(() => {
    crowd_station_one()
    join("c", 4)
    set_disk_fault(:slow(20s))
    expect send("a", "CLAIM seal URGENT\n") == ""
    expect receive("b") == ""
    expect send("c", "CLAIM seal\n") == ""
    expect send("checker", "CART\n") == ""
    expect send("joiner", "STATION 5\n") == ""

    wait(20s)
    expect receive("a") == "SLOT seal 2\n"
    expect receive("b") == "MOVED hose 2 3\n"
    expect receive("c") == "REFUSED seal taken\n"
    expect receive("checker").contains("SLOT seal 2 1\nSLOT hose 3 2\n")
    expect receive("joiner") == "CLAIMS 0\n"
  })
}

test "a saved answer isn't held back by the commands that were sent with it" {
  with_saving_server(() => {
    join("a", 0)
    set_disk_fault(:slow(700ms))
    expect send("a", "CLAIM bolt\nCLAIM nut\nCLAIM clip\n") == "SLOT bolt 0\n"
  })
}

test "if a save fails, nobody hears of the change, and the server exits with 1" {
  with_saving_server(() => {
    crowd_station_one()
    since = checkpoint()
    set_disk_fault(each(:full, :error), checks_next_run: false)
    expect write_bytes("a", "CLAIM seal URGENT\n", 1m).bytes() == ""
    expect receive("b") == ""
    expect since.exit_codes() == [1]
    expect since.was_logged("can't save the claims")

    set_disk_fault(:ok)
    restart()
    expect read_cart() == "CART 3\nSLOT nut 0 1\nSLOT bolt 1 1\nSLOT hose 2 2\n"
  })
}

test "a shutdown while a change is being saved still says goodbye" {
  with_saving_server(() => {
    crowd_station_one()
    set_disk_fault(:slow(1500ms))
    expect send("a", "CLAIM seal URGENT\n") == ""
    since = checkpoint()
    send_sigterm()
    expect since.exit_codes() == [0]
    expect_goodbye("a", "", "SLOT seal 2\nBYE stopping\n")
    expect_goodbye("b", "", "MOVED hose 2 3\nBYE stopping\n")
  })
}

test "a shutdown that can't wait for the disk tells nobody of the change" {
  with_saving_server(() => {
    crowd_station_one()
    set_disk_fault(:slow(6s))
    expect send("a", "CLAIM seal URGENT\n") == ""
    since = checkpoint()
    send_sigterm()
    expect since.exit_codes() == [0]
    for name in ["a", "b"] { expect_goodbye(name, "", "") }
  })
}

test "whatever fails, what a station was told stays true, and a command is whole" {
  with_saving_server(() => {
    crowd_station_one()
    _ = send("b", "CLAIM pin\nCLAIM cap\nRELEASE cap\n")
    expect send("a", "CLAIM seal URGENT\n") == "WAIT seal\n"
    join("c", 5)

    // The release lets seal bump hose, while another station claims a part.
    steps = [("b", "RELEASE pin\n"), ("a", ""), ("c", "CLAIM clip\n")]
    heard = simulate(() => tasks.map(steps, ((name, line)) => send(name, line)))
    power_loss()
    restart()

    after = read_cart().lines()[1..].filter(line => line != "SLOT clip 5 5").join(", ")
    if after != "SLOT nut 0 1, SLOT bolt 1 1, SLOT seal 2 1, SLOT hose 3 2" {
      expect after == "SLOT nut 0 1, SLOT bolt 1 1, SLOT hose 2 2, SLOT pin 3 2, WAIT seal 1 URGENT"
      expect not heard[0].contains("RELEASED") and not heard[1].contains("GRANTED")
    }

    if heard[2].contains("SLOT") { expect rejoin("c", 5) == "CLAIMS 1\nSLOT clip 5\n" }
  })
}

test "whatever fails during the very first start, the next one works" {
  with_stopped_server(() => {
    simulate(() => restart())
    power_loss()
    restart()
    expect read_cart() == "CART 0\n"
  })
}

test "whatever fails during a start with a wider reach, no claim is lost" {
  with_saving_server(() => {
    crowd_station_one()
    expect send("a", "CLAIM clip\nCLAIM cap\n") == "WAIT clip\nWAIT cap\n"
    kill()
    simulate(() => restart(reach: 2))
    power_loss()
    restart(reach: 2)
    expect read_cart()
      == "CART 5\nSLOT nut 0 1\nSLOT bolt 1 1\nSLOT hose 2 2\nSLOT clip 3 1\nSLOT cap 5 1\n"
  })
}

test "the folder doesn't keep growing as parts come and go" {
  with_saving_server(() => {
    crowd_station_one()
    _ = send("a", "CLAIM clip\nCLAIM cap\nCLAIM pin URGENT\nCLAIM clip URGENT\n")
    before = read_cart()

    // These write about 400 KB in all.
    join("c", 5)
    part = "x".repeat(64)
    for _ in 0..20 {
      expect send("c", "CLAIM {part}\nRELEASE {part}\n".repeat(100)).count("RELEASED") == 100
      expect all_files.sum(path => read_file_bytes(path)?.size else 0) < 200 << 10
    }

    power_loss()
    restart()
    expect read_cart() == before
  })
}
