// What a CART reader gets, and how many are served at once.
import tasks
import server/scenarios { set_disk_fault, start, wait, write_bytes }
import ../main {
  crowd_station_one, expect_goodbye, join, read_cart, receive, send, with_saving_server,
  with_server,
}

with scenarios

// Fills the cart until its listing is more than the network holds, and has "slow" ask for that and
// stop reading. Returns the whole listing, and what "slow" has read of it.
fn stall_cart_reader() -> (Text, Text) {
  for station in 0..16 {
    join("s{station}", station)
    claims = List.filled_by(101, n => "CLAIM {(station * 101 + n).zero_pad(64)}\n")
    _ = send("s{station}", claims.join(""))
  }

  whole = read_cart()
  expect whole.lines().size == 1 + 16 * 101
  first = write_bytes("slow", "CART\n", 0s).bytes().utf8_lossy()
  expect first.size < whole.size
  wait(1s)
  (whole, first)
}

test "CART lists the held parts by slot, and then the waiting ones, oldest first" {
  with_server(() => {
    expect read_cart() == "CART 0\n"
    crowd_station_one()
    _ = send("b", "CLAIM pin URGENT\nCLAIM cap\n")
    _ = send("a", "CLAIM seal URGENT\n")
    _ = send("b", "CLAIM clip\n")
    expect read_cart() == """
      CART 7
      SLOT nut 0 1
      SLOT bolt 1 1
      SLOT hose 2 2
      SLOT pin 3 2
      WAIT cap 2
      WAIT seal 1 URGENT
      WAIT clip 2

      """
  })
}

test "CART replaces no station, and a restart without --data empties the cart" {
  with_server(() => {
    join("a", 0)
    expect send("a", "CLAIM bolt\n") == "SLOT bolt 0\n"
    expect read_cart() == "CART 1\nSLOT bolt 0 0\n"
    expect send("a", "LIST\n") == "CLAIMS 1\nSLOT bolt 0\n"

    start([])
    expect read_cart() == "CART 0\n"
  })
}

test "nothing after CART is carried out" {
  with_server(() => {
    expect_goodbye("a", "CART\nSTATION 0\nCLAIM bolt\n", "CART 0\n")
    expect read_cart() == "CART 0\n"
  })
}

test "a CART reader that stalls delays nobody, and gets the cart as it was" {
  with_server(slots: 16, reach: 0, () => {
    (whole, first) = stall_cart_reader()
    last_part = (16 * 101 - 1).zero_pad(64)
    expect send("s15", "RELEASE {last_part}\n") == "RELEASED {last_part}\n"
    wait(9m)
    expect first + receive("slow") == whole
  })
}

test "a CART reader that stalls for over 10 minutes is dropped" {
  with_server(slots: 16, reach: 0, () => {
    (whole, first) = stall_cart_reader()
    wait(11m)
    rest = write_bytes("slow", "", 1s)
    expect rest.is_closed() and first.size + rest.bytes().size < whole.size
  })
}

test "of the CART readers that ask at once, 32 are served, and the rest may try again" {
  with_saving_server(() => {
    // Every reader that's let in waits for this claim to be saved.
    join("a", 0)
    set_disk_fault(:slow(20s))
    expect send("a", "CLAIM bolt\n") == ""
    replies = tasks.map_index(40, i => send("r{i}", "CART\n"))
    expect (replies.count(reply => reply == ""), replies.count(reply => reply == "BYE busy\n"))
      == (32, 8)

    // These leave their ends open.
    wait(20s)
    for i, reply in replies {
      if reply == "" { expect receive("r{i}") == "CART 1\nSLOT bolt 0 0\n" }
    }

    for i in 0..40 {
      expect_goodbye("again{i}", "CART\n", "CART 1\nSLOT bolt 0 0\n")
    }
  })
}
