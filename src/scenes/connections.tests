// A station's connection: joining, reconnecting, reading slowly, bad lines, timeouts and shutdown.
import tasks
import server/scenarios { checkpoint, close, send_sigterm, wait, write_bytes }
import ../main { crowd_station_one, expect_goodbye, join, read_cart, receive, send, with_server }

with scenarios

// What a station believes from the lines that it has heard, as sorted lines of a listing.
fn belief(heard: Str) -> List<Text> {
  var by_part = Map<Text, Text>()
  for line in heard.lines() {
    match line.words().list() {
      ["SLOT", part, slot] | ["GRANTED", part, slot] => by_part[part] = "SLOT {part} {slot}"
      ["WAIT", part] => by_part[part] = "WAIT {part}"
      ["MOVED", part, from, to] => {
        expect by_part.get(part) == "SLOT {part} {from}"
        by_part[part] = "SLOT {part} {to}"
      }
      ["RELEASED", part] => by_part.swap_remove(part)
      ["CLAIMS", _] => {}
      else => panic("unexpected line: {line}")
    }
  }

  by_part.values().sorted()
}

// Station 20 claims 20 parts and stops reading. Its neighbors then take turns to fill their whole
// reach with urgent claims, which moves all of those parts, for 1.5 KB of notices in each turn.
// Returns the answers that it did read.
fn flood_deaf_station(turns: Int) -> Text {
  join("deaf", 20)
  join("a", 0)
  join("b", 41)
  answers = send("deaf", List.filled_by(20, n => "CLAIM {n.zero_pad(64)}\n").join(""))

  claims = List.filled_by(41, n => "CLAIM p{n} URGENT\n").join("")
  releases = List.filled_by(41, n => "RELEASE p{n}\n").join("")
  for turn in 0..turns {
    expect send(if turn % 2 == 0 { "a" } else { "b" }, claims + releases).count("SLOT ") == 41
  }

  answers
}

test "a station's claims outlast its connection, and are listed when it joins" {
  with_server(() => {
    join("a", 0)
    join("b", 3)
    _ = send("a", "CLAIM bolt\nCLAIM nut\nCLAIM clip\nCLAIM seal\nCLAIM cap\n")
    _ = send("b", "CLAIM hose\n")
    close("a")

    listing = "CLAIMS 5\nSLOT bolt 0\nSLOT nut 1\nSLOT clip 5\nWAIT seal\nWAIT cap\n"
    expect send("a", "STATION 0\n") == listing
    expect send("a", "LIST\n") == listing
  })
}

test "a claim that's served while its station is away is in the listing" {
  with_server(() => {
    join("a", 0)
    join("b", 1)
    _ = send("a", "CLAIM bolt\nCLAIM nut\n")
    expect send("b", "CLAIM hose\nCLAIM pin\n") == "SLOT hose 2\nWAIT pin\n"
    close("b")

    expect send("a", "RELEASE nut\n") == "RELEASED nut\n"
    expect send("b", "STATION 1\n") == "CLAIMS 2\nSLOT pin 1\nSLOT hose 2\n"
  })
}

test "a station's new connection replaces its old one" {
  with_server(() => {
    join("old", 0)
    join("new", 0)
    expect_goodbye("old", "", "BYE replaced\n")
    expect send("new", "CLAIM bolt\n") == "SLOT bolt 0\n"
  })
}

test "a command that races with a new connection is in its listing, or isn't done" {
  with_server(() => {
    join("old", 0)
    steps = [("new", "STATION 0\n"), ("old", "CLAIM bolt\n")]
    replies = simulate(only: [], () => tasks.map(steps, ((name, line)) => send(name, line)))
    expect send("new", "LIST\n") == replies[0]
  })
}

test "a notice arrives while a line is half sent, and doesn't spoil it" {
  with_server(() => {
    crowd_station_one()
    expect send("b", "RELEASE ho") == ""
    _ = send("a", "CLAIM seal URGENT\n")
    expect receive("b") == "MOVED hose 2 3\n"
    expect send("b", "se\n") == "RELEASED hose\n"
  })
}

test "a station that stops reading is dropped, keeps its slot, and delays nobody" {
  with_server(() => {
    part = "x".repeat(64)
    join("deaf", 2)
    join("a", 1)
    join("b", 4)
    _ = send("deaf", "CLAIM {part}\n")
    _ = send("a", "CLAIM bolt\nCLAIM nut\n")
    _ = send("b", "CLAIM clip\nCLAIM pin\nCLAIM cap\nRELEASE pin\n")

    // Its part is bumped to and fro, until it has more notices than the network holds.
    for _ in 0..500 {
      expect send("a", "CLAIM seal URGENT\nRELEASE seal\n") == "SLOT seal 2\nRELEASED seal\n"
      expect send("b", "CLAIM seal URGENT\nRELEASE seal\n") == "SLOT seal 3\nRELEASED seal\n"
    }

    wait(2m)
    expect write_bytes("deaf", "", 1s).is_closed()
    expect send("again", "STATION 2\n") == "CLAIMS 1\nSLOT {part} 2\n"
  })
}

test "a station that pauses for less than a minute misses nothing" {
  with_server(slots: 100, reach: 20, () => {
    answers = flood_deaf_station(turns: 150)
    wait(40s)
    moves = receive("deaf")
    expect moves.size > 200 << 10
    expect belief(answers + moves) == belief(send("deaf", "LIST\n"))
  })
}

test "a station that falls 256 KB behind hears no gap, and then a goodbye" {
  with_server(slots: 100, reach: 20, () => {
    answers = flood_deaf_station(turns: 230)
    reply = write_bytes("deaf", "", 1s)
    expect reply.is_closed()
    heard = reply.bytes().utf8_lossy()
    moves = heard.strip_suffix("BYE behind\n") else panic("there was no goodbye")
    expect belief(answers + moves).size == 20
    expect send("again", "STATION 20\n").count("SLOT ") == 20
  })
}

test "when stations act at once, what each hears matches the cart" {
  with_server(() => {
    for station in 0..3 { join("s{station}", station) }

    heard = simulate(only: [], () => tasks.map_index(3, i => {
      send("s{i}", "CLAIM a{i}\nCLAIM b{i} URGENT\nCLAIM c{i}\nRELEASE a{i}\nCLAIM d{i} URGENT\n")
    }))

    var slots = List<Text>()
    for i in 0..3 {
      believed = belief(heard[i] + receive("s{i}"))
      expect believed == belief(send("s{i}", "LIST\n"))
      expect believed.size == 3
      for line in believed {
        if line.words().list() is ["SLOT", _, slot] { slots.push(slot) }
      }
    }

    // Between them, these stations reach every slot but 4.
    expect slots.sorted() == ["0", "1", "2", "3", "5"]
  })
}

test "a connection has to begin with a station on the cart, or with CART" {
  with_server(() => {
    line = each(
      "CLAIM bolt",
      "STATION 6",
      "STATION -1",
      "STATION 99999999999999999999",
      "STATION",
      "CART 1",
    )
    expect_goodbye("a", "{line}\nCLAIM nut\n", "BYE bad\n")
  })
}

test "a bad line closes the connection, and nothing after it is done" {
  with_server(() => {
    join("a", 0)
    line = each(
      "",
      "CLAIM",
      "CLAIM a b",
      "CLAIM é",
      "STATION 1",
      "CART",
      "CLAIM {"x".repeat(each(65, 300))}",
    )
    expect_goodbye("a", "{line}\nCLAIM nut\n", "BYE bad\n")

    join("b", 3)
    expect send("b", "CLAIM nut\n") == "SLOT nut 3\n"
  })
}

test "a leading zero and extra white space are allowed, but a word in lower case isn't" {
  with_server(() => {
    expect send("a", "STATION 01\n") == "CLAIMS 0\n"
    expect send("a", "  CLAIM\tbolt  \n") == "SLOT bolt 1\n"
    expect_goodbye("a", "CLAIM nut urgent\n", "BYE bad\n")
    expect read_cart() == "CART 1\nSLOT bolt 1 1\n"
  })
}

test "a station may stay silent, but a stranger may not" {
  with_server(() => {
    join("a", 0)
    expect receive("stranger") == ""
    wait(5m)
    expect_goodbye("stranger", "", "BYE idle\n")
    expect send("a", "CLAIM bolt\n") == "SLOT bolt 0\n"
  })
}

test "a first line or the rest of a line has 60 s to arrive" {
  with_server(() => {
    join("slow", 0)
    join("stalled", 3)
    for name in ["slow", "stalled"] { expect send(name, "CLAIM bo") == "" }
    for name in ["late", "stranger"] { expect receive(name) == "" }

    wait(54s)
    expect send("slow", "lt\n") == "SLOT bolt 0\n"
    join("late", 1)

    wait(6s)
    for name in ["stalled", "stranger"] { expect_goodbye(name, "", "BYE idle\n") }
    join("again", 3)
  })
}

test "a line that's cut off by a lost connection isn't carried out" {
  with_server(() => {
    join("a", 0)
    _ = send("a", "CLAIM bolt\nCLAIM bolt2\nRELEASE bolt")
    close("a")
    wait(1s)
    expect send("a", "STATION 0\n") == "CLAIMS 2\nSLOT bolt 0\nSLOT bolt2 1\n"
  })
}

test "a line may have 256 bytes, and no more" {
  with_server(() => {
    ending = each("\n", "\r\n")
    join("a", 0)
    expect send("a", "CLAIM bolt".pad_end(256) + ending) == "SLOT bolt 0\n"
    expect_goodbye("a", "CLAIM nut".pad_end(257) + ending, "BYE bad\n")
  })
}

test "a name has only printable ASCII, and its case matters" {
  with_server(() => {
    join("a", 0)
    expect send("a", "CLAIM !b~\nCLAIM !B~\nCLAIM URGENT\n")
      == "SLOT !b~ 0\nSLOT !B~ 1\nSLOT URGENT 5\n"
    byte: u8 = each(0, '\r', 0x1b, 0x7f, 0xff)
    expect_goodbye("a", concat(["CLAIM a", [byte], "b\n"]), "BYE bad\n")
  })
}

test "a shutdown says goodbye, and doesn't wait for an idle station" {
  with_server(() => {
    join("a", 0)
    since = checkpoint()
    send_sigterm()
    expect since.exit_codes() == [0]
    expect checkpoint().at - since.at < 1000
    expect_goodbye("a", "", "BYE stopping\n")
  })
}
