// The rules for slots, as stations hear them: claims, releases, bumps and who goes first.
import tasks
import server/scenarios
import ../main { crowd_station_one, fill_three_slots, join, read_cart, receive, send, with_server }

with scenarios

// Fills the cart. Station 4's cap then waits, and after it station 1's urgent seal.
fn queue_cap_and_urgent_seal() {
  crowd_station_one()
  join("c", 4)
  expect send("c", "CLAIM a\nCLAIM b\nCLAIM c\nCLAIM cap\n")
    == "SLOT a 4\nSLOT b 3\nSLOT c 5\nWAIT cap\n"
  expect send("a", "CLAIM seal URGENT\n") == "WAIT seal\n"
}

test "a station gets the slots in its reach, nearest first, and then waits" {
  with_server(() => {
    join("a", 0)
    expect send("a", "CLAIM bolt\nCLAIM nut\r\nCLAIM clip\nCLAIM seal\n")
      == "SLOT bolt 0\nSLOT nut 1\nSLOT clip 5\nWAIT seal\n"
  })
}

test "a claim may be repeated, but only by its own station" {
  with_server(() => {
    join("a", 0)
    join("b", 3)
    _ = send("a", "CLAIM bolt\nCLAIM nut\nCLAIM clip\nCLAIM seal\n")
    expect send("a", "CLAIM nut\nCLAIM seal\n") == "SLOT nut 1\nWAIT seal\n"
    expect send("b", "CLAIM nut\nCLAIM seal\n") == "REFUSED nut taken\nREFUSED seal taken\n"
  })
}

test "a repeat without URGENT leaves a claim urgent, and one with it leaves a part where it is" {
  with_server(slots: 1, reach: 5, () => {
    join("a", 0)
    expect send("a", "CLAIM a\nCLAIM b URGENT\nCLAIM b\nCLAIM a URGENT\n")
      == "SLOT a 0\nWAIT b\nWAIT b\nSLOT a 0\n"
    expect read_cart() == "CART 2\nSLOT a 0 0\nWAIT b 0 URGENT\n"
    expect send("a", "RELEASE a\n") == "RELEASED a\nGRANTED b 0\n"
  })
}

test "of the stations that claim a part at once, one gets it" {
  with_server(() => {
    for station in 0..3 { join("s{station}", station) }
    replies = simulate(only: [], () => tasks.map_index(3, i => send("s{i}", "CLAIM bolt\n")))
    expect replies.count(reply => reply.starts_with("SLOT bolt ")) == 1
    expect replies.count(reply => reply == "REFUSED bolt taken\n") == 2
  })
}

test "a released slot goes to the oldest waiting claim that reaches it" {
  with_server(() => {
    join("a", 0)
    join("b", 1)
    _ = send("a", "CLAIM bolt\nCLAIM nut\nCLAIM clip\n")
    expect send("b", "CLAIM hose\nCLAIM pin\n") == "SLOT hose 2\nWAIT pin\n"
    expect send("a", "CLAIM seal\nCLAIM cap\n") == "WAIT seal\nWAIT cap\n"

    // Only station 0 reaches slot 5.
    expect send("a", "RELEASE clip\n") == "RELEASED clip\nGRANTED seal 5\n"
    expect receive("b") == ""

    // Both reach slot 0, and pin has waited longer than cap.
    expect send("a", "RELEASE bolt\n") == "RELEASED bolt\n"
    expect receive("b") == "GRANTED pin 0\n"
  })
}

test "only its own station releases a part, even one that's waiting" {
  with_server(() => {
    join("a", 0)
    join("b", 3)
    _ = send("a", "CLAIM bolt\nCLAIM nut\nCLAIM clip\nCLAIM seal\n")
    expect send("b", "RELEASE bolt\nRELEASE seal\nRELEASE cap\n")
      == "REFUSED bolt taken\nREFUSED seal taken\nREFUSED cap unknown\n"
    expect send("a", "RELEASE seal\nRELEASE bolt\nRELEASE bolt\n")
      == "RELEASED seal\nRELEASED bolt\nREFUSED bolt unknown\n"
  })
}

test "a claim that races with a release gets the slot, and hears so in order" {
  with_server(() => {
    join("a", 0)
    join("b", 1)
    _ = send("a", "CLAIM bolt\nCLAIM nut\n")
    _ = send("b", "CLAIM hose\n")

    steps = [("a", "RELEASE nut\n"), ("b", "CLAIM pin\n")]
    replies = simulate(only: [], () => tasks.map(steps, ((name, line)) => send(name, line)))
    heard = replies[1] + receive("b")
    expect heard == "SLOT pin 1\n" or heard == "WAIT pin\nGRANTED pin 1\n"
  })
}

test "an urgent claim bumps a part that can move, and a normal claim doesn't" {
  with_server(() => {
    crowd_station_one()
    expect send("a", "CLAIM clip\n") == "WAIT clip\n"
    expect receive("b") == ""

    expect send("a", "CLAIM seal URGENT\n") == "SLOT seal 2\n"
    expect receive("b") == "MOVED hose 2 3\n"
    expect send("b", "LIST\n") == "CLAIMS 1\nSLOT hose 3\n"
  })
}

test "an urgent claim waits while no part can move, and bumps once one can" {
  with_server(() => {
    crowd_station_one()
    expect send("b", "CLAIM pin\n") == "SLOT pin 3\n"
    expect send("a", "CLAIM seal URGENT\n") == "WAIT seal\n"

    expect send("b", "RELEASE pin\n") == "RELEASED pin\nMOVED hose 2 3\n"
    expect receive("a") == "GRANTED seal 2\n"
  })
}

test "a waiting claim can be marked urgent, and keeps its turn" {
  with_server(() => {
    crowd_station_one()
    _ = send("a", "CLAIM clip\nCLAIM seal\n")
    expect send("a", "CLAIM seal URGENT\nCLAIM cap URGENT\n") == "WAIT seal\nWAIT cap\n"
    expect receive("b") == ""

    expect send("a", "RELEASE clip\n") == "RELEASED clip\nGRANTED seal 2\n"
    expect receive("b") == "MOVED hose 2 3\n"
  })
}

test "a freed slot goes to an urgent claim before an older normal one" {
  with_server(slots: 3, () => {
    fill_three_slots()
    expect send("s1", "CLAIM nut\n") == "WAIT nut\n"
    expect send("s2", "CLAIM seal URGENT\n") == "WAIT seal\n"

    expect send("s0", "RELEASE a\n") == "RELEASED a\n"
    expect (receive("s1"), receive("s2")) == ("", "GRANTED seal 0\n")
    expect send("s0", "RELEASE b\n") == "RELEASED b\n"
    expect (receive("s1"), receive("s2")) == ("GRANTED nut 1\n", "")
  })
}

test "a claim that's marked urgent goes before an older normal one" {
  with_server(slots: 3, () => {
    fill_three_slots()
    expect send("s1", "CLAIM nut\n") == "WAIT nut\n"
    expect send("s2", "CLAIM cap\nCLAIM cap URGENT\n") == "WAIT cap\nWAIT cap\n"

    expect send("s0", "RELEASE c\n") == "RELEASED c\n"
    expect receive("s2") == "GRANTED cap 2\n"
    expect send("s1", "LIST\n") == "CLAIMS 1\nWAIT nut\n"
  })
}

test "an urgent claim's age counts from when it was made, not marked" {
  with_server(slots: 3, () => {
    fill_three_slots()
    expect send("s2", "CLAIM cap\n") == "WAIT cap\n"
    expect send("s1", "CLAIM pin URGENT\n") == "WAIT pin\n"
    expect send("s2", "CLAIM cap URGENT\n") == "WAIT cap\n"

    expect send("s0", "RELEASE b\n") == "RELEASED b\n"
    expect (receive("s1"), receive("s2")) == ("", "GRANTED cap 1\n")
    expect send("s0", "RELEASE a\n") == "RELEASED a\n"
    expect (receive("s1"), receive("s2")) == ("GRANTED pin 0\n", "")
  })
}

test "an urgent claim bumps a part into a freed slot before a normal one gets it" {
  with_server(() => {
    queue_cap_and_urgent_seal()
    expect send("c", "RELEASE b\n") == "RELEASED b\n"
    expect receive("b") == "MOVED hose 2 3\n"
    expect receive("a") == "GRANTED seal 2\n"
  })
}

test "an urgent claim that can't use a freed slot holds up no other station" {
  with_server(() => {
    queue_cap_and_urgent_seal()
    expect send("c", "RELEASE a\n") == "RELEASED a\nGRANTED cap 4\n"
    expect receive("b") == ""
    expect send("a", "LIST\n") == "CLAIMS 3\nSLOT nut 0\nSLOT bolt 1\nWAIT seal\n"
  })
}

test "a bump and a claim that race for the last free slot don't both get it" {
  with_server(() => {
    crowd_station_one()
    steps = [("a", "CLAIM seal URGENT\n"), ("b", "CLAIM pin\n")]
    replies = simulate(only: [], () => tasks.map(steps, ((name, line)) => send(name, line)))
    heard = (replies[0] + receive("a"), replies[1] + receive("b"))
    expect heard == ("SLOT seal 2\n", "MOVED hose 2 3\nWAIT pin\n")
      or heard == ("WAIT seal\n", "SLOT pin 3\n")
  })
}
