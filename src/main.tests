// These tests run the real main on a simulated network and clock.
import random
import tasks
import server/scenarios {
  checkpoint, close, kill, listen_at, power_loss, read_file_bytes, remove_file, run_command,
  send_sigterm, set_disk_fault, start, wait, write_bytes, write_file,
}
import ./cart { Outcome }
import ./model { Model, Step }

// By default the cart has six slots, and each station reaches three of them.
fn options(slots: Int = 6, reach: Int = 1, port: Int = 8090) -> List<Text> {
  ["--listen", "127.0.0.1:{port}", "--slots", "{slots}", "--reach", "{reach}"]
}

pub fn saving_options(slots: Int = 6, reach: Int = 1, port: Int = 8090) -> List<Text> {
  options(slots, reach, port) + ["--data", "cart"]
}

pub fn with_server(slots: Int = 6, reach: Int = 1, scene: fn()) {
  with_options(options(slots, reach), scene)
}

pub fn with_saving_server(slots: Int = 6, scene: fn()) {
  with_options(saving_options(slots), scene)
}

fn with_options(given: [Text], scene: fn()) {
  scenarios.run(main, settings: given.map(option => option[..]), scene)
}

// The scene begins with an empty disk, and has to start the server itself.
pub fn with_stopped_server(scene: fn()) { scenarios.run(main, autostart: false, scene) }

// Starts a server that saves its claims, after a SIGTERM if one is running.
pub fn restart(slots: Int = 6, reach: Int = 1) { start(saving_options(slots, reach)) }

// Expects a start to end with this code, having named one of `reasons` and never listened.
pub fn expect_no_start(given: [Text], exit_code: Int, reasons: [Str]) {
  ended = run_command(given.join(" "))
  expect (ended.exit_code, ended.stdout) == (exit_code, "")
  expect reasons.any(reason => ended.stderr.contains(reason))
}

// Sends text on the named connection, which stays open, and returns what arrives within a second.
pub fn send(connection: Str, text: Str) -> Text {
  write_bytes(connection, text, 1s).bytes().utf8_lossy()
}

pub fn receive(connection: Str) -> Text { send(connection, "") }

// Connects a station that has no claims yet.
pub fn join(connection: Str, station: Int) {
  expect send(connection, "STATION {station}\n") == "CLAIMS 0\n"
}

pub fn expect_goodbye(connection: Str, text: [u8], goodbye: Str) {
  reply = write_bytes(connection, text, 1s)
  expect reply.bytes() == goodbye
  expect reply.is_closed()
}

// Returns what a new connection gets for CART, which has to close it.
pub fn read_cart() -> Text {
  reply = write_bytes("checker", "CART\n", 1s)
  expect reply.is_closed()
  close("checker")
  reply.bytes().utf8_lossy()
}

// Fills slots 0, 1 and 2, which are all that station 1 reaches. Station 2's hose is in slot 2, and
// could move to slot 3.
pub fn crowd_station_one() {
  join("a", 1)
  join("b", 2)
  expect send("b", "CLAIM hose\n") == "SLOT hose 2\n"
  expect send("a", "CLAIM bolt\nCLAIM nut\n") == "SLOT bolt 1\nSLOT nut 0\n"
}

// Connects the three stations of a cart with three slots, and has station 0 take them all.
pub fn fill_three_slots() {
  for station in 0..3 { join("s{station}", station) }
  expect send("s0", "CLAIM a\nCLAIM b\nCLAIM c\n") == "SLOT a 0\nSLOT b 1\nSLOT c 2\n"
}

// The next three functions write README.md's lines again, so as not to depend on protocol.stet.
fn expected_cart(model: Model) -> Text {
  var lines = "CART {model.entries.size}\n"
  for entry in model.entries.sorted_by(entry => entry.slot else model.size) {
    wanted = entry.wanted
    lines.add(match entry.slot {
      some(slot) => "SLOT {wanted.part} {slot} {wanted.station}\n"
      none if wanted.is_urgent => "WAIT {wanted.part} {wanted.station} URGENT\n"
      none => "WAIT {wanted.part} {wanted.station}\n"
    })
  }

  lines
}

fn expected_listing(model: Model, station: Int) -> Text {
  own = model.entries.filter(entry => entry.wanted.station == station)
  var lines = "CLAIMS {own.size}\n"
  for entry in own.sorted_by(entry => entry.slot else model.size) {
    part = entry.wanted.part
    lines.add(if entry.slot is some(slot) { "SLOT {part} {slot}\n" } else { "WAIT {part}\n" })
  }

  lines
}

// What each of the six stations should hear when `asker` sends a command about `part`.
fn expected_lines(asker: Int, part: Str, outcome: Outcome) -> List<Text> {
  var heard = List<Text>.filled(6, "")
  heard[asker] = match outcome.answer {
    :slot(slot) => "SLOT {part} {slot}\n"
    :wait => "WAIT {part}\n"
    :released => "RELEASED {part}\n"
    :refused(why) => "REFUSED {part} {why.name}\n"
  }

  for notice in outcome.notices {
    match notice {
      :granted(served, slot) => heard[served.station].add("GRANTED {served.part} {slot}\n")
      :moved(move) => heard[move.held.station].add("MOVED {move.held.part} {move.from} {move.to}\n")
    }
  }

  heard
}

// Takes random steps on the server and the model, while stations leave and come back. Returns all
// that was heard. If the server saves its claims, it's also stopped and started now and then.
fn compare_with_model(seed: u64, restarts: Bool = false) -> Text {
  var model = Model { size: 6, reach: 1 }, rng = random.new(seed)
  var is_connected = [false; 6], all_heard = ""
  for _ in 0..60 {
    step = model.random_step(edit rng)
    (asker, part, line) = match step {
      :submit(wanted) => (
        wanted.station,
        wanted.part,
        "CLAIM {wanted.part}{if wanted.is_urgent { " URGENT" } else { "" }}\n",
      )
      :release(station, part) => (station, part, "RELEASE {part}\n")
    }

    if not is_connected[asker] {
      expect send("s{asker}", "STATION {asker}\n") == expected_listing(model, asker)
      is_connected[asker] = true
    }

    expected = expected_lines(asker, part, model.apply(step))
    expect send("s{asker}", line) == expected[asker]
    for other in 0..6 {
      if other != asker and is_connected[other] { expect receive("s{other}") == expected[other] }
    }

    all_heard.add(expected.join(""))
    if rng.below(6) == 0 {
      close("s{asker}")
      is_connected[asker] = false
      expect read_cart() == expected_cart(model)
    }

    if restarts and rng.below(10) == 0 {
      for station, was_connected in is_connected {
        if was_connected { close("s{station}") }
      }

      is_connected = [false; 6]
      restart_with_model(edit model, edit rng)
    }
  }

  all_heard
}

// Ends the server in one of three ways, and starts it with another reach if its claims fit that.
// In between, a start with any size and reach fails, which leaves the model as it is.
fn restart_with_model(edit model: Model, edit rng: random.Rng) {
  match rng.below(3) {
    0 => kill()
    1 => power_loss()
    else => send_sigterm()
  }

  fail_to_listen(model, slots: 5 + rng.below(4), reach: rng.below(4))

  reach = rng.below(3)
  misfits = model.misfits(6, reach)
  if misfits.is_empty() {
    _ = model.resize(6, reach)
  } else {
    expect_no_start(saving_options(reach: reach), 2, misfits.map(part => part[..]))
  }

  restart(reach: model.reach)
  expect read_cart() == expected_cart(model)
}

const taken_port = 8092

// A claim that doesn't fit is reported before the address is tried.
fn fail_to_listen(model: Model, slots: Int, reach: Int) {
  given = saving_options(slots, reach, taken_port)
  misfits = model.misfits(slots, reach)
  if misfits.is_empty() {
    expect_no_start(given, 1, ["can't listen"])
  } else {
    expect_no_start(given, 2, misfits.map(part => part[..]))
  }
}

test "each station hears just what the model says" (seed: u64) with scenarios {
  with_server(() => { _ = compare_with_model(seed) })
}

test "the steps against the model lead to both kinds of notice" with scenarios {
  with_server(() => {
    heard = compare_with_model(1)
    expect heard.contains("GRANTED ") and heard.contains("MOVED ")
  })
}

// Connects a station again, and returns its listing.
fn rejoin(connection: Str, station: Int) -> Text {
  close(connection)
  send(connection, "STATION {station}\n")
}

const log_files: List<Text> = ["cart/claims.0", "cart/claims.1"]
const all_files: List<Text> = log_files + ["cart/claims.end", "cart/claims.begun"]

// Replaces the contents of each of these files that's there.
fn damage(paths: [Text], change: fn([u8]) -> List<u8>) {
  for path in paths {
    if read_file_bytes(path) is some(contents) { write_file(path, change(contents)) }
  }
}

test "the cart is kept through kills, stops and a change of reach" with scenarios {
  with_saving_server(() => {
    crowd_station_one()
    expect send("a", "CLAIM seal URGENT\nCLAIM clip\n") == "SLOT seal 2\nWAIT clip\n"
    kill()
    restart()
    expect rejoin("b", 2) == "CLAIMS 1\nSLOT hose 3\n"
    expect rejoin("a", 1) == "CLAIMS 4\nSLOT nut 0\nSLOT bolt 1\nSLOT seal 2\nWAIT clip\n"

    expect send("b", "CLAIM cap\n") == "WAIT cap\n"
    expect send("a", "CLAIM pin\nCLAIM pin URGENT\n") == "WAIT pin\nWAIT pin\n"
    restart()
    expect read_cart()
      == "CART 7\nSLOT nut 0 1\nSLOT bolt 1 1\nSLOT seal 2 1\nSLOT hose 3 2\n"
        + "WAIT clip 1\nWAIT cap 2\nWAIT pin 1 URGENT\n"

    _ = rejoin("a", 1)
    expect send("a", "RELEASE bolt\n") == "RELEASED bolt\nGRANTED clip 1\n"
    kill()
    restart()
    _ = rejoin("a", 1)
    _ = rejoin("b", 2)
    expect send("b", "CLAIM clip\n") == "REFUSED clip taken\n"
    expect send("a", "RELEASE bolt\n") == "REFUSED bolt unknown\n"

    expect_no_start(saving_options(port: 8091), 1, ["another"])
    expect send("b", "LIST\n") == "CLAIMS 2\nSLOT hose 3\nWAIT cap\n"

    send_sigterm()
    expect_no_start(saving_options(slots: 3), 2, ["hose"])
    expect_no_start(saving_options(reach: 0), 2, ["nut", "seal", "hose"])
    restart()
    held = "SLOT nut 0 1\nSLOT clip 1 1\nSLOT seal 2 1\nSLOT hose 3 2\n"
    expect read_cart() == "CART 6\n{held}WAIT cap 2\nWAIT pin 1 URGENT\n"

    restart(reach: 2)
    expect read_cart() == "CART 6\n{held}SLOT cap 4 2\nSLOT pin 5 1\n"
    kill()
    expect_no_start(saving_options(reach: 1), 2, ["cap", "pin"])

    var rng = random.new(7)
    damage(all_files, contents => contents.map(_ => u8(rng.below(256))))
    expect_no_start(saving_options(reach: 2), 1, ["damaged"])
  })
}

// Fills three slots, and kills the server once nut and then the urgent seal are waiting.
fn kill_with_nut_and_urgent_seal() {
  fill_three_slots()
  expect send("s1", "CLAIM nut\n") == "WAIT nut\n"
  expect send("s2", "CLAIM seal URGENT\n") == "WAIT seal\n"
  kill()
}

test "after a restart, an urgent claim is listed by its age and still goes first" with scenarios {
  with_saving_server(slots: 3, () => {
    kill_with_nut_and_urgent_seal()
    restart(slots: 3)
    expect read_cart()
      == "CART 5\nSLOT a 0 0\nSLOT b 1 0\nSLOT c 2 0\nWAIT nut 1\nWAIT seal 2 URGENT\n"

    for station in 0..3 { _ = rejoin("s{station}", station) }
    expect send("s0", "RELEASE b\n") == "RELEASED b\n"
    expect (receive("s1"), receive("s2")) == ("", "GRANTED seal 1\n")
  })
}

test "a start with a longer cart gives the new slot to an urgent claim first" with scenarios {
  with_saving_server(slots: 3, () => {
    kill_with_nut_and_urgent_seal()
    restart(slots: 4, reach: 2)
    expect read_cart() == "CART 5\nSLOT a 0 0\nSLOT b 1 0\nSLOT c 2 0\nSLOT seal 3 2\nWAIT nut 1\n"
  })
}

test "a damaged folder is refused at every start, and never taken for an empty cart"
    with scenarios {
  with_saving_server(() => {
    crowd_station_one()
    if each(true, false) { kill() } else { send_sigterm() }

    match each(0..4) {
      0 => damage(all_files, _ => [])
      1 => damage(all_files, contents => contents.map(_ => u8(0)))
      2 => for path in log_files { remove_file(path) }
      // This is in the very last record, which was saved whole.
      else => damage(log_files, contents => contents.replace("nut", "nat"))
    }

    for _ in 0..2 { expect_no_start(saving_options(), 1, ["damaged"]) }
  })
}

test "a last write that a crash cut short is left out whole" with scenarios {
  with_saving_server(() => {
    crowd_station_one()
    before = read_cart()
    _ = send("a", "CLAIM seal URGENT\n")
    kill()
    damage(log_files, contents => copy contents[..contents.find_bytes("seal") else contents.size])

    restart()
    expect read_cart() == before
  })
}

test "the server doesn't start on a folder that it can't make or write" with scenarios {
  with_stopped_server(() => {
    if each(true, false) {
      write_file("cart", "a file")
    } else {
      restart()
      send_sigterm()
      set_disk_fault(each(:full, :error), checks_next_run: false)
    }

    expect_no_start(saving_options(), 1, ["cart"])
  })
}

test "through restarts, each station hears just what the model says" (seed: u64) with scenarios {
  with_saving_server(() => {
    listen_at("occupant", taken_port)
    _ = compare_with_model(seed, restarts: true)
  })
}

test "nobody hears of a change until it's on disk" with scenarios {
  with_saving_server(() => {
    crowd_station_one()
    join("c", 4)
    set_disk_fault(:slow(20s))
    expect send("a", "CLAIM seal URGENT\n") == ""
    expect receive("b") == ""
    expect send("c", "CLAIM seal\n") == ""
    expect send("checker", "CART\n") == ""
    expect send("joiner", "STATION 5\n") == ""

    wait(20s)
    expect receive("a") == "SLOT seal 2\n"
    expect receive("b") == "MOVED hose 2 3\n"
    expect receive("c") == "REFUSED seal taken\n"
    expect receive("checker").contains("SLOT seal 2 1\nSLOT hose 3 2\n")
    expect receive("joiner") == "CLAIMS 0\n"
  })
}

test "a saved answer isn't held back by the commands that were sent with it" with scenarios {
  with_saving_server(() => {
    join("a", 0)
    set_disk_fault(:slow(700ms))
    expect send("a", "CLAIM bolt\nCLAIM nut\nCLAIM clip\n") == "SLOT bolt 0\n"
  })
}

test "if a save fails, nobody hears of the change, and the server exits with 1" with scenarios {
  with_saving_server(() => {
    crowd_station_one()
    since = checkpoint()
    set_disk_fault(each(:full, :error), checks_next_run: false)
    expect write_bytes("a", "CLAIM seal URGENT\n", 1m).bytes() == ""
    expect receive("b") == ""
    expect since.exit_codes() == [1]
    expect since.was_logged("can't save the claims")

    set_disk_fault(:ok)
    restart()
    expect read_cart() == "CART 3\nSLOT nut 0 1\nSLOT bolt 1 1\nSLOT hose 2 2\n"
  })
}

test "a shutdown while a change is being saved still says goodbye" with scenarios {
  with_saving_server(() => {
    crowd_station_one()
    set_disk_fault(:slow(1500ms))
    expect send("a", "CLAIM seal URGENT\n") == ""
    since = checkpoint()
    send_sigterm()
    expect since.exit_codes() == [0]
    expect_goodbye("a", "", "SLOT seal 2\nBYE stopping\n")
    expect_goodbye("b", "", "MOVED hose 2 3\nBYE stopping\n")
  })
}

test "a shutdown that can't wait for the disk tells nobody of the change" with scenarios {
  with_saving_server(() => {
    crowd_station_one()
    set_disk_fault(:slow(6s))
    expect send("a", "CLAIM seal URGENT\n") == ""
    since = checkpoint()
    send_sigterm()
    expect since.exit_codes() == [0]
    for name in ["a", "b"] { expect_goodbye(name, "", "") }
  })
}

test "whatever fails, what a station was told stays true, and a command is whole" with scenarios {
  with_saving_server(() => {
    crowd_station_one()
    _ = send("b", "CLAIM pin\nCLAIM cap\nRELEASE cap\n")
    expect send("a", "CLAIM seal URGENT\n") == "WAIT seal\n"
    join("c", 5)

    // The release lets seal bump hose, while another station claims a part.
    steps = [("b", "RELEASE pin\n"), ("a", ""), ("c", "CLAIM clip\n")]
    heard = simulate(() => tasks.map(steps, ((name, line)) => send(name, line)))
    power_loss()
    restart()

    after = read_cart().lines()[1..].filter(line => line != "SLOT clip 5 5").join(", ")
    if after != "SLOT nut 0 1, SLOT bolt 1 1, SLOT seal 2 1, SLOT hose 3 2" {
      expect after == "SLOT nut 0 1, SLOT bolt 1 1, SLOT hose 2 2, SLOT pin 3 2, WAIT seal 1 URGENT"
      expect not heard[0].contains("RELEASED") and not heard[1].contains("GRANTED")
    }

    if heard[2].contains("SLOT") { expect rejoin("c", 5) == "CLAIMS 1\nSLOT clip 5\n" }
  })
}

test "whatever fails during the very first start, the next one works" with scenarios {
  with_stopped_server(() => {
    simulate(() => restart())
    power_loss()
    restart()
    expect read_cart() == "CART 0\n"
  })
}

test "whatever fails during a start with a wider reach, no claim is lost" with scenarios {
  with_saving_server(() => {
    crowd_station_one()
    expect send("a", "CLAIM clip\nCLAIM cap\n") == "WAIT clip\nWAIT cap\n"
    kill()
    simulate(() => restart(reach: 2))
    power_loss()
    restart(reach: 2)
    expect read_cart()
      == "CART 5\nSLOT nut 0 1\nSLOT bolt 1 1\nSLOT hose 2 2\nSLOT clip 3 1\nSLOT cap 5 1\n"
  })
}

test "the folder doesn't keep growing as parts come and go" with scenarios {
  with_saving_server(() => {
    crowd_station_one()
    _ = send("a", "CLAIM clip\nCLAIM cap\nCLAIM pin URGENT\nCLAIM clip URGENT\n")
    before = read_cart()

    // These write about 400 KB in all.
    join("c", 5)
    part = "x".repeat(64)
    for _ in 0..20 {
      expect send("c", "CLAIM {part}\nRELEASE {part}\n".repeat(100)).count("RELEASED") == 100
      expect all_files.sum(path => read_file_bytes(path)?.size else 0) < 200 << 10
    }

    power_loss()
    restart()
    expect read_cart() == before
  })
}
