// These tests run the real main on a simulated network and clock.
import random
import tasks
import server/scenarios {
  checkpoint, close, kill, listen_at, power_loss, read_file_bytes, remove_file, run_command,
  send_sigterm, set_disk_fault, start, wait, write_bytes, write_file,
}
import ./cart { Outcome }
import ./model { Model, Step }

// By default the cart has six slots, and each station reaches three of them.
fn options(slots: Int = 6, reach: Int = 1, port: Int = 8090) -> List<Text> {
  ["--listen", "127.0.0.1:{port}", "--slots", "{slots}", "--reach", "{reach}"]
}

pub fn saving_options(slots: Int = 6, reach: Int = 1, port: Int = 8090) -> List<Text> {
  options(slots, reach, port) + ["--data", "cart"]
}

pub fn with_server(slots: Int = 6, reach: Int = 1, scene: fn()) {
  with_options(options(slots, reach), scene)
}

pub fn with_saving_server(slots: Int = 6, scene: fn()) {
  with_options(saving_options(slots), scene)
}

fn with_options(given: [Text], scene: fn()) {
  scenarios.run(main, settings: given.map(option => option[..]), scene)
}

// The scene begins with an empty disk, and has to start the server itself.
pub fn with_stopped_server(scene: fn()) { scenarios.run(main, autostart: false, scene) }

// Starts a server that saves its claims, after a SIGTERM if one is running.
pub fn restart(slots: Int = 6, reach: Int = 1) { start(saving_options(slots, reach)) }

// Expects a start to end with this code, having named one of `reasons` and never listened.
pub fn expect_no_start(given: [Text], exit_code: Int, reasons: [Str]) {
  ended = run_command(given.join(" "))
  expect (ended.exit_code, ended.stdout) == (exit_code, "")
  expect reasons.any(reason => ended.stderr.contains(reason))
}

// Sends text on the named connection, which stays open, and returns what arrives within a second.
pub fn send(connection: Str, text: Str) -> Text {
  write_bytes(connection, text, 1s).bytes().utf8_lossy()
}

pub fn receive(connection: Str) -> Text { send(connection, "") }

// Connects a station that has no claims yet.
pub fn join(connection: Str, station: Int) {
  expect send(connection, "STATION {station}\n") == "CLAIMS 0\n"
}

pub fn expect_goodbye(connection: Str, text: [u8], goodbye: Str) {
  reply = write_bytes(connection, text, 1s)
  expect reply.bytes() == goodbye
  expect reply.is_closed()
}

// Returns what a new connection gets for CART, which has to close it.
pub fn read_cart() -> Text {
  reply = write_bytes("checker", "CART\n", 1s)
  expect reply.is_closed()
  close("checker")
  reply.bytes().utf8_lossy()
}

// Fills slots 0, 1 and 2, which are all that station 1 reaches. Station 2's hose is in slot 2, and
// could move to slot 3.
pub fn crowd_station_one() {
  join("a", 1)
  join("b", 2)
  expect send("b", "CLAIM hose\n") == "SLOT hose 2\n"
  expect send("a", "CLAIM bolt\nCLAIM nut\n") == "SLOT bolt 1\nSLOT nut 0\n"
}

// Connects the three stations of a cart with three slots, and has station 0 take them all.
pub fn fill_three_slots() {
  for station in 0..3 { join("s{station}", station) }
  expect send("s0", "CLAIM a\nCLAIM b\nCLAIM c\n") == "SLOT a 0\nSLOT b 1\nSLOT c 2\n"
}

// The next three functions write README.md's lines again, so as not to depend on protocol.stet.
fn expected_cart(model: Model) -> Text {
  var lines = "CART {model.entries.size}\n"
  for entry in model.entries.sorted_by(entry => entry.slot else model.size) {
    wanted = entry.wanted
    lines.add(match entry.slot {
      some(slot) => "SLOT {wanted.part} {slot} {wanted.station}\n"
      none if wanted.is_urgent => "WAIT {wanted.part} {wanted.station} URGENT\n"
      none => "WAIT {wanted.part} {wanted.station}\n"
    })
  }

  lines
}

fn expected_listing(model: Model, station: Int) -> Text {
  own = model.entries.filter(entry => entry.wanted.station == station)
  var lines = "CLAIMS {own.size}\n"
  for entry in own.sorted_by(entry => entry.slot else model.size) {
    part = entry.wanted.part
    lines.add(if entry.slot is some(slot) { "SLOT {part} {slot}\n" } else { "WAIT {part}\n" })
  }

  lines
}

// What each of the six stations should hear when `asker` sends a command about `part`.
fn expected_lines(asker: Int, part: Str, outcome: Outcome) -> List<Text> {
  var heard = List<Text>.filled(6, "")
  heard[asker] = match outcome.answer {
    :slot(slot) => "SLOT {part} {slot}\n"
    :wait => "WAIT {part}\n"
    :released => "RELEASED {part}\n"
    :refused(why) => "REFUSED {part} {why.name}\n"
  }

  for notice in outcome.notices {
    match notice {
      :granted(served, slot) => heard[served.station].add("GRANTED {served.part} {slot}\n")
      :moved(move) => heard[move.held.station].add("MOVED {move.held.part} {move.from} {move.to}\n")
    }
  }

  heard
}

// Takes random steps on the server and the model, while stations leave and come back. Returns all
// that was heard. If the server saves its claims, it's also stopped and started now and then.
fn compare_with_model(seed: u64, restarts: Bool = false) -> Text {
  var model = Model { size: 6, reach: 1 }, rng = random.new(seed)
  var is_connected = [false; 6], all_heard = ""
  for _ in 0..60 {
    step = model.random_step(edit rng)
    (asker, part, line) = match step {
      :submit(wanted) => (
        wanted.station,
        wanted.part,
        "CLAIM {wanted.part}{if wanted.is_urgent { " URGENT" } else { "" }}\n",
      )
      :release(station, part) => (station, part, "RELEASE {part}\n")
    }

    if not is_connected[asker] {
      expect send("s{asker}", "STATION {asker}\n") == expected_listing(model, asker)
      is_connected[asker] = true
    }

    expected = expected_lines(asker, part, model.apply(step))
    expect send("s{asker}", line) == expected[asker]
    for other in 0..6 {
      if other != asker and is_connected[other] { expect receive("s{other}") == expected[other] }
    }

    all_heard.add(expected.join(""))
    if rng.below(6) == 0 {
      close("s{asker}")
      is_connected[asker] = false
      expect read_cart() == expected_cart(model)
    }

    if restarts and rng.below(10) == 0 {
      for station, was_connected in is_connected {
        if was_connected { close("s{station}") }
      }

      is_connected = [false; 6]
      restart_with_model(edit model, edit rng)
    }
  }

  all_heard
}

// Ends the server in one of three ways, and starts it with another reach if its claims fit that.
// In between, a start with any size and reach fails, which leaves the model as it is.
fn restart_with_model(edit model: Model, edit rng: random.Rng) {
  match rng.below(3) {
    0 => kill()
    1 => power_loss()
    else => send_sigterm()
  }

  fail_to_listen(model, slots: 5 + rng.below(4), reach: rng.below(4))

  reach = rng.below(3)
  misfits = model.misfits(6, reach)
  if misfits.is_empty() {
    _ = model.resize(6, reach)
  } else {
    expect_no_start(saving_options(reach: reach), 2, misfits.map(part => part[..]))
  }

  restart(reach: model.reach)
  expect read_cart() == expected_cart(model)
}

const taken_port = 8092

// A claim that doesn't fit is reported before the address is tried.
fn fail_to_listen(model: Model, slots: Int, reach: Int) {
  given = saving_options(slots, reach, taken_port)
  misfits = model.misfits(slots, reach)
  if misfits.is_empty() {
    expect_no_start(given, 1, ["can't listen"])
  } else {
    expect_no_start(given, 2, misfits.map(part => part[..]))
  }
}

test "each station hears just what the model says" (seed: u64) with scenarios {
  with_server(() => { _ = compare_with_model(seed) })
}

test "the steps against the model lead to both kinds of notice" with scenarios {
  with_server(() => {
    heard = compare_with_model(1)
    expect heard.contains("GRANTED ") and heard.contains("MOVED ")
  })
}

test "through restarts, each station hears just what the model says" (seed: u64) with scenarios {
  with_saving_server(() => {
    listen_at("occupant", taken_port)
    _ = compare_with_model(seed, restarts: true)
  })
}
