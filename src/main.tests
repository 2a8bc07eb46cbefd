// The helpers that the scenes in scenes/ share. A scene runs the real main on a simulated network,
// disk and clock. They're in this file since no other test module can name `main`.
import server/scenarios { close, run_command, start, write_bytes }

// By default the cart has six slots, and each station reaches three of them.
fn options(slots: Int = 6, reach: Int = 1, port: Int = 8090) -> List<Text> {
  ["--listen", "127.0.0.1:{port}", "--slots", "{slots}", "--reach", "{reach}"]
}

pub fn saving_options(slots: Int = 6, reach: Int = 1, port: Int = 8090) -> List<Text> {
  options(slots, reach, port) + ["--data", "cart"]
}

pub fn with_server(slots: Int = 6, reach: Int = 1, scene: fn()) {
  with_options(options(slots, reach), scene)
}

pub fn with_saving_server(slots: Int = 6, scene: fn()) {
  with_options(saving_options(slots), scene)
}

fn with_options(given: [Text], scene: fn()) {
  scenarios.run(main, settings: given.map(option => option[..]), scene)
}

// The scene begins with an empty disk, and has to start the server itself.
pub fn with_stopped_server(scene: fn()) { scenarios.run(main, autostart: false, scene) }

// Starts a server that saves its claims, after a SIGTERM if one is running.
pub fn restart(slots: Int = 6, reach: Int = 1) { start(saving_options(slots, reach)) }

// Expects a start to end with this code, having named one of `reasons` and never listened.
pub fn expect_no_start(given: [Text], exit_code: Int, reasons: [Str]) {
  ended = run_command(given.join(" "))
  expect (ended.exit_code, ended.stdout) == (exit_code, "")
  expect reasons.any(reason => ended.stderr.contains(reason))
}

// Sends text on the named connection, which stays open, and returns what arrives within a second.
pub fn send(connection: Str, text: Str) -> Text {
  write_bytes(connection, text, 1s).bytes().utf8_lossy()
}

pub fn receive(connection: Str) -> Text { send(connection, "") }

// Connects a station that has no claims yet.
pub fn join(connection: Str, station: Int) {
  expect send(connection, "STATION {station}\n") == "CLAIMS 0\n"
}

pub fn expect_goodbye(connection: Str, text: [u8], goodbye: Str) {
  reply = write_bytes(connection, text, 1s)
  expect reply.bytes() == goodbye
  expect reply.is_closed()
}

// Returns what a new connection gets for CART, which has to close it.
pub fn read_cart() -> Text {
  reply = write_bytes("checker", "CART\n", 1s)
  expect reply.is_closed()
  close("checker")
  reply.bytes().utf8_lossy()
}

// Fills slots 0, 1 and 2, which are all that station 1 reaches. Station 2's hose is in slot 2, and
// could move to slot 3.
pub fn crowd_station_one() {
  join("a", 1)
  join("b", 2)
  expect send("b", "CLAIM hose\n") == "SLOT hose 2\n"
  expect send("a", "CLAIM bolt\nCLAIM nut\n") == "SLOT bolt 1\nSLOT nut 0\n"
}

// Connects the three stations of a cart with three slots, and has station 0 take them all.
pub fn fill_three_slots() {
  for station in 0..3 { join("s{station}", station) }
  expect send("s0", "CLAIM a\nCLAIM b\nCLAIM c\n") == "SLOT a 0\nSLOT b 1\nSLOT c 2\n"
}
