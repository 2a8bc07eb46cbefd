// Compares every line that the server sends with what the model in ../model.tests leads to.
import random
import server/scenarios { close, kill, listen_at, power_loss, send_sigterm }
import ../model { Model, Told }
import ../main {
  expect_no_start, read_cart, receive, restart, saving_options, send, with_saving_server,
  with_server,
}

with scenarios

const taken_port = 8092

// The next three functions write README.md's lines again, so as not to depend on protocol.stet.
fn expected_cart_listing(model: Model) -> Text {
  var lines = "CART {model.entries.size}\n"
  for entry in model.entries.sorted_by(entry => entry.slot else model.size) {
    wanted = entry.wanted
    lines.add(match entry.slot {
      some(slot) => "SLOT {wanted.part} {slot} {wanted.station}\n"
      none if wanted.is_urgent => "WAIT {wanted.part} {wanted.station} URGENT\n"
      none => "WAIT {wanted.part} {wanted.station}\n"
    })
  }

  lines
}

fn expected_station_listing(model: Model, station: Int) -> Text {
  own = model.entries.filter(entry => entry.wanted.station == station)
  var lines = "CLAIMS {own.size}\n"
  for entry in own.sorted_by(entry => entry.slot else model.size) {
    part = entry.wanted.part
    lines.add(if entry.slot is some(slot) { "SLOT {part} {slot}\n" } else { "WAIT {part}\n" })
  }

  lines
}

// What each of the six stations should hear when `asker` sends a command about `part`.
fn expected_lines(asker: Int, part: Str, told: Told) -> List<Text> {
  var heard = List<Text>.filled(6, "")
  heard[asker] = match told.answer {
    :slot(slot) => "SLOT {part} {slot}\n"
    :wait => "WAIT {part}\n"
    :released => "RELEASED {part}\n"
    :refused(why) => "REFUSED {part} {why.name}\n"
  }

  for notice in told.notices {
    match notice {
      :granted(served, slot) => heard[served.station].add("GRANTED {served.part} {slot}\n")
      :moved(move) => heard[move.held.station].add("MOVED {move.held.part} {move.from} {move.to}\n")
    }
  }

  heard
}

// Takes random steps on the server and the model, while stations leave and come back. Returns all
// that was heard. If the server saves its claims, it's also stopped and started now and then.
fn compare_with_model(seed: u64, restarts: Bool = false) -> Text {
  var model = Model { size: 6, reach: 1 }, rng = random.new(seed)
  var is_connected = [false; 6], all_heard = ""
  for _ in 0..60 {
    step = model.random_step(edit rng)
    (asker, part, line) = match step {
      :submit(wanted) => (
        wanted.station,
        wanted.part,
        "CLAIM {wanted.part}{if wanted.is_urgent { " URGENT" } else { "" }}\n",
      )
      :release(station, part) => (station, part, "RELEASE {part}\n")
    }

    if not is_connected[asker] {
      expect send("s{asker}", "STATION {asker}\n") == expected_station_listing(model, asker)
      is_connected[asker] = true
    }

    expected = expected_lines(asker, part, model.apply(step))
    expect send("s{asker}", line) == expected[asker]
    for other in 0..6 {
      if other != asker and is_connected[other] { expect receive("s{other}") == expected[other] }
    }

    all_heard.add(expected.join(""))
    if rng.below(6) == 0 {
      close("s{asker}")
      is_connected[asker] = false
      expect read_cart() == expected_cart_listing(model)
    }

    if restarts and rng.below(10) == 0 {
      for station, was_connected in is_connected {
        if was_connected { close("s{station}") }
      }

      is_connected = [false; 6]
      restart_with_model(edit model, edit rng)
    }
  }

  all_heard
}

// Ends the server in one of three ways, and starts it with another reach if its claims fit that.
// In between, a start with any size and reach fails, which leaves the model as it is.
fn restart_with_model(edit model: Model, edit rng: random.Rng) {
  match rng.below(3) {
    0 => kill()
    1 => power_loss()
    else => send_sigterm()
  }

  fail_to_listen(model, slots: 5 + rng.below(4), reach: rng.below(4))

  reach = rng.below(3)
  misfits = model.misfits(6, reach)
  if misfits.is_empty() {
    _ = model.resize(6, reach)
  } else {
    expect_no_start(saving_options(reach: reach), 2, misfits.map(part => part[..]))
  }

  restart(reach: model.reach)
  expect read_cart() == expected_cart_listing(model)
}

// A claim that doesn't fit is reported before the address is tried.
fn fail_to_listen(model: Model, slots: Int, reach: Int) {
  given = saving_options(slots, reach, taken_port)
  misfits = model.misfits(slots, reach)
  if misfits.is_empty() {
    expect_no_start(given, 1, ["can't listen"])
  } else {
    expect_no_start(given, 2, misfits.map(part => part[..]))
  }
}

test "each station hears just what the model says" (seed: u64) {
  with_server(() => { _ = compare_with_model(seed) })
}

test "the steps against the model lead to both kinds of notice" {
  with_server(() => {
    heard = compare_with_model(1)
    expect heard.contains("GRANTED ") and heard.contains("MOVED ")
  })
}

test "through restarts, each station hears just what the model says" (seed: u64) {
  with_saving_server(() => {
    listen_at("occupant", taken_port)
    _ = compare_with_model(seed, restarts: true)
  })
}
