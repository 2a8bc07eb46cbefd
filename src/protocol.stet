// Reads every line that a client sends, and writes every one that it gets. README.md lists them.
must not panic

import ./cart { Answer, Cart, Notice }
import ./layout { Layout, Position }
import ./rack { Part }

pub const max_line_size = 256

pub type Command = submit(part: Part, is_urgent: Bool) | release(Part) | list

// A connection's first line says which station it is, or asks for the whole cart.
pub type Greeting = station(Position) | cart

// Why the server is closing a connection.
pub table Goodbye | line: Str {
  bad             | "BYE bad\n"  // It sent a line that's too long, or isn't allowed there.
  replaced        | "BYE replaced\n"  // A newer connection has joined as the same station.
  behind          | "BYE behind\n"  // It left too much unread.
  idle            | "BYE idle\n"  // It was silent before its first line, or partway through one.
  busy            | "BYE busy\n"  // There's no room for another connection, or another CART reader.
  stopping        | "BYE stopping\n"
}

pub fn parse_greeting(line: [u8], layout: Layout) -> Greeting? {
  match (try line.utf8()).words().list() {
    ["STATION", number] => {
      station = try Position.of(try number.parse_digits(10))
      if layout.has(station) { :station(station) } else { none }
    }
    ["CART"] => :cart
    else => none
  }
}

pub fn parse_command(line: [u8]) -> Command? {
  match (try line.utf8()).words().list() {
    ["CLAIM", part] => :submit(try Part.of(part), false)
    ["CLAIM", part, "URGENT"] => :submit(try Part.of(part), true)
    ["RELEASE", part] => :release(try Part.of(part))
    ["LIST"] => :list
    else => none
  }
}

pub fn answer_line(part: Part, answer: Answer) -> Text {
  match answer {
    :slot(slot) => "SLOT {part} {slot}\n"
    :wait => "WAIT {part}\n"
    :released => "RELEASED {part}\n"
    :refused(why) => "REFUSED {part} {why.name}\n"
  }
}

// Returns the station to tell, and the line.
pub fn notice_line(notice: Notice) -> (Position, Text) {
  match notice {
    :granted(to, slot) => (to.station, "GRANTED {to.part} {slot}\n")
    :moved(move) => (move.held.station, "MOVED {move.held.part} {move.from} {move.to}\n")
  }
}

pub fn station_listing(claims: [(Part, Answer)]) -> Text {
  var lines = "CLAIMS {claims.size}\n"
  for (part, answer) in claims { lines.add(answer_line(part, answer)) }

  lines
}

pub fn cart_listing(cart: Cart) -> Text {
  held_count = cart.rack.slots.count(content => content is not none)
  var lines = "CART {held_count + cart.waiting.size}\n"
  for slot, content in cart.rack.slots {
    if content is some(held) { lines.add("SLOT {held.part} {slot} {held.station}\n") }
  }

  for waiter in cart.waiting {
    mark = if waiter.is_urgent { " URGENT" } else { "" }
    lines.add("WAIT {waiter.part} {waiter.station}{mark}\n")
  }

  lines
}
