// The one task that owns the cart, and decides every station's commands in order of arrival.
import server/mailbox
import ./cart { Cart }
import ./layout { Layout, Position }
import ./protocol { Command }
import ./rack { Claim }

pub data Request { station: Position, command: Command }

pub shared port Requests = mailbox.Mailbox<Request, Text>

pub fn run(layout: Layout) {
  var cart = Cart(layout)
  mailbox.serve(Requests, request => decide(edit cart, request))
}

fn decide(edit cart: Cart, request: Request) -> Text {
  match request.command {
    :submit(part) =>
      protocol.answer_line(part, cart.submit(Claim { part, station: request.station }))
  }
}
