// The one task that owns the cart, and decides every station's commands in order of arrival.
import tasks { UnitId }
import server/mailbox
import ./cart { Cart, Outcome }
import ./layout { Layout, Position }
import ./outbox { Outboxes }
import ./protocol { Command }
import ./rack { Claim, Part }

pub type Action = join | command(Command)
pub data Request { station: Position, session: UnitId, action: Action }

// The reply is empty, since whatever a station is told goes to its outbox.
pub shared port Requests = mailbox.Mailbox<Request, ()>

pub fn run(layout: Layout) {
  var cart = Cart(layout)
  mailbox.serve(Requests, request => handle(edit cart, request))
}

fn handle(edit cart: Cart, request: Request) {
  Request { station, session, action } = request
  match action {
    :join => {
      Outboxes.open(station, session)
      run_command(edit cart, station, :list)
    }
    :command(command) => {
      // A dismissed session no longer speaks for its station, which wouldn't expect the answer.
      if Outboxes.is_open_for(station, session) { run_command(edit cart, station, command) }
    }
  }
}

fn run_command(edit cart: Cart, station: Position, command: Command) {
  match command {
    :submit(part, is_urgent) =>
      report(station, part, cart.submit(Claim { part, station, is_urgent }))
    :release(part) => report(station, part, cart.release(station, part))
    :list => Outboxes.post(station, protocol.listing(cart.claims_of(station)))
  }
}

fn report(station: Position, part: Part, outcome: Outcome) {
  Outboxes.post(station, protocol.answer_line(part, outcome.answer))
  for notice in outcome.notices {
    (receiver, line) = protocol.notice_line(notice)
    Outboxes.post(receiver, line)
  }
}
