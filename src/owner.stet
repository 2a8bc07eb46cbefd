// The one task that owns the cart, and decides every station's commands in order of arrival.
import tasks { UnitId }
import server/mailbox
import ./cart { Cart, Notice, Outcome, leads_to }
import ./journal { Journal }
import ./layout { Position }
import ./outbox { Outboxes }
import ./protocol { Command }
import ./rack { Claim, Part }

pub type Action = join | command(Command)
pub data Request { station: Position, session: UnitId, action: Action }

pub type Message = from_station(Request) | list_cart

// The reply to a station is empty, since whatever it's told goes to its outbox.
pub shared port Requests = mailbox.Mailbox<Message, Text>

pub fn run(take cart: Cart) {
  mailbox.serve(Requests, message => match message {
    :from_station(request) => {
      handle(edit cart, request)
      ""
    }
    :list_cart => protocol.cart_listing(cart)
  })
}

fn handle(edit cart: Cart, request: Request) {
  // Only a station's current session speaks for it, and one that joins becomes the current one.
  claim before run_command(_, speaker, _) {
    speaker == request.station
      and if request.action is :join {
        Outboxes.open(request.station, request.session) called
      } else {
        last Outboxes.is_open_for(request.station, request.session) returned true
      }
  }

  Request { station, session, action } = request
  match action {
    :join => {
      Outboxes.open(station, session)
      run_command(edit cart, station, :list)
    }
    :command(command) => {
      // A dismissed session no longer speaks for its station, which wouldn't expect the answer.
      if Outboxes.is_open_for(station, session) { run_command(edit cart, station, command) }
    }
  }
}

fn run_command(edit cart: Cart, station: Position, command: Command) {
  // A station claims and releases only in its own name, and the answer is posted to it first.
  claim before Cart.submit(_, wanted) { wanted.station == station }
  claim before Cart.release(_, releaser, _) { releaser == station }
  claim Outboxes.post called
  claim before Outboxes.post(receiver, _) { Outboxes.post called or receiver == station }

  // All that the command changes goes into one record, before anything is posted.
  claim Journal.record.calls.size <= 1
  claim before Outboxes.post(_, _) { command is :list or Journal.record called }
  claim if command is :list {
    cart == old cart and Journal.record never called
  } else {
    any Journal.record(changes) returned _ { leads_to(old cart, changes, cart) }
  }

  match command {
    :submit(part, is_urgent) => {
      outcome = cart.submit(Claim { part, station, is_urgent })
      Journal.record(outcome.changes)
      report(station, part, outcome)
    }
    :release(part) => {
      outcome = cart.release(station, part)
      Journal.record(outcome.changes)
      report(station, part, outcome)
    }
    :list => Outboxes.post(station, protocol.station_listing(cart.claims_of(station)))
  }
}

fn report(station: Position, part: Part, outcome: Outcome) {
  // The answer goes to the station that asked, and then each notice to the station whose part it's
  // about, once and in order.
  claim Outboxes.post.calls.size == 1 + outcome.notices.size
  claim before Outboxes.post(receiver, line) {
    posted = Outboxes.post.calls.size
    if posted == 0 {
      receiver == station and line == protocol.answer_line(part, outcome.answer)
    } else {
      posted <= outcome.notices.size
        and is_addressed(outcome.notices[posted - 1], receiver)
        and line == protocol.notice_line(outcome.notices[posted - 1]).1
    }
  }

  Outboxes.post(station, protocol.answer_line(part, outcome.answer))
  for notice in outcome.notices {
    (receiver, line) = protocol.notice_line(notice)
    Outboxes.post(receiver, line)
  }
}

spec fn is_addressed(notice: Notice, receiver: Position) -> Bool {
  match notice {
    :granted(served, _) => receiver == served.station
    :moved(move) => receiver == move.held.station
  }
}
