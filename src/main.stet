import cli
import error
import io
import net { LocalPort }
import serving
import tasks
import server/listener
import server/mailbox
import server/wal
import ./cart { Cart, changes_of_notices }
import ./door { Door }
import ./journal { Journal, Recorded }
import ./layout { Layout, SlotCount }
import ./ledger { Ledger }
import ./outbox { Outboxes }
import ./owner { Requests }
import ./readers { Readers }
import ./talk

// Serves a cart's slots to the stations of an assembly line.
data Options is cli.Cli {
  listen: net.Address,  // where stations connect
  slots: SlotCount,     // how many slots the cart has
  reach: Size,          // how many slots a station reaches on each side of its own position
  data: cli.File?,      // the folder to save the claims in, so that they outlast a restart
}

// Nothing is added to the saved claims until the server has its address.
claim before wal.write(_) { net.listen returned _ }

// The exit code is 2 for a bad option or a saved claim that doesn't fit, and 1 for any other
// failure.
fn main() {
  options = cli.read<Options>("slot-server")
  layout = Layout { slot_count: options.slots, reach: options.reach }
  match options.data {
    some(folder) => serve_saved(options.listen, layout, folder.path()) catch e {
      tasks.quit(io.report(1, "can't use the data folder {folder}: {e}"))
    }
    none => with Journal = journal.Unsaved {} {
      serve(options.listen, listen(options.listen), Cart(layout))
    }
  }
}

fn serve_saved(address: net.Address, layout: Layout, folder: Path) {
  with Recorded = Ledger() {
    var log = journal.open(folder)
    (cart, notices) = Cart.restore(layout, Recorded.snapshot()) catch e {
      match e {
        :misfit(part) =>
          tasks.quit(io.report(2, "the saved claim for {part} doesn't fit this size and reach"))
        :conflict(part) => fail error.other("it's damaged: no cart could have the claim for {part}")
      }
    }

    socket = listen(address)
    with wal.Wal = edit log {
      with Journal = journal.OnDisk {} {
        Journal.record(changes_of_notices(notices))
        journal.run(folder, () => serve(address, socket, cart))
      }
    }
  }
}

// Connections wait in the system's queue from here until `serve`.
fn listen(address: net.Address) -> net.Conn {
  net.listen(address.host, address.port) catch e { tasks.quit(io.report(1, "{e}")) }
}

fn serve(address: net.Address, socket: net.Conn, cart: Cart) {
  _serving = serving.begin()
  port = LocalPort.of_conn(socket) else address.port.number()
  Console.line("listening on {address.line_with_port(port)}")
  with Requests = mailbox.new(),
      Outboxes = outbox.new(),
      Readers = readers.new(),
      Door = door.new(talk.options.effective_max_connections()) {
    listener.serve_on(
      socket,
      talk.options,
      () => door.accept(socket),
      connection => talk.handle_connection(edit connection, cart.rack.layout),
      talk.send_goodbye,
      background: () => owner.run(cart),
    )
  }
}
