import cli
import net
import tasks
import server/listener
import server/mailbox
import ./layout { Layout, SlotCount }
import ./outbox { Outboxes }
import ./owner { Requests }
import ./talk

// Serves a cart's slots to the stations of an assembly line.
data Options is cli.Cli {
  listen: net.Address,  // where stations connect
  slots: SlotCount,     // how many slots the cart has
  reach: Size,          // how many slots a station reaches on each side of its own position
}

// The exit code is 2 for a bad option, and 1 for any other failure.
fn main() {
  Options { listen: address, slots, reach } = cli.read<Options>("slot-server")
  layout = Layout { slot_count: slots, reach }
  with Requests = mailbox.new(), Outboxes = outbox.new() {
    has_listened = listener.serve(
      address.host,
      address.port,
      talk.options,
      port => Console.line("listening on {address.line_with_port(port)}"),
      connection => talk.handle_connection(edit connection, layout),
      talk.send_goodbye,
      background: () => owner.run(layout),
    )
    if not has_listened { tasks.quit(1) }
  }
}
