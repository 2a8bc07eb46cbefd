import cli
import error
import io
import net
import tasks
import server/wal
import ./cart { Cart }
import ./journal { Journal }
import ./layout { Layout, SlotCount }
import ./saving
import ./talk

// Serves a cart's slots to the stations of an assembly line.
data Options is cli.Cli {
  listen: net.Address,  // where stations connect
  slots: SlotCount,     // how many slots the cart has
  reach: Size,          // how many slots a station reaches on each side of its own position
  data: cli.File?,      // the folder to save the claims in, so that they outlast a restart
}

// Nothing is added to the saved claims until the server has its address.
claim before wal.write(_) { net.listen returned _ }

// The exit code is 2 for a bad option or a saved claim that doesn't fit, and 1 for any other
// failure.
fn main() {
  options = cli.read<Options>("slot-server")
  layout = Layout { slot_count: options.slots, reach: options.reach }
  match options.data {
    some(folder) => serve_saved(options.listen, layout, folder.path()) catch e {
      tasks.quit(io.report(1, "can't use the data folder {folder}: {e}"))
    }
    none => with Journal = journal.Unsaved {} {
      talk.serve(options.listen, listen(options.listen), Cart(layout))
    }
  }
}

fn serve_saved(address: net.Address, layout: Layout, path: Path) {
  var (folder, log) = saving.open(path)
  (cart, notices) = Cart.restore(layout, folder.snapshot()) catch e {
    match e {
      :misfit(part) =>
        tasks.quit(io.report(2, "the saved claim for {part} doesn't fit this size and reach"))
      :conflict(part) => fail error.other("it's damaged: no cart could have the claim for {part}")
    }
  }

  socket = listen(address)

  // Only main's module may provide the log without an opt-out from the limits in package.stet.
  with wal.Wal = edit log { saving.serve(folder, notices, address, socket, cart) }
}

// Connections wait in the system's queue from here until `talk.serve`.
fn listen(address: net.Address) -> net.Conn {
  net.listen(address.host, address.port) catch e { tasks.quit(io.report(1, "{e}")) }
}
