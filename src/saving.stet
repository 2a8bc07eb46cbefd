// Runs the server with a data folder. The folder has a log of the journal's records, and now and
// then a checkpoint replaces those with the claims that they add up to.
import error
import io
import net
import tasks
import server/wal
import ./cart { Cart, Change, Notice, Snapshot, changes_of_notices }
import ./journal { Journal, decode, encode }
import ./ledger { Ledger }
import ./talk

// A checkpoint is due once the log has grown by this much, or by the last one's size if that's
// more.
const min_log_growth = 64 << 10

// A log whose files were emptied or removed opens as a new one. This file's name tells them apart.
fn marker_in(folder: Path) -> Path { "{folder}/claims.begun" }

// A data folder that this server has locked. `ledger` has the claims that were saved in it.
pub type Folder { path: Path, ledger: Ledger }

// Locks the folder, which is made if it's missing, and reads its records. The log that this
// returns is for the caller to provide around `serve`.
pub fn open(path: Path) -> (Folder, wal.Writer) {
  var ledger = Ledger(), has_records = false
  var log = wal.open(path, "claims", encoded => {
    changes = decode(encoded) else return false
    ledger.apply(changes)
    has_records = true
    true
  })

  if not has_records and io.exists(marker_in(path)) {
    fail error.other("it's damaged: its files were emptied or removed")
  }

  log.set_checkpoint_size(min_log_growth)
  (Folder { path, ledger }, log)
}

pub fn Folder.snapshot(self) -> Snapshot { @ledger.snapshot() }

// All that has been recorded, for a checkpoint to put in place of the records so far.
shared port Recorded = Ledger { apply, summary }

// Saves what restoring the cart changed, which `notices` tell of, and then serves the cart. This
// calls `talk.serve` itself, since a closure from the caller wouldn't get these providers.
pub fn serve(
  take folder: Folder,
  notices: [Notice],
  address: net.Address,
  socket: net.Conn,
  cart: Cart,
) {
  Folder { path, ledger } = take folder
  with Recorded = take ledger, Journal = OnDisk {} {
    Journal.record(changes_of_notices(notices))
    tasks.cancel_when(
      () => {
        // This shows that the folder can be written, and leaves a record even for an empty cart.
        if not wal.checkpoint_now() { fail error.other("it can't be written") }
        io.save(marker_in(path), "")
        talk.serve(address, socket, cart)
      },
      () => sync_and_compact(),
    )
  }
}

fn sync_and_compact() {
  wal.run_writer(
    checkpoint => {
      checkpoint.put(encode(Recorded.summary()))
      true
    },
    encoded => decode(encoded) is not none,
  )
}

// The cart in memory is ahead of the disk once a save has failed, so that ends the server.
data OnDisk {}

OnDisk is Journal {
  fn record(self, changes: [Change]) {
    claim wal.write.calls.size <= 1
    claim if not changes.is_empty() { wal.write returned _ }

    if changes.is_empty() { return }
    _ = wal.write(encode(changes)) catch e { quit_unsaved("{e}") }
    Recorded.apply(changes)
  }

  fn latest(self) -> Int? {
    claim result is some(number) and wal.last_seq() returned number

    wal.last_seq()
  }

  fn wait_for(self, number: Int) -> Journal.wait_for {
    claim if result is :saved { wal.wait_synced(number) returned true }

    if wal.wait_synced(number) { return :saved }
    if tasks.is_canceled() { return :interrupted }
    quit_unsaved("the disk didn't confirm the write")
  }
}

fn quit_unsaved(why: LogLine) -> never { tasks.quit(io.report(1, "can't save the claims: {why}")) }
