// Keeps the cart's changes in the data folder. The cart's owner records them without waiting, and
// each connection waits for the disk before it sends, so stations that act at once share a sync.
import bytes { Bytes }
import error
import io
import tasks
import server/wal
import ./cart { Change, Snapshot }
import ./ledger { Ledger }

pub port Journal {
  // The changes are saved together or not at all, and after all earlier ones.
  record(changes: [Change])

  // The number of the latest record, or none if nothing is ever saved.
  latest() -> Int?

  // Waits until that record and all earlier ones are on disk.
  wait_for(number: Int) within forever -> saved | interrupted
}

// The journal of a server that has no data folder.
pub data Unsaved {}

pub Unsaved is Journal {
  fn record(self, _changes: [Change]) {}
  fn latest(self) -> Int? { none }
  fn wait_for(self, _number: Int) -> Journal.wait_for { :interrupted }
}

// The cart in memory is ahead of the disk once a save has failed, so that ends the server.
pub data OnDisk {}

pub OnDisk is Journal {
  fn record(self, changes: [Change]) {
    claim wal.write.calls.size <= 1
    claim if not changes.is_empty() { wal.write returned _ }

    if changes.is_empty() { return }
    _ = wal.write(encode(changes)) catch e { quit_unsaved("{e}") }
    Recorded.apply(changes)
  }

  fn latest(self) -> Int? {
    claim result is some(number) and wal.last_seq() returned number

    wal.last_seq()
  }

  fn wait_for(self, number: Int) -> Journal.wait_for {
    claim if result is :saved { wal.wait_synced(number) returned true }

    if wal.wait_synced(number) { return :saved }
    if tasks.is_canceled() { return :interrupted }
    quit_unsaved("the disk didn't confirm the write")
  }
}

fn quit_unsaved(why: LogLine) -> never { tasks.quit(io.report(1, "can't save the claims: {why}")) }

// All that has been recorded, for a checkpoint to put in place of the records so far.
pub shared port Recorded = Ledger { apply, snapshot, summary }

data Record { changes: List<Change> }
Record is Bytes { is_saved = true }

fn encode(changes: [Change]) -> List<u8> { bytes.encode(Record { changes }) }

// A checkpoint is due once the log has grown by this much, or by the last one's size if that's
// more.
const min_log_growth = 64 << 10

// A log whose files were emptied or removed opens as a new one. This file's name tells them apart.
fn marker_in(folder: Path) -> Path { "{folder}/claims.begun" }

// Locks the folder, which is made if it's missing, and reads its records into `Recorded`.
pub fn open(folder: Path) -> wal.Writer {
  var has_records = false
  var log = wal.open(folder, "claims", encoded => {
    record = bytes.try_decode<Record>(encoded) else return false
    Recorded.apply(record.changes)
    has_records = true
    true
  })

  if not has_records and io.exists(marker_in(folder)) {
    fail error.other("it's damaged: its files were emptied or removed")
  }

  log.set_checkpoint_size(min_log_growth)
  log
}

// Runs `serve` with the log's syncs and checkpoints beside it, once all that's recorded is on disk.
pub fn run(folder: Path, serve: fn()) {
  tasks.cancel_when(
    () => {
      // This shows that the folder can be written, and leaves a record even for an empty cart.
      if not wal.checkpoint_now() { fail error.other("it can't be written") }
      io.save(marker_in(folder), "")
      serve()
    },
    () => wal.run_writer(
      checkpoint => {
        checkpoint.put(encode(Recorded.summary()))
        true
      },
      encoded => bytes.try_decode<Record>(encoded) is not none,
    ),
  )
}
