// What the running server knows of saving. The cart's owner records changes without waiting, and
// each connection waits for the disk before it sends, so stations that act at once share a sync.
// saving.stet has the journal that's kept in a data folder.
import bytes { Bytes }
import ./cart { Change }

pub port Journal {
  // The changes are saved together or not at all, and after all earlier ones.
  record(changes: [Change])

  // The number of the latest record, or none if nothing is ever saved.
  latest() -> Int?

  // Waits until that record and all earlier ones are on disk.
  wait_for(number: Int) within forever -> saved | interrupted
}

// The journal of a server that has no data folder.
pub data Unsaved {}

pub Unsaved is Journal {
  fn record(self, _changes: [Change]) {}
  fn latest(self) -> Int? { none }

  // Nobody calls this, since `latest` gives no number to wait for. It doesn't answer :saved,
  // because that means the record is on disk.
  fn wait_for(self, _number: Int) -> Journal.wait_for { :interrupted }
}

data Record { changes: List<Change> }
Record is Bytes { is_saved = true }

pub fn encode(changes: [Change]) -> List<u8> { bytes.encode(Record { changes }) }

pub fn decode(encoded: [u8]) -> List<Change>? {
  take (try bytes.try_decode<Record>(encoded)).changes
}
