// Limits the connections that CART readers hold, so that there's room for every station. The
// listener gives connections three quarters of the open files, less 64 for those that it's
// refusing. So 512 files make 320 connections, which is enough for 256 stations and 32 readers.
must not panic

import tasks { UnitId }

const max_readers = 32

pub shared port Readers = ReaderTable { admit, mark_finished, has_place, leave }

// `session` is its connection's task. One that has received its whole listing no longer counts, and
// keeps its place only until a new reader needs it.
data Reader { session: UnitId, has_finished: Bool = false }

pub type ReaderTable { readers: List<Reader> = [] }
  claim @readers.size <= 32

pub fn new() -> ReaderTable { ReaderTable {} }

// The place is given up when this is dropped, however the connection ends.
pub unique type Place { session: UnitId } cleanup Readers.leave(session)

const place_taken = tasks.Notify.new()

// From now on, a new reader may take this place.
pub fn Place.mark_finished(self) { Readers.mark_finished(@session) }

pub fn Place.wait_until_taken(self) {
  _ = place_taken.wait_until(() => not Readers.has_place(@session))
}

fn ReaderTable.admit(edit self, session: UnitId) -> Place? {
  // A reader is refused just when 32 are being served, and none of those ever loses its place.
  claim (result is none)
    == (old @readers.size == 32 and every reader in old @readers { not reader.has_finished })
  claim every reader in old @readers { reader.has_finished or @readers.has(reader) }

  if @readers.size >= max_readers {
    _ = @readers.remove(try @readers.find_where(reader => reader.has_finished))
    place_taken.wake_all()
  }

  @readers.push(Reader { session })
  Place { session }
}

fn ReaderTable.mark_finished(edit self, session: UnitId) {
  for edit reader in @readers {
    if reader.session == session { reader.has_finished = true }
  }
}

fn ReaderTable.has_place(self, session: UnitId) -> Bool {
  @readers.any(reader => reader.session == session)
}

fn ReaderTable.leave(edit self, session: UnitId) {
  @readers.retain(reader => reader.session != session)
}
