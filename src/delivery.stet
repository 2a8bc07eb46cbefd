// Gets a listing to its reader. It isn't enough that the system has taken the bytes. Once the
// socket is closed, the system drops those that it still has if the reader sends anything, or
// pauses for a few minutes.
import net { Signal }
import tasks
import server/listener

// TCP shows a reader's progress only every 100 KB or more, so within the usual 60 s, one that reads
// 2 KB a second looks stalled. There's still a limit, since stalled readers keep others out.
const stall_timeout = 10m

// Nothing wakes a task when its bytes are acknowledged, so it has to ask.
const check_interval = 100ms

// Hands the listing to the system, and after it the end of the stream.
pub fn send(edit connection: listener.Connection, listing: Str) {
  claim if succeeds { listener.Connection.send returned _ }

  socket = connection.socket
  connection.write_timeout = stall_timeout

  // Or else, while memory is short, the listener allows a stall of only 2 s.
  connection.mark_idle()
  tasks.cancel_when(
    () => {
      connection.send(listing)
      connection.flush()
    },
    // A reader that has closed its sending side may still be reading.
    () => if discard_input(socket) is :closed { _ = tasks.sleep(forever) },
  )

  Net.shutdown(socket)
}

// Waits until the reader's system has acknowledged all that was sent, or the server is stopping.
pub fn wait_until_received(socket: net.ConnId) {
  claim if succeeds {
    last Net.unacked_bytes returned 0 or listener.is_stopping returned true
  }

  var unacked = Net.unacked_bytes(socket), progressed_at = Clock.monotonic(), may_send = true
  while unacked > 0 and not listener.is_stopping() {
    has_stalled = Clock.monotonic() - progressed_at >= stall_timeout
    if has_stalled or Net.peek(socket) is :broken or tasks.is_canceled() {
      fail listener.EndReason.aborted
    }

    if may_send {
      may_send = tasks.limit_waits(check_interval, () => discard_input(socket)) is not :closed
    } else {
      _ = tasks.sleep(check_interval)
    }

    left = Net.unacked_bytes(socket)
    if left < unacked { progressed_at = Clock.monotonic() }
    unacked = left
  }
}

// A reader may still be working through its own system's buffer, and whatever it sent to a closed
// socket would be answered with a reset. So this waits for it to close its end.
pub fn linger(socket: net.ConnId) {
  _ = tasks.race(
    () => tasks.limit_waits(stall_timeout, () => discard_input(socket)),
    () => Signal.wait_for_term(),
  )
}

// Reads until the input ends or the wait is interrupted, and says which.
fn discard_input(socket: net.ConnId) -> Net.read {
  var input = List<u8>()
  loop {
    input.clear()
    outcome = Net.read(socket, edit input, 64 << 10)
    if outcome is not :ok(_) { return outcome }
  }
}
