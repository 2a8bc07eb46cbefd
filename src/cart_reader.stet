// Serves a CART reader's connection. The reader takes a place, is sent the cart's listing, and
// keeps its socket until it has received that. It may then linger, until its place is needed.
import net { Signal }
import tasks
import server/listener
import ./protocol { Goodbye }
import ./readers { Readers }
import ./round_trips { ask_owner, wait_until_saved }

// The largest cart's listing is about 2 MB, and it's copied on its way from the owner.
const cart_listing_memory = 5 << 20

// TCP shows a reader's progress only every 100 KB or more, so within the usual 60 s, one that reads
// 2 KB a second looks stalled. There's still a limit, since stalled readers keep others out.
const stall_timeout = 10m

// Nothing wakes a task when its bytes are acknowledged, so it has to ask.
const check_interval = 100ms

pub fn serve(edit connection: listener.Connection) {
  // A reader that was let in keeps its place and its socket until its listing is finished.
  claim before Readers.mark_finished(_) { send_cart returned _ }
  claim before Net.close(_) { send_cart returned _ or Readers.admit returned none }

  socket = connection.socket
  if Readers.admit(tasks.current_unit()) is some(place) {
    send_cart(edit connection)
    place.mark_finished()

    // Lingering may take ten minutes, so it's cut short if a new reader takes this place. Otherwise
    // finished readers could hold any number of connections.
    tasks.cancel_when(() => linger(socket), () => place.wait_until_taken())
  } else {
    connection.send(Goodbye.busy.line)
    connection.flush()
    Net.shutdown(socket)
  }

  // The listener would keep the socket for some seconds more, which takes a station's room and
  // holds up a shutdown.
  Net.close(socket)
}

// The listing is this connection's own copy, so the cart's owner never waits for the reader.
fn send_cart(edit connection: listener.Connection) {
  claim before listener.Connection.send(_, _) { wait_until_saved returned _ }
  claim before ask_owner(_) { wait_until_saved never called }

  // The socket is closed after this. Unless the server is stopping, the reader has it all by then.
  claim if succeeds {
    after listener.Connection.send(_, _) returned _ {
      last Net.unacked_bytes returned 0 or listener.is_stopping returned true
    }
  }

  connection.reserve_memory(cart_listing_memory)
  listing = ask_owner(:list_cart)
  wait_until_saved(edit connection)
  hand_over(edit connection, listing)
  wait_until_received(connection.socket)
}

// Hands the listing to the system, and after it the end of the stream.
fn hand_over(edit connection: listener.Connection, listing: Str) {
  claim if succeeds { listener.Connection.send returned _ }

  socket = connection.socket
  connection.write_timeout = stall_timeout

  // Or else, while memory is short, the listener allows a stall of only 2 s.
  connection.mark_idle()
  tasks.cancel_when(
    () => {
      connection.send(listing)
      connection.flush()
    },
    // A reader that has closed its sending side may still be reading.
    () => if discard_input(socket) is :closed { _ = tasks.sleep(forever) },
  )

  Net.shutdown(socket)
}

// Waits until the reader's system has acknowledged all that was sent, or the server is stopping. It
// isn't enough that our own system has taken the bytes. Once the socket is closed, it drops those
// that it still has if the reader sends anything, or pauses for a few minutes.
fn wait_until_received(socket: net.ConnId) {
  claim if succeeds {
    last Net.unacked_bytes returned 0 or listener.is_stopping returned true
  }

  var unacked = Net.unacked_bytes(socket), progressed_at = Clock.monotonic()
  var is_input_open = true  // This is false once the reader has closed its sending side.
  while unacked > 0 and not listener.is_stopping() {
    has_stalled = Clock.monotonic() - progressed_at >= stall_timeout
    if has_stalled or Net.peek(socket) is :broken or tasks.is_canceled() {
      fail listener.EndReason.aborted
    }

    if is_input_open {
      is_input_open = tasks.limit_waits(check_interval, () => discard_input(socket)) is not :closed
    } else {
      _ = tasks.sleep(check_interval)
    }

    left = Net.unacked_bytes(socket)
    if left < unacked { progressed_at = Clock.monotonic() }
    unacked = left
  }
}

// A reader may still be working through its own system's buffer, and whatever it sent to a closed
// socket would be answered with a reset. So this waits for it to close its end.
fn linger(socket: net.ConnId) {
  _ = tasks.race(
    () => tasks.limit_waits(stall_timeout, () => discard_input(socket)),
    () => Signal.wait_for_term(),
  )
}

// Reads until the input ends or the wait is interrupted, and says which.
fn discard_input(socket: net.ConnId) -> Net.read {
  var input = List<u8>()
  loop {
    input.clear()
    outcome = Net.read(socket, edit input, 64 << 10)
    if outcome is not :ok(_) { return outcome }
  }
}
