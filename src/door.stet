// Decides when to accept the next connection. A full listener refuses one before anyone knows
// whether it's a station's. A burst of CART readers can fill it, but only until their first lines
// are read, so the next connection waits for that in the system's queue.
import net
import tasks

// If there's still no room after this long, the server really is full, and refuses at once.
const max_wait = 1s

pub shared port Door = OpenSockets { add, should_wait }

// `had_room_at` is when a connection last found room.
pub type OpenSockets { capacity: Int, sockets: List<net.ConnId> = [], had_room_at: MonotonicTime }

pub fn new(capacity: Int) -> OpenSockets {
  OpenSockets { capacity, had_room_at: Clock.monotonic() }
}

pub fn accept(listening: net.Conn) -> Net.accept {
  while Door.should_wait() and tasks.sleep(1ms) is :woke {}

  accepted = Net.accept(listening)
  if accepted is :ok(socket) { Door.add(socket.id()) }
  accepted
}

fn OpenSockets.add(edit self, socket: net.ConnId) {
  @forget_closed()
  if @sockets.size < @capacity { @had_room_at = Clock.monotonic() }
  @sockets.push(socket)
}

fn OpenSockets.should_wait(edit self) -> Bool {
  @forget_closed()
  @sockets.size >= @capacity and Clock.monotonic() - @had_room_at < max_wait
}

fn OpenSockets.forget_closed(edit self) { @sockets.retain(socket => Net.is_open(socket)) }
