// The two round trips that stations and CART readers share: to the cart's owner, and to the disk.
import server/listener
import server/mailbox
import ./journal { Journal }
import ./owner { Message, Requests }

// Waits until every change so far is on disk, so that no crash can undo what's about to be sent.
pub fn wait_until_saved(edit connection: listener.Connection) {
  claim if succeeds {
    any Journal.latest() returned number {
      if number is some(awaited) { Journal.wait_for(awaited) returned :saved }
    }
  }

  latest = Journal.latest() else return
  connection.flush()  // Earlier answers needn't wait for this one.
  if Journal.wait_for(latest) is not :saved { fail listener.EndReason.aborted }
}

// The call fails only if the server is stopping. The request may have been carried out, so the
// connection is reset with no answer.
pub fn ask_owner(message: Message) -> Text {
  mailbox.call(Requests, message) catch _ { fail listener.EndReason.aborted }
}
