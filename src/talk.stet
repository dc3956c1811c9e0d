// Handles one connection. It answers each command, until one makes it a subscriber's feed.
import net
import runtime
import tasks
import server/listener
import ./broker { Hub }
import ./lines
import ./memory
import ./message { Message, bytes_in_write }
import ./protocol
import ./reading { Reading }
import ./request { Request }
import ./subscribers { Accepted, SubscriberId, news_for }
import ./timeline { Conflict }

// A feed gathers its short lines in a buffer of this size. One announcement can start every feed
// writing, so all of their buffers have to fit in the memory that `make_room` leaves.
const buffer_size = 16 << 10

const max_write_size = 64 << 10

pub const options: listener.Options = listener.Options {
  idle_timeout: forever,  // The trap may be idle for days.
  shutdown_timeout: 4s,
  files_per_connection: 0,
  limits: tasks.Limits { cpu: :per_slice(10s), memory: 16 * protocol.max_line_size },
}

pub fn handle_connection(edit connection: listener.Connection) fails listener.EndReason {
  if not memory.make_room(:connection) { fail :full }
  loop {
    connection.mark_idle()
    command = match take lines.read(edit connection) {
      // A bad line closes the connection, since the client may be speaking some other protocol.
      :whole(line) => protocol.parse_command(line) else return connection.send("bye bad_command\n")
      :dropped(is_reading) => {
        if listener.is_stopping() { fail :draining }
        if not is_reading { fail :full }
        connection.send("error full\n")
        continue
      }
    }

    has_room = match command {
      :status => true
      :subscribe(_) => memory.make_room(:subscription)
      :begin(_, _) | :end(_, _) | :abort(_, _) => memory.make_room(:announcement)
      :publish(_) => memory.make_room(:reading)
    }

    // The feeds may have sent their last, so nobody would get what this command adds. There must be
    // no wait between this and the command.
    if listener.is_stopping() { fail :draining }

    // A boundary is tried even without room, since it's what releases held readings.
    reply = match command {
      :begin(shot, start) => announce(() => Hub.begin(shot, start, Clock.monotonic()))
      :end(shot, end) => announce(() => Hub.end(shot, end, Clock.monotonic()))
      :abort(shot, end) => announce(() => Hub.abort(shot, end, Clock.monotonic()))
      :publish(published) => if has_room { publish(published) } else { "error full" }
      :status => protocol.status_reply(Hub.status())
      :subscribe(request) => if has_room {
        return feed(edit connection, request)
      } else {
        fail :full
      }
    }

    connection.send("{reply}\n")
  }
}

fn announce(boundary: fn() fails Conflict) -> Text {
  boundary() catch conflict { return "error {conflict.name}" }
  "ok"
}

fn publish(take published: Reading) -> Text {
  match Hub.publish(published, Clock.monotonic()) {
    :placed(shot) => "placed {shot}"
    :held => "held"
    :no_shot => "error no_shot"
    :full => "error full"
  }
}

// However the connection ends, this is dropped, and that ends the subscription.
unique type Subscriber { id: SubscriberId } cleanup Hub.unsubscribe(id)

// Each subscriber's task is its own timer, and the only one that waits for its socket.
fn feed(edit connection: listener.Connection, request: Request) fails listener.EndReason {
  if not memory.can_hold_catch_up(Hub.catch_up_cost(request)) { fail :full }
  Accepted { id, gone } = Hub.subscribe(request, Clock.monotonic()) catch refusal {
    return connection.send("bye {refusal.name}\n")
  }

  _subscriber = Subscriber { id }
  connection.send(protocol.subscribe_reply(gone))

  // It isn't marked idle until it has sent its last, or a shutdown wouldn't wait for that.
  loop {
    // A shutdown ends every waiting limit, and no command runs during one. So taking the
    // messages then leaves nothing behind.
    is_last = listener.is_stopping()
    is_done = Hub.is_finished_by(id, time_before_shutdown())
    now = if is_last { MonotonicTime.distant_future() } else { Clock.monotonic() }
    messages = Hub.take_messages(id, now) else return connection.send("bye too_far_behind\n")
    memory.write_unless_short(
      id,
      bytes_in_write(messages),
      () => send_messages(edit connection, messages),
    )
    if is_done { return connection.send("bye done\n") }
    if is_last { break }

    due_at = Hub.due_at(id)
    event = connection.wait_for_input_or(
      news_for(id),
      due_at - Clock.monotonic(),
      () => Hub.due_at(id) < due_at or listener.is_stopping(),
    )
    if event is :input { return connection.send("bye bad_command\n") }
  }

  connection.mark_idle()
  fail :draining
}

// The present, or else when the shutdown began, which a busy feed may only notice seconds later.
fn time_before_shutdown() -> MonotonicTime {
  Clock.monotonic() - Duration.from_ms(runtime.read(:since_sigterm_ms) else 0)
}

pub fn wake_feeds_at_shutdown() {
  _ = Signal.wait_for_term()
  Hub.wake_all()
}

fn send_messages(edit connection: listener.Connection, messages: [Message]) {
  // No write is over 64 KiB, and other clients get a turn between any two. A scene can't show
  // that, since tasks switch at each of its writes anyway.
  claim before listener.Connection.send(_, bytes) {
    bytes.size <= 64 << 10 and has_given_every_turn()
  }

  var output = List<u8>()
  for message in messages {
    protocol.write_message(message, piece => {
      // This is what keeps the buffered writes small.
      invariant output.size <= buffer_size

      if output.size + piece.size > buffer_size {
        connection.send(output)
        output.clear()
        give_others_a_turn()  // This socket may never make us wait.
      }

      if piece.size <= buffer_size { return output.extend(piece) }
      for chunk in piece.bytes.chunks(max_write_size) {
        connection.send(chunk)
        give_others_a_turn()
      }
    })
  }

  connection.send(output)
}

spec fn has_given_every_turn() -> Bool {
  give_others_a_turn.calls.size == listener.Connection.send.calls.size
}

fn give_others_a_turn() {
  claim tasks.Tasks.sleep called

  _ = tasks.sleep(0s)
}

// The listener calls this whenever a connection ends, unless handle_connection returned normally.
pub fn send_goodbye(socket: net.Conn, reason: listener.EndReason) {
  goodbye = match reason {
    :full => "bye full\n"
    :draining => "bye shutting_down\n"
    :idle => "bye timed_out\n"
    :too_long => "bye too_long\n"
    :stopped(_) | :closed | :aborted => return
  }

  _ = Net.write(socket, goodbye)
}
