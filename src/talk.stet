// Handles one connection. It answers each command, until one makes it a subscriber's feed.
import net
import runtime
import tasks
import server/listener
import ./broker { Hub }
import ./lines
import ./memory
import ./message { Message, bytes_in_write }
import ./protocol { Bye, Command }
import ./request { Request }
import ./subscribers { Accepted, SubscriberId, news_for }
import ./timeline { Conflict }

// A feed gathers its short lines in a buffer of this size. One announcement can start every feed
// writing, so all of their buffers have to fit in the memory that `make_room` leaves.
const buffer_size = 16 << 10

const max_write_size = 64 << 10

pub const options: listener.Options = listener.Options {
  idle_timeout: forever,  // The trap may be idle for days.
  shutdown_timeout: 4s,
  files_per_connection: 0,
  limits: tasks.Limits { cpu: :per_slice(10s), memory: 16 * protocol.max_line_size },
}

pub fn handle_connection(edit connection: listener.Connection) fails listener.EndReason {
  if not memory.make_room(:connection) { fail :full }
  loop {
    connection.mark_idle()
    input = read_input(edit connection) else return say_bye(edit connection, :bad_command)

    // The feeds may have sent their last, so nobody would get what this command adds. There must be
    // no wait between this and the command.
    if listener.is_stopping() { fail :draining }
    reply = match take input {
      :admitted(:begin(shot, start)) => announce(() => Hub.begin(shot, start, Clock.monotonic()))
      :admitted(:end(shot, end)) => announce(() => Hub.end(shot, end, Clock.monotonic()))
      :admitted(:abort(shot, end)) => announce(() => Hub.abort(shot, end, Clock.monotonic()))
      :admitted(:publish(reading)) =>
        protocol.publish_reply(Hub.publish(reading, Clock.monotonic()))
      :admitted(:status) => protocol.status_reply(Hub.status())
      :admitted(:subscribe(request)) => return feed(edit connection, request)
      :no_room(is_reading) => if is_reading { protocol.publish_reply(:full) } else { fail :full }
    }

    connection.send(reply)
  }
}

// Memory can be found short while a line is arriving, or once it has been parsed.
type Input = admitted(Command) | no_room(is_reading: Bool)

// Returns none for a line that isn't a command, as when the client speaks some other protocol.
fn read_input(edit connection: listener.Connection) -> Input? fails listener.EndReason {
  // The line is freed before `admit` measures the memory.
  command = match take lines.read(edit connection) {
    :whole(line) => try protocol.parse_command(line)
    :dropped(is_reading) => return :no_room(is_reading)
  }

  if admit(command) { :admitted(command) } else { :no_room(is_reading: command is :publish(_)) }
}

// Makes room in memory for the command, and returns whether it may run.
fn admit(command: Command) -> Bool {
  match command {
    :status => true
    :publish(_) => memory.make_room(:reading)
    :subscribe(_) => memory.make_room(:subscription)
    :begin(_, _) | :end(_, _) | :abort(_, _) => {
      _ = memory.make_room(:announcement)
      true  // It's tried even without room, since it's what releases held readings.
    }
  }
}

fn announce(boundary: fn() fails Conflict) -> Text {
  boundary() catch conflict { return protocol.announcement_reply(conflict) }
  protocol.announcement_reply(none)
}

fn say_bye(edit connection: listener.Connection, reason: Bye) fails listener.EndReason {
  connection.send(protocol.bye_line(reason))
}

// However the connection ends, this is dropped, and that ends the subscription.
unique type Subscriber { id: SubscriberId } cleanup Hub.unsubscribe(id)

// Each subscriber's task is its own timer, and the only one that waits for its socket.
fn feed(edit connection: listener.Connection, request: Request) fails listener.EndReason {
  if not memory.can_hold_catch_up(Hub.catch_up_cost(request)) { fail :full }
  Accepted { id, gone } = Hub.subscribe(request, Clock.monotonic()) catch refusal {
    return say_bye(edit connection, match refusal {
      :full => :full
      :too_far_behind => :too_far_behind
    })
  }

  _subscriber = Subscriber { id }
  connection.send(protocol.subscribe_reply(gone))

  // It isn't marked idle until it has sent its last, or a shutdown wouldn't wait for that.
  loop {
    // A shutdown ends every waiting limit, and no command runs during one. So taking the
    // messages then leaves nothing behind.
    is_last = listener.is_stopping()
    is_done = Hub.is_finished_by(id, time_before_shutdown())
    now = if is_last { MonotonicTime.distant_future() } else { Clock.monotonic() }
    messages = Hub.take_messages(id, now) else return say_bye(edit connection, :too_far_behind)
    memory.write_unless_short(
      id,
      bytes_in_write(messages),
      () => send_messages(edit connection, messages),
    )
    if is_done { return say_bye(edit connection, :done) }
    if is_last { break }

    due_at = Hub.due_at(id)
    event = connection.wait_for_input_or(
      news_for(id),
      due_at - Clock.monotonic(),
      () => Hub.due_at(id) < due_at or listener.is_stopping(),
    )
    if event is :input { return say_bye(edit connection, :bad_command) }
  }

  connection.mark_idle()
  fail :draining
}

// The present, or else when the shutdown began, which a busy feed may only notice seconds later.
fn time_before_shutdown() -> MonotonicTime {
  Clock.monotonic() - Duration.from_ms(runtime.read(:since_sigterm_ms) else 0)
}

pub fn wake_feeds_at_shutdown() {
  _ = Signal.wait_for_term()
  Hub.wake_all()
}

fn send_messages(edit connection: listener.Connection, messages: [Message]) {
  // No write is over 64 KiB, and other clients get a turn between any two. A scene can't show
  // that, since tasks switch at each of its writes anyway.
  claim before listener.Connection.send(_, bytes) {
    bytes.size <= 64 << 10 and has_given_every_turn()
  }

  var output = List<u8>()
  for message in messages {
    protocol.write_message(message, piece => {
      // This is what keeps the buffered writes small.
      invariant output.size <= buffer_size

      if output.size + piece.size > buffer_size {
        connection.send(output)
        output.clear()
        give_others_a_turn()  // This socket may never make us wait.
      }

      if piece.size <= buffer_size { return output.extend(piece) }
      for chunk in piece.bytes.chunks(max_write_size) {
        connection.send(chunk)
        give_others_a_turn()
      }
    })
  }

  connection.send(output)
}

spec fn has_given_every_turn() -> Bool {
  give_others_a_turn.calls.size == listener.Connection.send.calls.size
}

fn give_others_a_turn() {
  claim tasks.Tasks.sleep called

  _ = tasks.sleep(0s)
}

// The listener calls this whenever a connection ends, unless handle_connection returned normally.
pub fn send_goodbye(socket: net.Conn, reason: listener.EndReason) {
  bye: Bye = match reason {
    :full => :full
    :draining => :shutting_down
    :idle => :timed_out
    :too_long => :too_long
    :stopped(_) | :closed | :aborted => return
  }

  _ = Net.write(socket, protocol.bye_line(bye))
}
