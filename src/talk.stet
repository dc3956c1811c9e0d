// Handles one connection: it reads each line, parses it, and sends the reply.
import net
import server/listener
import ./broker { Hub }
import ./protocol
import ./timeline { Conflict }

pub const options: listener.Options = listener.Options {
  idle_timeout: forever,  // The trap may be idle for days.
  read_timeout: 60s,
  shutdown_timeout: 4s,
  files_per_connection: 0,
}

pub fn handle_connection(edit connection: listener.Connection) {
  loop {
    connection.mark_idle()
    line = connection.read_line(protocol.max_line_size)

    // A bad line closes the connection, since the client may be speaking some other protocol.
    command = protocol.parse_command(line) else return connection.send("bye bad_command\n")
    reply = match command {
      :begin(shot, start) => announce(() => Hub.begin(shot, start))
      :end(shot, end) => announce(() => Hub.end(shot, end))
    }

    connection.send("{reply}\n")
  }
}

fn announce(boundary: fn() fails Conflict) -> Text {
  boundary() catch conflict { return "error {conflict.name}" }
  "ok"
}

// The listener calls this whenever a connection ends, unless handle_connection returned normally.
pub fn send_goodbye(socket: net.Conn, reason: listener.EndReason) {
  goodbye = match reason {
    :full => "bye full\n"
    :draining => "bye shutting_down\n"
    :idle => "bye timed_out\n"
    :too_long => "bye too_long\n"
    :stopped(_) | :closed | :aborted => return
  }

  _ = Net.write(socket, goodbye)
}
