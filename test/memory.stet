// Runs the built broker with less memory than its quotas add up to.
import exec
import net
import server/listener { Connection }
import ./harness { ask, expect_line, max_payload_size, with_broker }

// The socket has to outlive its connection.
unique type Client { socket: net.Conn, connection: Connection }

fn connect(port: net.Port) -> Client {
  socket = net.connect("127.0.0.1", port)
  connection = listener.wrap_outgoing(socket.id(), 30s)
  Client { socket, connection }
}

fn Client.ask(edit self, command: Str, reply: Str) { ask(edit @connection, command, reply) }
fn Client.expect_line(edit self, expected: Str) { expect_line(edit @connection, expected) }

// One physicist waits for a dead instrument, and another needs neither that nor the camera.
fn check_dead_instrument(port: net.Port) {
  var lab = connect(port), laggard = connect(port), bystander = connect(port)
  laggard.ask("subscribe wait 1h require dead optional camera", "subscribed")
  bystander.ask("subscribe wait 1m require probe", "subscribed")
  lab.ask("begin 1 100", "ok")
  frame = "x".repeat(max_payload_size)
  for _ in 0..60 { lab.ask("publish camera shot 1 {frame}", "placed 1") }

  lab.ask("publish probe shot 1 cold", "placed 1")
  bystander.expect_line("bundle 1 1 complete")
  laggard.expect_line("bye too_far_behind")
}

fn main() {
  little_memory: List<exec.EnvVar> = [exec.EnvVar { name: "STET_MEMORY", value: "160M" }]
  with_broker(little_memory, check_dead_instrument)
}
