// What the scripts share: starting the built broker, and talking to it.
import exec
import net
import settings
import server/listener { Connection }

pub const max_payload_size = 4 << 20

pub fn expect_line(edit client: Connection, expected: Str) {
  line = client.read_line(max_payload_size + 256).utf8_lossy()
  if line != expected {
    panic("expected {expected.first_bytes(60)}, not {line.first_bytes(60)}")
  }
}

pub fn ask(edit client: Connection, command: Str, reply: Str) {
  client.send("{command}\n")
  expect_line(edit client, reply)
}

// The socket has to outlive its connection.
pub unique type Client { socket: net.Conn, pub connection: Connection }

pub fn connect(port: net.Port) -> Client {
  socket = net.connect("127.0.0.1", port)
  connection = listener.wrap_outgoing(socket.id(), 30s)
  Client { socket, connection }
}

pub fn Client.ask(edit self, command: Str, reply: Str) { ask(edit @connection, command, reply) }
pub fn Client.expect_line(edit self, expected: Str) { expect_line(edit @connection, expected) }
pub fn Client.read_line(edit self) -> Text { @connection.read_line(100).utf8_lossy() }

// Much faster than reading it a line at a time.
pub fn expect_text(edit client: Client, expected: Str) {
  for chunk in expected.bytes.chunks(32 << 10) {
    if client.connection.read_exact(chunk.size) != chunk { panic("a feed has the wrong text") }
  }
}

// Sends the commands without waiting for each reply, as a fast instrument does.
pub fn Client.ask_many(edit self, count: Int, reply: Str, command: fn(Int) -> Text) {
  for first in 0..count by 1_000 {
    size = min(1_000, count - first)
    @connection.send(List.filled_by(size, n => "{command(first + n)}\n").join(""))
    for _ in 0..size { @expect_line(reply) }
  }
}

pub fn Client.read_to_end(edit self) -> listener.EndReason {
  loop {
    _ = @connection.read_some(1 << 20) catch reason { return reason }
  }
}

pub fn subscribe(port: net.Port, terms: Str) -> Client {
  var client = connect(port)
  client.ask("subscribe {terms}", "subscribed")
  client
}

pub fn thousand_names() -> Text { List.filled_by(1_000, n => n.zero_pad(64)).join(",") }

// Leaves a broker with 160 MiB short of memory, until the clients that this returns are dropped.
pub fn use_up_memory(port: net.Port, edit lab: Client) -> List<Client> {
  frame = "x".repeat(max_payload_size)
  for _ in 0..13 { lab.ask("publish camera time 5 {frame}", "held") }

  command = "subscribe wait 1h require {thousand_names()}\n"
  var crowd = List<Client>()
  loop {
    var client = connect(port)
    client.connection.send(command)
    if client.connection.peek(8) == "bye full" { return crowd }
    client.expect_line("subscribed")
    crowd.push(client)
  }
}

// Runs shots 1 to `count`, each with one reading from the camera.
pub fn Client.run_shots(edit self, count: Int, payload: Str) {
  for shot in 1..=count {
    @ask("begin {shot} {shot}\npublish camera shot {shot} {payload}", "ok")
    @expect_line("placed {shot}")
  }
}

// What may fill the memory, but has to give way to others.
pub type Filler = kept_shots | unfinished_bundles | unread_bundle

// Runs 23 shots, up to `last`, with a frame in each. The filler lasts as long as the result.
pub fn fill_memory(port: net.Port, edit lab: Client, filler: Filler, last: Int) -> Client? {
  laggard = match filler {
    :kept_shots => none
    :unfinished_bundles => some(subscribe(port, "wait 1h require dead optional scope"))
    :unread_bundle => some(subscribe(port, "wait 1h require gate optional scope"))
  }

  frame = "x".repeat(max_payload_size)
  first = last - 22
  for shot in first..=last {
    lab.ask("begin {shot} {shot}", "ok")
    stamp = if filler is :unread_bundle { first } else { shot }
    lab.ask("publish scope shot {stamp} {frame}", "placed {stamp}")
  }

  lab.ask("publish gate shot {first} open", "placed {first}")
  laggard
}

// `memory` is a value for STET_MEMORY.
pub data Setup { memory: Setting? = none, hold_mib: Int? = none, history_mib: Int? = none }

pub fn with_broker<E>(setup: Setup, check: fn(net.Port) fails E) {
  program = Env.get("PROGRAM") else panic("PROGRAM isn't set")
  port = settings.port("PORT") else panic("PORT isn't set")
  var arguments: List<Text> = ["--listen", "127.0.0.1:{port}"], variables = List<exec.EnvVar>()
  if setup.hold_mib is some(mib) { arguments += ["--hold-mib", "{mib}"] }
  if setup.history_mib is some(mib) { arguments += ["--history-mib", "{mib}"] }
  if setup.memory is some(value) { variables.push(exec.EnvVar { name: "STET_MEMORY", value }) }
  command = exec.any_program(program, arguments)
  start = exec.Start { output: :pipe, error: :inherit, settings: variables }
  :started(server) = exec.start(command, start) else panic("the broker didn't start")
  if Exec.stream(server, :output)?.next() is none { panic("the broker didn't start") }

  check(port)
  if exec.stop(server, :term, 10s) is not :exited(0) { panic("the broker didn't stop cleanly") }
}
