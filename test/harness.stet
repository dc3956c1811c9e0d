// What the scripts share: starting the built broker, and talking to it.
import exec
import net
import settings
import tasks
import server/listener { Connection }

pub const max_payload_size = 4 << 20

// The largest payload that a reading may have.
pub const frame: Text = "x".repeat(max_payload_size)

// The socket has to outlive its connection.
pub unique type Client { socket: net.Conn, connection: Connection }

pub fn connect(port: net.Port) -> Client {
  socket = net.connect("127.0.0.1", port)
  connection = listener.wrap_outgoing(socket.id(), 30s)
  Client { socket, connection }
}

pub fn Client.send(edit self, text: Str) { @connection.send(text) }

pub fn Client.read_line(edit self) -> Text {
  @connection.read_line(max_payload_size + 256).utf8_lossy()
}

pub fn Client.expect_line(edit self, expected: Str) {
  line = @read_line()
  if line != expected {
    panic("expected {expected.first_bytes(60)}, not {line.first_bytes(60)}")
  }
}

// Much faster than reading it a line at a time.
pub fn Client.expect_text(edit self, expected: Str) {
  for chunk in expected.bytes.chunks(32 << 10) {
    if @connection.read_exact(chunk.size) != chunk { panic("a feed has the wrong text") }
  }
}

pub fn Client.ask(edit self, command: Str, reply: Str) {
  @send("{command}\n")
  @expect_line(reply)
}

// Sends the commands without waiting for each reply, as a fast instrument does.
pub fn Client.ask_many(edit self, count: Int, reply: Str, command: fn(Int) -> Text) {
  for first in 0..count by 1_000 {
    size = min(1_000, count - first)
    @send(List.filled_by(size, n => "{command(first + n)}\n").join(""))
    for _ in 0..size { @expect_line(reply) }
  }
}

pub fn Client.read_to_end(edit self) -> listener.EndReason {
  loop {
    _ = @connection.read_some(1 << 20) catch reason { return reason }
  }
}

// The broker closes the connection in good order, with no more lines.
pub fn Client.expect_closed(edit self) {
  _ = @connection.peek(1) catch :closed { return }
  panic("expected the connection to close, not {@read_line().first_bytes(60)}")
}

pub fn Client.close_sending_half(edit self) {
  @connection.flush()
  _ = Net.shutdown(@socket)
}

pub data Status { subscribers: Int, held: Int, evicted: Int }

pub fn Client.status(edit self) -> Status {
  @send("status\n")
  parse_status(@read_line()) else panic("the reply isn't a status")
}

fn parse_status(line: Str) -> Status? {
  ["shot", _, "subscribers", subscribers, "held", held, "no_shot", _, "evicted", evicted] =
    line.words().list() else return none
  Status {
    subscribers: try subscribers.to_int(),
    held: try held.to_int(),
    evicted: try evicted.to_int(),
  }
}

// Whether the next line is `bye full`. It's left unread.
pub fn Client.is_turned_away(edit self) -> Bool { @connection.peek(8) == "bye full" }

pub fn subscribe(port: net.Port, terms: Str) -> Client {
  var client = connect(port)
  client.ask("subscribe {terms}", "subscribed")
  client
}

// Clients subscribe in turn until one is turned away. Returns the others.
pub fn subscribe_until_full(port: net.Port, terms: Str) -> List<Client> {
  var crowd = List<Client>()
  loop {
    var client = connect(port)
    client.send("subscribe {terms}\n")
    if client.is_turned_away() { return crowd }
    client.expect_line("subscribed")
    crowd.push(client)
  }
}

pub fn thousand_names() -> Text { List.filled_by(1_000, n => n.zero_pad(64)).join(",") }

// Leaves a broker with 160 MiB short of memory, until the clients that this returns are dropped.
pub fn use_up_memory(port: net.Port, edit lab: Client) -> List<Client> {
  for _ in 0..13 { lab.ask("publish camera time 5 {frame}", "held") }

  subscribe_until_full(port, "wait 1h require {thousand_names()}")
}

// Begins a shot, and publishes one reading in it from the camera.
pub fn Client.run_shot(edit self, shot: Int, payload: Str) {
  @ask("begin {shot} {shot}\npublish camera shot {shot} {payload}", "ok")
  @expect_line("placed {shot}")
}

pub fn Client.run_shots(edit self, count: Int, payload: Str) {
  for shot in 1..=count { @run_shot(shot, payload) }
}

// Each camera sends 64 KiB of a frame every 5 ms. Returns their replies.
pub fn send_frames_together(port: net.Port, count: Size, shot: Int) -> List<Text> {
  var cameras = List.filled_by(count, _ => connect(port))
  for n, edit camera in cameras { camera.send("publish cam{n} shot {shot} ") }

  part = "x".repeat(64 << 10)
  for _ in 0..max_payload_size / part.size {
    for edit camera in cameras { camera.send(part) }

    _ = tasks.sleep(5ms)
  }

  var replies = List<Text>()
  for edit camera in cameras { camera.send("\n") }
  for edit camera in cameras { replies.push(camera.read_line()) }

  replies
}

// What may fill the memory, but has to give way to others.
pub type Filler = kept_shots | unfinished_bundles | unread_bundle

// Runs 23 shots, up to `last`, with a frame in each. The filler lasts as long as the result.
pub fn fill_memory(port: net.Port, edit lab: Client, filler: Filler, last: Int) -> Client? {
  laggard = match filler {
    :kept_shots => none
    :unfinished_bundles => some(subscribe(port, "wait 1h require dead optional scope"))
    :unread_bundle => some(subscribe(port, "wait 1h require gate optional scope"))
  }

  first = last - 22
  for shot in first..=last {
    lab.ask("begin {shot} {shot}", "ok")
    stamp = if filler is :unread_bundle { first } else { shot }
    lab.ask("publish scope shot {stamp} {frame}", "placed {stamp}")
  }

  lab.ask("publish gate shot {first} open", "placed {first}")
  laggard
}

// The limit is loose, so that a busy machine meets it too.
pub fn expect_within_ten_seconds<E>(work: fn() fails E) fails E {
  began_at = Clock.monotonic()
  work()
  if Clock.monotonic() - began_at > 10s { panic("the broker took too long") }
}

// `memory` is a value for STET_MEMORY.
pub data Setup { memory: Setting? = none, hold_mib: Int? = none, history_mib: Int? = none }

pub fn broker_command(arguments: [Text]) -> exec.Command {
  exec.any_program(Env.get("PROGRAM") else panic("PROGRAM isn't set"), arguments)
}

pub fn free_port() -> net.Port { settings.port("PORT") else panic("PORT isn't set") }

// Returns once the broker is listening.
pub fn start_broker(setup: Setup, port: net.Port, log: exec.Stdio = :inherit) -> exec.Child {
  var arguments: List<Text> = ["--listen", "127.0.0.1:{port}"], variables = List<exec.EnvVar>()
  if setup.hold_mib is some(mib) { arguments += ["--hold-mib", "{mib}"] }
  if setup.history_mib is some(mib) { arguments += ["--history-mib", "{mib}"] }
  if setup.memory is some(value) { variables.push(exec.EnvVar { name: "STET_MEMORY", value }) }
  command = broker_command(arguments)
  start = exec.Start { output: :pipe, error: log, settings: variables }
  :started(server) = exec.start(command, start) else panic("the broker didn't start")
  if Exec.stream(server, :output)?.next() is none { panic("the broker didn't start") }
  server
}

pub fn stop_broker(server: exec.Child) {
  if exec.stop(server, :term, 10s) is not :exited(0) { panic("the broker didn't stop cleanly") }
}

pub fn with_broker<E>(setup: Setup, check: fn(net.Port) fails E) {
  port = free_port()
  server = start_broker(setup, port)
  check(port)
  stop_broker(server)
}
