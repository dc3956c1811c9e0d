// Runs the built broker on real sockets, with the largest reading and the most subscribers.
import net
import server/listener { Connection }
import ./harness { Setup, ask, connect, expect_line, max_payload_size, subscribe, with_broker }

const max_subscribers = 500
const max_held = 131_072  // empty readings, in the default room

// One boundary releases as many readings as can be held.
fn check_release(edit lab: Connection, edit subscriber: Connection) {
  batch_size = 1024
  for _ in 0..max_held / batch_size {
    lab.send("publish camera shot 2 \n".repeat(batch_size))
    for _ in 0..batch_size { expect_line(edit lab, "held") }
  }

  // The room is exactly full, so one more evicts the oldest.
  ask(edit lab, "publish camera shot 2 ", "held")
  ask(
    edit lab,
    "status",
    "shot 1 subscribers {max_subscribers} held {max_held} no_shot 0 evicted 1",
  )

  ask(edit lab, "begin 2 200", "ok")
  expect_line(edit subscriber, "lost 2 camera")
  expect_line(edit subscriber, "bundle 2 {max_held} complete")
  for _ in 0..max_held { expect_line(edit subscriber, "reading 2 camera - ") }
}

// 63 of the largest readings fit in the default backlog, and 64 don't.
fn check_backlog(edit lab: Connection, edit subscriber: Connection, frame: Str) {
  ask(edit subscriber, "subscribe wait 1h require dead optional scope", "subscribed")
  ask(edit lab, "begin 0 0", "ok")
  for _ in 0..63 { ask(edit lab, "publish scope shot 0 {frame}", "placed 0") }

  ask(edit lab, "status", "shot 0 subscribers 1 held 0 no_shot 0 evicted 0")
  ask(edit lab, "publish scope shot 0 {frame}", "placed 0")
  expect_line(edit subscriber, "bye too_far_behind")
}

fn check_broker(port: net.Port) {
  var sockets = List<net.Conn>(), clients = List<Connection>()
  for _ in 0..max_subscribers + 3 {
    socket = net.connect("127.0.0.1", port)
    clients.push(listener.wrap_outgoing(socket.id(), 30s))
    sockets.push(socket)
  }

  var lab = clients.pop() else panic("no client"), extra = clients.pop() else panic("no client")
  var laggard = clients.pop() else panic("no client")
  frame = "x".repeat(max_payload_size)
  check_backlog(edit lab, edit laggard, frame)

  for n, edit client in clients {
    terms = if n == 0 { "wait 1m require camera" } else { "wait 2s require probe,dead" }
    ask(edit client, "subscribe {terms}", "subscribed")
  }

  ask(edit extra, "subscribe wait 1s require probe", "bye full")

  ask(edit lab, "publish probe time 150 4.2 K", "held")
  ask(edit lab, "publish camera time 160 {frame}", "held")
  began_at = Clock.monotonic()
  ask(edit lab, "begin 1 100\nend 1 200", "ok")
  expect_line(edit lab, "ok")

  expect_line(edit clients[0], "bundle 1 1 complete")
  expect_line(edit clients[0], "reading 1 camera 160 {frame}")
  for edit client in clients[1..] {
    expect_line(edit client, "bundle 1 1 incomplete dead")
    if Clock.monotonic() - began_at < 2s { panic("an incomplete bundle came early") }
    expect_line(edit client, "reading 1 probe 150 4.2 K")
  }

  // The largest reading goes to all of those at once.
  ask(edit lab, "publish probe shot 1 {frame}", "placed 1")
  supplement = "supplement 1 probe - {frame}"
  for edit client in clients[1..] { expect_line(edit client, supplement) }

  // More than a whole backlog passes through a subscriber that keeps reading.
  for _ in 0..70 {
    ask(edit lab, "publish camera shot 1 {frame}", "placed 1")
    expect_line(edit clients[0], "supplement 1 camera - {frame}")
  }

  ask(edit lab, "status", "shot 1 subscribers {max_subscribers} held 0 no_shot 0 evicted 0")
  check_release(edit lab, edit clients[0])
  ask(edit lab, "publish camera shot 1 {frame}{"x".repeat(256)}", "bye too_long")
}

// Far more readings are evicted than can be recorded one by one, but none is near a shot.
fn check_skewed_clock(port: net.Port) {
  var reader = subscribe(port, "wait 5m require camera optional skewed"), lab = connect(port)
  far_off = 1_000_000_000_000_000_000
  frame = "x".repeat(400_000)
  lab.ask("begin 1 0", "ok")
  for time in [far_off, 10, 20, 30] { lab.ask("publish camera time {time} {frame}", "held") }

  lab.ask("begin 2 100", "ok")
  reader.expect_line("lost 1 camera")
  reader.expect_line("bundle 1 2 complete")
  for time in [20, 30] { reader.expect_line("reading 1 camera {time} {frame}") }

  lab.ask_many(300_000, "held", n => "publish skewed time {far_off + n} v")
  lab.ask("publish camera time 150 a", "held")
  lab.ask("end 2 200", "ok")
  reader.expect_line("bundle 2 1 complete")
  reader.expect_line("reading 2 camera 150 a")
}

fn main() {
  with_broker(Setup {}, check_broker)
  with_broker(Setup { hold_mib: 1 }, check_skewed_clock)
}
