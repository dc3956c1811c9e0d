// Runs the built broker on real sockets, with plenty of memory and at each of its other limits.
import net
import ./harness { Client, Setup, connect, frame, subscribe, with_broker }

const max_subscribers = 500
const max_held = 131_072  // empty readings, in the default room

// One boundary releases as many readings as can be held.
fn check_release(edit lab: Client, edit subscriber: Client) {
  batch_size = 1024
  for _ in 0..max_held / batch_size {
    lab.send("publish camera shot 2 \n".repeat(batch_size))
    for _ in 0..batch_size { lab.expect_line("held") }
  }

  // The room is exactly full, so one more evicts the oldest.
  lab.ask("publish camera shot 2 ", "held")
  lab.ask("status", "shot 1 subscribers {max_subscribers} held {max_held} no_shot 0 evicted 1")

  lab.ask("begin 2 200", "ok")
  subscriber.expect_line("lost 2 camera")
  subscriber.expect_line("bundle 2 {max_held} complete")
  for _ in 0..max_held { subscriber.expect_line("reading 2 camera - ") }
}

// 63 of the largest readings fit in the default backlog, and 64 don't.
fn check_backlog(port: net.Port, edit lab: Client) {
  var subscriber = subscribe(port, "wait 1h require dead optional scope")
  lab.ask("begin 0 0", "ok")
  for _ in 0..63 { lab.ask("publish scope shot 0 {frame}", "placed 0") }

  lab.ask("status", "shot 0 subscribers 1 held 0 no_shot 0 evicted 0")
  lab.ask("publish scope shot 0 {frame}", "placed 0")
  subscriber.expect_line("bye too_far_behind")
}

fn check_broker(port: net.Port) {
  var lab = connect(port), extra = connect(port)
  check_backlog(port, edit lab)

  var clients = List.filled_by(max_subscribers, n => {
    subscribe(port, if n == 0 { "wait 1m require camera" } else { "wait 2s require probe,dead" })
  })

  extra.ask("subscribe wait 1s require probe", "bye full")

  lab.ask("publish probe time 150 4.2 K", "held")
  lab.ask("publish camera time 160 {frame}", "held")
  began_at = Clock.monotonic()
  lab.ask("begin 1 100\nend 1 200", "ok")
  lab.expect_line("ok")

  clients[0].expect_line("bundle 1 1 complete")
  clients[0].expect_line("reading 1 camera 160 {frame}")
  for edit client in clients[1..] {
    client.expect_line("bundle 1 1 incomplete dead")
    if Clock.monotonic() - began_at < 2s { panic("an incomplete bundle came early") }
    client.expect_line("reading 1 probe 150 4.2 K")
  }

  // The largest reading goes to all of those at once.
  lab.ask("publish probe shot 1 {frame}", "placed 1")
  supplement = "supplement 1 probe - {frame}"
  for edit client in clients[1..] { client.expect_line(supplement) }

  // More than a whole backlog passes through a subscriber that keeps reading.
  for _ in 0..70 {
    lab.ask("publish camera shot 1 {frame}", "placed 1")
    clients[0].expect_line("supplement 1 camera - {frame}")
  }

  lab.ask("status", "shot 1 subscribers {max_subscribers} held 0 no_shot 0 evicted 0")
  check_release(edit lab, edit clients[0])
  lab.ask("publish camera shot 1 {frame}{"x".repeat(256)}", "bye too_long")
}

// Far more readings are evicted than can be recorded one by one, but none is near a shot.
fn check_skewed_clock(port: net.Port) {
  var reader = subscribe(port, "wait 5m require camera optional skewed"), lab = connect(port)
  far_off = 1_000_000_000_000_000_000
  image = "x".repeat(400_000)
  lab.ask("begin 1 0", "ok")
  for time in [far_off, 10, 20, 30] { lab.ask("publish camera time {time} {image}", "held") }

  lab.ask("begin 2 100", "ok")
  reader.expect_line("lost 1 camera")
  reader.expect_line("bundle 1 2 complete")
  for time in [20, 30] { reader.expect_line("reading 1 camera {time} {image}") }

  lab.ask_many(300_000, "held", n => "publish skewed time {far_off + n} v")
  lab.ask("publish camera time 150 a", "held")
  lab.ask("end 2 200", "ok")
  reader.expect_line("bundle 2 1 complete")
  reader.expect_line("reading 2 camera 150 a")
}

// A line has 256 bytes for what comes before the largest payload, and this command uses 17.
fn check_longest_lines(port: net.Port) {
  var lab = connect(port)
  lab.ask("begin 1 0", "ok")
  answers = [
    (4_194_304, "placed 1"),
    (4_194_305, "bye bad_command"),
    (4_194_543, "bye bad_command"),
    (4_194_544, "bye too_long"),
  ]
  for (size, reply) in answers {
    for ending in ["\n", "\r\n"] {
      var client = connect(port)
      client.send("publish a shot 1 {"x".repeat(size)}{ending}")
      client.expect_line(reply)
    }
  }
}

// The 200,001st shot makes the broker forget the first 100,000.
fn check_forgotten_shots(port: net.Port) {
  var lab = connect(port)
  lab.ask_many(200_001, "ok", shot => "begin {shot} {10 * shot}")
  lab.ask("publish a shot 99999 v", "error no_shot")
  lab.ask("publish a time 999999 v", "error no_shot")
  lab.ask("abort 99999 999995", "error unknown_shot")
  lab.ask("abort 100000 1000005", "ok")
  lab.ask("publish a time 1000004 v", "placed 100000")
  lab.ask("status", "shot 200000 subscribers 0 held 0 no_shot 2 evicted 0")
}

// A scene can't close half of a connection. The line that has no LF mustn't count.
fn check_half_close(port: net.Port) {
  var reader = subscribe(port, "wait 5m require laser"), laser = connect(port)
  laser.send("begin 1 0\npublish laser shot 1 a\npublish laser shot 1 b")
  laser.close_sending_half()
  laser.expect_text("ok\nplaced 1\n")
  laser.expect_closed()

  reader.expect_text("bundle 1 1 complete\nreading 1 laser - a\n")
  reader.close_sending_half()
  reader.expect_closed()
  var lab = connect(port)
  lab.ask("status", "shot 1 subscribers 0 held 0 no_shot 0 evicted 0")
}

fn main() {
  with_broker(Setup {}, check_broker)
  with_broker(Setup { hold_mib: 1 }, check_skewed_clock)
  with_broker(Setup {}, check_longest_lines)
  with_broker(Setup {}, check_forgotten_shots)
  with_broker(Setup {}, check_half_close)
}
