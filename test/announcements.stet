// Runs the built broker through the announcements that give it the most to do.
import net
import tasks
import ./harness { Client, Setup, connect, subscribe, with_broker }

// Much faster than reading it a line at a time.
fn expect_text(edit client: Client, expected: Str) {
  for chunk in expected.bytes.chunks(32 << 10) {
    if client.connection.read_exact(chunk.size) != chunk { panic("a feed has the wrong text") }
  }
}

fn check_wanted_release(port: net.Port) {
  var readers = List.filled_by(499, _ => subscribe(port, "wait 5m require counter"))
  var bystander = subscribe(port, "wait 5m require laser"), lab = connect(port)
  lab.ask("begin 1 0", "ok")
  lab.ask_many(130_000, "held", time => "publish counter time {time} v")
  lab.ask("end 1 10000000", "ok")
  lab.ask("publish laser shot 1 v", "placed 1")
  bystander.expect_line("bundle 1 1 complete")

  readings = List.filled_by(130_000, time => "reading 1 counter {time} v\n").join("")
  tasks.each(edit readers, (_, reader) => {
    reader.expect_line("bundle 1 130000 complete")
    expect_text(edit reader, readings)
  })

  lab.ask("status", "shot 1 subscribers 500 held 0 no_shot 0 evicted 0")
}

fn check_unwanted_release(port: net.Port) {
  _bystanders = List.filled_by(500, _ => subscribe(port, "wait 5m require laser"))
  var lab = connect(port)
  lab.ask("begin 1 0", "ok")
  lab.ask_many(2_000_000, "held", time => "publish counter time {time} v")
  asked_at = Clock.monotonic()
  lab.ask("end 1 10000000", "ok")
  if Clock.monotonic() - asked_at > 10s { panic("the announcement took too long") }
  lab.ask("status", "shot 1 subscribers 500 held 0 no_shot 0 evicted 0")
}

fn main() {
  limits: List<Setting> = ["700M", "1G", "2G"]
  for memory in limits { with_broker(Setup { memory }, check_wanted_release) }

  with_broker(Setup { memory: "8G", hold_mib: 2048 }, check_unwanted_release)
}
