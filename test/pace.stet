// Runs the built broker through the readings that give it the most to do.
import net
import tasks
import ./harness { Setup, connect, expect_within_ten_seconds, subscribe, with_broker }

// A gateway fills the room for held readings early in a long shot.
fn check_channels(port: net.Port, count: Int) {
  var gateway = connect(port)
  gateway.ask("begin 1 0", "ok")
  expect_within_ten_seconds(() => {
    gateway.ask_many(1_000_000, "held", time => "publish ch{time % count} time {time} v")
  })

  gateway.ask("status", "shot 1 subscribers 0 held 130944 no_shot 0 evicted 869056")
}

// An instrument comes back from an outage with readings for only the later half of its shots.
fn check_backfill(port: net.Port) {
  var readers = List.filled_by(20, _ => subscribe(port, "wait 2d require a")), lab = connect(port)
  lab.ask_many(100_000, "ok", shot => "begin {shot} {shot}")
  shots = List.filled_by(50_000, n => 50_000 + n)
  bundles = shots.map(shot => "bundle {shot} 1 complete\nreading {shot} a - v\n").join("")
  expect_within_ten_seconds(() => {
    for chunk in shots.chunks(1_000) {
      lab.send(chunk.map(shot => "publish a shot {shot} v\n").join(""))
      for shot in chunk { lab.expect_line("placed {shot}") }
    }
  })

  tasks.each(edit readers, (_, reader) => {
    reader.expect_text(bundles)
    reader.ask("leave", "bye bad_command")  // No other bundle comes ahead of this.
  })
}

fn main() {
  for count in [1_000, 10_000] { with_broker(Setup {}, port => check_channels(port, count)) }

  with_broker(Setup {}, check_backfill)
}
