// Runs the built broker through the readings that give it the most to do.
import net
import ./harness { Setup, connect, with_broker }

fn within_ten_seconds<E>(work: fn() fails E) fails E {
  began_at = Clock.monotonic()
  work()
  if Clock.monotonic() - began_at > 10s { panic("publishing took too long") }
}

// A gateway fills the room for held readings early in a long shot.
fn check_channels(port: net.Port, count: Int) {
  var gateway = connect(port)
  gateway.ask("begin 1 0", "ok")
  within_ten_seconds(() => {
    gateway.ask_many(1_000_000, "held", time => "publish ch{time % count} time {time} v")
  })

  gateway.ask("status", "shot 1 subscribers 0 held 130944 no_shot 0 evicted 869056")
}

fn main() {
  for count in [1_000, 10_000] { with_broker(Setup {}, port => check_channels(port, count)) }
}
