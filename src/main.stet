// A broker that gathers instrument readings by shot, and sends each subscriber a bundle of the ones
// that it chose. README.md describes the protocol.

import cli
import net
import tasks
import server/config
import server/listener
import ./broker { Broker, Hub }
import ./large_writes { LargeWrites, Writes }
import ./memory
import ./subscribers { Subscribers }
import ./subscription { Subscription }
import ./talk

// Only these callers can throw a message away, or drop a subscriber or a kept shot that fits.
claim never uses Subscription.take_outbox except [Subscribers.take_messages]
claim never uses Subscribers.take_messages except [Broker.take_messages]
claim never uses Subscribers.remove except [Broker.unsubscribe]
claim never uses Subscribers.cut_off_largest except [Broker.cut_off_largest]
claim never uses Subscribers.drop_lowest_shot except [Broker.drop_lowest_shot]
claim never uses Broker.cut_off_largest except [memory.make_room]
claim never uses Broker.drop_lowest_shot except [memory.make_room]
claim never uses LargeWrites.abandon except [memory.make_room]
claim never uses Broker.take_messages except [talk.feed]
claim never uses Broker.unsubscribe except [talk.feed]

type Mebibytes = Int where 1 <= it <= 1 << 20
type MebibytesOrZero = Int where 0 <= it <= 1 << 20

// Gathers instrument readings by shot, and sends them to subscribers in bundles.
data Options is cli.Cli {
  listen: net.Address,                 // where clients connect
  hold_mib: Mebibytes = 128,           // room for readings whose shot isn't known yet
  backlog_mib: Mebibytes = 256,        // room for what each subscriber has yet to be sent
  history_mib: MebibytesOrZero = 128,  // room for the latest shots, or 0 to keep none
}

// Held readings may never be placed, and only new ones push them out. So if they could use up the
// memory, every reading would be refused from then on. They get half of it at most.
fn lower_to_fit(hold_mib: Mebibytes) -> Mebibytes {
  var mib = hold_mib
  while mib > 1 and not config.has_memory_for_growth(2 * (mib << 20)) { mib -= 1 }

  if mib < hold_mib {
    Log.line("--hold-mib is lowered to {mib}, to fit in the memory limit")
  }

  mib
}

// The exit code is 2 for a bad option, and 1 for any other failure.
fn main() {
  Options { listen: address, hold_mib, backlog_mib, history_mib } = cli.read<Options>("bundler")
  max_held = lower_to_fit(hold_mib) << 20
  hub = Broker(max_held, max_backlog: backlog_mib << 20, max_kept: history_mib << 20)
  with Hub = take hub, Writes = LargeWrites() {
    has_listened = listener.serve(
      address.host,
      address.port,
      talk.options,
      port => Console.line("listening on {address.line_with_port(port)}"),
      connection => talk.handle_connection(edit connection),
      talk.send_goodbye,
      background: talk.wake_feeds_at_shutdown,
    )
    if not has_listened { tasks.quit(1) }
  }
}
