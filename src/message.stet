// What's queued for a subscriber, and how large it counts as.
must only panic explicitly

import ./batch { Run, bytes_in_runs, copies_in_runs }
import ./bundle { Bundle }
import ./names { Names }
import ./reading { ShotNumber, overhead_bytes }
import ./request { Request, bundle_bytes }
import ./timeline { Placed }

// The chosen instruments that had a reading of the shot evicted.
pub data Loss { shot: ShotNumber, instruments: Names }

pub type Message = bundle(Box<Bundle>) | supplements(Frozen<Run>) | lost(Box<Loss>)

pub spec fn bundles_in(messages: [Message], shot: ShotNumber) -> Int {
  messages.count(message => message is :bundle(bundle) and bundle.shot == shot)
}

pub spec fn copies_in_messages(messages: [Message], wanted: Placed) -> Int {
  messages.sum(message => match message {
    :bundle(bundle) => copies_in_runs(bundle.runs, wanted)
    :supplements(run) => run.readings.count_of(wanted)
    :lost(_) => 0
  })
}

pub spec fn tell_of_loss(messages: [Message], shot: ShotNumber, name: Str) -> Bool {
  any message in messages {
    message is :lost(loss) and loss.shot == shot and loss.instruments.has(name)
  }
}

// What a backlog is charged for the message.
pub spec fn Message.charge(self, request: Request) -> Int {
  claim result >= 0

  match self {
    :bundle(bundle) => request.bundle_charge() + bytes_in_runs(bundle.runs)
    :supplements(run) => run.bytes
    :lost(_) => overhead_bytes
  }
}

// A backlog counts all of the required names, since it's charged for a bundle from the start.
pub fn Message.bytes_in_backlog(self, request: Request) -> Int {
  proved require @charge(request) <= Int.max_value()
  claim never panics
  claim result == @charge(request)

  @bytes(_ => bundle_bytes(request.required))
}

// What a write counts as when memory is short. Unlike a backlog, it only counts the missing names.
pub fn bytes_in_write(messages: [Message]) -> Int {
  var total = 0
  for message in messages {
    add_bytes(edit total, message.bytes(bundle => bundle_bytes(bundle.missing)))
  }

  total
}

// `own_bytes` gives what a bundle counts as without its readings.
inline fn Message.bytes(self, own_bytes: fn(Bundle) -> Int) -> Int {
  match self {
    :bundle(bundle) => {
      var total = own_bytes(bundle)
      for run in bundle.runs { add_bytes(edit total, run.bytes) }

      total
    }
    :supplements(run) => run.bytes
    :lost(_) => overhead_bytes
  }
}

fn add_bytes(edit total: Int, more: Int) {
  total = total.checked_add(more) else panic("a write is no larger than the backlog that it left")
}
