// What's queued for a subscriber, and how large it counts as.
must only panic explicitly

import ./batch { Run, bytes_in_runs, copies_in_runs }
import ./bundle { Bundle }
import ./names { Names }
import ./reading { ShotNumber, overhead_bytes }
import ./request { Request }
import ./timeline { Placed }

// The chosen instruments that had a reading of the shot evicted.
pub data Loss { shot: ShotNumber, instruments: Names }

pub type Message = bundle(Box<Bundle>) | supplements(Frozen<Run>) | lost(Box<Loss>)

pub spec fn bundles_in(messages: [Message], shot: ShotNumber) -> Int {
  messages.count(message => message is :bundle(bundle) and bundle.shot == shot)
}

pub spec fn copies_in_messages(messages: [Message], wanted: Placed) -> Int {
  messages.sum(message => match message {
    :bundle(bundle) => copies_in_runs(bundle.runs, wanted)
    :supplements(run) => run.readings.count_of(wanted)
    :lost(_) => 0
  })
}

pub spec fn tell_of_loss(messages: [Message], shot: ShotNumber, name: Str) -> Bool {
  any message in messages {
    message is :lost(loss) and loss.shot == shot and loss.instruments.has(name)
  }
}

// What a backlog is charged for the message.
pub spec fn Message.charge(self, request: Request) -> Int {
  claim result >= 0

  match self {
    :bundle(bundle) => request.bundle_charge() + bytes_in_runs(bundle.runs)
    :supplements(run) => run.bytes
    :lost(_) => overhead_bytes
  }
}
