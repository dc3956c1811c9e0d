// Readings that are waiting for an announcement to say which shot they belong to.
import ./reading { Reading, ShotNumber }
import ./timeline { Placed, Timeline }

pub type Holding {
  queues: Map<Text, Deque<Frozen<Reading>>> = Map(),  // by instrument, oldest first
}

pub fn Holding.new() -> Holding { Holding {} }

pub fn Holding.count(self) -> Int { @queues.map((_, queue) => queue.size).sum() }

pub fn Holding.hold(edit self, take held: Frozen<Reading>) {
  @queues.get_or_insert(held.instrument, Deque()).push_back(held)
}

// The readings that an announcement has settled. `no_shot` counts those that fit none.
pub data Released { by_shot: Map<ShotNumber, List<Placed>> = Map(), no_shot: Int = 0 }

pub fn Holding.release(edit self, shots: Timeline) -> Released {
  var released = Released {}
  for instrument, queue in replace(edit @queues, Map()) {
    for held in queue {
      match shots.place(held) {
        :placed(placed) => released.by_shot.get_or_insert(placed.shot, []).push(placed)
        :undecided => @queues.get_or_insert(instrument, Deque()).push_back(held)
        :nowhere => released.no_shot += 1
      }
    }
  }

  released
}
