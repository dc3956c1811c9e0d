// The state that all connections share.
import ./reading { ShotNumber, Time }
import ./timeline { Conflict, Timeline }

pub shared port Hub = Broker { begin, end }

pub type Broker { timeline: Timeline = Timeline() }

pub fn Broker.new() -> Broker { Broker {} }

pub fn Broker.begin(edit self, shot: ShotNumber, start: Time) fails Conflict {
  _ = @timeline.begin(shot, start)
}

pub fn Broker.end(edit self, shot: ShotNumber, end: Time) fails Conflict {
  @timeline.end(shot, end)
}
