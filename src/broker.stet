// The state that all connections share. No method waits, so no client can hold up another.
import ./holding { Holding }
import ./reading { Reading, ShotNumber, Time }
import ./subscribers { SubscriberId, Subscribers }
import ./subscription { Message, Request }
import ./timeline { Conflict, Timeline }

pub shared port Hub = Broker {
  begin,
  end,
  publish,
  subscribe,
  unsubscribe,
  take_messages,
  due_at,
  status,
}

pub type Broker {
  timeline: Timeline = Timeline(),
  holding: Holding,
  subscribers: Subscribers,
  no_shot: Int = 0,
  evicted: Int = 0,
}
  // The subscribers have been told of every shot, and of none that's still to come.
  claim every shot in @timeline.shots { @subscribers.begun.has(shot.number) }
  claim every number in @subscribers.begun {
    @timeline.shots.last() is some(latest) and number <= latest.number
  }

// Both limits are in bytes, and `max_backlog` is for each subscriber.
pub fn Broker.new(max_held: Size, max_backlog: Size) -> Broker {
  Broker { holding: Holding(max_held), subscribers: Subscribers(max_backlog) }
}

pub fn Broker.begin(edit self, shot: ShotNumber, start: Time, now: MonotonicTime) fails Conflict {
  if not @timeline.begin(shot, start) { return }
  released = @holding.release(@timeline)
  @no_shot += released.no_shot
  for earlier, readings in released.by_shot {
    if earlier != shot { @subscribers.deliver(earlier, readings, now) }
  }

  @subscribers.begin(shot, released.by_shot.get(shot) else [], now)
}

pub fn Broker.end(edit self, shot: ShotNumber, end: Time, now: MonotonicTime) fails Conflict {
  @timeline.end(shot, end)
  released = @holding.release(@timeline)
  @no_shot += released.no_shot
  for number, readings in released.by_shot { @subscribers.deliver(number, readings, now) }
}

// What became of a reading.
pub type Receipt = placed(ShotNumber) | held | no_shot | full

pub fn Broker.publish(edit self, take published: Reading, now: MonotonicTime) -> Receipt {
  frozen = Frozen.of(published)
  match @timeline.place(frozen) {
    :placed(placed) => {
      @subscribers.deliver(placed.shot, [placed], now)
      :placed(placed.shot)
    }
    :undecided => {
      admission = @holding.hold(frozen)
      @evicted += admission.evicted
      if admission.is_held { :held } else { :full }
    }
    :nowhere => {
      @no_shot += 1
      :no_shot
    }
  }
}

pub fn Broker.subscribe(edit self, take request: Request) -> SubscriberId? {
  @subscribers.add(request)
}

pub fn Broker.unsubscribe(edit self, id: SubscriberId) { @subscribers.remove(id) }

// The list is frozen, or it would be copied out of the shared state a reading at a time.
pub fn Broker.take_messages(
  edit self,
  id: SubscriberId,
  now: MonotonicTime,
) -> Frozen<List<Message>>? {
  Frozen.of(try @subscribers.take_messages(id, now))
}

pub fn Broker.due_at(self, id: SubscriberId) -> MonotonicTime { @subscribers.due_at(id) }

// `no_shot` counts the readings that fit no shot, whether or not they were held first.
pub data Status {
  latest_shot: ShotNumber?,
  subscribers: Int,
  held: Int,
  no_shot: Int,
  evicted: Int,
}

pub fn Broker.status(self) -> Status {
  Status {
    latest_shot: @timeline.shots.last()?.number,
    subscribers: @subscribers.count(),
    held: @holding.count(),
    no_shot: @no_shot,
    evicted: @evicted,
  }
}
