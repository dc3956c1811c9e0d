// The state that all connections share. No method waits, so no client can hold up another.
import tasks
import ./reading { Reading, ShotNumber, Time }
import ./subscription { Message, Request, Subscription }
import ./timeline { Conflict, Timeline }

pub shared port Hub = Broker { begin, end, publish, subscribe, unsubscribe, take_messages, due_at }

pub type SubscriberId = Int

const news = tasks.Notify.new()

// It's woken when the subscriber's `due_at` gets earlier.
pub fn news_for(id: SubscriberId) -> tasks.Notify { news.derive(id) }

pub type Broker {
  timeline: Timeline = Timeline(),
  subscriptions: Map<SubscriberId, Subscription> = Map(),
  next_id: SubscriberId = 0,
}

pub fn Broker.new() -> Broker { Broker {} }

pub fn Broker.begin(edit self, shot: ShotNumber, start: Time, now: MonotonicTime) fails Conflict {
  if not @timeline.begin(shot, start) { return }
  @tell_subscribers(subscription => subscription.begin(shot, [], now))
}

pub fn Broker.end(edit self, shot: ShotNumber, end: Time) fails Conflict {
  @timeline.end(shot, end)
}

// What became of a reading.
pub type Receipt = placed(ShotNumber) | no_shot

pub fn Broker.publish(edit self, take reading: Reading, now: MonotonicTime) -> Receipt {
  match @timeline.place(Frozen.of(reading)) {
    :placed(placed) => {
      @tell_subscribers(subscription => subscription.deliver(placed.shot, [placed], now))
      :placed(placed.shot)
    }
    :undecided | :nowhere => :no_shot
  }
}

fn Broker.tell_subscribers(edit self, tell: fn(edit Subscription)) {
  for id, edit subscription in @subscriptions {
    was_due_at = subscription.due_at()
    tell(edit subscription)
    if subscription.due_at() < was_due_at { news_for(id).wake_all() }
  }
}

pub fn Broker.subscribe(edit self, take request: Request) -> SubscriberId {
  id = @next_id
  @next_id += 1
  @subscriptions[id] = Subscription(request)
  id
}

pub fn Broker.unsubscribe(edit self, id: SubscriberId) { @subscriptions.swap_remove(id) }

// Returns none if the subscription has ended.
pub fn Broker.take_messages(edit self, id: SubscriberId, now: MonotonicTime) -> List<Message>? {
  edit subscription = try @subscriptions.get(id)
  subscription.expire(now)
  subscription.take_outbox()
}

// When the subscriber should next call `take_messages`.
pub fn Broker.due_at(self, id: SubscriberId) -> MonotonicTime {
  @subscriptions.get(id)?.due_at() else MonotonicTime.distant_past()
}
