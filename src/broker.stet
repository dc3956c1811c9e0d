// The state that all connections share. No method waits, so no client can hold up another.
import tasks
import ./holding { Holding }
import ./reading { Reading, ShotNumber, Time }
import ./subscription { Message, Request, Subscription }
import ./timeline { Conflict, Placed, Timeline }

pub shared port Hub = Broker {
  begin,
  end,
  publish,
  subscribe,
  unsubscribe,
  take_messages,
  due_at,
  status,
}

pub type SubscriberId = Int

const news = tasks.Notify.new()

// It's woken when the subscriber's `due_at` gets earlier.
pub fn news_for(id: SubscriberId) -> tasks.Notify { news.derive(id) }

// Each reading is offered to every subscriber, so this limits how long one takes.
const max_subscribers = 500

pub type Broker {
  max_backlog: Size,
  timeline: Timeline = Timeline(),
  holding: Holding,
  subscriptions: Map<SubscriberId, Subscription> = Map(),
  next_id: SubscriberId = 0,
  no_shot: Int = 0,
  evicted: Int = 0,
}

// Both limits are in bytes, and `max_backlog` is for each subscriber.
pub fn Broker.new(max_held: Size, max_backlog: Size) -> Broker {
  Broker { max_backlog, holding: Holding(max_held) }
}

pub fn Broker.begin(edit self, shot: ShotNumber, start: Time, now: MonotonicTime) fails Conflict {
  if not @timeline.begin(shot, start) { return }
  var by_shot = @release_held()
  early = by_shot.swap_remove(shot) else []
  @deliver(by_shot, now)
  @tell_subscribers(subscription => subscription.begin(shot, early, now))
}

pub fn Broker.end(edit self, shot: ShotNumber, end: Time, now: MonotonicTime) fails Conflict {
  @timeline.end(shot, end)
  @deliver(@release_held(), now)
}

fn Broker.release_held(edit self) -> Map<ShotNumber, List<Placed>> {
  released = @holding.release(@timeline)
  @no_shot += released.no_shot
  released.by_shot
}

fn Broker.deliver(edit self, by_shot: Map<ShotNumber, List<Placed>>, now: MonotonicTime) {
  for shot, readings in by_shot {
    @tell_subscribers(subscription => subscription.deliver(shot, readings, now))
  }
}

// What became of a reading.
pub type Receipt = placed(ShotNumber) | held | no_shot | full

pub fn Broker.publish(edit self, take published: Reading, now: MonotonicTime) -> Receipt {
  frozen = Frozen.of(published)
  match @timeline.place(frozen) {
    :placed(placed) => {
      @tell_subscribers(subscription => subscription.deliver(placed.shot, [placed], now))
      :placed(placed.shot)
    }
    :undecided => {
      admission = @holding.hold(frozen)
      @evicted += admission.evicted
      if admission.is_held { :held } else { :full }
    }
    :nowhere => {
      @no_shot += 1
      :no_shot
    }
  }
}

// A subscription that goes over its backlog is ended, since skipping messages would leave a gap.
fn Broker.tell_subscribers(edit self, tell: fn(edit Subscription)) {
  var too_far_behind = List<SubscriberId>()
  for id, edit subscription in @subscriptions {
    was_due_at = subscription.due_at()
    tell(edit subscription)
    if subscription.due_at() < was_due_at { news_for(id).wake_all() }
    if subscription.backlog > @max_backlog { too_far_behind.push(id) }
  }

  for id in too_far_behind {
    @unsubscribe(id)
    news_for(id).wake_all()
  }
}

// Returns none if there are too many subscribers.
pub fn Broker.subscribe(edit self, take request: Request) -> SubscriberId? {
  if @subscriptions.size >= max_subscribers { return none }
  id = @next_id
  @next_id += 1
  @subscriptions[id] = Subscription(request)
  id
}

pub fn Broker.unsubscribe(edit self, id: SubscriberId) { @subscriptions.swap_remove(id) }

// Returns none if the subscription was ended for being too far behind.
pub fn Broker.take_messages(edit self, id: SubscriberId, now: MonotonicTime) -> List<Message>? {
  edit subscription = try @subscriptions.get(id)
  subscription.expire(now)
  subscription.take_outbox()
}

// When the subscriber should next call `take_messages`.
pub fn Broker.due_at(self, id: SubscriberId) -> MonotonicTime {
  @subscriptions.get(id)?.due_at() else MonotonicTime.distant_past()
}

// `no_shot` counts the readings that fit no shot, whether or not they were held first.
pub data Status {
  latest_shot: ShotNumber?,
  subscribers: Int,
  held: Int,
  no_shot: Int,
  evicted: Int,
}

pub fn Broker.status(self) -> Status {
  Status {
    latest_shot: @timeline.shots.last()?.number,
    subscribers: @subscriptions.size,
    held: @holding.count(),
    no_shot: @no_shot,
    evicted: @evicted,
  }
}
