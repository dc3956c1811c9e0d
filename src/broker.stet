// The state that all connections share. No method waits, so no client can hold up another.
must only panic explicitly

import ./batch { Batch, max_batch_bytes }
import ./catch_up
import ./evictions { Evictions }
import ./holding { Holding, Released }
import ./message { Message }
import ./reading { Reading, ShotNumber, Time }
import ./request { Request }
import ./subscribers { Accepted, Refusal, SubscriberId, Subscribers }
import ./timeline { Announcement, Conflict, Placed, Shot, Timeline }

pub shared port Hub = Broker {
  begin,
  end,
  abort,
  publish,
  catch_up_cost,
  subscribe,
  unsubscribe,
  cut_off_largest,
  drop_lowest_shot,
  take_messages,
  due_at,
  is_finished_by,
  wake_all,
  status,
}

pub type Broker {
  timeline: Timeline = Timeline(),
  holding: Holding,
  evictions: Evictions = Evictions(),
  subscribers: Subscribers,
  no_shot: Int = 0,
  evicted: Int = 0,
  published: ProofOnly<List<Reading>> = proof_only([]),  // all but those that were refused as full
}
  // Each published reading has been delivered, is still held, or is counted as lost.
  claim @subscribers.delivered.size + @holding.total() + @no_shot + @evicted == @published.size
  claim every wanted: Reading {
    copies_in_placed(@subscribers.delivered, wanted) + @holding.copies(wanted)
      <= @published.count_of(wanted)
  }
  // None is held once its shot is known, and each that was delivered stays covered by its shot.
  claim every wanted: Reading {
    @holding.copies(wanted) == 0 or @timeline.leaves_open(wanted.stamp)
  }
  claim @timeline.never_contradicts(@subscribers.delivered)
  claim every method except [begin, end, abort, publish] { identical(@timeline, old @timeline) }
  // Between announcements, a reading only stops being held if it's recorded as evicted.
  claim every method except [begin, end, abort] {
    @evictions.has_all(old @evictions) and every wanted: Reading {
      @holding.copies(wanted) >= (old @holding).copies(wanted) or @evictions.has(wanted)
    }
  }
  // The subscribers have been told of every shot, and of none that's still to come.
  claim every shot in @timeline.shots { @subscribers.begun.has(shot.number) }
  claim every number in @subscribers.begun {
    @timeline.shots.last() is some(latest) and number <= latest.number
  }

spec fn copies_in_placed(readings: [Placed], wanted: Reading) -> Int {
  readings.count(placed => placed.reading.value == wanted)
}

// Each held reading that the timeline now covers has been delivered, and each that it leaves open
// is still held.
spec fn Broker.has_released(self, before: Broker) -> Bool {
  @evicted == before.evicted and @published == before.published and every wanted: Reading {
    held = before.holding.copies(wanted)
    @holding.copies(wanted) == holding.kept(held, wanted, @timeline)
      and copies_in_placed(@subscribers.delivered, wanted)
        == copies_in_placed(before.subscribers.delivered, wanted)
          + holding.settled(held, wanted, @timeline)
  }
}

// The subscribers have been told of each evicted reading that the timeline now covers, and no abort
// can cut it off. Each that it leaves open is still on record.
spec fn Broker.has_reported(self, before: Broker) -> Bool {
  every evicted: Reading {
    if before.evictions.has(evicted) and before.timeline.leaves_open(evicted.stamp) {
      (if @timeline.leaves_open(evicted.stamp) { @evictions.has(evicted) })
        and every shot in @timeline.shots {
          if shot.covers(evicted.stamp) {
            @subscribers.know_of_loss(shot.number, evicted.instrument) and shot.pins(evicted.stamp)
          }
        }
    }
  }
}

// The limits are in bytes, and `max_backlog` is for each subscriber.
pub fn Broker.new(max_held: Size, max_backlog: Size, max_kept: Size) -> Broker {
  claim result.holding.max_bytes == max_held and result.subscribers.max_backlog == max_backlog
  claim result.subscribers.history.max_bytes == max_kept

  Broker { holding: Holding(max_held), subscribers: Subscribers(max_backlog, max_kept) }
}

pub fn Broker.begin(edit self, shot: ShotNumber, start: Time, now: MonotonicTime) fails Conflict {
  claim if succeeds { @has_released(old self) } else { identical(self, old self) }
  claim @has_reported(old self)
  claim succeeds
    == ((every earlier in old @timeline.shots { earlier.precedes(Shot { number: shot, start }) })
      or any same in old @timeline.shots { same.number == shot and same.start == start })
  claim identical(self, old self)
    or (@subscribers.begun == old @subscribers.begun + [shot]
      and @timeline.announced
        == old @timeline.announced + [Announcement { boundary: :start, shot, time: start }])
  claim if succeeds { @timeline.has(shot) }

  if not @timeline.begin(shot, start) { return }
  if shot > 0 {
    report_losses(edit @subscribers, @evictions, edit @timeline, shot - 1, now)
  }

  var released = @holding.release(@timeline)
  count_lost(edit @no_shot, released.no_shot)
  early = released.by_shot.swap_remove(shot) else []
  deliver_released(edit @subscribers, released, edit @timeline, now)
  lost = @evictions.lost_in(Shot { number: shot, start })
  @subscribers.begin(Batch(shot, early, lost), now)
  @evictions.forget_settled(@timeline)
}

pub fn Broker.end(edit self, shot: ShotNumber, end: Time, now: MonotonicTime) fails Conflict {
  claim if succeeds { @has_released(old self) } else { identical(self, old self) }
  claim @has_reported(old self)
  claim succeeds == (old @timeline).accepts_end(shot, end)
  claim if succeeds {
    @timeline.announced
      == old @timeline.announced + [Announcement { boundary: :end, shot, time: end }]
  }

  @timeline.end(shot, end)
  report_losses(edit @subscribers, @evictions, edit @timeline, shot, now)
  released = @holding.release(@timeline)
  count_lost(edit @no_shot, released.no_shot)
  deliver_released(edit @subscribers, released, edit @timeline, now)
  @evictions.forget_settled(@timeline)
}

pub fn Broker.abort(edit self, shot: ShotNumber, end: Time, now: MonotonicTime) fails Conflict {
  claim if succeeds { @has_released(old self) } else { identical(self, old self) }
  claim @has_reported(old self)
  claim succeeds
    == ((old @timeline).accepts_end(shot, end) or (old @timeline).can_shorten(shot, end))
  claim if succeeds { @timeline.get(shot)?.end == end }
  claim if succeeds {
    @timeline.announced
      == old @timeline.announced + [Announcement { boundary: :end, shot, time: end }]
  }

  claim (old @timeline).get(shot)?.end is none or identical(@subscribers, old @subscribers)

  if @timeline.get(shot)?.end is none { return @end(shot, end, now) }

  // The shot's first end settled every time up to it, so there's nothing to release or report.
  @timeline.shorten(shot, end)
}

// This is for a shot that may just have ended, and has to come before its readings are delivered.
fn report_losses(
  edit members: Subscribers,
  record: Evictions,
  edit shots: Timeline,
  number: ShotNumber,
  now: MonotonicTime,
) {
  proved require if shots.has(number) { members.begun.has(number) }
  claim shots.only_pins_more(old shots)
  claim members.begun == old members.begun and members.delivered == old members.delivered
  claim every shot in shots.shots {
    every evicted: Reading {
      if shot.number == number and shot.covers(evicted.stamp) and record.has(evicted) {
        members.know_of_loss(number, evicted.instrument) and shot.pins(evicted.stamp)
      }
    }
  }

  ended = shots.get(number) else return
  if record.last_time_in(ended) is some(time) { shots.pin(number, :time(time)) }
  lost = record.lost_in(ended)
  if not lost.is_empty() { members.deliver(Batch(number, [], lost), now) }
}

fn deliver_released(
  edit members: Subscribers,
  released: Released,
  edit shots: Timeline,
  now: MonotonicTime,
) {
  proved require released.agrees_with(shots) and shots.never_contradicts(members.delivered)
  proved require released.bytes() <= max_batch_bytes / 2
  proved require every number, _ in released.by_shot { members.begun.has(number) }
  claim shots.only_pins_more(old shots)
  claim members.begun == old members.begun and shots.never_contradicts(members.delivered)
  claim members.delivered.size == old members.delivered.size + released.total()
  claim every wanted: Reading {
    copies_in_placed(members.delivered, wanted)
      == copies_in_placed(old members.delivered, wanted) + released.copies(wanted)
  }

  claim members.know_all_losses(old members)

  for number, readings in released.by_shot {
    spec unseen = _rest.entry_list()

    invariant every wanted: Reading {
      copies_in_placed(members.delivered, wanted)
          + unseen.sum(entry => copies_in_placed(entry.value, wanted))
        == copies_in_placed(old members.delivered, wanted) + released.copies(wanted)
    }

    shots.pin_all(number, readings)
    members.deliver(Batch(number, readings), now)
  }
}

fn count_lost(edit count: Int, more: Int) {
  count = count.checked_add(more) else panic("fewer than 2^63 readings are ever published")
}

// What became of a reading.
pub type Receipt = placed(ShotNumber) | held | no_shot | full

pub fn Broker.publish(edit self, take published: Reading, now: MonotonicTime) -> Receipt {
  claim @timeline.only_pins_more(old @timeline)
  claim @published == old @published + if result is :full { [] } else { [old published] }
  claim every shot in @timeline.shots {
    shot.covers((old published).stamp) == (result == :placed(shot.number))
  }

  claim (result is :no_shot) == @timeline.rules_out((old published).stamp)
  claim (result is :full)
    == (@timeline.leaves_open((old published).stamp) and not (old @holding).admits(old published))
  claim if (old @holding).has_room_for(old published) {
    result is not :full and @evicted == old @evicted
  }

  // The reply is true.
  claim match result {
    :placed(shot) => @subscribers.delivered.last() is some(last)
      and @subscribers.delivered == old @subscribers.delivered + [last]
      and last.shot == shot
      and last.reading.value == old published
    :held => @holding.copies(old published) >= 1
    :no_shot => @no_shot == old @no_shot + 1
    :full => identical(self, Broker { ..old self, holding: @holding })
      and @holding.holds_same(old @holding)
  }

  frozen = Frozen.of(published)
  match @timeline.place(frozen) {
    :placed(placed) => {
      @published = proof_only(@published + [frozen.value])
      @timeline.pin(placed.shot, frozen.stamp)
      @subscribers.deliver(Batch.of_one(placed), now)
      :placed(placed.shot)
    }
    :undecided => {
      admission = @holding.hold(frozen, edit @evictions)
      count_lost(edit @evicted, admission.evicted)
      if not admission.is_held { return :full }
      @published = proof_only(@published + [frozen.value])
      :held
    }
    :nowhere => {
      @published = proof_only(@published + [frozen.value])
      count_lost(edit @no_shot, 1)
      :no_shot
    }
  }
}

pub fn Broker.catch_up_cost(self, request: Request) -> catch_up.Cost {
  catch_up.cost(request, @subscribers.history)
}

pub fn Broker.subscribe(edit self, request: Request, now: MonotonicTime) -> Accepted fails Refusal {
  claim if succeeds {
    @subscribers.has_added(old @subscribers, request, result)
  } else {
    identical(self, old self)
  }

  claim (fails :full) == (old @subscribers.count() >= 500)
  claim if fails :too_far_behind { request.range is not none }

  @subscribers.add(request, now)
}

pub fn Broker.unsubscribe(edit self, id: SubscriberId) {
  claim not @subscribers.has(id) and @subscribers.changes_only(old @subscribers, id)

  @subscribers.remove(id)
}

pub fn Broker.cut_off_largest(edit self, above: Int) -> SubscriberId? {
  claim @subscribers.has_lost_largest(old @subscribers, above, result)

  @subscribers.cut_off_largest(above)
}

// Returns false if no shot is kept.
pub fn Broker.drop_lowest_shot(edit self) -> Bool { @subscribers.drop_lowest_shot() }

// The list is frozen, or it would be copied out of the shared state a reading at a time.
pub fn Broker.take_messages(
  edit self,
  id: SubscriberId,
  now: MonotonicTime,
) -> Frozen<List<Message>>? {
  claim if result is some(messages) {
    @subscribers.has_handed_over(old @subscribers, id, messages, now)
  } else {
    not (old @subscribers).has(id)
  }

  Frozen.of(try @subscribers.take_messages(id, now))
}

pub fn Broker.due_at(self, id: SubscriberId) -> MonotonicTime {
  claim @subscribers.can_sleep_until(id, result)

  @subscribers.due_at(id)
}

pub fn Broker.is_finished_by(self, id: SubscriberId, time: MonotonicTime) -> Bool {
  @subscribers.is_finished_by(id, time)
}

pub fn Broker.wake_all(self) { @subscribers.wake_all() }

// `no_shot` counts the readings that fit no shot, whether or not they were held first.
pub data Status {
  latest_shot: ShotNumber?,
  subscribers: Int,
  held: Int,
  no_shot: Int,
  evicted: Int,
}

pub fn Broker.status(self) -> Status {
  // These account for every reading that wasn't delivered.
  claim result.held + result.no_shot + result.evicted
    == @published.size - @subscribers.delivered.size

  Status {
    latest_shot: @timeline.shots.last()?.number,
    subscribers: @subscribers.count(),
    held: @holding.count(),
    no_shot: @no_shot,
    evicted: @evicted,
  }
}
