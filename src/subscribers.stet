// All of the subscriptions, and the history that later ones catch up from. Each is told of every
// new shot and every placed reading.
must only panic explicitly

import tasks
import ./batch { Batch, max_batch_bytes }
import ./catch_up
import ./history { History }
import ./message { Message }
import ./reading { ShotNumber }
import ./request { Request }
import ./subscription { Subscription }
import ./timeline { Placed }

pub type SubscriberId = Int

// Each reading is offered to every subscriber, so this limits how long one takes.
const max_subscribers = 500

const news = tasks.Notify.new()

// It's woken when the subscriber's `due_at` gets earlier, as it does when it's cut off, and at a
// shutdown.
pub fn news_for(id: SubscriberId) -> tasks.Notify { news.derive(id) }

pub type Subscribers {
  pub readonly max_backlog: Size,
  pub readonly history: History,
  by_id: Map<SubscriberId, Subscription> = Map(),
  next_id: SubscriberId = 0,
  pub readonly begun: ProofOnly<List<ShotNumber>> = proof_only([]),  // every shot so far
  pub readonly delivered: ProofOnly<List<Placed>> = proof_only([]),  // every placed reading so far
}
  // Each subscriber has each reading that it chose, as many times as it was placed, and no other.
  claim every _, member in @by_id { has_its_share(member, @delivered) }
  claim every placed in @delivered { @begun.has(placed.shot) }
  claim every _, member in @by_id { member.follows(@begun) }
  // The history has been told of everything, and fits in its room.
  claim @history.begun == @begun and @history.placed == @delivered and @history.fits()
  // Nobody is kept who is over the limit.
  claim every _, member in @by_id { member.backlog <= @max_backlog }
  claim every method { @max_backlog == old @max_backlog }
  // An id is never used again, and a subscription is never started over or swapped for another.
  claim every id, _ in @by_id { id < @next_id }
  claim every method {
    @next_id >= old @next_id and every id, member in @by_id {
      if (old @by_id).get(id) is some(was) { continues(member, was) } else { id >= old @next_id }
    }
  }

spec fn continues(member: Subscription, was: Subscription) -> Bool {
  identical(member.request, was.request)
    and member.gone == was.gone
    and was.begun.is_prefix_of(member.begun)
}

pub spec fn Subscribers.changes_only(self, before: Subscribers, id: SubscriberId) -> Bool {
  every other: SubscriberId {
    other == id or identical(@by_id.get(other), before.by_id.get(other))
  }
}

// These are all that was queued for the subscriber, in order, and no overdue bundle is left.
pub spec fn Subscribers.has_handed_over(
  self,
  before: Subscribers,
  id: SubscriberId,
  messages: List<Message>,
  now: MonotonicTime,
) -> Bool {
  @changes_only(before, id)
    and before.by_id.get(id) is some(was)
    and @by_id.get(id) is some(member)
    and identical(member.taken, was.taken + messages)
    and member.outbox.is_empty()
    and if member.has_steady_clock() or now == MonotonicTime.distant_future() {
      member.has_nothing_overdue(now)
    }
}

// A subscriber that has been cut off has to be told at once.
pub spec fn Subscribers.can_sleep_until(self, id: SubscriberId, wake_at: MonotonicTime) -> Bool {
  member = @by_id.get(id) else return wake_at == MonotonicTime.distant_past()
  member.can_sleep_until(wake_at)
}

pub spec fn Subscribers.has(self, id: SubscriberId) -> Bool { @by_id.has(id) }

pub spec fn Subscribers.know_of_loss(self, shot: ShotNumber, name: Str) -> Bool {
  @begun.has(shot)
    and @history.knows_of_loss(shot, name)
    and every _, member in @by_id { member.knows_of_loss(shot, name) }
}

pub spec fn Subscribers.know_all_losses(self, before: Subscribers) -> Bool {
  every name: Text {
    every shot: ShotNumber {
      if before.know_of_loss(shot, name) { @know_of_loss(shot, name) }
    }
  }
}

spec fn has_learned(
  member: Subscription,
  was: Subscription,
  batch: Batch,
  begun: [ShotNumber],
) -> Bool {
  every name: Text {
    (if batch.lost.has(name) { member.knows_of_loss(batch.shot, name) }) and every shot in begun {
      if was.knows_of_loss(shot, name) { member.knows_of_loss(shot, name) }
    }
  }
}

// Only one that has declined a batch, because it was finished, may have less.
spec fn has_its_share(member: Subscription, delivered: [Placed]) -> Bool {
  every wanted: Placed {
    member.copies(wanted) == member.share(delivered, wanted)
      or (member.has_declined and member.copies(wanted) < member.share(delivered, wanted))
  }
}

pub fn Subscribers.new(max_backlog: Size, max_kept: Size) -> Subscribers {
  Subscribers { max_backlog, history: History(max_kept) }
}

pub fn Subscribers.count(self) -> Size { @by_id.size }

// There's now a subscription with a new id and just these terms. It's told of any gone shot that it
// asked for, and no shot was dropped for it.
pub spec fn Subscribers.has_added(
  self,
  before: Subscribers,
  request: Request,
  added: Accepted,
) -> Bool {
  not before.by_id.has(added.id)
    and @changes_only(before, added.id)
    and @by_id.get(added.id) is some(member)
    and identical(member.request, request)
    and (request.range is not none or member.begun.is_empty())
    and not member.has_declined
    and @know_all_losses(before)
    and identical(@history, before.history)
    and member.gone == @history.gone
    and added.gone
      == if request.range is some(range) and @history.is_gone(range.first) {
        @history.gone
      } else {
        none
      }
}

// `gone` is the highest dropped shot, if the request reaches back that far.
pub data Accepted { id: SubscriberId, gone: ShotNumber? }

pub type Refusal = full | too_far_behind

pub fn Subscribers.add(edit self, request: Request, now: MonotonicTime) -> Accepted fails Refusal {
  claim if succeeds { @has_added(old self, request, result) } else { identical(self, old self) }
  claim (fails :full) == ((old self).count() >= 500)
  claim if fails :too_far_behind { request.range is not none }

  if @by_id.size >= max_subscribers { fail :full }
  member = catch_up.start(request, @history, @max_backlog, now) else fail :too_far_behind
  id = @next_id
  @next_id += 1
  @by_id[id] = member
  Accepted { id, gone: catch_up.gone(request, @history) }
}

pub fn Subscribers.remove(edit self, id: SubscriberId) {
  claim not @by_id.has(id) and @changes_only(old self, id)

  @by_id.swap_remove(id)
}

pub fn Subscribers.begin(edit self, batch: Batch, now: MonotonicTime) {
  proved require every earlier in @begun { earlier < batch.shot }
  claim @begun == old @begun + [batch.shot] and @delivered == old @delivered + batch.readings
  claim @know_all_losses(old self)
  claim every name: Text {
    if batch.lost.has(name) { @know_of_loss(batch.shot, name) }
  }

  claim every _, member in @by_id {
    member.begun.has(batch.shot) == member.request.covers(batch.shot)
  }

  // Only a subscriber's own backlog can get it cut off.
  claim every id, was in old @by_id {
    @by_id.has(id) == (was.backlog + was.request.shot_charge(batch) <= @max_backlog)
  }

  for id, edit member in @by_id {
    invariant every other, was in old @by_id {
      @by_id.get(other) is some(current)
        and if _rest.has(other) {
          identical(current, was)
        } else {
          continues(current, was)
            and has_learned(current, was, batch, @begun)
            and current.backlog == was.backlog + was.request.shot_charge(batch)
        }
    }

    invariant every other, current in @by_id {
      if _rest.has(other) {
        has_its_share(current, @delivered)
      } else {
        has_its_share(current, @delivered + batch.readings)
      }
    }

    invariant every other, current in @by_id {
      if _rest.has(other) {
        current.follows(@begun)
      } else {
        current.follows(@begun + [batch.shot])
      }
    }

    was_due_at = member.due_at()
    member.begin(batch, now)
    prove has_its_share(member, @delivered + batch.readings)
    if member.due_at() < was_due_at or member.backlog > @max_backlog { news_for(id).wake_all() }
  }

  @history.begin(batch, now)
  @begun = proof_only(@begun + [batch.shot])
  @delivered = proof_only(@delivered + batch.readings)
  remove_laggards(edit @by_id, @max_backlog)
  prove every id, member in @by_id {
    (old @by_id).get(id) is some(was)
      and continues(member, was)
      and has_learned(member, was, batch, old @begun)
  }
}

pub fn Subscribers.deliver(edit self, batch: Batch, now: MonotonicTime) {
  proved require @begun.has(batch.shot) and batch.bytes <= max_batch_bytes / 2
  claim @begun == old @begun and @delivered == old @delivered + batch.readings
  claim @know_all_losses(old self)
  claim every name: Text {
    if batch.lost.has(name) { @know_of_loss(batch.shot, name) }
  }

  claim every id, was in old @by_id {
    @by_id.has(id)
      == (not was.takes(batch, now)
        or was.backlog + was.request.batch_charge(batch) <= @max_backlog)
  }

  var has_laggards = false
  for id, edit member in @by_id {
    invariant has_laggards or every _, current in @by_id { current.backlog <= @max_backlog }
    invariant every other, was in old @by_id {
      @by_id.get(other) is some(current)
        and if _rest.has(other) {
          identical(current, was)
        } else {
          continues(current, was)
            and has_learned(current, was, batch, @begun)
            and current.backlog
              == was.backlog
                + if was.takes(batch, now) { was.request.batch_charge(batch) } else { 0 }
        }
    }

    invariant every other, current in @by_id {
      if _rest.has(other) {
        has_its_share(current, @delivered)
      } else {
        has_its_share(current, @delivered + batch.readings)
      }
    }

    was_due_at = member.due_at()
    member.deliver(batch, now)
    prove has_its_share(member, @delivered + batch.readings)
    is_laggard = member.backlog > @max_backlog
    if is_laggard { has_laggards = true }
    if is_laggard or member.due_at() < was_due_at { news_for(id).wake_all() }
  }

  @history.add(batch)
  @delivered = proof_only(@delivered + batch.readings)
  if has_laggards { remove_laggards(edit @by_id, @max_backlog) }

  // What the loop showed is still true of those that are left.
  prove every id, member in @by_id {
    (old @by_id).get(id) is some(was) and has_learned(member, was, batch, @begun)
  }
}

// A subscription that goes over its backlog is ended, since skipping messages would leave a gap.
fn remove_laggards(edit by_id: Map<SubscriberId, Subscription>, max_backlog: Size) {
  by_id.retain((_, member) => member.backlog <= max_backlog)
}

// The subscriber that's gone had the largest backlog, which was more than `above`. If there's no
// such subscriber, nothing has changed.
pub spec fn Subscribers.has_lost_largest(
  self,
  before: Subscribers,
  above: Int,
  id: SubscriberId?,
) -> Bool {
  lost = id else return identical(self, before) and before.has_none_over(above)
  not @by_id.has(lost)
    and @changes_only(before, lost)
    and before.by_id.get(lost) is some(was)
    and was.backlog > above
    and before.has_none_over(was.backlog)
}

spec fn Subscribers.has_none_over(self, bytes: Int) -> Bool {
  every _, member in @by_id { member.backlog <= bytes }
}

// Ends the subscription with the largest backlog, if that's more than `above` bytes.
pub fn Subscribers.cut_off_largest(edit self, above: Int) -> SubscriberId? {
  claim @has_lost_largest(old self, above, result)

  var largest: SubscriberId? = none, most = above
  for id, member in @by_id {
    invariant every other, each in @by_id { _rest.has(other) or each.backlog <= most }
    invariant if largest is some(found) {
      @by_id.get(found) is some(each) and each.backlog == most > above
    } else {
      most == above
    }

    if member.backlog > most {
      largest = id
      most = member.backlog
    }
  }

  id = try largest
  @by_id.swap_remove(id)
  news_for(id).wake_all()
  id
}

pub fn Subscribers.drop_lowest_shot(edit self) -> Bool {
  claim identical(@by_id, old @by_id) and result == (old @history.shots.size > 0)

  @history.drop_lowest()
}

// Returns none if the subscription was ended for being too far behind.
pub fn Subscribers.take_messages(
  edit self,
  id: SubscriberId,
  now: MonotonicTime,
) -> List<Message>? {
  claim if result is some(messages) {
    @has_handed_over(old self, id, messages, now)
  } else {
    not (old self).has(id)
  }

  edit member = try @by_id.get(id)
  member.expire(now)
  member.take_outbox()
}

// When the subscriber should next call `take_messages`.
pub fn Subscribers.due_at(self, id: SubscriberId) -> MonotonicTime {
  @by_id.get(id)?.due_at() else MonotonicTime.distant_past()
}

pub fn Subscribers.is_finished_by(self, id: SubscriberId, time: MonotonicTime) -> Bool {
  @by_id.get(id) is some(member) and member.is_finished_by(time)
}

pub fn Subscribers.wake_all(self) {
  for id, _ in @by_id { news_for(id).wake_all() }
}
