// One subscriber's bundles: those that are still being gathered, and what's ready to be sent.
must only panic explicitly

import sorted { Entry, SortedMap }
import ./batch { Batch, Run, bytes_in_runs, copies_in_runs, max_batch_bytes, total_bytes }
import ./bundle { Bundle }
import ./message { Loss, Message, bundles_in, copies_in_messages, tell_of_loss }
import ./names { Names }
import ./reading { ShotNumber, overhead_bytes }
import ./request { Request, bundle_bytes }
import ./timeline { Placed }

const far_from_overflow = 1 << 60  // more than a backlog and a batch of readings can come to

pub type Subscription {
  pub readonly request: Request,
  first_shot: ShotNumber? = none,  // the first that it has a bundle for
  // whether a shot has begun that's at or past the end of its range
  pub readonly has_seen_last: Bool,
  // In order of shot, and so of deadline. They're boxed because one `begin` can make every
  // subscriber's map grow.
  waiting: SortedMap<Int, Box<Bundle>> = SortedMap.new(),
  pub readonly outbox: List<Message> = [],
  pub readonly backlog: Int = 0,  // the bytes in `waiting` and `outbox`
  pub readonly begun: ProofOnly<List<ShotNumber>> = proof_only([]),  // each of its shots so far
  pub readonly taken: ProofOnly<List<Message>> = proof_only([]),  // all that has left the outbox
  heard_at: ProofOnly<SpecMap<ShotNumber, MonotonicTime>> = proof_only(SpecMap()),  // each `begin`
  // the highest that had been dropped when it subscribed
  pub readonly gone: ProofOnly<ShotNumber?>,
  pub readonly has_declined: ProofOnly<Bool> = proof_only(false),  // a batch of one of its shots
}
  claim @waiting.is_valid() and every entry in @waiting.entries() { entry.key == entry.value.shot }
  // It takes all that it's owed until it's finished.
  claim if @has_declined { @is_finished() }
  claim every method except [deliver] { @has_declined == old @has_declined }
  claim every method except [begin] { @has_seen_last == old @has_seen_last }
  claim every shot in @begun { @request.covers(shot) }
  // Each shot has one bundle, which is either waiting or has been sent, and no other shot has any.
  claim every shot: ShotNumber {
    bundles_in(@taken, shot)
        + bundles_in(@outbox, shot)
        + @waiting.entries().count(entry => entry.value.shot == shot)
      == if @begun.has(shot) { 1 } else { 0 }
  }
  // A bundle only waits for a required instrument that hasn't reported.
  claim every entry in @waiting.entries() {
    entry.value.names_missing(@request) and not entry.value.missing.is_empty()
  }
  claim every message in @outbox {
    if message is :bundle(bundle) { bundle.names_missing(@request) }
  }
  claim every entry in @waiting.entries() { @begun.has(entry.value.shot) }
  claim every shot in @begun { @first_shot is some(first) and first <= shot }
  claim if @first_shot is some(first) { @begun.has(first) }
  claim every method { identical(@request, old @request) and @gone == old @gone }
  // What has been queued is never changed or reordered.
  claim every method except [take_outbox] {
    identical(@taken, old @taken) and (old @outbox).is_prefix_of(@outbox)
  }
  // A bundle's deadline is the waiting limit after its shot's `begin` was heard.
  claim every entry in @waiting.entries() { entry.value.has_right_deadline(@heard_at, @request) }
  claim every message in @outbox {
    if message is :bundle(bundle) {
      @begun.has(bundle.shot) and bundle.has_right_deadline(@heard_at, @request)
    }
  }
  claim every method except [begin] { identical(@heard_at, old @heard_at) }
  // The backlog counts all that's still kept for the subscriber, and nothing that has been taken.
  claim @backlog
    == waiting_charge(@waiting.entries(), @request)
      + @outbox.sum(message => message.charge(@request))

// Whether each shot was heard of no sooner than those before it, as with a monotonic clock.
pub spec fn Subscription.has_steady_clock(self) -> Bool {
  every earlier, first in @heard_at {
    every later, second in @heard_at { later <= earlier or first <= second }
  }
}

pub spec fn Subscription.has_nothing_overdue(self, now: MonotonicTime) -> Bool {
  every entry in @waiting.entries() { now < entry.value.deadline }
}

// Nothing is queued or runs out of time before then, and no `bye done` is owed.
pub spec fn Subscription.can_sleep_until(self, wake_at: MonotonicTime) -> Bool {
  ((@outbox.is_empty() and not @is_finished()) or wake_at == MonotonicTime.distant_past())
    and if @has_steady_clock() {
      every entry in @waiting.entries() { wake_at <= entry.value.deadline }
    }
}

spec fn waiting_charge(entries: [Entry<Int, Box<Bundle>>], request: Request) -> Int {
  claim result >= 0

  entries.sum(entry => request.bundle_charge() + bytes_in_runs(entry.value.runs))
}

// How many times the reading has been passed on, or is in a bundle that's waiting.
pub spec fn Subscription.copies(self, wanted: Placed) -> Int {
  copies_in_messages(@taken, wanted)
    + copies_in_messages(@outbox, wanted)
    + waiting_copies(@waiting.entries(), wanted)
}

spec fn waiting_copies(entries: [Entry<Int, Box<Bundle>>], wanted: Placed) -> Int {
  entries.sum(entry => copies_in_runs(entry.value.runs, wanted))
}

// How many copies it should get out of these readings: all of them, if it chose the instrument and
// the shot is one of its own.
pub spec fn Subscription.share(self, readings: [Placed], wanted: Placed) -> Int {
  if @request.includes(wanted) and @begun.has(wanted.shot) { readings.count_of(wanted) } else { 0 }
}

// Any incomplete bundle that has been added to the outbox had reached its deadline.
spec fn Subscription.gives_up_only_when_due(
  self,
  before: Subscription,
  now: MonotonicTime,
) -> Bool {
  every at in before.outbox.size..@outbox.size {
    if @outbox[at] is :bundle(bundle) { bundle.missing.is_empty() or bundle.deadline <= now }
  }
}

// It has each of these shots that it covers, from its first one on, and no other. With a range,
// that's all of them that weren't gone.
pub spec fn Subscription.follows(self, shots: [ShotNumber]) -> Bool {
  (every shot in @begun { shots.has(shot) })
    and (if @first_shot is some(first) {
      @begun.has(first)
        and every shot in shots { shot < first or @begun.has(shot) == @request.covers(shot) }
    })
    and (@request.range is none or every shot in shots {
      @begun.has(shot) == (@request.covers(shot) and shot > (@gone else -1))
    })
    and (if @gone is some(shot) { shots.has(shot) })
    and @has_seen_last == any shot in shots { @request.range?.last is some(last) and shot >= last }
}

// Its last shot has begun, and all of its waiting has run out by then.
spec fn Subscription.is_over_at(self, time: MonotonicTime) -> Bool {
  @has_seen_last and every entry in @waiting.entries() { entry.value.deadline <= time }
}

pub spec fn Subscription.takes(self, batch: Batch, now: MonotonicTime) -> Bool {
  @begun.has(batch.shot) and not @is_over_at(now)
}

pub spec fn Subscription.can_count(self, batch: Batch) -> Bool {
  @backlog + @request.batch_charge(batch) <= far_from_overflow
}

// If it would have got the instrument's readings of that shot, it has been told that one was lost.
pub spec fn Subscription.knows_of_loss(self, shot: ShotNumber, name: Str) -> Bool {
  if @begun.has(shot) and @request.instruments.has(name) and not @has_declined {
    tell_of_loss(@taken, shot, name) or tell_of_loss(@outbox, shot, name)
  }
}

// `gone` is the highest shot that it won't be told of.
pub fn Subscription.new(take request: Request, gone: ShotNumber? = none) -> Subscription {
  Subscription {
    has_seen_last: gone is some(shot) and request.ends_by(shot),
    gone: proof_only(gone),
    request,
  }
}

// Nothing more is queued from then on.
pub fn Subscription.is_finished(self) -> Bool { @has_seen_last and @waiting.is_empty() }

// The same, but allowing for a timer that's running late.
pub fn Subscription.is_finished_by(self, time: MonotonicTime) -> Bool {
  claim if @has_steady_clock() { result == @is_over_at(time) }

  @has_seen_last and (@waiting.last()?.value.deadline else time) <= time
}

// Starts a shot's bundle, if it covers the shot, with the readings that have been placed so far.
// `now` is when the shot's `begin` was heard.
pub fn Subscription.begin(edit self, batch: Batch, now: MonotonicTime) {
  proved require every earlier in @begun { earlier < batch.shot }
  proved require not (@has_seen_last and @request.covers(batch.shot))
  proved require @can_count(batch)
  claim every name: Text {
    if batch.lost.has(name) { @knows_of_loss(batch.shot, name) }
  }

  claim if @request.covers(batch.shot) {
    @begun == old @begun + [batch.shot]
      and @first_shot == (old @first_shot else batch.shot)
      and identical(@heard_at, (old @heard_at).with_entry(batch.shot, now))
  } else {
    @begun == old @begun and @first_shot == old @first_shot and identical(@heard_at, old @heard_at)
  }

  claim @has_seen_last == (old @has_seen_last or @request.ends_by(batch.shot))
  claim @backlog == old @backlog + @request.shot_charge(batch)
  claim @gives_up_only_when_due(old self, now)
  claim every message in @outbox[old @outbox.size..] { message is not :supplements(_) }
  claim every wanted: Placed {
    @copies(wanted) == (old self).copies(wanted) + @share(batch.readings, wanted)
  }

  @expire(now)
  if @request.ends_by(batch.shot) { @has_seen_last = true }
  if not @request.covers(batch.shot) { return }
  @report_losses(batch)
  @begun = proof_only(@begun + [batch.shot])
  @heard_at = proof_only(@heard_at.with_entry(batch.shot, now))
  if @first_shot is none { @first_shot = batch.shot }
  var bundle = Bundle(batch.shot, @request, now)
  runs = batch.runs_of(@request.instruments)
  bundle.gather(proof_only(@request), runs)
  prove every wanted: Placed {
    copies_in_runs(bundle.runs, wanted) == @share(batch.readings, wanted)
  }

  @backlog += bundle_bytes(@request.required) + total_bytes(runs)
  if bundle.missing.is_empty() {
    @outbox.push(:bundle(Box.of(bundle)))
  } else {
    add_bundle(edit @waiting, Box.of(bundle))
  }
}

fn add_bundle(edit waiting: SortedMap<Int, Box<Bundle>>, take bundle: Box<Bundle>) {
  proved require waiting.is_valid() and every entry in waiting.entries() { entry.key < bundle.shot }
  claim waiting.is_valid()
  claim identical(
    waiting.entries(),
    (old waiting).entries() + [Entry { key: Int(old bundle.shot), value: old bundle }],
  )

  shot = bundle.shot
  _ = waiting.put(shot, bundle)
}

// A batch is taken whole, so that an optional reading isn't made a supplement by a required one
// that was placed at the same moment.
pub fn Subscription.deliver(edit self, batch: Batch, now: MonotonicTime) {
  proved require if @first_shot is some(first) {
    batch.shot < first or @begun.has(batch.shot) == @request.covers(batch.shot)
  }

  proved require @can_count(batch)
  claim every name: Text {
    if batch.lost.has(name) { @knows_of_loss(batch.shot, name) }
  }

  claim @has_declined
    == (old @has_declined or (@begun.has(batch.shot) and (old self).is_over_at(now)))
  claim @backlog
    == old @backlog + if (old self).takes(batch, now) { @request.batch_charge(batch) } else { 0 }
  claim @begun == old @begun and @first_shot == old @first_shot
  claim @gives_up_only_when_due(old self, now)
  claim every wanted: Placed {
    @copies(wanted)
      == (old self).copies(wanted) + if @has_declined { 0 } else { @share(batch.readings, wanted) }
  }

  // A supplement only comes after its shot's bundle.
  claim every at in old @outbox.size..@outbox.size {
    if @outbox[at] is :supplements(run) {
      every placed in run.readings {
        bundles_in(@taken, placed.shot) + bundles_in(@outbox[..at], placed.shot) == 1
      }
    }
  }

  // The subscriber's timer may be running late, and a reading after the limit is a supplement.
  @expire(now)
  first = @first_shot else return
  if batch.shot < first or not @request.covers(batch.shot) { return }
  if @is_finished() {
    @has_declined = proof_only(true)
    return
  }

  @report_losses(batch)
  runs = batch.runs_of(@request.instruments)
  if runs.is_empty() { return }
  if @waiting.has(batch.shot) {
    @add_to_bundle(batch.shot, runs)
  } else {
    prove every entry in @waiting.entries() { entry.value.shot != batch.shot }
    prove bundles_in(@taken, batch.shot) + bundles_in(@outbox, batch.shot) == 1
    @add_supplements(proof_only(batch.shot), runs)
  }
}

fn Subscription.report_losses(edit self, batch: Batch) {
  proved require @can_count(batch)
  claim identical(self, Subscription { ..old self, outbox: @outbox, backlog: @backlog })
  claim @backlog == old @backlog + @request.loss_charge(batch)
  claim every message in @outbox[old @outbox.size..] { message is :lost(_) }
  claim every wanted: Placed { @copies(wanted) == (old self).copies(wanted) }
  claim every name in @request.instruments {
    if batch.lost.has(name) { tell_of_loss(@outbox, batch.shot, name) }
  }

  if batch.lost.is_empty() { return }
  var instruments = Names.none_of(@request.instruments)
  for name in @request.instruments {
    if batch.lost.has(name) { instruments.add(name) }
  }

  if instruments.is_empty() { return }
  @outbox.push(:lost(Box.of(Loss { shot: batch.shot, instruments })))
  @backlog += overhead_bytes
}

spec fn Subscription.can_add(self, shot: ShotNumber, runs: [Frozen<Run>]) -> Bool {
  bytes_in_runs(runs) <= max_batch_bytes
    and @backlog + bytes_in_runs(runs) <= far_from_overflow
    and every run in runs {
      every placed in run.readings { placed.shot == shot }
    }
}

fn Subscription.add_to_bundle(edit self, shot: ShotNumber, runs: [Frozen<Run>]) {
  proved require @can_add(shot, runs)
  proved require @waiting.has(shot)
  claim @begun == old @begun and @first_shot == old @first_shot and @taken == old @taken
  claim (old @outbox).is_prefix_of(@outbox)
  claim @backlog == old @backlog + bytes_in_runs(runs)
  claim every message in @outbox[old @outbox.size..] {
    message is :bundle(bundle) and bundle.missing.is_empty()
  }

  claim every wanted: Placed {
    @copies(wanted) == (old self).copies(wanted) + copies_in_runs(runs, wanted)
  }

  @backlog += total_bytes(runs)
  edit bundle = @waiting.get(shot) else panic("the bundle is waiting")
  bundle.gather(proof_only(@request), runs)
  is_complete = bundle.missing.is_empty()
  prove @waiting.is_valid()
  prove waiting_charge(@waiting.entries(), @request)
    == waiting_charge((old @waiting).entries(), @request) + bytes_in_runs(runs)
  prove every wanted: Placed {
    waiting_copies(@waiting.entries(), wanted)
      == waiting_copies((old @waiting).entries(), wanted) + copies_in_runs(runs, wanted)
  }

  if is_complete { @outbox.push(:bundle(take_bundle(edit @waiting, shot))) }
}

fn take_bundle(edit waiting: SortedMap<Int, Box<Bundle>>, shot: ShotNumber) -> Box<Bundle> {
  proved require waiting.is_valid() and waiting.has(shot)
  claim waiting.is_valid()
  claim identical(some(result), (old waiting).value_of(shot))
  claim identical(
    waiting.entries(),
    (old waiting).entries().without(sorted.index_of((old waiting).entries(), shot)),
  )

  waiting.remove(shot) else panic("the bundle is waiting")
}

fn Subscription.add_supplements(edit self, shot: ProofOnly<ShotNumber>, runs: [Frozen<Run>]) {
  proved require @can_add(shot, runs)
  proved require @begun.has(shot)
  claim @begun == old @begun and @first_shot == old @first_shot and @taken == old @taken
  claim identical(@waiting, old @waiting) and (old @outbox).is_prefix_of(@outbox)
  claim @backlog == old @backlog + bytes_in_runs(runs)
  claim every message in @outbox[old @outbox.size..] {
    message is :supplements(run) and every placed in run.readings { placed.shot == shot }
  }

  claim every wanted: Placed {
    @copies(wanted) == (old self).copies(wanted) + copies_in_runs(runs, wanted)
  }

  @backlog += total_bytes(runs)
  for run in runs { @outbox.push(:supplements(run)) }
}

// Sends the bundles whose time has run out.
pub fn Subscription.expire(edit self, now: MonotonicTime) {
  claim terminates
  claim @begun == old @begun and @first_shot == old @first_shot
  claim @gives_up_only_when_due(old self, now)
  claim every message in @outbox[old @outbox.size..] { message is :bundle(_) }
  claim @backlog == old @backlog
  claim @is_finished() == (old self).is_over_at(now)
  claim @waiting.is_empty() or now < @waiting.entries()[0].value.deadline
  claim if @has_steady_clock() { @has_nothing_overdue(now) }
  claim every wanted: Placed { @copies(wanted) == (old self).copies(wanted) }

  while @waiting.first() is some(first) and first.value.deadline <= now {
    invariant @is_over_at(now) == (old self).is_over_at(now)

    overdue = @waiting.pop_first() else panic("it has a first")
    @outbox.push(:bundle(take overdue.value))
  }
}

pub fn Subscription.take_outbox(edit self) -> List<Message> {
  claim identical(result, old @outbox)
    and identical(@taken, old @taken + result)
    and @outbox.is_empty()
  claim @backlog <= old @backlog
  claim @begun == old @begun and @first_shot == old @first_shot
  claim every wanted: Placed { @copies(wanted) == (old self).copies(wanted) }

  for message in @outbox { @backlog -= message.bytes_in_backlog(@request) }

  @taken = proof_only(@taken + @outbox)
  replace(edit @outbox, [])
}

// When there will next be something to send, if nothing else arrives.
pub fn Subscription.due_at(self) -> MonotonicTime {
  // It's never too late, and never so early that an idle feed would spin.
  claim @can_sleep_until(result)
  claim if @outbox.is_empty() and not @is_finished() and result != MonotonicTime.distant_future() {
    any entry in @waiting.entries() { entry.value.deadline == result }
  }

  if not @outbox.is_empty() or @is_finished() { return MonotonicTime.distant_past() }
  @waiting.first()?.value.deadline else MonotonicTime.distant_future()
}
