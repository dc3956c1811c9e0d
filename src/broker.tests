// Compares the broker with a slow model that keeps every event, and works out each subscriber's
// messages from that history. The model calls none of the broker's code.
import random
import ./batch { Run }
import ./reading { Stamp }
import ./request { Range }

data ModelShot { number: Int, start: Int, end: Int? = none, step: Int, begun_at: Int }

// Its place in the history, and the second at which that happened.
data Event { step: Int, second: Int }

data ModelReading {
  reading: Reading,
  shot: Int? = none,
  placed: Event? = none,
  lost: Loss? = none,
  missed: Miss? = none,
}

// Where and when an evicted reading would have been placed.
data Miss { shot: Int, step: Int }
type Loss = no_shot | evicted

data ModelSubscriber {
  required: List<Text>,
  optional: List<Text>,
  wait: Int,
  step: Int,
  range: Range? = none,
  dropped: Int? = none,      // the highest shot that had been dropped when it subscribed
  finished_at: Int? = none,  // a step
  is_gone: Bool = false,
  taken_bytes: Int = 0,
}

data Model {
  max_held: Int,
  max_backlog: Int,
  max_kept: Int,
  dropped: Int? = none,
  shots: List<ModelShot> = [],
  readings: List<ModelReading> = [],
  subscribers: List<ModelSubscriber> = [],
  step: Int = 0,
  second: Int = 0,
}

fn Model.refuses_begin(self, number: Int, start: Int) -> Conflict? {
  if @shots.first_where(shot => shot.number == number) is some(same) {
    return if same.start == start { none } else { :already_announced }
  }

  is_early = @shots.any(shot => shot.number > number or start < (shot.end else shot.start + 1))
  if is_early { :out_of_order } else { none }
}

fn Model.refuses_end(self, number: Int, end: Int) -> Conflict? {
  shot = @shots.first_where(shot => shot.number == number) else return :unknown_shot
  if (shot.end else end) != end { return :already_announced }
  overlaps = @shots.any(later => later.number > number and later.start < end)
  if end <= shot.start or overlaps { :out_of_order } else { none }
}

fn Model.begin(edit self, number: Int, start: Int) -> Conflict? {
  if @refuses_begin(number, start) is some(conflict) { return conflict }
  if @shots.any(shot => shot.number == number) { return none }
  for edit shot in @shots {
    if shot.number + 1 == number and shot.end is none { shot.end = start }
  }

  @shots.push(ModelShot { number, start, step: @step, begun_at: @second })
  @place_readings()
  none
}

fn Model.end(edit self, number: Int, end: Int) -> Conflict? {
  if @refuses_end(number, end) is some(conflict) { return conflict }
  for edit shot in @shots {
    if shot.number == number { shot.end = end }
  }

  @place_readings()
  none
}

fn Model.abort(edit self, number: Int, end: Int) -> Conflict? {
  at = @shots.find_where(shot => shot.number == number) else return :unknown_shot
  planned = @shots[at].end else return @end(number, end)
  if end > planned { return :already_announced }
  if end <= @shots[at].start or @would_cut_off(number, end) { return :out_of_order }
  @shots[at].end = end
  @place_readings()
  none
}

fn Model.would_cut_off(self, number: Int, end: Int) -> Bool {
  given = @readings.filter(entry => entry.shot == number or entry.missed?.shot == number)
  given.any(entry => entry.reading.stamp is :time(time) and time >= end)
}

fn Model.shot_of(self, stamp: Stamp) -> Int? {
  @shots.first_where(shot => match stamp {
    :shot(number) => number == shot.number
    :time(time) => shot.end is some(end) and shot.start <= time < end
  })?.number
}

// Whether some announcement that would still be accepted could give the stamp a shot.
fn Model.may_yet_place(self, stamp: Stamp) -> Bool {
  far = 1_000_000  // beyond every number and time in a run
  match stamp {
    :shot(number) => @refuses_begin(number, far) is none
    :time(time) => @refuses_begin(far, time) is none
      or @shots.any(shot => shot.start <= time and @refuses_end(shot.number, time + 1) is none)
  }
}

fn ModelReading.is_held(self) -> Bool { @shot is none and @lost is none }

fn Model.place_readings(edit self) {
  for at in 0..@readings.size {
    stamp = @readings[at].reading.stamp
    if @readings[at].lost == :evicted and @readings[at].missed is none {
      @readings[at].missed = @shot_of(stamp).map(shot => Miss { shot, step: @step })
    }

    if not @readings[at].is_held() { continue }
    if @shot_of(stamp) is some(number) {
      @readings[at].shot = number
      @readings[at].placed = Event { step: @step, second: @second }
    } else if not @may_yet_place(stamp) {
      @readings[at].lost = :no_shot
    }
  }
}

const instruments: List<Text> = ["laser", "probe", "camera"]

fn model_bytes(contents: Reading) -> Int { 1024 + contents.payload.size }
fn ModelReading.bytes(self) -> Int { model_bytes(@reading) }

fn Model.held_bytes(self, instrument: Str) -> Int {
  @readings.sum(entry => if entry.is_held() and entry.reading.instrument == instrument {
    entry.bytes()
  } else {
    0
  })
}

// Returns none if two instruments tie for an eviction, since the rules let either lose a reading.
fn Model.publish(edit self, published: Reading) -> Receipt? {
  @readings.push(ModelReading { reading: published })
  @place_readings()
  entry = copy @readings[@readings.size - 1]
  if entry.shot is some(number) { return :placed(number) }
  if not entry.is_held() { return :no_shot }

  others = instruments.filter(name => name != published.instrument)
  if entry.bytes() + others.sum(name => min(@held_bytes(name), entry.bytes())) > @max_held {
    _ = @readings.pop()
    return :full
  }

  while instruments.sum(name => @held_bytes(name)) > @max_held {
    most = instruments.map(name => @held_bytes(name)).max()
    [victim] = instruments.filter(name => @held_bytes(name) == most) else return none
    edit oldest = @readings.first_where(
      each => each.is_held() and each.reading.instrument == victim
    ) else panic("it holds the most")
    oldest.lost = :evicted
  }

  :held
}

fn Model.kept_shots(self) -> List<ModelShot> {
  @shots.filter(shot => shot.number > (@dropped else -1))
}

fn Model.kept_bytes(self, shot: ModelShot) -> Int {
  lost = @readings.filter(entry => entry.missed?.shot == shot.number)
  1024
    + 1024 * Set.of(lost.map(entry => entry.reading.instrument)).size
    + @readings.filter(entry => entry.shot == shot.number).sum(entry => entry.bytes())
}

fn Model.drop_lowest_shot(edit self) -> Bool {
  @dropped = @kept_shots().first()?.number else return false
  true
}

fn Model.trim_history(edit self) {
  while @kept_shots().sum(shot => @kept_bytes(shot)) > @max_kept { _ = @drop_lowest_shot() }
}

fn Model.shots_of(self, subscriber: ModelSubscriber) -> List<ModelShot> {
  range = subscriber.range else return @shots.filter(shot => shot.step > subscriber.step)
  @shots.filter(
    shot => shot.number > (subscriber.dropped else -1)
      and range.first <= shot.number <= (range.last else shot.number)
  )
}

fn ModelSubscriber.lasts_until(self, step: Int) -> Bool { step <= (@finished_at else step) }

fn Model.finish_subscriptions(edit self) {
  for id in 0..@subscribers.size {
    subscriber = @subscribers[id]
    last = subscriber.range?.last else continue
    if subscriber.finished_at is not none or @shots.all(shot => shot.number < last) { continue }
    bundles = @messages(subscriber).count(line => line.contains(" has "))
    if bundles == @shots_of(subscriber).size { @subscribers[id].finished_at = @step }
  }
}

fn ModelSubscriber.bundle_bytes(self) -> Int { 1024 + 128 * @required.size }

fn Model.chosen_readings(self, subscriber: ModelSubscriber, shot: ModelShot) -> List<ModelReading> {
  chosen = subscriber.required + subscriber.optional
  @readings.filter(
    entry => entry.shot == shot.number
      and chosen.has(entry.reading.instrument)
      and entry.placed is some(event)
      and subscriber.lasts_until(event.step)
  )
}

// The step and the instrument of each `lost` line for the shot, in the order that they're sent.
fn Model.losses(self, subscriber: ModelSubscriber, shot: ModelShot) -> List<(Int, Text)> {
  chosen = subscriber.required + subscriber.optional
  var losses = List<(Int, Text)>()
  for entry in @readings {
    name = entry.reading.instrument
    if entry.missed is some(miss)
        and miss.shot == shot.number
        and chosen.has(name)
        and subscriber.lasts_until(miss.step) {
      losses.push_unique((max(miss.step, subscriber.step), name))
    }
  }

  losses.sorted()
}

fn Model.is_too_far_behind(self, subscriber: ModelSubscriber) -> Bool {
  owed = @shots_of(subscriber).sum(shot => {
    reports = Set.of(@losses(subscriber, shot).map(loss => loss.0)).size
    subscriber.bundle_bytes()
      + 1024 * reports
      + @chosen_readings(subscriber, shot).sum(entry => entry.bytes())
  })

  owed - subscriber.taken_bytes > @max_backlog
}

fn Model.cut_off_laggards(edit self) {
  for id in 0..@subscribers.size {
    if @is_too_far_behind(@subscribers[id]) { @subscribers[id].is_gone = true }
  }
}

fn Model.status(self) -> Status {
  Status {
    latest_shot: @shots.last()?.number,
    subscribers: @subscribers.count(subscriber => not subscriber.is_gone),
    held: @readings.count(entry => entry.is_held()),
    no_shot: @readings.count(entry => entry.lost == :no_shot),
    evicted: @readings.count(entry => entry.lost == :evicted),
  }
}

// All that the subscriber should have been sent by now, in sorted order.
fn Model.messages(self, subscriber: ModelSubscriber) -> List<Text> {
  var lines = List<Text>()
  for shot in @shots_of(subscriber) {
    for (_, name) in @losses(subscriber, shot) { lines.push("{shot.number} lost {name}") }

    own = @chosen_readings(subscriber, shot)
    deadline = shot.begun_at + subscriber.wait
    opened = max(shot.step, subscriber.step)
    var cutoff = opened, missing = copy subscriber.required
    for step in opened..=@step {
      for entry in own {
        if entry.placed is some(event)
            and max(event.step, opened) == step
            and (step == opened or event.second < deadline) {
          missing.retain(name => name != entry.reading.instrument)
          cutoff = step
        }
      }

      if missing.is_empty() { break }
    }

    if not missing.is_empty() and @second < deadline { continue }
    var bundled = List<Text>()
    for entry in own {
      if entry.placed is some(event) and event.step <= cutoff {
        bundled.push(label_of(entry.reading))
      } else {
        lines.push("{shot.number} late {label_of(entry.reading)}")
      }
    }

    lines.push("{shot.number} has {bundled.sorted()} lacks {missing.sorted()}")
  }

  lines.sorted()
}

// Each shot's `lost` lines are in order, and none follows a reading that was placed at its step.
fn Model.expect_losses_first(self, subscriber: ModelSubscriber, lines: [Text]) {
  for shot in @shots_of(subscriber) {
    var passed = 0
    for (step, name) in @losses(subscriber, shot) {
      passed += 1 + (lines[passed..].find("{shot.number} lost {name}") else panic("out of order"))
      for entry in @chosen_readings(subscriber, shot).filter(entry => entry.placed?.step == step) {
        expect not lines[..passed].any(line => line.contains(label_of(entry.reading)))
      }
    }
  }
}

// A payload is the step that published it, and then padding.
fn label_of(contents: Reading) -> Text { "({contents.payload.cut(' ').0}/{contents.payload.size})" }

fn readings_in(runs: [Frozen<Run>]) -> List<Placed> { runs.flat_map(run => run.readings) }

// Adds the messages to `lines`, in the model's words, and checks that supplements follow bundles.
fn record(edit lines: List<Text>, messages: [Message]) {
  for message in messages {
    match message {
      :bundle(bundle) => {
        payloads = readings_in(bundle.runs).map(placed => label_of(placed.reading)).sorted()
        lines.push("{bundle.shot} has {payloads} lacks {bundle.missing.sorted()}")
      }
      :lost(loss) => {
        for name in loss.instruments.sorted() { lines.push("{loss.shot} lost {name}") }
      }
      :supplements(run) => {
        for placed in run.readings {
          expect lines.any(line => line.starts_with("{placed.shot} has"))
          lines.push("{placed.shot} late {label_of(placed.reading)}")
        }
      }
    }
  }
}

fn refusal(announce: fn() fails Conflict) -> Conflict? {
  announce() catch conflict { return conflict }
  none
}

fn ModelSubscriber.backlog_bytes(self, messages: [Message]) -> Int {
  messages.sum(message => match message {
    :bundle(bundle) =>
      @bundle_bytes() + readings_in(bundle.runs).sum(placed => model_bytes(placed.reading))
    :lost(_) => 1024
    :supplements(run) => run.readings.sum(placed => model_bytes(placed.reading))
  })
}

// What a run has to reach now and then to be worth much.
type Sight =
  | evicted
  | full
  | cut_off
  | unsubscribed
  | told_of_loss
  | told_of_gone
  | refused
  | finished
  | shortened
  | pinned

fn Model.random_subscriber(self, edit rng: random.Rng, near: Int) -> ModelSubscriber {
  var subscriber = ModelSubscriber {
    required: [],
    optional: [],
    wait: rng.below(5),
    step: @step,
    dropped: @dropped,
  }

  for name in instruments {
    role = rng.below(4)
    if role < 2 { subscriber.required.push(name) }
    if role == 2 { subscriber.optional.push(name) }
  }

  first = max(near + 1 - rng.below(8), 0)
  subscriber.range = match rng.below(3) {
    0 => none
    1 => Range { first }
    else => Range { first, last: first + rng.below(7) }
  }

  subscriber
}

// The steps come from a seed so that numbers and times stay near the latest shot, where generated
// ones would nearly all be refused.
fn compare_with_model(seed: u64, max_held: Size, max_backlog: Size, max_kept: Size) -> Set<Sight> {
  var rng = random.new(seed), model = Model { max_held, max_backlog, max_kept }
  var hub = Broker(max_held, max_backlog, max_kept)
  var received = List<List<Text>>()
  var seen = Set<Sight>()
  for step in 0..95 {
    model.step = step
    now = MonotonicTime.distant_past() + 1s * (model.second + 1)
    number = (model.shots.last()?.number else 2) + rng.below(5) - 2
    time = (model.shots.last()?.start else 8) + rng.below(16) - 8
    if number < 0 or time < 0 { continue }
    match rng.below(14) {
      0..=2 => expect refusal(() => hub.begin(number, time, now)) == model.begin(number, time)
      3..=4 => expect refusal(() => hub.end(number, time, now)) == model.end(number, time)
      5..=9 => {
        stamp: Stamp = if rng.below(2) == 0 { :shot(number) } else { :time(time) }
        payload = "{step}".pad_end(rng.below(1500))
        published = Reading { instrument: instruments[rng.below(3)], stamp, payload }
        expected = model.publish(published) else return seen
        expect hub.publish(published, now) == expected
        if expected is :full { seen.add(:full) }
      }
      10 => model.second += 1 + rng.below(2)
      11..=12 => {
        // Few aborts would shorten a shot unless they were aimed near its end.
        planned = model.shots.first_where(shot => shot.number == number)?.end
        end = max((planned else time) + 1 - rng.below(5), 0)
        expected = model.abort(number, end)
        expect refusal(() => hub.abort(number, end, now)) == expected
        if expected is none and end < (planned else end) { seen.add(:shortened) }
        if model.would_cut_off(number, end) { seen.add(:pinned) }
      }
      else => {
        subscriber = model.random_subscriber(edit rng, number)
        request = Request(
          required: Set.of(subscriber.required),
          optional: Set.of(subscriber.optional),
          wait: 1s * subscriber.wait,
          range: subscriber.range,
        )

        if model.is_too_far_behind(subscriber) {
          expect hub.subscribe(request, now) fails :too_far_behind
          seen.add(:refused)
          continue
        }

        accepted = hub.subscribe(request, now)
        is_told = subscriber.range is some(range) and range.first <= (model.dropped else -1)
        expect accepted.id == model.subscribers.size
        expect accepted.gone == if is_told { model.dropped } else { none }
        if is_told { seen.add(:told_of_gone) }
        model.subscribers.push(subscriber)
        received.push([])
      }
    }

    model.trim_history()
    if rng.below(60) == 0 { expect hub.drop_lowest_shot() == model.drop_lowest_shot() }
    connected = model.status().subscribers
    model.cut_off_laggards()
    model.finish_subscriptions()
    if model.status().subscribers < connected { seen.add(:cut_off) }
    if model.status().evicted > 0 { seen.add(:evicted) }
    if rng.below(25) == 0 and not model.subscribers.is_empty() {
      id = rng.below(model.subscribers.size)
      hub.unsubscribe(id)
      if not model.subscribers[id].is_gone { seen.add(:unsubscribed) }
      model.subscribers[id].is_gone = true
    }

    expect hub.status() == model.status()
    later = MonotonicTime.distant_past() + 1s * (model.second + 1)
    for id, subscriber in copy model.subscribers {
      if rng.below(3) == 0 { continue }  // Its task is running late.
      if subscriber.is_gone {
        expect hub.due_at(id) <= later and hub.take_messages(id, later) is none
        continue
      }

      expect hub.is_finished_by(id, later) == (subscriber.finished_at is not none)
      if subscriber.finished_at is not none {
        expect hub.due_at(id) <= later
        seen.add(:finished)
      }

      if hub.due_at(id) <= later {
        messages = hub.take_messages(id, later) else panic("it was cut off")
        record(edit received[id], messages)
        model.subscribers[id].taken_bytes += subscriber.backlog_bytes(messages)
      }

      expect received[id].sorted() == model.messages(subscriber)
      model.expect_losses_first(subscriber, received[id])
      if received[id].any(line => line.contains(" lost ")) { seen.add(:told_of_loss) }
    }
  }

  seen
}

test "the broker agrees with a model that keeps every event" (seed: u64) {
  _ = compare_with_model(seed, 1 << 30, 1 << 30, 1 << 30)
}

test "it agrees when there's little room, too" (seed: u64) {
  _ = compare_with_model(
    seed,
    each(4_000, 9_000),
    each(5_000, 1 << 30),
    [0, 12_000, 1 << 30][Int(seed % 3)],
  )
}

test "the runs with little room do reach each quota" {
  runs = List.filled_by(40, seed => compare_with_model(u64(seed), 4_000, 5_000, 12_000))
  for sight in Sight.all { expect runs.count(seen => seen.has(sight)) >= 10 }
}

test "a shot is pinned past its latest timestamp, whether or not that was held first" {
  var hub = Broker(1 << 20, 1 << 20, max_kept: 0)
  now = MonotonicTime.distant_past()
  stamps: List<Stamp> = [:time(20), :time(50), :time(30), :shot(1), :time(100)]
  held_count = each(0..5)
  is_ended_by_next = each(false, true)
  hub.begin(1, 0, now)
  for at, stamp in stamps {
    if at == held_count {
      if is_ended_by_next { hub.begin(2, 100, now) } else { hub.end(1, 100, now) }
    }

    _ = hub.publish(Reading { instrument: "probe", stamp, payload: "" }, now)
  }

  expect hub.timeline.shots[0].pinned_until == 51
}
