// One subscriber's bundles: those that are still being gathered, and what's ready to be sent.
import ./reading { ShotNumber, overhead_bytes }
import ./timeline { Placed }

const bytes_per_name = 128  // in a bundle's set of missing instruments

// What a subscriber asked for.
pub data Request { required: Set<Text>, optional: Set<Text>, wait: Duration }

fn Request.wants(self, instrument: Str) -> Bool {
  @required.has(instrument) or @optional.has(instrument)
}

fn Request.wanted_bytes(self, readings: [Placed]) -> Int {
  readings.sum(placed => if @wants(placed.reading.instrument) { placed.reading.bytes() } else { 0 })
}

pub type Bundle {
  pub readonly shot: ShotNumber,
  pub readonly readings: List<Placed> = [],
  pub readonly missing: Set<Text>,  // the required instruments that haven't reported
  deadline: MonotonicTime,
}
  // A bundle never mixes shots.
  claim every placed in @readings { placed.shot == @shot }

// The bundle names exactly the required instruments that it has no reading from.
spec fn Bundle.names_missing(self, request: Request) -> Bool {
  every name: Text {
    @missing.has(name)
      == (request.required.has(name)
        and every placed in @readings { placed.reading.instrument != name })
  }
}

// Leaves out the readings, which are counted as they arrive.
fn Request.bytes_per_bundle(self) -> Int { overhead_bytes + @required.size * bytes_per_name }

// Adds the readings that were asked for.
fn Bundle.gather(edit self, request: Request, readings: [Placed]) {
  proved require every placed in readings { placed.shot == @shot }
  proved require @names_missing(request)
  claim @names_missing(request)
  claim @shot == old @shot and @deadline == old @deadline
  claim @readings
    == old @readings + readings.filter(placed => request.wants(placed.reading.instrument))

  for placed in readings {
    if request.wants(placed.reading.instrument) {
      @missing.swap_remove(placed.reading.instrument)
      @readings.push(placed)
    }
  }
}

// The Box keeps a supplement from taking as much memory as a bundle.
pub type Message = bundle(Box<Bundle>) | supplement(Placed)

pub type Subscription {
  request: Request,
  first_shot: ShotNumber? = none,    // the first that began after subscribing
  waiting: Deque<Bundle> = Deque(),  // in order of shot, and so of deadline
  outbox: List<Message> = [],
  pub readonly backlog: Int = 0,  // the bytes in `waiting` and `outbox`
  pub readonly begun: ProofOnly<List<ShotNumber>> = proof_only([]),  // every shot since subscribing
  taken: ProofOnly<List<Message>> = proof_only([]),  // all that has left the outbox
}
  // Each shot has one bundle, which is either waiting or has been sent, and no other shot has any.
  claim every shot: ShotNumber {
    bundles_in(@taken, shot)
        + bundles_in(@outbox, shot)
        + @waiting.items().count(bundle => bundle.shot == shot)
      == if @begun.has(shot) { 1 } else { 0 }
  }
  // A bundle only waits for a required instrument that hasn't reported.
  claim every bundle in @waiting.items() {
    bundle.names_missing(@request) and not bundle.missing.is_empty()
  }
  claim every message in @outbox {
    if message is :bundle(bundle) { bundle.names_missing(@request) }
  }
  claim every bundle in @waiting.items() { @begun.has(bundle.shot) }
  claim are_in_order(@waiting.items())

spec fn are_in_order(bundles: [Bundle]) -> Bool {
  every i in 0..bundles.size {
    every j in i + 1..bundles.size { bundles[i].shot < bundles[j].shot }
  }
}

// Any incomplete bundle that has been added to the outbox had reached its deadline.
spec fn Subscription.gives_up_only_when_due(
  self,
  before: Subscription,
  now: MonotonicTime,
) -> Bool {
  every at in before.outbox.size..@outbox.size {
    if @outbox[at] is :bundle(bundle) { bundle.missing.is_empty() or bundle.deadline <= now }
  }
}

spec fn bundles_in(messages: [Message], shot: ShotNumber) -> Int {
  messages.count(message => message is :bundle(bundle) and bundle.shot == shot)
}

// It has been told of each of these shots from its first one on, and of no other.
pub spec fn Subscription.follows(self, shots: [ShotNumber]) -> Bool {
  (every shot in @begun { shots.has(shot) })
    and if @first_shot is some(first) {
      @begun.has(first) and every shot in shots { shot < first or @begun.has(shot) }
    }
}

pub fn Subscription.new(take request: Request) -> Subscription { Subscription { request } }

// Starts the bundle of a new shot, with the readings that arrived before its announcement.
pub fn Subscription.begin(edit self, shot: ShotNumber, readings: [Placed], now: MonotonicTime) {
  proved require every earlier in @begun { earlier < shot }
  proved require every placed in readings { placed.shot == shot }
  claim @begun == old @begun + [shot] and @first_shot == (old @first_shot else shot)
  claim @gives_up_only_when_due(old self, now)
  claim every message in @outbox[old @outbox.size..] { message is :bundle(_) }

  @expire(now)
  @begun = proof_only(@begun + [shot])
  if @first_shot is none { @first_shot = shot }
  var bundle = Bundle { shot, missing: @request.required, deadline: now + @request.wait }
  bundle.gather(@request, readings)
  @backlog += @request.bytes_per_bundle() + @request.wanted_bytes(readings)
  if bundle.missing.is_empty() {
    @outbox.push(:bundle(Box.of(bundle)))
  } else {
    @waiting.push_back(bundle)
  }
}

// Takes readings of one shot. They come together so that an optional one isn't made a supplement
// by a required one that was placed at the same moment.
pub fn Subscription.deliver(edit self, shot: ShotNumber, readings: [Placed], now: MonotonicTime) {
  proved require every placed in readings { placed.shot == shot }
  proved require if @first_shot is some(first) { shot < first or @begun.has(shot) }
  claim @begun == old @begun and @first_shot == old @first_shot
  claim @gives_up_only_when_due(old self, now)

  // A supplement only comes after its shot's bundle.
  claim every at in old @outbox.size..@outbox.size {
    if @outbox[at] is :supplement(placed) {
      bundles_in(@taken, placed.shot) + bundles_in(@outbox[..at], placed.shot) == 1
    }
  }

  // The subscriber's timer may be running late, and a reading after the limit is a supplement.
  @expire(now)
  if @find_waiting(shot) is some(at) {
    @backlog += @request.wanted_bytes(readings)
    @waiting[at].gather(@request, readings)
    prove are_in_order(@waiting.items())
    if @waiting[at].missing.is_empty() { @outbox.push(:bundle(Box.of(@waiting.remove(at)))) }
  } else if @first_shot is some(first) and shot >= first {
    @backlog += @request.wanted_bytes(readings)
    for placed in readings {
      if @request.wants(placed.reading.instrument) { @outbox.push(:supplement(placed)) }
    }
  }
}

// A binary search, since a slow instrument may be thousands of shots behind.
fn Subscription.find_waiting(self, shot: ShotNumber) -> Size? {
  claim if result is some(at) { at < @waiting.size and @waiting[at].shot == shot }
  claim if result is none {
    every bundle in @waiting.items() { bundle.shot != shot }
  }

  var low = 0, high = @waiting.size
  while low < high {
    invariant every at in 0..@waiting.size {
      if @waiting[at].shot == shot { low <= at < high }
    }

    middle = (low + high) / 2
    if @waiting[middle].shot == shot { return middle }
    if @waiting[middle].shot < shot { low = middle + 1 } else { high = middle }
  }

  none
}

// Sends the bundles whose time has run out.
pub fn Subscription.expire(edit self, now: MonotonicTime) {
  claim @begun == old @begun and @first_shot == old @first_shot
  claim @gives_up_only_when_due(old self, now)
  claim every message in @outbox[old @outbox.size..] { message is :bundle(_) }
  claim @waiting.is_empty() or now < @waiting[0].deadline

  while not @waiting.is_empty() and @waiting[0].deadline <= now {
    @outbox.push(:bundle(Box.of(@waiting.remove(0))))
  }
}

pub fn Subscription.take_outbox(edit self) -> List<Message> {
  claim result == old @outbox and @taken == old @taken + result

  for message in @outbox {
    @backlog -= match message {
      :bundle(bundle) =>
        @request.bytes_per_bundle() + bundle.readings.sum(placed => placed.reading.bytes())
      :supplement(placed) => placed.reading.bytes()
    }
  }

  @taken = proof_only(@taken + @outbox)
  replace(edit @outbox, [])
}

// When there will next be something to send, if nothing else arrives.
pub fn Subscription.due_at(self) -> MonotonicTime {
  if not @outbox.is_empty() { return MonotonicTime.distant_past() }
  @waiting.first()?.deadline else MonotonicTime.distant_future()
}
