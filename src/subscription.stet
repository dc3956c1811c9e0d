// One subscriber's bundles: those that are still being gathered, and what's ready to be sent.
import ./reading { ShotNumber, overhead_bytes }
import ./timeline { Placed }

const bytes_per_name = 128  // in a bundle's set of missing instruments

// What a subscriber asked for.
pub data Request { required: Set<Text>, optional: Set<Text>, wait: Duration }

fn Request.wants(self, instrument: Str) -> Bool {
  @required.has(instrument) or @optional.has(instrument)
}

fn Request.wanted_bytes(self, readings: [Placed]) -> Int {
  readings.sum(placed => if @wants(placed.reading.instrument) { placed.reading.bytes() } else { 0 })
}

pub type Bundle {
  pub readonly shot: ShotNumber,
  pub readonly readings: List<Placed> = [],
  pub readonly missing: Set<Text>,  // the required instruments that haven't reported
  deadline: MonotonicTime,
}

// Leaves out the readings, which are counted as they arrive.
fn Request.bytes_per_bundle(self) -> Int { overhead_bytes + @required.size * bytes_per_name }

// Adds the readings that were asked for.
fn Bundle.gather(edit self, request: Request, readings: [Placed]) {
  for placed in readings {
    if request.wants(placed.reading.instrument) {
      @missing.swap_remove(placed.reading.instrument)
      @readings.push(placed)
    }
  }
}

pub type Message = bundle(Bundle) | supplement(Placed)

pub type Subscription {
  request: Request,
  first_shot: ShotNumber? = none,    // the first that began after subscribing
  waiting: Deque<Bundle> = Deque(),  // in order of shot, and so of deadline
  outbox: List<Message> = [],
  pub readonly backlog: Int = 0,  // the bytes in `waiting` and `outbox`
}

pub fn Subscription.new(take request: Request) -> Subscription { Subscription { request } }

// Starts the bundle of a new shot, with the readings that arrived before its announcement.
pub fn Subscription.begin(edit self, shot: ShotNumber, readings: [Placed], now: MonotonicTime) {
  @expire(now)
  if @first_shot is none { @first_shot = shot }
  var bundle = Bundle { shot, missing: @request.required, deadline: now + @request.wait }
  bundle.gather(@request, readings)
  @backlog += @request.bytes_per_bundle() + @request.wanted_bytes(readings)
  if bundle.missing.is_empty() { @outbox.push(:bundle(bundle)) } else { @waiting.push_back(bundle) }
}

// Takes readings of one shot. They come together so that an optional one isn't made a supplement
// by a required one that was placed at the same moment.
pub fn Subscription.deliver(edit self, shot: ShotNumber, readings: [Placed], now: MonotonicTime) {
  // The subscriber's timer may be running late, and a reading after the limit is a supplement.
  @expire(now)
  if @find_waiting(shot) is some(at) {
    @backlog += @request.wanted_bytes(readings)
    @waiting[at].gather(@request, readings)
    if @waiting[at].missing.is_empty() { @outbox.push(:bundle(@waiting.remove(at))) }
  } else if @first_shot is some(first) and shot >= first {
    @backlog += @request.wanted_bytes(readings)
    for placed in readings {
      if @request.wants(placed.reading.instrument) { @outbox.push(:supplement(placed)) }
    }
  }
}

// Searches from the back, since most readings are of the last few shots.
fn Subscription.find_waiting(self, shot: ShotNumber) -> Size? {
  for at in reverse 0..@waiting.size {
    if @waiting[at].shot == shot { return at }
    if @waiting[at].shot < shot { break }
  }

  none
}

// Sends the bundles whose time has run out.
pub fn Subscription.expire(edit self, now: MonotonicTime) {
  while not @waiting.is_empty() and @waiting[0].deadline <= now {
    @outbox.push(:bundle(@waiting.remove(0)))
  }
}

pub fn Subscription.take_outbox(edit self) -> List<Message> {
  for message in @outbox {
    @backlog -= match message {
      :bundle(bundle) => @request.bytes_per_bundle() + @request.wanted_bytes(bundle.readings)
      :supplement(placed) => placed.reading.bytes()
    }
  }

  replace(edit @outbox, [])
}

// When there will next be something to send, if nothing else arrives.
pub fn Subscription.due_at(self) -> MonotonicTime {
  if not @outbox.is_empty() { return MonotonicTime.distant_past() }
  @waiting.first()?.deadline else MonotonicTime.distant_future()
}
