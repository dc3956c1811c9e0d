import random
import tasks
import ./reading { Stamp, overhead_bytes }

// A reading of shot 1 that takes up `size` times the room of an empty one.
fn sized(instrument: Str, size: Int = 1) -> Frozen<Reading> {
  Frozen.of(Reading {
    instrument,
    stamp: :shot(1),
    payload: "x".repeat((size - 1) * overhead_bytes),
  })
}

fn Holding.offer(edit self, held: Frozen<Reading>) -> Admission {
  var record = Evictions()
  @hold(held, edit record)
}

fn Holding.sizes_of(self, instrument: Str) -> List<Int> {
  queue = @queues.by_name.get(instrument) else return []
  queue.readings.map(held => held.bytes() / overhead_bytes)
}

test "the instrument that holds the most loses its oldest reading" {
  var holding = Holding(6 * overhead_bytes)
  for held in [sized("quiet"), sized("noisy", 3), sized("noisy", 2)] {
    expect holding.offer(held) == Admission { is_held: true, evicted: 0 }
  }

  newcomer = each("quiet", "noisy", "new")
  expect holding.offer(sized(newcomer)) == Admission { is_held: true, evicted: 1 }
  expect holding.sizes_of("noisy")[0] == 2 and holding.count() == 3
}

test "a reading that would itself be the most is refused, and nothing else is dropped" {
  var holding = Holding(4 * overhead_bytes)
  _ = holding.offer(sized("quiet", 2))
  large = each(sized("camera", 3), sized("quiet", 5))
  expect holding.offer(large) == Admission { is_held: false, evicted: 0 }
  expect holding.sizes_of("quiet") == [2]
}

test "a refused reading doesn't cost its instrument the ones that it holds" {
  var holding = Holding(7 * overhead_bytes)
  for held in [sized("laser", 3), sized("probe", 3), sized("camera")] { _ = holding.offer(held) }

  expect holding.offer(sized("camera", 4)) == Admission { is_held: false, evicted: 0 }
  expect holding.sizes_of("camera") == [1]
}

test "a room with as many readings as it may hold is full, however large it is" {
  var holding = Holding(1 << 30, max_count: 3)
  for held in [sized("quiet"), sized("noisy", 3), sized("noisy", 2)] {
    expect holding.offer(held) == Admission { is_held: true, evicted: 0 }
  }

  expect holding.offer(sized(each("quiet", "noisy", "new")))
    == Admission { is_held: true, evicted: 1 }
  expect holding.sizes_of("noisy")[0] == 2 and holding.count() == 3
}

expect Holding(1 << 40).max_count == 2_097_152

test "placing readings frees their room" {
  var holding = Holding(2 * overhead_bytes), shots = Timeline()
  _ = holding.offer(sized("probe", 2))
  expect holding.release(shots).by_shot.is_empty() and holding.queues.bytes == 2 * overhead_bytes

  _ = shots.begin(1, 0)
  expect holding.release(shots).by_shot[1].size == 1
  expect holding.queues.bytes == 0 and holding.queues.by_name.is_empty()
}

type Source = laser | probe | camera
type Weight = Int where 1 <= it <= 4

test "an instrument that stays within an equal share loses nothing" (arrivals: [(Source, Weight)]) {
  var holding = Holding(12 * overhead_bytes), evicted = 0, admitted = 0
  for (source, weight) in arrivals {
    admission = holding.offer(sized(source.name, weight))
    evicted += admission.evicted
    if admission.is_held { admitted += 1 }
    expect Source.all.sum(other => holding.sizes_of(other.name).sum()) <= 12
  }

  expect holding.count() + evicted == admitted
  for source in Source.all {
    published = arrivals.filter(arrival => arrival.0 == source).map(arrival => Int(arrival.1))
    if published.sum() <= 4 { expect holding.sizes_of(source.name) == published }
  }
}

type Room = Int where 1 <= it <= 12

test "in any room, a reading is either held or changes nothing" (
  room: Room,
  arrivals: [(Source, Weight)],
) {
  var holding = Holding(room * overhead_bytes)
  for (source, weight) in arrivals {
    before = Source.all.map(other => holding.sizes_of(other.name))
    if holding.offer(sized(source.name, weight)).is_held {
      expect holding.sizes_of(source.name).last() == weight
      expect Source.all.sum(other => holding.sizes_of(other.name).sum()) <= room
    } else {
      expect before.sum(sizes => sizes.sum()) + weight > room
      expect Source.all.map(other => holding.sizes_of(other.name)) == before
    }
  }
}

// A test measures CPU time in steps, so this doesn't depend on the machine.
fn hold_quickly(take holding: Holding, held: Frozen<Reading>) -> Admission {
  tasks.isolated(limits: tasks.Limits { cpu: :total(50ms) }, () => {
    var own = copy holding
    own.offer(held)
  })
}

test "a large reading evicts thousands of small ones quickly, however many instruments there are" {
  var holding = Holding(20_000 * overhead_bytes)
  for n in 0..12_000 { _ = holding.offer(sized("probe-{n}")) }
  for _ in 0..8_000 { _ = holding.offer(sized("noisy")) }

  expect hold_quickly(holding, sized("camera", 4_000))
    == Admission { is_held: true, evicted: 4_000 }
}

test "however the room has been filled, holding a reading costs no more than a few passes over it" {
  room = 20_000
  (names, readings_each) = each((1, 1), (3, 5_000), (100, 120), (6_000, 2), (12_000, 1))
  size = each(1, 100, 4_000)
  instrument = each("new", "noisy", "probe-0")
  var holding = Holding(room * overhead_bytes)
  for n in 0..names * readings_each { _ = holding.offer(sized("probe-{n % names}")) }
  for _ in names * readings_each..room { _ = holding.offer(sized("noisy")) }

  expect hold_quickly(holding, sized(instrument, size))
    == Admission { is_held: true, evicted: size }
}

fn with_payload(instrument: Str, size: Size) -> Frozen<Reading> {
  Frozen.of(Reading { instrument, stamp: :shot(1), payload: "x".repeat(size) })
}

// With more names than fit, most are refused, and otherwise each evicts another.
test "a stream of readings into a full room is quick, however many names there are" {
  names = each(10, 1_000, 5_000, 10_000, 30_000)
  sizes = each(1, 7, 2_000)
  stream = List.filled_by(15_000, n => with_payload("ch{n % names}", n * n % sizes))
  var holding = Holding(10_000 * overhead_bytes)
  for held in stream[..10_000] { _ = holding.offer(held) }

  admissions = tasks.isolated(limits: tasks.Limits { cpu: :total(100ms) }, () => {
    var own = copy holding
    stream[10_000..].map(held => own.offer(held))
  })

  expect admissions.any(admission => admission.evicted > 0 or not admission.is_held)
}

// The rules in README.md and NOTES.md, on each instrument's list of sizes. Returns none if two
// instruments tie for an eviction, since the rules let either lose a reading.
fn hold_slowly(edit queues: List<List<Int>>, room: Int, own: Size, size: Int) -> Admission? {
  kept = List.filled_by(queues.size, at => if at == own { 0 } else { min(queues[at].sum(), size) })
  if kept.sum() + size > room { return Admission { is_held: false, evicted: 0 } }
  queues[own].push(size)
  var evicted = 0
  while queues.sum(queue => queue.sum()) > room {
    totals = queues.map(queue => queue.sum())
    most = try totals.max()
    if totals.count(total => total == most) > 1 { return none }
    _ = queues[try totals.find(most)].remove(0)
    evicted += 1
  }

  Admission { is_held: true, evicted }
}

test "with dozens of instruments, the same readings are evicted and refused as by a slow model" (
  seed: u64,
) {
  var rng = random.new(seed), queues = List.filled(1 + rng.below(40), List<Int>())
  room = 1 + rng.below(80_000)
  var holding = Holding(room)
  for _ in 0..200 {
    own = rng.below(1 + rng.below(queues.size))
    held = with_payload("{own}", rng.below(20_000 >> rng.below(5)))
    expected = hold_slowly(edit queues, room, own, held.bytes()) else return
    expect holding.offer(held) == expected
    for at, sizes in queues {
      expect (holding.queues.by_name.get("{at}")?.readings.map(each => each.bytes()) else [])
        == sizes
    }
  }
}

test "an announcement keeps every reading that it doesn't settle, in order" {
  var holding = Holding(1 << 20), shots = Timeline()
  for time in 0..300 {
    _ = holding.offer(Frozen.of(Reading { instrument: "probe", stamp: :time(time), payload: "" }))
  }

  _ = shots.begin(1, 100)
  shots.end(1, 200)
  released = holding.release(shots)
  expect released.no_shot == 100
  expect released.by_shot[1].map(placed => placed.reading.stamp) == times_from(100)
  expect holding.queues.by_name["probe"].readings.map(held => held.stamp) == times_from(200)
}

fn times_from(first: Size) -> List<Stamp> { List.filled_by(100, n => Stamp.time(first + n)) }
