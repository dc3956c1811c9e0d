import random
import ./reading { Stamp }

fn Evictions.evict(edit self, instrument: Str, stamp: Stamp) {
  @add(Reading { instrument, stamp, payload: "" })
  expect @by_time.size <= 2_000 and @by_number.size <= 2_000
}

// Shot n covers the first half of the nth million nanoseconds.
fn Evictions.run_shot(edit self, edit shots: Timeline, number: Size) -> Lost {
  start = number * 1_000_000
  _ = shots.begin(number, start)
  shots.end(number, start + 500_000)
  lost = @lost_in(Shot { number, start, end: start + 500_000 })
  @forget_settled(shots)
  lost
}

test "a thousand evictions are named exactly, and more are never missed or kept for good" {
  count = each(1_000, 7_000)
  name_count = each(1, 30, 3_000)
  var rng = random.new(u64(each(0..3))), record = Evictions(), shots = Timeline()
  var expected = List.filled(200, Set<Text>())
  for _ in 0..count {
    name = "probe-{rng.below(name_count)}"
    number = rng.below(200)
    offset = rng.below(1_000_000)
    stamp: Stamp = if rng.below(2) == 0 {
      :shot(number)
    } else {
      :time(number * 1_000_000 + offset)
    }

    record.evict(name, stamp)
    if stamp is :shot(_) or offset < 500_000 { expected[number].add(name) }
  }

  for number, names in expected {
    lost = record.run_shot(edit shots, number)
    expect names.all(name => lost.has(name))
    if count <= 1_000 { expect lost == Lost { names } }
  }

  expect record.run_shot(edit shots, 200).is_empty()
  expect record == Evictions()
}

test "a shot has lost the readings from its start up to, but not including, its end" {
  (time, is_lost) = each((999_999, false), (1_000_000, true), (1_499_999, true), (1_500_000, false))
  var record = Evictions(), shots = Timeline()
  record.evict("probe", :time(time))
  expect record.run_shot(edit shots, 1).has("probe") == is_lost
}

test "a flood in one shot and a stamp that's far off don't mark the shots between" {
  name_count = each(1, 5_000)
  var record = Evictions(), shots = Timeline()
  record.evict("probe-0", :time(Int.max_value()))
  record.evict("probe-0", :shot(Int.max_value()))
  record.evict("camera", :time(3_000_000))
  for n in 0..5_000 {
    record.evict("probe-{n % name_count}", :time(1_000_000 + n))
    record.evict("probe-{n % name_count}", :shot(1))
  }

  flooded = record.run_shot(edit shots, 1)
  expect flooded.has("probe-0") and flooded.has("camera") == (name_count > 500)
  expect record.run_shot(edit shots, 2).is_empty()
  expect record.run_shot(edit shots, 3) == Lost { names: Set.of(["camera"]) }
}

test "an eviction is remembered while its shot has no end, however many shots follow" {
  var record = Evictions(), shots = Timeline()
  _ = shots.begin(0, 0)
  record.evict("probe", :time(5))
  for number in 2..5 { expect record.run_shot(edit shots, number).is_empty() }

  expect record.lost_in(Shot { number: 0, start: 0, end: 6 }).has("probe")
}

test "the latest time that a shot has lost is exact, or else as late as a joined range reaches" {
  var record = Evictions()
  for time in [150, 200, 120, 99] { record.evict("probe", :time(time)) }
  expect record.last_time_in(Shot { number: 1, start: 100, end: 200 }) == 150
  expect record.last_time_in(Shot { number: 1, start: 100, end: 120 }) is none
  expect record.last_time_in(Shot { number: 1, start: 100 }) is none

  for n in 0..2_000 { record.evict("probe", :time(1_000 + 10 * n)) }
  expect record.last_time_in(Shot { number: 2, start: 1_000, end: 1_015 }) == 1_014
}
