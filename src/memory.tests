import runtime
import ./broker { Broker }
import ./reading { Reading, ShotNumber }
import ./request { Range, Request }

// It has room to hold one reading.
with Hub = Broker(max_held: 2_000, max_backlog: 1 << 30, max_kept: 1 << 30)

fn publish(instrument: Str, shot: ShotNumber) {
  _ = Hub.publish(Reading { instrument, stamp: :shot(shot), payload: "v" }, Clock.monotonic())
}

fn from_first_shot(required: Set<Text>, optional: Set<Text>) -> Request {
  Request(required, optional, wait: 0s, range: Range { first: 0 })
}

fn fits_when_short(request: Request) -> Bool {
  runtime.simulate_memory_shortage(true)
  can_hold_catch_up(Hub.catch_up_cost(request))
}

type UpTo200 = Int where 0 <= it <= 200
type UpTo50 = Int where 0 <= it <= 50
type UpTo999 = Int where 0 <= it <= 999
type Loser = nobody | laser | other

test "a catch-up of 200 readings needs no spare memory, whatever else is in their shots" (
  shots_left_out: UpTo200,
  others: UpTo50,
  silent: UpTo999,
  are_silent_required: Bool,
  loser: Loser,
) {
  for shot in 0..200 - shots_left_out {
    if loser is not :nobody { publish(loser.name, shot) }
    publish(if loser is :other { "other" } else { "laser" }, shot)
    Hub.begin(shot, shot, Clock.monotonic())
    if loser is :other { publish("laser", shot) }
    for n in 0..others { publish("other-{n}", shot) }
  }

  laser: Set<Text> = Set.of(["laser"])
  names = Set.of(List.filled_by(silent, n => "silent-{n}"))
  expect fits_when_short(
    if are_silent_required {
      from_first_shot(laser.union(names), Set())
    } else {
      from_first_shot(laser, names)
    }
  )
}

test "one of thousands of bundles or readings does" {
  (shots, readings) = each((5_000, 0), (1, 5_000))
  for shot in 0..shots {
    Hub.begin(shot, shot, Clock.monotonic())
    for _ in 0..readings { publish("laser", shot) }
  }

  expect not fits_when_short(from_first_shot(Set.of(["laser"]), Set()))
}

test "a small catch-up has at most 240 bundles and readings, or else takes at most 64 KiB" {
  (names, shots, readings, is_small) = each(
    (1_000, 240, 240, true),
    (1_000, 241, 240, false),
    (1_000, 240, 241, false),
    (1, 255, 0, true),
    (1, 256, 0, false),
    (16, 1, 4_079, true),
    (17, 1, 4_079, false),
  )
  for shot in 0..shots { Hub.begin(shot, shot, Clock.monotonic()) }
  for _ in 0..readings { publish("probe-0", 0) }

  required = Set.of(List.filled_by(names, n => "probe-{n}"))
  expect fits_when_short(from_first_shot(required, Set())) == is_small
}
