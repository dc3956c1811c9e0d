import ./evictions { Evictions }
import ./reading { Reading }
import ./timeline { Shot, Timeline }

fn History.announce(edit self, shot: ShotNumber) {
  @begin(Batch(shot, []), MonotonicTime.distant_past())
}

fn History.report(edit self, shot: ShotNumber, payload_size: Size) {
  var shots = Timeline()
  _ = shots.begin(shot, 0) catch _ { panic("an empty timeline takes any shot") }
  contents = Reading { instrument: "camera", stamp: :shot(shot), payload: "x".repeat(payload_size) }
  :placed(placed) = shots.place(Frozen.of(contents)) else panic("the shot has begun")
  @add(Batch.of_one(placed))
}

fn History.lose(edit self, number: ShotNumber, instrument: Str) {
  var record = Evictions()
  record.add(Reading { instrument, stamp: :shot(number), payload: "" })
  @add(Batch(number, [], record.lost_in(Shot { number, start: 0 })))
}

fn History.numbers(self) -> List<Int> { @shots.map(kept => Int(kept.batch.shot)) }

test "a shot and its reading may fill the room exactly" {
  extra = each(0, 1)
  var past = History(1 << 20)
  past.announce(1)
  past.report(1, 1_046_528 + extra)
  expect past.numbers() == if extra == 0 { [1] } else { [] }
}

test "each lost name counts once, as 1 KiB" {
  var past = History(3 << 10)
  past.announce(1)
  for name in ["a", "b", "a"] { past.lose(1, name) }

  expect past.numbers() == [1] and past.gone is none
  past.lose(1, "c")
  expect past.numbers() == [] and past.gone == 1
}

test "the lowest shot is dropped whichever one grows, and is never kept again" {
  var past = History(4 << 10)
  for shot in [2, 4, 6, 8] { past.announce(shot) }

  past.report(each(4, 6, 8), 0)
  past.report(2, 5_000)
  expect past.numbers() == [4, 6, 8] and past.gone == 2
}

test "a late reading joins its own shot among many" {
  var past = History(1 << 20)
  for shot in 0..9 { past.announce(3 * shot) }

  late = each(0..9)
  past.report(3 * late, 0)
  expect past.shots.map(kept => kept.batch.bytes) == List.filled_by(9, at => 1024 * Int(at == late))
}

test "at most 100,000 shots are kept" {
  var past = History(1 << 30)
  for shot in 0..100_000 { past.announce(shot) }

  expect past.gone is none
  past.announce(100_000)
  expect past.gone == 0 and past.shots.size == 100_000
}
