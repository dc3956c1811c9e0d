import random
import tasks
import ./message { bytes_in_write }
import ./reading { Reading }
import ./timeline { Timeline }

fn at(elapsed: Duration) -> MonotonicTime { MonotonicTime.distant_past() + elapsed }

fn readings_of(shot: ShotNumber, instruments: [Str]) -> Batch {
  var shots = Timeline()
  _ = shots.begin(shot, 0) catch _ { panic("an empty timeline takes any shot") }
  readings = instruments.map(instrument => {
    :placed(placed) = shots.place(Frozen.of(Reading {
      instrument,
      stamp: :shot(shot),
      payload: "",
    })) else panic("the shot has begun")

    placed
  })

  Batch(shot, readings)
}

fn sample() -> Subscription {
  Subscription(Request(required: Set.of(["a", "b"]), optional: Set.of(["o"]), wait: 10s))
}

fn Subscription.report(edit self, shot: ShotNumber, instruments: [Str], elapsed: Duration) {
  @deliver(readings_of(shot, instruments), at(elapsed))
}

fn instruments_in(run: Run) -> Text {
  run.readings.map(placed => placed.reading.instrument).join(",")
}

// Describes a bundle as `1 has a,o lacks b`, and a supplement as `1 late b`.
fn Subscription.sent(edit self) -> List<Text> {
  var lines = List<Text>()
  for message in @take_outbox() {
    lines.push(match message {
      :lost(loss) => "{loss.shot} lost {loss.instruments.sorted().join(",")}"
      :supplements(run) => "{run.readings[0].shot} late {instruments_in(run)}"
      :bundle(bundle) => {
        present = bundle.runs.map(run => instruments_in(run)).join(",")
        "{bundle.shot} has {present} lacks {bundle.missing.sorted().join(",")}"
      }
    })
  }

  lines
}

test "a bundle is sent with its last required reading, and what follows is a supplement" {
  var subscription = sample()
  subscription.begin(readings_of(1, []), at(0s))
  subscription.report(1, ["a", "other", "a"], 1s)
  expect subscription.sent().is_empty()

  subscription.report(1, ["b"], 2s)
  subscription.report(1, ["o", "other", "b"], 3s)
  subscription.expire(at(1h))
  expect subscription.sent() == ["1 has a,a,b lacks ", "1 late o", "1 late b"]
  expect subscription.backlog == 0
}

test "readings that are placed together all go in the bundle" {
  var subscription = sample()
  subscription.begin(readings_of(1, ["a", "b", "o"]), at(0s))
  subscription.begin(readings_of(2, []), at(0s))
  subscription.report(2, ["a", "b", "o"], 1s)
  expect subscription.sent() == ["1 has a,b,o lacks ", "2 has a,b,o lacks "]
}

test "an incomplete bundle is sent at its limit, and doesn't hold up a later shot" {
  var subscription = sample()
  subscription.begin(readings_of(1, ["a"]), at(0s))
  subscription.begin(readings_of(2, ["a", "b"]), at(1s))
  subscription.expire(at(10s - 1us))
  expect subscription.sent() == ["2 has a,b lacks "]
  expect subscription.due_at() == at(10s)

  subscription.expire(at(10s))
  expect subscription.sent() == ["1 has a lacks b"]
  expect subscription.due_at() == MonotonicTime.distant_future()
}

test "a reading at the limit is a supplement, even if the timer hasn't fired" {
  var subscription = sample()
  subscription.begin(readings_of(1, []), at(0s))
  subscription.report(1, ["a", "b"], 10s)
  expect subscription.sent() == ["1 has  lacks a,b", "1 late a", "1 late b"]
}

test "nothing is sent for a shot that began before subscribing" {
  var subscription = sample()
  subscription.report(1, ["a", "b"], 0s)
  subscription.begin(readings_of(2, []), at(1s))
  subscription.report(1, ["a", "b"], 2s)
  expect subscription.sent().is_empty()
}

test "a slow instrument completes its own shot's bundle among many that are waiting" {
  var subscription = sample()
  for shot in 0..9 { subscription.begin(readings_of(shot, ["a"]), at(0s)) }

  reported = each(0..9)
  subscription.report(reported, ["b"], 1s)
  subscription.report(reported, ["o"], 2s)
  expect subscription.sent() == ["{reported} has a,b lacks ", "{reported} late o"]
}

test "a batch keeps its order, whether it has fewer instruments than were chosen or more" {
  var subscription = sample()
  others = List.filled_by(each(0, 5), n => "other-{n}")
  subscription.begin(readings_of(1, ["o", "b", "b", "a"] + others.map(name => name[..])), at(0s))
  expect subscription.sent() == ["1 has o,b,b,a lacks "]
}

test "a backlog counts a bundle's required names, and a write only its missing ones" {
  var subscription = sample()
  subscription.begin(readings_of(1, ["a"]), at(0s))
  subscription.report(1, ["o"], 10s)
  expect subscription.backlog == 3 * 1024 + 2 * 128
  expect bytes_in_write(subscription.take_outbox()) == 3 * 1024 + 128
  expect subscription.backlog == 0
}

type Order = earliest_first | latest_first | later_half | from_the_middle | shuffled

fn Order.pick(self, count: Size, among: Size) -> List<Int> {
  var shots = List.filled_by(among, shot => shot), rng = random.new(1)
  match self {
    :earliest_first => {}
    :latest_first => shots.reverse()
    :later_half => shots.remove_range(0, among / 2)
    :from_the_middle => shots.sort_by(shot => (shot - among / 2).abs())
    :shuffled => rng.shuffle(edit shots)
  }

  shots[..count]
}

// A test measures CPU time in steps, so this doesn't depend on the machine.
test "completing bundles among many that are waiting is quick, whichever they are" {
  shots = each(Order.all).pick(2_000, among: 20_000)
  batches = shots.map(shot => readings_of(shot, ["a", "b"]))
  var subscription = sample()
  for shot in 0..20_000 { subscription.begin(readings_of(shot, []), at(0s)) }

  subscription = tasks.isolated(limits: tasks.Limits { cpu: :total(100ms) }, () => {
    var own = copy subscription
    for batch in batches { own.deliver(batch, at(1s)) }

    own
  })

  expect subscription.sent() == shots.map(shot => "{shot} has a,b lacks ")
  subscription.expire(at(10s))
  completed = Set.of(shots)
  rest = List.filled_by(20_000, shot => shot).filter(shot => not completed.has(shot))
  expect subscription.sent() == rest.map(shot => "{shot} has  lacks a,b")
}
