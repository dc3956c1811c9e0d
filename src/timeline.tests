test "a shot ends when the next one begins, unless a number was skipped" {
  var timeline = Timeline {}
  expect timeline.begin(1, 100) and timeline.begin(2, 200) and timeline.begin(4, 400)
  expect timeline.shots.map(shot => shot.end) == [some(200), none, none]

  expect timeline.end(2, 401) fails :out_of_order
  timeline.end(2, 300)
  expect timeline.shots[1].end == 300
}

test "an announcement can be repeated, but not changed" {
  var timeline = Timeline {}
  expect timeline.begin(1, 100)
  timeline.end(1, 150)
  expect timeline.begin(2, 200)

  expect not timeline.begin(1, 100)
  timeline.end(1, 150)
  expect timeline.begin(1, 101) fails :already_announced
  expect timeline.end(1, 151) fails :already_announced
  expect timeline.shots
    == [Shot { number: 1, start: 100, end: 150 }, Shot { number: 2, start: 200 }]
}

test "shots can't go backward or overlap" {
  var timeline = Timeline {}
  expect timeline.begin(5, 100)
  expect timeline.begin(4, 200) fails :out_of_order
  expect timeline.begin(6, 100) fails :out_of_order
  expect timeline.end(5, 100) fails :out_of_order
  expect timeline.end(6, 200) fails :unknown_shot

  timeline.end(5, 200)
  expect timeline.begin(6, 199) fails :out_of_order
  expect timeline.begin(6, 200)
}

test "the oldest shots are forgotten, and can't be announced again" {
  var timeline = Timeline {}
  for number in 0..=200_000 { _ = timeline.begin(number, number) }
  expect timeline.shots.size == 100_001 and timeline.shots[0].number == 100_000
  expect timeline.begin(7, 7) fails :out_of_order
}

// Shots 3 and 4 have a gap between them, shot 5 was skipped, and shot 6 is still open.
fn sample() -> Timeline {
  var timeline = Timeline {}
  _ = timeline.begin(3, 100)
  timeline.end(3, 150)
  _ = timeline.begin(4, 200)
  _ = timeline.begin(6, 400)
  timeline
}

expect Timeline {}.locate(each(Stamp.shot(0), Stamp.time(0))) == :undecided

test "a number belongs to the shot that was announced with it" {
  expect sample().locate(:shot(4)) == :shot(4)
  expect sample().locate(:shot(6)) == :shot(6)
  expect sample().locate(:shot(7)) == :undecided
  expect sample().locate(:shot(each(2, 5))) == :nowhere
}

test "a shot includes its start but not its end" {
  expect sample().locate(:time(each(100, 149))) == :shot(3)
  expect sample().locate(:time(each(99, 150, 199))) == :nowhere
}

test "a time isn't placed until its shot's end is known" {
  var timeline = sample()
  expect timeline.locate(:time(each(200, 399, 400, Int.max_value()))) == :undecided

  timeline.end(4, 300)
  timeline.end(6, 500)
  expect timeline.locate(:time(299)) == :shot(4) and timeline.locate(:time(300)) == :nowhere
  expect timeline.locate(:time(499)) == :shot(6) and timeline.locate(:time(500)) == :undecided
}
