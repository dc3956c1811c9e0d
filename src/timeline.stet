// The shots that have been announced, and which of them a reading belongs to.
must only panic explicitly

import ./reading { Reading, ShotNumber, Stamp, Time }

// A shot covers the times from its start up to, but not including, its end.
pub data Shot {
  number: ShotNumber,
  start: Time,
  end: Time? = none,
  pinned_until: Time = 0,  // just after the latest timestamp that it has been given
}

// Whether the announced boundaries put a reading with this stamp in the shot.
pub spec fn Shot.covers(self, stamp: Stamp) -> Bool {
  match stamp {
    :shot(number) => number == @number
    :time(time) => @end is some(end) and @start <= time < end
  }
}

// Whether the shot covers the stamp for good.
pub spec fn Shot.pins(self, stamp: Stamp) -> Bool {
  @covers(stamp) and if stamp is :time(time) { time < @pinned_until }
}

pub spec fn Shot.precedes(self, later: Shot) -> Bool {
  @number < later.number and @start < later.start and (@end else @start) <= later.start
}

// Why an announcement was refused.
pub type Conflict = out_of_order | already_announced | unknown_shot

// At least this many of the latest shots are remembered, and at most twice as many.
const shots_remembered = 100_000

pub type Boundary = start | end  // An `abort` announces an end.
pub data Announcement { boundary: Boundary, shot: ShotNumber, time: Time }

// The shot began when it was said to, and ends at its announced end or at the next number's
// `begin`.
spec fn Shot.is_as_announced(self, announced: [Announcement]) -> Bool {
  announced.has(Announcement { boundary: :start, shot: @number, time: @start })
    and if @end is some(end) {
      any said in announced {
        said.time == end and said.shot == if said.boundary is :end { @number } else { @number + 1 }
      }
    }
}

pub type Timeline {
  pub readonly shots: List<Shot> = [],
  pub readonly announced: ProofOnly<List<Announcement>> = proof_only([]),  // all that were accepted
}
  // No boundary is a guess.
  claim every shot in @shots { shot.is_as_announced(@announced) }
  // Shots are in order, don't overlap, and end after they start.
  claim every shot in @shots {
    if shot.end is some(end) { shot.start < end }
  }
  claim every i in 0..@shots.size {
    every j in i + 1..@shots.size { @shots[i].precedes(@shots[j]) }
  }
  // No shot ends before a timestamp that it has been given.
  claim every shot in @shots { shot.pinned_until <= (shot.end else 0) }
  // Once a shot has an end, it never gets longer, and it never gives up a stamp that it pins.
  claim every pub method {
    every was in old @shots {
      every now in @shots {
        if now.number == was.number {
          now.start == was.start
            and now.pinned_until >= was.pinned_until
            and if was.end is some(before) { now.end is some(after) and after <= before }
        }
      }
    }
  }
  // Only an abort can move a stamp out of its shot.
  claim every pub method except [shorten] {
    every was in old @shots {
      every now in @shots {
        every stamp: Stamp {
          if was.covers(stamp) { now.covers(stamp) == (now.number == was.number) }
        }
      }
    }
  }
  // A reading that's dropped for fitting no shot would never have fit one.
  claim every pub method {
    every stamp: Stamp {
      if (old self).rules_out(stamp) { @rules_out(stamp) }
    }
  }

pub fn Timeline.new() -> Timeline { Timeline {} }

pub spec fn Timeline.has(self, number: ShotNumber) -> Bool {
  any shot in @shots { shot.number == number }
}

// The stamp comes before some shot, and after the known end of any shot before that one.
pub spec fn Timeline.rules_out(self, stamp: Stamp) -> Bool {
  any at in 0..@shots.size { @is_in_gap_before(at, stamp) }
}

spec fn Timeline.is_in_gap_before(self, at: Int, stamp: Stamp) -> Bool {
  0 <= at < @shots.size and match stamp {
    :shot(number) => number < @shots[at].number and (at == 0 or @shots[at - 1].number < number)
    :time(time) =>
      time < @shots[at].start and (at == 0 or (@shots[at - 1].end is some(end) and end <= time))
  }
}

// Only a later announcement can say which shot the stamp is in, if any.
pub spec fn Timeline.leaves_open(self, stamp: Stamp) -> Bool {
  not @rules_out(stamp) and every shot in @shots { not shot.covers(stamp) }
}

fn Timeline.find(self, number: ShotNumber) -> Size? {
  claim if result is some(at) { at < @shots.size and @shots[at].number == number }
  claim if result is none {
    every shot in @shots { shot.number != number }
  }

  at = @shots.partition_point(shot => shot.number < number)
  if at < @shots.size and @shots[at].number == number { at } else { none }
}

pub fn Timeline.get(self, number: ShotNumber) -> Shot? {
  claim every shot in @shots { (shot.number == number) == (result == shot) }
  claim (result is not none) == @has(number)

  @shots[try @find(number)]
}

// Returns false if this only repeats an earlier announcement, as a sender's retry does.
pub fn Timeline.begin(edit self, number: ShotNumber, start: Time) -> Bool fails Conflict {
  claim if succeeds and result {
    @shots.last() == Shot { number, start } and every shot in old @shots { shot.number < number }
  }

  claim every shot in @shots { shot.number == number or (old self).has(shot.number) }
  claim if fails or not result { identical(self, old self) }

  // It's accepted exactly when it follows every other shot, or repeats one's number and time.
  claim (succeeds and result) == every shot in old @shots { shot.precedes(Shot { number, start }) }
  claim (succeeds and not result)
    == any shot in old @shots { shot.number == number and shot.start == start }

  claim if succeeds and result {
    @announced == old @announced + [Announcement { boundary: :start, shot: number, time: start }]
  }

  // It ends the shot with the number before, if that has no end, and changes no other. Only the
  // oldest are forgotten, and README.md promises 100,000.
  claim if succeeds and result {
    forgotten = old @shots.size + 1 - @shots.size
    forgotten >= 0 and (forgotten == 0 or @shots.size > 100_000) and every i in 0..@shots.size - 1 {
      was = (old @shots)[forgotten + i]
      @shots[i]
        == if was.end is none and was.number + 1 == number {
          Shot { ..was, end: start }
        } else {
          was
        }
    }
  }

  if @find(number) is some(at) {
    if @shots[at].start != start { fail :already_announced }
    return false
  }

  if edit @shots.last() is some(latest) {
    if number < latest.number or start <= latest.start { fail :out_of_order }
    if latest.end is some(end) {
      if start < end { fail :out_of_order }
    } else if number - 1 == latest.number {
      // If a number was skipped, a shot that we never heard of may lie in between.
      latest.end = start
    }
  }

  if @shots.size >= 2 * shots_remembered { @shots.remove_range(0, shots_remembered) }
  @shots.push(Shot { number, start })
  @announced =
    proof_only(@announced + [Announcement { boundary: :start, shot: number, time: start }])
  true
}

// The end is after its shot's start, and contradicts nothing that has been announced.
pub spec fn Timeline.accepts_end(self, number: ShotNumber, end: Time) -> Bool {
  (any shot in @shots {
    shot.number == number and shot.start < end and (shot.end else end) == end
  }) and every shot in @shots { shot.number <= number or end <= shot.start }
}

pub fn Timeline.end(edit self, number: ShotNumber, end: Time) fails Conflict {
  claim @shots.size == old @shots.size
  claim every i in 0..@shots.size {
    was = (old @shots)[i]
    @shots[i] == if succeeds and was.number == number { Shot { ..was, end } } else { was }
  }

  claim if fails {
    identical(self, old self)
  } else {
    @announced == old @announced + [Announcement { boundary: :end, shot: number, time: end }]
  }

  claim succeeds == (old self).accepts_end(number, end)

  at = @find(number) else fail :unknown_shot
  if @shots[at].end is some(announced) and announced != end { fail :already_announced }
  if end <= @shots[at].start { fail :out_of_order }
  if @shots.get(at + 1) is some(next) and end > next.start { fail :out_of_order }
  @shots[at].end = end
  @announced = proof_only(@announced + [Announcement { boundary: :end, shot: number, time: end }])
}

// The new end is after the shot's start and the timestamps that it pins, and not past its old end.
pub spec fn Timeline.can_shorten(self, number: ShotNumber, end: Time) -> Bool {
  any shot in @shots {
    shot.number == number
      and shot.end is some(announced)
      and shot.start < end <= announced
      and shot.pinned_until <= end
  }
}

// Brings a shot's end forward, unless that would cut off a timestamp that it has been given.
pub fn Timeline.shorten(edit self, number: ShotNumber, end: Time) fails Conflict {
  proved require any shot in @shots { shot.number == number and shot.end is not none }
  claim @shots.size == old @shots.size
  claim every i in 0..@shots.size {
    was = (old @shots)[i]
    @shots[i] == if succeeds and was.number == number { Shot { ..was, end } } else { was }
  }

  claim if fails {
    identical(self, old self)
  } else {
    @announced == old @announced + [Announcement { boundary: :end, shot: number, time: end }]
  }

  claim succeeds == (old self).can_shorten(number, end)
  claim every stamp: Stamp {
    if (old self).leaves_open(stamp) { @leaves_open(stamp) }
  }

  edit shot = @shots[@find(number) else panic("the shot is remembered")]
  if shot.end is some(announced) and end > announced { fail :already_announced }
  if end <= shot.start or end < shot.pinned_until { fail :out_of_order }
  shot.end = end
  @announced = proof_only(@announced + [Announcement { boundary: :end, shot: number, time: end }])
}

// Nothing has changed, except that shots may pin more.
pub spec fn Timeline.only_pins_more(self, before: Timeline) -> Bool {
  @announced == before.announced
    and @shots.size == before.shots.size
    and (every i in 0..@shots.size {
      was = before.shots[i]
      @shots[i] == Shot { ..was, pinned_until: max(was.pinned_until, @shots[i].pinned_until) }
    })
    and every stamp: Stamp {
      @rules_out(stamp) == before.rules_out(stamp)
        and @leaves_open(stamp) == before.leaves_open(stamp)
    }
}

// Records that the shot has been given a reading with this stamp, which can't be taken back.
pub fn Timeline.pin(edit self, number: ShotNumber, stamp: Stamp) {
  proved require any shot in @shots { shot.number == number and shot.covers(stamp) }
  claim @only_pins_more(old self)
  claim every i in 0..@shots.size {
    was = (old @shots)[i]
    @shots[i].pinned_until
      == if was.number == number and stamp is :time(given) {
        max(was.pinned_until, given + 1)
      } else {
        was.pinned_until
      }
  }

  :time(time) = stamp else return
  edit shot = @shots[@find(number) else panic("the shot is remembered")]
  shot.pinned_until = max(shot.pinned_until, time + 1)
}

// `undecided` means that a later announcement may still put it in a shot, and `nowhere` that none
// can.
type Location = shot(ShotNumber) | undecided | nowhere

fn Timeline.locate(self, stamp: Stamp) -> Location {
  claim every shot in @shots { shot.covers(stamp) == (result == :shot(shot.number)) }
  claim if result is :shot(number) {
    any shot in @shots { shot.number == number }
  }

  claim (result is :nowhere) == @rules_out(stamp)

  latest = @shots.last() else return :undecided
  match stamp {
    :shot(number) => {
      if number > latest.number { return :undecided }
      if @find(number) is none { :nowhere } else { :shot(number) }
    }
    :time(time) => {
      begun = @shots.partition_point(shot => shot.start <= time)
      if begun == 0 { return :nowhere }
      shot = @shots[begun - 1]

      // The end may have passed already, with its announcement still on the way.
      end = shot.end else return :undecided
      if time < end { return :shot(shot.number) }
      if begun == @shots.size { :undecided } else { :nowhere }
    }
  }
}

// The first number in this range that a later announcement may still give to a shot.
pub fn Timeline.first_open_number(self, first: ShotNumber, last: ShotNumber) -> ShotNumber? {
  claim every number: ShotNumber {
    if first <= number <= last and @leaves_open(:shot(number)) {
      result is some(open) and open <= number
    }
  }

  latest = @shots.last() else return first
  if last <= latest.number { none } else { max(first, latest.number + 1) }
}

// The first time in this range that a later announcement may still put in a shot.
pub fn Timeline.first_open_time(self, first: Time, last: Time) -> Time? {
  claim every time: Time {
    if first <= time <= last and @leaves_open(:time(time)) { result is some(open) and open <= time }
  }

  var open = first
  for at in max(@shots.partition_point(shot => shot.start <= first) - 1, 0)..@shots.size {
    open = max(open, @shots[at].start)
    open = max(open, @shots[at].end else break)
    if open > last { break }
  }

  if open <= last { open } else { none }
}

// A reading and its shot. Only `place` makes one, and all subscribers share the reading.
pub type Placed { pub readonly shot: ShotNumber, pub readonly reading: Frozen<Reading> }

pub spec fn bytes_in_placed(readings: [Placed]) -> Int {
  claim result >= 0

  readings.sum(placed => placed.reading.bytes())
}

pub spec fn Timeline.agrees_with(self, placed: Placed) -> Bool {
  any shot in @shots {
    shot.number == placed.shot and shot.covers(placed.reading.stamp)
  }
}

// Each reading is covered by its shot for good, unless that has been forgotten.
pub spec fn Timeline.never_contradicts(self, readings: [Placed]) -> Bool {
  every placed in readings {
    every shot in @shots {
      shot.number != placed.shot or shot.pins(placed.reading.stamp)
    }
  }
}

pub type Placement = placed(Placed) | undecided | nowhere

pub fn Timeline.place(self, reading: Frozen<Reading>) -> Placement {
  // It's placed if and only if a shot covers it, and then in that shot, which is the only one.
  claim every shot in @shots {
    shot.covers(reading.stamp) == (result is :placed(placed) and placed.shot == shot.number)
  }

  claim if result is :placed(placed) { placed.reading == reading and @agrees_with(placed) }

  claim (result is :nowhere) == @rules_out(reading.stamp)
  claim (result is :undecided) == @leaves_open(reading.stamp)

  match @locate(reading.stamp) {
    :shot(shot) => :placed(Placed { shot, reading })
    :undecided => :undecided
    :nowhere => :nowhere
  }
}

// Pinning the latest timestamp pins the rest, with one search for the shot.
pub fn Timeline.pin_all(edit self, number: ShotNumber, readings: [Placed]) {
  proved require every placed in readings { placed.shot == number and @agrees_with(placed) }
  claim @only_pins_more(old self) and @never_contradicts(readings)

  var latest: Time? = none
  for at, placed in readings {
    invariant every seen in readings[..at] {
      if seen.reading.stamp is :time(time) { time <= (latest else -1) }
    }

    if placed.reading.stamp is :time(time) { latest = max(latest else 0, time) }
  }

  if latest is some(time) { @pin(number, :time(time)) }
}
