// The shots that have been announced, and which of them a reading belongs to.
import ./reading { Reading, ShotNumber, Stamp, Time }

// A shot covers the times from its start up to, but not including, its end.
pub data Shot { number: ShotNumber, start: Time, end: Time? = none }

// Why an announcement was refused.
pub type Conflict = out_of_order | already_announced | unknown_shot

// At least this many of the latest shots are remembered, and at most twice as many.
const shots_remembered = 100_000

pub type Timeline { pub readonly shots: List<Shot> = [] }

pub fn Timeline.new() -> Timeline { Timeline {} }

fn Timeline.find(self, number: ShotNumber) -> Size? {
  at = @shots.partition_point(shot => shot.number < number)
  if at < @shots.size and @shots[at].number == number { at } else { none }
}

// Returns false if this only repeats an earlier announcement, as a sender's retry does.
pub fn Timeline.begin(edit self, number: ShotNumber, start: Time) -> Bool fails Conflict {
  if @find(number) is some(at) {
    if @shots[at].start != start { fail :already_announced }
    return false
  }

  if edit @shots.last() is some(latest) {
    if number < latest.number or start <= latest.start { fail :out_of_order }
    if latest.end is some(end) {
      if start < end { fail :out_of_order }
    } else if number - 1 == latest.number {
      // If a number was skipped, a shot that we never heard of may lie in between.
      latest.end = start
    }
  }

  if @shots.size >= 2 * shots_remembered { @shots.remove_range(0, shots_remembered) }
  @shots.push(Shot { number, start })
  true
}

pub fn Timeline.end(edit self, number: ShotNumber, end: Time) fails Conflict {
  at = @find(number) else fail :unknown_shot
  if @shots[at].end is some(announced) and announced != end { fail :already_announced }
  if end <= @shots[at].start { fail :out_of_order }
  if @shots.get(at + 1) is some(next) and end > next.start { fail :out_of_order }
  @shots[at].end = end
}

// `undecided` means that a later announcement may still put it in a shot, and `nowhere` that none
// can.
type Location = shot(ShotNumber) | undecided | nowhere

fn Timeline.locate(self, stamp: Stamp) -> Location {
  latest = @shots.last() else return :undecided
  match stamp {
    :shot(number) => {
      if number > latest.number { return :undecided }
      if @find(number) is none { :nowhere } else { :shot(number) }
    }
    :time(time) => {
      begun = @shots.partition_point(shot => shot.start <= time)
      if begun == 0 { return :nowhere }
      shot = @shots[begun - 1]

      // The end may have passed already, with its announcement still on the way.
      end = shot.end else return :undecided
      if time < end { return :shot(shot.number) }
      if begun == @shots.size { :undecided } else { :nowhere }
    }
  }
}

// A reading and its shot. Only `place` makes one, and all subscribers share the reading.
pub type Placed { pub readonly shot: ShotNumber, pub readonly reading: Frozen<Reading> }

pub type Placement = placed(Placed) | undecided | nowhere

pub fn Timeline.place(self, reading: Frozen<Reading>) -> Placement {
  match @locate(reading.stamp) {
    :shot(shot) => :placed(Placed { shot, reading })
    :undecided => :undecided
    :nowhere => :nowhere
  }
}
