// What a subscriber asked for, and what each shot and batch add to its backlog.
must only panic explicitly

import ./batch { Batch, chosen_bytes }
import ./names { Names }
import ./reading { ShotNumber, overhead_bytes }
import ./timeline { Placed }

const bytes_per_name = 128  // what each instrument's name counts as in a bundle

// The shot numbers that follow `from` and `to`.
pub data Range { first: ShotNumber, last: ShotNumber? = none }

pub type Request {
  pub readonly instruments: Frozen<Set<Text>>,  // both required and optional
  pub readonly required: Names,
  pub readonly wait: Duration,
  pub readonly range: Range?,  // none for whichever shots are still to come
}
  claim identical(@required.among, @instruments)

pub fn Request.new(
  required: Set<Text>,
  optional: Set<Text>,
  wait: Duration,
  range: Range? = none,
) -> Request {
  claim result.wait == wait and result.range == range and every name: Text {
    result.required.has(name) == required.has(name)
      and result.instruments.has(name) == (required.has(name) or optional.has(name))
  }

  instruments = Frozen.of(required.union(optional))
  var names = Names.none_of(instruments)
  for name in required { names.add(name) }

  Request { instruments, required: names, wait, range }
}

pub fn Request.covers(self, shot: ShotNumber) -> Bool {
  claim result
    == if @range is some(asked) {
      shot >= asked.first and if asked.last is some(last) { shot <= last }
    }

  range = @range else return true
  range.first <= shot <= (range.last else shot)
}

pub fn Request.ends_by(self, shot: ShotNumber) -> Bool {
  @range?.last is some(last) and last <= shot
}

pub spec fn Request.includes(self, placed: Placed) -> Bool {
  @instruments.has(placed.reading.instrument)
}

// What a backlog is charged for the chosen ones among these readings, and for a bundle itself.
spec fn Request.reading_charge(self, readings: [Placed]) -> Int {
  chosen_bytes(readings, @instruments)
}

pub spec fn Request.bundle_charge(self) -> Int { overhead_bytes + @required.size * bytes_per_name }

// The `lost` lines that come with a batch count as one small message.
pub spec fn Request.loss_charge(self, batch: Batch) -> Int {
  if any name in @instruments { batch.lost.has(name) } { overhead_bytes } else { 0 }
}

pub spec fn Request.batch_charge(self, batch: Batch) -> Int {
  @reading_charge(batch.readings) + @loss_charge(batch)
}

pub spec fn Request.shot_charge(self, first: Batch) -> Int {
  if @covers(first.shot) { @bundle_charge() + @batch_charge(first) } else { 0 }
}

// What a bundle with these names counts as, apart from its readings.
pub fn bundle_bytes(names: Names) -> Size { overhead_bytes + names.size * bytes_per_name }
