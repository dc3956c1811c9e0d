// Readings that are placed at the same moment, in a form that all subscribers share. What a batch
// costs a subscriber depends on how many instruments it chose, and not on the number of readings.
// A kept shot is one batch too, which has absorbed all of that shot's.
must only panic explicitly

import ./evictions { Lost }
import ./reading { ShotNumber }
import ./timeline { Placed, bytes_in_placed }

// More than can ever be held, and too little to overflow a backlog. Only proofs use it.
pub const max_batch_bytes = 1 << 58

// One instrument's part of a batch.
pub type Run { pub readonly readings: List<Placed>, pub readonly bytes: Int }
  claim not @readings.is_empty() and @bytes == bytes_in_placed(@readings)
  claim every placed in @readings { placed.reading.instrument == @readings[0].reading.instrument }

fn Run.new(take placed: Placed) -> Run { Run { bytes: placed.reading.bytes(), readings: [placed] } }

pub fn Run.instrument(self) -> Str { @readings[0].reading.instrument }

fn Run.push(edit self, placed: Placed) {
  proved require placed.reading.instrument == @instrument()
  proved require @bytes + placed.reading.bytes() <= max_batch_bytes

  @readings.push(placed)
  @bytes += placed.reading.bytes()
}

pub spec fn copies_in_runs(runs: [Frozen<Run>], wanted: Placed) -> Int {
  claim result >= 0

  runs.sum(run => run.readings.count_of(wanted))
}

pub spec fn bytes_in_runs(runs: [Frozen<Run>]) -> Int {
  claim result >= 0

  runs.sum(run => run.bytes)
}

pub fn total_bytes(runs: [Frozen<Run>]) -> Int {
  proved require bytes_in_runs(runs) <= max_batch_bytes
  claim result == bytes_in_runs(runs)

  var bytes = 0
  for run in runs { bytes += run.bytes }

  bytes
}

pub spec fn chosen_bytes(readings: [Placed], chosen: Set<Text>) -> Int {
  claim 0 <= result <= bytes_in_placed(readings)

  readings.sum(placed => if chosen.has(placed.reading.instrument) {
    placed.reading.bytes()
  } else {
    0
  })
}

pub type Batch {
  pub readonly shot: ShotNumber,
  pub readonly readings: ProofOnly<List<Placed>>,
  pub readonly bytes: Int,
  pub readonly lost: Lost = Lost(),  // the instruments that would have had more in it
  runs: List<Frozen<Run>>,
  index: Set<Text>? = none,  // each run's instrument, at the same position
}
  claim @bytes == bytes_in_placed(@readings) <= max_batch_bytes
  claim every placed in @readings { placed.shot == @shot }
  claim every run in @runs {
    every placed in run.readings { placed.shot == @shot }
  }
  // The runs have each of the readings once.
  claim every wanted: Placed { copies_in_runs(@runs, wanted) == @readings.count_of(wanted) }
  claim every chosen: Set<Text> {
    @runs.sum(run => run.bytes_if_in(chosen)) == chosen_bytes(@readings, chosen)
  }
  claim if @index is some(index) {
    index.size == @runs.size and every at, run in @runs { index.key_at(at) == run.instrument() }
  }

spec fn Run.bytes_if_in(self, chosen: Set<Text>) -> Int {
  if chosen.has(@instrument()) { @bytes } else { 0 }
}

// Most batches are of one reading, and an index would slow them down.
pub fn Batch.of_one(take placed: Placed) -> Batch {
  claim result.shot == old placed.shot and result.readings == [old placed]

  shot = placed.shot
  run = Frozen.of(Run(placed))
  Batch { shot, readings: proof_only(run.readings), bytes: run.bytes, runs: [run] }
}

pub fn Batch.new(shot: ShotNumber, readings: [Placed], lost: Lost = Lost()) -> Batch {
  proved require every placed in readings { placed.shot == shot }
  proved require bytes_in_placed(readings) <= max_batch_bytes
  claim result.shot == shot and result.readings == readings and identical(result.lost, lost)

  var instruments = Set<Text>(), runs = List<Run>(), bytes = 0
  for seen, placed in readings {
    invariant instruments.size == runs.size
    invariant every at, run in runs { instruments.key_at(at) == run.instrument() }

    invariant every wanted: Placed {
      runs.sum(run => run.readings.count_of(wanted)) == readings[..seen].count_of(wanted)
    }

    invariant every chosen: Set<Text> {
      runs.sum(run => run.bytes_if_in(chosen)) == chosen_bytes(readings[..seen], chosen)
    }

    bytes += placed.reading.bytes()
    if instruments.position(placed.reading.instrument) is some(at) {
      runs[at].push(placed)
    } else {
      instruments.add(placed.reading.instrument)
      runs.push(Run(placed))
    }
  }

  Batch {
    shot,
    readings: proof_only(readings),
    bytes,
    lost,
    runs: freeze(runs),
    index: instruments,
  }
}

pub fn Batch.count_runs_of(self, chosen: Set<Text>) -> Size {
  @runs.count(run => chosen.has(run.instrument()))
}

pub fn Batch.absorb(edit self, later: Batch) {
  proved require later.shot == @shot and @bytes + later.bytes <= max_batch_bytes
  claim @shot == old @shot and @readings == old @readings + later.readings
  claim every name: Text {
    @lost.has(name) == ((old @lost).has(name) or later.lost.has(name))
  }

  @readings = proof_only(@readings + later.readings)
  @bytes += later.bytes
  @lost.add_all(later.lost)
  @runs.extend(later.runs)
  @index = none  // An instrument may now have several runs.
}

fn freeze(take runs: List<Run>) -> List<Frozen<Run>> {
  claim result == (old runs).map(run => Frozen.of(run))

  var frozen = List<Frozen<Run>>()
  for run in take runs { frozen.push(Frozen.of(run)) }

  frozen
}

// The readings of these instruments, in the batch's order.
pub fn Batch.runs_of(self, chosen: Set<Text>) -> List<Frozen<Run>> {
  claim every run in result {
    every placed in run.readings { placed.shot == @shot }
  }

  claim bytes_in_runs(result) == chosen_bytes(@readings, chosen)
  claim every wanted: Placed {
    copies_in_runs(result, wanted)
      == if chosen.has(wanted.reading.instrument) { @readings.count_of(wanted) } else { 0 }
  }

  if @index is some(index) and chosen.size < index.size { return look_up(@runs, index, chosen) }
  @runs.filter(run => chosen.has(run.instrument()))
}

fn look_up(runs: [Frozen<Run>], index: Set<Text>, chosen: Set<Text>) -> List<Frozen<Run>> {
  proved require index.size == runs.size
    and every at, run in runs { index.key_at(at) == run.instrument() }
  claim result == runs.filter(run => chosen.has(run.instrument()))

  var positions = List<Int>()
  for name in chosen {
    invariant every at: Int {
      positions.count_of(at) == Int(
        0 <= at < runs.size and chosen.has(index.key_at(at)) and not _rest.has(index.key_at(at))
      )
    }

    if index.position(name) is some(at) { positions.push(at) }
  }

  positions.sort()
  proof picks_in_order(runs, positions, chosen)
  positions.map(at => runs[at])
}

proof fn picks_in_order(runs: [Frozen<Run>], positions: [Int], chosen: Set<Text>) {
  require every i in 0..positions.size {
    every j in i + 1..positions.size { positions[i] < positions[j] }
  }

  require every at in positions { 0 <= at < runs.size and chosen.has(runs[at].instrument()) }
  require every at, run in runs {
    if chosen.has(run.instrument()) { positions.has(at) }
  }

  claim positions.map(at => runs[at]) == runs.filter(run => chosen.has(run.instrument()))

  if runs.last() is some(last) {
    earlier = if chosen.has(last.instrument()) {
      positions[..positions.size - 1]
    } else {
      positions
    }

    picks_in_order(runs[..runs.size - 1], earlier, chosen)
  }
}
