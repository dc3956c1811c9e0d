// Readings that are placed at the same moment, in a form that all subscribers share. What a batch
// costs a subscriber depends on how many instruments it chose, and not on the number of readings.
must only panic explicitly

import ./reading { ShotNumber }
import ./timeline { Placed, bytes_in }

// More than can ever be held, and too little to overflow a backlog. Only proofs use it.
pub const max_batch_bytes = 1 << 58

// One instrument's part of a batch.
pub type Run { pub readonly readings: List<Placed> = [], pub readonly bytes: Int = 0 }
  claim @bytes == bytes_in(@readings)

pub fn Run.instrument(self) -> Str { @readings[0].reading.instrument }

pub spec fn copies_in_runs(runs: [Frozen<Run>], wanted: Placed) -> Int {
  claim result >= 0

  runs.sum(run => run.readings.count_of(wanted))
}

pub spec fn bytes_in_runs(runs: [Frozen<Run>]) -> Int {
  claim result >= 0

  runs.sum(run => run.bytes)
}

pub type Batch {
  pub readonly shot: ShotNumber,
  pub readonly readings: ProofOnly<List<Placed>>,
  runs: List<Frozen<Run>>,
  index: Set<Text>? = none,  // each run's instrument, at the same position
}

// Most batches are of one reading, and an index would slow them down.
pub fn Batch.of_one(take placed: Placed) -> Batch {
  claim result.shot == old placed.shot and result.readings == [old placed]

  shot = placed.shot
  run = Frozen.of(Run { bytes: placed.reading.bytes(), readings: [placed] })
  Batch { shot, readings: proof_only(run.readings), runs: [run] }
}

pub fn Batch.new(shot: ShotNumber, readings: [Placed]) -> Batch {
  proved require every placed in readings { placed.shot == shot }
  proved require bytes_in(readings) <= max_batch_bytes
  claim result.shot == shot and result.readings == readings

  var instruments = Set<Text>(), runs = List<Run>()
  for placed in readings {
    if instruments.add(placed.reading.instrument) { runs.push(Run {}) }
    edit run = runs[instruments.position(placed.reading.instrument) else panic("it was added")]
    run.readings.push(placed)
    run.bytes += placed.reading.bytes()
  }

  var frozen = List<Frozen<Run>>()
  for run in take runs { frozen.push(Frozen.of(run)) }

  Batch { shot, readings: proof_only(readings), runs: frozen, index: instruments }
}

// The readings of these instruments, in the batch's order.
pub fn Batch.runs_of(self, chosen: Set<Text>) -> List<Frozen<Run>> {
  if @index is some(index) and chosen.size < index.size {
    return chosen.filter_map(name => index.position(name)).sorted().map(at => @runs[at])
  }

  @runs.filter(run => chosen.has(run.instrument()))
}
