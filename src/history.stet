// The latest shots, each kept whole for subscribers that ask for it later.
must only panic explicitly

import ./batch { Batch, max_batch_bytes }
import ./reading { ShotNumber, overhead_bytes }

const default_max_shots = 100_000

// `batch` has all that has been placed or lost in the shot, and `heard_at` is when it began.
pub data KeptShot { batch: Batch, heard_at: MonotonicTime }

fn KeptShot.bytes(self) -> Int { (1 + @batch.lost.count()) * overhead_bytes + @batch.bytes }

pub type History {
  pub readonly max_bytes: Size,
  max_shots: Size,
  pub readonly shots: Deque<Box<KeptShot>> = Deque(),  // in rising order
  pub readonly gone: ShotNumber? = none,               // the highest that has been dropped
  bytes: Int = 0,
}

pub fn History.new(max_bytes: Size, max_shots: Size = default_max_shots) -> History {
  History { max_bytes, max_shots }
}

// Keeps a new shot, with the readings that arrived before its announcement.
pub fn History.begin(edit self, batch: Batch, now: MonotonicTime) {
  var kept = KeptShot { batch: Batch(batch.shot, []), heard_at: now }
  kept.batch.absorb(batch)
  @bytes += kept.bytes()
  @shots.push_back(Box.of(kept))
  @trim()
}

// A batch of a shot that has been dropped is ignored.
pub fn History.add(edit self, batch: Batch) {
  edit kept = @shots[@find(batch.shot) else return]
  @bytes -= kept.bytes()
  kept.batch.absorb(batch)
  @bytes += kept.bytes()
  @trim()
}

// A binary search that tries the latest shot first, since most readings are for that one.
fn History.find(self, shot: ShotNumber) -> Size? {
  var low = 0, high = @shots.size, guess = high - 1
  while low < high {
    found = @shots[guess].batch.shot
    if found == shot { return guess }
    if found < shot { low = guess + 1 } else { high = guess }
    guess = (low + high) / 2
  }

  none
}

fn History.trim(edit self) {
  while @bytes > @max_bytes or @shots.size > @max_shots { _ = @drop_lowest() }
}

// Returns false if no shot is kept.
pub fn History.drop_lowest(edit self) -> Bool {
  lowest = @shots.pop_front() else return false
  @bytes -= lowest.bytes()
  @gone = lowest.batch.shot
  true
}
