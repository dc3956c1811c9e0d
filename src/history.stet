// The latest shots, each kept whole for subscribers that ask for it later.
must only panic explicitly

import ./batch { Batch, max_batch_bytes }
import ./reading { ShotNumber, overhead_bytes }
import ./timeline { Placed }

const default_max_shots = 100_000

// `batch` has all that has been placed or lost in the shot, and `heard_at` is when it began.
pub data KeptShot { batch: Batch, heard_at: MonotonicTime }

fn KeptShot.bytes(self) -> Int { (1 + @batch.lost.count()) * overhead_bytes + @batch.bytes }

pub type History {
  pub readonly max_bytes: Size,
  max_shots: Size,
  pub readonly shots: Deque<Box<KeptShot>> = Deque(),  // in rising order
  pub readonly gone: ShotNumber? = none,               // the highest that has been dropped
  bytes: Int = 0,
  pub readonly begun: ProofOnly<List<ShotNumber>> = proof_only([]),  // every shot so far
  pub readonly placed: ProofOnly<List<Placed>> = proof_only([]),     // every reading so far
}
  // The kept shots are exactly those that have begun and aren't gone.
  claim every kept in @shots.items() {
    @begun.has(kept.batch.shot) and not @is_gone(kept.batch.shot)
  }
  claim every shot in @begun { @is_gone(shot) or has_shot(@shots.items(), shot) }
  claim if @gone is some(shot) { @begun.has(shot) }
  claim are_in_order(@shots.items())
  // Each is whole.
  claim every kept in @shots.items() { kept.is_whole(@placed) }
  claim every each in @placed { @begun.has(each.shot) }
  claim @bytes == @shots.items().sum(kept => kept.charge())
  // A dropped shot is never kept again.
  claim every method { (@gone else -1) >= (old @gone else -1) }
  claim every method {
    @max_bytes == old @max_bytes and @max_shots == old @max_shots
  }

spec fn KeptShot.charge(self) -> Int {
  claim result >= @batch.bytes >= 0

  1024 + 1024 * @batch.lost.count() + @batch.bytes
}

spec fn KeptShot.is_whole(self, placed: [Placed]) -> Bool {
  every wanted: Placed {
    wanted.shot != @batch.shot or @batch.readings.count_of(wanted) == placed.count_of(wanted)
  }
}

pub spec fn has_shot(shots: [Box<KeptShot>], shot: ShotNumber) -> Bool {
  any kept in shots { kept.batch.shot == shot }
}

spec fn are_in_order(shots: [Box<KeptShot>]) -> Bool {
  every i in 0..shots.size {
    every j in i + 1..shots.size { shots[i].batch.shot < shots[j].batch.shot }
  }
}

pub spec fn History.is_gone(self, shot: ShotNumber) -> Bool { shot <= (@gone else -1) }

// If the shot is kept, so is the name.
pub spec fn History.knows_of_loss(self, shot: ShotNumber, name: Str) -> Bool {
  every kept in @shots.items() { kept.batch.shot != shot or kept.batch.lost.has(name) }
}

pub spec fn History.knows_all_losses(self, before: History) -> Bool {
  every name: Text {
    every shot in before.begun {
      if before.knows_of_loss(shot, name) { @knows_of_loss(shot, name) }
    }
  }
}

pub spec fn History.has_taken(self, before: History, batch: Batch) -> Bool {
  @placed == before.placed + batch.readings and @knows_all_losses(before) and every name: Text {
    if batch.lost.has(name) { @knows_of_loss(batch.shot, name) }
  }
}

pub spec fn History.fits(self) -> Bool { @bytes <= @max_bytes and @shots.size <= @max_shots }

pub fn History.new(max_bytes: Size, max_shots: Size = default_max_shots) -> History {
  History { max_bytes, max_shots }
}

// Keeps a new shot, with the readings that arrived before its announcement.
pub fn History.begin(edit self, batch: Batch, now: MonotonicTime) {
  proved require @fits() and every earlier in @begun { earlier < batch.shot }
  claim @fits() and @begun == old @begun + [batch.shot] and @has_taken(old self, batch)

  var kept = KeptShot { batch: Batch(batch.shot, []), heard_at: now }
  kept.batch.absorb(batch)
  @bytes += kept.bytes()
  @shots.push_back(Box.of(kept))
  @begun = proof_only(@begun + [batch.shot])
  @placed = proof_only(@placed + batch.readings)
  @trim()
}

// A batch of a shot that has been dropped is ignored.
pub fn History.add(edit self, batch: Batch) {
  proved require @fits() and @begun.has(batch.shot) and batch.bytes <= max_batch_bytes / 2
  claim @fits() and @begun == old @begun and @has_taken(old self, batch)

  found = @find(batch.shot)
  @placed = proof_only(@placed + batch.readings)
  at = found else return
  prove @shots[at].charge() <= @bytes
  edit kept = @shots[at]
  @bytes -= kept.bytes()
  kept.batch.absorb(batch)
  @bytes += kept.bytes()
  @trim()
}

// A binary search that tries the latest shot first, since most readings are for that one.
fn History.find(self, shot: ShotNumber) -> Size? {
  claim terminates
  claim if result is some(at) { at < @shots.size and @shots[at].batch.shot == shot }
  claim if result is none { not has_shot(@shots.items(), shot) }

  var low = 0, high = @shots.size, guess = high - 1
  while low < high {
    invariant low >= high or low <= guess < high
    invariant every at in 0..@shots.size {
      if @shots[at].batch.shot == shot { low <= at < high }
    }

    found = @shots[guess].batch.shot
    if found == shot { return guess }
    if found < shot { low = guess + 1 } else { high = guess }
    guess = (low + high) / 2
  }

  none
}

fn History.trim(edit self) {
  claim @fits() and @begun == old @begun and @placed == old @placed and @knows_all_losses(old self)

  while @bytes > @max_bytes or @shots.size > @max_shots { _ = @drop_lowest() }
}

// Returns false if no shot is kept.
pub fn History.drop_lowest(edit self) -> Bool {
  claim result == (old @shots.size > 0) and @shots.size == old @shots.size - Int(result)
  claim @begun == old @begun and @placed == old @placed and @knows_all_losses(old self)
  claim if (old self).fits() { @fits() }

  lowest = @shots.pop_front() else return false
  @bytes -= lowest.bytes()
  @gone = lowest.batch.shot
  true
}
