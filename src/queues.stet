// The held readings, in a queue for each instrument. Once the queues are ranked, the largest can be
// found without a pass over them all. Only `push` and `pop_oldest` change a queue.
must only panic explicitly

import ./ranking { Ranking }
import ./reading { Reading }

// One instrument's readings, oldest first.
pub type Queue {
  pub readonly readings: Deque<Frozen<Reading>> = Deque(),
  pub readonly bytes: Int = 0,
}
  claim @bytes >= @readings.size and @bytes == @readings.items().sum(held => held.bytes())

pub type Queues {
  pub readonly by_name: Map<Text, Queue> = Map(),
  pub readonly bytes: Int = 0,
  pub readonly count: Int = 0,
  ranking: Ranking? = none,  // It slows every change, so there's none until `rank` is called.
}
  claim every _, queue in @by_name { not queue.readings.is_empty() }
  claim every instrument, queue in @by_name {
    every held in queue.readings.items() { held.instrument == instrument }
  }
  claim @bytes == @by_name.entry_list().sum(entry => entry.value.bytes) and @count == @total()
  claim @bytes <= Size.largest()
  claim if @ranking is some(ranked) { ranked.sizes == sizes_in(@by_name) }

spec fn sizes_in(by_name: Map<Text, Queue>) -> [Int] {
  by_name.entry_list().map(entry => entry.value.bytes)
}

pub spec fn Queues.total(self) -> Int {
  @by_name.entry_list().sum(entry => entry.value.readings.size)
}

// An instrument may publish the very same reading twice, so claims count the copies of each.
pub spec fn Queues.copies(self, wanted: Reading) -> Int {
  @by_name.entry_list().sum(entry => copies_in_held(entry.value.readings.items(), wanted))
}

pub spec fn copies_in_held(readings: [Frozen<Reading>], wanted: Reading) -> Int {
  readings.count(held => held.value == wanted)
}

pub spec fn Queues.is_ranked(self) -> Bool { @ranking is not none }

// Only the ranking may differ.
pub spec fn Queues.holds_same(self, other: Queues) -> Bool {
  identical(self, Queues { ..other, ranking: @ranking })
}

pub fn Queues.new() -> Queues { Queues {} }

pub fn Queues.bytes_of(self, instrument: Str) -> Int { @by_name.get(instrument)?.bytes else 0 }

pub fn Queues.push(edit self, held: Frozen<Reading>) {
  proved require @bytes + held.bytes() <= Size.largest()
  claim never panics
  claim @bytes == old @bytes + held.bytes() and @total() == old @total() + 1
  claim every other: Reading {
    @copies(other) == (old self).copies(other) + Int(other == held.value)
  }

  at = @by_name.position_or_insert(held.instrument, Queue {})
  edit queue = @by_name.value_at(at)
  was = queue.bytes
  prove 0 <= was <= @bytes and @count <= @bytes
  queue.readings.push_back(held)
  queue.bytes += held.bytes()
  if edit @ranking is some(ranked) {
    if was == 0 { ranked.push(queue.bytes) } else { ranked.resize(at, was, queue.bytes) }
  }

  @bytes += held.bytes()
  @count += 1
}

pub fn Queues.pop_oldest(edit self, instrument: Str) -> Frozen<Reading> {
  proved require @by_name.has(instrument)
  claim never panics
  claim @bytes < old @bytes and @total() == old @total() - 1
  claim @is_ranked() == (old self).is_ranked()
  claim every other: Reading { @kept_bytes(other) <= (old self).kept_bytes(other) }
  claim every other: Reading {
    @copies(other) == (old self).copies(other) - Int(other == result.value)
  }

  at = @by_name.position(instrument) else panic("the instrument has a queue")
  last_size = @by_name.value_at(@by_name.size - 1).bytes
  edit queue = @by_name.value_at(at)
  was = queue.bytes
  oldest = queue.readings.pop_front() else panic("a queue is never empty")
  queue.bytes -= oldest.bytes()
  if queue.readings.is_empty() {
    @by_name.swap_remove(instrument)
    if edit @ranking is some(ranked) { ranked.swap_remove(at, was, last_size) }
  } else if edit @ranking is some(ranked) {
    ranked.resize(at, was, queue.bytes)
  }

  @bytes -= oldest.bytes()
  @count -= 1
  oldest
}

// The queues stay ranked from then on.
pub fn Queues.rank(edit self) {
  claim never panics
  claim @holds_same(old self) and @is_ranked()

  if @ranking is not none { return }
  var ranked = Ranking()
  for at in 0..@by_name.size {
    invariant ranked.sizes == sizes_in(@by_name)[..at]

    ranked.push(@by_name.value_at(at).bytes)
  }

  @ranking = ranked
}

// The position of the largest queue, or of the first if several tie.
pub fn Queues.largest(self) -> Size? {
  proved require @is_ranked()
  claim never panics
  claim if result is some(at) {
    at < @by_name.size and every _, queue in @by_name { queue.bytes <= @by_name.value_at(at).bytes }
  } else {
    @by_name.is_empty()
  }

  ranked = @ranking else panic("the queues are ranked")
  ranked.largest()
}

// Whether all that the reading may displace comes to at least `wanted` bytes.
pub fn Queues.can_free(self, held: Reading, wanted: Size) -> Bool {
  proved require @is_ranked() and wanted <= held.bytes()
  claim never panics
  claim result == (@bytes - @kept_bytes(held) >= wanted)

  ranked = @ranking else panic("the queues are ranked")

  proof kept_is_all_but_excess(self, held)

  // If its own instrument's aren't enough, they come to less than this one, and have no excess.
  ranked.has_excess(held.bytes(), wanted - @bytes_of(held.instrument))
}

// What would be left if a reading displaced all that it may. That's all of its own instrument's,
// but only what another holds beyond its size.
pub spec fn Queues.kept_bytes(self, held: Reading) -> Int {
  @by_name.entry_list().sum(entry => {
    if entry.key == held.instrument { 0 } else { min(entry.value.bytes, held.bytes()) }
  })
}

proof fn kept_is_all_but_excess(queues: Queues, held: Reading) {
  claim queues.kept_bytes(held)
    == queues.bytes
      - sizes_in(queues.by_name).sum(size => max(size - held.bytes(), 0))
      - min(queues.bytes_of(held.instrument), held.bytes())
}
