// Readings that are waiting for an announcement to say which shot they belong to.
must only panic explicitly

import sorted
import ./evictions { Evictions }
import ./ranking { Ranking }
import ./reading { Reading, ShotNumber }
import ./timeline { Placed, Timeline, bytes_in_placed }

// One instrument's readings, oldest first.
type Queue { readings: Deque<Frozen<Reading>> = Deque(), bytes: Int = 0 }
  claim @bytes >= @readings.size and @bytes == @readings.items().sum(held => held.bytes())

// An announcement passes over every held reading in one step, which mustn't take more than seconds.
const default_max_count = 1 << 21

pub type Holding {
  pub readonly max_bytes: Size,
  max_count: Size,
  queues: Map<Text, Queue> = Map(),
  bytes: Int = 0,
  pub readonly count: Int = 0,
  // Each queue's bytes, at the same position. It's only kept from when the room first fills until
  // the next announcement, so it costs nothing in ordinary use.
  ranking: Ranking? = none,
}
  claim if @ranking is some(ranked) { ranked.sizes == sizes_in(@queues) }
  claim every _, queue in @queues { not queue.readings.is_empty() }
  claim every instrument, queue in @queues {
    every held in queue.readings.items() { held.instrument == instrument }
  }
  // The readings that are really held fit in the room.
  claim @bytes == @queues.entry_list().sum(entry => entry.value.bytes)
  claim @bytes <= @max_bytes
  claim @count == @total() and @count <= @max_count
  claim every method {
    @max_bytes == old @max_bytes and @max_count == old @max_count
  }

spec fn sizes_in(queues: Map<Text, Queue>) -> [Int] {
  queues.entry_list().map(entry => entry.value.bytes)
}

// Only the ranking may differ.
pub spec fn Holding.holds_same(self, other: Holding) -> Bool {
  identical(self, Holding { ..other, ranking: @ranking })
}

pub fn Holding.new(max_bytes: Size, max_count: Size = default_max_count) -> Holding {
  Holding { max_bytes, max_count }
}

pub spec fn Holding.total(self) -> Int {
  @queues.entry_list().sum(entry => entry.value.readings.size)
}

// An instrument may publish the very same reading twice, so claims count the copies of each.
pub spec fn Holding.copies(self, wanted: Reading) -> Int {
  @queues.entry_list().sum(entry => copies_in_held(entry.value.readings.items(), wanted))
}

spec fn copies_in_held(readings: [Frozen<Reading>], wanted: Reading) -> Int {
  readings.count(held => held.value == wanted)
}

// With as many readings as it may hold, the room is full, whatever their size.
fn Holding.room(self) -> Int {
  if @count < @max_count { @max_bytes } else { @bytes }
}

pub spec fn Holding.has_room_for(self, held: Reading) -> Bool {
  @bytes + held.bytes() <= @max_bytes and @count < @max_count
}

// `evicted` counts the older readings that were dropped to make room.
pub data Admission { is_held: Bool, evicted: Int }

// When there's no room, the instrument that holds the most loses its oldest readings. So one whose
// clock is far ahead can't crowd out the others, and isn't locked out once its clock is mended.
pub fn Holding.hold(edit self, held: Frozen<Reading>, edit record: Evictions) -> Admission {
  // A panic or an endless loop here would end the broker for everyone. The ranking's map can only
  // panic at 2^48 entries, and has one for each instrument.
  claim never panics except [sorted.SortedMap.count_one_more]
  claim terminates

  claim result.is_held == (old self).admits(held)
  claim if result.is_held {
    @bytes <= @max_bytes
  } else {
    @holds_same(old self) and result.evicted == 0
  }

  claim if (old self).has_room_for(held) { result.is_held and result.evicted == 0 }

  // Nothing else is added, and each reading that's dropped is counted.
  claim @total() + result.evicted == old @total() + if result.is_held { 1 } else { 0 }
  claim if result.is_held { @copies(held) >= 1 }
  claim every other: Reading {
    @copies(other) <= (old self).copies(other) + if other == held.value { 1 } else { 0 }
  }

  // Each is recorded too, and the record only changes if there was one.
  claim record.has_all(old record) and (result.evicted > 0 or identical(record, old record))
  claim every other: Reading {
    record.has(other)
      or @copies(other) == (old self).copies(other) + Int(result.is_held and other == held.value)
  }

  if @ranking is none and @bytes + held.bytes() > @room() { @rank() }
  if not @can_make_room(held) { return Admission { is_held: false, evicted: 0 } }
  room = @room()
  var evicted = 0
  while @bytes + held.bytes() > room {
    invariant kept_bytes(@queues, held) + held.bytes() <= room
    invariant @count < @max_count or @bytes == room
    invariant @bytes + held.bytes() <= room or @ranking is not none
    invariant evicted + @bytes <= @max_bytes
    invariant @total() + evicted == old @total()
    invariant every other: Reading { @copies(other) <= (old self).copies(other) }
    invariant record.has_all(old record) and (evicted > 0 or identical(record, old record))
    invariant every other: Reading {
      record.has(other) or @copies(other) == (old self).copies(other)
    }

    decreases @bytes

    // Not all that's held has to be kept, so there's a victim.
    prove kept_bytes(@queues, held) < @bytes
    victim = @choose_victim(held) else panic("there's room before the victims run out")
    record.add(@evict_oldest(victim))
    evicted += 1
  }

  @push(held)
  Admission { is_held: true, evicted }
}

// What would be left if a reading displaced all that it may. That's all of its own instrument's,
// but only what another holds beyond its size.
spec fn kept_bytes(queues: Map<Text, Queue>, held: Reading) -> Int {
  queues.entry_list().sum(entry => {
    if entry.key == held.instrument { 0 } else { min(entry.value.bytes, held.bytes()) }
  })
}

pub spec fn Holding.admits(self, held: Reading) -> Bool {
  kept_bytes(@queues, held) + held.bytes() <= @room()
}

fn Holding.rank(edit self) {
  claim @holds_same(old self) and @ranking is not none

  var ranked = Ranking()
  for at in 0..@queues.size {
    invariant ranked.sizes == sizes_in(@queues)[..at]

    ranked.push(@queues.value_at(at).bytes)
  }

  @ranking = ranked
}

fn Holding.can_make_room(self, held: Reading) -> Bool {
  proved require @bytes + held.bytes() <= @room() or @ranking is not none
  claim never panics
  claim result == @admits(held)

  if @bytes + held.bytes() <= @room() { return true }
  ranked = @ranking else panic("a full room is ranked")

  proof kept_is_all_but_excess(@queues, held)

  // If its own instrument's aren't enough, they come to less than this one, and have no excess.
  wanted = @bytes + held.bytes() - @room() - @bytes_of(held.instrument)
  ranked.has_excess(held.bytes(), wanted)
}

proof fn kept_is_all_but_excess(queues: Map<Text, Queue>, held: Reading) {
  claim kept_bytes(queues, held)
    == queues.entry_list().sum(entry => entry.value.bytes)
      - sizes_in(queues).sum(size => max(size - held.bytes(), 0))
      - min(queues.get(held.instrument)?.bytes else 0, held.bytes())
}

// Returns none if the new reading alone is more than any instrument holds, and its own has none.
fn Holding.choose_victim(self, held: Reading) -> Text? {
  proved require @ranking is not none
  claim if result is some(victim) {
    @queues.has(victim)
      and every instrument, _ in @queues {
        @bytes_with(instrument, held) <= @bytes_with(victim, held)
      }
      and @bytes_with(held.instrument, held) <= @bytes_with(victim, held)
  } else {
    kept_bytes(@queues, held) == @bytes
  }

  ranked = @ranking else panic("a full room is ranked")
  at = try ranked.largest()
  if ranked.sizes[at] > held.bytes() + @bytes_of(held.instrument) { return @queues.key_at(at) }
  if @queues.has(held.instrument) { held.instrument } else { none }
}

// What the instrument would hold if the reading were added.
spec fn Holding.bytes_with(self, instrument: Str, held: Reading) -> Int {
  @bytes_of(instrument) + if instrument == held.instrument { held.bytes() } else { 0 }
}

fn Holding.bytes_of(self, instrument: Str) -> Int { @queues.get(instrument)?.bytes else 0 }

fn Holding.evict_oldest(edit self, instrument: Str) -> Frozen<Reading> {
  proved require @queues.has(instrument)
  claim @bytes < old @bytes and @total() == old @total() - 1
  claim (@ranking is none) == (old @ranking is none)
  claim every other: Reading { kept_bytes(@queues, other) <= kept_bytes(old @queues, other) }
  claim every other: Reading {
    @copies(other) == (old self).copies(other) - Int(other == result.value)
  }

  at = @queues.position(instrument) else panic("a victim has a queue")
  edit queue = @queues.value_at(at)
  oldest = queue.readings.pop_front() else panic("a queue is never empty")
  queue.bytes -= oldest.bytes()
  @bytes -= oldest.bytes()
  @count -= 1
  if edit @ranking is some(ranked) {
    if queue.readings.is_empty() { ranked.swap_remove(at) } else { ranked.set(at, queue.bytes) }
  }

  if queue.readings.is_empty() { @queues.swap_remove(instrument) }
  oldest
}

fn Holding.push(edit self, held: Frozen<Reading>) {
  proved require @has_room_for(held)
  claim @has_gained(old self, held)

  var ranked = @ranking.take() else return @push_unranked(held)
  @push_unranked(held)
  at = @queues.position(held.instrument) else panic("it was just added")
  bytes = @queues.value_at(at).bytes
  if at < ranked.sizes.size { ranked.set(at, bytes) } else { ranked.push(bytes) }
  @ranking = ranked
}

fn Holding.push_unranked(edit self, held: Frozen<Reading>) {
  proved require @has_room_for(held) and @ranking is none
  claim @has_gained(old self, held) and @ranking is none

  edit queue = @queues.get_or_insert(held.instrument, Queue {})
  queue.readings.push_back(held)
  queue.bytes += held.bytes()
  @bytes += held.bytes()
  @count += 1
}

spec fn Holding.has_gained(self, before: Holding, held: Reading) -> Bool {
  @bytes == before.bytes + held.bytes()
    and @total() == before.total() + 1
    and every other: Reading {
      @copies(other) == before.copies(other) + if other == held { 1 } else { 0 }
    }
}

// The readings that an announcement has settled. `no_shot` counts those that fit none.
pub data Released { by_shot: Map<ShotNumber, List<Placed>> = Map(), no_shot: Size = 0 }

// Each reading is listed under the shot that covers it.
pub spec fn Released.agrees_with(self, shots: Timeline) -> Bool {
  every number, readings in @by_shot {
    shots.has(number)
      and every placed in readings { placed.shot == number and shots.agrees_with(placed) }
  }
}

pub spec fn Released.total(self) -> Int { @by_shot.entry_list().sum(entry => entry.value.size) }

pub spec fn Released.bytes(self) -> Int {
  @by_shot.entry_list().sum(entry => bytes_in_placed(entry.value))
}

pub spec fn Released.copies(self, wanted: Reading) -> Int {
  @by_shot.entry_list().sum(entry => entry.value.count(placed => placed.reading.value == wanted))
}

pub fn Holding.release(edit self, shots: Timeline) -> Released {
  claim never panics
  claim result.agrees_with(shots) and result.bytes() <= @max_bytes

  // Each reading stays held if its shot is still unknown, and is placed if that's known. The rest
  // fit no shot, and are counted.
  claim every wanted: Reading {
    held = (old self).copies(wanted)
    @copies(wanted) == kept(held, wanted, shots)
      and result.copies(wanted) == settled(held, wanted, shots)
  }

  claim @total() + result.total() + result.no_shot == old @total()

  var released = Released {}
  before = replace(edit self, Holding(@max_bytes, @max_count))
  for _, queue in before.queues {
    spec unseen = _rest.entry_list()

    invariant @max_bytes == before.max_bytes and @max_count == before.max_count
    invariant released.agrees_with(shots) and @ranking is none
    invariant @bytes + released.bytes() + released.no_shot + unseen.sum(entry => entry.value.bytes)
      <= before.bytes
    invariant @total() + released.total() + released.no_shot
      == before.total() - unseen.sum(entry => entry.value.readings.size)
    invariant every wanted: Reading {
      seen = before.copies(wanted)
        - unseen.sum(entry => copies_in_held(entry.value.readings.items(), wanted))
      @copies(wanted) == kept(seen, wanted, shots)
        and released.copies(wanted) == settled(seen, wanted, shots)
    }

    // This queue is one of the unseen, so there's room to hold all of it again.
    prove queue.bytes <= unseen.sum(entry => entry.value.bytes)
    @sort_out(queue, shots, edit released)
  }

  // So what's released is no more than was held.
  prove @bytes >= 0 and @bytes + released.bytes() <= before.bytes
  released
}

// How many of a reading's copies should stay held, and how many should be placed.
pub spec fn kept(copies: Int, wanted: Reading, shots: Timeline) -> Int {
  if shots.leaves_open(wanted.stamp) { copies } else { 0 }
}

pub spec fn settled(copies: Int, wanted: Reading, shots: Timeline) -> Int {
  if shots.leaves_open(wanted.stamp) or shots.rules_out(wanted.stamp) { 0 } else { copies }
}

// Holds each of the queue's readings again, or else adds it to `released`.
fn Holding.sort_out(edit self, queue: Queue, shots: Timeline, edit released: Released) {
  proved require @bytes + released.bytes() + released.no_shot + queue.bytes <= @max_bytes
  proved require @count + queue.readings.size <= @max_count
  proved require released.agrees_with(shots) and @ranking is none
  claim @ranking is none
  claim never panics
  claim released.agrees_with(shots)
  claim @bytes + released.bytes() + released.no_shot
    <= old @bytes + old released.bytes() + old released.no_shot + queue.bytes
  claim @total() + released.total() + released.no_shot
    == old @total() + old released.total() + old released.no_shot + queue.readings.size
  claim every wanted: Reading {
    copies = copies_in_held(queue.readings.items(), wanted)
    @copies(wanted) == (old self).copies(wanted) + kept(copies, wanted, shots)
      and released.copies(wanted) == (old released).copies(wanted) + settled(copies, wanted, shots)
  }

  for at, held in queue.readings {
    spec seen = queue.readings.items()[..at]

    invariant @ranking is none
    invariant @bytes + released.bytes() + released.no_shot
      <= old @bytes + old released.bytes() + old released.no_shot + seen.sum(each => each.bytes())
    invariant every wanted: Reading {
      copies = copies_in_held(seen, wanted)
      @copies(wanted) == (old self).copies(wanted) + kept(copies, wanted, shots)
        and released.copies(wanted)
          == (old released).copies(wanted) + settled(copies, wanted, shots)
    }

    prove seen.sum(each => each.bytes()) + held.bytes() <= queue.bytes
    match shots.place(held) {
      :placed(placed) => released.by_shot.get_or_insert(placed.shot, []).push(placed)
      :undecided => @push_unranked(held)
      :nowhere => released.no_shot += 1
    }
  }
}
