// Readings that are waiting for an announcement to say which shot they belong to.
must only panic explicitly

import ./evictions { Evictions }
import ./queues { Queue, Queues, copies_in_held }
import ./reading { Reading, ShotNumber }
import ./timeline { Placed, Timeline, bytes_in_placed }

// An announcement passes over every held reading in one step, which mustn't take more than seconds.
const default_max_count = 1 << 21

pub type Holding {
  pub readonly max_bytes: Size,
  max_count: Size,
  // They're only ranked from when the room first fills until the next announcement, so that costs
  // nothing in ordinary use.
  queues: Queues = Queues(),
}
  // The readings that are really held fit in the room.
  claim @queues.bytes <= @max_bytes and @queues.count <= @max_count
  claim every method {
    @max_bytes == old @max_bytes and @max_count == old @max_count
  }

// Only the ranking may differ.
pub spec fn Holding.holds_same(self, other: Holding) -> Bool {
  identical(self, Holding { ..other, queues: @queues }) and @queues.holds_same(other.queues)
}

pub fn Holding.new(max_bytes: Size, max_count: Size = default_max_count) -> Holding {
  Holding { max_bytes, max_count }
}

pub fn Holding.count(self) -> Int { @queues.count }

pub spec fn Holding.total(self) -> Int { @queues.total() }
pub spec fn Holding.copies(self, wanted: Reading) -> Int { @queues.copies(wanted) }

// With as many readings as it may hold, the room is full, whatever their size.
fn Holding.room(self) -> Int {
  if @queues.count < @max_count { @max_bytes } else { @queues.bytes }
}

pub spec fn Holding.has_room_for(self, held: Reading) -> Bool {
  @queues.bytes + held.bytes() <= @max_bytes and @queues.count < @max_count
}

// `evicted` counts the older readings that were dropped to make room.
pub data Admission { is_held: Bool, evicted: Int }

// When there's no room, the instrument that holds the most loses its oldest readings. So one whose
// clock is far ahead can't crowd out the others, and isn't locked out once its clock is mended.
pub fn Holding.hold(edit self, held: Frozen<Reading>, edit record: Evictions) -> Admission {
  // A panic or an endless loop here would end the broker for everyone.
  claim never panics
  claim terminates

  claim result.is_held == (old self).admits(held)
  claim if result.is_held {
    @queues.bytes <= @max_bytes
  } else {
    @holds_same(old self) and result.evicted == 0
  }

  claim if (old self).has_room_for(held) { result.is_held and result.evicted == 0 }

  // Nothing else is added, and each reading that's dropped is counted.
  claim @total() + result.evicted == old @total() + if result.is_held { 1 } else { 0 }
  claim if result.is_held { @copies(held) >= 1 }
  claim every other: Reading {
    @copies(other) <= (old self).copies(other) + if other == held.value { 1 } else { 0 }
  }

  // Each is recorded too, and the record only changes if there was one.
  claim record.has_all(old record) and (result.evicted > 0 or identical(record, old record))
  claim every other: Reading {
    record.has(other)
      or @copies(other) == (old self).copies(other) + Int(result.is_held and other == held.value)
  }

  if @queues.bytes + held.bytes() > @room() { @queues.rank() }
  if not @can_make_room(held) { return Admission { is_held: false, evicted: 0 } }
  room = @room()
  var evicted = 0
  while @queues.bytes + held.bytes() > room {
    invariant @queues.kept_bytes(held) + held.bytes() <= room
    invariant @queues.count < @max_count or @queues.bytes == room
    invariant @queues.bytes + held.bytes() <= room or @queues.is_ranked()
    invariant evicted + @queues.bytes <= @max_bytes
    invariant @total() + evicted == old @total()
    invariant every other: Reading { @copies(other) <= (old self).copies(other) }
    invariant record.has_all(old record) and (evicted > 0 or identical(record, old record))
    invariant every other: Reading {
      record.has(other) or @copies(other) == (old self).copies(other)
    }

    decreases @queues.bytes

    // Not all that's held has to be kept, so there's a victim.
    prove @queues.kept_bytes(held) < @queues.bytes
    victim = @choose_victim(held) else panic("there's room before the victims run out")
    record.add(@queues.pop_oldest(victim))
    evicted += 1
  }

  @queues.push(held)
  Admission { is_held: true, evicted }
}

pub spec fn Holding.admits(self, held: Reading) -> Bool {
  @queues.kept_bytes(held) + held.bytes() <= @room()
}

fn Holding.can_make_room(self, held: Reading) -> Bool {
  proved require @queues.bytes + held.bytes() <= @room() or @queues.is_ranked()
  claim never panics
  claim result == @admits(held)

  wanted = @queues.bytes + held.bytes() - @room()
  wanted <= 0 or @queues.can_free(held, wanted)
}

// Returns none if the new reading alone is more than any instrument holds, and its own has none.
fn Holding.choose_victim(self, held: Reading) -> Text? {
  proved require @queues.is_ranked()
  claim if result is some(victim) {
    @queues.by_name.has(victim)
      and every instrument, _ in @queues.by_name {
        @bytes_with(instrument, held) <= @bytes_with(victim, held)
      }
      and @bytes_with(held.instrument, held) <= @bytes_with(victim, held)
  } else {
    @queues.kept_bytes(held) == @queues.bytes
  }

  at = try @queues.largest()
  if @queues.by_name.value_at(at).bytes > held.bytes() + @queues.bytes_of(held.instrument) {
    return @queues.by_name.key_at(at)
  }

  if @queues.by_name.has(held.instrument) { held.instrument } else { none }
}

// What the instrument would hold if the reading were added.
spec fn Holding.bytes_with(self, instrument: Str, held: Reading) -> Int {
  @queues.bytes_of(instrument) + if instrument == held.instrument { held.bytes() } else { 0 }
}

// The readings that an announcement has settled. `no_shot` counts those that fit none.
pub data Released { by_shot: Map<ShotNumber, List<Placed>> = Map(), no_shot: Size = 0 }

// Each reading is listed under the shot that covers it.
pub spec fn Released.agrees_with(self, shots: Timeline) -> Bool {
  every number, readings in @by_shot {
    shots.has(number)
      and every placed in readings { placed.shot == number and shots.agrees_with(placed) }
  }
}

pub spec fn Released.total(self) -> Int { @by_shot.entry_list().sum(entry => entry.value.size) }

pub spec fn Released.bytes(self) -> Int {
  @by_shot.entry_list().sum(entry => bytes_in_placed(entry.value))
}

pub spec fn Released.copies(self, wanted: Reading) -> Int {
  @by_shot.entry_list().sum(entry => entry.value.count(placed => placed.reading.value == wanted))
}

pub fn Holding.release(edit self, shots: Timeline) -> Released {
  claim never panics
  claim result.agrees_with(shots) and result.bytes() <= @max_bytes

  // Each reading stays held if its shot is still unknown, and is placed if that's known. The rest
  // fit no shot, and are counted.
  claim every wanted: Reading {
    held = (old self).copies(wanted)
    @copies(wanted) == kept(held, wanted, shots)
      and result.copies(wanted) == settled(held, wanted, shots)
  }

  claim @total() + result.total() + result.no_shot == old @total()

  var released = Released {}
  before = replace(edit self, Holding(@max_bytes, @max_count))
  for _, queue in before.queues.by_name {
    spec unseen = _rest.entry_list()

    invariant @max_bytes == before.max_bytes and @max_count == before.max_count
    invariant released.agrees_with(shots)
    invariant @queues.bytes
        + released.bytes()
        + released.no_shot
        + unseen.sum(entry => entry.value.bytes)
      <= before.queues.bytes
    invariant @total() + released.total() + released.no_shot
      == before.total() - unseen.sum(entry => entry.value.readings.size)
    invariant every wanted: Reading {
      seen = before.copies(wanted)
        - unseen.sum(entry => copies_in_held(entry.value.readings.items(), wanted))
      @copies(wanted) == kept(seen, wanted, shots)
        and released.copies(wanted) == settled(seen, wanted, shots)
    }

    // This queue is one of the unseen, so there's room to hold all of it again.
    prove queue.bytes <= unseen.sum(entry => entry.value.bytes)
    @sort_out(queue, shots, edit released)
  }

  // So what's released is no more than was held.
  prove @queues.bytes >= 0 and @queues.bytes + released.bytes() <= before.queues.bytes
  released
}

// How many of a reading's copies should stay held, and how many should be placed.
pub spec fn kept(copies: Int, wanted: Reading, shots: Timeline) -> Int {
  if shots.leaves_open(wanted.stamp) { copies } else { 0 }
}

pub spec fn settled(copies: Int, wanted: Reading, shots: Timeline) -> Int {
  if shots.leaves_open(wanted.stamp) or shots.rules_out(wanted.stamp) { 0 } else { copies }
}

// Holds each of the queue's readings again, or else adds it to `released`.
fn Holding.sort_out(edit self, queue: Queue, shots: Timeline, edit released: Released) {
  proved require @queues.bytes + released.bytes() + released.no_shot + queue.bytes <= @max_bytes
  proved require @queues.count + queue.readings.size <= @max_count
  proved require released.agrees_with(shots)
  claim never panics
  claim released.agrees_with(shots)
  claim @queues.bytes + released.bytes() + released.no_shot
    <= old @queues.bytes + old released.bytes() + old released.no_shot + queue.bytes
  claim @total() + released.total() + released.no_shot
    == old @total() + old released.total() + old released.no_shot + queue.readings.size
  claim every wanted: Reading {
    copies = copies_in_held(queue.readings.items(), wanted)
    @copies(wanted) == (old self).copies(wanted) + kept(copies, wanted, shots)
      and released.copies(wanted) == (old released).copies(wanted) + settled(copies, wanted, shots)
  }

  for at, held in queue.readings {
    spec seen = queue.readings.items()[..at]

    invariant @queues.bytes + released.bytes() + released.no_shot
      <= old @queues.bytes
        + old released.bytes()
        + old released.no_shot
        + seen.sum(each => each.bytes())
    invariant @total() <= old @total() + at
    invariant @total() + released.total() + released.no_shot
      == old @total() + old released.total() + old released.no_shot + at
    invariant every wanted: Reading {
      copies = copies_in_held(seen, wanted)
      @copies(wanted) == (old self).copies(wanted) + kept(copies, wanted, shots)
        and released.copies(wanted)
          == (old released).copies(wanted) + settled(copies, wanted, shots)
    }

    prove seen.sum(each => each.bytes()) + held.bytes() <= queue.bytes
    prove @queues.bytes >= 0 and released.bytes() >= 0
    prove released.no_shot < @max_bytes
    match shots.place(held) {
      :placed(placed) => released.by_shot.get_or_insert(placed.shot, []).push(placed)
      :undecided => @queues.push(held)
      :nowhere => released.no_shot += 1
    }
  }
}
