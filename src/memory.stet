// Keeps a few clients from using up the memory that all of them share.
import runtime
import server/config
import server/listener { EndReason }
import ./broker { Hub }
import ./large_writes { Writes }
import ./protocol
import ./subscribers { SubscriberId }

// A backlog or a write that's no larger than this isn't why memory is short.
const harmless_bytes = 64 << 10

// Reading and parsing a line can take three times its size.
const line_room = 3 * protocol.max_line_size

// Kept shots stop growing this far ahead of a shortage, or nobody could catch up on them.
const catch_up_room = 8 << 20

// What a client needs memory for. A command is a reading or an announcement that has been parsed.
pub type Need = connection | subscription | command | long_line

// The runtime resets a connection that holds more than is left below 75% of the memory limit, and
// counts up to 6.25% in freed pages as used. Past that it only allows each a little, which shrinks
// to nothing at 87.5%. `stet doc serving.Split` has these. So the broker has to refuse sooner.
fn has_room_for(need: Need) -> Bool {
  claim result or config.has_memory_for_growth returned false or stays_within returned false

  match need {
    :connection => stays_within(80)
    :subscription => config.has_memory_for_growth() and stays_within(75)
    :command => config.has_memory_for_growth(line_room) and stays_within(75)
    :long_line => stays_within(68, line_room)
  }
}

// Whether every need could be met, with this much left over.
fn has_spare(bytes: Int) -> Bool {
  config.has_memory_for_growth(bytes + line_room) and stays_within(68, bytes + line_room)
}

// Unlike `has_memory_for_growth`, this counts connections' buffers and all else that they hold.
fn stays_within(percent: Int, more_bytes: Int = 0) -> Bool {
  limit = runtime.read(:memory_limit) else return true
  used = runtime.read(:memory) else return true
  used + more_bytes <= limit / 100 * percent
}

// Nothing is dropped for a catch-up. One that's more than a subscriber's share of `catch_up_room`
// has to stay well clear of that room, or the next reading would have shots dropped to restore it.
pub fn can_hold_catch_up(bytes: Int) -> Bool {
  share = catch_up_room / (Hub.status().subscribers + 1)
  bytes <= harmless_bytes
    or has_spare(if bytes <= share { bytes } else { bytes + 2 * catch_up_room })
}

// When memory is short, kept shots go first. Then the subscribers that take up the most are ended,
// so that their slow instruments or connections don't cost the others their readings. Returns false
// if it's still short. Other tasks may run meanwhile.
pub fn make_room(need: Need) -> Bool {
  // Nobody is cut off or refused while a shot is kept.
  claim before Hub.cut_off_largest(_) { last Hub.drop_lowest_shot returned false }
  claim before Writes.abandon(_) { last Hub.drop_lowest_shot returned false }
  claim result or last Hub.drop_lowest_shot returned false

  claim before Hub.cut_off_largest(above) {
    above >= 64 << 10 and last has_room_for(_) returned false
  }

  claim before Writes.abandon(id) {
    last has_room_for(_) returned false
      and last Writes.largest returned some(write)
      and write.id == id
  }

  // Only commands add to the kept shots, and a subscriber may have come for the lowest.
  spare = if need is :command { catch_up_room } else { 0 }
  loop {
    if has_spare(spare) { return true }  // Most calls need only this one check.
    if Hub.drop_lowest_shot() { continue }
    if has_room_for(need) { return true }

    // No command needs room during a shutdown, and the subscribers are owed their last bundles.
    if listener.is_stopping() { return false }
    largest = Writes.largest()
    if Hub.cut_off_largest(max(largest?.bytes else 0, harmless_bytes)) is not none { continue }
    id = largest?.id else return false
    Writes.abandon(id)
    if not large_writes.wait_until_freed(id) { return false }
  }
}

// Calls `write`, which sends messages of this size. It's canceled if `make_room` needs the memory.
pub fn write_unless_short(id: SubscriberId, bytes: Int, write: fn() fails EndReason) {
  if bytes <= harmless_bytes { write() } else { large_writes.run(id, bytes, write) }
}
