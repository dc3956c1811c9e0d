// Keeps a few clients from using up the memory that all of them share.
import runtime
import server/config
import server/listener { EndReason }
import ./broker { Hub }
import ./catch_up
import ./large_writes { Writes }
import ./protocol
import ./subscribers { SubscriberId }

// A backlog or a write that's no larger than this isn't why memory is short.
const harmless_bytes = 64 << 10

// Reading and parsing a line can take three times its size.
const line_room = 3 * protocol.max_line_size

// Kept shots stop growing this far ahead of a shortage, or nobody could catch up on them.
const catch_up_room = 8 << 20

// The runtime resets a connection that holds more than is left below this much of the memory limit,
// so the broker has to refuse first. `stet doc serving.Split` has the runtime's thresholds.
const reset_percent = 75

// The runtime also counts up to 6.25% in freed pages as used, which matters to a large allocation.
const cautious_percent = 68

// Past `reset_percent` it still allows each connection a little, which shrinks to nothing at 87.5%.
// That's enough to read a short line and answer it.
const last_resort_percent = 80

// What a client needs memory for. There's room if all the memory in use, and `total_margin` more,
// is within `max_percent` of the limit. With a `state_margin`, the shared state must also be able
// to grow by that much.
pub table Need  | max_percent: Int    | total_margin: Int | state_margin: Int? {
  connection    | last_resort_percent | 0                 | none
  moderate_line | reset_percent       | 0                 | 0
  long_line     | cautious_percent    | line_room         | none
  subscription  | reset_percent       | 0                 | 0
  announcement  | reset_percent       | 0                 | line_room
  reading       | reset_percent       | 0                 | line_room
}

fn has_room_for(need: Need) -> Bool {
  claim result or config.has_memory_for_growth returned false or total_fits returned false

  state_fits(need) and total_fits(need)
}

// Whether every need could be met, with this much left over. It only has to try the strictest.
fn has_spare(bytes: Int) -> Bool {
  state_fits(:reading, bytes) and total_fits(:long_line, bytes)
}

claim every need: Need {
  (need.state_margin else 0) <= (Need.reading.state_margin else 0)
    and need.total_margin <= Need.long_line.total_margin
    and need.max_percent >= Need.long_line.max_percent
}

fn state_fits(need: Need, spare: Int = 0) -> Bool {
  margin = need.state_margin else return true
  config.has_memory_for_growth(margin + spare)
}

// Unlike `state_fits`, this counts connections' buffers and all else that they hold.
fn total_fits(need: Need, spare: Int = 0) -> Bool {
  limit = runtime.read(:memory_limit) else return true
  used = runtime.read(:memory) else return true
  used + need.total_margin + spare <= limit / 100 * need.max_percent
}

// Nothing is dropped for a catch-up. One that's more than a subscriber's share of `catch_up_room`
// has to stay well clear of that room, or the next reading would have shots dropped to restore it.
pub fn can_hold_catch_up(cost: catch_up.Cost) -> Bool {
  if cost.is_small() { return true }
  share = catch_up_room / (Hub.status().subscribers + 1)
  has_spare(if cost.bytes <= share { cost.bytes } else { cost.bytes + 2 * catch_up_room })
}

// When memory is short, kept shots go first. Then the subscribers that take up the most are ended,
// so that their slow instruments or connections don't cost the others their readings. Returns false
// if it's still short. Other tasks may run meanwhile.
pub fn make_room(need: Need) -> Bool {
  // Nobody is cut off or refused while a shot is kept.
  claim before Hub.cut_off_largest(_) { last Hub.drop_lowest_shot returned false }
  claim before Writes.abandon(_) { last Hub.drop_lowest_shot returned false }
  claim result or last Hub.drop_lowest_shot returned false

  claim before Hub.cut_off_largest(above) {
    above >= 64 << 10 and last has_room_for(_) returned false
  }

  claim before Writes.abandon(id) {
    last has_room_for(_) returned false
      and last Writes.largest returned some(write)
      and write.id == id
  }

  // Only these add to the kept shots, and a subscriber may have come for the lowest.
  spare = if need is :announcement | :reading { catch_up_room } else { 0 }
  loop {
    if has_spare(spare) { return true }  // Most calls need only this one check.
    if Hub.drop_lowest_shot() { continue }
    if has_room_for(need) { return true }

    // No command needs room during a shutdown, and the subscribers are owed their last bundles.
    if listener.is_stopping() { return false }
    largest = Writes.largest()
    if Hub.cut_off_largest(max(largest?.bytes else 0, harmless_bytes)) is not none { continue }
    id = largest?.id else return false
    Writes.abandon(id)
    if not large_writes.wait_until_freed(id) { return false }
  }
}

// Calls `write`, which sends messages of this size. It's canceled if `make_room` needs the memory.
pub fn write_unless_short(id: SubscriberId, bytes: Int, write: fn() fails EndReason) {
  if bytes <= harmless_bytes { write() } else { large_writes.run(id, bytes, write) }
}
