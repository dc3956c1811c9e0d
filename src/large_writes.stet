// A register of the large writes that are under way, so that one can be given up for its memory. A
// write is all the messages that a feed took at once. They're in no backlog any more, and can
// outlast their subscription.
import tasks
import server/listener { EndReason }
import ./subscribers { SubscriberId }

pub shared port Writes = LargeWrites { add, remove, largest, abandon, is_abandoned }

pub type LargeWrites { by_id: Map<SubscriberId, Write> = Map() }
pub data Write { id: SubscriberId, bytes: Int, is_abandoned: Bool = false }
pub unique type Entry { id: SubscriberId } cleanup Writes.remove(id)

const changes = tasks.Notify.new()

pub fn LargeWrites.new() -> LargeWrites { LargeWrites {} }

fn LargeWrites.add(edit self, write: Write) -> Entry {
  @by_id[write.id] = write
  Entry { id: write.id }
}

fn LargeWrites.remove(edit self, id: SubscriberId) {
  @by_id.swap_remove(id)
  changes.wake_all()
}

fn LargeWrites.largest(self) -> Write? {
  claim if result is some(found) {
    @by_id.values().has(found) and every _, write in @by_id { write.bytes <= found.bytes }
  } else {
    @by_id.is_empty()
  }

  @by_id.values().max_by(write => write.bytes)
}

fn LargeWrites.abandon(edit self, id: SubscriberId) {
  if edit @by_id.get(id) is some(write) { write.is_abandoned = true }
  changes.derive(id).wake_all()
}

fn LargeWrites.is_abandoned(self, id: SubscriberId) -> Bool {
  @by_id.get(id) is some(write) and write.is_abandoned
}

// Calls `write`, and cancels it if it's abandoned meanwhile.
pub fn run(id: SubscriberId, bytes: Int, write: fn() fails EndReason) {
  _entry = Writes.add(Write { id, bytes })
  tasks.cancel_when(write, () => {
    _ = changes.derive(id).wait_until(() => Writes.is_abandoned(id))
  })
}

// An abandoned write keeps its memory until its own task has run. Returns false if this task is
// canceled first.
pub fn wait_until_freed(id: SubscriberId) -> Bool {
  changes.wait_until(() => not Writes.is_abandoned(id))
}
