// Gives a new subscription the kept shots that it asks for.
must only panic explicitly

import ./batch { Batch }
import ./history { History }
import ./reading { ShotNumber }
import ./subscription { Request, Subscription }

// A little more than a message, and a reference to a run, take up in lists that grow by doubling.
const memory_per_message = 256
const memory_per_run = 16

// At least what `start` would allocate. The readings are shared, so they add nothing.
pub fn memory_needed(request: Request, past: History) -> Int {
  if request.range is none { return 0 }
  var bytes = 0
  for kept in past.shots {
    if not request.covers(kept.batch.shot) { continue }
    more = memory_for_shot(request, kept.batch)
    bytes = bytes.checked_add(more) else panic("it's a small multiple of what's in memory")
  }

  bytes
}

fn memory_for_shot(request: Request, batch: Batch) -> Int {
  bundle = memory_per_message + request.required.size + memory_per_run * batch.run_count()
  if batch.lost.is_empty() { return bundle }
  bundle + memory_per_message + 2 * request.instruments.size
}

// The highest shot that has been dropped, if the request reaches back that far.
pub fn gone(request: Request, past: History) -> ShotNumber? {
  highest = try past.gone
  if highest >= (try request.range).first { highest } else { none }
}

// Each kept shot is begun as if it were new, but at its own time. Returns none if they don't fit
// in the backlog.
pub fn start(
  request: Request,
  past: History,
  max_backlog: Size,
  now: MonotonicTime,
) -> Subscription? {
  var member = Subscription(request, past.gone)
  if request.range is none { return member }
  for kept in past.shots {
    member.begin(kept.batch, kept.heard_at)
    member.expire(now)  // An overdue bundle comes ahead of the next shot.
    if member.backlog > max_backlog { return none }
  }

  member
}
