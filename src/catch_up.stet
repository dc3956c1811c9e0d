// Gives a new subscription the kept shots that it asks for.
must only panic explicitly

import ./batch { Batch }
import ./history { History, has_shot }
import ./reading { ShotNumber }
import ./request { Request }
import ./subscription { Subscription }
import ./timeline { Placed }

// A little more than a message, and a reference to a run, take up in lists that grow by doubling.
const memory_per_message = 256
const memory_per_run = 16

// With the most names, this many bundles and runs take under 1 MB.
const small_count = 240

// With few names, more than `small_count` fit in this.
const small_bytes = 64 << 10

// `bytes` is at least what `start` would allocate. The readings are shared, so they add nothing.
pub data Cost { bundles: Int = 0, runs: Int = 0, bytes: Int = 0 }

// A small catch-up needs no more room in memory than any subscription does.
pub fn Cost.is_small(self) -> Bool {
  (@bundles <= small_count and @runs <= small_count) or @bytes <= small_bytes
}

pub fn cost(request: Request, past: History) -> Cost {
  if request.range is none { return Cost {} }
  var bytes = 0, bundles = 0, runs = 0
  for kept in past.shots {
    if not request.covers(kept.batch.shot) { continue }
    chosen = kept.batch.count_runs_of(request.instruments)
    more = memory_for_bundle(request, kept.batch) + memory_per_run * chosen
    bytes = bytes.checked_add(more) else panic("it's a small multiple of what's in memory")
    runs = runs.checked_add(chosen) else panic("they're all in memory")
    bundles += 1
  }

  Cost { bundles, runs, bytes }
}

// This includes the shot's `lost` lines.
fn memory_for_bundle(request: Request, batch: Batch) -> Int {
  bundle = memory_per_message + request.required.size
  if batch.lost.is_empty() { return bundle }
  bundle + memory_per_message + 2 * request.instruments.size
}

// The highest shot that has been dropped, if the request reaches back that far.
pub fn gone(request: Request, past: History) -> ShotNumber? {
  highest = try past.gone
  if highest >= (try request.range).first { highest } else { none }
}

// It has each of its shots whole, with word of what was lost, or none if it didn't ask for any.
spec fn is_caught_up(member: Subscription, past: History) -> Bool {
  member.gone == past.gone
    and not member.has_declined
    and member.follows(past.begun)
    and (member.request.range is not none or member.begun.is_empty())
    and has_readings(member, past)
    and has_losses(member, past)
}

spec fn has_readings(member: Subscription, past: History) -> Bool {
  every wanted: Placed { member.copies(wanted) == member.share(past.placed, wanted) }
}

spec fn has_losses(member: Subscription, past: History) -> Bool {
  every name: Text {
    every shot: ShotNumber {
      if past.knows_of_loss(shot, name) { member.knows_of_loss(shot, name) }
    }
  }
}

// Each kept shot is begun as if it were new, but at its own time. Returns none if they don't fit
// in the backlog.
pub fn start(
  request: Request,
  past: History,
  max_backlog: Size,
  now: MonotonicTime,
) -> Subscription? {
  claim if result is some(started) {
    identical(started.request, request)
      and started.backlog <= max_backlog
      and is_caught_up(started, past)
  } else {
    request.range is not none
  }

  var member = Subscription(request, past.gone)
  if request.range is none { return member }
  for at, kept in past.shots {
    spec seen = past.shots.items()[..at]
    spec latest = if at == 0 { past.gone } else { some(past.shots[at - 1].batch.shot) }

    invariant identical(member.request, request) and member.gone == past.gone
    invariant not member.has_declined and member.backlog <= max_backlog
    invariant every shot: ShotNumber {
      member.begun.has(shot) == (request.covers(shot) and has_shot(seen, shot))
    }

    invariant member.has_seen_last == (latest is some(shot) and request.ends_by(shot))
    invariant has_readings(member, past)
    invariant has_losses(member, past)

    member.begin(kept.batch, kept.heard_at)
    member.expire(now)  // An overdue bundle comes ahead of the next shot.
    if member.backlog > max_backlog { return none }
  }

  member
}
