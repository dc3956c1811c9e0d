// Gives a new subscription the kept shots that it asks for.
must only panic explicitly

import ./history { History }
import ./reading { ShotNumber }
import ./subscription { Request, Subscription }

// The highest shot that has been dropped, if the request reaches back that far.
pub fn gone(request: Request, past: History) -> ShotNumber? {
  highest = try past.gone
  if highest >= (try request.range).first { highest } else { none }
}

// Each kept shot is begun as if it were new, but at its own time. Returns none if they don't fit
// in the backlog.
pub fn start(
  request: Request,
  past: History,
  max_backlog: Size,
  now: MonotonicTime,
) -> Subscription? {
  var member = Subscription(request, past.gone)
  if request.range is none { return member }
  for kept in past.shots {
    member.begin(kept.batch, kept.heard_at)
    member.expire(now)  // An overdue bundle comes ahead of the next shot.
    if member.backlog > max_backlog { return none }
  }

  member
}
