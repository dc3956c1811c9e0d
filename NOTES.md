# Notes

## Open questions about the spec
- Should kept shots or a large backlog be given up for a large catch-up? Rule 10 could be read that
  way. Today they're given up for any subscription, but not for the extra memory that a catch-up of
  over 240 bundles or readings takes, which gets `bye full`.

## Rules that must always hold
1. My bundle never has a reading from another shot, and a timestamp is never placed by a guess.
2. I get one bundle for each of my shots, and never a second. They're those that begin after I
   subscribe, or with `from`, the announced ones that I asked for and that `gone` doesn't cover.
3. I get it as soon as my required instruments have reported. No other instrument, and no other
   subscriber, holds it up.
4. If my waiting limit runs out first, I get what there is then, and not sooner, with the names of
   exactly the required instruments that are missing.
5. Each reading that's placed in those shots, from an instrument that I chose, reaches me once: in
   the bundle, or after it and labeled as a supplement. I'm never kept connected with one skipped.
   With `to`, this and rule 7 hold until my subscription is finished.
6. No announcement ends the broker, or costs me my connection while my own backlog is small.
7. If a reading that I would have got was evicted, I'm told its shot and instrument, ahead of that
   shot's readings that are released at the same time.
8. If I take it all within the time that README.md gives, a shutdown sends me exactly one bundle for
   each of my shots that has begun, and every reading of mine that was placed.
9. I never get part of a past shot as if it were all. For each announced shot that I ask for, either
   `gone` covers it, or I get exactly one bundle, each of my placed readings once, and word of any
   that were evicted.
10. Neither kept shots nor another subscriber's large backlog ever costs me a reading or my
    connection.
11. No catch-up ends the broker, or cuts off another subscriber whose own backlog is small.
12. Once a shot has an end, it never gets longer, and no two shots overlap.
13. A refused `abort` changes nothing.
14. If I'm turned away for lack of memory, I'm told so.
15. An `abort` never cuts off a timestamp that its shot has been given.

## Other rules
- Every shot gives a bundle, even if no instrument reports and its end is never announced.
- An `end` that's announced ahead of time stands until an `abort`, so a shot that begins before it
  is refused. Without one, a subscriber whose limit is shorter than a shot gets every timestamp as a
  supplement.
- An `abort` gets `error out_of_order` if a timestamp at or after its TIME has been placed in that
  shot, even if nobody subscribes to it or the shot is no longer kept.
- So does one that would cut off an evicted timestamp that was counted as lost in that shot. If
  evictions were joined into a range, every time in the range counts.
- An `abort` of a shot that already has an end sends subscribers nothing, and ends no waiting limit.
- An `end` that arrives after the next number's `begin` is refused unless it gives the end that the
  shot already has. Only an `abort` can move that.
- Only an announcement creates a shot. A reading with a later shot's number is held until then.
- Anyone who can reach the port may announce and publish. A `begin` can't be taken back, so one
  whose number or time is far too large blocks lower ones until the broker is restarted.
- Instruments are never slowed down for a subscriber. So 30 that send flat out can get even a prompt
  one cut off as `too_far_behind`.
- If a shot has no end and the next number is skipped, its timestamps stay held until its `end` or
  `abort` is announced, since they may belong to the skipped shot.
- A held reading that turns out to fit no shot is dropped, and only counted in `status`. An evicted
  one that fits none gives no `lost` line.
- Nothing is evicted for its age. So 131,072 readings for a far-off shot, each under its own name,
  fill the default room for good, and a new name's readings that need holding get `error full`.
- A reading that needs holding gets `error full` if it wouldn't fit even with its own instrument's
  others dropped, and every other instrument cut down to its size.
- The new reading counts toward its instrument in choosing who holds the most. If two instruments
  tie, either may lose its oldest.
- In a backlog, a bundle counts as 1 KiB and 128 bytes for each required instrument, and one
  announcement's `lost` lines for a shot as 1 KiB in all. In both quotas, a reading counts as 1 KiB
  more than its payload.
- In a catch-up, a shot's `lost` lines count as 1 KiB in all, and `gone` counts as nothing.
- A kept shot has each lost name once, however many announcements gave it. A range that stands for
  every instrument counts as one name, and gives a catch-up a line for each chosen instrument.
- A backlog or a batch of 64 KiB or less never ends its subscriber because memory is short. Kept shots
  and larger backlogs are given up for a connection, a subscription, a command or part of a line.
- A line of up to 4 KiB is read however short memory is. A longer one that there's no room for is
  read to its end and dropped unchecked. It gets `error full` if it starts with `publish`, and
  otherwise `bye full`.
- A line that's still arriving keeps its memory, so slow cameras can get another's frame refused.
- A catch-up that fits neither its backlog nor the memory gets `bye full`. One of up to 240 bundles,
  with up to 240 readings in all, is only refused for memory if a subscription without `from` would
  be.
- A catch-up holds on to its readings until all of it is written. If memory runs short meanwhile,
  dropping those shots frees little, so every kept shot may go, and then the catch-up is reset.
- At a shutdown, a subscription with `to` gets `bye done` if it had finished before the signal.
- A held reading counts as arriving when it's placed. So it's a supplement if the boundary that
  places it comes after the waiting limit. A reading placed exactly at the limit is one too, unless
  the limit is 0 and the reading came before the shot's `begin`.
- An instrument may report several times in a shot, and each reading is passed on, even a repeat.
- Bundles come as they're ready, so a later shot's may come first.
- With no required instruments, a bundle is complete as its shot begins, and the rest are supplements.
- An instrument can't be both required and optional. A missing optional one isn't named.
- Once a shutdown begins, a command gets `bye shutting_down` and has no effect, and nobody is cut
  off because memory is short.
