# Notes

## Open questions about the spec
There are none.

## Rules that must always hold
1. My bundle never has a reading from another shot, and a timestamp is never placed by a guess.
2. I get each of my shots whole, and once. They're those that begin after I subscribe, or with
   `from`, the announced ones that I asked for and that `gone` doesn't cover. With `to`, the last
   two points hold until my subscription is finished.
   - Each shot gives me exactly one bundle, even if no instrument reports and it never gets an end.
   - Each reading that's placed in it, from an instrument that I chose, reaches me once: in the
     bundle, or after it and labeled as a supplement. I'm never kept connected with one skipped.
   - If a reading that I would have got was evicted, I'm told its shot and instrument, ahead of that
     shot's readings that are released at the same time.
3. I get my bundle as soon as my required instruments have reported. No other instrument, and no
   other subscriber, holds it up.
4. If my waiting limit runs out first, I get what there is then, and not sooner, with the names of
   exactly the required instruments that are missing.
5. Others don't get memory at my expense. No announcement or catch-up ends the broker, or cuts me
   off while my own backlog is small. Neither kept shots nor another subscriber's large backlog ever
   costs me a reading or my connection. A large catch-up may still get `bye full`, since I can ask
   for it in parts.
6. If I'm turned away for lack of memory, I'm told so, within the limit that README.md gives on
   telling thousands of clients at once.
7. If I take it all within the time that README.md gives, a shutdown sends me exactly one bundle for
   each of my shots that has begun, and every reading of mine that was placed.
8. No two shots overlap, and once a shot has an end, it never gets longer. An `abort` never cuts off
   a timestamp that its shot has been given, and a refused one changes nothing.

## Other rules
**Announcements**
- Only an announcement creates a shot. A reading with a later shot's number is held until then.
- A `begin` can't be taken back, so one whose number or time is far too large blocks lower ones
  until the broker is restarted.
- Only an `abort` can move a shot's end, whether that came from an `end` or from the next number's
  `begin`. An `end` that gives another time is refused, and so is a shot that begins before it.
- An `abort` of a shot that already has an end sends subscribers nothing.
- A placed or lost timestamp blocks an `abort` even if its shot is no longer kept. If evictions were
  joined into a range, every time in the range counts.

**Bundles**
- An instrument can't be both required and optional. A missing optional one isn't named.
- With no required instruments, a bundle is complete as its shot begins, and the rest are
  supplements.
- An instrument may report several times in a shot, and each reading is passed on, even a repeat.
- A held reading counts as arriving when it's placed. So it's a supplement if the boundary that
  places it comes after the waiting limit. A reading placed exactly at the limit is one too, unless
  the limit is 0 and the reading came before the shot's `begin`.

**Held readings**
- If a shot has no end and the next number is skipped, its timestamps stay held until its `end` or
  `abort` is announced, since they may belong to the skipped shot.
- A held reading that turns out to fit no shot is dropped, and only counted in `status`. An evicted
  one that fits none gives no `lost` line.
- Nothing is evicted for its age. So 131,072 readings for a far-off shot, each under its own name,
  fill the default room for good, and a new name's readings that need holding get `error full`.
- A reading that needs holding gets `error full` if it wouldn't fit even with its own instrument's
  others dropped, and every other instrument cut down to its size.
- The new reading counts toward its instrument in choosing who holds the most. If two instruments
  tie, either may lose its oldest.

**Backlogs and catch-ups**
- Instruments are never slowed down for a subscriber. So 30 that send flat out can get even a prompt
  one cut off as `too_far_behind`.
- In a backlog, a bundle counts as 1 KiB and 128 bytes for each required instrument. A shot's `lost`
  lines from one announcement or one catch-up count as 1 KiB in all, and `gone` counts as nothing.
- A kept shot has each lost name once, however many announcements gave it. A range that stands for
  every instrument counts as one name, and gives a catch-up a line for each chosen instrument.
- A catch-up that fits neither its backlog nor the memory gets `bye full`.

**Short memory**
- Kept shots and large backlogs are given up for a connection, a subscription, a reading, an
  announcement or part of a line. A backlog or a write of 64 KiB or less never is.
- A line of up to 4 KiB is read however short memory is. A longer one that there's no room for is
  read to its end and dropped unchecked. It gets `error full` if it starts with `publish`, and
  otherwise `bye full`.
- A line that's still arriving keeps its memory, so slow cameras can get another's frame refused.
- A catch-up holds on to its readings until all of it is written. If memory runs short meanwhile,
  dropping those shots frees little, so every kept shot may go, and then the catch-up is reset.

**Shutdowns**
- Once a shutdown begins, a command gets `bye shutting_down` and has no effect, and nobody is cut
  off because memory is short.
- A subscription with `to` gets `bye done` if it had finished before the signal.
