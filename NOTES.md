# Notes

## Open questions about the spec
1. **When does the waiting limit start?** Here, when the broker hears that the shot has begun. So
   every shot gives a bundle, even if no instrument reports and its end is never announced.
2. **Does a timestamp belong to a shot that has begun but has no end yet?** Not yet. The next
   boundary may be on its way, with an earlier time, so the reading is held until one is known.
   To get such readings without that delay, announce the end ahead of time. That's a promise: the
   next shot is refused if it begins before that end. Without it, a subscriber whose limit is
   shorter than a shot gets every timestamped reading as a supplement.
3. **Can a reading's shot number create a shot?** No, only an announcement can. The reading is held
   until then, so a mistyped number can't use up that shot's one bundle.
4. **Does a subscription outlive its connection, or the broker?** No. Nothing is saved, and a
   subscription starts with the next shot to begin.
5. **Who may announce and publish?** Anyone who can reach the port, since the spec has no accounts.
   An announcement can't be taken back, so a shot number or a time that's far too large blocks
   lower ones until the broker is restarted.
6. **What if more readings are waiting for a boundary than there's room for?** Some are evicted,
   though their publisher was told `held`. They're never placed, and only `status` counts them.
   So a bundle can say `complete` with 31 of a camera's 40 frames. Refusing the newest would tell
   the publisher, but would lock out an instrument whose clock was once far ahead. Also, 131,072
   readings for a far-off shot, each under its own name, fill the room for good: nothing is evicted
   for a new name, and its readings that need holding get `error full`. An age limit would end that.
7. **What if a shot's `end` arrives after the next `begin`?** It's refused unless the times agree,
   and readings from between the two have already gone to the earlier shot. Always waiting for an
   `end` would prevent that, but every shot would then need one.
8. **How many subscribers will want how many held readings?** A boundary hands them all over in one
   step, which nothing limits. 500 subscribers who each want 131,072 need a memory limit of 2 GiB:
   at 1 GiB they're dropped, and at 700 MiB the broker ends. It also ends if the step takes 40 s, as
   it does with two million readings under `--hold-mib 2048`. A limit on the number held would
   prevent both but evict more, and sharing a batch among subscribers would be a redesign.
9. **Should instruments be slowed down when the broker can't keep up?** They aren't. With 30 of them
   sending 1 KB readings flat out, a subscriber that read at once was still cut off as
   `too_far_behind`. Slowing them for it would delay the other subscribers.
10. **Should a shutdown send unfinished bundles as `incomplete`?** It doesn't, since their limits
    haven't run out. So their readings are lost, though they were answered with `placed`.

## Rules that must always hold
1. My bundle never has a reading from another shot, and a timestamp is never placed by a guess.
2. I get one bundle for each shot that begins after I subscribe, and never a second.
3. I get it as soon as my required instruments have reported. No other instrument, and no other
   subscriber, holds it up.
4. If my waiting limit runs out first, I get what there is then, and not sooner, with the names of
   exactly the required instruments that are missing.
5. Each reading that's placed in those shots, from an instrument that I chose, reaches me once: in
   the bundle, or after it and labeled as a supplement. I'm never kept connected with one skipped.

## Other rules
- If a shot has no end and the next number is skipped, its timestamps stay held until its `end` is
  announced, since they may belong to the skipped shot.
- A held reading that turns out to fit no shot is dropped, and only counted in `status`.
- A reading that needs holding gets `error full` if it wouldn't fit even with its own instrument's
  others dropped, and every other instrument cut down to its size.
- The new reading counts toward its instrument in choosing who holds the most. If two instruments
  tie, either may lose its oldest.
- In a backlog, a bundle counts as 1 KiB and 128 bytes for each required instrument. In both quotas,
  a reading counts as 1 KiB more than its payload.
- A backlog or a batch of 64 KiB or less never ends its subscriber because memory is short. A new
  subscriber may get `bye full` then, and nobody is cut off to make room for it.
- A held reading counts as arriving when it's placed. So it's a supplement if the boundary that
  places it comes after the waiting limit. A reading placed exactly at the limit is one too, unless
  the limit is 0 and the reading came before the shot's `begin`.
- An instrument may report several times in a shot, and each reading is passed on, even a repeat.
- Bundles come as they're ready, so a later shot's may come first.
- With no required instruments, a bundle is complete as its shot begins, and the rest are supplements.
- An instrument can't be both required and optional. A missing optional one isn't named.
- Once a shutdown begins, a command gets `bye shutting_down` and has no effect. Each subscriber has
  about 3 seconds to take its finished bundles and supplements, and is reset if it needs longer.
  Unfinished bundles aren't sent.
