# Notes

## Open questions about the spec
1. **When does the waiting limit start?** Here, when the broker hears that the shot has begun. So
   every shot gives a bundle, even if no instrument reports and its end is never announced.
2. **Does a timestamp belong to a shot that has begun but has no end yet?** Not yet. The next
   boundary may be on its way, with an earlier time, so the reading is held until one is known.
   To get such readings without that delay, announce the end ahead of time. That's a promise: the
   next shot is refused if it begins before that end.
3. **Can a reading's shot number create a shot?** No, only an announcement can. The reading is held
   until then, so a mistyped number can't use up that shot's one bundle.
4. **Does a subscription outlive its connection, or the broker?** No. Nothing is saved, and a
   subscription starts with the next shot to begin.
5. **Who may announce and publish?** Anyone who can reach the port, since the spec has no accounts.
   An announcement can't be taken back, so a shot number or a time that's far too large blocks
   lower ones until the broker is restarted.
6. **What if more readings are waiting for a boundary than there's room for?** Some are evicted,
   though their publisher was told `held`. They're never placed, and only `status` counts them.

## Rules that must always hold
1. My bundle never has a reading from another shot, and a timestamp is never placed by a guess.
2. I get one bundle for each shot that begins after I subscribe, and never a second.
3. I get it as soon as my required instruments have reported. No other instrument, and no other
   subscriber, holds it up.
4. If my waiting limit runs out first, I get what there is then, and not sooner, with the names of
   exactly the required instruments that are missing.
5. Each reading that's placed in those shots, from an instrument that I chose, reaches me once: in
   the bundle, or after it and labeled as a supplement. I'm never kept connected with one skipped.

## Other rules
- If a shot has no end and the next number is skipped, its timestamps stay held until its `end` is
  announced, since they may belong to the skipped shot.
- A held reading that turns out to fit no shot is dropped, and only counted in `status`.
- A reading that needs holding gets `error full` if it wouldn't fit even with its own instrument's
  others dropped, and every other instrument cut down to its size.
- The new reading counts toward its instrument in choosing who holds the most. If two instruments
  tie, either may lose its oldest.
- In a backlog, a bundle counts as 1 KiB and 128 bytes for each required instrument. In both quotas,
  a reading counts as 1 KiB more than its payload.
- A backlog or a batch of 64 KiB or less never ends its subscriber because memory is short. A new
  subscriber may get `bye full` then, and nobody is cut off to make room for it.
- A held reading counts as arriving when it's placed. So it's a supplement if the boundary that
  places it comes after the waiting limit. A reading placed exactly at the limit is one too, unless
  the limit is 0 and the reading came before the shot's `begin`.
- An instrument may report several times in a shot, and each reading is passed on, even a repeat.
- Bundles come as they're ready, so a later shot's may come first.
- With no required instruments, a bundle is complete as its shot begins, and the rest are supplements.
- An instrument can't be both required and optional. A missing optional one isn't named.
- Once a shutdown begins, a command gets `bye shutting_down` and has no effect. Each subscriber has
  about 3 seconds to take its finished bundles and supplements, and is reset if it needs longer.
  Unfinished bundles aren't sent.
