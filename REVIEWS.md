# Reviews

## 2027-01-08, at 06c937a
Two bugs were found, both under load. Everything here was seen in the built broker.

### Bug 1: one subscriber's backlog gets other people's cameras reset, and their frames lost
**Input.** Run with `STET_MEMORY=256M` and the default options.
1. A sends `subscribe wait 1h require dead optional scope`. `dead` never reports.
2. For N from 1 to 39, send `begin N N`, and `publish scope shot N` with 4 MiB. Each is placed.
3. Z sends `subscribe wait 2s require cam0,cam1,…,cam7`. Send `begin 40 40`.
4. Eight cameras that are already connected each send `publish camK shot 40` with 4 MiB, all at the
   same time, at 64 KiB every 5 ms.

**Right answer.** All eight get `placed 40`, and Z gets `bundle 40 8 complete`, which is what happens
without A. If memory is short, README.md says that the subscriber with the largest backlog is ended,
which is A, and that readings get `error full` only if that isn't enough. Rule 3 and SPEC.md say
that neither another subscriber nor an instrument that Z doesn't require may hold Z up.

**What it did.** Four cameras had their connections reset, with no reply and no `bye`. Z got
`bundle 40 4 incomplete cam0,cam4,cam6,cam7`, and no `lost` line. `status` counted nothing. A was cut
off too, but that didn't save the frames.

- It also happens with `--history-mib 0` (4 of 8 reset), and with no pauses in sending (1 of 8).
- It needs no chosen backlog. With A on `require dead optional cam0`, and the eight cameras sending
  in every shot from 1, a frame was lost in shot 36.
- Under 160M with 23 `scope` readings, 1 of 4 cameras was reset, and under 384M with 61, 6 of 12
  were. In both, A stayed connected. One try under 1G, with 20 cameras, lost nothing.

### Bug 2: with many instruments, publishing takes minutes once the room for held readings is full
**Input.** With the default options and no subscribers, send `begin 1 0`. Then, on one connection and
reading the replies, send `publish chK time I v` for I from 0 to 999,999, where K is I mod 10,000.
That's a gateway with 10,000 channels at 1 Hz, in a 100-second shot whose end isn't announced ahead.

**Right answer.** A million `held` replies within seconds. The same lines take 0.7 s with
`--hold-mib 2048`. With 10 names, the same 869,056 evictions take 0.9 s.

**What it did.** The replies were right, but took 284 s, which is longer than the shot. So the gateway
falls behind, with whatever else it has to send. With 1,000 names it took 16 s, and with 60,000 each
reading took 2 ms. Other connections were still answered promptly.

### For the owner to decide
README.md or NOTES.md allows each of these, but each could hurt a user.
1. **A late `abort` lets a bundle mix two real shots** (the open question in NOTES.md). Send
   `begin 1 0`, `end 1 1000` and `publish laser shot 1 a`. The plasma is lost at 300, the next shot
   starts at 400, and `publish probe time 450 b` gets in first. The subscriber gets
   `bundle 1 2 complete` with a and b, and is never warned. `abort 1 300` and `begin 2 400` are
   refused, so a reading at 600 goes to shot 1 too, and then a retry with `abort 1 451` is refused.
2. **One clock that's ahead can block every `abort`.** After `begin 1 0`, `publish skew time 999 x`
   and `end 1 1000`, even `abort 1 999` is refused, though nobody subscribes to `skew`. The reply
   names neither the instrument nor a TIME that would do.
3. **A catch-up doesn't show that the broker was restarted.** On a fresh broker, `from 45 to 49` gets
   only `subscribed`, and `bye done` at `begin 50`. There's no `gone`, so it looks as if those shots
   never ran. A reading for shot 49 that was answered `held` is dropped as `no_shot`.
4. **`to` can finish without readings that have already arrived.** With
   `require laser optional probe from 1 to 1`, send `begin 1 0`, `publish probe time 5 x` and
   `publish laser shot 1 a`. The subscriber gets `bundle 1 1 complete` and `bye done`, with no word
   of the probe's held reading.
5. **`lost` can name an instrument that lost nothing.** With `--hold-mib 1`, 4,000 timestamps from 600
   other instruments gave `lost 1 laser`. A joined range that reaches back to a shot with no end also
   sends its line again at each repeat of a later shot's `end`.
6. **A shutdown can reset a subscriber that keeps reading,** which README.md allows and rule 8
   doesn't. One that read at 12 MB/s got 40 MB of an 84 MB unfinished bundle.
7. **A full room slows every `begin` and `end`.** With 131,000 far-future timestamps held, which never
   age out, each took 5 ms, so announcing 3,000 shots took 31 s.

### What else was tried, and was right
- 1,500 random runs of 150 commands, against a model written for this review. They mixed aborts,
  repeats, skipped numbers, evictions, dropped shots, `from`, `to` and a shutdown.
- Odd numbers, limits, names and payloads, lines cut short by a close, CR LF, line lengths around each
  power of two, the largest payload, and a bad line among 550,000 good ones.
- Four publishers and seven catch-ups racing a shutdown. Each subscriber got exactly the readings
  that were answered `placed`.
- Idle, trickling and stalled clients over 75 s, 501 subscribers, and 200,001 shots, with an `abort`
  on each side of the oldest one remembered.
- Releasing up to 700,000 held readings while kept shots filled the memory, under 64M to 2G.
