# Reviews

## 2027-01-08, at 06c937a
Two bugs were found, both under load. Everything here was seen in the built broker.

### Bug 1: one subscriber's backlog gets other people's cameras reset, and their frames lost
**Input.** Run with `STET_MEMORY=256M` and the default options.
1. A sends `subscribe wait 1h require dead optional scope`. `dead` never reports.
2. For N from 1 to 39, send `begin N N`, and `publish scope shot N` with 4 MiB. Each is placed.
3. Z sends `subscribe wait 2s require cam0,cam1,…,cam7`. Send `begin 40 40`.
4. Eight cameras that are already connected each send `publish camK shot 40` with 4 MiB, all at the
   same time, at 64 KiB every 5 ms.

**Right answer.** All eight get `placed 40`, and Z gets `bundle 40 8 complete`, which is what happens
without A. If memory is short, README.md says that the subscriber with the largest backlog is ended,
which is A, and that readings get `error full` only if that isn't enough. Rule 3 and SPEC.md say
that neither another subscriber nor an instrument that Z doesn't require may hold Z up.

**What it did.** Four cameras had their connections reset, with no reply and no `bye`. Z got
`bundle 40 4 incomplete cam0,cam4,cam6,cam7`, and no `lost` line. `status` counted nothing. A was cut
off too, but that didn't save the frames.

- It also happens with `--history-mib 0` (4 of 8 reset), and with no pauses in sending (1 of 8).
- It needs no chosen backlog. With A on `require dead optional cam0`, and the eight cameras sending
  in every shot from 1, a frame was lost in shot 36.
- Under 160M with 23 `scope` readings, 1 of 4 cameras was reset, and under 384M with 61, 6 of 12
  were. In both, A stayed connected. One try under 1G, with 20 cameras, lost nothing.

### Bug 2: with many instruments, publishing takes minutes once the room for held readings is full
**Input.** With the default options and no subscribers, send `begin 1 0`. Then, on one connection and
reading the replies, send `publish chK time I v` for I from 0 to 999,999, where K is I mod 10,000.
That's a gateway with 10,000 channels at 1 Hz, in a 100-second shot whose end isn't announced ahead.

**Right answer.** A million `held` replies within seconds. The same lines take 0.7 s with
`--hold-mib 2048`. With 10 names, the same 869,056 evictions take 0.9 s.

**What it did.** The replies were right, but took 284 s, which is longer than the shot. So the gateway
falls behind, with whatever else it has to send. With 1,000 names it took 16 s, and with 60,000 each
reading took 2 ms. Other connections were still answered promptly.

### For the owner to decide
README.md or NOTES.md allows each of these, but each could hurt a user.
1. **A late `abort` lets a bundle mix two real shots** (the open question in NOTES.md). Send
   `begin 1 0`, `end 1 1000` and `publish laser shot 1 a`. The plasma is lost at 300, the next shot
   starts at 400, and `publish probe time 450 b` gets in first. The subscriber gets
   `bundle 1 2 complete` with a and b, and is never warned. `abort 1 300` and `begin 2 400` are
   refused, so a reading at 600 goes to shot 1 too, and then a retry with `abort 1 451` is refused.
2. **One clock that's ahead can block every `abort`.** After `begin 1 0`, `publish skew time 999 x`
   and `end 1 1000`, even `abort 1 999` is refused, though nobody subscribes to `skew`. The reply
   names neither the instrument nor a TIME that would do.
3. **A catch-up doesn't show that the broker was restarted.** On a fresh broker, `from 45 to 49` gets
   only `subscribed`, and `bye done` at `begin 50`. There's no `gone`, so it looks as if those shots
   never ran. A reading for shot 49 that was answered `held` is dropped as `no_shot`.
4. **`to` can finish without readings that have already arrived.** With
   `require laser optional probe from 1 to 1`, send `begin 1 0`, `publish probe time 5 x` and
   `publish laser shot 1 a`. The subscriber gets `bundle 1 1 complete` and `bye done`, with no word
   of the probe's held reading.
5. **`lost` can name an instrument that lost nothing.** With `--hold-mib 1`, 4,000 timestamps from 600
   other instruments gave `lost 1 laser`. A joined range that reaches back to a shot with no end also
   sends its line again at each repeat of a later shot's `end`.
6. **A shutdown can reset a subscriber that keeps reading,** which README.md allows and rule 8
   doesn't. One that read at 12 MB/s got 40 MB of an 84 MB unfinished bundle.
7. **A full room slows every `begin` and `end`.** With 131,000 far-future timestamps held, which never
   age out, each took 5 ms, so announcing 3,000 shots took 31 s.

### What else was tried, and was right
- 1,500 random runs of 150 commands, against a model written for this review. They mixed aborts,
  repeats, skipped numbers, evictions, dropped shots, `from`, `to` and a shutdown.
- Odd numbers, limits, names and payloads, lines cut short by a close, CR LF, line lengths around each
  power of two, the largest payload, and a bad line among 550,000 good ones.
- Four publishers and seven catch-ups racing a shutdown. Each subscriber got exactly the readings
  that were answered `placed`.
- Idle, trickling and stalled clients over 75 s, 501 subscribers, and 200,001 shots, with an `abort`
  on each side of the oldest one remembered.
- Releasing up to 700,000 held readings while kept shots filled the memory, under 64M to 2G.

## 2027-01-08, a second review, at 5666007
Three more bugs were found, all under load, in the built broker. The code hasn't changed since the
first review, so its findings stand, and the numbers here follow on from them.

### Bug 3: with many instruments, keeping shots costs a camera its frame in every shot
**Input.** Run with `STET_MEMORY=160M` and the default options. Z sends
`subscribe wait 10s require cam from 1 to 20`, and keeps reading. A camera and 400 digitizers each
have a connection. For N from 1 to 20, sending one command at a time and waiting for its reply:
1. Send `begin N N`.
2. Each digitizer sends `publish dK shot N` with 60,000 bytes.
3. The camera sends `publish cam shot N` with 4 MiB. If it's reset, it reconnects for the next shot.

**Right answer.** All 20 frames are placed, and Z gets 20 complete bundles. Rule 10 says that keeping
shots never costs anyone a reading or a connection. With `--history-mib 0` they all are, and the
broker peaks at 44 MB.

**What it did.** In each of shots 3 to 20, the camera was reset with no reply and no `bye`, while
earlier shots were still kept. Z got `bundle N 0 incomplete cam` 18 times, and no `lost` line.
`status` counted nothing. Three runs gave the same.

- Unlike bug 1, it needs no subscriber, no backlog and no two senders at once.
- With 1,000 digitizers, 19 frames were lost under 256M. With 3,000 and `--history-mib 4096`, 18 were
  lost under 1G. Neither lost any with `--history-mib 0`.
- Small readings are lost too. Under 160M, after 150 MB of earlier shots, 6 of 1,000 digitizers that
  connected in turn were reset at their first 60,000 bytes.
- A pause of 12 s between shots didn't help, but one of 3 s before step 3 did. With 300 digitizers,
  the steps above lost nothing.

### Bug 4: once kept shots fill the memory, a fetch of one small reading is refused from then on
**Input.** Run with `STET_MEMORY=1G` and `--history-mib 4096`. Sixty clients send
`subscribe wait 1s optional other`. For N from 1 to 400:
1. Send `begin N N`, then 10,000 of `publish chK shot N` with 100 bytes, over 100 names, and then
   `publish laser shot N v`.
2. On a new connection, send `subscribe wait 0s require laser from N to N`.

**Right answer.** `subscribed`, `bundle N 1 complete`, `reading N laser - v` and `bye done`. README.md
only allows `bye full` for a catch-up that would bring memory near to short, and this is one bundle
with one byte. With 40 other subscribers in place of 60, all 400 fetches work.

**What it did.** All 186 fetches from shot 215 on got `bye full`. After 10 s of quiet, so did a resume
with `from 400`, though a subscription without `from` was accepted. README.md's advice is to try
again later or ask for fewer shots, and neither helps. So about 200 shots are kept that can't be had.

### Bug 5: an instrument that comes back after a long outage takes minutes to publish
This is the least likely of the three, since it needs tens of thousands of shots within one limit.

**Input.** With the default options, 100 clients send `subscribe wait 2d require a`, and keep reading.
Send `begin I I` for I from 0 to 99,999. Then, on one connection and reading the replies, send
`publish a shot I v` for I from 50,000 to 99,999. That's an instrument which was cut off for 28 hours
at a shot a second, and has only the later half saved.

**Right answer.** 50,000 `placed` replies in about the time that shots 0 to 49,999 take, which gives
the same number of bundles, and took 21 s.

**What it did.** All were placed, but it took 279 s. With 20 subscribers it took 45 s, where twice as
many readings, for all 100,000 shots in order, took 2.3 s.

### For the owner to decide
8. **A subscriber that reads slowly but steadily is reset.** One that took two bundles a second from
   a catch-up of 2,000 shots, each of 1 KB, got 129 of them, and was reset after a minute with no
   `bye`. At five a second, others stayed connected. It's the server library's timeout, but README.md
   says that a client is dropped if it takes "none of its output for a minute".
9. **A script that sends its readings and closes, without reading the replies, loses most of them.**
   Of 1,000 `publish` lines in one write, 395 were placed. The bundle said `complete`, and `status`
   counted nothing. README.md says that replies have to be read, but 10 lines all arrive, so a trial
   wouldn't show the mistake.
10. **One busy shot drops every kept shot.** With the default options, run 100 shots with one `laser`
    reading each, and send 131,000 one-byte readings from `counter` for the last. `from 1 to 100` then
    gets only `gone 100` and `bye done`, though the broker never used more than 34 MB.

### What else was tried, and was right
- First lines that resemble HTTP, names that start with `/`, and 5,000 connections that each sent one
  reading and closed. A half-close after 100,000 readings lost no reading and no reply.
- SIGINT, a repeated signal, and limits from 25 days to 1,000 years, with no processor time used
  while they waited.
- A subscriber taking five 4 MiB frames a second, beside ten unrelated instruments sending flat out,
  or 499 catch-ups of 60,000 shots at once. It got every bundle, the latest after 0.6 s.
- The costliest catch-ups: 100,000 shots with losses for 1,000 names (2.5 s), and a history of 32
  million readings (under 1 s). Neither ended the broker or another subscription.
- Up to 20 cameras at once over kept shots that filled 160M, and 100 waiting catch-ups that each held
  on to a different shot, under 256M. No reading was lost, and a prompt subscriber was unharmed.
- A full room of held readings under 160M, at 12 sizes just over a power of two, and 20,000
  subscribers that came and went under 64M, half of them without reading.
