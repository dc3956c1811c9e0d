# Experiment Shot Bundler

A TCP broker that gathers instrument readings by shot. Each subscriber gets one bundle per shot, as
soon as its required instruments have reported, or with what's missing named when its waiting limit
runs out. Readings that come later are sent as supplements. The latest shots are kept, so that a
subscriber can catch up on them.

    stet build
    tmp/main --listen 127.0.0.1:7400

It has no sign-in, so run it on a network that you trust. It keeps everything in memory, so **a
restart forgets every shot, and no `gone` says so.** A catch-up then looks as if those shots had
never run. To try it, paste this into bash:

```bash
exec 3<>/dev/tcp/127.0.0.1/7400 4<>/dev/tcp/127.0.0.1/7400
echo 'subscribe wait 1s require laser,probe optional camera' >&3
read -r reply <&3
cat >&4 <<END
begin 1 1000
publish laser shot 1 3.1 mW
publish probe time 1500 4.2 K
begin 2 2000
publish camera shot 1 frame-001.png
publish laser shot 2 3.0 mW
END
head -n 6 <&3
```
```
bundle 1 2 complete
reading 1 laser - 3.1 mW
reading 1 probe 1500 4.2 K
supplement 1 camera - frame-001.png
bundle 2 1 incomplete probe
reading 2 laser - 3.0 mW
```

## The protocol
Each message is a line of UTF-8, ended by LF or CR LF. Each command gets one reply, in order, and a
client has to read them.

| Command | Reply |
|-|-|
| `begin SHOT TIME`, `end SHOT TIME`, `abort SHOT TIME` | `ok`, or `error` and then `out_of_order`, `already_announced` or `unknown_shot` |
| `publish NAME shot SHOT PAYLOAD`, `publish NAME time TIME PAYLOAD` | `placed SHOT`, `held` (its shot isn't known yet), `error no_shot` or `error full` |
| `subscribe wait LIMIT require NAME,… optional NAME,…`, where either list may be left out | `subscribed` |
| The same, and then `from FIRST` or `from FIRST to LAST` | `subscribed` and a catch-up, or `bye too_far_behind` |
| `status` | `shot SHOT subscribers N held N no_shot N evicted N`, with the latest shot or `-` |

- SHOT, FIRST, LAST and TIME are whole numbers from 0 to 2^63 − 1, and LAST can't be below FIRST. A
  TIME is in nanoseconds on the experiment's clock, and is never compared with the broker's. A LIMIT
  looks like `250ms`, `30s` or `5m`.
- A NAME has 1 to 64 letters, digits or `_-./:`. A PAYLOAD is the rest of the line, and is passed on
  unchanged. It may have no ASCII control character below space but tab, so encode binary data.

**Closing a connection with replies unread can lose readings,** since that resets it, and the broker
never sees the rest of what was sent. A few lines may well arrive where a thousand don't. To send a
file of commands, each ended by LF, read a reply for each while it's being sent, and only then close:

```bash
exec 7<>/dev/tcp/127.0.0.1/7400
cat readings.txt >&7 &
head -n "$(wc -l < readings.txt)" <&7 > replies.txt
exec 7>&-
```

Each line of replies.txt then answers the same line of readings.txt.

**Shots** rise in number and in time. One covers the times from its `begin` up to, but not
including, its `end`. If it has no `end`, the `begin` of the very next number ends it. A timestamp is
held until its shot's end is known, so either announce the end ahead of time, or have subscribers
wait longer than a shot lasts. It's safe to repeat an announcement.

**To abort a shot,** say when it really ended. It then covers the times up to, but not including,
that TIME, and the next shot may begin there. Its bundles, waiting limits and catch-ups go on as
before, and so do readings that give its number. On a fresh broker, a sequencer that loses the
plasma at 300 sends:

```bash
exec 6<>/dev/tcp/127.0.0.1/7400
cat >&6 <<END
begin 1 0
end 1 1000
abort 1 300
begin 2 400
end 2 1400
END
head -n 5 <&6
```

Each gets `ok`. Any remembered shot can be aborted, and again at an earlier TIME. If it has no end
yet, `abort` does just what `end` does. A refused one changes nothing, and gets:
- `unknown_shot` if the shot isn't remembered.
- `already_announced` if TIME is past its end.
- `out_of_order` otherwise, as when TIME isn't after its `begin`. That includes **when a timestamp
  at or after TIME has already been placed in the shot,** or counted as lost in it, since neither
  can be taken back. So send `abort` promptly and check its reply. If it's refused for this, try a
  later TIME, and begin the next shot no sooner than the one that's accepted.

**A subscription** starts with the next shot unless it has a `from`, and ends if its connection
closes, even by half. Its limit runs from when the broker first hears each `begin`. Its connection
takes no more commands, and receives these, where TIME is `-` for a reading that gave a shot number:

| Line | Meaning |
|-|-|
| `bundle SHOT COUNT complete` | COUNT `reading` lines follow |
| `bundle SHOT COUNT incomplete NAME,…` | The same, without those required instruments |
| `reading SHOT NAME TIME PAYLOAD` | A reading in that bundle |
| `supplement SHOT NAME TIME PAYLOAD` | A reading that was placed after its shot's bundle was sent |
| `lost SHOT NAME` | A reading that you would have got was evicted while it was held |
| `gone SHOT` | This shot and all before it are no longer kept, and you get nothing for them |

**`lost` lines** are sent at the announcement that would have placed the reading, one for each shot
and name. A shot's are sorted by name, and come before any bundle or supplement with a reading that
the announcement places in that shot. A lost reading doesn't count as its instrument reporting, and
a bundle that follows may still say `complete`.

**A catch-up** comes first with `from`, which covers exactly the shots from FIRST to any LAST, past
or to come. Neither number need be announced. If the highest dropped shot is FIRST or above, `gone`
names it. Each kept shot follows in rising order, as its `lost` lines and then a bundle with all of
your readings so far, however late they came. A bundle that lacks a required instrument and is still
within its limit waits like any other.

With `to`, you get `bye done` once a shot numbered LAST or above has begun and none of your bundles
is waiting. Later readings aren't sent, which includes those that were still held.

**To resume** after a lost connection, subscribe from the lowest shot whose bundle you don't have
whole, here 2. Bundles can come out of order, so you may get some again, and each replaces what you
had for its shot. Start earlier to pick up supplements that you missed. Following the first example:

```bash
exec 3<>/dev/tcp/127.0.0.1/7400
echo 'subscribe wait 1s require laser,probe optional camera from 2' >&3
head -n 3 <&3
```
```
subscribed
bundle 2 1 incomplete probe
reading 2 laser - 3.0 mW
```

**To fetch one shot,** give its number twice:

```bash
exec 5<>/dev/tcp/127.0.0.1/7400
echo 'subscribe wait 0s require laser,probe optional camera from 1 to 1' >&5
cat <&5
```
```
subscribed
bundle 1 3 complete
reading 1 laser - 3.1 mW
reading 1 probe 1500 4.2 K
reading 1 camera - frame-001.png
bye done
```

**A shutdown** ends every waiting limit. After what's already queued, each unfinished bundle is sent
as `incomplete`, in shot order, and then the `bye`. Readings that are still held aren't placed or
named. A subscriber has about 3 seconds to take it all, and is reset if it needs longer.

When the broker closes a connection, it sends `bye` and a reason, if the client is still reading:
`bad_command`, `too_long`, `timed_out` (a minute's silence within a line), `too_far_behind`, `full`,
`done` or `shutting_down`. A client that takes none of its output for a minute is reset, with no
`bye`. **So is a very slow reader, even if it never stops,** because the broker only sees its
progress in steps of up to about 360 KB. Read well over that much a minute while output is waiting.

## Limits
- A payload has at most 4 MiB. There may be 500 subscribers, each with up to 1,000 instruments.
- `--hold-mib` (128) is the room for held readings. When it's full, the instrument that holds the
  most loses its oldest, which `status` counts as `evicted`. If it's over 35% of the memory limit,
  it's lowered to that, and the log says so. However large it is, it's full at 2,097,152 readings.
- Evicted readings are recorded until their shot is known, in at most 2,000 entries for timestamps
  and 2,000 for shot numbers. Up to there, `lost` is exact. **When either list is full, the entries
  that are closest together are joined into ranges, until at most 1,000 are left.** A range gives a
  line for every shot that it touches, so there may be too many lines until the shots have passed
  it, but never too few. Only one instrument's entries are joined, unless the list has over 500
  instruments. A range that mixes them then stands for every instrument.
- `--backlog-mib` (256) is the room for each subscriber's unfinished and unsent bundles, apart from
  the messages that are being written. One that needs more is ended with `bye too_far_behind`. A whole
  catch-up has to fit.
- In both, a reading counts as 1 KiB more than its payload, and a bundle as at least 1 KiB.
- `--history-mib` (128) is the room for kept shots, and 0 keeps none. A shot and each of its lost
  names count as 1 KiB, and a reading as 1 KiB more than its payload. While they don't fit, or there
  are over 100,000 shots, the lowest is dropped whole and for good, even if it's still under way.
  Subscriptions that already cover it lose nothing.
- The memory limit is `STET_MEMORY`, as in `STET_MEMORY=2G`, or else the container's or the
  machine's. Memory is short at about 70% of it, counting the connections and the lines that are
  arriving. Kept shots are dropped first, from about 20 MiB before that. The subscriber with the
  largest backlog or unfinished write is then ended as too far behind, or reset if it's the write,
  until there's room. If that isn't enough, a reading gets `error full`, and is neither placed nor
  held. A subscription gets `bye full`, and so does a new connection if memory is shorter still.
- **About one of the largest readings can arrive at once for each 6.5 MiB of the limit, less three.**
  That's 21 under 160M, 36 under 256M and 155 under 1G. Held readings, subscriptions and connections
  (about 20 KB each) take from the same room. Any more get `error full`, and can be sent again.
- A catch-up of over 240 bundles or readings gets `bye full` if it would bring memory near to short,
  so try again later or ask for fewer shots. Only the readings that you chose count.
- At least the last 100,000 shots are remembered. A reading of a forgotten one gets `error no_shot`.

It runs on one core, where it passed over a million small readings a second to one subscriber. The
subscribers share the readings that a boundary releases, so sending 130,000 to all 500 took 30 MB and
about 4 seconds. The slowest announcement tried, over 2,097,152 readings that each had their own
name, held up other clients for 1.4 seconds. A million readings into a full room for held ones took
under 2 seconds, with 10 names or a million. So did 50,000 that completed bundles for 20 subscribers,
from among 100,000 waiting, or under 3 seconds in random order.

## What's proved
The proofs follow a command from when it has been parsed to when its messages are handed to a
subscriber's connection. They take the accepted announcements as the truth about each shot, so they
can't help if an `abort` comes too late. The numbers are those of the rules in NOTES.md.

**Shots (1 and 8)**
- A shot starts at its announced `begin`, and only ends at its own `end` or `abort`, or the next
  number's `begin`. Once it has an end it never gets longer, and no two remembered shots overlap.
- A `begin` or an `end` is accepted exactly when it fits with the remembered shots. An `abort` is
  only accepted if it fits. That none is refused over a timestamp that its shot never had is only
  tested.
- A refused announcement changes nothing.
- An accepted `abort` ends its shot at its TIME. If the shot already had an end, no subscription or
  kept shot changes.
- A reading is placed exactly when its number or timestamp puts it in a remembered shot, and there's
  only ever one such shot. No later announcement leaves it outside that shot.
- A reading is only dropped as `no_shot` when no later announcement could place it.
- Only the oldest shots are forgotten, and never any of the last 100,000.

**Bundles (1 to 4)**
- A bundle holds only readings that were placed in its shot.
- A subscription has exactly one bundle for each of its shots that begins while it lasts.
  Supplements come after that bundle, and queued messages keep their order.
- A bundle only waits while it lacks a required instrument. An incomplete one is never sent before
  its waiting limit or a shutdown, and names exactly the required instruments that it lacks.
- A subscription's timer is never due later than a waiting limit, and when it fires, every overdue
  bundle is queued. Reading the clock and running that timer are only tested.
- A subscriber is sent at most 64 KiB at a time, and other clients get a turn between the pieces of
  its messages.

**Readings (2)**
- Each published reading that isn't refused as `full` has been placed, is still held, or is counted
  in `status` as `no_shot` or `evicted`. None is placed twice.
- An announcement places every held reading that it gives a shot, and keeps every one that it leaves
  undecided.
- Until it's finished or cut off, a subscription gets each placed reading of its shots and
  instruments exactly once, in a bundle or as a supplement, and gets no other. That includes every
  reading that's answered with `placed`. Its connection is handed all that has been queued.

**Evicted readings (2)**
- An evicted reading is recorded for as long as a later announcement could place it.
- After the announcement that would have placed it, each unfinished subscription that would have
  got it has had a `lost` line queued for that shot and instrument.
- No later `abort` leaves it outside that shot.
- Only tested: that the line comes ahead of the readings, that it's sent again for a later loss in
  the same shot, that no other `lost` lines are sent, and the limit on the record's size.

**Kept shots (2 and part of 5)**
- Each shot above the highest dropped one is kept, with all of its placed readings and lost names.
  A dropped shot is never kept again, and those that are kept fit in `--history-mib`.
- A subscription with `from` has exactly one bundle for each announced shot in its range that hadn't
  been dropped when it subscribed, and for no other. It gets `gone` with the highest dropped shot
  exactly when that's FIRST or above. What's proved above of bundles, readings and losses holds for
  its shots too, including what was placed or lost before it subscribed.
- A subscription with `to` only stops gathering readings once a shot numbered LAST or above has
  begun and none of its bundles is waiting. That `bye done` is sent then, and no sooner, is only
  tested.
- In making room in memory, the broker drops every kept shot before it cuts off a subscriber or
  reports that there's none. A line is only dropped as it arrives after such a report.
- Only tested: that no shot is dropped sooner than it has to be, the limit of 100,000, the order of
  a catch-up, the time that a past shot's limit counts from, and which catch-ups are refused. So are
  that room is made whenever it's needed, that large backlogs go before anyone is refused (5), and
  the memory that a catch-up takes (5).

**Limits**
- The held readings always fit in their room, and a refused one evicts none. Unless memory is short,
  one that fits is held without evicting any, and one is refused exactly when NOTES.md says.
- A shot or a reading cuts a subscription off exactly when its own waiting and queued messages go
  over `--backlog-mib`.
- Otherwise a subscriber is only ended as too far behind when memory has just been found short and
  its backlog is the largest, and over 64 KiB. One is only reset to make room when memory is short
  and its write is the largest of those recorded as under way.
- No index, sum or eviction in the shots, held readings or subscriptions can panic, and eviction
  always ends.

**Checked at run time:** that the counts of lost readings and of subscriptions, and a catch-up's
estimated memory, stay below 2^63, and that no sorted index reaches 2^48 entries. A failure could
end the broker.

**Assumed:** that memory doesn't run out. The broker refuses clients well before that, but even
turning one away takes some. When 3,500 connected within a second to a broker that was already full,
up to 3% of them were reset with no reply.

**Only tested:**
- Parsing commands, writing replies and messages as lines, and the rest of serving a connection.
  That includes timers, timeouts, which `bye` is sent, and what a shutdown sends (7).
- Which error a refused announcement gets, and the time and memory that an announcement takes (5).
- The order of readings, and that one placed after the limit is never put in the bundle.
- Which reading is evicted and how long that takes, and what a reading or a bundle counts as in a
  quota.
- When memory counts as short, that a client who's refused for it is told (6), and what size a
  write is recorded as.

The tests compare the broker with a slow model, with plenty of room and with little. They also race
clients on a simulated network, and run the built program with the largest reading, the most
subscribers, both default quotas full, and too little memory for them, and through the largest
releases and catch-ups. They draw crowds of instruments that fit in memory, and crowds that don't.
The speeds above are only checked against a limit of 10 seconds, on an announcement and on those two
runs of readings.

## The code
In src/, `timeline` places readings, and `holding` keeps those that can't be placed yet. `ranking`
finds whose to evict, and `evictions` remembers them. `subscription` gathers one subscriber's
bundles, and `batch` and `names` let it do that without copying readings or names. `history` keeps
the latest shots, and `catch_up` gives them to a new subscription. `subscribers` and `broker` join
those into the shared state. `lines` takes lines from a connection, `protocol` parses and writes
them, `talk` serves a connection, and `memory` makes room when the process is short of it.
