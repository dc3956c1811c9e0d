# Experiment Shot Bundler

This is a broker for an experiment that runs in numbered cycles, called **shots**, and whose
instruments report at very different speeds. A sequencer tells the broker over TCP when each shot
begins and ends. Instruments publish **readings**, each with a shot number or a timestamp, and the
broker places each one in its shot. It **holds** a reading until it knows which shot that is.

A physicist subscribes to some instruments, and gets one **bundle** of their readings for each shot.
It's sent as soon as the required instruments have reported, or with the missing ones named when the
physicist's waiting limit runs out. Readings that come later are sent as **supplements**. The latest
shots are kept, so that a subscriber can **catch up** on them.

## Try it
You need two terminals. In the first, build the broker and leave it running. Ctrl-C stops it.

    stet build
    tmp/main --listen 127.0.0.1:7400

Once it says that it's listening, paste this into bash in the second terminal. It subscribes on one
connection, and runs two shots on another.

```bash
exec 3<>/dev/tcp/127.0.0.1/7400 4<>/dev/tcp/127.0.0.1/7400
echo 'subscribe wait 1s require laser,probe optional camera' >&3
read -r reply <&3
cat >&4 <<END
begin 1 1000
publish laser shot 1 3.1 mW
publish probe time 1500 4.2 K
begin 2 2000
publish camera shot 1 frame-001.png
publish laser shot 2 3.0 mW
END
head -n 6 <&3
```
```
bundle 1 2 complete
reading 1 laser - 3.1 mW
reading 1 probe 1500 4.2 K
supplement 1 camera - frame-001.png
bundle 2 1 incomplete probe
reading 2 laser - 3.0 mW
```

The probe's timestamp falls between the two `begin` lines, so it completes shot 1. The camera
reports after that bundle has gone, so its reading is a supplement. The probe never reports in
shot 2, so that bundle comes after a second, without it. The other examples on this page follow on
from this one, in order, with the same broker.

Know two things before you rely on it:
- **It has no sign-in.** Anyone who can reach the port may announce, publish and subscribe, so run
  it on a network that you trust.
- **It keeps everything in memory.** A restart forgets every shot, and nothing tells a subscriber
  so. A catch-up then looks as if those shots had never run.

The rest of this page gives [the protocol](#the-protocol), [what to set](#what-to-set),
[the fixed limits](#fixed-limits), [what happens when room runs out](#when-room-runs-out),
[the speed](#speed), [what's proved](#whats-proved) and [what's only tested](#whats-only-tested).

## The protocol
Each message is a line of UTF-8, ended by LF or CR LF. Each command gets one reply, in order, and a
client has to read them. The commands `begin`, `end` and `abort` are called announcements.

| Command | Reply |
|-|-|
| `begin SHOT TIME`, `end SHOT TIME`, `abort SHOT TIME` | `ok`, or `error` and then `out_of_order`, `already_announced` or `unknown_shot` |
| `publish NAME shot SHOT PAYLOAD`, `publish NAME time TIME PAYLOAD` | `placed SHOT`, `held` (its shot isn't known yet), `error no_shot` or `error full` |
| `subscribe wait LIMIT require NAME,… optional NAME,…`, where either list may be left out | `subscribed` |
| The same, and then `from FIRST` or `from FIRST to LAST` | `subscribed` and a catch-up, or `bye too_far_behind` |
| `status` | `shot SHOT subscribers N held N no_shot N evicted N`, with the latest shot or `-` |

- SHOT, FIRST, LAST and TIME are whole numbers from 0 to 2^63 − 1, and LAST can't be below FIRST. A
  TIME is in nanoseconds on the experiment's clock, and is never compared with the broker's. A LIMIT
  looks like `250ms`, `30s` or `5m`.
- A NAME has 1 to 64 letters, digits or `_-./:`. A PAYLOAD is the rest of the line, and is passed on
  unchanged. It may have no ASCII control character below space but tab, so encode binary data.

### Sending readings
**Closing a connection with replies unread can lose readings,** since that resets it, and the broker
never sees the rest of what was sent. A few lines may well arrive where a thousand don't. To send a
file of commands, each ended by LF, read a reply for each while it's being sent, and only then close:

```bash
cat > readings.txt <<END
publish gauge shot 1 2e-9 mbar
publish gauge shot 2 3e-9 mbar
END
exec 7<>/dev/tcp/127.0.0.1/7400
cat readings.txt >&7 &
head -n "$(wc -l < readings.txt)" <&7
exec 7>&-
```
```
placed 1
placed 2
```

Each reply answers the same line of readings.txt.

### Announcing shots
Shots rise in number and in time. One covers the times from its `begin` up to, but not including,
its `end`. If it has no `end`, the `begin` of the very next number ends it. It's safe to repeat an
announcement.

A timestamp is held until its shot's end is known. So either announce the end ahead of time, or have
subscribers wait longer than a shot lasts. Otherwise they get every timestamp as a supplement.

### Aborting a shot
To abort a shot, say when it really ended. It then covers the times up to, but not including, that
TIME, and the next shot may begin there. Its bundles, waiting limits and catch-ups go on as before,
and so do readings that give its number. Here shot 3 is planned to last until 4000, but the plasma
is lost at 3300:

```bash
exec 6<>/dev/tcp/127.0.0.1/7400
cat >&6 <<END
begin 3 3000
end 3 4000
abort 3 3300
begin 4 3400
end 4 4400
END
head -n 5 <&6
```

Each gets `ok`. Any remembered shot can be aborted, and again at an earlier TIME. If it has no end
yet, `abort` does just what `end` does. A refused one changes nothing, and gets:
- `unknown_shot` if the shot isn't remembered.
- `already_announced` if TIME is past its end.
- `out_of_order` otherwise, as when TIME isn't after its `begin`. That includes **when a timestamp
  at or after TIME has already been placed in the shot,** or counted as lost in it, since neither
  can be taken back.

So send `abort` promptly and check its reply. If it's refused over a timestamp, try a later TIME,
and begin the next shot no sooner than the one that's accepted. An end that's announced ahead of
time brings two risks:
- **A late `abort` lets a bundle mix two real shots.** Until one is accepted, timestamps from the
  next real shot are placed in the old one, and subscribers are never warned.
- **One instrument whose clock is ahead can block every `abort`,** even if nobody subscribes to it.
  The reply names neither that instrument nor a TIME that would do.

### Subscribing
A subscription starts with the next shot unless it has a `from`, and ends if its connection closes,
even by half. Its limit runs from when the broker first hears each `begin`. Its connection takes no
more commands, and receives these lines, where TIME is `-` for a reading that gave a shot number:

| Line | Meaning |
|-|-|
| `bundle SHOT COUNT complete` | COUNT `reading` lines follow |
| `bundle SHOT COUNT incomplete NAME,…` | The same, without those required instruments |
| `reading SHOT NAME TIME PAYLOAD` | A reading in that bundle |
| `supplement SHOT NAME TIME PAYLOAD` | A reading that was placed after its shot's bundle was sent |
| `lost SHOT NAME` | A reading that you would have got was evicted while it was held |
| `gone SHOT` | This shot and all before it are no longer kept, and you get nothing for them |

A held reading is evicted, or dropped, when the room for held readings is full. The `lost` lines are
sent at the announcement that would have placed it, one for each shot and name. A shot's are sorted
by name, and come before any bundle or supplement with a reading that the announcement places in
that shot. A lost reading doesn't count as its instrument reporting, and a bundle that follows may
still say `complete`.

### Catching up
A subscription with `from` covers exactly the shots from FIRST to any LAST, past or to come, and
starts with a catch-up. Neither number need be announced. If the highest dropped shot is FIRST or
above, `gone` names it. Each kept shot follows in rising order, as its `lost` lines and then a
bundle with all of your readings so far, however late they came. A bundle that lacks a required
instrument and is still within its limit waits like any other.

With `to`, you get `bye done` once a shot numbered LAST or above has begun and none of your bundles
is waiting. Later readings aren't sent, which includes those that were still held.

**To resume** after a lost connection, subscribe from the lowest shot whose bundle you don't have
whole, here 2. Bundles can come out of order, so you may get some again, and each replaces what you
had for its shot. Start earlier to pick up supplements that you missed.

```bash
exec 3<>/dev/tcp/127.0.0.1/7400
echo 'subscribe wait 1s require laser,probe optional camera from 2' >&3
head -n 3 <&3
```
```
subscribed
bundle 2 1 incomplete probe
reading 2 laser - 3.0 mW
```

**To fetch one shot,** give its number twice:

```bash
exec 5<>/dev/tcp/127.0.0.1/7400
echo 'subscribe wait 0s require laser,probe optional camera from 1 to 1' >&5
cat <&5
```
```
subscribed
bundle 1 3 complete
reading 1 laser - 3.1 mW
reading 1 probe 1500 4.2 K
reading 1 camera - frame-001.png
bye done
```

### How a connection ends
When the broker closes a connection, it sends `bye` and a reason, if the client is still reading:
`bad_command`, `too_long`, `timed_out` (a minute's silence within a line), `too_far_behind`, `full`,
`done` or `shutting_down`. A client that takes none of its output for a minute is reset, with no
`bye`. **So is a very slow reader, even if it never stops,** because the broker only sees its
progress in steps of up to about 360 KB. Read well over that much a minute while output is waiting.

SIGTERM or Ctrl-C starts a shutdown, which ends every waiting limit. After what's already queued,
each unfinished bundle is sent as `incomplete`, in shot order, and then the `bye`. Readings that are
still held aren't placed or named. A subscriber has about 3 seconds to take it all, and is reset if
it needs longer, even if it's still reading.

## What to set
| Setting | Default | What it gives |
|-|-|-|
| `--listen` | None, so it's required | The address and port that clients connect to |
| `--hold-mib` | 128 | The room for held readings |
| `--backlog-mib` | 256 | The room for each subscriber's backlog of unfinished and unsent messages |
| `--history-mib` | 128 | The room for kept shots, or 0 to keep none |
| The variable `STET_MEMORY`, as in `STET_MEMORY=2G` | The container's or the machine's memory | The memory limit |

- In each room, a reading counts as 1 KiB more than its payload. A bundle counts as at least 1 KiB,
  and a kept shot and each of its lost names as 1 KiB.
- If `--hold-mib` is over 35% of the memory limit, it's lowered to that, and the log says so.
- A whole catch-up has to fit in `--backlog-mib`.
- **Make `--history-mib` larger than your busiest shot.** One that doesn't fit pushes out every
  earlier shot, and is then dropped too. About 131,000 tiny readings do that to the default room.
- **About one of the largest readings can arrive at once for each 6.5 MiB of the memory limit, less
  three.** That's 21 under 160M, 36 under 256M and 155 under 1G. Held readings, subscriptions and
  connections (about 20 KB each) take from the same memory. Any more get `error full`, and can be
  sent again.

The broker exits with 2 for a missing or bad option, and with 1 if it can't listen.

## Fixed limits
- A payload has at most 4 MiB.
- There may be 500 subscribers, each with up to 1,000 instruments.
- However large their rooms are, at most 2,097,152 readings are held and 100,000 shots are kept.
- The boundaries of at least the last 100,000 shots are remembered, whether or not those shots are
  kept. A reading of a forgotten one gets `error no_shot`.

## When room runs out
**When the room for held readings is full,** the instrument that holds the most loses its oldest,
which `status` counts as `evicted`. Evicted readings are recorded until their shot is known, in at
most 2,000 entries for timestamps and 2,000 for shot numbers. Up to there, `lost` is exact.

**Beyond that, there may be too many `lost` lines, but never too few.** The entries that are closest
together are joined into ranges, until at most 1,000 are left. A range gives a line for every shot
that it touches until the shots have passed it, and may give it again if an `end` is repeated. Only
one instrument's entries are joined, unless the list has over 500 instruments. A range that mixes
them then stands for every instrument, so `lost` can name one that lost nothing.

**When a subscriber's backlog outgrows its room,** the subscriber is ended with `bye too_far_behind`.
The messages that are already being written to it, called its write, aren't part of its backlog.

**When the kept shots don't fit,** the lowest is dropped whole and for good, even if it's still
under way. Subscriptions that already cover it lose nothing.

**Memory is short** at about 70% of the limit, counting the connections and the lines that are
arriving. The broker then takes these steps, until there's room:
1. It drops kept shots. That starts about 20 MiB sooner.
2. It ends the subscriber with the largest backlog or write. For a backlog, that subscriber gets
   `bye too_far_behind`, and for a write it's reset.
3. A reading gets `error full`, and is neither placed nor held. A subscription gets `bye full`, and
   so does a new connection if memory is shorter still.

Even turning a client away takes some memory. When 3,500 connected within a second to a broker that
was already full, up to 3% of them were reset with no reply.

**A large catch-up** gets `bye full` if it would bring memory near to short, and nothing is given up
for it. So try again later, or ask for it in parts. One of up to 240 bundles and 240 readings is
only refused for memory if any subscription would be. Only the readings that you chose count.

## Speed
The broker runs on one core, where these times were measured:
- It passed over a million small readings a second to one subscriber.
- Subscribers share their readings, so sending 130,000 to all 500 took 30 MB and about 4 seconds.
- A million readings into a full room for held ones took under 2 seconds, with 10 names or a million.
- So did 50,000 that completed bundles for 20 subscribers, from among 100,000 waiting. In random
  order they took under 3 seconds.
- **Held readings slow every `begin` and `end`,** since each passes over all of them, and those for
  a far-off time never age out. With the default room full of them, each took 5 ms.
- The slowest announcement tried, over 2,097,152 readings that each had their own name, held up
  other clients for 1.4 seconds.

## What's proved
`stet prove` shows that the statements below hold for every input. The proofs follow a command from
when it has been parsed to when its messages are handed to a subscriber's connection. They take the
accepted announcements as the truth about each shot, so they can't help if an `abort` comes too
late. They also assume that memory doesn't run out. The numbers in brackets are those of the rules
in NOTES.md that each group bears on, and the next section has the rest of each rule.

**Shots (1 and 8)**
- A shot starts at its announced `begin`, and only ends at its own `end` or `abort`, or the next
  number's `begin`. Once it has an end it never gets longer, and no two remembered shots overlap.
- A `begin` or an `end` is accepted exactly when it fits with the remembered shots. An `abort` is
  only accepted if it fits.
- A refused announcement changes nothing.
- An accepted `abort` ends its shot at its TIME. If the shot already had an end, no subscription or
  kept shot changes.
- A reading is placed exactly when its number or timestamp puts it in a remembered shot, and there's
  only ever one such shot. No later announcement leaves it outside that shot.
- A reading is only dropped as `no_shot` when no later announcement could place it.
- Only the oldest shots are forgotten, and never any of the last 100,000.

**Bundles (1 to 4)**
- A bundle holds only readings that were placed in its shot.
- A subscription has exactly one bundle for each of its shots that begins while it lasts.
  Supplements come after that bundle, and queued messages keep their order.
- A bundle only waits while it lacks a required instrument. An incomplete one is never sent before
  its waiting limit or a shutdown, and names exactly the required instruments that it lacks.
- A subscription's timer is never due later than a waiting limit, and when it fires, every overdue
  bundle is queued.
- A write to a subscriber goes out at most 64 KiB at a time, and other clients get a turn between
  those pieces.

**Readings (2)**
- Each published reading that isn't refused as `full` has been placed, is still held, or is counted
  in `status` as `no_shot` or `evicted`. None is placed twice.
- An announcement places every held reading that it gives a shot, and keeps every one that it leaves
  undecided.
- Until it's finished or cut off, a subscription gets each placed reading of its shots and
  instruments exactly once, in a bundle or as a supplement, and gets no other. That includes every
  reading that's answered with `placed`. Its connection is handed all that has been queued.

**Evicted readings (2)**
- An evicted reading is recorded for as long as a later announcement could place it.
- After the announcement that would have placed it, each unfinished subscription that would have
  got it has had a `lost` line queued for that shot and instrument.
- No later `abort` leaves it outside that shot.

**Kept shots (2 and part of 5)**
- Each shot above the highest dropped one is kept, with all of its placed readings and lost names.
  A dropped shot is never kept again, and those that are kept fit in `--history-mib`.
- A subscription with `from` has exactly one bundle for each announced shot in its range that hadn't
  been dropped when it subscribed, and for no other. It gets `gone` with the highest dropped shot
  exactly when that's FIRST or above. What's proved above of bundles, readings and losses holds for
  its shots too, including what was placed or lost before it subscribed.
- A subscription with `to` only stops gathering readings once a shot numbered LAST or above has
  begun and none of its bundles is waiting.
- In making room in memory, the broker drops every kept shot before it cuts off a subscriber or
  reports that there's none. A line is only dropped as it arrives after such a report.

**Rooms and memory (part of 5)**
- The held readings always fit in their room, and a refused one evicts none. Unless memory is short,
  one that fits is held without evicting any, and one is refused exactly when NOTES.md says.
- A shot or a reading cuts a subscription off exactly when its own waiting and queued messages go
  over `--backlog-mib`.
- Otherwise a subscriber is only ended as too far behind when memory has just been found short and
  its backlog is the largest, and over 64 KiB. One is only reset to make room when memory is short
  and its write is the largest of those recorded as under way.
- Holding, evicting and releasing readings can't panic, and eviction always ends. Apart from the
  bounds below, no index or sum in the shots or subscriptions can panic either.

A few bounds are checked at run time and not proved, and a failure could end the broker. The counts
of lost readings and of subscriptions, the size of a write and a catch-up's estimated memory have to
stay below 2^63, and the number of a subscriber's waiting bundles below 2^48.

## What's only tested
`stet test --scripts` runs the tests. Nothing in this section is proved.
- **Connections.** The tests cover parsing commands, writing replies and messages as lines, reading
  the clock, running timers and timeouts, which `bye` is sent and when, and what a shutdown
  sends (7). They also cover the options and the exit codes.
- **Shots.** They check which error a refused announcement gets, that no `abort` is refused over a
  timestamp that its shot never had, and the time and memory that an announcement takes (5).
- **Bundles.** They check the order of readings, and that one placed after the waiting limit is
  never put in the bundle (4).
- **Evicted readings.** They check which reading is evicted, how long that takes, and the limit on
  the record's size. They check that a `lost` line comes ahead of the readings (2), that it's sent
  again for a later loss in the same shot, and that no others are sent.
- **Kept shots.** They check that no shot is dropped sooner than it has to be, the limit of 100,000,
  the order of a catch-up, the time that a past shot's limit counts from, and which catch-ups are
  refused.
- **Memory.** They check when memory counts as short, that room is made whenever it's needed, that
  large backlogs go before anyone is refused (5), how much a catch-up takes (5), and that a client
  who's refused is told (6). They also check what size a reading, a bundle or a write counts as.
- **Speed.** Only three of the times above are checked, and only against a limit of 10 seconds. They
  are the slowest announcement, the readings into a full room and those that complete bundles.

The tests compare the broker with a slow model, with plenty of room and with little. They also race
clients on a simulated network, and run the built program with the largest reading, the most
subscribers, the default rooms full, and too little memory for them, and through the largest
releases and catch-ups. They draw crowds of instruments that fit in memory, and crowds that don't.

## The code
| In src/ | What it does |
|-|-|
| `main` | Reads the options and starts listening |
| `talk`, `lines`, `protocol` | Serve a connection, take lines from it, and parse and write those |
| `memory`, `large_writes` | Make room when memory is short, and track the writes that can be given up |
| `broker`, `subscribers` | Join the modules below into the state that all connections share |
| `reading`, `timeline` | Describe a reading, and place it in its shot |
| `holding`, `evictions` | Decide which readings to hold and to evict, and remember the evicted ones |
| `queues`, `ranking` | Keep each instrument's held readings, and find who has the most |
| `request`, `bundle`, `message`, `subscription` | Gather what one subscriber asked for into bundles, and queue its messages |
| `batch`, `names` | Let subscribers share readings and names without copying them |
| `history`, `catch_up` | Keep the latest shots, and give them to a new subscription |

A module's own tests are beside it. Those in src/scenes/ run the whole broker on a simulated network,
and the scripts in test/ run the built program.
