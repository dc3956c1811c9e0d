// These tests run the real main on a simulated network and clock.
import runtime
import tasks
import server/scenarios { checkpoint, close, send_sigterm, wait, write_bytes }

with scenarios

const small_rooms: [Str] = ["--hold-mib", "1", "--backlog-mib", "1"]

// Two of these fit in a room of 1 MiB, and three don't.
const frame: Text = "x".repeat(400_000)

fn with_server(options: [Str] = small_rooms, scenario: fn()) {
  scenarios.run(main, settings: ["--listen", "127.0.0.1:8090"] + options, scenario)
}

// Sends text on the named connection, which stays open, and returns what arrives. It takes about
// 100 ms.
fn send(connection: Str, text: Str) -> Text {
  write_bytes(connection, text, 100ms).bytes().utf8_lossy()
}

fn receive(connection: Str) -> Text { send(connection, "") }

// Signals a shutdown, and only reads the feed once this much of it has passed.
fn receive_in_shutdown(connection: Str, after: Duration) -> Text {
  (_, received) = tasks.all(
    () => send_sigterm(),
    () => {
      _ = tasks.sleep(after)
      receive(connection)
    },
  )
  received
}

test "clients share the shots, and a refused announcement leaves the connection open" {
  with_server(() => {
    expect send("timing", "begin 1 100\nend 1 200\n") == "ok\nok\n"
    expect send("spare", "begin 1 100\nbegin 1 101\n") == "ok\nerror already_announced\n"
    expect send("spare", "begin 2 150\nend 2 300\n") == "error out_of_order\nerror unknown_shot\n"
    wait(1h, jumps: 4)
    expect send("timing", "begin 2 200\r\n") == "ok\n"
  })
}

test "a bad line closes the connection" {
  with_server(() => {
    reply = write_bytes("timing", "hello\nbegin 1 100\n", 1s)
    expect reply.bytes() == "bye bad_command\n"
    expect reply.is_closed()
  })
}

test "a shutdown doesn't wait for an idle client" {
  with_server(() => {
    expect send("timing", "begin 1 100\n") == "ok\n"
    since = checkpoint()
    send_sigterm()
    expect since.exit_codes() == [0]
    expect checkpoint().at - since.at < 1000
    expect receive("timing") == "bye shutting_down\n"
  })
}

fn subscribe(connection: Str, terms: Str) {
  expect send(connection, "subscribe {terms}\n") == "subscribed\n"
}

test "each physicist gets their own set, and a slow instrument delays only those who require it" {
  with_server(() => {
    subscribe("ada", "wait 30s require laser,probe optional camera")
    subscribe("bo", "wait 30s require camera")
    expect send("timing", "begin 7 100\nend 7 200\n") == "ok\nok\n"
    expect send("laser", "publish laser shot 7 3.1 mW\n") == "placed 7\n"
    expect receive("ada") == ""

    expect send("probe", "publish probe time 150 4.2 K\n") == "placed 7\n"
    expect receive("ada")
      == "bundle 7 2 complete\nreading 7 laser - 3.1 mW\nreading 7 probe 150 4.2 K\n"
    expect receive("bo") == ""

    expect send("camera", "publish camera shot 7 frame\n") == "placed 7\n"
    expect receive("ada") == "supplement 7 camera - frame\n"
    expect receive("bo") == "bundle 7 1 complete\nreading 7 camera - frame\n"
  })
}

test "an incomplete bundle comes when the time runs out, and a repeated begin brings no second" {
  with_server(() => {
    subscribe("ada", "wait 10s require probe,laser,camera optional gauge")
    expect send("timing", "begin 1 100\npublish laser shot 1 on\n") == "ok\nplaced 1\n"
    wait(9700ms)
    expect receive("ada") == ""
    wait(100ms)
    expect receive("ada") == "bundle 1 1 incomplete camera,probe\nreading 1 laser - on\n"

    expect send("timing", "begin 1 100\npublish probe shot 1 cold\n") == "ok\nplaced 1\n"
    wait(20s)
    expect receive("ada") == "supplement 1 probe - cold\n"
  })
}

test "a reading that fits no shot is refused" {
  with_server(() => {
    expect send("timing", "begin 2 100\nend 2 150\nbegin 4 200\n") == "ok\nok\nok\n"
    stamp = each("shot 1", "shot 3", "time 99", "time 150")
    expect send("probe", "publish probe {stamp} x\n") == "error no_shot\n"
  })
}

test "a subscriber that sends anything more is disconnected, and a shutdown tells the others" {
  with_server(() => {
    subscribe("ada", "wait 1h require probe")
    subscribe("bo", "wait 1h require probe")
    expect send("bo", "begin 1 100\n") == "bye bad_command\n"
    expect send("timing", "begin 1 200\n") == "ok\n"

    since = checkpoint()
    send_sigterm()
    expect since.exit_codes() == [0]
    expect receive("ada") == "bundle 1 0 incomplete probe\nbye shutting_down\n"
  })
}

test "a timestamp waits for a late boundary, and then goes to the right side of it" {
  with_server(() => {
    subscribe("ada", "wait 1m require probe")
    expect send("timing", "begin 1 100\n") == "ok\n"
    expect send("probe", "publish probe time 200 new\npublish probe time 199 old\n")
      == "held\nheld\n"
    expect receive("ada") == ""

    expect send("timing", "begin 2 200\n") == "ok\n"
    expect receive("ada") == "bundle 1 1 complete\nreading 1 probe 199 old\n"
    expect send("timing", "end 2 300\n") == "ok\n"
    expect receive("ada") == "bundle 2 1 complete\nreading 2 probe 200 new\n"
  })
}

test "a timestamp from a shot whose announcement was lost isn't put in the shot before" {
  with_server(() => {
    subscribe("ada", "wait 1m require probe")
    expect send("timing", "begin 1 100\n") == "ok\n"
    _ = send("probe", "publish probe time 150 first\npublish probe time 250 second\n")
    expect send("timing", "begin 3 300\nstatus\n")
      == "ok\nshot 3 subscribers 1 held 2 no_shot 0 evicted 0\n"
    expect receive("ada") == ""

    expect send("timing", "end 1 200\nstatus\n")
      == "ok\nshot 3 subscribers 1 held 0 no_shot 1 evicted 0\n"
    expect receive("ada") == "bundle 1 1 complete\nreading 1 probe 150 first\n"
  })
}

test "readings that beat their shot's announcement are all in its bundle" {
  with_server(() => {
    subscribe("ada", "wait 0s require laser optional gauge")
    expect send("lab", "publish laser shot 5 on\npublish gauge shot 5 low\n") == "held\nheld\n"
    expect send("timing", "begin 5 100\n") == "ok\n"
    expect receive("ada") == "bundle 5 2 complete\nreading 5 laser - on\nreading 5 gauge - low\n"
  })
}

test "closing the connection ends a subscription" {
  with_server(() => {
    subscribe("ada", "wait 1m require probe")
    expect send("lab", "status\n") == "shot - subscribers 1 held 0 no_shot 0 evicted 0\n"
    close("ada")
    wait(100ms)
    expect send("lab", "status\n") == "shot - subscribers 0 held 0 no_shot 0 evicted 0\n"
  })
}

test "announcers and instruments that race give each subscriber the same one bundle" {
  with_server(() => {
    subscribe("ada", "wait 1m require laser,probe")
    subscribe("bo", "wait 1m require laser,probe")
    inputs = [
      "begin 1 100\nend 1 200\n",
      "begin 1 100\nend 1 200\n",
      "publish laser shot 1 on\n",
      "publish probe time 150 cold\npublish probe time 200 next\n",
    ]
    _ = simulate(only: [], () => tasks.map_index(4, n => send("client-{n}", inputs[n])))

    received = receive("ada")
    expect received == receive("bo")
    expect received.starts_with("bundle 1 2 complete\n")
    expect received.lines()[1..].sorted() == ["reading 1 laser - on", "reading 1 probe 150 cold"]
  })
}

test "an instrument whose clock is far ahead can't push out another's held reading" {
  with_server(() => {
    subscribe("ada", "wait 1m require probe")
    expect send("probe", "publish probe time 150 cold\n") == "held\n"
    for _ in 0..5 {
      expect send("camera", "publish camera time 9000000 {frame}\n") == "held\n"
    }

    expect send("camera", "publish camera shot 1 {"x".repeat(1 << 20)}\n") == "error full\n"

    expect send("timing", "begin 1 100\nend 1 200\n") == "ok\nok\n"
    expect receive("ada") == "bundle 1 1 complete\nreading 1 probe 150 cold\n"
    expect send("timing", "status\n") == "shot 1 subscribers 1 held 2 no_shot 0 evicted 3\n"
  })
}

test "a subscriber that stops reading delays nobody, and is cut off with no gap" {
  with_server(() => {
    subscribe("stalled", "wait 1m require camera")
    subscribe("ada", "wait 1m require camera")
    var expected = List<Text>()
    for shot in 1..=6 {
      input = "begin {shot} {shot}\npublish camera shot {shot} {frame}\n"
      expect send("lab", input) == "ok\nplaced {shot}\n"
      expected.push("bundle {shot} 1 complete\nreading {shot} camera - {frame}\n")
      expect receive("ada") == expected[shot - 1]
    }

    expect receive("stalled") == "{expected[0]}bye too_far_behind\n"
  })
}

test "a subscriber whose unfinished bundles outgrow its backlog is told at once" {
  with_server(() => {
    subscribe("ada", "wait 1h require dead optional camera")
    expect send("timing", "begin 1 100\n") == "ok\n"
    for _ in 0..3 {
      expect send("camera", "publish camera shot 1 {frame}\n") == "placed 1\n"
    }

    expect receive("ada") == "bye too_far_behind\n"
  })
}

test "a subscriber is cut off when shots go on and all of its instruments are silent" {
  with_server(() => {
    // A bundle that waits for one instrument counts as 1,152 bytes, so 910 fit in the backlog.
    subscribe("ada", "wait 1h require dead")
    shots = List.filled_by(910, shot => "begin {shot} {shot}\n").join("")
    expect send("timing", shots) == "ok\n".repeat(910)
    expect receive("ada") == ""

    expect send("timing", "begin 910 910\n") == "ok\n"
    expect receive("ada") == "bye too_far_behind\n"
    expect send("timing", "status\n") == "shot 910 subscribers 0 held 0 no_shot 0 evicted 0\n"
  })
}

test "a subscriber and an instrument may be silent for a day" {
  with_server(() => {
    subscribe("ada", "wait 2d require probe")
    expect receive("probe") == ""
    wait(24h, jumps: 4)
    expect send("timing", "begin 1 100\n") == "ok\n"
    wait(24h, jumps: 4)
    expect send("probe", "publish probe shot 1 cold\n") == "placed 1\n"
    expect receive("ada") == "bundle 1 1 complete\nreading 1 probe - cold\n"
  })
}

test "a client may pause within a line for a minute, and no longer" {
  with_server(() => {
    expect send("slow", "begin 1") == "" and send("stuck", "begin 2") == ""
    wait(59s)
    expect send("slow", " 100\n") == "ok\n"
    expect receive("stuck") == ""

    wait(1s)
    reply = write_bytes("stuck", "", 100ms)
    expect reply.bytes() == "bye timed_out\n" and reply.is_closed()
    expect send("slow", "status\n") == "shot 1 subscribers 0 held 0 no_shot 0 evicted 0\n"
  })
}

test "a subscriber that takes none of its output for a minute is dropped" {
  with_server(() => {
    subscribe("stalled", "wait 1h require camera")
    expect send("lab", "begin 1 100\npublish camera shot 1 {frame}\n") == "ok\nplaced 1\n"
    wait(59s)
    expect send("lab", "status\n") == "shot 1 subscribers 1 held 0 no_shot 0 evicted 0\n"
    wait(2s)
    expect send("lab", "status\n") == "shot 1 subscribers 0 held 0 no_shot 0 evicted 0\n"
  })
}

// The three commands that can place a reading in shot 1, each after what has to be sent first.
const placings = [
  ("end 1 200\n", "publish probe time 150 cold\n"),
  ("publish probe time 150 cold\n", "end 1 200\n"),
  ("publish probe time 150 cold\n", "begin 2 200\n"),
]

test "a reading that's placed just before the limit is in the bundle" {
  (first, placing) = each(placings)
  with_server(() => {
    subscribe("ada", "wait 10s require probe")
    _ = send("lab", "begin 1 100\n{first}")
    wait(9800ms)
    _ = send("lab", placing)
    expect receive("ada") == "bundle 1 1 complete\nreading 1 probe 150 cold\n"
  })
}

test "one that's placed just after it is a supplement, even if the feed is too busy to notice" {
  (first, placing) = each(placings)
  with_server(() => {
    subscribe("ada", "wait 10s require probe")
    _ = send("lab", "begin 0 0\npublish probe shot 0 {frame}\n")
    _ = send("lab", "begin 1 100\n{first}")
    wait(10s)
    _ = send("lab", placing)
    expect receive("ada").lines()[2..]
      == ["bundle 1 0 incomplete probe", "supplement 1 probe 150 cold"]
  })
}

test "each of several waiting bundles comes at its own limit" {
  with_server(() => {
    subscribe("ada", "wait 10s require probe")
    for shot in 1..=3 {
      expect send("timing", "begin {shot} {shot}\n") == "ok\n"
      wait(300ms)
    }

    wait(8700ms)
    for shot in 1..=3 {
      expect write_bytes("ada", "", 200ms).bytes() == "bundle {shot} 0 incomplete probe\n"
      wait(200ms)
    }
  })
}

test "hundreds of messages that are ready together all arrive, in order" {
  with_server(() => {
    subscribe("ada", "wait 1m optional gauge")
    expect send("timing", "begin 1 0\n") == "ok\n"
    readings = List.filled_by(900, n => "gauge time {n} {"x".repeat(100)}\n")
    expect send("gauge", readings.map(line => "publish {line}").join("")) == "held\n".repeat(900)
    expect receive("ada") == "bundle 1 0 complete\n"

    expect send("timing", "end 1 900\n") == "ok\n"
    expect receive("ada")
      == readings.map(line => "supplement 1 {line.replace(" time", "")}").join("")
  })
}

test "a shutdown lets a bundle that's being written arrive whole" {
  with_server(() => {
    subscribe("ada", "wait 1m require camera")
    _ = send("lab", "begin 1 100\npublish camera shot 1 {frame}\n")
    received = receive_in_shutdown("ada", after: 500ms)
    expect received == "bundle 1 1 complete\nreading 1 camera - {frame}\nbye shutting_down\n"
  })
}

test "a shutdown sends the finished bundles that are queued behind it, too" {
  with_server(() => {
    subscribe("ada", "wait 1m require camera")
    _ = send("lab", "begin 1 100\npublish camera shot 1 {frame}\n")
    expect send("lab", "begin 2 200\npublish camera shot 2 last\n") == "ok\nplaced 2\n"
    received = receive_in_shutdown("ada", after: 500ms)
    expect received.lines()[2..]
      == ["bundle 2 1 complete", "reading 2 camera - last", "bye shutting_down"]
  })
}

test "whenever a shutdown comes, each reply of `ok` or `placed` has had its effect on the feed" {
  exchanges = [
    ("begin 2 200\n", "ok", "bundle 2 0 complete"),
    ("publish camera shot 2 a\n", "placed 2", "supplement 2 camera - a"),
    ("publish camera shot 1 b\n", "placed 1", "supplement 1 camera - b"),
  ]
  commands = exchanges.map(exchange => exchange.0).join("")
  sent_early = each(0, 5, 12, 20, 36, commands.size)  // in bytes, so a line may be cut in two
  is_feed_busy = each(false, true)
  delay = each(0s, 200ms)
  with_server(() => {
    subscribe("ada", "wait 1m optional camera")
    _ = send("lab", "begin 1 100\npublish camera shot 1 {frame}\n")
    var received = if is_feed_busy { "" } else { receive("ada") }
    early_replies = send("lab", commands[..sent_early])
    (rest, late_replies) = simulate(
      only: [],
      () => tasks.all(
        () => receive_in_shutdown("ada", after: 500ms),
        () => {
          _ = tasks.sleep(delay)
          send("lab", commands[sent_early..])
        },
      ),
    )

    received.add(rest)
    replies = early_replies + late_replies
    answered = exchanges.filter(exchange => replies.lines().has(exchange.1))
    expect answered.size >= commands[..sent_early].count("\n")
    expect received.lines()[2..] == answered.map(exchange => exchange.2) + ["bye shutting_down"]
  })
}

test "subscribers that come and go during a shot each get all of it or none" {
  with_server(() => {
    subscribe("ada", "wait 1m require probe")
    subscribe("leaver", "wait 1m require probe")
    inputs = [
      ("bo", "subscribe wait 1m require probe\n"),
      ("leaver", "status\n"),
      ("timing", "begin 1 100\n"),
      ("probe", "publish probe shot 1 cold\n"),
    ]
    replies = simulate(only: [], () => tasks.map(inputs, ((name, text)) => send(name, text)))

    bundle = "bundle 1 1 complete\nreading 1 probe - cold\n"
    expect receive("ada") == bundle
    expect ["subscribed\n", "subscribed\n{bundle}"].has(replies[0] + receive("bo"))
    expect ["bye bad_command\n", "{bundle}bye bad_command\n"].has(replies[1])
    expect send("timing", "status\n") == "shot 1 subscribers 2 held 0 no_shot 0 evicted 0\n"
  })
}

fn hold_frames(instrument: Str, stamps: [Str]) {
  for stamp in stamps {
    expect send("lab", "publish {instrument} {stamp} {frame}\n") == "held\n"
  }
}

fn receive_lines(connection: Str) -> List<Text> { short_lines(receive(connection)) }

// Each frame is written as F.
fn short_lines(text: Str) -> List<Text> {
  text.lines()
    .map(line => if line.size > frame.size { "{line.trim_suffix(frame)}F" } else { "{line}" })
}

test "each subscriber that would have got an evicted reading is told, ahead of its bundle" {
  with_server(() => {
    subscribe("a", "wait 5m require camera")
    subscribe("b", "wait 5m require laser optional camera")
    subscribe("c", "wait 5m require laser")
    expect send("lab", "begin 1 0\n") == "ok\n"
    subscribe("d", "wait 5m require camera")
    hold_frames("camera", ["time 10", "time 20", "time 30"])
    expect send("lab", "end 1 100\n") == "ok\n"
    expect receive_lines("a")
      == ["lost 1 camera", "bundle 1 2 complete", "reading 1 camera 20 F", "reading 1 camera 30 F"]
    expect receive("b") == "lost 1 camera\n"
    expect send("lab", "status\n") == "shot 1 subscribers 4 held 0 no_shot 0 evicted 1\n"

    expect send("lab", "end 1 100\nbegin 1 0\nbegin 2 100\n") == "ok\nok\nok\n"
    for name in ["a", "b", "c", "d"] { expect receive(name) == "" }
  })
}

test "a lost reading is named under its own shot, and doesn't count as reporting" {
  with_server(() => {
    subscribe("a", "wait 2s require camera")
    expect send("lab", "begin 1 0\n") == "ok\n"
    hold_frames("camera", ["time 10", "time 20", "time 30"])
    expect send("lab", "begin 2 15\nend 2 100\n") == "ok\nok\n"
    expect receive_lines("a")
      == ["lost 1 camera", "bundle 2 2 complete", "reading 2 camera 20 F", "reading 2 camera 30 F"]
    wait(2s)
    expect receive("a") == "bundle 1 0 incomplete camera\n"
  })
}

test "a loss that's found after the bundle has gone comes ahead of the supplements" {
  with_server(() => {
    subscribe("a", "wait 200ms require camera")
    expect send("lab", "begin 1 0\n") == "ok\n"
    hold_frames("camera", ["time 10", "time 20", "time 30"])
    expect receive("a") == "bundle 1 0 incomplete camera\n"
    expect send("lab", "end 1 100\n") == "ok\n"
    expect receive_lines("a")
      == ["lost 1 camera", "supplement 1 camera 20 F", "supplement 1 camera 30 F"]
  })
}

test "losses that gave a shot number are named at its begin, once each and sorted" {
  with_server(() => {
    subscribe("a", "wait 5m require scope optional camera")
    hold_frames("scope", ["shot 1", "shot 1", "shot 1"])
    hold_frames("camera", ["shot 1", "shot 1"])
    expect send("lab", "begin 1 0\n") == "ok\n"
    expect receive_lines("a")[..3] == ["lost 1 camera", "lost 1 scope", "bundle 1 2 complete"]
  })
}

test "a shutdown sends each unfinished bundle as incomplete" {
  with_server(() => {
    subscribe("a", "wait 5m require laser,camera")
    input = "begin 1 0\npublish laser shot 1 3.1 mW\nbegin 2 100\npublish camera time 150 a\n"
    expect send("lab", input) == "ok\nplaced 1\nok\nheld\n"
    send_sigterm()
    expect receive_lines("a") == [
      "bundle 1 1 incomplete camera",
      "reading 1 laser - 3.1 mW",
      "bundle 2 0 incomplete camera,laser",
      "bye shutting_down",
    ]
  })
}

// How far a shot's bundle has got.
type Progress = empty | partial | complete

test "whatever a feed is owed at a shutdown, it gets what's queued, then the rest, then the bye" {
  shots = List.filled_by(3, _ => each(Progress.all))
  limit = each("1m", "5000000d")
  is_feed_busy = each(false, true)
  with_server(() => {
    subscribe("a", "wait {limit} require laser optional probe")
    _ = send("lab", "begin 0 0\npublish laser shot 0 {frame}\n")
    early = if is_feed_busy { [] } else { receive_lines("a") }
    var queued: List<Text> = ["bundle 0 1 complete", "reading 0 laser - F"], rest = List<Text>()
    for at, progress in shots {
      shot = at + 1
      expect send("lab", "begin {shot} {shot}\n") == "ok\n"
      match progress {
        :empty => rest.push("bundle {shot} 0 incomplete laser")
        :partial => {
          expect send("lab", "publish probe shot {shot} v\n") == "placed {shot}\n"
          rest += ["bundle {shot} 1 incomplete laser", "reading {shot} probe - v"]
        }
        :complete => {
          expect send("lab", "publish laser shot {shot} v\n") == "placed {shot}\n"
          queued += ["bundle {shot} 1 complete", "reading {shot} laser - v"]
        }
      }
    }

    late = short_lines(receive_in_shutdown("a", after: 500ms))
    expect early + late == queued + rest + ["bye shutting_down"]
  })
}

test "a large last batch has its three seconds, even if a command finds memory short meanwhile" {
  is_short = each(false, true)
  with_server(() => {
    subscribe("a", "wait 1m require laser optional camera")
    expect send("lab", "begin 1 0\npublish camera shot 1 {frame}\nbegin 2") == "ok\nplaced 1\n"
    runtime.simulate_memory_shortage(is_short)
    (received, _) = tasks.all(
      () => receive_in_shutdown("a", after: 2900ms),
      () => {
        wait(100ms)
        send("lab", " 100\n")
      },
    )
    expect short_lines(received)
      == ["bundle 1 1 incomplete laser", "reading 1 camera - F", "bye shutting_down"]
  })
}

test "a stalled feed takes none of another's time at a shutdown, and has no more than its own" {
  with_server(() => {
    subscribe("stalled", "wait 1m optional camera")
    for name in ["a", "unread"] { subscribe(name, "wait 1m require laser optional camera") }

    _ = send("lab", "begin 1 0\npublish camera shot 1 {frame}\n")
    since = checkpoint()
    received = short_lines(receive_in_shutdown("a", after: 100ms))
    expect received == ["bundle 1 1 incomplete laser", "reading 1 camera - F", "bye shutting_down"]
    expect since.exit_codes() == [0] and checkpoint().at - since.at <= 4_000
  })
}

test "while memory stays short, readings and subscribers are refused, and nothing is kept" {
  (stamp, reply) = each(("shot 2", "held\n"), ("shot 1", "placed 1\n"))
  with_server(() => {
    subscribe("a", "wait 1m require laser")
    runtime.simulate_memory_shortage(true)
    expect send("lab", "begin 1 0\npublish laser {stamp} v\n") == "ok\nerror full\n"
    expect send("b", "subscribe wait 1m require laser\n") == "bye full\n"
    expect send("lab", "status\n") == "shot 1 subscribers 1 held 0 no_shot 0 evicted 0\n"
    expect receive("a") == ""

    runtime.simulate_memory_shortage(false)
    expect send("lab", "publish laser {stamp} v\n") == reply
  })
}

test "a long line that there's no memory for gets its own answer, and the next is read as usual" {
  (start, replies) = each(
    ("publish laser shot 2 ", "error full\nshot - subscribers 0 held 0 no_shot 0 evicted 0\n"),
    ("subscribe wait 1m require laser", "bye full\n"),
  )
  with_server(() => {
    runtime.simulate_memory_shortage(true)
    expect send("a", start.pad_end(each(10_000, 200_000))) == ""
    runtime.simulate_memory_shortage(false)
    expect send("a", "  \nstatus\n") == replies
  })
}

test "an announcement is read however short memory is, even in pieces" {
  with_server(() => {
    runtime.simulate_memory_shortage(true)
    expect send("lab", "begin ") == "" and send("lab", "1 0\n") == "ok\n"
  })
}

test "a large backlog is given up before a new subscriber is refused, but a small one isn't" {
  with_server(() => {
    subscribe("large", "wait 1h require dead optional camera")
    subscribe("small", "wait 1h require dead")
    expect send("lab", "begin 1 0\npublish camera shot 1 {frame}\n") == "ok\nplaced 1\n"
    runtime.simulate_memory_shortage(true)
    expect send("new", "subscribe wait 1m require laser\n") == "bye full\n"
    expect receive("large") == "bye too_far_behind\n" and receive("small") == ""
  })
}

// Subscribes, and returns the lines that follow `subscribed`.
fn catch_up(connection: Str, terms: Str) -> List<Text> {
  lines = short_lines(send(connection, "subscribe {terms}\n"))
  expect lines.first() == "subscribed"
  lines[1..]
}

fn run_shot(shot: Int, instrument: Str, payload: Str) {
  expect send(
    "lab",
    "begin {shot} {100 * (shot - 1)}\npublish {instrument} shot {shot} {payload}\n",
  ) == "ok\nplaced {shot}\n"
}

fn frame_bundles(shots: [Int]) -> List<Text> {
  shots.flat_map(shot => ["bundle {shot} 1 complete", "reading {shot} camera - F"])
}

test "a catch-up has the past shots and the one under way, and then their supplements" {
  with_server(() => {
    _ = send("lab", "begin 1 0\npublish laser shot 1 a\npublish probe time 50 b\n")
    _ = send("lab", "publish gauge shot 1 x\nbegin 2 100\npublish laser shot 2 c\n")
    expect catch_up("a", "wait 5m require laser,probe from 1")
      == ["bundle 1 2 complete", "reading 1 laser - a", "reading 1 probe 50 b"]
    subscribe("b", "wait 5m require laser,probe")
    _ = send("lab", "publish probe shot 2 d\n")
    expect receive("a") == "bundle 2 2 complete\nreading 2 laser - c\nreading 2 probe - d\n"
    _ = send("lab", "publish laser shot 1 e\n")
    expect receive("a") == "supplement 1 laser - e\n"
    expect receive("b") == ""
  })
}

test "a past shot's waiting limit counts from when its begin was first heard" {
  with_server(() => {
    _ = send("lab", "begin 1 0\nbegin 2 100\n")
    wait(3s)
    _ = send("lab", "publish laser shot 2 a\nbegin 4 200\n")
    wait(800ms)
    _ = send("lab", "begin 4 200\n")
    expect catch_up("a", "wait 2s require laser from 0")
      == ["bundle 1 0 incomplete laser", "bundle 2 1 complete", "reading 2 laser - a"]
    wait(700ms)
    expect receive("a") == ""
    wait(100ms)
    expect receive("a") == "bundle 4 0 incomplete laser\n"
  })
}

test "a dropped shot is gone for newcomers, but not for those who already cover it" {
  with_server(options: ["--history-mib", "1"], () => {
    terms = "wait 5m require camera"
    subscribe("z", terms)
    for shot in 1..=3 { run_shot(shot, "camera", frame) }

    expect receive_lines("z") == frame_bundles([1, 2, 3])
    expect catch_up("a", "{terms} from 1") == ["gone 1"] + frame_bundles([2, 3])
    expect catch_up("b", "{terms} from 2") == frame_bundles([2, 3])
    expect send("lab", "publish camera shot 1 late\n") == "placed 1\n"
    expect receive("z") == "supplement 1 camera - late\n"
    for _ in 0..2 {
      expect send("lab", "publish camera shot 3 {frame}\n") == "placed 3\n"
      for name in ["a", "b", "z"] { expect receive_lines(name) == ["supplement 3 camera - F"] }
    }

    expect catch_up("c", "{terms} from 1") == ["gone 3"]
    expect catch_up("d", "{terms} from 1 to 2") == ["gone 3", "bye done"]
    run_shot(4, "camera", "v")
    for name in ["a", "b", "c", "z"] {
      expect receive(name) == "bundle 4 1 complete\nreading 4 camera - v\n"
    }
  })
}

test "a shot is kept only if all of it fits" {
  (mib, size) = each((1, 1_046_528), (1, 1_046_529), (0, 0))
  with_server(options: ["--history-mib", "{mib}"], () => {
    payload = "v".repeat(size)
    run_shot(1, "camera", payload)
    expect send("a", "subscribe wait 5m require camera from 1\n")
      == if size == 1_046_528 {
        "subscribed\nbundle 1 1 complete\nreading 1 camera - {payload}\n"
      } else {
        "subscribed\ngone 1\n"
      }
  })
}

test "a catch-up names what was lost, and a shutdown ends its waiting" {
  with_server(() => {
    expect send("lab", "begin 1 0\n") == "ok\n"
    hold_frames("camera", ["time 10", "time 20", "time 30"])
    expect send("lab", "end 1 100\n") == "ok\n"
    expect catch_up("a", "wait 5m require camera from 1")
      == ["lost 1 camera", "bundle 1 2 complete", "reading 1 camera 20 F", "reading 1 camera 30 F"]
    subscribe("b", "wait 5m require laser from 1 to 1")
    send_sigterm()
    expect receive("b") == "bundle 1 0 incomplete laser\nbye shutting_down\n"
  })
}

test "a catch-up that doesn't fit in the backlog is refused" {
  with_server(() => {
    for shot in 1..=3 { run_shot(shot, "camera", frame) }

    expect send("a", "subscribe wait 5m require camera from 1\n") == "bye too_far_behind\n"
    expect catch_up("b", "wait 5m require camera from 2") == frame_bundles([2, 3])
    expect send("lab", "status\n") == "shot 3 subscribers 1 held 0 no_shot 0 evicted 0\n"
  })
}

test "catch-ups that race with instruments get each reading once" {
  with_server(() => {
    run_shot(1, "laser", "a")
    inputs = [
      ("a", "subscribe wait 1m require laser from 1\n"),
      ("b", "subscribe wait 1m require laser from 1\n"),
      ("laser", "publish laser shot 1 b\npublish laser time 5 c\n"),
      ("timing", "end 1 100\n"),
    ]
    replies = simulate(only: [], () => tasks.map(inputs, ((name, text)) => send(name, text)))
    for at, name in ["a", "b"] {
      received = replies[at] + receive(name)
      expect received.starts_with("subscribed\nbundle 1 {received.count("reading")} complete\n")
      expect received.replace("supplement", "reading").lines()[2..]
        == ["reading 1 laser - a", "reading 1 laser - b", "reading 1 laser 5 c"]
    }
  })
}

test "a subscription with `to` ends once its last bundle has gone, past or to come" {
  with_server(() => {
    for shot in 1..=3 { run_shot(shot, "laser", "v") }

    expect catch_up("a", "wait 5m require laser from 2 to 2")
      == ["bundle 2 1 complete", "reading 2 laser - v", "bye done"]
    subscribe("b", "wait 5m require laser from 5 to 6")
    subscribe("skipped", "wait 5m require laser from 6 to 6")
    run_shot(4, "laser", "v")
    expect send("lab", "begin 5 400\nbegin 7 500\n") == "ok\nok\n"
    expect receive("b") == "" and receive("skipped") == "bye done\n"
    expect send("lab", "publish laser shot 5 v\npublish laser shot 5 late\n")
      == "placed 5\nplaced 5\n"
    expect receive("b") == "bundle 5 1 complete\nreading 5 laser - v\nbye done\n"
    expect send("lab", "status\n") == "shot 7 subscribers 0 held 0 no_shot 0 evicted 0\n"
    for range in ["from 3 to 2", "from -1", "to 2"] {
      expect send(range, "subscribe wait 5m require laser {range}\n") == "bye bad_command\n"
    }
  })
}

test "its waiting limit finishes it too" {
  with_server(() => {
    expect send("lab", "begin 1 0\n") == "ok\n"
    subscribe("a", "wait 2s require laser from 1 to 1")
    wait(2s)
    expect receive("a") == "bundle 1 0 incomplete laser\nbye done\n"
  })
}

test "a busy feed says `done` at a shutdown only if its waiting had already ended" {
  (limit, reason) = each(("1s", "done"), ("2500ms", "shutting_down"), ("1m", "shutting_down"))
  with_server(() => {
    subscribe("a", "wait {limit} require camera from 2 to 3")
    run_shot(2, "camera", frame)
    expect send("lab", "begin 3 200\n") == "ok\n"
    wait(2s)
    received = short_lines(receive_in_shutdown("a", after: 1s))
    expect received == frame_bundles([2]) + ["bundle 3 0 incomplete camera", "bye {reason}"]
  })
}

test "a shortage of memory drops the kept shots before it refuses a reading or a subscriber" {
  (command, reply) =
    each(("publish laser shot 2 v", "error full"), ("subscribe wait 1m require laser", "bye full"))
  with_server(() => {
    for shot in 1..=2 { run_shot(shot, "laser", "v") }

    runtime.simulate_memory_shortage(true)
    expect send("other", "{command}\n") == "{reply}\n"
    runtime.simulate_memory_shortage(false)
    expect catch_up("a", "wait 1m require laser from 1") == ["gone 2"]
  })
}

test "a long line is read whole, wherever it ends or pauses" {
  size = each(4_095, 4_096, 4_097, 8_192, 70_000)
  with_server(() => {
    line = "publish laser shot 1 ".pad_end(size, 'x')
    expect send("lab", "begin 1 0\n{line}\r") == "ok\n" and send("stuck", line) == ""
    wait(59s)
    expect send("lab", "\n{line}\n") == "placed 1\nplaced 1\n"
    wait(1s)
    expect receive("stuck") == "bye timed_out\n"
  })
}

test "a line's pieces are joined in order, however small they are" {
  payload = List.filled_by(400, n => "{n}").join(",")
  size = each(7, 511, 512, 1_000)
  with_server(() => {
    subscribe("a", "wait 1m require laser")
    expect send("lab", "begin 1 0\n") == "ok\n"
    for piece in "publish laser shot 1 {payload}\r".bytes.chunks(size) {
      expect send("lab", piece.utf8_lossy()) == ""
    }

    expect send("lab", "\n") == "placed 1\n"
    expect receive("a") == "bundle 1 1 complete\nreading 1 laser - {payload}\n"
  })
}

test "a catch-up is told of losses that were too many to record by name" {
  with_server(() => {
    expect send("lab", "begin 1 0\n") == "ok\n"
    round = List.filled_by(800, n => "publish probe-{n} time 5 v\n").join("")
    for _ in 0..4 { expect send("lab", round) == "held\n".repeat(800) }

    expect send("lab", "end 1 100\n") == "ok\n"
    lines = catch_up("a", "wait 1m require probe-7 optional probe-10,camera from 1 to 1")
    expect lines[..3] == ["lost 1 camera", "lost 1 probe-10", "lost 1 probe-7"]
    expect lines[3].starts_with("bundle 1 ") and lines.last() == "bye done"
  })
}

// Each command gets `ok`.
fn announce(commands: [Str]) {
  for command in commands { expect send("timing", "{command}\n") == "ok\n" }
}

fn expect_refused(command: Str, reason: Str) {
  expect send("timing", "{command}\n") == "error {reason}\n"
}

fn with_probe_subscriber(scenario: fn()) {
  with_server(() => {
    subscribe("a", "wait 5m require probe")
    scenario()
  })
}

test "the next shot may begin early once a shot has been aborted" {
  with_probe_subscriber(() => {
    announce(["begin 1 0", "end 1 1000"])
    expect send("lab", "publish probe time 100 a\n") == "placed 1\n"
    expect receive("a") == "bundle 1 1 complete\nreading 1 probe 100 a\n"
    expect_refused("begin 2 400", "out_of_order")

    announce(["abort 1 300", "begin 2 400", "end 2 1400"])
    expect send("lab", "publish probe time 299 b\n") == "placed 1\n"
    expect send("lab", "publish probe time 300 c\n") == "error no_shot\n"
    expect send("lab", "publish probe time 450 d\n") == "placed 2\n"
    expect receive("a") == "supplement 1 probe 299 b\nbundle 2 1 complete\nreading 2 probe 450 d\n"
  })
}

test "a timestamp in the time that an abort gave up waits for the next shot" {
  with_probe_subscriber(() => {
    announce(["begin 1 0", "end 1 1000", "abort 1 300"])
    expect send("lab", "publish probe time 350 a\npublish probe time 500 b\n") == "held\nheld\n"
    announce(["begin 2 400", "end 2 900"])
    expect receive("a") == "bundle 2 1 complete\nreading 2 probe 500 b\n"
    expect send("lab", "status\n") == "shot 2 subscribers 1 held 0 no_shot 1 evicted 0\n"
  })
}

test "an abort ends a shot that has no end yet" {
  with_probe_subscriber(() => {
    announce(["begin 1 0"])
    expect send("lab", "publish probe time 100 a\npublish probe time 300 b\n") == "held\nheld\n"
    announce(["abort 1 300"])
    expect receive("a") == "bundle 1 1 complete\nreading 1 probe 100 a\n"
    announce(["begin 2 300", "end 2 600"])
    expect receive("a") == "bundle 2 1 complete\nreading 2 probe 300 b\n"
  })
}

test "an abort can be repeated or made earlier, but its shot never gets longer" {
  with_probe_subscriber(() => {
    announce(["begin 1 100", "end 1 1000"])
    expect_refused("abort 2 500", "unknown_shot")
    expect_refused("abort 1 1001", "already_announced")
    expect_refused("abort 1 100", "out_of_order")

    announce(["abort 1 1000", "abort 1 600", "abort 1 600", "end 1 600", "abort 1 101"])
    expect_refused("end 1 1000", "already_announced")
    expect_refused("abort 1 600", "already_announced")
    for line in ["abort 1", "abort 1 -5"] { expect send(line, "{line}\n") == "bye bad_command\n" }

    expect receive("a") == ""
  })
}

test "an earlier shot can be aborted, however it got its end" {
  with_probe_subscriber(() => {
    announce(["begin 1 0", "begin 2 1000", "abort 1 700"])
    expect send("lab", "publish probe time 800 a\n") == "error no_shot\n"
    expect send("lab", "publish probe time 600 b\n") == "placed 1\n"

    announce(["begin 4 2000"])
    expect_refused("abort 2 2001", "out_of_order")
    announce(["abort 2 1500"])
  })
}

test "an aborted shot still waits, takes readings by its number and is kept" {
  with_probe_subscriber(() => {
    announce(["begin 1 0", "end 1 1000"])
    expect send("lab", "publish laser time 50 a\n") == "placed 1\n"
    announce(["abort 1 300"])
    expect receive("a") == ""

    expect send("lab", "publish probe shot 1 b\n") == "placed 1\n"
    expect receive("a") == "bundle 1 1 complete\nreading 1 probe - b\n"
    expect catch_up("b", "wait 5m require laser,probe from 1 to 1")
      == ["bundle 1 2 complete", "reading 1 laser 50 a", "reading 1 probe - b", "bye done"]
  })
}

test "an abort can't cut off a timestamp that has been placed, even if its shot isn't kept" {
  (first, placing) = each(placings)
  with_server(options: ["--history-mib", each("0", "1")], () => {
    _ = send("lab", "begin 1 100\n{first}{placing}")
    expect send("lab", "publish probe time 110 earlier\n") == "placed 1\n"
    expect_refused("abort 1 120", "out_of_order")
    expect_refused("abort 1 150", "out_of_order")
    announce(["end 1 200", "abort 1 151", "abort 1 151"])
  })
}

test "when an abort races with a reading from after its time, only the first gets its way" {
  with_probe_subscriber(() => {
    announce(["begin 1 0", "end 1 1000"])
    sequence = "abort 1 300\nbegin 2 400\nend 2 900\n"
    inputs: List<Text> = [sequence, sequence, "publish probe time 500 a\n"]
    replies = simulate(only: [], () => tasks.map_index(3, n => send("client-{n}", inputs[n])))

    (shot, reply) = if replies[2] == "placed 1\n" {
      (1, "error out_of_order\nerror out_of_order\nerror unknown_shot\n")
    } else {
      (2, "ok\nok\nok\n")
    }

    expect replies[0] == reply and replies[1] == reply
    expect receive("a") == "bundle {shot} 1 complete\nreading {shot} probe 500 a\n"
  })
}

test "an abort can't cut off an evicted timestamp that was named as lost in its shot" {
  ending = each("end 1 1000", "abort 1 1000", "begin 2 1000")
  with_probe_subscriber(() => {
    announce(["begin 1 0"])
    hold_frames("probe", ["time 500", "time 10", "time 20"])
    announce([ending])
    expect receive_lines("a")
      == ["lost 1 probe", "bundle 1 2 complete", "reading 1 probe 10 F", "reading 1 probe 20 F"]

    expect_refused("abort 1 500", "out_of_order")
    announce(["abort 1 501", "abort 1 501"])
    expect receive("a") == ""
  })
}

test "one that's evicted from the time that an abort gave up is lost in the next shot" {
  with_probe_subscriber(() => {
    announce(["begin 1 0", "end 1 1000", "abort 1 300"])
    hold_frames("probe", ["time 500", "time 510", "time 520"])
    announce(["abort 1 200", "begin 2 400", "end 2 900"])
    expect receive_lines("a")
      == ["lost 2 probe", "bundle 2 2 complete", "reading 2 probe 510 F", "reading 2 probe 520 F"]
  })
}
