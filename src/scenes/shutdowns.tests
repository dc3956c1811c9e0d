// What each client gets at a shutdown.
import runtime
import tasks
import server/scenarios { checkpoint, send_sigterm, wait }
import ../main {
  frame, frame_bundles, receive, receive_lines, run_shot, send, short_lines, subscribe, with_server,
}

with scenarios

// Signals a shutdown, and only reads the feed once this much of it has passed.
fn receive_in_shutdown(connection: Str, after: Duration) -> Text {
  (_, received) = tasks.all(
    () => send_sigterm(),
    () => {
      _ = tasks.sleep(after)
      receive(connection)
    },
  )
  received
}

// How far a shot's bundle has got.
type Progress = empty | partial | complete

test "a shutdown doesn't wait for an idle client" {
  with_server(() => {
    expect send("timing", "begin 1 100\n") == "ok\n"
    since = checkpoint()
    send_sigterm()
    expect since.exit_codes() == [0]
    expect checkpoint().at - since.at < 1000
    expect receive("timing") == "bye shutting_down\n"
  })
}

test "a subscriber that sends anything more is disconnected, and a shutdown tells the others" {
  with_server(() => {
    subscribe("ada", "wait 1h require probe")
    subscribe("bo", "wait 1h require probe")
    expect send("bo", "begin 1 100\n") == "bye bad_command\n"
    expect send("timing", "begin 1 200\n") == "ok\n"

    since = checkpoint()
    send_sigterm()
    expect since.exit_codes() == [0]
    expect receive("ada") == "bundle 1 0 incomplete probe\nbye shutting_down\n"
  })
}

test "a shutdown sends each unfinished bundle as incomplete" {
  with_server(() => {
    subscribe("a", "wait 5m require laser,camera")
    input = "begin 1 0\npublish laser shot 1 3.1 mW\nbegin 2 100\npublish camera time 150 a\n"
    expect send("lab", input) == "ok\nplaced 1\nok\nheld\n"
    send_sigterm()
    expect receive_lines("a") == [
      "bundle 1 1 incomplete camera",
      "reading 1 laser - 3.1 mW",
      "bundle 2 0 incomplete camera,laser",
      "bye shutting_down",
    ]
  })
}

test "a shutdown lets a bundle that's being written arrive whole" {
  with_server(() => {
    subscribe("ada", "wait 1m require camera")
    _ = send("lab", "begin 1 100\npublish camera shot 1 {frame}\n")
    received = receive_in_shutdown("ada", after: 500ms)
    expect received == "bundle 1 1 complete\nreading 1 camera - {frame}\nbye shutting_down\n"
  })
}

test "a shutdown sends the finished bundles that are queued behind it, too" {
  with_server(() => {
    subscribe("ada", "wait 1m require camera")
    _ = send("lab", "begin 1 100\npublish camera shot 1 {frame}\n")
    expect send("lab", "begin 2 200\npublish camera shot 2 last\n") == "ok\nplaced 2\n"
    received = receive_in_shutdown("ada", after: 500ms)
    expect received.lines()[2..]
      == ["bundle 2 1 complete", "reading 2 camera - last", "bye shutting_down"]
  })
}

test "whatever a feed is owed at a shutdown, it gets what's queued, then the rest, then the bye" {
  shots = List.filled_by(3, _ => each(Progress.all))
  limit = each("1m", "5000000d")
  is_feed_busy = each(false, true)
  with_server(() => {
    subscribe("a", "wait {limit} require laser optional probe")
    _ = send("lab", "begin 0 0\npublish laser shot 0 {frame}\n")
    early = if is_feed_busy { [] } else { receive_lines("a") }
    var queued: List<Text> = ["bundle 0 1 complete", "reading 0 laser - F"], rest = List<Text>()
    for at, progress in shots {
      shot = at + 1
      expect send("lab", "begin {shot} {shot}\n") == "ok\n"
      match progress {
        :empty => rest.push("bundle {shot} 0 incomplete laser")
        :partial => {
          expect send("lab", "publish probe shot {shot} v\n") == "placed {shot}\n"
          rest += ["bundle {shot} 1 incomplete laser", "reading {shot} probe - v"]
        }
        :complete => {
          expect send("lab", "publish laser shot {shot} v\n") == "placed {shot}\n"
          queued += ["bundle {shot} 1 complete", "reading {shot} laser - v"]
        }
      }
    }

    late = short_lines(receive_in_shutdown("a", after: 500ms))
    expect early + late == queued + rest + ["bye shutting_down"]
  })
}

test "whenever a shutdown comes, each reply of `ok` or `placed` has had its effect on the feed" {
  exchanges = [
    ("begin 2 200\n", "ok", "bundle 2 0 complete"),
    ("publish camera shot 2 a\n", "placed 2", "supplement 2 camera - a"),
    ("publish camera shot 1 b\n", "placed 1", "supplement 1 camera - b"),
  ]
  commands = exchanges.map(exchange => exchange.0).join("")
  sent_early = each(0, 5, 12, 20, 36, commands.size)  // in bytes, so a line may be cut in two
  is_feed_busy = each(false, true)
  delay = each(0s, 200ms)
  with_server(() => {
    subscribe("ada", "wait 1m optional camera")
    _ = send("lab", "begin 1 100\npublish camera shot 1 {frame}\n")
    var received = if is_feed_busy { "" } else { receive("ada") }
    early_replies = send("lab", commands[..sent_early])
    (rest, late_replies) = simulate(
      only: [],
      () => tasks.all(
        () => receive_in_shutdown("ada", after: 500ms),
        () => {
          _ = tasks.sleep(delay)
          send("lab", commands[sent_early..])
        },
      ),
    )

    received.add(rest)
    replies = early_replies + late_replies
    answered = exchanges.filter(exchange => replies.lines().has(exchange.1))
    expect answered.size >= commands[..sent_early].count("\n")
    expect received.lines()[2..] == answered.map(exchange => exchange.2) + ["bye shutting_down"]
  })
}

test "a busy feed says `done` at a shutdown only if its waiting had already ended" {
  (limit, reason) = each(("1s", "done"), ("2500ms", "shutting_down"), ("1m", "shutting_down"))
  with_server(() => {
    subscribe("a", "wait {limit} require camera from 2 to 3")
    run_shot(2, "camera", frame)
    expect send("lab", "begin 3 200\n") == "ok\n"
    wait(2s)
    received = short_lines(receive_in_shutdown("a", after: 1s))
    expect received == frame_bundles([2]) + ["bundle 3 0 incomplete camera", "bye {reason}"]
  })
}

test "a large last write has its three seconds, even if a command finds memory short meanwhile" {
  is_short = each(false, true)
  with_server(() => {
    subscribe("a", "wait 1m require laser optional camera")
    expect send("lab", "begin 1 0\npublish camera shot 1 {frame}\nbegin 2") == "ok\nplaced 1\n"
    runtime.simulate_memory_shortage(is_short)
    (received, _) = tasks.all(
      () => receive_in_shutdown("a", after: 2900ms),
      () => {
        wait(100ms)
        send("lab", " 100\n")
      },
    )
    expect short_lines(received)
      == ["bundle 1 1 incomplete laser", "reading 1 camera - F", "bye shutting_down"]
  })
}

test "a stalled feed takes none of another's time at a shutdown, and has no more than its own" {
  with_server(() => {
    subscribe("stalled", "wait 1m optional camera")
    for name in ["a", "unread"] { subscribe(name, "wait 1m require laser optional camera") }

    _ = send("lab", "begin 1 0\npublish camera shot 1 {frame}\n")
    since = checkpoint()
    received = short_lines(receive_in_shutdown("a", after: 100ms))
    expect received == ["bundle 1 1 incomplete laser", "reading 1 camera - F", "bye shutting_down"]
    expect since.exit_codes() == [0] and checkpoint().at - since.at <= 4_000
  })
}

test "a line that ends during a shutdown is told so, even if there was no room for it" {
  (line, reason) = each(
    ("publish laser shot 1 v", "shutting_down"),
    ("subscribe wait 1m require laser", "shutting_down"),
    ("hello", "bad_command"),
  )
  is_dropped = each(false, true)
  with_server(() => {
    runtime.simulate_memory_shortage(true)
    expect send("a", line.pad_end(if is_dropped { 10_000 } else { 0 })) == ""
    (_, reply) = tasks.all(
      () => send_sigterm(),
      () => {
        wait(100ms)
        send("a", "\n")
      },
    )
    expect reply == if is_dropped { "bye shutting_down\n" } else { "bye {reason}\n" }
  })
}
