// Kept shots, and subscriptions with `from` and `to`.
import tasks
import server/scenarios { send_sigterm, wait }
import ../main {
  catch_up, frame, frame_bundles, hold_frames, receive, receive_lines, run_shot, send, subscribe,
  with_server,
}

with scenarios

test "a catch-up has the past shots and the one under way, and then their supplements" {
  with_server(() => {
    _ = send("lab", "begin 1 0\npublish laser shot 1 a\npublish probe time 50 b\n")
    _ = send("lab", "publish gauge shot 1 x\nbegin 2 100\npublish laser shot 2 c\n")
    expect catch_up("a", "wait 5m require laser,probe from 1")
      == ["bundle 1 2 complete", "reading 1 laser - a", "reading 1 probe 50 b"]
    subscribe("b", "wait 5m require laser,probe")
    _ = send("lab", "publish probe shot 2 d\n")
    expect receive("a") == "bundle 2 2 complete\nreading 2 laser - c\nreading 2 probe - d\n"
    _ = send("lab", "publish laser shot 1 e\n")
    expect receive("a") == "supplement 1 laser - e\n"
    expect receive("b") == ""
  })
}

test "a past shot's waiting limit counts from when its begin was first heard" {
  with_server(() => {
    _ = send("lab", "begin 1 0\nbegin 2 100\n")
    wait(3s)
    _ = send("lab", "publish laser shot 2 a\nbegin 4 200\n")
    wait(800ms)
    _ = send("lab", "begin 4 200\n")
    expect catch_up("a", "wait 2s require laser from 0")
      == ["bundle 1 0 incomplete laser", "bundle 2 1 complete", "reading 2 laser - a"]
    wait(700ms)
    expect receive("a") == ""
    wait(100ms)
    expect receive("a") == "bundle 4 0 incomplete laser\n"
  })
}

test "a dropped shot is gone for newcomers, but not for those who already cover it" {
  with_server(options: ["--history-mib", "1"], () => {
    terms = "wait 5m require camera"
    subscribe("z", terms)
    for shot in 1..=3 { run_shot(shot, "camera", frame) }

    expect receive_lines("z") == frame_bundles([1, 2, 3])
    expect catch_up("a", "{terms} from 1") == ["gone 1"] + frame_bundles([2, 3])
    expect catch_up("b", "{terms} from 2") == frame_bundles([2, 3])
    expect send("lab", "publish camera shot 1 late\n") == "placed 1\n"
    expect receive("z") == "supplement 1 camera - late\n"
    for _ in 0..2 {
      expect send("lab", "publish camera shot 3 {frame}\n") == "placed 3\n"
      for name in ["a", "b", "z"] { expect receive_lines(name) == ["supplement 3 camera - F"] }
    }

    expect catch_up("c", "{terms} from 1") == ["gone 3"]
    expect catch_up("d", "{terms} from 1 to 2") == ["gone 3", "bye done"]
    run_shot(4, "camera", "v")
    for name in ["a", "b", "c", "z"] {
      expect receive(name) == "bundle 4 1 complete\nreading 4 camera - v\n"
    }
  })
}

test "a shot is kept only if all of it fits" {
  (mib, size) = each((1, 1_046_528), (1, 1_046_529), (0, 0))
  with_server(options: ["--history-mib", "{mib}"], () => {
    payload = "v".repeat(size)
    run_shot(1, "camera", payload)
    expect send("a", "subscribe wait 5m require camera from 1\n")
      == if size == 1_046_528 {
        "subscribed\nbundle 1 1 complete\nreading 1 camera - {payload}\n"
      } else {
        "subscribed\ngone 1\n"
      }
  })
}

test "a catch-up names what was lost, and a shutdown ends its waiting" {
  with_server(() => {
    expect send("lab", "begin 1 0\n") == "ok\n"
    hold_frames("camera", ["time 10", "time 20", "time 30"])
    expect send("lab", "end 1 100\n") == "ok\n"
    expect catch_up("a", "wait 5m require camera from 1")
      == ["lost 1 camera", "bundle 1 2 complete", "reading 1 camera 20 F", "reading 1 camera 30 F"]
    subscribe("b", "wait 5m require laser from 1 to 1")
    send_sigterm()
    expect receive("b") == "bundle 1 0 incomplete laser\nbye shutting_down\n"
  })
}

test "a catch-up is told of losses that were too many to record by name" {
  with_server(() => {
    expect send("lab", "begin 1 0\n") == "ok\n"
    round = List.filled_by(800, n => "publish probe-{n} time 5 v\n").join("")
    for _ in 0..4 { expect send("lab", round) == "held\n".repeat(800) }

    expect send("lab", "end 1 100\n") == "ok\n"
    lines = catch_up("a", "wait 1m require probe-7 optional probe-10,camera from 1 to 1")
    expect lines[..3] == ["lost 1 camera", "lost 1 probe-10", "lost 1 probe-7"]
    expect lines[3].starts_with("bundle 1 ") and lines.last() == "bye done"
  })
}

test "a catch-up that doesn't fit in the backlog is refused" {
  with_server(() => {
    for shot in 1..=3 { run_shot(shot, "camera", frame) }

    expect send("a", "subscribe wait 5m require camera from 1\n") == "bye too_far_behind\n"
    expect catch_up("b", "wait 5m require camera from 2") == frame_bundles([2, 3])
    expect send("lab", "status\n") == "shot 3 subscribers 1 held 0 no_shot 0 evicted 0\n"
  })
}

test "catch-ups that race with instruments get each reading once" {
  with_server(() => {
    run_shot(1, "laser", "a")
    inputs = [
      ("a", "subscribe wait 1m require laser from 1\n"),
      ("b", "subscribe wait 1m require laser from 1\n"),
      ("laser", "publish laser shot 1 b\npublish laser time 5 c\n"),
      ("timing", "end 1 100\n"),
    ]
    replies = simulate(only: [], () => tasks.map(inputs, ((name, text)) => send(name, text)))
    for at, name in ["a", "b"] {
      received = replies[at] + receive(name)
      expect received.starts_with("subscribed\nbundle 1 {received.count("reading")} complete\n")
      expect received.replace("supplement", "reading").lines()[2..]
        == ["reading 1 laser - a", "reading 1 laser - b", "reading 1 laser 5 c"]
    }
  })
}

test "a subscription with `to` ends once its last bundle has gone, past or to come" {
  with_server(() => {
    for shot in 1..=3 { run_shot(shot, "laser", "v") }

    expect catch_up("a", "wait 5m require laser from 2 to 2")
      == ["bundle 2 1 complete", "reading 2 laser - v", "bye done"]
    subscribe("b", "wait 5m require laser from 5 to 6")
    subscribe("skipped", "wait 5m require laser from 6 to 6")
    run_shot(4, "laser", "v")
    expect send("lab", "begin 5 400\nbegin 7 500\n") == "ok\nok\n"
    expect receive("b") == "" and receive("skipped") == "bye done\n"
    expect send("lab", "publish laser shot 5 v\npublish laser shot 5 late\n")
      == "placed 5\nplaced 5\n"
    expect receive("b") == "bundle 5 1 complete\nreading 5 laser - v\nbye done\n"
    expect send("lab", "status\n") == "shot 7 subscribers 0 held 0 no_shot 0 evicted 0\n"
    for range in ["from 3 to 2", "from -1", "to 2"] {
      expect send(range, "subscribe wait 5m require laser {range}\n") == "bye bad_command\n"
    }
  })
}

test "its waiting limit finishes it too" {
  with_server(() => {
    expect send("lab", "begin 1 0\n") == "ok\n"
    subscribe("a", "wait 2s require laser from 1 to 1")
    wait(2s)
    expect receive("a") == "bundle 1 0 incomplete laser\nbye done\n"
  })
}

test "a reading that's still held when `to` finishes can be fetched once it's placed" {
  with_server(options: [], () => {
    subscribe("a", "wait 5m require laser optional probe from 1 to 1")
    expect send("lab", "begin 1 0\npublish probe time 5 x\npublish laser shot 1 a\n")
      == "ok\nheld\nplaced 1\n"
    expect receive("a") == "bundle 1 1 complete\nreading 1 laser - a\nbye done\n"

    expect send("lab", "end 1 100\n") == "ok\n"
    expect catch_up("b", "wait 0s optional laser,probe,probe from 1 to 1")
      == ["bundle 1 2 complete", "reading 1 laser - a", "reading 1 probe 5 x", "bye done"]
  })
}
