// Held readings that are evicted, and the `lost` lines that name them.
import server/scenarios { wait }
import ../main { frame, hold_frames, receive, receive_lines, send, subscribe, with_server }

with scenarios

test "an instrument whose clock is far ahead can't push out another's held reading" {
  with_server(() => {
    subscribe("ada", "wait 1m require probe")
    expect send("probe", "publish probe time 150 cold\n") == "held\n"
    for _ in 0..5 {
      expect send("camera", "publish camera time 9000000 {frame}\n") == "held\n"
    }

    expect send("camera", "publish camera shot 1 {"x".repeat(1 << 20)}\n") == "error full\n"

    expect send("timing", "begin 1 100\nend 1 200\n") == "ok\nok\n"
    expect receive("ada") == "bundle 1 1 complete\nreading 1 probe 150 cold\n"
    expect send("timing", "status\n") == "shot 1 subscribers 1 held 2 no_shot 0 evicted 3\n"
  })
}

test "each subscriber that would have got an evicted reading is told, ahead of its bundle" {
  with_server(() => {
    subscribe("a", "wait 5m require camera")
    subscribe("b", "wait 5m require laser optional camera")
    subscribe("c", "wait 5m require laser")
    expect send("lab", "begin 1 0\n") == "ok\n"
    subscribe("d", "wait 5m require camera")
    hold_frames("camera", ["time 10", "time 20", "time 30"])
    expect send("lab", "end 1 100\n") == "ok\n"
    expect receive_lines("a")
      == ["lost 1 camera", "bundle 1 2 complete", "reading 1 camera 20 F", "reading 1 camera 30 F"]
    expect receive("b") == "lost 1 camera\n"
    expect send("lab", "status\n") == "shot 1 subscribers 4 held 0 no_shot 0 evicted 1\n"

    expect send("lab", "end 1 100\nbegin 1 0\nbegin 2 100\n") == "ok\nok\nok\n"
    for name in ["a", "b", "c", "d"] { expect receive(name) == "" }
  })
}

test "a lost reading is named under its own shot, and doesn't count as reporting" {
  with_server(() => {
    subscribe("a", "wait 2s require camera")
    expect send("lab", "begin 1 0\n") == "ok\n"
    hold_frames("camera", ["time 10", "time 20", "time 30"])
    expect send("lab", "begin 2 15\nend 2 100\n") == "ok\nok\n"
    expect receive_lines("a")
      == ["lost 1 camera", "bundle 2 2 complete", "reading 2 camera 20 F", "reading 2 camera 30 F"]
    wait(2s)
    expect receive("a") == "bundle 1 0 incomplete camera\n"
  })
}

test "a loss that's found after the bundle has gone comes ahead of the supplements" {
  with_server(() => {
    subscribe("a", "wait 200ms require camera")
    expect send("lab", "begin 1 0\n") == "ok\n"
    hold_frames("camera", ["time 10", "time 20", "time 30"])
    expect receive("a") == "bundle 1 0 incomplete camera\n"
    expect send("lab", "end 1 100\n") == "ok\n"
    expect receive_lines("a")
      == ["lost 1 camera", "supplement 1 camera 20 F", "supplement 1 camera 30 F"]
  })
}

test "losses that gave a shot number are named at its begin, once each and sorted" {
  with_server(() => {
    subscribe("a", "wait 5m require scope optional camera")
    hold_frames("scope", ["shot 1", "shot 1", "shot 1"])
    hold_frames("camera", ["shot 1", "shot 1"])
    expect send("lab", "begin 1 0\n") == "ok\n"
    expect receive_lines("a")[..3] == ["lost 1 camera", "lost 1 scope", "bundle 1 2 complete"]
  })
}
