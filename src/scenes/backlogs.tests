// Subscribers that fall behind.
import server/scenarios { wait }
import ../main { frame, receive, send, subscribe, with_server }

with scenarios

test "a subscriber that stops reading delays nobody, and is cut off with no gap" {
  with_server(() => {
    subscribe("stalled", "wait 1m require camera")
    subscribe("ada", "wait 1m require camera")
    var expected = List<Text>()
    for shot in 1..=6 {
      input = "begin {shot} {shot}\npublish camera shot {shot} {frame}\n"
      expect send("lab", input) == "ok\nplaced {shot}\n"
      expected.push("bundle {shot} 1 complete\nreading {shot} camera - {frame}\n")
      expect receive("ada") == expected[shot - 1]
    }

    expect receive("stalled") == "{expected[0]}bye too_far_behind\n"
  })
}

test "a subscriber whose unfinished bundles outgrow its backlog is told at once" {
  with_server(() => {
    subscribe("ada", "wait 1h require dead optional camera")
    expect send("timing", "begin 1 100\n") == "ok\n"
    for _ in 0..3 {
      expect send("camera", "publish camera shot 1 {frame}\n") == "placed 1\n"
    }

    expect receive("ada") == "bye too_far_behind\n"
  })
}

test "a subscriber is cut off when shots go on and all of its instruments are silent" {
  with_server(() => {
    // A bundle that waits for one instrument counts as 1,152 bytes, so 910 fit in the backlog.
    subscribe("ada", "wait 1h require dead")
    shots = List.filled_by(910, shot => "begin {shot} {shot}\n").join("")
    expect send("timing", shots) == "ok\n".repeat(910)
    expect receive("ada") == ""

    expect send("timing", "begin 910 910\n") == "ok\n"
    expect receive("ada") == "bye too_far_behind\n"
    expect send("timing", "status\n") == "shot 910 subscribers 0 held 0 no_shot 0 evicted 0\n"
  })
}

test "a subscriber that takes none of its output for a minute is dropped" {
  with_server(() => {
    subscribe("stalled", "wait 1h require camera")
    expect send("lab", "begin 1 100\npublish camera shot 1 {frame}\n") == "ok\nplaced 1\n"
    wait(59s)
    expect send("lab", "status\n") == "shot 1 subscribers 1 held 0 no_shot 0 evicted 0\n"
    wait(2s)
    expect send("lab", "status\n") == "shot 1 subscribers 0 held 0 no_shot 0 evicted 0\n"
  })
}
