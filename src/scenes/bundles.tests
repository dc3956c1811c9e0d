// What's in a bundle, and when it's sent.
import tasks
import server/scenarios { wait, write_bytes }
import ../main { frame, placings, receive, send, subscribe, with_server }

with scenarios

test "each physicist gets their own set, and a slow instrument delays only those who require it" {
  with_server(() => {
    subscribe("ada", "wait 30s require laser,probe optional camera")
    subscribe("bo", "wait 30s require camera")
    expect send("timing", "begin 7 100\nend 7 200\n") == "ok\nok\n"
    expect send("laser", "publish laser shot 7 3.1 mW\n") == "placed 7\n"
    expect receive("ada") == ""

    expect send("probe", "publish probe time 150 4.2 K\n") == "placed 7\n"
    expect receive("ada")
      == "bundle 7 2 complete\nreading 7 laser - 3.1 mW\nreading 7 probe 150 4.2 K\n"
    expect receive("bo") == ""

    expect send("camera", "publish camera shot 7 frame\n") == "placed 7\n"
    expect receive("ada") == "supplement 7 camera - frame\n"
    expect receive("bo") == "bundle 7 1 complete\nreading 7 camera - frame\n"
  })
}

test "an incomplete bundle comes when the time runs out, and a repeated begin brings no second" {
  with_server(() => {
    subscribe("ada", "wait 10s require probe,laser,camera optional gauge")
    expect send("timing", "begin 1 100\npublish laser shot 1 on\n") == "ok\nplaced 1\n"
    wait(9700ms)
    expect receive("ada") == ""
    wait(100ms)
    expect receive("ada") == "bundle 1 1 incomplete camera,probe\nreading 1 laser - on\n"

    expect send("timing", "begin 1 100\npublish probe shot 1 cold\n") == "ok\nplaced 1\n"
    wait(20s)
    expect receive("ada") == "supplement 1 probe - cold\n"
  })
}

test "a reading that's placed just before the limit is in the bundle" {
  (first, placing) = each(placings)
  with_server(() => {
    subscribe("ada", "wait 10s require probe")
    _ = send("lab", "begin 1 100\n{first}")
    wait(9800ms)
    _ = send("lab", placing)
    expect receive("ada") == "bundle 1 1 complete\nreading 1 probe 150 cold\n"
  })
}

test "one that's placed just after it is a supplement, even if the feed is too busy to notice" {
  (first, placing) = each(placings)
  with_server(() => {
    subscribe("ada", "wait 10s require probe")
    _ = send("lab", "begin 0 0\npublish probe shot 0 {frame}\n")
    _ = send("lab", "begin 1 100\n{first}")
    wait(10s)
    _ = send("lab", placing)
    expect receive("ada").lines()[2..]
      == ["bundle 1 0 incomplete probe", "supplement 1 probe 150 cold"]
  })
}

test "each of several waiting bundles comes at its own limit" {
  with_server(() => {
    subscribe("ada", "wait 10s require probe")
    for shot in 1..=3 {
      expect send("timing", "begin {shot} {shot}\n") == "ok\n"
      wait(300ms)
    }

    wait(8700ms)
    for shot in 1..=3 {
      expect write_bytes("ada", "", 200ms).bytes() == "bundle {shot} 0 incomplete probe\n"
      wait(200ms)
    }
  })
}

test "hundreds of messages that are ready together all arrive, in order" {
  with_server(() => {
    subscribe("ada", "wait 1m optional gauge")
    expect send("timing", "begin 1 0\n") == "ok\n"
    readings = List.filled_by(900, n => "gauge time {n} {"x".repeat(100)}\n")
    expect send("gauge", readings.map(line => "publish {line}").join("")) == "held\n".repeat(900)
    expect receive("ada") == "bundle 1 0 complete\n"

    expect send("timing", "end 1 900\n") == "ok\n"
    expect receive("ada")
      == readings.map(line => "supplement 1 {line.replace(" time", "")}").join("")
  })
}

test "subscribers that come and go during a shot each get all of it or none" {
  with_server(() => {
    subscribe("ada", "wait 1m require probe")
    subscribe("leaver", "wait 1m require probe")
    inputs = [
      ("bo", "subscribe wait 1m require probe\n"),
      ("leaver", "status\n"),
      ("timing", "begin 1 100\n"),
      ("probe", "publish probe shot 1 cold\n"),
    ]
    replies = simulate(only: [], () => tasks.map(inputs, ((name, text)) => send(name, text)))

    bundle = "bundle 1 1 complete\nreading 1 probe - cold\n"
    expect receive("ada") == bundle
    expect ["subscribed\n", "subscribed\n{bundle}"].has(replies[0] + receive("bo"))
    expect ["bye bad_command\n", "{bundle}bye bad_command\n"].has(replies[1])
    expect send("timing", "status\n") == "shot 1 subscribers 2 held 0 no_shot 0 evicted 0\n"
  })
}
