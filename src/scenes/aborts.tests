// Shots that end early.
import tasks
import server/scenarios
import ../main {
  catch_up, hold_frames, placings, receive, receive_lines, send, subscribe, with_server,
}

with scenarios

fn with_probe_subscriber(scenario: fn()) {
  with_server(() => {
    subscribe("a", "wait 5m require probe")
    scenario()
  })
}

// Each command gets `ok`.
fn announce(commands: [Str]) {
  for command in commands { expect send("timing", "{command}\n") == "ok\n" }
}

fn expect_refused(command: Str, reason: Str) {
  expect send("timing", "{command}\n") == "error {reason}\n"
}

test "the next shot may begin early once a shot has been aborted" {
  with_probe_subscriber(() => {
    announce(["begin 1 0", "end 1 1000"])
    expect send("lab", "publish probe time 100 a\n") == "placed 1\n"
    expect receive("a") == "bundle 1 1 complete\nreading 1 probe 100 a\n"
    expect_refused("begin 2 400", "out_of_order")

    announce(["abort 1 300", "begin 2 400", "end 2 1400"])
    expect send("lab", "publish probe time 299 b\n") == "placed 1\n"
    expect send("lab", "publish probe time 300 c\n") == "error no_shot\n"
    expect send("lab", "publish probe time 450 d\n") == "placed 2\n"
    expect receive("a") == "supplement 1 probe 299 b\nbundle 2 1 complete\nreading 2 probe 450 d\n"
  })
}

test "a timestamp in the time that an abort gave up waits for the next shot" {
  with_probe_subscriber(() => {
    announce(["begin 1 0", "end 1 1000", "abort 1 300"])
    expect send("lab", "publish probe time 350 a\npublish probe time 500 b\n") == "held\nheld\n"
    announce(["begin 2 400", "end 2 900"])
    expect receive("a") == "bundle 2 1 complete\nreading 2 probe 500 b\n"
    expect send("lab", "status\n") == "shot 2 subscribers 1 held 0 no_shot 1 evicted 0\n"
  })
}

test "an abort ends a shot that has no end yet" {
  with_probe_subscriber(() => {
    announce(["begin 1 0"])
    expect send("lab", "publish probe time 100 a\npublish probe time 300 b\n") == "held\nheld\n"
    announce(["abort 1 300"])
    expect receive("a") == "bundle 1 1 complete\nreading 1 probe 100 a\n"
    announce(["begin 2 300", "end 2 600"])
    expect receive("a") == "bundle 2 1 complete\nreading 2 probe 300 b\n"
  })
}

test "an abort can be repeated or made earlier, but its shot never gets longer" {
  with_probe_subscriber(() => {
    announce(["begin 1 100", "end 1 1000"])
    expect_refused("abort 2 500", "unknown_shot")
    expect_refused("abort 1 1001", "already_announced")
    expect_refused("abort 1 100", "out_of_order")

    announce(["abort 1 1000", "abort 1 600", "abort 1 600", "end 1 600", "abort 1 101"])
    expect_refused("end 1 1000", "already_announced")
    expect_refused("abort 1 600", "already_announced")
    for line in ["abort 1", "abort 1 -5"] { expect send(line, "{line}\n") == "bye bad_command\n" }

    expect receive("a") == ""
  })
}

test "an earlier shot can be aborted, however it got its end" {
  with_probe_subscriber(() => {
    announce(["begin 1 0", "begin 2 1000", "abort 1 700"])
    expect send("lab", "publish probe time 800 a\n") == "error no_shot\n"
    expect send("lab", "publish probe time 600 b\n") == "placed 1\n"

    announce(["begin 4 2000"])
    expect_refused("abort 2 2001", "out_of_order")
    announce(["abort 2 1500"])
  })
}

test "an aborted shot still waits, takes readings by its number and is kept" {
  with_probe_subscriber(() => {
    announce(["begin 1 0", "end 1 1000"])
    expect send("lab", "publish laser time 50 a\n") == "placed 1\n"
    announce(["abort 1 300"])
    expect receive("a") == ""

    expect send("lab", "publish probe shot 1 b\n") == "placed 1\n"
    expect receive("a") == "bundle 1 1 complete\nreading 1 probe - b\n"
    expect catch_up("b", "wait 5m require laser,probe from 1 to 1")
      == ["bundle 1 2 complete", "reading 1 laser 50 a", "reading 1 probe - b", "bye done"]
  })
}

test "an abort can't cut off a timestamp that has been placed, even if its shot isn't kept" {
  (first, placing) = each(placings)
  with_server(options: ["--history-mib", each("0", "1")], () => {
    _ = send("lab", "begin 1 100\n{first}{placing}")
    expect send("lab", "publish probe time 110 earlier\n") == "placed 1\n"
    expect_refused("abort 1 120", "out_of_order")
    expect_refused("abort 1 150", "out_of_order")
    announce(["end 1 200", "abort 1 151", "abort 1 151"])
  })
}

test "when an abort races with a reading from after its time, only the first gets its way" {
  with_probe_subscriber(() => {
    announce(["begin 1 0", "end 1 1000"])
    sequence = "abort 1 300\nbegin 2 400\nend 2 900\n"
    inputs: List<Text> = [sequence, sequence, "publish probe time 500 a\n"]
    replies = simulate(only: [], () => tasks.map_index(3, n => send("client-{n}", inputs[n])))

    (shot, reply) = if replies[2] == "placed 1\n" {
      (1, "error out_of_order\nerror out_of_order\nerror unknown_shot\n")
    } else {
      (2, "ok\nok\nok\n")
    }

    expect replies[0] == reply and replies[1] == reply
    expect receive("a") == "bundle {shot} 1 complete\nreading {shot} probe 500 a\n"
  })
}

test "an abort can't cut off an evicted timestamp that was named as lost in its shot" {
  ending = each("end 1 1000", "abort 1 1000", "begin 2 1000")
  with_probe_subscriber(() => {
    announce(["begin 1 0"])
    hold_frames("probe", ["time 500", "time 10", "time 20"])
    announce([ending])
    expect receive_lines("a")
      == ["lost 1 probe", "bundle 1 2 complete", "reading 1 probe 10 F", "reading 1 probe 20 F"]

    expect_refused("abort 1 500", "out_of_order")
    announce(["abort 1 501", "abort 1 501"])
    expect receive("a") == ""
  })
}

test "one that's evicted from the time that an abort gave up is lost in the next shot" {
  with_probe_subscriber(() => {
    announce(["begin 1 0", "end 1 1000", "abort 1 300"])
    hold_frames("probe", ["time 500", "time 510", "time 520"])
    announce(["abort 1 200", "begin 2 400", "end 2 900"])
    expect receive_lines("a")
      == ["lost 2 probe", "bundle 2 2 complete", "reading 2 probe 510 F", "reading 2 probe 520 F"]
  })
}
