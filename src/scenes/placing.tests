// Which shot a reading is placed in, and when.
import tasks
import server/scenarios { wait }
import ../main { receive, send, subscribe, with_server }

with scenarios

test "clients share the shots, and a refused announcement leaves the connection open" {
  with_server(() => {
    expect send("timing", "begin 1 100\nend 1 200\n") == "ok\nok\n"
    expect send("spare", "begin 1 100\nbegin 1 101\n") == "ok\nerror already_announced\n"
    expect send("spare", "begin 2 150\nend 2 300\n") == "error out_of_order\nerror unknown_shot\n"
    wait(1h, jumps: 4)
    expect send("timing", "begin 2 200\r\n") == "ok\n"
  })
}

test "a reading that fits no shot is refused" {
  with_server(() => {
    expect send("timing", "begin 2 100\nend 2 150\nbegin 4 200\n") == "ok\nok\nok\n"
    stamp = each("shot 1", "shot 3", "time 99", "time 150")
    expect send("probe", "publish probe {stamp} x\n") == "error no_shot\n"
  })
}

test "a timestamp waits for a late boundary, and then goes to the right side of it" {
  with_server(() => {
    subscribe("ada", "wait 1m require probe")
    expect send("timing", "begin 1 100\n") == "ok\n"
    expect send("probe", "publish probe time 200 new\npublish probe time 199 old\n")
      == "held\nheld\n"
    expect receive("ada") == ""

    expect send("timing", "begin 2 200\n") == "ok\n"
    expect receive("ada") == "bundle 1 1 complete\nreading 1 probe 199 old\n"
    expect send("timing", "end 2 300\n") == "ok\n"
    expect receive("ada") == "bundle 2 1 complete\nreading 2 probe 200 new\n"
  })
}

test "a timestamp from a shot whose announcement was lost isn't put in the shot before" {
  with_server(() => {
    subscribe("ada", "wait 1m require probe")
    expect send("timing", "begin 1 100\n") == "ok\n"
    _ = send("probe", "publish probe time 150 first\npublish probe time 250 second\n")
    expect send("timing", "begin 3 300\nstatus\n")
      == "ok\nshot 3 subscribers 1 held 2 no_shot 0 evicted 0\n"
    expect receive("ada") == ""

    expect send("timing", "end 1 200\nstatus\n")
      == "ok\nshot 3 subscribers 1 held 0 no_shot 1 evicted 0\n"
    expect receive("ada") == "bundle 1 1 complete\nreading 1 probe 150 first\n"
  })
}

test "readings that beat their shot's announcement are all in its bundle" {
  with_server(() => {
    subscribe("ada", "wait 0s require laser optional gauge")
    expect send("lab", "publish laser shot 5 on\npublish gauge shot 5 low\n") == "held\nheld\n"
    expect send("timing", "begin 5 100\n") == "ok\n"
    expect receive("ada") == "bundle 5 2 complete\nreading 5 laser - on\nreading 5 gauge - low\n"
  })
}

test "announcers and instruments that race give each subscriber the same one bundle" {
  with_server(() => {
    subscribe("ada", "wait 1m require laser,probe")
    subscribe("bo", "wait 1m require laser,probe")
    inputs = [
      "begin 1 100\nend 1 200\n",
      "begin 1 100\nend 1 200\n",
      "publish laser shot 1 on\n",
      "publish probe time 150 cold\npublish probe time 200 next\n",
    ]
    _ = simulate(only: [], () => tasks.map_index(4, n => send("client-{n}", inputs[n])))

    received = receive("ada")
    expect received == receive("bo")
    expect received.starts_with("bundle 1 2 complete\n")
    expect received.lines()[1..].sorted() == ["reading 1 laser - on", "reading 1 probe 150 cold"]
  })
}

test "the largest shot number and time are placed like any other" {
  most = Int.max_value()
  with_server(options: [], () => {
    subscribe("a", "wait 5m require probe from {most} to {most}")
    expect send("lab", "begin {most} {most - 1}\n") == "ok\n"
    expect send("lab", "publish probe time {most - 1} a\n") == "held\n"
    expect send("lab", "publish probe time {most} b\n") == "held\n"
    expect send("lab", "end {most} {most}\n") == "ok\n"
    expect receive("a") == "bundle {most} 1 complete\nreading {most} probe {most - 1} a\nbye done\n"
    expect send("lab", "status\n") == "shot {most} subscribers 0 held 1 no_shot 0 evicted 0\n"
  })
}
