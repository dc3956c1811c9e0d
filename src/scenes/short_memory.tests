// What's given up and refused when memory is short. The scripts in test/ use real memory.
import runtime
import server/scenarios
import ../main { catch_up, frame, receive, run_shot, send, subscribe, with_server }

with scenarios

test "while memory stays short, readings and subscribers are refused, and nothing is kept" {
  (stamp, reply) = each(("shot 2", "held\n"), ("shot 1", "placed 1\n"))
  with_server(() => {
    subscribe("a", "wait 1m require laser")
    runtime.simulate_memory_shortage(true)
    expect send("lab", "begin 1 0\npublish laser {stamp} v\n") == "ok\nerror full\n"
    expect send("b", "subscribe wait 1m require laser\n") == "bye full\n"
    expect send("lab", "status\n") == "shot 1 subscribers 1 held 0 no_shot 0 evicted 0\n"
    expect receive("a") == ""

    runtime.simulate_memory_shortage(false)
    expect send("lab", "publish laser {stamp} v\n") == reply
  })
}

test "a shortage of memory drops the kept shots before it refuses a reading or a subscriber" {
  (command, reply) =
    each(("publish laser shot 2 v", "error full"), ("subscribe wait 1m require laser", "bye full"))
  with_server(() => {
    for shot in 1..=2 { run_shot(shot, "laser", "v") }

    runtime.simulate_memory_shortage(true)
    expect send("other", "{command}\n") == "{reply}\n"
    runtime.simulate_memory_shortage(false)
    expect catch_up("a", "wait 1m require laser from 1") == ["gone 2"]
  })
}

test "a large backlog is given up before a new subscriber is refused, but a small one isn't" {
  with_server(() => {
    subscribe("large", "wait 1h require dead optional camera")
    subscribe("small", "wait 1h require dead")
    expect send("lab", "begin 1 0\npublish camera shot 1 {frame}\n") == "ok\nplaced 1\n"
    runtime.simulate_memory_shortage(true)
    expect send("new", "subscribe wait 1m require laser\n") == "bye full\n"
    expect receive("large") == "bye too_far_behind\n" and receive("small") == ""
  })
}

test "a long line that there's no memory for gets its own answer, and the next is read as usual" {
  (start, replies) = each(
    ("publish laser shot 2 ", "error full\nshot - subscribers 0 held 0 no_shot 0 evicted 0\n"),
    ("subscribe wait 1m require laser", "bye full\n"),
  )
  with_server(() => {
    runtime.simulate_memory_shortage(true)
    expect send("a", start.pad_end(each(10_000, 200_000))) == ""
    runtime.simulate_memory_shortage(false)
    expect send("a", "  \nstatus\n") == replies
  })
}

test "an announcement is read however short memory is, even in pieces" {
  with_server(() => {
    runtime.simulate_memory_shortage(true)
    expect send("lab", "begin ") == "" and send("lab", "1 0\n") == "ok\n"
  })
}
