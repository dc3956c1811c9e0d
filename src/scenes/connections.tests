// How a connection's lines are read, and how long the connection lasts.
import server/scenarios { close, wait, write_bytes }
import ../main { receive, send, subscribe, with_server }

with scenarios

test "a bad line closes the connection" {
  with_server(() => {
    reply = write_bytes("timing", "hello\nbegin 1 100\n", 1s)
    expect reply.bytes() == "bye bad_command\n"
    expect reply.is_closed()
  })
}

test "closing the connection ends a subscription" {
  with_server(() => {
    subscribe("ada", "wait 1m require probe")
    expect send("lab", "status\n") == "shot - subscribers 1 held 0 no_shot 0 evicted 0\n"
    close("ada")
    wait(100ms)
    expect send("lab", "status\n") == "shot - subscribers 0 held 0 no_shot 0 evicted 0\n"
  })
}

test "a subscriber and an instrument may be silent for a day" {
  with_server(() => {
    subscribe("ada", "wait 2d require probe")
    expect receive("probe") == ""
    wait(24h, jumps: 4)
    expect send("timing", "begin 1 100\n") == "ok\n"
    wait(24h, jumps: 4)
    expect send("probe", "publish probe shot 1 cold\n") == "placed 1\n"
    expect receive("ada") == "bundle 1 1 complete\nreading 1 probe - cold\n"
  })
}

test "a client may pause within a line for a minute, and no longer" {
  with_server(() => {
    expect send("slow", "begin 1") == "" and send("stuck", "begin 2") == ""
    wait(59s)
    expect send("slow", " 100\n") == "ok\n"
    expect receive("stuck") == ""

    wait(1s)
    reply = write_bytes("stuck", "", 100ms)
    expect reply.bytes() == "bye timed_out\n" and reply.is_closed()
    expect send("slow", "status\n") == "shot 1 subscribers 0 held 0 no_shot 0 evicted 0\n"
  })
}

test "a long line is read whole, wherever it ends or pauses" {
  size = each(4_095, 4_096, 4_097, 8_192, 70_000)
  with_server(() => {
    line = "publish laser shot 1 ".pad_end(size, 'x')
    expect send("lab", "begin 1 0\n{line}\r") == "ok\n" and send("stuck", line) == ""
    wait(59s)
    expect send("lab", "\n{line}\n") == "placed 1\nplaced 1\n"
    wait(1s)
    expect receive("stuck") == "bye timed_out\n"
  })
}

test "a line's pieces are joined in order, however small they are" {
  payload = List.filled_by(400, n => "{n}").join(",")
  size = each(7, 511, 512, 1_000)
  with_server(() => {
    subscribe("a", "wait 1m require laser")
    expect send("lab", "begin 1 0\n") == "ok\n"
    for piece in "publish laser shot 1 {payload}\r".bytes.chunks(size) {
      expect send("lab", piece.utf8_lossy()) == ""
    }

    expect send("lab", "\n") == "placed 1\n"
    expect receive("a") == "bundle 1 1 complete\nreading 1 laser - {payload}\n"
  })
}
