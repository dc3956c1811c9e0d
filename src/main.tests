// These tests run the real main on a simulated network and clock.
import server/scenarios { checkpoint, send_sigterm, wait, write_bytes }

with scenarios

fn with_server(scenario: fn()) {
  scenarios.run(main, settings: ["--listen", "127.0.0.1:8090"], scenario)
}

// Sends text on the named connection, which stays open, and returns what arrives. It takes about
// 100 ms.
fn send(connection: Str, text: Str) -> Text {
  write_bytes(connection, text, 100ms).bytes().utf8_lossy()
}

fn receive(connection: Str) -> Text { send(connection, "") }

test "clients share the shots, and a refused announcement leaves the connection open" {
  with_server(() => {
    expect send("timing", "begin 1 100\nend 1 200\n") == "ok\nok\n"
    expect send("spare", "begin 1 100\nbegin 1 101\n") == "ok\nerror already_announced\n"
    expect send("spare", "begin 2 150\nend 2 300\n") == "error out_of_order\nerror unknown_shot\n"
    wait(1h, jumps: 4)
    expect send("timing", "begin 2 200\r\n") == "ok\n"
  })
}

test "a bad line closes the connection" {
  with_server(() => {
    reply = write_bytes("timing", "hello\nbegin 1 100\n", 1s)
    expect reply.bytes() == "bye bad_command\n"
    expect reply.is_closed()
  })
}

test "a shutdown doesn't wait for an idle client" {
  with_server(() => {
    expect send("timing", "begin 1 100\n") == "ok\n"
    since = checkpoint()
    send_sigterm()
    expect since.exit_codes() == [0]
    expect checkpoint().at - since.at < 1000
    expect receive("timing") == "bye shutting_down\n"
  })
}
