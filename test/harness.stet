// What the scripts share: starting the built broker, and talking to it.
import exec
import net
import settings
import server/listener { Connection }

pub const max_payload_size = 4 << 20

pub fn expect_line(edit client: Connection, expected: Str) {
  line = client.read_line(max_payload_size + 256).utf8_lossy()
  if line != expected {
    panic("expected {expected.first_bytes(60)}, not {line.first_bytes(60)}")
  }
}

pub fn ask(edit client: Connection, command: Str, reply: Str) {
  client.send("{command}\n")
  expect_line(edit client, reply)
}

pub fn with_broker<E>(variables: List<exec.EnvVar>, check: fn(net.Port) fails E) {
  program = Env.get("PROGRAM") else panic("PROGRAM isn't set")
  port = settings.port("PORT") else panic("PORT isn't set")
  command = exec.any_program(program, ["--listen", "127.0.0.1:{port}"])
  start = exec.Start { output: :pipe, error: :inherit, settings: variables }
  :started(server) = exec.start(command, start) else panic("the broker didn't start")
  if Exec.stream(server, :output)?.next() is none { panic("the broker didn't start") }

  check(port)
  if exec.stop(server, :term, 10s) is not :exited(0) { panic("the broker didn't stop cleanly") }
}
