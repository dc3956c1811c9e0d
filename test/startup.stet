// Starts the built broker with options that it has to refuse or adjust.
import exec
import io
import net
import ./harness { Setup, broker_command, free_port, start_broker, stop_broker, with_broker }

fn expect_exit_code(arguments: [Text], expected: Int) {
  code = exec.run(broker_command(arguments), timeout: 30s).code()
  if code != expected { panic("expected exit code {expected}, not {code}") }
}

fn check_bad_options(port: net.Port) {
  expect_exit_code([], 2)
  for flag in ["--hold-mib", "--backlog-mib"] {
    expect_exit_code(["--listen", "127.0.0.1:{port}", flag, "0"], 2)
  }
}

fn check_port_in_use(port: net.Port) { expect_exit_code(["--listen", "127.0.0.1:{port}"], 1) }

fn check_lowered_room(port: net.Port) {
  stop_broker(start_broker(Setup { memory: "160M" }, port, log: :file("broker.log", :truncate)))
  if not io.read("broker.log").contains("--hold-mib is lowered") { panic("it wasn't logged") }
}

fn main() {
  check_bad_options(free_port())
  with_broker(Setup {}, check_port_in_use)
  check_lowered_room(free_port())
}
