// Runs the built broker with many instruments, whose readings need memory as they arrive.
import net
import ./harness { Setup, connect, expect_text, max_payload_size, subscribe, with_broker }

// The digitizers' readings soon fill the memory with kept shots.
fn check_digitizers(port: net.Port) {
  var reader = subscribe(port, "wait 10s require cam from 1 to 20")
  var lab = connect(port), camera = connect(port)
  var digitizers = List.filled_by(400, _ => connect(port))
  waveform = "x".repeat(60_000)
  frame = "x".repeat(max_payload_size)
  for shot in 1..=20 {
    lab.ask("begin {shot} {shot}", "ok")
    for n, edit digitizer in digitizers {
      digitizer.ask("publish d{n} shot {shot} {waveform}", "placed {shot}")
    }

    camera.ask("publish cam shot {shot} {frame}", "placed {shot}")
    expect_text(edit reader, "bundle {shot} 1 complete\nreading {shot} cam - {frame}\n")
  }

  reader.expect_line("bye done")
}

fn main() {
  little_memory = Setup { memory: "160M" }
  with_broker(little_memory, check_digitizers)
}
