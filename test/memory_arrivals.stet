// Runs the built broker with its memory full of what has to give way. All that arrives in these
// checks would fit in an empty broker, so nobody may be refused.
import net
import random
import tasks
import ./harness {
  Client, Filler, Setup, connect, fill_memory, frame, max_payload_size, subscribe, thousand_names,
  with_broker,
}

// Kept shots have filled the memory, and then many instruments are all partway through a reading.
fn check_burst_over_kept_shots(port: net.Port, count: Size, payload_size: Size) {
  var lab = connect(port), scopes = List.filled_by(count, _ => connect(port))
  lab.run_shots(400, "x".repeat(400_000))
  command = "publish scope shot 400 {"x".repeat(payload_size)}"
  for edit scope in scopes { scope.send(command) }
  for edit scope in scopes { scope.ask("", "placed 400") }
}

// The same, but what needs the memory is subscribers, held readings and a backlog.
fn check_growth_over_kept_shots(port: net.Port) {
  var lab = connect(port)
  lab.run_shots(40, frame)
  _crowd = List.filled_by(200, _ => subscribe(port, "wait 1h optional {thousand_names()}"))
  _laggard = subscribe(port, "wait 1h require dead optional scope")
  lab.ask("begin 41 41", "ok")
  for _ in 0..5 {
    lab.ask("publish scope shot 41 {frame}", "placed 41")
    lab.ask("publish scope shot 42 {frame}", "held")
  }

  lab.ask("status", "shot 41 subscribers 201 held 5 no_shot 0 evicted 0")
}

// The digitizers' readings soon fill the memory with kept shots.
fn check_digitizers(port: net.Port) {
  var reader = subscribe(port, "wait 10s require cam from 1 to 20")
  var lab = connect(port), camera = connect(port)
  var digitizers = List.filled_by(400, _ => connect(port))
  waveform = "x".repeat(60_000)
  for shot in 1..=20 {
    lab.ask("begin {shot} {shot}", "ok")
    for n, edit digitizer in digitizers {
      digitizer.ask("publish d{n} shot {shot} {waveform}", "placed {shot}")
    }

    camera.ask("publish cam shot {shot} {frame}", "placed {shot}")
    reader.expect_text("bundle {shot} 1 complete\nreading {shot} cam - {frame}\n")
  }

  reader.expect_line("bye done")
}

fn check_pause_within_lines(port: net.Port) {
  var lab = connect(port), probes = List.filled_by(2_000, _ => connect(port))
  lab.run_shots(400, "x".repeat(400_000))
  for edit probe in probes { probe.send("publish probe shot 400 co") }

  _ = tasks.sleep(3s)
  for edit probe in probes { probe.ask("ld", "placed 400") }
}

// Whatever arrives has to be accepted, since all of it would fit in an empty broker. In each round,
// more instruments and subscribers connect, and the instruments send readings of one size while a
// camera is partway through a frame. Some send at once, and the rest in turn.
fn check_drawn_arrivals(port: net.Port, filler: Filler, seed: u64) {
  var rng = random.new(seed), lab = connect(port), camera = connect(port)
  var instruments = List<Client>()
  for round in 1..=6 {
    _laggard = fill_memory(port, edit lab, filler, last: 100 * round)
    _crowd =
      List.filled_by(rng.below(100), _ => subscribe(port, "wait 1h optional {thousand_names()}"))
    heading = "publish probe shot {100 * round} "
    reply = "placed {100 * round}"
    camera.send(heading + frame)
    for _ in 0..1 + rng.below(600) { instruments.push(connect(port)) }

    size = 1 + rng.below(max_payload_size >> rng.below(11))
    count = min(instruments.size, (200 << 20) / size)
    at_once = rng.below(1 + min(count, (30 << 20) / size))
    Log.line("{count} of {instruments.size} instruments send {size} bytes, {at_once} at once")
    command = heading + frame[..size]
    for edit instrument in instruments[..at_once] { instrument.send(command) }
    for edit instrument in instruments[at_once..count] { instrument.ask(command, reply) }
    for edit instrument in instruments[..at_once] { instrument.ask("", reply) }

    camera.ask("", reply)
  }
}

fn main() {
  little_memory = Setup { memory: "160M" }
  with_broker(little_memory, check_growth_over_kept_shots)
  for (count, size) in [(10, max_payload_size), (150, 400_000), (500, 60_000)] {
    with_broker(little_memory, port => check_burst_over_kept_shots(port, count, size))
  }

  with_broker(little_memory, check_digitizers)
  with_broker(little_memory, check_pause_within_lines)
  for seed in 0..4 {
    for filler in Filler.all {
      with_broker(little_memory, port => check_drawn_arrivals(port, filler, u64(seed)))
    }
  }
}
