// Runs the built broker with about as much arriving at once as fits in its memory, and with more.
import net
import random
import tasks
import ./harness {
  Filler, Setup, connect, fill_memory, frame, max_payload_size, subscribe, thousand_names,
  with_broker,
}

// Each camera sends 64 KiB of a frame every 5 ms. Returns their replies.
fn send_together(port: net.Port, count: Size, shot: Int) -> List<Text> {
  var cameras = List.filled_by(count, _ => connect(port))
  for n, edit camera in cameras { camera.send("publish cam{n} shot {shot} ") }

  part = "x".repeat(64 << 10)
  for _ in 0..max_payload_size / part.size {
    for edit camera in cameras { camera.send(part) }

    _ = tasks.sleep(5ms)
  }

  var replies = List<Text>()
  for edit camera in cameras { camera.send("\n") }
  for edit camera in cameras { replies.push(camera.read_line()) }

  replies
}

// One physicist's backlog has nearly filled the memory when another's cameras all send a frame.
fn check_cameras_beside_backlog(port: net.Port, backlog_frames: Int, camera_count: Size) {
  var laggard = subscribe(port, "wait 1h require dead optional scope"), lab = connect(port)
  for shot in 1..=backlog_frames {
    lab.ask("begin {shot} {shot}", "ok")
    lab.ask("publish scope shot {shot} {frame}", "placed {shot}")
  }

  // The limit is long enough for a busy machine to send every frame.
  names = List.filled_by(camera_count, n => "cam{n}").join(",")
  var reader = subscribe(port, "wait 20s require {names}")
  shot = backlog_frames + 1
  lab.ask("begin {shot} {shot}", "ok")
  replies = send_together(port, camera_count, shot)
  if replies.any(reply => reply != "placed {shot}") { panic("a frame wasn't placed") }
  reader.expect_line("bundle {shot} {camera_count} complete")

  // The laggard has either stayed or been told why not.
  if lab.status().subscribers != 2 { laggard.expect_line("bye too_far_behind") }
}

fn check_most_cameras(port: net.Port, count: Size, least_placed: Int) {
  var lab = connect(port)
  lab.ask("begin 1 1", "ok")
  replies = send_together(port, count, 1)
  placed = replies.count(reply => reply == "placed 1")
  if placed + replies.count(reply => reply == "error full") != count { panic("a reply is wrong") }
  if placed < least_placed { panic("frames that fit were refused") }
  lab.ask("publish camera shot 1 {frame}", "placed 1")
  lab.ask("status", "shot 1 subscribers 0 held 0 no_shot 0 evicted 0")
}

// Far more arrives at once than fits, so anyone may be refused. But each has to be told so, and a
// refused reading mustn't be held.
fn check_drawn_overload(port: net.Port, seed: u64) {
  var rng = random.new(seed), lab = connect(port), held = 0, refused = 0
  for round in 1..=3 {
    _laggard = fill_memory(port, edit lab, Filler.all[rng.below(3)], last: 100 * round)
    size = (max_payload_size >> rng.below(6)) - rng.below(30_000)
    var instruments = List.filled_by((200 << 20) / size, _ => connect(port))
    var crowd = List.filled_by(rng.below(450), _ => connect(port))
    Log.line("{instruments.size} instruments send {size} bytes, and {crowd.size} subscribe")
    command = "publish probe shot 999 {frame[..size]}"
    for edit instrument in instruments { instrument.send(command) }
    for edit client in crowd {
      client.send("subscribe wait 1h optional {thousand_names()}\n")
    }

    _ = tasks.sleep(1s)  // Until the broker has read them, the lines only fill the sockets.
    for edit instrument in instruments { instrument.send("\n") }
    for edit client in crowd {
      if client.read_line() is not "subscribed" | "bye full" { panic("a subscriber wasn't told") }
    }

    for edit instrument in instruments {
      reply = instrument.read_line()
      match reply {
        "held" => held += 1
        "error full" | "bye full" => refused += 1
        else => panic("an instrument got {reply}")
      }
    }

    status = lab.status()
    if status.held + status.evicted != held { panic("a reply wasn't true") }
  }

  if refused == 0 { panic("memory was never short") }
}

fn main() {
  backlogs: List<(Setting, Int, Size)> = [("256M", 39, 8), ("160M", 23, 4), ("384M", 61, 12)]
  for (memory, frames, cameras) in backlogs {
    with_broker(Setup { memory }, port => check_cameras_beside_backlog(port, frames, cameras))
  }

  for count in [20, 60] {
    with_broker(
      Setup { memory: "160M", history_mib: 0 },
      port => check_most_cameras(port, count, 20),
    )
  }

  small_room = Setup { memory: "160M", hold_mib: 16 }
  for seed in 0..4 {
    with_broker(small_room, port => check_drawn_overload(port, u64(seed)))
  }
}
