// Runs the built broker with subscribers that fall further behind than it has room for. These
// checks are of who is cut off and who is spared.
import net
import tasks
import ./harness {
  Setup, connect, frame, send_frames_together, subscribe, thousand_names, with_broker,
}

// One physicist waits for a dead instrument, and another needs neither that nor the camera.
fn check_dead_instrument(port: net.Port) {
  var lab = connect(port)
  var laggard = subscribe(port, "wait 1h require dead optional camera")
  var bystander = subscribe(port, "wait 1m require probe")
  lab.ask("begin 1 100", "ok")
  for _ in 0..60 { lab.ask("publish camera shot 1 {frame}", "placed 1") }

  lab.ask("publish probe shot 1 cold", "placed 1")
  bystander.expect_line("bundle 1 1 complete")
  laggard.expect_line("bye too_far_behind")
}

// A bundle that takes up most of the memory is being written to a physicist who has stopped
// reading.
fn check_stalled_write(port: net.Port) {
  var lab = connect(port)
  var laggard = subscribe(port, "wait 1h require gate optional camera")
  var bystander = subscribe(port, "wait 1m require probe optional scope")
  lab.ask("begin 1 100", "ok")
  for _ in 0..20 { lab.ask("publish camera shot 1 {frame}", "placed 1") }

  lab.ask("publish gate shot 1 open", "placed 1")
  laggard.expect_line("bundle 1 21 complete")

  // Several find memory short at once, and none may cut off a second subscriber for it.
  part = "x".repeat(100_000)
  _ = tasks.map_index(8, _ => {
    var scope = connect(port)
    for _ in 0..50 { scope.ask("publish scope shot 1 {part}", "placed 1") }
  })

  lab.ask("publish probe shot 1 cold", "placed 1")
  bystander.expect_line("bundle 1 401 complete")
  lab.ask("status", "shot 1 subscribers 1 held 0 no_shot 0 evicted 0")
}

// The same, but the first physicist has read it all, and so has nothing kept for it any more.
fn check_finished_write(port: net.Port) {
  var lab = connect(port)
  var reader = subscribe(port, "wait 1h require gate optional camera")
  var laggard = subscribe(port, "wait 1h require dead optional scope")
  lab.ask("begin 1 100", "ok")
  for _ in 0..20 { lab.ask("publish camera shot 1 {frame}", "placed 1") }

  lab.ask("publish gate shot 1 open", "placed 1")
  reader.expect_line("bundle 1 21 complete")
  for _ in 0..20 { reader.expect_line("reading 1 camera - {frame}") }

  reader.expect_line("reading 1 gate - open")
  for _ in 0..20 { lab.ask("publish scope shot 1 {frame}", "placed 1") }

  lab.ask("status", "shot 1 subscribers 2 held 0 no_shot 0 evicted 0")
}

// Two physicists have stopped reading, and giving up the larger write makes room enough.
fn check_two_stalled_writes(port: net.Port, is_larger_first: Bool) {
  names: List<Text> = if is_larger_first { ["big", "small"] } else { ["small", "big"] }
  var stalled =
    Map.of(names, name => (name, subscribe(port, "wait 1h require gate optional {name}")))
  var lab = connect(port)
  lab.ask("begin 1 0", "ok")
  for _ in 0..16 { lab.ask("publish big shot 1 {frame}", "placed 1") }
  for _ in 0..4 { lab.ask("publish small shot 1 {frame}", "placed 1") }

  lab.ask("publish gate shot 1 open", "placed 1")
  stalled["big"].expect_line("bundle 1 17 complete")
  stalled["small"].expect_line("bundle 1 5 complete")
  for _ in 0..8 { lab.ask("publish scope time 5 {frame}", "held") }
  for _ in 0..4 { stalled["small"].expect_line("reading 1 small - {frame}") }

  stalled["small"].expect_line("reading 1 gate - open")
  if stalled["big"].read_to_end() is not :aborted { panic("the larger write wasn't given up") }
  lab.ask("status", "shot 1 subscribers 1 held 8 no_shot 0 evicted 0")
}

// One physicist's backlog has nearly filled the memory when another's cameras all send a frame.
fn check_cameras_beside_backlog(port: net.Port, backlog_frames: Int, camera_count: Size) {
  var laggard = subscribe(port, "wait 1h require dead optional scope"), lab = connect(port)
  for shot in 1..=backlog_frames {
    lab.ask("begin {shot} {shot}", "ok")
    lab.ask("publish scope shot {shot} {frame}", "placed {shot}")
  }

  // The limit is long enough for a busy machine to send every frame.
  names = List.filled_by(camera_count, n => "cam{n}").join(",")
  var reader = subscribe(port, "wait 20s require {names}")
  shot = backlog_frames + 1
  lab.ask("begin {shot} {shot}", "ok")
  replies = send_frames_together(port, camera_count, shot)
  if replies.any(reply => reply != "placed {shot}") { panic("a frame wasn't placed") }
  reader.expect_line("bundle {shot} {camera_count} complete")

  // The laggard has either stayed or been told why not.
  if lab.status().subscribers != 2 { laggard.expect_line("bye too_far_behind") }
}

// Shots go on while no instrument reports at all. 2,080 of these bundles fit in a backlog.
fn check_silence(port: net.Port) {
  var lab = connect(port)
  var laggard = subscribe(port, "wait 1h require {thousand_names()}")
  for shot in 0..2_081 { lab.ask("begin {shot} {shot}", "ok") }

  laggard.expect_line("bye too_far_behind")
}

// Each way in which clients can leave more with the broker than it has memory for.
type Load = unfinished_bundles | unread_bundles | missing_names | held_readings

fn terms_under(load: Load, camera: Str) -> Text {
  match load {
    :unfinished_bundles => "require dead optional {camera}"
    :unread_bundles | :held_readings => "require {camera}"
    :missing_names => "require {thousand_names()}"
  }
}

// Every laggard has a camera of its own and reads nothing, and each stays within its own backlog
// for long enough to use up the memory. The bystander has to get every bundle all the same.
fn check_bystander(port: net.Port, load: Load, laggard_count: Size) {
  var lab = connect(port), bystander = subscribe(port, "wait 1m require probe")
  _laggards = List.filled_by(laggard_count, n => {
    subscribe(port, "wait 1h {terms_under(load, "camera-{n}")}")
  })

  image = "x".repeat(1 << 20)
  for shot in 0..(if load is :missing_names { 2_000 } else { 240 }) {
    lab.ask("publish probe time {shot} cold", "held")
    lab.ask("begin {shot} {shot}", "ok")
    camera = "camera-{shot % laggard_count}"
    match load {
      :unfinished_bundles | :unread_bundles =>
        lab.ask("publish {camera} shot {shot} {image}", "placed {shot}")
      :held_readings => lab.ask("publish {camera} time 1000000 {image}", "held")
      :missing_names => {}
    }

    lab.ask("end {shot} {shot + 1}", "ok")
    bystander.expect_line("bundle {shot} 1 complete")
    bystander.expect_line("reading {shot} probe {shot} cold")
  }
}

fn main() {
  little_memory = Setup { memory: "160M" }
  with_broker(little_memory, check_dead_instrument)
  with_broker(little_memory, check_finished_write)
  with_broker(little_memory, check_stalled_write)
  for is_larger_first in [true, false] {
    with_broker(little_memory, port => check_two_stalled_writes(port, is_larger_first))
  }

  with_broker(little_memory, check_silence)

  backlogs: List<(Setting, Int, Size)> = [("256M", 39, 8), ("160M", 23, 4), ("384M", 61, 12)]
  for (memory, frames, cameras) in backlogs {
    with_broker(Setup { memory }, port => check_cameras_beside_backlog(port, frames, cameras))
  }

  for load in Load.all {
    // If more cameras than that each had a frame to hold, NOTES.md would let one be refused.
    most = if load is :held_readings { 50 } else { 200 }
    for laggard_count in [1, 8, most] {
      Log.line("{load.name}, with {laggard_count} laggards")
      with_broker(little_memory, port => check_bystander(port, load, laggard_count))
    }
  }
}
