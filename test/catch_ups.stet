// Runs the built broker through the largest catch-ups, and with too little memory for them.
import net
import tasks
import ./harness { Client, Setup, connect, frame, subscribe, subscribe_until_full, with_broker }

const terms = "wait 5m require camera"

fn bundle_text(shot: Int, payload: Str) -> Text {
  "bundle {shot} 1 complete\nreading {shot} camera - {payload}\n"
}

fn run_and_read(edit lab: Client, edit reader: Client, shot: Int, payload: Str) {
  lab.run_shot(shot, payload)
  reader.expect_text(bundle_text(shot, payload))
}

fn read_gone(edit client: Client) -> Int {
  client.read_line().strip_prefix("gone ")?.to_int() else panic("no shot is gone")
}

// There's room for every shot, but memory for only about twenty.
fn check_history_that_fills_memory(port: net.Port) {
  var lab = connect(port), reader = subscribe(port, terms)
  for shot in 1..=200 { run_and_read(edit lab, edit reader, shot, frame) }

  var late = subscribe(port, "{terms} from 1")
  gone = read_gone(edit late)
  if gone > 185 { panic("shots were dropped while memory wasn't short") }
  for shot in gone + 1..=200 { late.expect_text(bundle_text(shot, frame)) }
}

// The same with thousands of shots, so that the catch-up itself needs megabytes.
fn check_many_shots_that_fill_memory(port: net.Port) {
  var lab = connect(port)
  payload = "x".repeat(10_000)
  lab.run_shots(12_000, payload)
  var late = subscribe(port, "{terms} from 1 to 12000")
  gone = read_gone(edit late)
  if gone > 7_000 { panic("shots were dropped while memory wasn't short") }
  for shot in gone + 1..=12_000 { late.expect_text(bundle_text(shot, payload)) }

  late.expect_line("bye done")
}

// A catch-up that isn't read holds on to its shots after they've been dropped.
fn check_stalled_catch_up(port: net.Port) {
  var lab = connect(port), reader = subscribe(port, terms)
  for shot in 1..=30 { run_and_read(edit lab, edit reader, shot, frame) }

  var stalled = subscribe(port, "{terms} from 1")
  for shot in 31..=60 { run_and_read(edit lab, edit reader, shot, frame) }
  for _ in 0..10 { lab.ask("publish scope shot 99 {frame}", "held") }

  if stalled.read_to_end() is not :aborted { panic("the catch-up wasn't given up") }
  run_and_read(edit lab, edit reader, 61, frame)
}

fn check_crowd(port: net.Port) {
  var lab = connect(port), reader = subscribe(port, terms)
  for shot in 1..=20_000 { run_and_read(edit lab, edit reader, shot, "v") }

  var crowd = List.filled_by(499, _ => connect(port))
  for edit client in crowd { client.send("subscribe {terms} from 1\n") }

  bundles = List.filled_by(20_000, at => bundle_text(at + 1, "v")).join("")
  tasks.each(edit crowd, (_, client) => {
    if client.is_turned_away() { return }
    client.expect_line("subscribed")
    client.expect_text(bundles)
  })

  run_and_read(edit lab, edit reader, 20_001, "v")
  if lab.status().subscribers == 1 { panic("all were refused") }
}

// These catch-ups wait for a dead instrument, so they hold their memory until one is refused.
fn check_waiting_crowd(port: net.Port, shot_count: Int) {
  var lab = connect(port)
  lab.run_shots(shot_count, "v")
  var reader = subscribe(port, terms)
  crowd = subscribe_until_full(port, "wait 1h require dead optional camera from 1")
  if not 1 <= crowd.size < 499 { panic("memory didn't limit the catch-ups") }

  // No shot has been dropped for them, even by the next reading.
  lab.ask("publish scope shot 1 {frame}", "placed 1")
  var late = subscribe(port, "{terms} from 1 to 1")
  late.expect_text("{bundle_text(1, "v")}bye done\n")

  next = shot_count + 1
  run_and_read(edit lab, edit reader, next, frame)
  lab.ask("status", "shot {next} subscribers {crowd.size + 1} held 0 no_shot 0 evicted 0")
}

// From about the 200th, other instruments' readings in kept shots fill the memory. The crowd's
// bundles are few enough to fit in its sockets.
fn check_fetches_from_busy_shots(port: net.Port) {
  _crowd = List.filled_by(60, _ => subscribe(port, "wait 1s optional other"))
  var lab = connect(port)
  payload = "x".repeat(100)
  for shot in 1..=400 {
    lab.ask("begin {shot} {shot}", "ok")
    lab.ask_many(10_000, "placed {shot}", n => "publish ch{n % 100} shot {shot} {payload}")
    lab.ask("publish laser shot {shot} v", "placed {shot}")
    var fetch = subscribe(port, "wait 0s require laser from {shot} to {shot}")
    fetch.expect_text("bundle {shot} 1 complete\nreading {shot} laser - v\nbye done\n")
  }

  var resumed = subscribe(port, "wait 1s require laser from 400")
  resumed.expect_text("bundle 400 1 complete\nreading 400 laser - v\n")
}

fn check_most_shots(port: net.Port) {
  var lab = connect(port)
  lab.ask_many(100_001, "ok", shot => "begin {shot} {shot}")
  var late = subscribe(port, "wait 0s require camera from 0 to 100000")
  bundles = List.filled_by(100_000, at => "bundle {at + 1} 0 incomplete camera\n").join("")
  late.expect_text("gone 0\n{bundles}bye done\n")
}

// One shot fills the default room exactly.
fn check_most_readings(port: net.Port) {
  var lab = connect(port)
  count = 131_071
  lab.ask("begin 1 0", "ok")
  lab.ask_many(count, "placed 1", _ => "publish camera shot 1 ")
  var late = subscribe(port, "{terms} from 1")
  late.expect_text("bundle 1 {count} complete\n{"reading 1 camera - \n".repeat(count)}")

  lab.ask("publish camera shot 1 ", "placed 1")
  late.expect_line("supplement 1 camera - ")
  var too_late = subscribe(port, "{terms} from 1 to 1")
  too_late.expect_text("gone 1\nbye done\n")
}

fn main() {
  large_room = Setup { memory: "160M", history_mib: 1024 }
  with_broker(large_room, check_history_that_fills_memory)
  with_broker(large_room, check_many_shots_that_fill_memory)
  with_broker(large_room, check_stalled_catch_up)
  with_broker(Setup { memory: "700M" }, check_crowd)
  for shot_count in [2_048, 65_536] {
    with_broker(large_room, port => check_waiting_crowd(port, shot_count))
  }

  with_broker(Setup { memory: "1G", history_mib: 4096 }, check_fetches_from_busy_shots)
  with_broker(Setup {}, check_most_shots)
  with_broker(Setup {}, check_most_readings)
}
