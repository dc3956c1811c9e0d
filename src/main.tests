// What the tests in scenes/ share. Each runs the real main on a simulated network and clock.
import server/scenarios { write_bytes }

const small_rooms: [Str] = ["--hold-mib", "1", "--backlog-mib", "1"]

// Two of these fit in a room of 1 MiB, and three don't.
pub const frame: Text = "x".repeat(400_000)

// The three commands that can place a reading in shot 1, each after what has to be sent first.
pub const placings = [
  ("end 1 200\n", "publish probe time 150 cold\n"),
  ("publish probe time 150 cold\n", "end 1 200\n"),
  ("publish probe time 150 cold\n", "begin 2 200\n"),
]

pub fn with_server(options: [Str] = small_rooms, scenario: fn()) {
  scenarios.run(main, settings: ["--listen", "127.0.0.1:8090"] + options, scenario)
}

// Sends text on the named connection, which stays open, and returns what arrives. It takes about
// 100 ms.
pub fn send(connection: Str, text: Str) -> Text {
  write_bytes(connection, text, 100ms).bytes().utf8_lossy()
}

pub fn receive(connection: Str) -> Text { send(connection, "") }

pub fn receive_lines(connection: Str) -> List<Text> { short_lines(receive(connection)) }

// Each frame is written as F.
pub fn short_lines(text: Str) -> List<Text> {
  text.lines()
    .map(line => if line.size > frame.size { "{line.trim_suffix(frame)}F" } else { "{line}" })
}

pub fn subscribe(connection: Str, terms: Str) {
  expect send(connection, "subscribe {terms}\n") == "subscribed\n"
}

// Subscribes, and returns the lines that follow `subscribed`.
pub fn catch_up(connection: Str, terms: Str) -> List<Text> {
  lines = short_lines(send(connection, "subscribe {terms}\n"))
  expect lines.first() == "subscribed"
  lines[1..]
}

pub fn run_shot(shot: Int, instrument: Str, payload: Str) {
  expect send(
    "lab",
    "begin {shot} {100 * (shot - 1)}\npublish {instrument} shot {shot} {payload}\n",
  ) == "ok\nplaced {shot}\n"
}

pub fn hold_frames(instrument: Str, stamps: [Str]) {
  for stamp in stamps {
    expect send("lab", "publish {instrument} {stamp} {frame}\n") == "held\n"
  }
}

pub fn frame_bundles(shots: [Int]) -> List<Text> {
  shots.flat_map(shot => ["bundle {shot} 1 complete", "reading {shot} camera - F"])
}
