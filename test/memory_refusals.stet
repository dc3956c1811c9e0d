// Runs the built broker with more than fits in its memory, whatever it gives up. These checks are
// that those who are refused are told so, and that the broker recovers.
import net
import random
import tasks
import ./harness {
  Client, Filler, Setup, connect, fill_memory, frame, max_payload_size, send_frames_together,
  subscribe, thousand_names, use_up_memory, with_broker,
}

// There's no backlog to give up, so a reading has to be refused until the subscribers have gone.
fn check_refused_reading(port: net.Port) {
  var lab = connect(port), crowd = use_up_memory(port, edit lab)
  lab.ask("publish laser shot 1 v", "error full")
  lab.ask("status", "shot - subscribers {crowd.size} held 13 no_shot 0 evicted 0")

  // The broker has ended a subscription by the time that it closes the connection.
  for edit client in crowd {
    client.ask("leave", "bye bad_command")
    if client.read_to_end() is not :closed { panic("a subscriber was reset") }
  }

  lab.ask("publish laser shot 1 v", "held")
  lab.ask("status", "shot - subscribers 0 held 14 no_shot 0 evicted 0")
}

// Idle connections take what the subscribers have left, until a new one has to be turned away.
fn check_refused_connection(port: net.Port) {
  var lab = connect(port), idlers = List<Client>()
  crowd = use_up_memory(port, edit lab)
  status = "shot - subscribers {crowd.size} held 13 no_shot 0 evicted 0"
  loop {
    if idlers.size + 1 == 2_000 { panic("no connection was turned away") }
    var client = connect(port)
    client.send("status\n")
    if client.is_turned_away() { break }
    client.expect_line(status)
    idlers.push(client)
  }

  lab.ask("status", status)
  for edit client in idlers {
    client.close_sending_half()
    client.expect_closed()
  }

  var newcomer = connect(port)
  newcomer.ask("status", status)
}

fn check_most_cameras(port: net.Port, count: Size, least_placed: Int) {
  var lab = connect(port)
  lab.ask("begin 1 1", "ok")
  replies = send_frames_together(port, count, 1)
  placed = replies.count(reply => reply == "placed 1")
  if placed + replies.count(reply => reply == "error full") != count { panic("a reply is wrong") }
  if placed < least_placed { panic("frames that fit were refused") }
  lab.ask("publish camera shot 1 {frame}", "placed 1")
  lab.ask("status", "shot 1 subscribers 0 held 0 no_shot 0 evicted 0")
}

// Far more arrives at once than fits, so anyone may be refused. But each has to be told so, and a
// refused reading mustn't be held.
fn check_drawn_overload(port: net.Port, seed: u64) {
  var rng = random.new(seed), lab = connect(port), held = 0, refused = 0
  for round in 1..=3 {
    _laggard = fill_memory(port, edit lab, Filler.all[rng.below(3)], last: 100 * round)
    size = (max_payload_size >> rng.below(6)) - rng.below(30_000)
    var instruments = List.filled_by((200 << 20) / size, _ => connect(port))
    var crowd = List.filled_by(rng.below(450), _ => connect(port))
    Log.line("{instruments.size} instruments send {size} bytes, and {crowd.size} subscribe")
    command = "publish probe shot 999 {frame[..size]}"
    for edit instrument in instruments { instrument.send(command) }
    for edit client in crowd {
      client.send("subscribe wait 1h optional {thousand_names()}\n")
    }

    _ = tasks.sleep(1s)  // Until the broker has read them, the lines only fill the sockets.
    for edit instrument in instruments { instrument.send("\n") }
    for edit client in crowd {
      if client.read_line() is not "subscribed" | "bye full" { panic("a subscriber wasn't told") }
    }

    for edit instrument in instruments {
      reply = instrument.read_line()
      match reply {
        "held" => held += 1
        "error full" | "bye full" => refused += 1
        else => panic("an instrument got {reply}")
      }
    }

    status = lab.status()
    if status.held + status.evicted != held { panic("a reply wasn't true") }
  }

  if refused == 0 { panic("memory was never short") }
}

fn main() {
  little_memory = Setup { memory: "160M" }
  with_broker(little_memory, check_refused_reading)
  with_broker(little_memory, check_refused_connection)
  for count in [20, 60] {
    with_broker(
      Setup { memory: "160M", history_mib: 0 },
      port => check_most_cameras(port, count, 20),
    )
  }

  small_room = Setup { memory: "160M", hold_mib: 16 }
  for seed in 0..4 {
    with_broker(small_room, port => check_drawn_overload(port, u64(seed)))
  }
}
