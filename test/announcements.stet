// Runs the built broker through the announcements that give it the most to do.
import net
import tasks
import ./harness {
  Setup, connect, expect_within_ten_seconds, subscribe, use_up_memory, with_broker,
}

fn check_wanted_release(port: net.Port) {
  var readers = List.filled_by(499, _ => subscribe(port, "wait 5m require counter"))
  var bystander = subscribe(port, "wait 5m require laser"), lab = connect(port)
  lab.ask("begin 1 0", "ok")
  lab.ask_many(130_000, "held", time => "publish counter time {time} v")
  lab.ask("end 1 10000000", "ok")
  lab.ask("publish laser shot 1 v", "placed 1")
  bystander.expect_line("bundle 1 1 complete")

  readings = List.filled_by(130_000, time => "reading 1 counter {time} v\n").join("")
  tasks.each(edit readers, (_, reader) => {
    reader.expect_line("bundle 1 130000 complete")
    reader.expect_text(readings)
  })

  lab.ask("status", "shot 1 subscribers 500 held 0 no_shot 0 evicted 0")
}

fn check_unwanted_release(port: net.Port, name_count: Int, ending: Str) {
  _bystanders = List.filled_by(500, _ => subscribe(port, "wait 5m require laser"))
  var lab = connect(port)
  lab.ask("begin 1 0", "ok")
  lab.ask_many(2_000_000, "held", time => "publish counter-{time % name_count} time {time} v")
  expect_within_ten_seconds(() => {
    lab.ask("{ending} 1 10000000", "ok")
    lab.ask("abort 1 1999999", "error out_of_order")
    lab.ask("abort 1 2000000", "ok")
  })

  lab.ask("status", "shot 1 subscribers 500 held 0 no_shot 0 evicted 0")
}

// Each way in which an announcement can pass on held readings of shot 2.
table Route     | stamp: Str | announcement: Str | role: Str {
  own_begin     | "shot"     | "begin 2 2"       | "require"
  own_end       | "time"     | "end 2 3"         | "require"
  own_abort     | "time"     | "abort 2 3"       | "require"
  next_begin    | "time"     | "begin 3 3"       | "require"
  as_supplement | "time"     | "end 2 3"         | "optional"
}

// All but one of the subscribers want every held reading. There's memory for the readings and the
// subscriptions, but not for a copy of either for each subscriber.
fn check_route(port: net.Port, route: Route, name_count: Int, count: Int) {
  names = List.filled_by(name_count, n => n.zero_pad(64))
  var readers = List.filled_by(499, _ => subscribe(port, "wait 5m {route.role} {names.join(",")}"))
  var bystander = subscribe(port, "wait 5m require laser"), lab = connect(port)
  if route is not :own_begin { lab.ask("begin 2 2", "ok") }
  each = count / name_count
  lab.ask_many(count, "held", n => "publish {names[n / each]} {route.stamp} 2 v")
  lab.ask(route.announcement, "ok")
  lab.ask("publish laser shot 2 v", "placed 2")
  bystander.expect_line("bundle 2 1 complete")

  (label, bundled) = if route is :as_supplement { ("supplement", 0) } else { ("reading", count) }
  time = if route is :own_begin { "-" } else { "2" }
  lines = List.filled_by(count, n => "{label} 2 {names[n / each]} {time} v\n").join("")
  tasks.each(edit readers, (_, reader) => {
    reader.expect_line("bundle 2 {bundled} complete")
    reader.expect_text(lines)
  })
}

// Memory is short, and nobody has a backlog that could be given up.
fn check_begin_when_short(port: net.Port) {
  var lab = connect(port)
  crowd = use_up_memory(port, edit lab)
  lab.ask("begin 1 0", "ok")
  lab.ask("status", "shot 1 subscribers {crowd.size} held 13 no_shot 0 evicted 0")
}

// All of the subscribers' queues outgrow their space at the same announcement.
fn check_growing_together(port: net.Port) {
  _laggards = List.filled_by(499, _ => subscribe(port, "wait 1h require dead"))
  var bystander = subscribe(port, "wait 1h optional laser"), lab = connect(port)
  for shot in 0..5_000 {
    lab.ask("begin {shot} {shot}", "ok")
    bystander.expect_line("bundle {shot} 0 complete")
  }
}

fn main() {
  limits: List<Setting> = ["700M", "1G", "2G"]
  for memory in limits { with_broker(Setup { memory }, check_wanted_release) }

  large_room = Setup { memory: "8G", hold_mib: 2048 }
  for (name_count, ending) in [(1, "end"), (2_000_000, "end"), (2_000_000, "abort")] {
    with_broker(large_room, port => check_unwanted_release(port, name_count, ending))
  }

  little_memory = Setup { memory: "160M" }
  with_broker(little_memory, check_begin_when_short)
  with_broker(little_memory, check_growing_together)
  for route in Route.all {
    for (name_count, count) in [(1, 10_000), (1_000, 1_000)] {
      Log.line("{route.name}, with {name_count} names")
      with_broker(little_memory, port => check_route(port, route, name_count, count))
    }
  }
}
