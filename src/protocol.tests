expect parse_command("begin 7 1800000000000000000") == :begin(7, 1_800_000_000_000_000_000)
expect parse_command("end 0 9223372036854775807") == :end(0, Int.max_value())
expect parse_command("abort 0 9223372036854775807") == :abort(0, Int.max_value())
expect parse_command(each("abort 1 2 3", "abort -1 2", "abort 1 9223372036854775808")) is none

test "a malformed announcement isn't a command" {
  line = each("", "begin 1", "begin 1 2 3", "begin -1 2", "end 1 2.5", "end 1 9223372036854775808")
  expect parse_command(line) is none
}

test "a reading's payload is the rest of its line, exactly" {
  payload = each("", " 4.2  K\t", "µs, ±3", "x".repeat(max_payload_size))
  expect parse_command("publish trap/probe-1 time 5 {payload}")
    == :publish(Reading { instrument: "trap/probe-1", stamp: :time(5), payload })
}

test "a malformed reading isn't a command" {
  rest = each(
    "a shot 1",
    "a cycle 1 x",
    "a shot one x",
    "a,b shot 1 x",
    " shot 1 x",
    "a shot 1 x\rbundle 1 0 complete",
    "{"n".repeat(max_name_size + 1)} shot 1 x",
    "a shot 1 {"x".repeat(max_payload_size + 1)}",
  )
  expect parse_command("publish {rest}") is none
}

expect parse_command("subscribe wait 1.5s require a,b optional c")
  == :subscribe(Request(required: Set.of(["a", "b"]), optional: Set.of(["c"]), wait: 1500ms))

test "a malformed subscription isn't a command" {
  rest = each("1s", "-1s require a", "soon require a", "1s require a,", "1s require a optional a")
  expect parse_command("subscribe wait {rest}") is none
}

test "a subscription may name up to a thousand instruments" {
  names = List.filled_by(max_instruments, n => "probe{n}").join(",")
  expect parse_command("subscribe wait 1s require {names}") is not none
  expect parse_command("subscribe wait 1s require {names}{each(",more", " optional more")}") is none
}

expect parse_command("subscribe wait 5m optional c")
  == :subscribe(Request(required: Set(), optional: Set.of(["c"]), wait: 5m))

fn range_in(terms: Str) -> Range? {
  :subscribe(request) = parse_command("subscribe wait 1s {terms}") else panic("it's a bad command")
  request.range
}

expect range_in("require a optional b from 0") == Range { first: 0 }
expect range_in("require a optional b from 3 to 3") == Range { first: 3, last: 3 }

// These words are still good names.
expect range_in("require from from 7") == Range { first: 7 }
expect range_in("require from optional 7") is none
expect range_in("require from optional to from 1 to 2") == Range { first: 1, last: 2 }

test "a malformed range isn't a command" {
  rest = each(
    "require a from -1",
    "require a from",
    "require a from 1 from 2",
    "from 1 require a",
    "from 1",
    "require a from 1 to",
    "require a to 2 from 1",
    "require a from 1 to 9223372036854775808",
    "require from 1",
  )
  expect parse_command("subscribe wait 1s {rest}") is none
}

// These limits are written out, so that a change to the code's constants doesn't change them too.
test "a name has 1 to 64 letters, digits or `_-./:`" {
  allowed = "abcdefghijklmnopqrstuvwxyzABCDEFGHIJKLMNOPQRSTUVWXYZ0123456789_-./:"
  for byte in 0..128 {
    line = "publish a{Char(u8(byte))}z shot 1 x"
    expect (parse_command(line) is not none) == allowed.bytes.has(u8(byte))
  }

  expect parse_command("publish {"n".repeat(64)} shot 1 x") is not none
  expect parse_command("publish {"n".repeat(65)} shot 1 x") is none
}

test "a payload has no control character but tab" {
  for byte in 0..128 {
    line = "publish a shot 1 x{Char(u8(byte))}y"
    expect (parse_command(line) is not none) == (byte >= 32 or byte == 9)
  }
}

test "the longest commands that README.md allows fit in a line" {
  names = List.filled_by(1_000, n => n.zero_pad(64)).join(",")
  publish = "publish {"n".repeat(64)} time {Int.max_value()} {"x".repeat(4 << 20)}"
  line = each("subscribe wait 1s require {names}", publish)
  expect line.size <= max_line_size and parse_command(line) is not none
  expect parse_command(if line == publish { "{line}x" } else { "{line},more" }) is none
}
