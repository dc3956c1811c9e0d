expect parse_command("begin 7 1800000000000000000") == :begin(7, 1_800_000_000_000_000_000)
expect parse_command("end 0 9223372036854775807") == :end(0, Int.max_value())

test "a malformed announcement isn't a command" {
  line = each("", "begin 1", "begin 1 2 3", "begin -1 2", "end 1 2.5", "end 1 9223372036854775808")
  expect parse_command(line) is none
}
