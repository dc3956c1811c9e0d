// The lines that clients send. README.md describes them.
import ./reading { ShotNumber, Time }

pub const max_line_size = 256

pub type Command = begin(shot: ShotNumber, start: Time) | end(shot: ShotNumber, end: Time)

// Returns none for a line that isn't a command.
pub fn parse_command(line: [u8]) -> Command? {
  match (try line.utf8()).words().list() {
    ["begin", shot, start] => :begin(try parse_number(shot), try parse_number(start))
    ["end", shot, end] => :end(try parse_number(shot), try parse_number(end))
    else => none
  }
}

fn parse_number(word: Str) -> Int? { Int.of(try word.to_u64()) }
