// The lines that clients send and receive. README.md describes them.
import time
import ./batch { Run }
import ./broker { Receipt, Status }
import ./bundle { Bundle }
import ./message { Message }
import ./reading { Reading, ShotNumber, Stamp, Time }
import ./request { Range, Request }
import ./timeline { Conflict }

const max_name_size = 64
const max_instruments = 1_000  // in one subscription
const max_payload_size = 4 << 20
pub const max_line_size = max_payload_size + 256

// With a control character, such as CR, a payload could pass for a line of the broker's.
const controls = ascii_set_where(byte => byte < ' ' and byte != '\t')

pub type Command =
  | begin(shot: ShotNumber, start: Time)
  | end(shot: ShotNumber, end: Time)
  | abort(shot: ShotNumber, end: Time)
  | publish(Reading)
  | subscribe(Request)
  | status

// Returns none for a line that isn't a command.
pub fn parse_command(line: [u8]) -> Command? {
  text = try line.utf8()
  if text.strip_prefix("publish ") is some(rest) { return :publish(try parse_reading(rest)) }

  // No other command has more than eleven words, and a list of millions would use up memory.
  if text.words().count() > 11 { return none }
  words = text.words().list()
  match words {
    ["begin", shot, start] => :begin(try parse_number(shot), try parse_number(start))
    ["end", shot, end] => :end(try parse_number(shot), try parse_number(end))
    ["abort", shot, end] => :abort(try parse_number(shot), try parse_number(end))
    ["status"] => :status
    ["subscribe", .., "from", first] =>
      parse_terms(words[..words.size - 2], Range { first: try parse_number(first) })
    ["subscribe", .., "from", first, "to", last] =>
      parse_terms(words[..words.size - 4], try parse_range(first, last))
    ["subscribe", ..] => parse_terms(words, none)
    else => none
  }
}

// Whether a line that starts like this would publish a reading.
pub fn is_reading(start: [u8]) -> Bool { start.starts_with("publish ") }

fn parse_number(word: Str) -> Int? { Int.of(try word.to_u64()) }

fn is_name(word: Str) -> Bool {
  1 <= word.size <= max_name_size
    and word.bytes.all(
      byte => byte is 'a'..='z' | 'A'..='Z' | '0'..='9' | '_' | '-' | '.' | '/' | ':'
    )
}

fn parse_reading(text: Str) -> Reading? {
  (instrument, after_instrument) = text.cut(' ')
  (kind, after_kind) = (try after_instrument).cut(' ')
  (number, after_number) = (try after_kind).cut(' ')
  payload = try after_number
  stamp: Stamp = match kind {
    "shot" => :shot(try parse_number(number))
    "time" => :time(try parse_number(number))
    else => return none
  }

  has_control = payload.bytes.find_in(controls) is not none
  if not is_name(instrument) or payload.size > max_payload_size or has_control { return none }
  Reading { instrument, stamp, payload }
}

fn parse_range(first_word: Str, last_word: Str) -> Range? {
  first = try parse_number(first_word)
  last = try parse_number(last_word)
  if last < first { none } else { Range { first, last } }
}

fn parse_terms(words: [Str], range: Range?) -> Command? {
  match words {
    ["subscribe", "wait", wait, "require", required] => parse_subscribe(wait, required, none, range)
    ["subscribe", "wait", wait, "optional", optional] =>
      parse_subscribe(wait, none, optional, range)
    ["subscribe", "wait", wait, "require", required, "optional", optional] => {
      parse_subscribe(wait, required, optional, range)
    }
    else => none
  }
}

fn parse_subscribe(wait: Str, required: Str?, optional: Str?, range: Range?) -> Command? {
  required_names = try parse_names(required)
  optional_names = try parse_names(optional)
  limit = try time.parse_duration(wait)
  if limit < 0s or required_names.has_any(optional_names) { return none }
  if required_names.size + optional_names.size > max_instruments { return none }
  :subscribe(Request(required_names, optional_names, limit, range))
}

fn parse_names(list: Str?) -> Set<Text>? {
  var names = Set<Text>()
  for name in (list else return names).split(',') {
    if not is_name(name) or names.size > max_instruments { return none }
    names.add(name)
  }

  names
}

pub fn announcement_reply(conflict: Conflict?) -> Text {
  if conflict is some(reason) { "error {reason.name}\n" } else { "ok\n" }
}

pub fn publish_reply(receipt: Receipt) -> Text {
  match receipt {
    :placed(shot) => "placed {shot}\n"
    :held => "held\n"
    :no_shot => "error no_shot\n"
    :full => "error full\n"
  }
}

pub fn subscribe_reply(gone: ShotNumber?) -> Text {
  if gone is some(shot) { "subscribed\ngone {shot}\n" } else { "subscribed\n" }
}

pub fn status_reply(status: Status) -> Text {
  shot = if status.latest_shot is some(number) { "{number}" } else { "-" }
  losses = "no_shot {status.no_shot} evicted {status.evicted}"
  "shot {shot} subscribers {status.subscribers} held {status.held} {losses}\n"
}

// Why the broker is closing a connection.
pub type Bye = bad_command | too_long | timed_out | too_far_behind | full | done | shutting_down

pub fn bye_line(reason: Bye) -> Text { "bye {reason.name}\n" }

// Passes on one piece at a time, since a payload may be too large to copy for each subscriber.
pub fn write_message<E>(message: Message, write: fn(Str) fails E) fails E {
  match message {
    :lost(loss) => {
      for name in loss.instruments.sorted() { write("lost {loss.shot} {name}\n") }
    }
    :supplements(run) => write_run("supplement", run, write)
    :bundle(bundle) => {
      write(bundle_line(bundle))
      for run in bundle.runs { write_run("reading", run, write) }
    }
  }
}

fn bundle_line(bundle: Bundle) -> Text {
  heading = "bundle {bundle.shot} {bundle.runs.sum(run => run.readings.size)}"
  if bundle.missing.is_empty() { return "{heading} complete\n" }
  "{heading} incomplete {bundle.missing.sorted().join(",")}\n"
}

fn write_run<E>(label: Str, run: Run, write: fn(Str) fails E) fails E {
  for placed in run.readings {
    instrument = placed.reading.instrument
    write(match placed.reading.stamp {
      :shot(_) => "{label} {placed.shot} {instrument} - "
      :time(nanoseconds) => "{label} {placed.shot} {instrument} {nanoseconds} "
    })

    write(placed.reading.payload)
    write("\n")
  }
}
