// What's remembered of evicted readings, until an announcement says which shot has lost them.
must only panic explicitly

import ./reading { Reading, Time }
import ./timeline { Shot, Timeline }

// A record that reaches twice this many spans is cut down to this many.
const spans_kept = 1_000

type Point = Int where it >= 0  // a timestamp or a shot number

// The instrument may have lost a reading anywhere from `first` to `last`. If there's no instrument,
// any may have.
data Span { instrument: Text?, first: Point, last: Point }

spec fn Span.has(self, name: Str, point: Int) -> Bool {
  @first <= point <= @last and if @instrument is some(own) { own == name }
}

spec fn any_has(spans: [Span], name: Str, point: Int) -> Bool {
  any span in spans { span.has(name, point) }
}

pub type Evictions { by_time: List<Span> = [], by_number: List<Span> = [] }

pub fn Evictions.new() -> Evictions { Evictions {} }

pub spec fn Evictions.has(self, evicted: Reading) -> Bool {
  match evicted.stamp {
    :time(time) => any_has(@by_time, evicted.instrument, time)
    :shot(number) => any_has(@by_number, evicted.instrument, number)
  }
}

pub spec fn Evictions.has_all(self, earlier: Evictions) -> Bool {
  every evicted: Reading {
    if earlier.has(evicted) { @has(evicted) }
  }
}

pub fn Evictions.add(edit self, evicted: Reading) {
  claim never panics
  claim terminates
  claim @has(evicted) and @has_all(old self)

  match evicted.stamp {
    :time(time) => add_point(edit @by_time, evicted.instrument, time)
    :shot(number) => add_point(edit @by_number, evicted.instrument, number)
  }
}

fn add_point(edit spans: List<Span>, instrument: Str, point: Point) {
  claim any_has(spans, instrument, point) and covers_all(spans, old spans)

  if spans.size >= 2 * spans_kept { join_closest(edit spans) }
  spans.push(Span { instrument, first: point, last: point })
}

spec fn covers_all(spans: [Span], earlier: [Span]) -> Bool {
  every name: Text {
    every point: Int {
      if any_has(earlier, name, point) { any_has(spans, name, point) }
    }
  }
}

// Joining the closest keeps a clock that's far ahead from spreading its losses over the real shots.
fn join_closest(edit spans: List<Span>) {
  proved require spans.size > spans_kept
  claim covers_all(spans, old spans)

  by_name = Set.of(spans.map(span => span.instrument else "")).size <= spans_kept / 2
  spans.sort_by(span => (group_of(span, by_name), span.first))
  gaps = List.filled_by(spans.size - 1, at => gap_between(spans[at], spans[at + 1], by_name))
  spans = joined(spans, by_name, max_gap: gaps.sorted()[gaps.size - spans_kept])
}

fn group_of(span: Span, by_name: Bool) -> Str {
  if by_name and span.instrument is some(name) { name } else { "" }
}

fn gap_between(before: Span, after: Span, by_name: Bool) -> Int {
  if group_of(before, by_name) != group_of(after, by_name) { return Int.max_value() }
  after.first - before.last
}

fn joined(spans: [Span], by_name: Bool, max_gap: Int) -> List<Span> {
  claim covers_all(result, spans)

  var fewer = List<Span>()
  for span in spans {
    if edit fewer.last() is some(latest) and gap_between(latest, span, by_name) <= max_gap {
      latest.absorb(span)
    } else {
      fewer.push(span)
    }
  }

  fewer
}

fn Span.absorb(edit self, other: Span) {
  if @instrument != other.instrument { @instrument = none }
  @first = min(@first, other.first)
  @last = max(@last, other.last)
}

// The instruments that may have lost a reading of one shot.
pub type Lost { names: Set<Text> = Set(), is_everyone: Bool = false }

pub fn Lost.new() -> Lost { Lost {} }
pub fn Lost.has(self, instrument: Str) -> Bool { @is_everyone or @names.has(instrument) }
pub fn Lost.is_empty(self) -> Bool { not @is_everyone and @names.is_empty() }

// Standing for every instrument counts as one name.
pub fn Lost.count(self) -> Int { @names.size + Int(@is_everyone) }

pub fn Lost.add_all(edit self, other: Lost) {
  claim every name: Text { @has(name) == ((old self).has(name) or other.has(name)) }

  @names.add_all(other.names)
  if other.is_everyone { @is_everyone = true }
}

fn Lost.add_between(edit self, spans: [Span], first: Int, last: Int) {
  claim every name: Text {
    if (old self).has(name) { @has(name) }
  }

  claim every name: Text {
    every point in first..=last {
      if any_has(spans, name, point) { @has(name) }
    }
  }

  for span in spans {
    if span.last < first or last < span.first { continue }
    if span.instrument is some(name) { @names.add(name) } else { @is_everyone = true }
  }
}

pub fn Evictions.lost_in(self, shot: Shot) -> Lost {
  claim every evicted: Reading {
    if @has(evicted) and shot.covers(evicted.stamp) { result.has(evicted.instrument) }
  }

  var lost = Lost()
  lost.add_between(@by_number, shot.number, shot.number)
  if shot.end is some(end) { lost.add_between(@by_time, shot.start, end - 1) }
  lost
}

// The latest timestamp that the shot may have lost.
pub fn Evictions.last_time_in(self, shot: Shot) -> Time? {
  proved require if shot.end is some(end) { shot.start < end }
  claim if result is some(time) { shot.covers(:time(time)) }
  claim every evicted: Reading {
    if @has(evicted) and shot.covers(evicted.stamp) and evicted.stamp is :time(time) {
      result is some(last) and time <= last
    }
  }

  end = try shot.end
  var latest: Time? = none
  for span in @by_time {
    if span.last < shot.start or end <= span.first { continue }
    latest = max(latest else 0, min(span.last, end - 1))
  }

  latest
}

// Each span is cut back to its first stamp that still awaits a shot, or dropped if it has none.
pub fn Evictions.forget_settled(edit self, shots: Timeline) {
  claim every evicted: Reading {
    if (old self).has(evicted) and shots.leaves_open(evicted.stamp) { @has(evicted) }
  }

  @by_time = @by_time.filter_map(span => Span {
    ..span,
    first: try shots.first_open_time(span.first, span.last),
  })

  @by_number = @by_number.filter_map(span => Span {
    ..span,
    first: try shots.first_open_number(span.first, span.last),
  })
}
