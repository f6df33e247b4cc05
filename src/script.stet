// Reads a script, which describes the ring and what happens to it. README.md has the syntax.
import time { NanoDuration }
import ./line { Both, End }
import ./ring { Delay, Direction, Fiber, Way }
import ./terms { Hertz, Interval, SampleCount, Slope, Terms, Threshold, Time }

const max_spans = 100

// `from.a` carries the samples that a sends.
pub data Script { terms: Terms, from: Both<Direction> }

pub table Problem | message: LogLine {
  unknown_line    | "expected a setting, `main`, `backup` or `at`"
  unknown_event   | "expected reroute, delay, cut, repair, drop or resume, with its operands"
  repeated        | "this was already given"
  bad_frequency   | "the frequency is from 1 to 1000 hertz"
  bad_threshold   | "the threshold is from 1 to 2000000 amps"
  bad_slope       | "the slope is a whole number from 0 to 100"
  bad_interval    | "the interval is from 1us to 1s, in whole microseconds"
  bad_delay       | "a delay is from 0us to 1s, in whole microseconds"
  bad_time        | "a time is from 0us to 250000s, in whole microseconds"
  bad_end         | "the ends are a and b"
  bad_way         | "the ways are main and backup"
  bad_route       | "expected 1 to 100 spans from a to b, as in `a 2ms hill 3ms b`"
  bad_site        | "a site's name is letters, digits, - and _, and comes once on the ring"
  no_such_fiber   | "no fiber on that way leads from the first site to the second"
  late_event      | "this event is later than the duration"
  incomplete      | "a script needs duration, threshold, main and backup"
  bad_duration    | "the duration has to cover 1 to 250000 samples"
  short_deadline  | "the deadline has to be at least one interval, or no device could meet it"
}

pub data Error { line_number: Int?, problem: Problem }

Error is Shown {
  fn text(self) -> LogLine {
    if @line_number is some(number) {
      "line {number}: {@problem.message}"
    } else {
      @problem.message
    }
  }
}

// The duration may be on a later line, so an event's time is checked once all have been read.
data EventLine { line_number: Int, at: Time }

// What has been read so far.
type Draft {
  given: Set<Text> = Set(),
  sites: Set<Text> = Set.of(["a", "b"]),
  frequency: Hertz = 50,
  interval: Interval = 250,
  deadline: Time = 40_000,
  slope: Slope = 0,
  duration: Time? = none,
  threshold: Threshold? = none,
  events: List<EventLine> = [],
  from: Both<Direction> = Both {
    a: Direction { main: [], backup: [] },
    b: Direction { main: [], backup: [] },
  },
}

pub fn parse(text: Str) -> Script fails Error {
  var draft = Draft {}
  for index, line in text.lines() {
    words = line.cut('#').0.words().list()
    line_number = index + 1
    draft.read_line(line_number, words) catch problem { fail Error { line_number, problem } }
  }

  late_line = draft.first_late_line()
  script = draft.finish() catch problem { fail Error { line_number: none, problem } }
  if late_line is not none { fail Error { line_number: late_line, problem: :late_event } }
  script
}

fn Draft.read_line(edit self, line_number: Int, words: [Str]) {
  keyword = words.first() else return
  if keyword != "at" and not @given.add(keyword) { fail Problem.repeated }
  match words {
    ["frequency", word] => @frequency = parse_hertz(word) else fail Problem.bad_frequency
    ["threshold", word] => @threshold = parse_threshold(word) else fail Problem.bad_threshold
    ["slope", word] => @slope = parse_slope(word) else fail Problem.bad_slope
    ["interval", word] => @interval = parse_interval(word) else fail Problem.bad_interval
    ["duration", word] => @duration = parse_time(word)
    ["deadline", word] => @deadline = parse_time(word)
    ["main" | "backup", ..] => @read_route(parse_way(keyword), words[1..])
    ["at", word, ..] => {
      at = parse_time(word)
      @read_event(at, words[2..])
      @events.push(EventLine { line_number, at })
    }
    else => fail Problem.unknown_line
  }
}

// Reads `a 2ms hill 3ms b`. Each span has two fibers, one for each direction.
fn Draft.read_route(edit self, way: Way, words: [Str]) {
  spans = words.size / 2
  if words.size % 2 == 0 or not (1 <= spans <= max_spans) { fail Problem.bad_route }
  if words[0] != "a" or words[words.size - 1] != "b" { fail Problem.bad_route }
  for span in 0..spans {
    (near, far) = (words[2 * span], words[2 * span + 2])
    if span > 0 and not (is_site_name(near) and @sites.add(near)) { fail Problem.bad_site }
    delay = parse_delay(words[2 * span + 1])
    @from.a.fibers(way).push(Fiber.new(near, far, delay))
    @from.b.fibers(way).insert(0, Fiber.new(far, near, delay))
  }
}

fn Draft.read_event(edit self, at: Time, words: [Str]) {
  match words {
    ["reroute", end, way] => @from.at(parse_end(end)).way.change(at, parse_way(way))
    ["drop", end] => @from.at(parse_end(end)).is_dropping.change(at, true)
    ["resume", end] => @from.at(parse_end(end)).is_dropping.change(at, false)
    ["cut", way, from, to] => @fiber(parse_way(way), from, to).is_cut.change(at, true)
    ["repair", way, from, to] => @fiber(parse_way(way), from, to).is_cut.change(at, false)
    ["delay", way, from, to, delay] => {
      @fiber(parse_way(way), from, to).delay.change(at, parse_delay(delay))
    }
    else => fail Problem.unknown_event
  }
}

fn Draft.fiber(self, way: Way, from: Str, to: Str) -> edit Fiber fails Problem {
  for end in End.all {
    fibers = @from.at(end).fibers(way)
    if fibers.find_where(fiber => fiber.from == from and fiber.to == to) is some(index) {
      return @from.at(end).fibers(way)[index]
    }
  }

  fail Problem.no_such_fiber
}

fn Draft.first_late_line(self) -> Int? {
  duration = try @duration
  @events.first_where(event => event.at > duration)?.line_number
}

fn Draft.finish(take self) -> Script {
  duration = @duration else fail Problem.incomplete
  threshold = @threshold else fail Problem.incomplete
  if not (@given.has("main") and @given.has("backup")) { fail Problem.incomplete }
  samples = SampleCount.of(duration.ceil_div(@interval)) else fail Problem.bad_duration
  if @deadline < @interval { fail Problem.short_deadline }
  Script {
    terms: Terms {
      frequency: @frequency,
      interval: @interval,
      samples,
      threshold,
      deadline: @deadline,
      slope: @slope,
    },
    from: @from,
  }
}

fn is_site_name(word: Str) -> Bool {
  word.bytes.all(byte => byte.is_letter() or byte.is_digit() or byte is '-' | '_')
}

fn parse_end(word: Str) -> End { End.from_name(word) else fail Problem.bad_end }
fn parse_way(word: Str) -> Way { Way.from_name(word) else fail Problem.bad_way }
fn parse_hertz(word: Str) -> Hertz? { Hertz.of(try word.to_int()) }
fn parse_interval(word: Str) -> Interval? { Interval.of(try parse_micros(word)) }
fn parse_slope(word: Str) -> Slope? { Slope.of(try word.to_int()) }
fn parse_threshold(word: Str) -> Threshold? { Threshold.of(try word.to_int()) }

// A part of a microsecond is refused, since rounding it would change the sum along a route.
fn parse_micros(word: Str) -> Int? {
  nanos = (try NanoDuration.read(word)).ns
  if nanos % 1000 == 0 { nanos / 1000 } else { none }
}

fn parse_time(word: Str) -> Time {
  Time.of(parse_micros(word) else fail Problem.bad_time) else fail Problem.bad_time
}

fn parse_delay(word: Str) -> Delay {
  Delay.of(parse_micros(word) else fail Problem.bad_delay) else fail Problem.bad_delay
}
