import ./fixtures { link_of, script_with }
import ./playing { play }
import ./reading { lines_with, plain_timeline }

const ring_lines = "main a 500us b\nbackup a 2ms hill 3ms mill 1.5ms b\n"
const base = "duration 1s\nthreshold 300\n{ring_lines}"

test "frequency, interval, deadline and slope have defaults" {
  expect parse(base).terms == Terms {
    frequency: 50,
    interval: 250,
    samples: 4000,
    threshold: 300,
    deadline: 40_000,
    slope: 0,
  }

  expect parse("{base}frequency 60 # hertz\n\n  interval 300us\r\ndeadline 0.1s\nslope 30").terms
    == Terms {
      frequency: 60,
      interval: 300,
      samples: 3334,
      threshold: 300,
      deadline: 100_000,
      slope: 30,
    }
}

test "each direction is rerouted by itself" {
  script = parse("{base}at 20ms reroute b main\nat 10ms reroute b backup")
  expect script.from.a.fate(10_000) == :arrives(:main, 500)
  expect script.from.b.fate(10_000) == :arrives(:backup, 6500)
  expect script.from.b.fate(20_000) == :arrives(:main, 500)
}

test "a cut or a new delay affects one fiber of a span" {
  script = parse("""
    {base}
    at 0ms reroute a backup
    at 0ms reroute b backup
    at 10ms delay backup hill mill 4ms
    at 20ms cut backup hill a
    at 30ms repair backup hill a
    """)
  expect script.from.a.fate(20_000) == :arrives(:backup, 7500)
  expect script.from.b.fate(15_499) == :arrives(:backup, 6500)
  expect script.from.b.fate(15_500) == :cut_off(:backup, 2)
  expect script.from.b.fate(25_500) == :arrives(:backup, 6500)
}

test "one end's samples are dropped until they're resumed" {
  script = parse("{base}at 1ms drop a\nat 2ms resume a")
  expect script.from.a.fate(1000) == :dropped
  expect script.from.b.fate(1000) == :arrives(:main, 500)
  expect script.from.a.fate(2000) == :arrives(:main, 500)
}

const mistakes: List<(Text, Problem)> = [
  ("speed 9", :unknown_line),
  ("threshold 5", :repeated),
  ("main a 1ms b", :repeated),
  ("frequency 0", :bad_frequency),
  ("frequency 1001", :bad_frequency),
  ("slope 101", :bad_slope),
  ("slope -1", :bad_slope),
  ("slope 30%", :bad_slope),
  ("slope 2.5", :bad_slope),
  ("slope", :unknown_line),
  ("slope 30 40", :unknown_line),
  ("interval 0us", :bad_interval),
  ("interval 1000001us", :bad_interval),
  ("deadline 40", :bad_time),
  ("at -1ms drop a", :bad_time),
  ("at 1ms", :unknown_event),
  ("at 1ms drop c", :bad_end),
  ("at 1ms reroute a north", :bad_way),
  ("at 1ms cut backup a mill", :no_such_fiber),
  ("at 1ms delay main a b 1.5us", :bad_delay),
  ("at 1ms delay main a b 1001ms", :bad_delay),
  ("at 1ms delay main a b 1000001us", :bad_delay),
]

test "a mistake is reported with its line" {
  (line, problem) = mistakes[each(0..mistakes.size)]
  expect parse("{base}{line}") fails Error { line_number: 5, problem }
}

test "a time is read to the nanosecond, and then has to be whole microseconds" {
  expect parse("{base}deadline 0.30000000000000004ms").terms.deadline == 300
  expect parse("{base}deadline 300.001us") fails Error { problem: :bad_time, .. }
}

test "a route has to lead from a to b through new sites" {
  expect parse(
    each(
      "main",
      "main a",
      "main a 1ms",
      "main b 1ms a",
      "main a 1ms b 1ms",
      "main x 1ms b",
      "main a 1ms x",
    )
  ) fails Error { problem: :bad_route, .. }
  expect parse("main a 1ms {each("a", "b", "x 1ms x", "x!")} 1ms b") fails Error {
    problem: :bad_site,
    ..,
  }
}

test "a site may be named like a delay" {
  link = link_of(script_with("at 0ms reroute b backup", backup: "2ms 3ms 1500us"))
  expect link.ring.a.backup.map(fiber => copy fiber.to) == ["3ms", "b"]
  expect lines_with("b to a", plain_timeline(link, play(link)))
    == ["0.000ms  route        b to a: 1,200 samples by backup, delay 3.500ms"]
}

// A way with that many spans of 1 s.
fn main_with(spans: Size) -> Text {
  "main a {List.filled_by(spans - 1, site => "1s Site_{site}-x ").join("")}1s b\n"
}

test "each limit is allowed, and nothing past it" {
  rest = "backup a 0us b\nfrequency 1000\ninterval 1s\nduration 250000s\ndeadline 250000s\n"
  script = parse("{main_with(100)}{rest}threshold 2000000\nslope 100")
  expect script.from.at(each(End.all)).fate(0) == :arrives(:main, 100_000_000)
  expect script.terms == Terms {
    frequency: 1000,
    interval: 1_000_000,
    samples: 250_000,
    threshold: 2_000_000,
    deadline: 250_000_000_000,
    slope: 100,
  }

  expect parse(main_with(101)) fails Error { problem: :bad_route, .. }
  expect parse("threshold {each(0, 2_000_001)}") fails Error { problem: :bad_threshold, .. }
}

test "an event has to come after the route whose fiber it names" {
  expect parse("at 0ms cut main a b\n{base}") fails Error {
    line_number: 1,
    problem: :no_such_fiber,
  }

  expect parse("at 0ms reroute a backup\n{base}").from.a.fate(0) == :arrives(:backup, 6500)
}

test "a script has to be complete, and of a size that fits" {
  left_out = base.lines()[each(0..4)]
  expect parse(base.replace(left_out, "")) fails Error { line_number: none, problem: :incomplete }
  expect parse(base.replace("1s", each("0s", "62.500001s"))) fails Error {
    problem: :bad_duration,
    ..,
  }

  expect parse(base.replace("1s", "62.5s")).terms.samples == 250_000
}

const vocabulary: List<Text> =
  "at main backup a b hill 1ms 0 cut delay drop reroute \n".split(' ').map(word => word)

test "no jumble of words makes the reader panic" (picks: List<u8>) {
  text = picks.map(pick => vocabulary[pick % vocabulary.size]).join(" ")
  _ = parse(each("", base) + text) catch _ { return }
}

test "a deadline has to leave a device time to report" {
  expect parse("{base}deadline 249us") fails Error { problem: :short_deadline, .. }
  expect parse("{base}deadline 250us").terms.deadline == 250
}

const every_event: List<Text> = [
  "reroute b backup",
  "delay main a b 1ms",
  "cut backup hill a",
  "repair main b a",
  "drop a",
  "resume b",
]

// Each event is that many microseconds from the duration, which needn't be whole intervals.
test "a script is read only if all of its events are in the run, and else the first is named" (
  extra: u16,
  events: List<(i8, u8)>,
  place: u8,
) {
  duration = 200 + Int(extra)
  var lines: List<Text> = ["threshold 300"] + ring_lines.lines().map(line => copy line)
  var late = List<Text>()
  for (offset, kind) in events {
    line = "at {duration + offset}us {every_event[kind % every_event.size]}"
    lines.push(line)
    if offset > 0 { late.push(line) }
  }

  lines.insert(Int(place) % (lines.size + 1), "duration {duration}us")
  if lines.find_where(line => late.has(line)) is some(index) {
    expect parse(lines.join("\n")) fails Error { line_number: index + 1, .. }
  } else {
    expect parse(lines.join("\n")).terms.samples == duration.ceil_div(250)
  }
}
