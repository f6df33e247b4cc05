import ./alignment { imbalances }
import ./brief
import ./fixtures { EventTime, FaultStart, link_of, link_with, script_with }
import ./line { Both, Recording }
import ./link { Link }
import ./terms { Hertz, Slope }
import ./timeline

// Runs two devices against each other, with a feeding the faults.
fn play(link: Link, load: Amps, infeeds: List<Infeed>, timing: Timing) -> Recording {
  play_both(link, load, Both { a: infeeds, b: [] }, timing)
}

fn play_both(link: Link, load: Amps, infeeds: Both<List<Infeed>>, timing: Timing) -> Recording {
  play_setups(
    link,
    Setup { end: :a, load, infeeds: infeeds.a, timing },
    Setup { end: :b, load, infeeds: infeeds.b, timing },
  )
}

fn play_setups(link: Link, a: Setup, b: Setup) -> Recording {
  var devices = Both { a: Device(a, link.terms), b: Device(b, link.terms) }
  var sent = Both { a: List<Amps>(), b: List<Amps>() }
  var received = Both { a: List<Delivery>(), b: List<Delivery>() }
  for step in 0..link.terms.samples {
    for end in End.all {
      sent.at(end).push(devices.at(end).take_sample(received.at(end)).amps)
    }

    for end in End.all {
      received.at(end) = link.deliveries(end.other(), step, sent.at(end.other()))
    }
  }

  Recording { from: Both { a: devices.a.taken, b: devices.b.taken } }
}

fn outcomes(link: Link, load: Amps, infeeds: List<Infeed>, timing: Timing) -> List<Text> {
  entries = timeline.build(link, play(link, load, infeeds, timing))
  entries.map(entry => copy entry.event.label()).filter(label => label == label.upper_ascii())
}

const fault: Infeed = Infeed { start: 100ms, length: 30ms, amps: 4000 }

test "an imbalance fools devices that time by echo, but not those that time by GPS" {
  link = link_with("at 50ms reroute b backup")
  expect outcomes(link, 1000, [], :echo) == ["LINK", "LINK"]
  expect outcomes(link, 1000, [], :gps) == []
  expect outcomes(link, 300, [], :echo) == []
}

test "both devices clear a fault, unless one of them can't hear the other" {
  timing = each(Timing.all)
  expect outcomes(link_with(""), 1000, [fault], timing) == ["JUSTIFIED", "JUSTIFIED"]
  expect outcomes(link_with("at 90ms cut main a b"), 1000, [fault], timing)
    == ["MISSED", "JUSTIFIED"]
}

// This imbalance is too small to disconnect a healthy line, but lets a device see a fault early.
fn slightly_unbalanced() -> Link {
  link_of(script_with("at 0ms delay main b a 2ms", duration: "200ms", backup: "2ms"))
}

test "a fault justifies the disconnections that come before its samples reach the threshold" {
  link = slightly_unbalanced()
  recording = play(link, 1000, [Infeed { start: 100ms, length: 60ms, amps: 400 }], :echo)
  entries = timeline.build(link, recording)
  lines = entries
    .filter(entry => entry.event is :disconnection(_, _))
    .map(entry => entry.line(link, recording))
  expect lines == [
    "   101.500ms  JUSTIFIED    b disconnects: aligned samples differed by 305 A at 102.750ms\n",
    "   102.250ms  JUSTIFIED    a disconnects: aligned samples differed by 305 A at 102.750ms\n",
  ]
  expect timeline.totals_line(entries)
    == "total justified=2 link=0 missed=0 unexplained=0 undecided=0\n"
}

test "the link isn't blamed for a fault, wherever in the cycle it begins" {
  link = slightly_unbalanced()
  expect outcomes(link, 1000, [], :echo) == []
  infeed = Infeed { start: each(100..120) * 1ms, length: 60ms, amps: 400 }
  expect outcomes(link, 1000, [infeed], :echo) == ["JUSTIFIED", "JUSTIFIED"]
}

// The imbalance and disconnection lines of a 300 ms run, in which a feeds a fault with that peak
// from 100 ms to 160 ms.
fn lines_with_fault(backup: Str, events: Str, amps: Amps) -> List<Text> {
  link = link_of(script_with(events, backup: backup))
  recording = play(link, 1000, [Infeed { start: 100ms, length: 60ms, amps }], :echo)
  timeline.build(link, recording)
    .filter(entry => entry.event is :imbalance(_, _) | :disconnection(_, _))
    .map(entry => copy entry.line(link, recording).trim())
}

const rerouted = "at 0ms reroute b backup"

test "a real fault doesn't inflate a harmless imbalance" {
  harmless: List<Text> = [
    "0.750ms  imbalance    at a: 0.900ms in, 0.500ms out, until 299.500ms; false difference 62 A",
    "1.000ms  imbalance    at b: 0.500ms in, 0.900ms out, until 299.750ms; false difference 63 A",
  ]
  expect lines_with_fault("900us", rerouted, 0) == harmless
  expect lines_with_fault("900us", rerouted, 4000)
    == harmless + [
      "101.000ms  JUSTIFIED    a disconnects: aligned samples differed by 1236 A at 101.000ms",
      "101.000ms  JUSTIFIED    b disconnects: aligned samples differed by 1236 A at 101.000ms",
    ]
}

test "a false difference is the healthy line's, unless the fault is too weak to show" {
  (backup, amps, ending) = each(
    ("6500us", 4000, "false difference 908 A, enough to disconnect; needs a slope of 91%"),
    ("2ms", 400, "false difference 234 A"),
    ("2ms", 200, "false difference 282 A, enough to disconnect; needs a slope of 32%"),
  )
  line = lines_with_fault(backup, rerouted, amps).first_where(line => line.contains("at a:"))
    else panic("a has an imbalance")
  expect line.ends_with(ending)
}

test "an imbalance that lasts only during a fault is listed, but not measured" {
  events = "at 110ms reroute b backup\nat 150ms reroute b main"
  expect lines_with_fault("900us", events, 4000).filter(line => line.contains("imbalance")) == [
    "110.000ms  imbalance    at a: 0.900ms in, 0.500ms out, until 149.750ms; false difference unknown, too near a fault",
    "111.000ms  imbalance    at b: 0.500ms in, 0.900ms out, until 150.750ms; false difference unknown, too near a fault",
  ]
}

// The timeline of a route with 0.4 ms of imbalance, when 10 kA more flows through it from 100 ms to
// 160 ms. a feeds the real faults.
fn with_outside_fault(slope_line: Str, real_faults: List<Infeed>) -> List<Text> {
  link = link_of(script_with("{rerouted}\n{slope_line}", backup: "900us"))
  outside = Infeed { start: 100ms, length: 60ms, amps: 10_000 }
  infeeds = Both { a: real_faults + [outside], b: [Infeed { ..outside, amps: -10_000 }] }
  recording = play_both(link, 1000, infeeds, :echo)
  timeline.build(link, recording).map(entry => copy entry.line(link, recording).trim())
}

// Those that have that word, up to any colon.
fn heads_with(word: Str, lines: [Text]) -> List<Text> {
  lines.filter(line => line.contains(word)).map(line => copy line.cut(':').0)
}

test "a slope that's steep enough rides through an outside fault" {
  expect heads_with("disconnects", with_outside_fault("slope 27", [])) == []
  expect heads_with("disconnects", with_outside_fault(each("slope 26", "slope 0", ""), []))
    == ["101.000ms  LINK         a disconnects", "101.000ms  LINK         b disconnects"]
}

test "an imbalance names the least slope that rides through the outside fault" {
  (slope_line, effect) = each(
    ("slope 27", "restrained"),
    ("slope 100", "restrained"),
    ("slope 26", "enough to disconnect"),
    ("slope 0", "enough to disconnect"),
    ("", "enough to disconnect"),
  )
  expect with_outside_fault(slope_line, []).filter(line => line.contains("imbalance")) == [
    "0.750ms  imbalance    at a: 0.900ms in, 0.500ms out, until 299.500ms; false difference 690 A, {effect}; needs a slope of 27%",
    "1.000ms  imbalance    at b: 0.500ms in, 0.900ms out, until 299.750ms; false difference 691 A, {effect}; needs a slope of 27%",
  ]
}

test "an outside fault that starts or ends away from a zero crossing needs a larger slope" {
  (start, length) = each((105ms, 55ms), (100ms, 55ms))
  outside = Infeed { start, length, amps: 10_000 }
  link = link_with("at 0ms delay main b a 900us")
  infeeds: Both<List<Infeed>> = Both { a: [outside], b: [Infeed { ..outside, amps: -10_000 }] }
  recording = play_both(link, 1000, infeeds, :echo)
  expect imbalances(link, recording, each(End.all)).map(found => found.needed_slope) == [73]
}

test "a slope leaves a weak fault in sight once the outside one is over" {
  lines = with_outside_fault("slope 30", [Infeed { start: 200ms, length: 60ms, amps: 600 }])
  expect heads_with("disconnects", lines)
    == ["202.250ms  JUSTIFIED    a disconnects", "202.250ms  JUSTIFIED    b disconnects"]
}

test "a fault that the slope hides from the devices is still on the timeline" {
  lines = with_outside_fault("slope 30", [Infeed { start: 110ms, length: 50ms, amps: 2000 }])
  expect heads_with("disconnects", lines) == []
  expect lines.count(line => line.starts_with("110.500ms  fault ")) == 1
  expect heads_with("MISSED", lines) == [
    "110.500ms  MISSED       a stays closed for the whole deadline of 40.000ms; the slope restrained it",
    "110.500ms  MISSED       b stays closed for the whole deadline of 40.000ms; the slope restrained it",
  ]
}

test "a joined imbalance isn't called restrained if a milder part of it disconnects the line" {
  (slope, ending, false_alarms) = each(
    (26, "enough to disconnect; needs a slope of 62%", 4),
    (27, "enough to disconnect; needs a slope of 62%", 2),
    (61, "enough to disconnect; needs a slope of 62%", 2),
    (62, "restrained; needs a slope of 62%", 0),
  )

  // The outside fault makes 690 A and needs 27%. The reroute makes only 618 A, but needs 62%.
  events = "at 0ms delay main b a 900us\nat 200ms reroute b backup"
  link = link_of(script_with("slope {slope}\n{events}", backup: "4500us"))
  outside = Infeed { start: 100ms, length: 60ms, amps: 10_000 }
  infeeds: Both<List<Infeed>> = Both { a: [outside], b: [Infeed { ..outside, amps: -10_000 }] }
  recording = play_both(link, 1000, infeeds, :echo)
  plain = timeline.build(link, recording)
  lines = brief.lines(link.terms, plain).map(line => line.text(plain, link, recording))
  expect heads_with("LINK", lines).size == false_alarms
  expect lines.filter(line => line.contains("at a:")) == [
    "     0.750ms  imbalance    at a: 0.900ms to 4.500ms in, 0.500ms out, until 297.750ms; false difference 690 A, {ending}\n",
  ]
}

// a's outcomes when a fault's last sample leaves the ring at 120.250ms. It's open from 101.000ms
// until the sample before `closed_at`, if that's given, and from 150.000ms on.
fn outcomes_at_a(closed_at: Int?) -> List<Text> {
  link = link_of(script_with(""))
  var from = play(link, 1000, [Infeed { start: 100ms, length: 20ms, amps: 4000 }], :echo).from
  for number in 0..from.a.size {
    time = number * 250
    is_open = time >= 150_000 or (closed_at is some(closing) and 101_000 <= time < closing)
    from.a[number].breaker = if is_open { :open } else { :closed }
  }

  recording = Recording { from }
  timeline.build(link, recording)
    .filter(entry => entry.event is :disconnection(:a, _) | :missed(:a, _))
    .map(entry => copy entry.line(link, recording).trim())
}

test "a verdict looks back exactly half a cycle before its breaker closed again" {
  first = "101.000ms  JUSTIFIED    a disconnects: aligned samples differed by 1236 A at 101.000ms"
  late = "150.000ms  JUSTIFIED    a disconnects: aligned samples differed by 314 A at 119.750ms"
  expect outcomes_at_a(130_250) == [first, late]
  expect outcomes_at_a(130_500) == [
    first,
    "150.000ms  UNEXPLAINED  a disconnects: neither the line nor the link gave it a reason",
  ]
  expect outcomes_at_a(none) == [
    "100.250ms  MISSED       a stays closed for the whole deadline of 40.000ms; suspect the device",
    late,
  ]
}

test "a current beyond the protocol's range is an error" {
  expect play(link_with(""), 999_000, [fault], :echo) fails TooMuchCurrent {}
}

// A device at a, which takes a sample each millisecond and disconnects at 300 A.
fn lone_device(frequency: Hertz, load: Amps, infeeds: List<Infeed>, timing: Timing) -> Device {
  Device(
    Setup { end: :a, load, infeeds, timing },
    Terms { frequency, interval: 1000, samples: 100, threshold: 300, deadline: 40_000, slope: 0 },
  )
}

fn Device.take_currents(edit self, count: Size) -> List<Amps> {
  var currents = List<Amps>()
  for _ in 0..count { currents.push(@take_sample([]).amps) }
  currents
}

// Each fault starts that many microseconds from the last sample, which is taken at 99 ms.
test "a device plays only if each of its faults starts by the last sample" (
  faults: List<(i8, u16)>,
) {
  infeeds = faults.map(((offset, length)) => Infeed {
    start: 99ms + Int(offset) * 1us,
    length: Int(length) * 1us,
    amps: 1,
  })

  has_played = {
    var device = lone_device(50, 1000, infeeds, :echo)
    device.take_currents(1).size == 1
  } catch _ {
    false
  }

  expect has_played == faults.all(((offset, _)) => offset <= 0)
}

test "the wave has the script's frequency" {
  var slow = lone_device(125, 1000, [], :echo), usual = lone_device(60, 1000, [], :echo)
  expect slow.take_currents(10) == [0, 707, 1000, 707, 0, -707, -1000, -707, 0, 707]
  expect usual.take_currents(10) == [0, 368, 685, 905, 998, 951, 771, 482, 125, -249]
}

test "faults add to the load from their start until just before their end" {
  infeeds: List<Infeed> = [
    Infeed { start: 1ms, length: 4ms, amps: 200 },
    Infeed { start: 3ms, length: 5ms, amps: 30 },
  ]
  var device = lone_device(250, 1000, infeeds, :echo)
  expect device.take_currents(10) == [0, 1200, 0, -1230, 0, 1030, 0, -1030, 0, 1000]
}

// The breaker of a device whose sample 1 is 1000 A, between two of 0 A, when it hears of the
// remote sample 1 after 500 us.
fn breaker_after(timing: Timing, amps: Amps, round_trip: Size?) -> Breaker {
  var device = lone_device(250, 1000, [], timing)
  _ = device.take_currents(2)
  device.take_sample([Delivery { number: 1, amps, arrived: 1500, round_trip }]).breaker
}

test "a device opens when the difference equals the threshold, in either direction" {
  timing = each(Timing.all)
  expect breaker_after(timing, each(-700, -1300), 1000) == :open
  expect breaker_after(timing, each(-701, -1299), 1000) == :closed
}

test "only a device that times by echo needs a round trip, and is misled by it" {
  expect breaker_after(:echo, 5000, none) == :closed
  expect breaker_after(:gps, 5000, none) == :open
  expect breaker_after(:echo, -1000, 1598) == :closed
  expect breaker_after(:echo, -1000, 1600) == :open
  expect breaker_after(:gps, -1000, 1600) == :closed
}

test "a device with a slope opens at its limit, which the sample after an arrival doesn't raise" {
  // Its samples are 0 A, 707 A and 1000 A, and it takes the remote one for its own sample 0.
  (arrived, limit) = each((999, 300), (1000, 354), (1999, 354))
  (amps, breaker) = each((limit, Breaker.open), (-limit, Breaker.open), (limit - 1, Breaker.closed))
  terms = Terms {
    frequency: 125,
    interval: 1000,
    samples: 3,
    threshold: 300,
    deadline: 1000,
    slope: 50,
  }

  var device = Device(Setup { end: :a, load: 1000, infeeds: [], timing: each(Timing.all) }, terms)
  _ = device.take_currents(arrived / 1000 + 1)
  remote = Delivery { number: 0, amps, arrived, round_trip: 2 * arrived }
  expect device.take_sample([remote]).breaker == breaker
}

test "a device closes again after a quiet cycle of the script's frequency" {
  (frequency, quiet_samples) = each((50, 20), (60, 16), (250, 4))
  var device = lone_device(frequency, 0, [], :gps), open = List<Int>()
  for number in 0..50 {
    // The second alarm starts the wait again, and a healthy sample beside it doesn't hide it.
    alarm: Amps = if number is 1 | 3 { 300 } else { 0 }
    received = [0, alarm].map(amps => Delivery { number: 0, amps, arrived: 0, round_trip: none })
    if device.take_sample(received).breaker is :open { open.push(number) }
  }

  expect open == List.filled_by(3 + quiet_samples, index => 1 + index)
}

type Change = reroute(End, Bool) | delay(End, u16) | drop(End, Bool)

fn changing_link(slope: Slope, changes: [(EventTime, Change)]) -> Link {
  events = changes.map(
    ((at, change)) => "at {at}ms " + match change {
      :reroute(end, is_main) => "reroute {end} {if is_main { "main" } else { "backup" }}"
      :delay(end, micros) => "delay main {end} {end.other()} {micros}us"
      :drop(end, starts) => "{if starts { "drop" } else { "resume" }} {end}"
    }
  )

  link_with("slope {slope}\n{events.join("\n")}")
}

test "whatever the ring does, a sound device always has a reason, and GPS is never fooled" (
  changes: List<(EventTime, Change)>,
  load: i16,
  faults: List<(FaultStart, u8, i8)>,
  slope: Slope,
) {
  link = changing_link(each(0, slope), changes)
  infeeds = faults.map(((start, length, amps)) => Infeed {
    start: start * 1ms,
    length: Int(length) * 100us,
    amps: Int(amps) * 10,
  })

  by_echo = timeline.build(link, play(link, load, infeeds, :echo))
  expect not by_echo.any(
    entry => entry.event is :disconnection(_, :unexplained) | :missed(_, :device)
  )
  expect outcomes(link, load, infeeds, :gps).all(label => label is not "UNEXPLAINED" | "LINK")
}

// A line with no fault. b's load differs from a's by the `tap`, which is below the threshold, and
// each outside fault sends that many hundred amps more through both ends.
data HealthyLine { load: Load, tap: Tap, outside: OutsideFaults }
type Load = Int where 0 <= it <= 3000
type Tap = Int where -298 <= it <= 298
type OutsideFaults = List<(FaultStart, u8, i8)> where it.size <= 70  // More could pass 1,000,000 A.

// Plays it on that link, and returns the lines of its plain and brief timelines.
fn HealthyLine.timelines(self, link: Link) -> (List<Text>, List<Text>) {
  inward = @outside.map(((start, length, amps)) => Infeed {
    start: start * 1ms,
    length: Int(length) * 1ms,
    amps: Int(amps) * 100,
  })

  outward = inward.map(each => Infeed { ..each, amps: -each.amps })
  recording = play_setups(
    link,
    Setup { end: :a, load: @load, infeeds: inward, timing: :echo },
    Setup { end: :b, load: @load + @tap, infeeds: outward, timing: :echo },
  )
  plain = timeline.build(link, recording)
  expect not plain.any(entry => entry.event is :fault(_))
  (
    plain.map(entry => entry.line(link, recording)),
    brief.lines(link.terms, plain).map(line => line.text(plain, link, recording)),
  )
}

test "with no fault, a device only disconnects if one of its imbalances says that it's enough to" (
  changes: List<(EventTime, Change)>,
  healthy: HealthyLine,
  slope: Slope,
) {
  (plain, joined) = healthy.timelines(changing_link(each(0, slope), changes))
  for end in End.all {
    if heads_with("{end} disconnects", plain).is_empty() { continue }
    for lines in [plain, joined] {
      expect lines.any(line => line.contains("at {end}:") and line.contains("enough to disconnect"))
    }
  }
}

// The steepest slope that those lines ask for, or none if one says that no slope will do.
fn slope_asked_for(lines: [Text]) -> Slope? {
  if lines.any(line => line.contains("no slope restrains it")) { return none }
  named = lines.filter_map(line => (try line.cut_text("needs a slope of ").1).cut('%').0.to_int())
  Slope(named.max() else 0)
}

test "with no fault, both timelines ask for one slope, and it keeps the devices closed" (
  delays: [(End, u8); 4],
  healthy: HealthyLine,
  slope: Slope,
) {
  // These delays are short enough for a slope to help, and their imbalances join.
  changes =
    List.filled_by(4, i => (EventTime(50 * i), Change.delay(delays[i].0, 16 * u16(delays[i].1))))
  (plain, joined) = healthy.timelines(changing_link(each(0, slope), changes))
  expect slope_asked_for(joined) == slope_asked_for(plain)
  if slope_asked_for(joined) is some(asked) {
    expect heads_with("disconnects", healthy.timelines(changing_link(asked, changes)).0) == []
  }
}
