import ./alignment { imbalances }
import ./fixtures { EventTime, FaultStart, link_of, link_with, script_with }
import ./line { Recording }
import ./link { Link }
import ./playing { infeed, play }
import ./reading { brief_timeline, disconnections_in, lines_with, outcomes_in, plain_timeline }
import ./terms { Hertz, Slope }

fn outcomes(link: Link, load: Amps, faults: [Infeed], timing: Timing) -> List<Text> {
  outcomes_in(plain_timeline(link, play(link, faults, load: load, timing: timing)))
}

const fault: Infeed = Infeed { start: 100ms, length: 30ms, amps: 4000 }

test "an imbalance fools devices that time by echo, but not those that time by GPS" {
  link = link_with("at 50ms reroute b backup")
  expect outcomes(link, 1000, [], :echo) == ["LINK", "LINK"]
  expect outcomes(link, 1000, [], :gps) == []
  expect outcomes(link, 300, [], :echo) == []
}

test "both devices clear a fault, unless one of them can't hear the other" {
  timing = each(Timing.all)
  expect outcomes(link_with(""), 1000, [fault], timing) == ["JUSTIFIED", "JUSTIFIED"]
  expect outcomes(link_with("at 90ms cut main a b"), 1000, [fault], timing)
    == ["MISSED", "JUSTIFIED"]
}

// This imbalance is too small to disconnect a healthy line, but lets a device see a fault early.
fn slightly_unbalanced() -> Link {
  link_of(script_with("at 0ms delay main b a 2ms", duration: "200ms", backup: "2ms"))
}

test "a fault justifies the disconnections that come before its samples reach the threshold" {
  link = slightly_unbalanced()
  text = plain_timeline(link, play(link, [infeed(100ms, 60ms, 400)]))
  expect lines_with("disconnects", text) == [
    "101.500ms  JUSTIFIED    b disconnects: aligned samples differed by 305 A at 102.750ms",
    "102.250ms  JUSTIFIED    a disconnects: aligned samples differed by 305 A at 102.750ms",
  ]
  expect text.ends_with("\ntotal justified=2 link=0 missed=0 unexplained=0 undecided=0\n")
}

test "the link isn't blamed for a fault, wherever in the cycle it begins" {
  link = slightly_unbalanced()
  expect outcomes_in(plain_timeline(link, play(link))) == []
  recording = play(link, [infeed(each(100..120) * 1ms, 60ms, 400)])
  expect outcomes_in(plain_timeline(link, recording)) == ["JUSTIFIED", "JUSTIFIED"]
}

// The timeline of a 300 ms run, in which a feeds a fault with that peak from 100 ms to 160 ms.
fn with_real_fault(backup: Str, events: Str, amps: Amps) -> Text {
  link = link_of(script_with(events, backup: backup))
  plain_timeline(link, play(link, [infeed(100ms, 60ms, amps)]))
}

const rerouted = "at 0ms reroute b backup"

test "a real fault doesn't inflate a harmless imbalance" {
  harmless: List<Text> = [
    "0.750ms  imbalance    at a: 0.900ms in, 0.500ms out, until 299.500ms; false difference 62 A",
    "1.000ms  imbalance    at b: 0.500ms in, 0.900ms out, until 299.750ms; false difference 63 A",
  ]
  (clean, faulty) =
    (with_real_fault("900us", rerouted, 0), with_real_fault("900us", rerouted, 4000))
  expect lines_with("imbalance", clean) == harmless
  expect lines_with("imbalance", faulty) == harmless
  expect lines_with("disconnects", clean) == []
  expect lines_with("disconnects", faulty) == [
    "101.000ms  JUSTIFIED    a disconnects: aligned samples differed by 1236 A at 101.000ms",
    "101.000ms  JUSTIFIED    b disconnects: aligned samples differed by 1236 A at 101.000ms",
  ]
}

test "a false difference is the healthy line's, unless the fault is too weak to show" {
  (backup, amps, ending) = each(
    ("6500us", 4000, "false difference 908 A, enough to disconnect; needs a slope of 91%"),
    ("2ms", 400, "false difference 234 A"),
    ("2ms", 200, "false difference 282 A, enough to disconnect; needs a slope of 32%"),
  )
  expect lines_with("at a:", with_real_fault(backup, rerouted, amps))[0].ends_with(ending)
}

test "an imbalance that lasts only during a fault is listed, but not measured" {
  events = "at 110ms reroute b backup\nat 150ms reroute b main"
  expect lines_with("imbalance", with_real_fault("900us", events, 4000)) == [
    "110.000ms  imbalance    at a: 0.900ms in, 0.500ms out, until 149.750ms; false difference unknown, too near a fault",
    "111.000ms  imbalance    at b: 0.500ms in, 0.900ms out, until 150.750ms; false difference unknown, too near a fault",
  ]
}

// The timeline of a route with 0.4 ms of imbalance, when 10 kA more flows through it from 100 ms to
// 160 ms. a feeds the real faults.
fn with_outside_fault(slope_line: Str, real_faults: [Infeed]) -> Text {
  link = link_of(script_with("at 0ms reroute b backup\n{slope_line}", backup: "900us"))
  plain_timeline(link, play(link, real_faults, outside: [infeed(100ms, 60ms, 10_000)]))
}

test "a slope that's steep enough rides through an outside fault" {
  expect disconnections_in(with_outside_fault("slope 27", [])) == []
  expect disconnections_in(with_outside_fault(each("slope 26", "slope 0", ""), []))
    == ["101.000ms  LINK         a", "101.000ms  LINK         b"]
}

test "an imbalance names the least slope that rides through the outside fault" {
  (slope_line, effect) = each(
    ("slope 27", "restrained"),
    ("slope 100", "restrained"),
    ("slope 26", "enough to disconnect"),
    ("slope 0", "enough to disconnect"),
    ("", "enough to disconnect"),
  )
  expect lines_with("imbalance", with_outside_fault(slope_line, [])) == [
    "0.750ms  imbalance    at a: 0.900ms in, 0.500ms out, until 299.500ms; false difference 690 A, {effect}; needs a slope of 27%",
    "1.000ms  imbalance    at b: 0.500ms in, 0.900ms out, until 299.750ms; false difference 691 A, {effect}; needs a slope of 27%",
  ]
}

test "an outside fault that starts or ends away from a zero crossing needs a larger slope" {
  (start, length) = each((105ms, 55ms), (100ms, 55ms))
  link = link_with("at 0ms delay main b a 900us")
  recording = play(link, outside: [infeed(start, length, 10_000)])
  expect imbalances(link, recording, each(End.all)).map(found => found.needed_slope) == [73]
}

test "a slope leaves a weak fault in sight once the outside one is over" {
  text = with_outside_fault("slope 30", [infeed(200ms, 60ms, 600)])
  expect disconnections_in(text) == ["202.250ms  JUSTIFIED    a", "202.250ms  JUSTIFIED    b"]
}

test "a fault that the slope hides from the devices is still on the timeline" {
  text = with_outside_fault("slope 30", [infeed(110ms, 50ms, 2000)])
  expect disconnections_in(text) == []
  expect lines_with(" 110.500ms  fault ", text).size == 1
  expect lines_with("MISSED", text) == [
    "110.500ms  MISSED       a stays closed for the whole deadline of 40.000ms; the slope restrained it",
    "110.500ms  MISSED       b stays closed for the whole deadline of 40.000ms; the slope restrained it",
  ]
}

test "a joined imbalance isn't called restrained if a milder part of it disconnects the line" {
  (slope, ending, false_alarms) = each(
    (26, "enough to disconnect; needs a slope of 62%", 4),
    (27, "enough to disconnect; needs a slope of 62%", 2),
    (61, "enough to disconnect; needs a slope of 62%", 2),
    (62, "restrained; needs a slope of 62%", 0),
  )

  // The outside fault makes 690 A and needs 27%. The reroute makes only 618 A, but needs 62%.
  events = "at 0ms delay main b a 900us\nat 200ms reroute b backup"
  link = link_of(script_with("slope {slope}\n{events}", backup: "4500us"))
  brief = brief_timeline(link, play(link, outside: [infeed(100ms, 60ms, 10_000)]))
  expect lines_with("LINK", brief).size == false_alarms
  expect lines_with("at a:", brief) == [
    "0.750ms  imbalance    at a: 0.900ms to 4.500ms in, 0.500ms out, until 297.750ms; false difference 690 A, {ending}",
  ]
}

// a's misses and verdicts when a fault's last sample leaves the ring at 120.250ms. It's open from
// 101.000ms until the sample before `closed_at`, if that's given, and from 150.000ms on.
fn outcomes_at_a(closed_at: Int?) -> List<Text> {
  link = link_of(script_with(""))
  var from = play(link, [infeed(100ms, 20ms, 4000)]).from
  for number in 0..from.a.size {
    time = number * 250
    is_open = time >= 150_000 or (closed_at is some(closing) and 101_000 <= time < closing)
    from.a[number].breaker = if is_open { :open } else { :closed }
  }

  text = plain_timeline(link, Recording { from })
  lines_with("MISSED       a", text) + lines_with("a disconnects", text)
}

test "a verdict looks back exactly half a cycle before its breaker closed again" {
  first = "101.000ms  JUSTIFIED    a disconnects: aligned samples differed by 1236 A at 101.000ms"
  late = "150.000ms  JUSTIFIED    a disconnects: aligned samples differed by 314 A at 119.750ms"
  expect outcomes_at_a(130_250) == [first, late]
  expect outcomes_at_a(130_500) == [
    first,
    "150.000ms  UNEXPLAINED  a disconnects: neither the line nor the link gave it a reason",
  ]
  expect outcomes_at_a(none) == [
    "100.250ms  MISSED       a stays closed for the whole deadline of 40.000ms; suspect the device",
    late,
  ]
}

test "a current beyond the protocol's range is an error" {
  expect play(link_with(""), [fault], load: 999_000) fails TooMuchCurrent {}
}

// A device at a, which takes a sample each millisecond and disconnects at 300 A.
fn lone_device(frequency: Hertz, load: Amps, infeeds: List<Infeed>, timing: Timing) -> Device {
  Device(
    Setup { end: :a, load, infeeds, timing },
    Terms { frequency, interval: 1000, samples: 100, threshold: 300, deadline: 40_000, slope: 0 },
  )
}

fn Device.take_currents(edit self, count: Size) -> List<Amps> {
  var currents = List<Amps>()
  for _ in 0..count { currents.push(@take_sample([]).amps) }
  currents
}

// Each fault starts that many microseconds from the last sample, which is taken at 99 ms.
test "a device plays only if each of its faults starts by the last sample" (
  faults: List<(i8, u16)>,
) {
  infeeds = faults.map(((offset, length)) => Infeed {
    start: 99ms + Int(offset) * 1us,
    length: Int(length) * 1us,
    amps: 1,
  })

  has_played = {
    var device = lone_device(50, 1000, infeeds, :echo)
    device.take_currents(1).size == 1
  } catch _ {
    false
  }

  expect has_played == faults.all(((offset, _)) => offset <= 0)
}

test "the wave has the script's frequency" {
  var slow = lone_device(125, 1000, [], :echo), usual = lone_device(60, 1000, [], :echo)
  expect slow.take_currents(10) == [0, 707, 1000, 707, 0, -707, -1000, -707, 0, 707]
  expect usual.take_currents(10) == [0, 368, 685, 905, 998, 951, 771, 482, 125, -249]
}

test "faults add to the load from their start until just before their end" {
  infeeds: List<Infeed> = [
    Infeed { start: 1ms, length: 4ms, amps: 200 },
    Infeed { start: 3ms, length: 5ms, amps: 30 },
  ]
  var device = lone_device(250, 1000, infeeds, :echo)
  expect device.take_currents(10) == [0, 1200, 0, -1230, 0, 1030, 0, -1030, 0, 1000]
}

// The breaker of a device whose sample 1 is 1000 A, between two of 0 A, when it hears of the
// remote sample 1 after 500 us.
fn breaker_after(timing: Timing, amps: Amps, round_trip: Size?) -> Breaker {
  var device = lone_device(250, 1000, [], timing)
  _ = device.take_currents(2)
  device.take_sample([Delivery { number: 1, amps, arrived: 1500, round_trip }]).breaker
}

test "a device opens when the difference equals the threshold, in either direction" {
  timing = each(Timing.all)
  expect breaker_after(timing, each(-700, -1300), 1000) == :open
  expect breaker_after(timing, each(-701, -1299), 1000) == :closed
}

test "only a device that times by echo needs a round trip, and is misled by it" {
  expect breaker_after(:echo, 5000, none) == :closed
  expect breaker_after(:gps, 5000, none) == :open
  expect breaker_after(:echo, -1000, 1598) == :closed
  expect breaker_after(:echo, -1000, 1600) == :open
  expect breaker_after(:gps, -1000, 1600) == :closed
}

test "a device with a slope opens at its limit, which the sample after an arrival doesn't raise" {
  // Its samples are 0 A, 707 A and 1000 A, and it takes the remote one for its own sample 0.
  (arrived, limit) = each((999, 300), (1000, 354), (1999, 354))
  (amps, breaker) = each((limit, Breaker.open), (-limit, Breaker.open), (limit - 1, Breaker.closed))
  terms = Terms {
    frequency: 125,
    interval: 1000,
    samples: 3,
    threshold: 300,
    deadline: 1000,
    slope: 50,
  }

  var device = Device(Setup { end: :a, load: 1000, infeeds: [], timing: each(Timing.all) }, terms)
  _ = device.take_currents(arrived / 1000 + 1)
  remote = Delivery { number: 0, amps, arrived, round_trip: 2 * arrived }
  expect device.take_sample([remote]).breaker == breaker
}

test "a device closes again after a quiet cycle of the script's frequency" {
  (frequency, quiet_samples) = each((50, 20), (60, 16), (250, 4))
  var device = lone_device(frequency, 0, [], :gps), open = List<Int>()
  for number in 0..50 {
    // The second alarm starts the wait again, and a healthy sample beside it doesn't hide it.
    alarm: Amps = if number is 1 | 3 { 300 } else { 0 }
    received = [0, alarm].map(amps => Delivery { number: 0, amps, arrived: 0, round_trip: none })
    if device.take_sample(received).breaker is :open { open.push(number) }
  }

  expect open == List.filled_by(3 + quiet_samples, index => 1 + index)
}

type Change = reroute(End, Bool) | delay(End, u16) | drop(End, Bool)

fn changing_link(slope: Slope, changes: [(EventTime, Change)]) -> Link {
  events = changes.map(
    ((at, change)) => "at {at}ms " + match change {
      :reroute(end, is_main) => "reroute {end} {if is_main { "main" } else { "backup" }}"
      :delay(end, micros) => "delay main {end} {end.other()} {micros}us"
      :drop(end, starts) => "{if starts { "drop" } else { "resume" }} {end}"
    }
  )

  link_with("slope {slope}\n{events.join("\n")}")
}

test "whatever the ring does, a sound device always has a reason, and GPS is never fooled" (
  changes: List<(EventTime, Change)>,
  load: i16,
  faults: List<(FaultStart, u8, i8)>,
  slope: Slope,
) {
  link = changing_link(each(0, slope), changes)
  infeeds = faults.map(((start, length, amps)) => Infeed {
    start: start * 1ms,
    length: Int(length) * 100us,
    amps: Int(amps) * 10,
  })

  by_echo = plain_timeline(link, play(link, infeeds, load: load))
  expect not by_echo.contains("UNEXPLAINED") and not by_echo.contains("suspect the device")
  by_gps = plain_timeline(link, play(link, infeeds, load: load, timing: :gps))
  expect outcomes_in(by_gps).all(label => label is not "UNEXPLAINED" | "LINK")
}

// A line with no fault. b's load differs from a's by the `tap`, which is below the threshold, and
// each outside fault sends that many hundred amps more through both ends.
data HealthyLine { load: Load, tap: Tap, outside: OutsideFaults }
type Load = Int where 0 <= it <= 3000
type Tap = Int where -298 <= it <= 298
type OutsideFaults = List<(FaultStart, u8, i8)> where it.size <= 70  // More could pass 1,000,000 A.

// Plays it on that link, and returns its plain and brief timelines.
fn HealthyLine.timelines(self, link: Link) -> (Text, Text) {
  outside =
    @outside.map(((start, length, amps)) => infeed(start * 1ms, Int(length) * 1ms, Int(amps) * 100))
  recording = play(link, outside: outside, load: @load, tap: @tap)
  plain = plain_timeline(link, recording)
  expect lines_with("  fault  ", plain) == []
  (plain, brief_timeline(link, recording))
}

test "with no fault, a device only disconnects if one of its imbalances says that it's enough to" (
  changes: List<(EventTime, Change)>,
  healthy: HealthyLine,
  slope: Slope,
) {
  (plain, joined) = healthy.timelines(changing_link(each(0, slope), changes))
  for end in End.all {
    if not plain.contains("{end} disconnects") { continue }
    for text in [plain, joined] {
      expect lines_with("at {end}:", text).any(line => line.contains("enough to disconnect"))
    }
  }
}

// The steepest slope that a timeline asks for, or none if it says that no slope will do.
fn slope_asked_for(text: Str) -> Slope? {
  if text.contains("no slope restrains it") { return none }
  named =
    text.lines().filter_map(line => (try line.cut_text("needs a slope of ").1).cut('%').0.to_int())
  Slope(named.max() else 0)
}

test "with no fault, both timelines ask for one slope, and it keeps the devices closed" (
  delays: [(End, u8); 4],
  healthy: HealthyLine,
  slope: Slope,
) {
  // These delays are short enough for a slope to help, and their imbalances join.
  changes =
    List.filled_by(4, i => (EventTime(50 * i), Change.delay(delays[i].0, 16 * u16(delays[i].1))))
  (plain, joined) = healthy.timelines(changing_link(each(0, slope), changes))
  expect slope_asked_for(joined) == slope_asked_for(plain)
  if slope_asked_for(joined) is some(asked) {
    expect disconnections_in(healthy.timelines(changing_link(asked, changes)).0) == []
  }
}
