import math { pi }
import ./fixtures {
  EventTime, healthy, link_of, link_with, script_with, slow_ring, steady, through_at, with_fault,
}
import ./line { Amps, Both }
import ./playing { infeed, play, with_outside_fault }
import ./reading { lines_with, plain_timeline }

test "the current between two samples is interpolated" {
  samples: List<Sample> = [
    Sample { amps: 100, breaker: :closed },
    Sample { amps: -100, breaker: :closed },
  ]
  expect [-1, 0, 50, 200, 201].map(time => current_at(samples, 200, time))
    == [none, 100, 50, -100, none]
}

test "the false difference is the textbook's 2 I sin(pi f imbalance / 2)" {
  imbalance = each(2, 100, 956, 3000, 6000, 10_000, 15_500, 20_000)
  link = link_with("at 0ms delay main b a {500 + imbalance}us")
  expected = (2.0 * 10_000.0 * (pi * 50.0 * F64(imbalance) / 2.0e6).sin()).abs()
  [found] = imbalances(link, healthy(10_000), each(End.all)) else panic("expected one imbalance")
  expect (found.delay - found.echo).abs() == imbalance

  // Sampling 80 times a cycle can miss the crest, and interpolation cuts it, by 0.08% each.
  measured = found.measure.false_difference else panic("there's no fault")
  expect (F64(measured) - expected).abs() <= 0.002 * expected + 2.0
}

test "long but equal delays make no imbalance" {
  link = link_with("at 0ms reroute a backup\nat 0ms reroute b backup")
  expect imbalances(link, healthy(1000), each(End.all)) == []
}

test "rerouting both directions at once is unbalanced until the echo catches up" {
  link = link_with("at 100ms reroute a backup\nat 100ms reroute b backup")

  // The stretch begins 27 degrees past the crest of 908 A, and ends before the next one.
  expect imbalances(link, healthy(1000), each(End.all)) == [
    Imbalance {
      first: 400,
      delay: 6500,
      echo: 500,
      measure: Measure { last: 426, false_difference: 809, needed_slope: 81 },
    },
  ]
}

test "a lost sample ends an imbalance, though the delays after it are the same" {
  link = link_with("at 0ms delay main b a 700us\nat 50ms drop b\nat 50.25ms resume b")
  expect imbalances(link, healthy(1000), :a).map(each => (each.first, each.measure.last))
    == [(3, 199), (201, 798)]
}

test "a change in the outgoing delay alone ends an imbalance" {
  link = link_with("at 0ms reroute b backup\nat 50ms delay main a b 1ms")
  expect imbalances(link, healthy(1000), :a).map(each => (each.first, each.measure.last, each.echo))
    == [(3, 204, 500), (205, 788, 1000)]
}

test "each imbalance is measured by itself" {
  link = link_with("at 50ms delay main b a 700us\nat 100ms reroute b backup\nat 150ms drop b")
  expect imbalances(link, healthy(1000), :a) == [
    Imbalance {
      first: 200,
      delay: 700,
      echo: 500,
      measure: Measure { last: 399, false_difference: 31, needed_slope: 0 },
    },
    Imbalance {
      first: 400,
      delay: 6500,
      echo: 500,
      measure: Measure { last: 599, false_difference: 908, needed_slope: 91 },
    },
  ]
}

type Number = Int where 0 <= it < 800

test "a real fault never moves an imbalance, or makes it look worse than on the healthy line" (
  delays: List<(EventTime, End, u16)>,
  load: i16,
  faulty: List<(Number, i16)>,
) {
  link = link_with(
    delays.map(((at, end, lag)) => "at {at}ms delay main {end} {end.other()} {lag}us").join("\n")
  )

  // Each of these samples reaches the threshold, since a weaker fault counts as load.
  var recording = healthy(load)
  for number, amps in Map.of_pairs(faulty) {
    recording = with_fault(recording, number, number, Int(amps) + if amps < 0 { -300 } else { 300 })
  }

  end = each(End.all)
  (before, after) = (imbalances(link, healthy(load), end), imbalances(link, recording, end))
  expect after.size == before.size
  for index, found in after {
    expect found == Imbalance { ..before[index], measure: found.measure }
    expect found.measure.last == before[index].measure.last

    if found.measure.false_difference is some(amps) {
      expect before[index].measure.false_difference is some(on_healthy) and amps <= on_healthy
    }
  }
}

// What the imbalance lines on the slow ring say after their delays.
fn false_differences(events: Str, recording: Recording) -> List<Text> {
  lines_with("imbalance", plain_timeline(slow_ring(events), recording))
    .map(line => copy (line.cut(';').1 else panic("it has a second part")).trim())
}

const counted = "false difference 400 A, enough to disconnect; needs a slope of 29%"
const left_out = "false difference 0 A"
const unknown = "false difference unknown, too near a fault"

test "samples within half a cycle of a faulty one make no false difference" {
  (surge, ending) = each((89, counted), (90, left_out), (110, left_out), (111, counted))
  recording = steady(through_at(surge, 1400) + [(:b, 100, -500)])
  expect false_differences("at 0ms delay main b a 12ms", recording) == [ending, ending]
}

test "a sample counts if a fault lies between its two instants, but is far from both" {
  // a takes sample 85 for 115, and b takes 115 for 85. Each also sets the surge against 55 ms, but
  // the fault there leaves that out.
  recording = steady(through_at(85, 1400) + [(:b, 55, -500), (:b, 100, -500)])

  // The surge is over a cycle old when either sample is due, so their limits go by 1000 A.
  ending = "false difference 400 A, enough to disconnect; needs a slope of 41%"
  expect false_differences("at 0ms delay main b a 66ms", recording) == [ending, ending]
}

test "a sample in the middle of a fault counts if no faulty one is within half a cycle" {
  // At 40 Hz, samples 100 and 126 are one fault, and each is just over half a cycle from 113 ms.
  // a takes sample 113 for 0.4 ms later. b's imbalance is the echo of that, in sample 120.
  events = "frequency 40\nat 113ms delay main b a 6800us\nat 114ms delay main b a 6ms"
  recording = steady(through_at(113, 1400) + [(:b, 100, -500), (:b, 126, -500)])
  expect lines_with("  fault  ", plain_timeline(slow_ring(events), recording)).size == 1
  expect false_differences(events, recording) == ["false difference 160 A", unknown]
}

test "the instant that a sample is taken for counts to the microsecond" {
  // Half a cycle is 8333.3 us at 60 Hz. a takes sample 91 for 666 or 667 us later.
  (delay, ending) = each((7332, left_out), (7334, unknown))
  events = "frequency 60\nat 91ms delay main b a {delay}us\nat 92ms drop b"
  expect false_differences(events, steady([(:b, 100, -500)]))[0] == ending
}

test "a stretch's last half cycle is left out once a fault is recorded after it" {
  events = "at 0ms delay main b a 12ms"
  whole = steady(through_at(95, 1400) + [(:b, 100, -500)])
  (size, ending) = each((100, counted), (101, left_out))
  so_far = Recording { from: Both { a: whole.from.a[..size], b: whole.from.b[..size] } }
  expect false_differences(events, so_far) == [ending, ending]
}

test "with samples over half a cycle apart, one that counts can be read off a faulty neighbor" {
  // Half a cycle is 0.5 ms. a takes sample 99 for 0.25 ms later, a quarter of the way to the fault.
  events = "frequency 1000\nat 99ms delay main b a 6500us\nat 100ms drop b"
  expect false_differences(events, steady([(:a, 100, 2000)]))[0] == "false difference 250 A"
}

// a takes only sample 100 for another instant, 103 ms. It's due at 112 ms, and is the last to
// arrive.
const one_misaligned = "at 100ms delay main b a 12ms\nat 101ms drop b"

test "the needed slope goes up to 100, and a limit that's just reached isn't enough" {
  (amps, slope, ending) = each(
    (1, 100, "999 A, restrained; needs a slope of 100%"),
    (1, 99, "999 A, enough to disconnect; needs a slope of 100%"),
    (0, 100, "1000 A, enough to disconnect; no slope restrains it"),
    (700, 30, "300 A, enough to disconnect; needs a slope of 31%"),
    (701, 30, "299 A"),
  )
  expect false_differences("slope {slope}\n{one_misaligned}", steady(through_at(103, amps)))[0]
    == "false difference {ending}"
}

test "no slope restrains a sample that's due after a cycle with no current" {
  var from = steady([]).from
  for number in 101..300 { (from.a[number].amps, from.b[number].amps) = (0, 0) }
  events = "slope 100\nat 100ms delay main b a 21ms\nat 101ms drop b"
  expect false_differences(events, Recording { from })[0]
    == "false difference 1000 A, enough to disconnect; no slope restrains it"
}

test "each sample goes by its own limit, so the largest false difference needn't set the slope" {
  recording = steady(through_at(100, 500) + through_at(200, 1800))
  expect false_differences("slope 50\nat 0ms delay main b a 12ms", recording)[0]
    == "false difference 800 A, enough to disconnect; needs a slope of 51%"
}

test "a sample that's due after the last recorded one has that one's limit, until more come" {
  whole = steady(through_at(103, 500) + through_at(112, 2000))
  (size, needed) = each((112, 51), (113, 26))
  so_far = Recording { from: Both { a: whole.from.a[..size], b: whole.from.b[..size] } }
  expect false_differences(one_misaligned, so_far)[0].ends_with("needs a slope of {needed}%")
}

test "a false difference that equals the threshold is enough to disconnect" {
  (amps, ending) = each((300, "300 A, enough to disconnect; needs a slope of 24%"), (299, "299 A"))
  surge = steady([(:a, 100, 1000 + amps), (:b, 100, -1000 - amps)])
  expect plain_timeline(slow_ring("at 0ms delay main b a 12ms"), surge)
    .contains("false difference {ending}\n")
}

// The timeline of a 300 ms run, in which a feeds a fault with that peak from 100 ms to 160 ms.
fn with_real_fault(backup: Str, events: Str, amps: Amps) -> Text {
  link = link_of(script_with(events, backup: backup))
  plain_timeline(link, play(link, [infeed(100ms, 60ms, amps)]))
}

const rerouted = "at 0ms reroute b backup"

test "a real fault doesn't inflate a harmless imbalance" {
  harmless: List<Text> = [
    "0.750ms  imbalance    at a: 0.900ms in, 0.500ms out, until 299.500ms; false difference 62 A",
    "1.000ms  imbalance    at b: 0.500ms in, 0.900ms out, until 299.750ms; false difference 63 A",
  ]
  (clean, faulty) =
    (with_real_fault("900us", rerouted, 0), with_real_fault("900us", rerouted, 4000))
  expect lines_with("imbalance", clean) == harmless
  expect lines_with("imbalance", faulty) == harmless
  expect lines_with("disconnects", clean) == []
  expect lines_with("disconnects", faulty) == [
    "101.000ms  JUSTIFIED    a disconnects: aligned samples differed by 1236 A at 101.000ms",
    "101.000ms  JUSTIFIED    b disconnects: aligned samples differed by 1236 A at 101.000ms",
  ]
}

test "a false difference is the healthy line's, unless the fault is too weak to show" {
  (backup, amps, ending) = each(
    ("6500us", 4000, "false difference 908 A, enough to disconnect; needs a slope of 91%"),
    ("2ms", 400, "false difference 234 A"),
    ("2ms", 200, "false difference 282 A, enough to disconnect; needs a slope of 32%"),
  )
  expect lines_with("at a:", with_real_fault(backup, rerouted, amps))[0].ends_with(ending)
}

test "an imbalance that lasts only during a fault is listed, but not measured" {
  events = "at 110ms reroute b backup\nat 150ms reroute b main"
  expect lines_with("imbalance", with_real_fault("900us", events, 4000)) == [
    "110.000ms  imbalance    at a: 0.900ms in, 0.500ms out, until 149.750ms; false difference unknown, too near a fault",
    "111.000ms  imbalance    at b: 0.500ms in, 0.900ms out, until 150.750ms; false difference unknown, too near a fault",
  ]
}

test "an imbalance names the least slope that rides through the outside fault" {
  (slope_line, effect) = each(
    ("slope 27", "restrained"),
    ("slope 100", "restrained"),
    ("slope 26", "enough to disconnect"),
    ("slope 0", "enough to disconnect"),
    ("", "enough to disconnect"),
  )
  expect lines_with("imbalance", with_outside_fault(slope_line, [])) == [
    "0.750ms  imbalance    at a: 0.900ms in, 0.500ms out, until 299.500ms; false difference 690 A, {effect}; needs a slope of 27%",
    "1.000ms  imbalance    at b: 0.500ms in, 0.900ms out, until 299.750ms; false difference 691 A, {effect}; needs a slope of 27%",
  ]
}

test "an outside fault that starts or ends away from a zero crossing needs a larger slope" {
  (start, length) = each((105ms, 55ms), (100ms, 55ms))
  link = link_with("at 0ms delay main b a 900us")
  recording = play(link, outside: [infeed(start, length, 10_000)])
  expect imbalances(link, recording, each(End.all)).map(found => found.measure.needed_slope) == [73]
}

test "an imbalance needs more slope at the start of a run, with no earlier current to restrain it" {
  (start, needed) = each(("0ms", 14), ("100ms", 7))
  script = script_with("at {start} reroute b backup", backup: "900us")
  link = link_of(script.replace("threshold 300", "threshold 50"))
  lines = lines_with("imbalance", plain_timeline(link, play(link)))
  expect lines.map(line => line.ends_with("needs a slope of {needed}%")) == [true, true]
}

test "an imbalance needs less slope at the end of a run, which cuts it short" {
  late = "at 295ms reroute b backup"
  (short, long) = (link_of(script_with(late)), link_of(script_with(late, duration: "400ms")))
  text = plain_timeline(short, play(short))
  expect lines_with("disconnects", text) == []
  expect lines_with("imbalance", text) == [
    "295.000ms  imbalance    at a: 6.500ms in, 0.500ms out, until 296.750ms; false difference 775 A, enough to disconnect; needs a slope of 78%",
  ]
  expect lines_with("at a:", plain_timeline(long, play(long)))[0].ends_with("needs a slope of 91%")
}
