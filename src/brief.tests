import ./fixtures { healthy, link_of, link_with, script_with }
import ./playing { infeed, play }
import ./reading { brief_timeline, lines_with }
import ./terms { Slope }

fn b_to_a(events: Str) -> List<Text> {
  lines_with("b to a", brief_timeline(link_with(events), healthy(1000)))
}

test "a direction's route lines join, with the least and the greatest of their delays" {
  link = link_with("""
    at 10ms delay main b a 520us
    at 15ms delay main a b 700us
    at 20ms delay main b a 480us
    at 30ms delay main b a 510us
    """)
  expect lines_with("route", brief_timeline(link, healthy(1000))) == [
    "0.000ms  route        a to b: 800 samples by main, delay 0.500ms to 0.700ms",
    "0.000ms  route        b to a: 800 samples by main, delay 0.480ms to 0.520ms",
  ]
}

test "a reroute parts two route lines, even if the delay stays the same" {
  expect b_to_a("""
    at 10ms delay main b a 6500us
    at 50ms reroute b backup
    at 100ms reroute b main
    at 150ms delay main b a 1ms
    """)
    == [
      "0.000ms  route        b to a: 200 samples by main, delay 0.500ms to 6.500ms",
      "50.000ms  route        b to a: 200 samples by backup, delay 6.500ms",
      "100.000ms  route        b to a: 400 samples by main, delay 1.000ms to 6.500ms",
    ]
}

test "one lost sample parts two route lines, but only in its own direction" {
  (start, stop, wording) = each(
    ("drop b", "resume b", "dropped"),
    ("cut main b a", "repair main b a", "lost on main, cut from b to a"),
  )
  expect b_to_a("""
    at 10ms drop a
    at 20ms delay main b a 600us
    at 50ms {start}
    at 50.25ms {stop}
    """)
    == [
      "0.000ms  route        b to a: 200 samples by main, delay 0.500ms to 0.600ms",
      "50.000ms  loss         b to a: 1 sample {wording}",
      "50.250ms  route        b to a: 599 samples by main, delay 0.600ms",
    ]
}

// One of a's imbalances, from sample `first` to `last`.
fn stretch(first: Size, last: Size, false_difference: Size?, needed_slope: Slope?) -> Entry {
  measure = Measure { last, false_difference, needed_slope }
  found = Imbalance { first, delay: 900, echo: 500, measure }
  Entry { number: first, event: :imbalance(:a, found) }
}

// What each brief line says after its delays, given those lines of the script and the plain
// timeline.
fn endings(script_lines: Str, plain: [Entry]) -> List<Text> {
  link = link_with(script_lines)
  lines(link.terms, plain).map(line => {
    text = line.text(plain, link, healthy(0))
    copy (text.cut_text(" out, ").1 else panic("it's an imbalance")).trim()
  })
}

test "imbalances join across a cycle of samples, and no more" {
  // At 60 Hz a cycle is 66.7 samples, and with samples 21 ms apart it has no room for one.
  (setting, between) = each(("", 80), ("frequency 60", 66), ("interval 21ms", 0))
  first = stretch(0, 3, 5, 0)
  expect endings(setting, [first, stretch(4 + between, 99, 5, 0)]).size == 1
  expect endings(setting, [first, stretch(5 + between, 99, 5, 0)]).size == 2
}

test "each gap is measured from the imbalance just before it" {
  expect endings("", [stretch(0, 0, 9, 0), stretch(81, 81, 5, 0), stretch(162, 164, 7, 0)])
    == ["until 41.000ms; false difference 9 A"]
}

test "a joined imbalance has the largest false difference, and the steepest slope" {
  plain = [
    stretch(0, 0, 400, 70),
    stretch(1, 1, 500, 51),
    stretch(2, 2, 500, 60),
    stretch(3, 3, 500, 40),
    stretch(4, 4, 299, 0),
  ]
  expect endings("", plain)
    == ["until 1.000ms; false difference 500 A, enough to disconnect; needs a slope of 70%"]
}

test "it has an ending if any of its lines does, even one with a smaller false difference" {
  (one, other) = each((0, 36), (36, 0))
  expect endings("", [stretch(0, 0, 290, one), stretch(1, 1, 234, other)])
    == ["until 0.250ms; false difference 290 A, enough to disconnect; needs a slope of 36%"]
  expect endings("", [stretch(0, 0, 310, 0), stretch(1, 1, 234, 0)])
    == ["until 0.250ms; false difference 310 A"]
}

test "it names the steepest slope whatever the script's is, and none is steeper than any figure" {
  (slope, steepest, ending) = each(
    (50, 70, "enough to disconnect; needs a slope of 70%"),
    (51, 70, "enough to disconnect; needs a slope of 70%"),
    (70, 70, "restrained; needs a slope of 70%"),
    (50, none, "enough to disconnect; no slope restrains it"),
    (100, none, "enough to disconnect; no slope restrains it"),
  )
  plain = [
    stretch(0, 0, 450, 60),
    stretch(1, 1, 500, 51),
    stretch(2, 2, 400, steepest),
    stretch(3, 3, none, 0),
  ]
  expect endings("slope {slope}", plain) == ["until 0.750ms; false difference 500 A, {ending}"]
}

test "an unknown false difference ranks below every figure" {
  (one, other, size) =
    each((none, 0, "0 A"), (0, none, "0 A"), (none, none, "unknown, too near a fault"))
  expect endings("", [stretch(0, 0, one, 0), stretch(1, 1, other, 0)])
    == ["until 0.250ms; false difference {size}"]
}

test "imbalances join across a loss and a reroute, with a range for each of their delays" {
  link = link_with("""
    at 10ms delay main b a 900us
    at 20ms delay main a b 400us
    at 50ms drop b
    at 60ms reroute b backup
    at 60ms resume b
    at 100ms drop b
    """)
  expect lines_with("at a:", brief_timeline(link, healthy(1000))) == [
    "10.000ms  imbalance    at a: 0.900ms to 6.500ms in, 0.400ms to 0.500ms out, until 99.750ms; false difference 921 A, enough to disconnect; needs a slope of 93%",
  ]
}

test "a joined imbalance isn't called restrained if a milder part of it disconnects the line" {
  (slope, ending, false_alarms) = each(
    (26, "enough to disconnect; needs a slope of 62%", 4),
    (27, "enough to disconnect; needs a slope of 62%", 2),
    (61, "enough to disconnect; needs a slope of 62%", 2),
    (62, "restrained; needs a slope of 62%", 0),
  )

  // The outside fault makes 690 A and needs 27%. The reroute makes only 618 A, but needs 62%.
  events = "at 0ms delay main b a 900us\nat 200ms reroute b backup"
  link = link_of(script_with("slope {slope}\n{events}", backup: "4500us"))
  brief = brief_timeline(link, play(link, outside: [infeed(100ms, 60ms, 10_000)]))
  expect lines_with("LINK", brief).size == false_alarms
  expect lines_with("at a:", brief) == [
    "0.750ms  imbalance    at a: 0.900ms to 4.500ms in, 0.500ms out, until 297.750ms; false difference 690 A, {ending}",
  ]
}

test "a joined imbalance doesn't show that part of it was unknown" {
  events = "at 50ms delay main b a 700us\nat 100ms reroute b backup\nat 130ms reroute b main"
  link = link_of(script_with(events))
  expect lines_with("imbalance", brief_timeline(link, play(link, [infeed(100ms, 60ms, 4000)]))) == [
    "50.000ms  imbalance    at a: 0.700ms to 6.500ms in, 0.500ms out, until 299.500ms; false difference 31 A",
    "50.750ms  imbalance    at b: 0.500ms in, 0.700ms to 6.500ms out, until 299.750ms; false difference 32 A",
  ]
  expect lines_with("at a:", brief_timeline(link, play(link)))[0].contains("false difference 908 A")
}
