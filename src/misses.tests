import ./fixtures { one_dropped, slow_ring, steady, with_open }
import ./line { Amps }
import ./playing { infeed, with_outside_fault }
import ./reading { disconnections_in, lines_with, plain_timeline }

// The time, the device and the reason of each MISSED line, on the slow ring with a slope of 50.
fn misses_with(events: Str, recording: Recording) -> List<Text> {
  lines_with("MISSED", plain_timeline(slow_ring("slope 50\n{events}"), recording)).map(
    line => line
      .replace("  MISSED      ", "")
      .replace(" stays closed for the whole deadline of 40.000ms", "")
  )
}

fn both_missed(a_reason: Str, b_reason: Str) -> List<Text> {
  ["100.000ms a; {a_reason}", "100.000ms b; {b_reason}"]
}

const restrained = "the slope restrained it"
const late = "the samples were lost or late"
const hidden = "the link's timing hid the fault"
const suspect = "suspect the device"

test "a fault below the limit is missed for the slope, whether or not its samples arrive" {
  (events, weak) = (each("", one_dropped), steady([(:b, 100, -501)]))
  expect misses_with(events, weak) == both_missed(restrained, restrained)
  expect misses_with(events, with_open(weak, :a, 107, 299)) == ["100.000ms b; {restrained}"]
}

test "a fault that reaches the limit is the device's miss, unless its samples are lost or late" {
  (events, a_reason) = each(
    ("", suspect),
    (one_dropped, late),
    ("at 0ms delay main b a 39ms", suspect),
    ("at 0ms delay main b a 39999us", suspect),
    ("at 0ms delay main b a 40ms", late),
    ("at 0ms delay main b a 1s", late),
  )
  expect misses_with(events, steady([(:b, 100, -500)]))[0] == "100.000ms a; {a_reason}"
  expect misses_with(each("", one_dropped), steady([(:b, 100, -500)]))[1]
    == "100.000ms b; {suspect}"
}

test "the link's timing hides a fault from a device that's misaligned, or has no round trip" {
  faulty = steady([(:b, 100, -500)])
  expect misses_with("at 0ms delay main b a 12ms", faulty) == both_missed(suspect, hidden)
  expect misses_with("at 0ms drop a", faulty) == both_missed(hidden, late)
}

test "a sample is late if it arrives after the last one within the deadline is taken" {
  events = "deadline 40900us\nat 0ms delay main b a 40500us"
  expect misses_with(events, steady([(:b, 100, -500)]))[0].ends_with(late)
}

test "the sample that gets furthest gives the reason, but no two share the steps" {
  weak = (End.b, Size(100), Amps(-501))
  expect misses_with("", steady([weak, (:b, 110, -500), (:b, 120, -501)]))
    == both_missed(suspect, suspect)

  // One arrives but is below the limit, and the other reaches it but is lost.
  expect misses_with("at 110ms drop b", steady([weak, (:b, 110, -500)]))
    == both_missed(late, suspect)
}

test "a reason goes by the samples up to a deadline after the line's time" {
  (strong, reason) = each((140, late), (141, restrained))
  recording = steady([(:b, 100, -501), (:b, 120, -501), (:b, strong, -500)])
  expect misses_with("", recording) == both_missed(reason, reason)
}

test "a reason leaves out the fault's samples from before the line's time" {
  recording = with_open(steady([(:b, 90, -500), (:b, 100, -501)]), :a, 97, 99)
  expect misses_with("", recording) == ["90.000ms b; {suspect}", "100.000ms a; {restrained}"]
}

test "a reason leaves out the next fault's samples, though they're within the deadline" {
  expect misses_with("", steady([(:b, 100, -501), (:b, 121, -500)]))
    == both_missed(suspect, suspect)
  expect misses_with("", steady([(:b, 100, -501), (:b, 122, -500)]))
    == both_missed(restrained, restrained) + ["122.000ms a; {suspect}", "122.000ms b; {suspect}"]
}

test "a fault that the slope hides from the devices is still on the timeline" {
  text = with_outside_fault("slope 30", [infeed(110ms, 50ms, 2000)])
  expect disconnections_in(text) == []
  expect lines_with(" 110.500ms  fault ", text).size == 1
  expect lines_with("MISSED", text) == [
    "110.500ms  MISSED       a stays closed for the whole deadline of 40.000ms; the slope restrained it",
    "110.500ms  MISSED       b stays closed for the whole deadline of 40.000ms; the slope restrained it",
  ]
}
