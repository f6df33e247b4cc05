// Plays the simulated devices on random rings, and compares what they do with their timelines.
import ./fixtures { EventTime, FaultStart, link_with }
import ./line { End }
import ./link { Link }
import ./playing { infeed, play }
import ./reading { brief_timeline, disconnections_in, lines_with, outcomes_in, plain_timeline }
import ./terms { Slope }

type Change = reroute(End, Bool) | delay(End, u16) | drop(End, Bool)

fn changing_link(slope: Slope, changes: [(EventTime, Change)]) -> Link {
  events = changes.map(
    ((at, change)) => "at {at}ms " + match change {
      :reroute(end, is_main) => "reroute {end} {if is_main { "main" } else { "backup" }}"
      :delay(end, micros) => "delay main {end} {end.other()} {micros}us"
      :drop(end, starts) => "{if starts { "drop" } else { "resume" }} {end}"
    }
  )

  link_with("slope {slope}\n{events.join("\n")}")
}

test "whatever the ring does, a sound device always has a reason, and GPS is never fooled" (
  changes: List<(EventTime, Change)>,
  load: i16,
  faults: List<(FaultStart, u8, i8)>,
  slope: Slope,
) {
  link = changing_link(each(0, slope), changes)
  infeeds =
    faults.map(((start, length, amps)) => infeed(start * 1ms, Int(length) * 100us, Int(amps) * 10))

  by_echo = plain_timeline(link, play(link, infeeds, load: load))
  expect not by_echo.contains("UNEXPLAINED") and not by_echo.contains("suspect the device")
  by_gps = plain_timeline(link, play(link, infeeds, load: load, timing: :gps))
  expect outcomes_in(by_gps).all(label => label is not "UNEXPLAINED" | "LINK")
}

// A line with no fault. b's load differs from a's by the `tap`, which is below the threshold, and
// each outside fault sends that many hundred amps more through both ends.
data HealthyLine { load: Load, tap: Tap, outside: OutsideFaults }
type Load = Int where 0 <= it <= 3000
type Tap = Int where -298 <= it <= 298
type OutsideFaults = List<(FaultStart, u8, i8)> where it.size <= 70  // More could pass 1,000,000 A.

// Plays it on that link, and returns its plain and brief timelines.
fn HealthyLine.timelines(self, link: Link) -> (Text, Text) {
  outside =
    @outside.map(((start, length, amps)) => infeed(start * 1ms, Int(length) * 1ms, Int(amps) * 100))
  recording = play(link, outside: outside, load: @load, tap: @tap)
  plain = plain_timeline(link, recording)
  expect lines_with("  fault  ", plain) == []
  (plain, brief_timeline(link, recording))
}

test "with no fault, a device only disconnects if one of its imbalances says that it's enough to" (
  changes: List<(EventTime, Change)>,
  healthy: HealthyLine,
  slope: Slope,
) {
  (plain, joined) = healthy.timelines(changing_link(each(0, slope), changes))
  for end in End.all {
    if not plain.contains("{end} disconnects") { continue }
    for text in [plain, joined] {
      expect lines_with("at {end}:", text).any(line => line.contains("enough to disconnect"))
    }
  }
}

// The steepest slope that a timeline asks for, or none if it says that no slope will do.
fn slope_asked_for(text: Str) -> Slope? {
  if text.contains("no slope restrains it") { return none }
  named =
    text.lines().filter_map(line => (try line.cut_text("needs a slope of ").1).cut('%').0.to_int())
  Slope(named.max() else 0)
}

test "with no fault, both timelines ask for one slope, and it keeps the devices closed" (
  delays: [(End, u8); 4],
  healthy: HealthyLine,
  slope: Slope,
) {
  // These delays are short enough for a slope to help, and their imbalances join.
  changes =
    List.filled_by(4, i => (EventTime(50 * i), Change.delay(delays[i].0, 16 * u16(delays[i].1))))
  (plain, joined) = healthy.timelines(changing_link(each(0, slope), changes))
  expect slope_asked_for(joined) == slope_asked_for(plain)
  if slope_asked_for(joined) is some(asked) {
    expect disconnections_in(healthy.timelines(changing_link(asked, changes)).0) == []
  }
}
