import ./fixtures { link_with }
import ./line { Both, Recording }
import ./link { Link }
import ./script
import ./timeline

// Runs two devices against each other, with a feeding the faults.
fn play(link: Link, load: Amps, infeeds: List<Infeed>, timing: Timing) -> Recording {
  var devices = Both {
    a: Device(Setup { end: :a, load, infeeds, timing }, link.terms),
    b: Device(Setup { end: :b, load, infeeds: [], timing }, link.terms),
  }

  var sent = Both { a: List<Amps>(), b: List<Amps>() }
  var received = Both { a: List<Delivery>(), b: List<Delivery>() }
  for step in 0..link.terms.samples {
    for end in End.all {
      sent.at(end).push(devices.at(end).take_sample(received.at(end)).amps)
    }

    for end in End.all {
      received.at(end) = link.deliveries(end.other(), step, sent.at(end.other()))
    }
  }

  Recording { from: Both { a: devices.a.taken, b: devices.b.taken } }
}

fn outcomes(link: Link, load: Amps, infeeds: List<Infeed>, timing: Timing) -> List<Text> {
  entries = timeline.build(link, play(link, load, infeeds, timing))
  entries.map(entry => copy entry.event.label()).filter(label => label == label.upper_ascii())
}

const fault: Infeed = Infeed { start: 100ms, length: 30ms, amps: 4000 }

test "an imbalance fools devices that time by echo, but not those that time by GPS" {
  link = link_with("at 50ms reroute b backup")
  expect outcomes(link, 1000, [], :echo) == ["LINK", "LINK"]
  expect outcomes(link, 1000, [], :gps) == []
  expect outcomes(link, 300, [], :echo) == []
}

test "both devices clear a fault, unless one of them can't hear the other" {
  timing = each(Timing.all)
  expect outcomes(link_with(""), 1000, [fault], timing) == ["JUSTIFIED", "JUSTIFIED"]
  expect outcomes(link_with("at 90ms cut main a b"), 1000, [fault], timing)
    == ["MISSED", "JUSTIFIED"]
}

// This imbalance is too small to disconnect a healthy line, but lets a device see a fault early.
fn slightly_unbalanced() -> Link {
  Link(script.parse("""
    duration 200ms
    threshold 300
    main a 500us b
    backup a 2ms b
    at 0ms delay main b a 2ms
    """))
}

test "a fault justifies the disconnections that come before its samples reach the threshold" {
  link = slightly_unbalanced()
  recording = play(link, 1000, [Infeed { start: 100ms, length: 60ms, amps: 400 }], :echo)
  entries = timeline.build(link, recording)
  lines = entries
    .filter(entry => entry.event is :disconnection(_, _))
    .map(entry => entry.line(link, recording))
  expect lines == [
    "   101.500ms  JUSTIFIED    b disconnects: aligned samples differed by 305 A at 102.750ms\n",
    "   102.250ms  JUSTIFIED    a disconnects: aligned samples differed by 305 A at 102.750ms\n",
  ]
  expect timeline.totals_line(entries)
    == "total justified=2 link=0 missed=0 unexplained=0 undecided=0\n"
}

test "the link isn't blamed for a fault, wherever in the cycle it begins" {
  link = slightly_unbalanced()
  expect outcomes(link, 1000, [], :echo) == []
  infeed = Infeed { start: each(100..120) * 1ms, length: 60ms, amps: 400 }
  expect outcomes(link, 1000, [infeed], :echo) == ["JUSTIFIED", "JUSTIFIED"]
}

test "a current beyond the protocol's range is an error" {
  expect play(link_with(""), 999_000, [fault], :echo) fails TooMuchCurrent {}
}

type Change = reroute(End, Bool) | delay(End, u16) | drop(End, Bool)

test "whatever the ring does, a sound device always has a reason, and GPS is never fooled" (
  changes: List<(u8, Change)>,
  load: i16,
  faults: List<(u8, u8, i8)>,
) {
  link = link_with(
    changes
      .map(
        ((at, change)) => "at {at}ms " + match change {
          :reroute(end, is_main) => "reroute {end} {if is_main { "main" } else { "backup" }}"
          :delay(end, micros) => "delay main {end} {end.other()} {micros}us"
          :drop(end, starts) => "{if starts { "drop" } else { "resume" }} {end}"
        }
      )
      .join("\n")
  )
  infeeds = faults.map(((start, length, amps)) => Infeed {
    start: Int(start) * 1ms,
    length: Int(length) * 100us,
    amps: Int(amps) * 10,
  })

  expect not outcomes(link, load, infeeds, :echo).has("UNEXPLAINED")
  expect outcomes(link, load, infeeds, :gps).all(label => label is not "UNEXPLAINED" | "LINK")
}
